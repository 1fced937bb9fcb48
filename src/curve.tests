import ./samples { stays_of }

fn shares(curve: Curve, outcome: Outcome) -> List<Int> {
  List.filled_by(curve.days.size, day => curve.share(outcome, day) else panic("it's on the curve"))
}

test "a curve that was worked out by hand" {
  // Day 1 gives 1/5 to adoption. Day 2 gives 1/4 of the other 4/5 to transfer. The waiting animal
  // is then out of sight, so day 4 gives 1/2 of the last 3/5 to adoption.
  curve = Curve(stays_of([(1, :adopted), (2, :transferred), (2, none), (4, :adopted), (5, none)]))
  expect shares(curve, :adopted) == [0, 2000, 2000, 2000, 5000, 5000]
  expect shares(curve, :transferred) == [0, 0, 2000, 2000, 2000, 2000]
  expect curve.share(:adopted, 6) is none
  expect curve.median() == 4
}

test "there's no median if most are waiting, or left some other way" {
  other: Outcome? = each(none, :returned, :transferred, :died)
  expect Curve(stays_of([(1, :adopted), (5, other), (9, other)])).median() is none
}

test "an animal that was transferred has no chance left" {
  curve = Curve(stays_of([(1, :transferred), (1, :transferred), (2, :adopted)]))
  expect shares(curve, :adopted) == [0, 0, 3333]
}

test "once everyone has left, the shares hold for every later day" {
  finished = stays_of([(1, :adopted), (1, :transferred), (2, :died)])
  expect Curve(finished).share(:adopted, each(365, Size.largest())) == 3333
  expect Curve(finished + stays_of([(2, none)])).share(:adopted, 3) is none
}

test "the shares hold to the end of the span, unless a wait is as long as any stay" {
  all = stays_of([(1, :adopted), (1, none), (2, :died)], days_ago: 363)
  expect Curve(all).share(:adopted, 365) == 3333
  expect Curve(all).share(:adopted, 366) is none
  expect Curve(all + stays_of([(2, none)])).share(:adopted, 3) is none
}

test "exactly one half is enough for a median, and just under isn't" {
  adoptions = each(1..60)
  adopted = stays_of(List.filled_by(adoptions, day => (day, some(Outcome.adopted))))
  waiting = stays_of(List.filled(adoptions + 1, (99, none)))
  expect Curve(adopted + waiting[1..]).median() == adoptions - 1
  expect Curve(adopted + waiting).median() is none
}

test "a share just under one half isn't rounded up to it" {
  curve =
    Curve(stays_of(List.filled(20_000, (0, :adopted))) + stays_of(List.filled(20_001, (0, none))))
  expect curve.share(:adopted, 0) == 4999 and curve.median() is none
}

// Another way to the same estimate: each stay starts with an equal weight, and one that's still
// waiting hands its weight on to those that were seen for longer.
fn redistributed(all: [Stay], outcome: Outcome, day: Int) -> F64 {
  sorted = all.sorted_by(stay => stay.days)
  var weights = List.filled(sorted.size, 1.0 / F64(sorted.size)), share = 0.0
  for at, stay in sorted {
    if stay.outcome == outcome and stay.days <= day { share += weights[at] }
    if stay.outcome is none {
      longer = sorted.count(other => other.days > stay.days)
      for heir in sorted.size - longer..sorted.size { weights[heir] += weights[at] / F64(longer) }
    }
  }

  share
}

type ShortStay = Int where 0 <= it <= 12

test "the shares match a plain model" (lengths: List<(ShortStay, Outcome?)>, outcome: Outcome) {
  all = stays_of(lengths.map(((days, end)) => (Int(days), end)))
  for day, share in shares(Curve(all), outcome) {
    // The share is rounded down, and the model's floats may be off in their last digits.
    expect -1e-6 < redistributed(all, outcome, day) * 10_000.0 - F64(share) < 1.0
  }
}

test "the wait ahead is estimated from the longer stays alone" (
  lengths: List<(ShortStay, Outcome?)>,
  waited: ShortStay,
  days_ago: ShortStay,
) {
  all = stays_of(lengths.map(((days, end)) => (Int(days), end)), days_ago)
    + stays_of([(waited, none)])
  longer = all.filter(stay => stay.days > waited).map(stay => (stay.days - waited, stay.outcome))
  curve = Curve(all)

  // The resident changes no share, but since it's waiting, the estimate has an end.
  ahead = Curve(stays_of(longer, days_ago) + stays_of([(0, none)]))
  expect curve.remaining(waited + 1) == longer.size
  expect curve.median_ahead(waited) == ahead.median()
  for more in 1..=13 {
    expect curve.share_ahead(waited, more) == ahead.share(:adopted, more)
  }
}

// With a scan of the days for each resident, this takes minutes.
test "one very long stay doesn't stall the other residents' medians" {
  curve = Curve(stays_of([(100, none), (700_000, :adopted), (730_000, none)]))
  for _ in 0..50_000 { expect curve.median_ahead(100) == 699_900 }
}

// Estimates the share of animals that reach each outcome by each day, by the Aalen-Johansen method.
// Each day, the share that's still in care is split evenly among the stays on record that lasted
// that long, and a stay that ends takes its part to its outcome. A waiting animal's part stays in
// care, so it passes to the stays that were seen for longer.
//
// The arithmetic is exact, because small groups often land on exactly one half, and rounding would
// then decide whether there's a median.
import big { Integer }
import time { Date, days_between }
import ./census { Day }
import ./stays { Outcome, BareStay, Stay }

pub const everyone = 10_000
pub const half = 5_000

// A share in ten-thousandths. It's rounded down, so that it never shows a half too early.
pub type Share = Int where 0 <= it <= everyone

// Where everyone stands at the end of a day, in parts of a Curve's `whole`. `left` has an item for
// each Outcome.
data Parts { in_care: Integer, left: [Integer; 4] }

fn Parts.on_arrival(whole: Integer) -> Parts {
  // The other claims measure from here, so they can't tell if this is wrong.
  claim result.in_care.value() == whole.value() and every part in result.left { part.value() == 0 }

  zero = Integer.from_int(0)
  Parts { in_care: whole, left: [zero, zero, zero, zero] }
}

fn Parts.adopted(self) -> read Integer { @left[Int(Outcome.adopted)] }

spec fn Parts.total(self) -> Int {
  @in_care.value() + @left[0].value() + @left[1].value() + @left[2].value() + @left[3].value()
}

// Each outcome gains the share that was in care, times the fraction of the day's stays that left
// that way.
spec fn follows(before: Parts, counts: Day, after: Parts) -> Bool {
  every way in 0..4 {
    (after.left[way].value() - before.left[way].value()) * counts.in_care
      == before.in_care.value() * counts.leaving[way]
  }
}

fn Parts.after(self, counts: Day) -> Parts {
  claim follows(self, counts, result)
  claim result.total() == @total()

  split = @in_care.div_rem_floor(Integer.from_int(counts.in_care))
    else panic("each day has a stay in care")
  if not split.remainder.is_zero() { panic("the common denominator makes every split even") }

  var next = copy self
  for way in 0..4 {
    moved = split.quotient.mul_int(counts.leaving[way])
    next.left[way] = @left[way].add(moved)
    next.in_care = next.in_care.sub(moved)
  }

  next
}

// Returns a number of parts that splits evenly on each day that a stay ends. What one split leaves
// in care is already a multiple of the stays that it left, so a new factor is only needed if some
// of those have since run out of days while waiting.
fn common_denominator(days: [Day]) -> Integer {
  claim result.value() > 0

  var product = Integer.from_int(1), remaining = 0
  for counts in days {
    if counts.is_quiet() { continue }
    if counts.in_care != remaining { product = product.mul_int(counts.in_care) }
    remaining = counts.in_care - counts.leaving.sum()
  }

  product
}

// Both lists have an item for each day, up to the end of the longest stay.
pub type Curve {
  pub readonly days: List<Day>,
  whole: Integer,
  parts: List<Frozen<Parts>>,
  group_span: Size?,  // This is none if nobody is waiting.
}
  claim @whole.value() > 0 and @parts.size == @days.size

  // Nobody is lost or counted twice.
  claim every parts in @parts { parts.total() == @whole.value() }

  claim if @parts.size > 0 { follows(Parts.on_arrival(@whole), @days[0], @parts[0]) }
  claim every day in 1..@parts.size { follows(@parts[day - 1], @days[day], @parts[day]) }

// Whether a curve's days, counts and span are those of these stays.
pub spec fn Curve.is_of(self, all: [BareStay]) -> Bool {
  are_counts_of(@days, all) and is_group_span(@group_span, all)
}

spec fn are_counts_of(days: [Day], all: [BareStay]) -> Bool {
  if all.any(stay => stay.days >= days.size) { return false }
  every day, counts in days {
    counts.in_care == all.count(stay => stay.days >= day)
      and every outcome: Outcome { counts.leaving[Int(outcome)] == ending(all, day, outcome) }
  }
}

// A group's span runs from its earliest start to the date that a waiting stay has reached.
spec fn is_group_span(group_span: Size?, all: [BareStay]) -> Bool {
  opaque
  span = group_span else return every stay in all { stay.outcome is not none }
  any waiting in all {
    waiting.outcome is none
      and (every stay in all {
        days_between(stay.start, waiting.start) + waiting.days <= span
      })
      and (any stay in all {
        days_between(stay.start, waiting.start) + waiting.days == span
      })
  }
}

// Counts the stays that end on `day` with this outcome, or with none, whose wait so far does.
spec fn ending(all: [BareStay], day: Int, outcome: Outcome?) -> Int {
  all.count(stay => stay.days == day and stay.outcome == outcome)
}

pub fn Curve.new(all: [Stay]) -> Curve {
  claim result.is_of(all.map(stay => stay.bare()))
  claim result.days == census.by_day(all)
  claim every day: Size { result.remaining(day) == all.count(stay => stay.days >= day) }

  days = census.by_day(all)
  prove are_counts_of(days, all.map(stay => stay.bare()))
  whole = common_denominator(days)
  var latest = Frozen.of(Parts.on_arrival(whole)), parts = List<Frozen<Parts>>()
  for today, counts in days {
    invariant parts.size == today and latest.total() == whole.value()
    invariant latest
      == if today == 0 { Frozen.of(Parts.on_arrival(whole)) } else { parts[today - 1] }

    if not counts.is_quiet() { latest = Frozen.of(latest.after(counts)) }
    parts.push(latest)
  }

  Curve { days, whole, parts, group_span: span_while_waiting(all) }
}

// If any stay is still waiting, returns the days from the earliest start to the as-of date, which
// is the date that every waiting stay runs to.
fn span_while_waiting(all: [Stay]) -> Size? {
  claim is_group_span(result, all.map(stay => stay.bare()))

  waiting = try all.first_where(stay => stay.outcome is none)
  earliest = all.min_by(stay => stay.start) else panic("one of them is waiting")
  days_between(earliest.start, waiting.start) + waiting.days
}

// Counts the stays that have lasted at least until `day`.
pub fn Curve.remaining(self, day: Size) -> Size {
  if day < @days.size { @days[day].in_care } else { 0 }
}

// Returns the estimate's last day, or none if it has no end. If one of the longest stays is still
// going, nothing is known of the days after it. If only a shorter one is, the figures hold for as
// long as the group has been on record. With nobody waiting, they're final.
pub fn Curve.end(self) -> Size? {
  last = try @days.last()
  if last.leaving.sum() < last.in_care { @days.size - 1 } else { @group_span }
}

// Returns the day of the curve whose figures hold on `day`, if the estimate reaches that far.
fn Curve.known_day(self, day: Int) -> Size? {
  require day >= 0
  claim if day < @days.size { result == day }

  // The last day's figures only stand for a later one's if they leave nobody in care.
  claim if day >= @days.size and result is some(known) {
    known == @days.size - 1 and @parts[known].in_care.value() == 0
  }

  if day < @days.size { return day }
  last = try Size.of(@days.size - 1)
  proof in_care_shrinks(@before(last), @days[last], @parts[last])
  if @end() is some(end) and day > end { none } else { last }
}

pub fn Curve.reaches(self, day: Size) -> Bool { @known_day(day) is not none }

// Returns the share with this outcome by the end of `day`, if the records reach that far.
pub fn Curve.share(self, outcome: Outcome, day: Size) -> Share? {
  claim (result is none) == (@known_day(day) is none)
  claim if result is some(share) and @known_day(day) is some(known) {
    rounds_down_to(@parts[known].left[Int(outcome)].value(), @whole.value(), share)
  }

  // What's shown never disagrees with the median.
  claim if outcome == :adopted and day < @days.size {
    result is some(share) and (share >= half) == @is_half_adopted(day)
  }

  share_of(@parts[try @known_day(day)].left[Int(outcome)], @whole)
}

spec fn Curve.is_half_adopted(self, day: Int) -> Bool {
  0 <= day < @parts.size and 2 * @parts[day].adopted().value() >= @whole.value()
}

// Returns the first day by which half are adopted, if the curve gets that far.
pub fn Curve.median(self) -> Size? {
  claim if result is some(day) { @is_half_adopted(day) }
  claim every day in 0..(result else @days.size) { not @is_half_adopted(day) }

  target = half_of(@whole)
  @parts.find_where(parts => parts.adopted().compare(target) >= 0)
}

// Of the animals still in care at the end of day `waited`, returns the share that's adopted in the
// next `more` days, if the records reach that far.
pub fn Curve.share_ahead(self, waited: Size, more: Size) -> Share? {
  require waited < @days.size
  claim (result is none) == (@known_day(waited + more) is none)
  claim if result is some(share) and @known_day(waited + more) is some(known) {
    rounds_down_to(@adopted_ahead(waited, known - waited), @parts[waited].in_care.value(), share)
  }

  later = @parts[try @known_day(waited + more)]
  now = @parts[waited]
  share_of(later.adopted().sub(now.adopted()), now.in_care)
}

// Of the animals still in care at the end of day `waited`, returns how many more days it takes for
// half to be adopted, if the curve gets that far.
pub fn Curve.median_ahead(self, waited: Size) -> Size? {
  require waited < @days.size
  claim if result is some(more) {
    waited + more < @days.size
      and 2 * @adopted_ahead(waited, more) >= @parts[waited].in_care.value()
  }

  claim every more in 0..(result else (@days.size - waited)) {
    2 * @adopted_ahead(waited, more) < @parts[waited].in_care.value()
  }

  now = @parts[waited]
  target = now.adopted().add(half_of(now.in_care))
  ahead = @parts[waited..]
  found = ahead.partition_point(parts => parts.adopted().compare(target) < 0)
  proof adoptions_never_fall(self, @days.size)
  if found < ahead.size { found } else { none }
}

spec fn Curve.adopted_ahead(self, waited: Int, more: Int) -> Int {
  if not (0 <= waited <= waited + more < @parts.size) { return 0 }
  @parts[waited + more].adopted().value() - @parts[waited].adopted().value()
}

// Rounds up, so that reaching the result is the same as reaching half.
fn half_of(parts: Integer) -> Integer {
  claim parts.value() <= 2 * result.value() <= parts.value() + 1

  (parts.add_int(1).div_rem_floor(Integer.from_int(2)) else panic("2 isn't 0")).quotient
}

spec fn rounds_down_to(part: Int, whole: Int, share: Int) -> Bool {
  share * whole <= part * everyone < (share + 1) * whole
}

fn share_of(part: Integer, whole: Integer) -> Share {
  require whole.sign() > 0
  claim rounds_down_to(part.value(), whole.value(), result)

  scaled = part.mul_int(everyone).div_rem_floor(whole) else panic("the whole isn't empty")
  scaled.quotient.to_int() else panic("a part is at most the whole")
}

// An estimate ends with the longest stay if one of that length is still waiting, and with the
// group's span if only a shorter one is. With nobody waiting, it has no end.
pub proof fn reach_follows_the_stays(
  curve: Curve,
  all: [BareStay],
  longest: BareStay,
  as_of: Date,
  day: Size,
) {
  require curve.is_of(all), is_longest(longest, all)
  require every stay in all { stay.is_as_of(as_of) }

  claim curve.reaches(day)
    == if ending(all, longest.days, none) > 0 {
      day <= longest.days
    } else if all.any(stay => stay.outcome is none) {
      all.any(stay => day <= days_between(stay.start, as_of))
    } else {
      true
    }

  ends_with_longest(curve, all, longest)
  last_day_adds_up(all, longest.days)
  prove curve.end()
    == if ending(all, longest.days, none) > 0 { some(longest.days) } else { curve.group_span }
  span_runs_to_as_of(curve.group_span, all, as_of, day)
}

// While the longest stay is still waiting, no share or median is given for a day beyond it.
pub proof fn nothing_is_estimated_past_a_wait(
  curve: Curve,
  all: [BareStay],
  longest: BareStay,
  outcome: Outcome,
  waited: Size,
  days: Size,
) {
  require curve.is_of(all), is_longest(longest, all), longest.outcome is none
  require waited < curve.days.size

  claim if days > longest.days { curve.share(outcome, days) is none }
  claim if waited + days > longest.days { curve.share_ahead(waited, days) is none }
  claim if curve.median() is some(day) { day <= longest.days }
  claim if curve.median_ahead(waited) is some(more) { waited + more <= longest.days }

  ends_with_longest(curve, all, longest)
  prove ending(all, longest.days, none) > 0
  last_day_adds_up(all, longest.days)
}

// A share only rises on a day when a stay ended that way, and it never falls. So neither a waiting
// animal nor one that left another way is ever counted as adopted.
pub proof fn only_its_outcome_raises_a_share(
  curve: Curve,
  all: [BareStay],
  outcome: Outcome,
  day: Size,
) {
  require curve.is_of(all), day < curve.days.size

  spec gain =
    curve.parts[day].left[Int(outcome)].value() - curve.before(day).left[Int(outcome)].value()
  claim gain >= 0
  claim if ending(all, day, outcome) == 0 { gain == 0 }

  in_care_is_not_negative(curve, day)
  prove follows(curve.before(day), curve.days[day], curve.parts[day])
  prove gain * curve.days[day].in_care
    == curve.before(day).in_care.value() * ending(all, day, outcome)
}

// If no stay has ended this way by `day`, nobody is shown as having done so.
pub proof fn no_share_without_its_outcome(
  curve: Curve,
  all: [BareStay],
  outcome: Outcome,
  day: Size,
) {
  require curve.is_of(all), day < curve.days.size
  require every stay in all { stay.outcome != outcome or stay.days > day }

  claim curve.parts[day].left[Int(outcome)].value() == 0
  claim if curve.share(outcome, day) returns share { share == 0 }

  if day > 0 { no_share_without_its_outcome(curve, all, outcome, day - 1) }
  only_its_outcome_raises_a_share(curve, all, outcome, day)
}

spec fn is_longest(longest: BareStay, all: [BareStay]) -> Bool {
  longest.days >= 0 and all.has(longest) and every stay in all { stay.days <= longest.days }
}

proof fn ends_with_longest(curve: Curve, all: [BareStay], longest: BareStay) {
  require curve.is_of(all), is_longest(longest, all)
  claim curve.days.size == longest.days + 1
}

proof fn span_runs_to_as_of(group_span: Size?, all: [BareStay], as_of: Date, day: Size) {
  require is_group_span(group_span, all), every stay in all { stay.is_as_of(as_of) }
  claim (group_span is not none) == all.any(stay => stay.outcome is none)
  claim if group_span is some(span) {
    (day <= span) == all.any(stay => day <= days_between(stay.start, as_of))
  }
}

proof fn last_day_adds_up(all: [BareStay], day: Int) {
  require every stay in all { stay.days <= day }
  claim all.count(stay => stay.days >= day)
    == ending(all, day, none)
      + ending(all, day, :adopted)
      + ending(all, day, :returned)
      + ending(all, day, :transferred)
      + ending(all, day, :died)
}

// Where everyone stands at the start of a day.
spec fn Curve.before(self, day: Int) -> Parts {
  if 0 < day <= @parts.size { @parts[day - 1] } else { Parts.on_arrival(@whole) }
}

// The share in care shrinks by the fraction of the day's stays that left, whichever way they did.
proof fn in_care_shrinks(before: Parts, counts: Day, after: Parts) {
  require follows(before, counts, after), after.total() == before.total()
  claim after.in_care.value() * counts.in_care
    == before.in_care.value() * (counts.in_care - counts.leaving.sum())
}

proof fn in_care_is_not_negative(curve: Curve, day: Size) {
  require day <= curve.days.size
  claim curve.before(day).in_care.value() >= 0

  if day > 0 {
    in_care_is_not_negative(curve, day - 1)
    in_care_shrinks(curve.before(day - 1), curve.days[day - 1], curve.before(day))
  }
}

// This is why a median can be found by binary search.
proof fn adoptions_never_fall(curve: Curve, days: Size) {
  require days <= curve.days.size
  claim every later in 0..days {
    every earlier in 0..=later {
      curve.parts[earlier].adopted().value() <= curve.parts[later].adopted().value()
    }
  }

  if days > 0 {
    adoptions_never_fall(curve, days - 1)
    in_care_is_not_negative(curve, days - 1)
    prove follows(curve.before(days - 1), curve.days[days - 1], curve.parts[days - 1])
    prove curve.before(days - 1).adopted().value() <= curve.parts[days - 1].adopted().value()
  }
}

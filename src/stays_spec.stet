// Says what an animal's events mean, for the claims in stays.stet. It never runs, and calls none of
// the code that it checks.
part of stays

// All of a stay that the estimates use, which is all but its home.
pub spec data BareStay { start: Date, days: Int, outcome: Outcome? }

pub spec fn Stay.bare(self) -> BareStay {
  BareStay { start: @start, days: @days, outcome: @outcome }
}

// A waiting stay runs to `as_of`, and any other has ended by then.
pub spec fn BareStay.is_as_of(self, as_of: Date) -> Bool {
  elapsed = days_between(@start, as_of)
  0 <= @days <= elapsed and (@outcome is not none or @days == elapsed)
}

// An animal's comings and goings up to `as_of`. A move is neither, and nor is a placement of an
// animal that has come and not yet gone.
spec fn turns(events: [Event], as_of: Date) -> [Event] {
  latest = events.last() else return []
  earlier = turns(events[..events.size - 1], as_of)
  changes_home = latest.kind == :move or (latest.kind == :placement and earlier.size % 2 == 1)
  if changes_home or days_between(latest.date, as_of) < 0 { earlier } else { earlier + [latest] }
}

// The stays that the records describe. An animal comes and goes by turns, so each pair of turns is
// a stay, and one that's left over is a stay that's still going.
pub spec fn stays_on_record(events: [Event], as_of: Date) -> [BareStay] {
  all = turns(events, as_of)
  range_list(0, (all.size + 1) / 2).map(pair => stay_from(all, 2 * pair, as_of))
}

spec fn stay_from(all: [Event], at: Int, as_of: Date) -> BareStay {
  start = all.get(at)?.date else as_of
  going = all.get(at + 1)
    else return BareStay { start, days: days_between(start, as_of), outcome: none }
  BareStay { start, days: days_between(start, going.date), outcome: outcome_on_record(going) }
}

// This doesn't call `outcome_of`, so that a slip there can't pass for right.
spec fn outcome_on_record(going: Event) -> Outcome? {
  match going.kind {
    :adoption => :adopted
    :returning => :returned
    :transfer => :transferred
    :death => :died
    :intake | :move | :placement => none
  }
}

pub spec fn is_possible(events: [Event], as_of: Date) -> Bool {
  every at, event in events { can_follow(events[..at], event, as_of) }
}

// An event after `as_of` is left out, so it contradicts nothing.
spec fn can_follow(earlier: [Event], event: Event, as_of: Date) -> Bool {
  days_between(event.date, as_of) < 0
    or (fits_turns(turns(earlier, as_of), event.kind) and not can_be_misread(earlier, event, as_of))
}

// After an odd number of turns the animal is in care, so it can't be taken in. Otherwise it has to
// come before anything else can happen, and how it last went says how it may.
spec fn fits_turns(all: [Event], kind: Kind) -> Bool {
  if all.size % 2 == 1 { return kind != :intake }
  match all.last()?.kind {
    some(:death) => false
    some(:adoption) => kind is :intake | :placement | :returning
    else => kind is :intake | :placement
  }
}

// Whether the event makes a pair for one day that would mean something else if its rows were
// backwards or repeated. These are refused even if they fit the turns.
spec fn can_be_misread(earlier: [Event], event: Event, as_of: Date) -> Bool {
  all = turns(earlier, as_of)
  previous = last_counted(earlier, as_of)
  match event.kind {
    // On the day that the animal went, this could be a new stay, or its last home in the old one.
    :placement => all.size % 2 == 0 and all.last()?.date == event.date
    // This could end a stay, or be the row that began one, written late or twice.
    :returning =>
      previous?.date == event.date and previous?.kind is some(:placement) | some(:returning)
    :intake | :move | :adoption | :transfer | :death => false
  }
}

// The last event that isn't left out.
spec fn last_counted(events: [Event], as_of: Date) -> Event? {
  latest = try events.last()
  if days_between(latest.date, as_of) >= 0 { return latest }
  last_counted(events[..events.size - 1], as_of)
}

spec fn handovers(events: [Event]) -> Int {
  events.count(event => event.kind is :adoption | :returning | :transfer)
}

spec fn are_paired(stays: [Stay], all: [Event], as_of: Date) -> Bool {
  stays.size == (all.size + 1) / 2
    and (every at, stay in stays { stay.bare() == stay_from(all, 2 * at, as_of) })
    and (every at, stay in stays { (stay.outcome is none) == (2 * at + 1 == all.size) })
}

spec fn is_never_placed_on_leaving(stays: [Stay], all: [Event]) -> Bool {
  every at in 1..stays.size {
    all.get(2 * at)?.kind != :placement
      or days_between(stays[at - 1].start, stays[at].start) != stays[at - 1].days
  }
}

// A stay only has an outcome if a record says so. This looks at the events, and not at `turns`.
spec fn is_backed_by(stay: Stay, events: [Event], as_of: Date) -> Bool {
  if stay.outcome is none { return stay.days == days_between(stay.start, as_of) }
  any event in events {
    outcome_on_record(event) == stay.outcome
      and stay.days == days_between(stay.start, event.date)
      and days_between(event.date, as_of) >= 0
  }
}

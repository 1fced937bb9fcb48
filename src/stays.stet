// Joins one animal's events into stays. A stay runs from an arrival to an outcome, through any
// number of foster homes.
import time { Date, days_between }
import ./records { Event, Kind, Problem }

part stays_spec, stays_proofs

pub table Outcome | label: Str {
  adopted         | "adopted"
  returned        | "returned"
  transferred     | "transferred"
  died            | "died"
}

// With no outcome, the animal is still waiting, and `days` is its wait so far. `home` is the
// latest one.
pub data Stay { start: Date, days: Size, outcome: Outcome?, home: Text = "" }

// What an event means for an animal that's in care.
table outcome_of(kind: Kind) -> Outcome? {
  :intake or :move or :placement => none
  :adoption                      => :adopted
  :returning                     => :returned
  :transfer                      => :transferred
  :death                         => :died
}

fn is_in_care(stays: [Stay]) -> Bool { stays.last() is some(stay) and stay.outcome is none }

// Whether an event brings back an animal that isn't in care. Only an adopter can return one.
table is_arrival(kind: Kind, last_outcome: Outcome?) -> Bool {
  _          | some(:died)    => false
  :intake    | _              => true
  :placement | _              => true
  :returning | some(:adopted) => true
  _          | _              => false
}

// Returns the stays as they stood at the end of the day `as_of`. Fails with the first event that
// contradicts the ones before it, or leaves its day open to misreading.
pub fn join(events: [Event], as_of: Date) -> List<Stay> {
  // A stay only starts on the day of an intake, a return or a placement.
  claim if succeeds {
    every stay in result {
      any event in events {
        event.date == stay.start and event.kind is :intake | :returning | :placement
      }
    }
  }

  // A stay only has an outcome if a record says so. Otherwise it runs to `as_of`.
  claim if succeeds {
    every stay in result { is_backed_by(stay, events, as_of) }
  }

  // No adoption is lost, and none is made up.
  claim if succeeds {
    result.count(stay => stay.outcome == :adopted)
      == events.count(event => event.kind == :adoption and days_between(event.date, as_of) >= 0)
  }

  // However many homes an animal has had, it takes a handover for it to have another stay.
  claim if succeeds { result.size <= 1 + handovers(events) }

  // A placement never starts a stay on the day that the last one ended.
  claim if succeeds { is_never_placed_on_leaving(result, turns(events, as_of)) }

  // No stay is lost, doubled or made up, and each has the start, length and outcome on record.
  claim if succeeds {
    result.map(stay => stay.bare()) == stays_on_record(events, as_of)
  }

  // An animal is waiting once if it has come more often than it has gone, and otherwise not at all.
  claim if succeeds {
    every at, stay in result {
      (stay.outcome is none) == (at == result.size - 1 and turns(events, as_of).size % 2 == 1)
    }
  }

  // A history is refused just when an event can't follow those before it, by the first one's line.
  claim succeeds == is_possible(events, as_of)
  claim if fails Problem(problem) {
    any at, event in events {
      problem.line == event.line
        and is_possible(events[..at], as_of)
        and not can_follow(events[..at], event, as_of)
    }
  }

  var stays = List<Stay>()
  for at, event in events {
    invariant are_paired(stays, turns(events[..at], as_of), as_of)
    invariant is_possible(events[..at], as_of)
    invariant is_never_placed_on_leaving(stays, turns(events[..at], as_of))
    invariant stays.size
      <= handovers(events[..at]) + if last_outcome(stays) is none | some(:died) { 1 } else { 0 }

    if days_between(event.date, as_of) < 0 { continue }
    if can_be_misread(events[..at], stays, event) { fail misreading(events[at - 1], stays, event) }
    apply(edit stays, event, as_of)
  }

  stays
}

fn apply(edit stays: List<Stay>, event: Event, as_of: Date) {
  // A move is accepted for any animal in care, and changes nothing but the home.
  claim if event.kind == :move {
    succeeds == is_in_care(old stays)
      and stays.size == old stays.size
      and every i in 0..stays.size { stays[i] == Stay { ..(old stays)[i], home: stays[i].home } }
  }

  // For an animal in care, a placement is a move to the home that it names.
  claim if event.kind == :placement and is_in_care(old stays) {
    succeeds
      and stays.size == old stays.size
      and stays[stays.size - 1].home == event.home
      and every i in 0..stays.size { stays[i] == Stay { ..(old stays)[i], home: stays[i].home } }
  }

  if not is_in_care(stays) {
    if not is_arrival(event.kind, last_outcome(stays)) {
      fail contradiction(event, whereabouts(stays))
    }

    days = days_between(event.date, as_of)
    stays.push(Stay { start: event.date, days, outcome: none, home: event.home })
    return
  }

  if event.kind == :intake { fail contradiction(event, whereabouts(stays)) }
  edit stay = stays[stays.size - 1]
  if outcome_of(event.kind) is some(outcome) {
    stay.outcome = outcome
    stay.days = days_between(stay.start, event.date)
  } else {
    stay.home = event.home
  }
}

fn last_outcome(stays: [Stay]) -> Outcome? { (try stays.last()).outcome }

// A placement and a return each have two meanings, and only the rows before them say which. So
// within a day, where rows may be backwards or repeated, these pairs don't settle what happened.
fn can_be_misread(earlier: [Event], stays: [Stay], event: Event) -> Bool {
  previous = earlier.last() else return false
  stay = stays.last() else return false
  match event.kind {
    :placement => stay.outcome is not none and days_between(stay.start, event.date) == stay.days
    :returning => previous.date == event.date and previous.kind is :placement | :returning
    :intake | :move | :adoption | :transfer | :death => false
  }
}

const how_to_mend = `put the day's rows oldest first, remove a "return" that's repeated or only`
  + ` changes homes, or, if it really happened so, use "intake" or "move"`

fn misreading(previous: Event, stays: [Stay], event: Event) -> Problem {
  reason: Text = if event.kind == :returning {
    "has a {previous.kind.word} just before it that day, on line {previous.line}"
  } else {
    whereabouts(stays)
  }

  contradiction(event, "{reason} ({how_to_mend})")
}

fn whereabouts(stays: [Stay]) -> Text {
  stay = stays.last() else return "has no intake or placement before it"
  outcome =
    stay.outcome else return "has been in care since {stay.start} (a change of home is a \"move\")"
  left = stay.start.plus_days(stay.days) else panic("a stay ends on a record's date")
  "already left on {left} ({outcome.label})"
}

fn contradiction(event: Event, reason: Str) -> Problem {
  Problem {
    line: event.line,
    message: "this {event.kind.word} on {event.date} can't be right, as the animal {reason}",
  }
}

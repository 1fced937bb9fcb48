// Joins one animal's events into stays. A stay runs from an arrival to an outcome, through any
// number of foster homes.
import time { Date, days_between }
import ./problems { Problem }
import ./rows { Event, Kind }

part stays_spec, stays_proofs

pub table Outcome | label: Str {
  adopted         | "adopted"
  returned        | "returned"
  transferred     | "transferred"
  died            | "died"
}

// With no outcome, the animal is still waiting, and `days` is its wait so far. `home` is the
// latest one.
pub data Stay { start: Date, days: Size, outcome: Outcome?, home: Text = "" }

// What an event means for an animal that's in care.
table outcome_of(kind: Kind) -> Outcome? {
  :intake or :move or :placement => none
  :adoption                      => :adopted
  :returning                     => :returned
  :transfer                      => :transferred
  :death                         => :died
}

fn is_in_care(stays: [Stay]) -> Bool { stays.last() is some(stay) and stay.outcome is none }

fn last_outcome(stays: [Stay]) -> Outcome? { (try stays.last()).outcome }

// Why an event is refused. The last two are pairs of rows for one day.
type Objection = impossible | placed_on_leaving | returned_after(kind: Kind, line: Int)

// This is the whole rule for refusing an event, given the animal's stays so far and the row before.
fn objection_to(event: Event, previous: read Event?, stays: [Stay]) -> Objection? {
  // A placement and a return each have two meanings, and only the rows before them say which. So
  // within a day, where rows may be backwards or repeated, these pairs don't settle what happened.
  if previous is some(row) and row.date == event.date {
    if event.kind == :placement and not is_in_care(stays) { return :placed_on_leaving }
    if event.kind == :returning and row.kind is :placement | :returning {
      return :returned_after(row.kind, row.line)
    }
  }

  if can_happen(event.kind, is_in_care(stays), last_outcome(stays)) { none } else { :impossible }
}

// An animal in care can do anything but arrive. Any other has to arrive first, and only an adopter
// can return it.
table can_happen(kind: Kind, in_care: Bool, left_as: Outcome?) -> Bool {
  :intake               | true  | _              => false
  _                     | true  | _              => true
  _                     | false | some(:died)    => false
  :intake or :placement | false | _              => true
  :returning            | false | some(:adopted) => true
  _                     | false | _              => false
}

// Returns the stays as they stood at the end of the day `as_of`. Fails with the first event that
// contradicts the ones before it, or leaves its day open to misreading.
pub fn join(events: [Event], as_of: Date) -> List<Stay> {
  // The full rule is in these first three claims.
  //
  // No stay is lost, doubled or made up, and each has the start, length and outcome on record.
  claim if succeeds {
    result.map(stay => stay.bare()) == stays_on_record(events, as_of)
  }

  // A history is refused just when an event can't follow those before it, by the first one's line.
  claim succeeds == is_possible(events, as_of)
  claim if fails Problem(problem) {
    any at, event in events {
      problem.line == event.line
        and is_possible(events[..at], as_of)
        and not can_follow(events[..at], event, as_of)
    }
  }

  // Each of the rest rules out one harm, so that a slip in the full rule can't pass for right.
  //
  // A stay only starts on the day of an intake, a return or a placement.
  claim if succeeds {
    every stay in result {
      any event in events {
        event.date == stay.start and event.kind is :intake | :returning | :placement
      }
    }
  }

  // A waiting animal is never counted as an outcome, and its wait runs to `as_of`.
  claim if succeeds {
    every stay in result { is_backed_by(stay, events, as_of) }
  }

  // No adoption is lost, and none is made up.
  claim if succeeds {
    result.count(stay => stay.outcome == :adopted)
      == events.count(event => event.kind == :adoption and days_between(event.date, as_of) >= 0)
  }

  // However many homes an animal has had, it takes a handover for it to have another stay.
  claim if succeeds { result.size <= 1 + handovers(events) }

  // A placement never starts a stay on the day that the last one ended.
  claim if succeeds { is_never_placed_on_leaving(result, turns(events, as_of)) }

  // An animal is waiting once if it has come more often than it has gone, and otherwise not at all.
  claim if succeeds {
    every at, stay in result {
      (stay.outcome is none) == (at == result.size - 1 and turns(events, as_of).size % 2 == 1)
    }
  }

  var stays = List<Stay>(), previous: read Event? = none
  for at, event in events {
    invariant are_paired(stays, turns(events[..at], as_of), as_of)
    invariant previous == last_counted(events[..at], as_of)
    invariant if previous is some(row) and not is_in_care(stays) {
      turns(events[..at], as_of).last() == row
    }

    invariant (previous is none) == stays.is_empty()
    invariant is_possible(events[..at], as_of)
    invariant every stay in stays { is_backed_by(stay, events, as_of) }
    invariant is_never_placed_on_leaving(stays, turns(events[..at], as_of))
    invariant stays.size
      <= handovers(events[..at]) + if last_outcome(stays) is none | some(:died) { 1 } else { 0 }

    if days_between(event.date, as_of) < 0 { continue }
    apply(edit stays, event, previous, as_of)
    previous = event
  }

  stays
}

fn apply(edit stays: List<Stay>, event: Event, previous: read Event?, as_of: Date) {
  // A move is accepted for any animal in care, and changes nothing but the home.
  claim if event.kind == :move {
    succeeds == is_in_care(old stays)
      and stays.size == old stays.size
      and every i in 0..stays.size { stays[i] == Stay { ..(old stays)[i], home: stays[i].home } }
  }

  // For an animal in care, a placement is a move to the home that it names.
  claim if event.kind == :placement and is_in_care(old stays) {
    succeeds
      and stays.size == old stays.size
      and stays[stays.size - 1].home == event.home
      and every i in 0..stays.size { stays[i] == Stay { ..(old stays)[i], home: stays[i].home } }
  }

  if objection_to(event, previous, stays) is some(objection) {
    fail explain(objection, event, stays)
  }

  if not is_in_care(stays) {
    days = days_between(event.date, as_of)
    stays.push(Stay { start: event.date, days, outcome: none, home: event.home })
    return
  }

  edit stay = stays[stays.size - 1]
  if outcome_of(event.kind) is some(outcome) {
    stay.outcome = outcome
    stay.days = days_between(stay.start, event.date)
  } else {
    stay.home = event.home
  }
}

const how_to_mend = `put the day's rows oldest first, remove a "return" that's repeated or only`
  + ` changes homes, or, if it really happened so, use "intake" or "move"`

fn explain(objection: Objection, event: Event, stays: [Stay]) -> Problem {
  reason: Text = match objection {
    :impossible => whereabouts(stays)
    :placed_on_leaving => "{whereabouts(stays)} ({how_to_mend})"
    :returned_after(kind, line) => {
      "has a {kind.word} just before it that day, on line {line} ({how_to_mend})"
    }
  }

  Problem {
    line: event.line,
    message: "this {event.kind.word} on {event.date} can't be right, as the animal {reason}",
  }
}

fn whereabouts(stays: [Stay]) -> Text {
  stay = stays.last() else return "has no intake or placement before it"
  outcome =
    stay.outcome else return "has been in care since {stay.start} (a change of home is a \"move\")"
  left = stay.start.plus_days(stay.days) else panic("a stay ends on a record's date")
  "already left on {left} ({outcome.label})"
}

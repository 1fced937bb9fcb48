fn day(number: Int) -> Date { Date.from_day_number(number) }

fn events_of(steps: [(Int, Kind)]) -> List<Event> {
  steps.map(((number, kind)) => Event { line: number, date: day(number), kind, home: "h{number}" })
}

// Describes each stay as it stands on day 100.
fn joined(steps: [(Int, Kind)]) -> List<Text> {
  join(events_of(steps), day(100)).map(stay => {
    "{stay.start.day_number()}+{stay.days} {stay.outcome?.label else "waiting"} {stay.home}"
  })
}

fn refusal(steps: [(Int, Kind)]) -> Text {
  _ = joined(steps) catch Problem(problem) { return "{problem.line}: {problem.message}" }
  "accepted"
}

test "a stay runs through its moves" {
  expect joined([(1, :intake), (5, :move), (9, :move), (31, :adoption)]) == ["1+30 adopted h9"]
  expect joined([(1, :intake), (99, :move)]) == ["1+99 waiting h99"]
}

test "each way of leaving has its own outcome" {
  expect joined([(1, :intake), (1, :adoption)]) == ["1+0 adopted h1"]
  expect joined([(1, :intake), (3, :returning)]) == ["1+2 returned h1"]
  expect joined([(1, :intake), (3, :transfer)]) == ["1+2 transferred h1"]
  expect joined([(1, :intake), (3, :death)]) == ["1+2 died h1"]
}

test "an animal that comes back starts a new stay" {
  expect joined([(1, :intake), (3, :adoption), (10, :returning)])
    == ["1+2 adopted h1", "10+90 waiting h10"]
  expect joined([(1, :intake), (3, :transfer), (10, :intake), (12, :returning)])
    == ["1+2 transferred h1", "10+2 returned h10"]
}

test "a placement starts a stay for an animal that isn't in care" {
  expect joined([(1, :placement), (31, :adoption)]) == ["1+30 adopted h1"]

  leaving = each(Kind.adoption, Kind.returning, Kind.transfer)
  expect joined([(1, :intake), (3, leaving), (10, :placement)])[1..] == ["10+90 waiting h10"]
}

test "a placement only changes the home of an animal in care" {
  arrival = each(Kind.intake, Kind.placement)
  expect joined([(1, arrival), (1, :placement)]) == ["1+99 waiting h1"]
  expect joined([(1, arrival), (5, :move), (9, :placement), (31, :adoption)]) == ["1+30 adopted h9"]
  expect joined([(1, arrival), (100, :placement), (101, :placement)]) == ["1+99 waiting h100"]
  expect joined([(1, arrival), (3, :adoption), (10, :returning), (12, :placement)])
    == ["1+2 adopted h1", "10+90 waiting h12"]
}

test "a placed animal is in care, so a return ends its stay and an intake is refused" {
  expect joined([(1, :placement), (3, :adoption), (10, :placement), (12, :returning)])
    == ["1+2 adopted h1", "10+2 returned h10"]
  expect refusal([(1, :placement), (each(1, 2), :intake)]).contains("in care since 1970-01-02")
}

test "what happens after the as-of date hasn't happened yet" {
  expect joined([(1, :intake), (100, :adoption)]) == ["1+99 adopted h1"]
  expect joined([(1, :intake), (101, :adoption)]) == ["1+99 waiting h1"]
  expect joined([(101, :intake)]).is_empty()
}

test "an event that contradicts the earlier ones is refused" {
  expect refusal([(1, :move)])
    == "1: this move on 1970-01-02 can't be right, as the animal has no intake or placement before it"
  expect refusal([(1, :intake), (2, :intake)]).contains("in care since 1970-01-02")
  expect refusal([(1, :intake), (2, :adoption), (3, :adoption)])
    .ends_with("already left on 1970-01-03 (adopted)")
  expect refusal([(1, :intake), (2, :returning), (3, :returning)]).starts_with("3: ")
  expect refusal([(1, :intake), (2, :transfer), (3, :returning)]).starts_with("3: ")
  expect refusal([(1, :intake), (2, :death), (3, each(Kind.all))]).starts_with("3: ")
}

test "a placement can't start a stay on the day that the last ended, but an intake can" {
  start = [(1, Kind.intake), (3, each(Kind.adoption, Kind.returning, Kind.transfer))]
  expect refusal(start + [(3, :placement)]).contains(how_to_mend)
  expect joined(start + [(3, :intake)])[1..] == ["3+97 waiting h3"]
  expect joined(start + [(4, :placement)])[1..] == ["4+96 waiting h4"]
}

test "a return can't come straight after that day's placement or return, but can after a move" {
  start = [(1, Kind.intake), (2, Kind.adoption), (3, each(Kind.placement, Kind.returning))]
  expect refusal(start + [(3, :returning)]).contains(how_to_mend)
  expect joined(start + [(3, :move), (3, :returning)])[1..] == ["3+0 returned h3"]
  expect joined(start + [(4, :returning)])[1..] == ["3+1 returned h3"]
}

test "a day that's impossible as well as backwards or repeated gets the same advice" {
  expect refusal([(1, :intake), (3, :death), (3, :placement)]).contains(how_to_mend)
  expect refusal([(1, :intake), (3, :returning), (3, :returning)]).contains(how_to_mend)
}

// Each step comes so many days after the last. One that contradicts the history so far is skipped,
// so that histories get long. Returns the events, and the last step's date.
fn history(steps: [(u8, Kind)]) -> (List<Event>, Date) {
  var events = List<Event>(), date = 0
  for (gap, kind) in steps {
    date += gap
    events.push(Event { line: 0, date: day(date), kind })
    _ = join(events, day(date)) catch Problem(_) { _ = events.pop() }
  }

  (events, day(date))
}

test "leaving out the moves changes no stay's start, length or outcome" (steps: List<(u8, Kind)>) {
  on_one_day = steps.map(((_, kind)) => (u8(0), kind))
  (events, as_of) = history(each(steps, on_one_day))
  rest = events.filter(event => event.kind != :move)

  // A move may be all that kept a return apart from that day's placement or other return.
  for at in 1..rest.size {
    (one, next) = (rest[at - 1], rest[at])
    if one.date == next.date and one.kind is :placement | :returning and next.kind == :returning {
      expect join(rest, as_of) fails Problem(_)
      return
    }
  }

  expect join(events, as_of) == join(rest, as_of)
}

type Gap = u8 where it <= 1

test "a row that's repeated, or swapped with the next of its day, is refused or changes no stay" (
  steps: List<(Gap, Kind)>,
) {
  (events, as_of) = history(steps.map(((gap, kind)) => (u8(gap), kind)))
  var slips = List<List<Event>>()
  for at, event in events {
    slips.push(events[..at + 1] + events[at..])
    if events.get(at + 1) is some(next) and next.date == event.date {
      slips.push(events[..at] + [next, event] + events[at + 2..])
    }
  }

  for slipped in slips {
    misread = join(slipped, as_of) catch Problem(_) { continue }
    expect misread == join(events, as_of)
  }
}

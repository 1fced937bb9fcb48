import ./rows { Kind }
import ./samples { Drawn }

fn date(text: Str) -> Date { Date.parse(text) else panic("that's a date") }

test "an age group begins on a birthday" {
  born = date("2016-03-10")
  expect age_on(born, born) == :young
  expect age_on(date("2017-03-09"), born) == :young
  expect age_on(date("2017-03-10"), born) == :adult
  expect age_on(date("2024-03-09"), born) == :adult
  expect age_on(date("2024-03-10"), born) == :senior
  expect age_on(born, none) == :unknown
}

test "a leap day's birthday is on March 1 in other years" {
  born = date("2024-02-29")
  expect age_on(date("2025-02-28"), born) == :young
  expect age_on(date("2025-03-01"), born) == :adult
}

// Sorts each group by animal, since its own order depends on the file's.
fn members(all: [Group]) -> List<(Text, Age, Period?, List<Guest>)> {
  all.map(
    group => (group.species, group.age, group.period, group.guests.sorted_by(guest => guest.id[..]))
  )
}

test "rows in any order give back the stays that they were written from" (drawn: Drawn) {
  sample = drawn.each_sample()
  expect members(sample.findings().groups) == members(sample.expected())
}

test "lines are reported in the file's order, and not by animal" {
  animals = records.parse("""
    animal,date,event,species
    A,2025-01-01,intake,cat
    B,2025-02-01,move,cat
    A,2025-02-01,intake,
    """)
  expect lines_after(animals, date("2025-01-01")) == [3, 4]
  expect guests(animals, date("2025-02-01")) fails BadRecords(bad)
    and bad.problems.map(problem => problem.line) == [3, 4]
}

test "every contradiction names the animal, the event and the date of its line" {
  kinds = [Kind.intake, each(Kind.all), each(Kind.all)]
  gap = each(0, 1)
  var text = "animal,date,event,species,home\n", openings = List<Text>()

  // Each animal's history begins one event later, so that every event is also tried first.
  for first in 0..kinds.size {
    for at, kind in kinds[first..] {
      day = samples.date_of(at * gap)
      text.add("A{first},{day},{kind.word},cat,Lee\n")
      openings.push("A{first}: this {kind.word} on {day} can't be right")
    }
  }

  _ = guests(records.parse(text), date("2025-02-01")) catch BadRecords(bad) {
    for problem in bad.problems {
      expect problem.message.starts_with(openings[problem.line - 2])
    }
  }
}

test "each stay is grouped by its species and by the age when it began" {
  animals = records.parse("""
    animal,date,event,species,born
    D,2024-02-01,intake,dog,
    B,2024-02-01,intake,cat,2020-01-01
    A,2024-02-01,intake,cat,2024-01-01
    A,2025-02-01,adoption,,
    A,2025-03-01,return,,
    """)
  expect groups(guests(animals, date("2025-03-01"))).map(group => {
    ids = group.guests.map(guest => guest.id).join("")
    "{group.species} {group.age.name} {ids}: {group.count(:adopted)} and {group.count(none)}"
  }) == ["cat young A: 1 and 0", "cat adult BA: 0 and 2", "dog unknown D: 0 and 1"]
}

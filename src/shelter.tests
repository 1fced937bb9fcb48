import ./records

fn date(text: Str) -> Date { Date.parse(text) else panic("that's a date") }

test "an age group begins on a birthday" {
  born = date("2016-03-10")
  expect age_on(born, born) == :young
  expect age_on(date("2017-03-09"), born) == :young
  expect age_on(date("2017-03-10"), born) == :adult
  expect age_on(date("2024-03-09"), born) == :adult
  expect age_on(date("2024-03-10"), born) == :senior
  expect age_on(born, none) == :unknown
}

test "each stay is grouped by its species and by the age when it began" {
  animals = records.parse("""
    animal,date,event,species,born
    D,2024-02-01,intake,dog,
    B,2024-02-01,intake,cat,2020-01-01
    A,2024-02-01,intake,cat,2024-01-01
    A,2025-02-01,adoption,,
    A,2025-03-01,return,,
    """)
  expect groups(guests(animals, date("2025-03-01"))).map(group => {
    ids = group.guests.map(guest => guest.id).join("")
    "{group.species} {group.age.name} {ids}: {group.count(:adopted)} and {group.count(none)}"
  }) == ["cat young A: 1 and 0", "cat adult BA: 0 and 2", "dog unknown D: 0 and 1"]
}

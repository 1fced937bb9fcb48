// Gathers the rows of a coordinator's CSV file into animals, each with its details and its events.
import csv
import time { Date }
import unicode
import ./csv_file { CsvFile }
import ./problems { BadRecords, Problem }
import ./rows { Event, Row }

// The events are in the order that they happened.
pub data Animal {
  id: Text,
  name: Text = "",
  species: Text = "",
  born: Date? = none,
  events: List<Event> = [],
}

// A species keeps its first spelling, in lower case, since its key may not be a word: ß becomes ss.
data Spellings { by_key: Map<Text, Text> = Map() }

fn Spellings.usual(edit self, written: Str) -> Text {
  @by_key.get_or_insert_by(unicode.name_key(written), () => unicode.nfc(unicode.lower(written)))
}

// Returns the animals in the order that the file first mentions them.
pub fn parse(text: Str) -> List<Animal> {
  // Events are paired into stays by their order, so it has to be that of their dates.
  claim if succeeds {
    every animal in result { is_in_date_order(animal.events) }
  }

  // A slip in a year can't become a wait of centuries, nor a placeholder an age.
  claim if succeeds {
    every animal in result { has_no_early_date(animal) }
  }

  // No stay is begun or moved by a placement that names no home.
  claim if succeeds {
    every animal in result { has_home_for_each_placement(animal) }
  }

  var problems = List<Problem>()
  var animals = read_rows(text, edit problems) catch csv.ParseError(e) {
    problems.push(Problem { line: e.line, message: "{e.kind.message()}" })
    fail BadRecords { problems }
  }

  // A row that couldn't be read may have held the species, so only look for these in a clean file.
  if problems.is_empty() {
    problems = animals.filter_map(animal => identity_problem(animal))
  }

  if not problems.is_empty() { fail BadRecords { problems } }
  animals
}

spec fn is_in_date_order(events: [Event]) -> Bool {
  every at in 1..events.size { events[at - 1].date <= events[at].date }
}

spec fn has_no_early_date(animal: Animal) -> Bool {
  if animal.born is some(born) and born.year < 1910 { return false }
  every event in animal.events { event.date.year >= 1980 }
}

spec fn has_home_for_each_placement(animal: Animal) -> Bool {
  every event in animal.events { event.kind != :placement or event.home.size > 0 }
}

fn read_rows(text: Str, edit problems: List<Problem>) -> List<Animal> {
  claim if succeeds {
    every animal in result {
      is_in_date_order(animal.events)
        and has_no_early_date(animal)
        and has_home_for_each_placement(animal)
    }
  }

  var file = CsvFile.open(text)
  for message in file.header_faults() { problems.push(Problem { line: file.line(), message }) }
  if not problems.is_empty() { return [] }

  var animals = Map<Text, Animal>(), spellings = Spellings {}
  while file.next_row() {
    invariant every _, animal in animals { has_no_early_date(animal) }
    invariant every _, animal in animals { has_home_for_each_placement(animal) }

    row = Row { line: file.line(), names: file.names, cells: file.cells() }
    add_row(edit animals, edit spellings, row) catch Problem(problem) { problems.push(problem) }
  }

  // The sort is stable, since only the file says which of one day's events came first.
  for _, edit animal in animals {
    invariant every _, other in animals { has_no_early_date(other) }

    animal.events.sort_by(event => event.date)
  }

  animals.values()
}

fn add_row(edit animals: Map<Text, Animal>, edit spellings: Spellings, row: Row) {
  (id, event) = row.id_and_event()
  edit animal = animals.get_or_insert(id, Animal { id })
  add_details(edit animal, edit spellings, row)
  animal.events.push(event)
}

// Any of an animal's rows may describe it. If two disagree, an id was probably used twice.
fn add_details(edit animal: Animal, edit spellings: Spellings, row: Row) {
  species = spellings.usual(row.cell("species"))
  if not species.is_empty() {
    if not animal.species.is_empty() and animal.species != species {
      message = "{animal.id}'s species is {species} here, but {animal.species} in a row above"
      fail Problem { line: row.line, message }
    }

    animal.species = species
  }

  if row.born() is some(born) {
    if animal.born is some(known) and known != born {
      message = "{animal.id} was born on {born} here, but on {known} in a row above"
      fail Problem { line: row.line, message }
    }

    animal.born = born
  }

  if not row.cell("name").is_empty() { animal.name = row.cell("name") }
}

fn identity_problem(animal: Animal) -> Problem? {
  first = animal.events.first() else panic("an animal comes from at least one row")
  if animal.species.is_empty() {
    return Problem { line: first.line, message: "no row gives {animal.id}'s species" }
  }

  if animal.born is some(born) and born > first.date {
    return Problem { line: first.line, message: "this is before {animal.id} was born on {born}" }
  }

  none
}

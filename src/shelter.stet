// Gathers every animal's stays, and sorts them into groups by species and age.
import time { Date }
import ./curve { Curve }
import ./records { Animal, BadRecords, Problem }
import ./stays { Outcome, Stay }

pub table Age | label: Str {
  young       | "under 1 year"
  adult       | "1 to 7 years"
  senior      | "8 years and up"
  unknown     | "age unknown"
}

// One stay, with the animal that it belongs to. The age is that on the stay's first day, since a
// later one would move the longest waits into the older groups.
pub data Guest { id: Text, name: Text, species: Text, age: Age, stay: Stay }

pub fn Guest.title(self) -> Text {
  if @name.is_empty() { @id } else { "{@id} {@name}" }
}

fn age_on(date: Date, born: Date?) -> Age {
  years = (born else return :unknown).months_until(date) / 12
  if years < 1 { :young } else if years < 8 { :adult } else { :senior }
}

// Returns the date of the latest record that isn't in the future. Nothing says that an animal was
// still waiting after that, and a later record is only a plan or a slip.
pub fn latest_date(animals: [Animal], today: Date) -> Date? {
  animals
    .flat_map(animal => animal.events.map(event => event.date))
    .filter(date => date <= today)
    .max()
}

// Returns the lines of the records that `guests` leaves out.
pub fn lines_after(animals: [Animal], as_of: Date) -> List<Int> {
  animals
    .flat_map(animal => animal.events.filter(event => event.date > as_of))
    .map(event => event.line)
    .sorted()
}

pub fn guests(animals: [Animal], as_of: Date) -> List<Guest> {
  var found = List<Guest>(), problems = List<Problem>()
  for animal in animals {
    joined = stays.join(animal.events, as_of) catch Problem(problem) {
      problems.push(Problem { line: problem.line, message: "{animal.id}: {problem.message}" })
      continue
    }

    for stay in joined {
      age = age_on(stay.start, animal.born)
      found.push(Guest { id: animal.id, name: animal.name, species: animal.species, age, stay })
    }
  }

  if not problems.is_empty() {
    fail BadRecords { problems: problems.sorted_by(it => it.line) }
  }

  found
}

pub data Group { species: Text, age: Age, guests: List<Guest>, curve: Curve }

// Counts the stays with this outcome, or with none, those that are still waiting.
pub fn Group.count(self, outcome: Outcome?) -> Size {
  @guests.count(guest => guest.stay.outcome == outcome)
}

// Returns the groups that have any stays, by species and then from young to old.
pub fn groups(all: [Guest]) -> List<Group> {
  var members = Map<(Text, Age), List<Guest>>()
  for guest in all {
    members.get_or_insert((guest.species, guest.age), []).push(guest)
  }

  var found = members.map(((species, age), alike) => {
    Group { species, age, guests: alike, curve: Curve(alike.map(guest => guest.stay)) }
  })

  found.sort_by(group => (group.species[..], Int(group.age)))
  found
}

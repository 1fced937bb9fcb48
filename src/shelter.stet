// Gathers every animal's stays.
import time { Date }
import ./records { Animal, BadRecords, Problem }
import ./stays { Stay }

// One stay, with the animal that it belongs to.
pub data Guest { id: Text, name: Text, species: Text, stay: Stay }

// Returns the date of the latest record that isn't in the future. Nothing says that an animal was
// still waiting after that, and a later record is only a plan or a slip.
pub fn latest_date(animals: [Animal], today: Date) -> Date? {
  animals
    .flat_map(animal => animal.events.map(event => event.date))
    .filter(date => date <= today)
    .max()
}

// Returns the lines of the records that `guests` leaves out.
pub fn lines_after(animals: [Animal], as_of: Date) -> List<Int> {
  animals
    .flat_map(animal => animal.events.filter(event => event.date > as_of))
    .map(event => event.line)
    .sorted()
}

pub fn guests(animals: [Animal], as_of: Date) -> List<Guest> {
  var found = List<Guest>(), problems = List<Problem>()
  for animal in animals {
    joined = stays.join(animal.events, as_of) catch Problem(problem) {
      problems.push(Problem { line: problem.line, message: "{animal.id}: {problem.message}" })
      continue
    }

    for stay in joined {
      found.push(Guest { id: animal.id, name: animal.name, species: animal.species, stay })
    }
  }

  if not problems.is_empty() {
    fail BadRecords { problems: problems.sorted_by(it => it.line) }
  }

  found
}

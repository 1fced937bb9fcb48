// Gathers every animal's stays, and sorts them into groups by species and age.
import time { Date, days_between }
import ./curve { Curve }
import ./problems { BadRecords, Problem }
import ./records { Animal }
import ./stays { Outcome, BareStay, Stay }

pub table Age | label: Str {
  young       | "under 1 year"
  adult       | "1 to 7 years"
  senior      | "8 years and up"
  unknown     | "age unknown"
}

pub type Period = before | since

// With no date to split at, there are no periods.
fn period_of(start: Date, split: Date?) -> Period? {
  if start < (try split) { :before } else { :since }
}

spec fn is_period_of(period: Period?, start: Date, split: Date?) -> Bool {
  match period {
    none => split is none
    some(:before) => split is some(date) and start < date
    some(:since) => split is some(date) and date <= start
  }
}

// One stay, with the animal that it belongs to. The age is that on the stay's first day, since a
// later one would move the longest waits into the older groups.
pub data Guest { id: Text, name: Text, species: Text, age: Age, stay: Stay }

pub fn Guest.title(self) -> Text {
  if @name.is_empty() { @id } else { "{@id} {@name}" }
}

fn age_on(date: Date, born: Date?) -> Age {
  claim result == age_by_birthdays(date, born)

  years = (born else return :unknown).months_until(date) / 12
  if years < 1 { :young } else if years < 8 { :adult } else { :senior }
}

spec fn age_by_birthdays(date: Date, born: Date?) -> Age {
  birth = born else return :unknown
  if has_turned(8, birth, date) { return :senior }
  if has_turned(1, birth, date) { :adult } else { :young }
}

spec fn has_turned(years: Int, born: Date, date: Date) -> Bool {
  if date.year != born.year + years { return date.year > born.year + years }
  if date.month != born.month { date.month > born.month } else { date.day >= born.day }
}

// Returns the date of the latest record that isn't in the future. Nothing says that an animal was
// still waiting after that, and a later record is only a plan or a slip.
pub fn latest_date(animals: [Animal], today: Date) -> Date? {
  // By default, only records in the future are left out.
  claim every animal in animals {
    every event in animal.events {
      event.date > today or (result is some(latest) and event.date <= latest)
    }
  }

  claim if result is some(latest) {
    latest <= today and animals.any(animal => animal.events.any(event => event.date == latest))
  }

  animals
    .flat_map(animal => animal.events.map(event => event.date))
    .filter(date => date <= today)
    .max()
}

// Returns the lines of the records that `guests` leaves out.
pub fn lines_after(animals: [Animal], as_of: Date) -> List<Int> {
  claim every animal in animals {
    every event in animal.events {
      days_between(event.date, as_of) >= 0 or result.has(event.line)
    }
  }

  animals
    .flat_map(animal => animal.events.filter(event => event.date > as_of))
    .map(event => event.line)
    .sorted()
}

// All of a guest that decides where it's counted, and how.
pub spec data Entry { id: Text, species: Text, age: Age, stay: BareStay }

pub spec fn Guest.entry(self) -> Entry {
  Entry { id: @id, species: @species, age: @age, stay: @stay.bare() }
}

pub spec fn entries_of(animal: Animal, as_of: Date) -> [Entry] {
  stays.stays_on_record(animal.events, as_of).map(stay => {
    Entry {
      id: animal.id,
      species: animal.species,
      age: age_by_birthdays(stay.start, animal.born),
      stay,
    }
  })
}

pub fn guests(animals: [Animal], as_of: Date) -> List<Guest> {
  // Each stay on record is here once, with its own animal's species and its age on arrival.
  claim if succeeds {
    result.map(guest => guest.entry()) == animals.flat_map(animal => entries_of(animal, as_of))
  }

  // Every wait runs to the same date, which a group's span is measured to.
  claim if succeeds {
    every guest in result { guest.stay.bare().is_as_of(as_of) }
  }

  // An animal whose records contradict each other is reported, and never just left out.
  claim succeeds == every animal in animals { stays.is_possible(animal.events, as_of) }
  claim if fails BadRecords(bad) {
    bad.problems.size == animals.count(animal => not stays.is_possible(animal.events, as_of))
  }

  var found = List<Guest>(), problems = List<Problem>()
  for done, animal in animals {
    spec earlier = animals[..done].flat_map(it => entries_of(it, as_of))

    invariant if problems.is_empty() { found.map(guest => guest.entry()) == earlier }

    joined = stays.join(animal.events, as_of) catch Problem(problem) {
      problems.push(Problem { line: problem.line, message: "{animal.id}: {problem.message}" })
      continue
    }

    for at, stay in joined {
      invariant if problems.is_empty() {
        found.map(guest => guest.entry()) == earlier + entries_of(animal, as_of)[..at]
      }

      age = age_on(stay.start, animal.born)
      found.push(Guest { id: animal.id, name: animal.name, species: animal.species, age, stay })
    }
  }

  if not problems.is_empty() {
    fail BadRecords { problems: problems.sorted_by(it => it.line) }
  }

  found
}

pub data Group { species: Text, age: Age, period: Period?, guests: List<Guest>, curve: Curve }

fn Group.new(species: Str, age: Age, period: Period?, alike: [Guest]) -> Group {
  claim result.species == species and result.age == age and result.period == period
  claim result.guests == alike
  claim result.curve.is_of(result.guests.map(guest => guest.stay.bare()))

  Group { species, age, period, guests: alike, curve: Curve(alike.map(guest => guest.stay)) }
}

pub spec fn Group.is_for(self, entry: Entry, split: Date?) -> Bool {
  @species == entry.species and @age == entry.age and is_period_of(@period, entry.stay.start, split)
}

fn Guest.group_key(self, split: Date?) -> (Text, Age, Period?) {
  (@species, @age, period_of(@stay.start, split))
}

// The columns that can name a group in a table.
pub table NameColumn | heading: Str {
  species            | "Species"
  age                | "Age"
  period             | "Period"
}

pub fn name_columns(split: Date?) -> List<NameColumn> {
  if split is none { [:species, :age] } else { [:species, :age, :period] }
}

pub fn Group.cell(self, column: NameColumn) -> Text {
  match column {
    :species => @species
    :age => @age.label
    :period => (@period else panic("with a split, every group has a period")).name
  }
}

// Names a group among those of its species.
pub fn Group.title(self) -> Text {
  if @period is some(period) { "{@age.label}, {period.name}" } else { @age.label }
}

// Counts the stays with this outcome, or with none, those that are still waiting.
pub fn Group.count(self, outcome: Outcome?) -> Size {
  @guests.count(guest => guest.stay.outcome == outcome)
}

// Returns the groups that have any stays, by species, then from young to old, and then by period.
pub fn groups(all: [Guest], split: Date? = none) -> List<Group> {
  // Each stay has just one group, and a group holds just the stays of its species, age and period.
  claim every guest in all {
    any group in result { group.is_for(guest.entry(), split) }
  }

  claim result.all_distinct(group => (group.species, group.age, group.period))
  claim every group in result {
    group.guests.size > 0
      and group.guests == all.filter(guest => group.is_for(guest.entry(), split))
  }

  claim result.sum(group => group.guests.size) == all.size

  // A group's curve comes from its own stays.
  claim every group in result {
    group.curve.is_of(group.guests.map(guest => guest.stay.bare()))
  }

  members: Map<(Text, Age, Period?), List<Guest>> = all.group_by(guest => guest.group_key(split))
  var found = members.map(((species, age, period), alike) => Group(species, age, period, alike))

  // The claims are proved of the unsorted groups, and then carried through the sort.
  proof sum_by_groups(all, guest => guest.group_key(split), members, _ => 1)
  prove every group in found {
    group.guests == all.filter(guest => group.is_for(guest.entry(), split))
  } by {
    filter_same(
      all,
      guest => guest.group_key(split) == (group.species, group.age, group.period),
      guest => group.is_for(guest.entry(), split),
    )
  }

  proof sum_same(members.entry_list(), entry => entry.value.sum(_ => 1), entry => entry.value.size)
  prove found.sum(group => group.guests.size) == all.size
  prove every group in found {
    group.curve.is_of(group.guests.map(guest => guest.stay.bare()))
  }

  prove every group in found { group.guests.size > 0 }
  prove every guest in all {
    any group in found { group.is_for(guest.entry(), split) }
  }

  spec unsorted = found
  found.sort_by(group => (group.species[..], Int(group.age), group.period == :since))
  proof permutation_has_same_items(found, unsorted)
  proof permutation_distinct(found, unsorted, group => (group.species, group.age, group.period))
  found
}

// Builds stays and records for other modules' tests.
import time { Date }
import ./curve { Curve }
import ./findings { Findings, Question }
import ./records
import ./shelter { Age, Group, Guest, Period }
import ./stays { Outcome, Stay }

// Makes a stay of each length and outcome, as of `day_zero`. The outcomes were `days_ago`.
pub fn stays_of(lengths: [(Int, Outcome?)], days_ago: Int = 0) -> List<Stay> {
  lengths.map(((days, outcome)) => {
    end = if outcome is none { 0 } else { -days_ago }
    Stay { start: date_of(end - days), days, outcome }
  })
}

// Puts a bar between the cells in a line of the summary.
pub fn with_bars(line: Str) -> Text {
  line.split_text("  ").map(cell => cell.trim()).filter(cell => not cell.is_empty()).join("|")
}

// Tests draw a Story for each animal. Its rows and its stays are both worked out from that, so the
// stays owe nothing to the code that reads, joins and groups the rows. Dates count from `day_zero`.
pub data Story { species: Species, birthday: Birthday?, visits: Visits }

pub type Species = cat | dog | rabbit
pub type Days = Int where 0 <= it <= 40
pub type AsOf = Int where 0 <= it <= 150

// The day that the animal turns 1 or 8, which can fall before, in or between its stays.
pub type Birthday = first(Days) | eighth(Days)

// A visit that has no outcome, or ends in a death, is the animal's last. After an adoption,
// `is_return` begins a visit with a return, and not an intake or a placement.
pub data Visit {
  days_away: Days,
  moves: Moves,
  days: Days,
  outcome: Outcome?,
  is_return: Bool,
  is_placement: Bool,
}

pub data Move { after: Days, is_placement: Bool }
pub type Visits = List<Visit> where it.size <= 4
pub type Moves = List<Move> where it.size <= 2

pub type RowOrder = by_animal | oldest_first | newest_first

pub data Sample {
  stories: List<Story>,
  as_of: AsOf,
  order: RowOrder,
  from: Days? = none,
  split: Days? = none,
}

// Tests draw this in place of a Sample, so that a shelter is tried with and without each option.
pub data Drawn { stories: List<Story>, as_of: AsOf, order: RowOrder, from: Days, split: Days }

pub fn Drawn.each_sample(self) -> Sample {
  from: Days? = each(none, some(@from))
  split: Days? = each(none, some(@split))
  Sample { stories: @stories, as_of: @as_of, order: @order, from, split }
}

// One group of cats, with a visit each. In a drawn Sample, a group's longest stay has seldom ended
// while a shorter one is still waiting, but here it often has.
pub fn new_shelter(visits: [Visit], days_open: Days) -> Sample {
  stories = visits.map(visit => Story { species: :cat, birthday: none, visits: [visit] })
  Sample { stories, as_of: days_open, order: :by_animal }
}

const day_zero = Date { year: 2025, month: 1, day: 1 }

pub fn date_of(day: Int) -> Date { day_zero.plus_days(day) else panic("a story is short") }

pub fn Sample.date(self) -> Date { date_of(@as_of) }

// The same records, with no option that chooses among the stays.
pub fn Sample.whole(self) -> Sample { Sample { stories: @stories, as_of: @as_of, order: @order } }

table event_word(outcome: Outcome) -> Str {
  :adopted     => "adoption"
  :returned    => "return"
  :transferred => "transfer"
  :died        => "death"
}

fn Story.born(self) -> Text {
  (years, day) = match @birthday else return "" {
    :first(day) => (1, day)
    :eighth(day) => (8, day)
  }

  "{Date { ..date_of(day), year: day_zero.year - years }}"
}

fn Story.age_on(self, day: Int) -> Age {
  match @birthday else return :unknown {
    :first(birthday) => if day < birthday { :young } else { :adult }
    :eighth(birthday) => if day < birthday { :adult } else { :senior }
  }
}

// Returns each visit with the day that it begins.
fn Story.timeline(self) -> List<(Int, Visit)> {
  var begun = List<(Int, Visit)>(), day = 0
  for visit in @visits {
    begun.push((day + visit.days_away, visit))
    if visit.outcome is none | some(:died) { break }
    day += visit.days_away + visit.days
  }

  begun
}

// Returns each of a visit's moves with its day, in order.
fn Visit.dated_moves(self, start: Int) -> List<(Int, Move)> {
  @moves.sorted_by(move => move.after).map(move => (start + min(move.after, @days), move))
}

// Returns each row with its day. A home is named for the day that the animal reached it. Where a
// placement or a return would get its day refused, the row is an intake or a move.
fn Story.rows(self, id: Int) -> List<(Int, Text)> {
  var events = List<(Int, Text)>(), was_adopted = false
  for (start, visit) in @timeline() {
    moves = visit.dated_moves(start)
    return_day: Int? = if visit.outcome == :returned { start + visit.days } else { none }
    var arrival: Str = "intake"
    if visit.is_placement and events.last()?.0 != start { arrival = "placement" }
    if visit.is_return and was_adopted { arrival = "return" }
    if moves.is_empty() and return_day == start { arrival = "intake" }
    events.push((start, "{arrival},{@species.name},{@born()},h{start}"))
    for at, (day, move) in moves {
      is_placement = move.is_placement and not (at == moves.size - 1 and return_day == day)
      events.push((day, "{if is_placement { "placement" } else { "move" }},,,h{day}"))
    }

    if visit.outcome is some(end) { events.push((start + visit.days, "{event_word(end)},,,")) }
    was_adopted = visit.outcome == :adopted
  }

  events.map(((day, cells)) => (day, "{id},{date_of(day)},{cells}\n"))
}

// Returns what the program makes of the sample's rows.
pub fn Sample.findings(self, long_term: Size = 90) -> Findings {
  var rows = List<(Int, Text)>()
  for id, story in @stories { rows.append(story.rows(id)) }
  match @order {
    :by_animal => {}
    :oldest_first => rows.sort_by(row => row.0)
    :newest_first => rows.sort_by(row => -row.0)
  }

  file = "animal,date,event,species,born,home\n" + rows.map(row => row.1).join("")
  question = Question {
    as_of: @date(),
    long_term,
    from: @from.map(day => date_of(day)),
    split: @split.map(day => date_of(day)),
  }

  Findings(shelter.guests(records.parse(file), @date()), question)
}

fn Story.guests(self, id: Int, as_of: Int) -> List<Guest> {
  @timeline().filter(((start, _)) => start <= as_of).map(((start, visit)) => {
    outcome = if start + visit.days <= as_of { visit.outcome } else { none }
    days: Int = if outcome is none { as_of - start } else { visit.days }
    placed = visit.dated_moves(start).map(it => it.0).last_where(day => day <= as_of) else start
    stay = Stay { start: date_of(start), days, outcome, home: "h{placed}" }
    Guest { id: "{id}", name: "", species: @species.name, age: @age_on(start), stay }
  })
}

// Returns every stay, including those that should be left out.
pub fn Sample.guests(self) -> List<Guest> {
  var all = List<Guest>()
  for id, story in @stories { all.append(story.guests(id, @as_of)) }
  all
}

fn Sample.by_period(self, all: [Guest]) -> List<(Period?, List<Guest>)> {
  day = @split else return [(none, all)]
  [
    (:before, all.filter(guest => guest.stay.start <= date_of(day - 1))),
    (:since, all.filter(guest => guest.stay.start >= date_of(day))),
  ]
}

// Returns the groups that the program should show.
pub fn Sample.expected(self) -> List<Group> {
  var all = @guests(), found = List<Group>()
  if @from is some(day) { all.retain(guest => guest.stay.start >= date_of(day)) }
  for species in Species.all {
    for age in Age.all {
      alike = all.filter(guest => guest.species == species.name and guest.age == age)
      for (period, guests) in @by_period(alike) {
        if guests.is_empty() { continue }
        curve = Curve(guests.map(guest => guest.stay))
        found.push(Group { species: species.name, age, period, guests, curve })
      }
    }
  }

  found
}

// Whether a group should have figures for this day.
pub fn Sample.reaches(self, group: Group, day: Int) -> Bool {
  all = group.guests.map(guest => guest.stay)
  waits = all.filter(stay => stay.outcome is none).map(stay => stay.days)
  longest = all.map(stay => stay.days).max() else panic("a group isn't empty")
  if waits.has(longest) { return day <= longest }
  waits.is_empty() or all.any(stay => stay.start <= date_of(@as_of - day))
}

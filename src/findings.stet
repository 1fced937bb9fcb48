// Works out all that the summary, the chart and the daily CSV show, so that they agree.
import time { Date }
import ./residents { Resident }
import ./shelter { Group, Guest, Period }
import ./wording

// What the user asked about. The stays that began before `from` are left out, and `split`
// puts each of the others in a period.
pub data Question { as_of: Date, long_term: Size, from: Date? = none, split: Date? = none }

fn Question.keeps(self, guest: Guest) -> Bool { guest.stay.start >= (@from else return true) }

// `groups` has the kept stays, and `residents` comes from all of them.
pub data Findings {
  question: Question,
  groups: List<Group>,
  left_out: Size,
  left_out_waiting: Size,
  residents: List<Resident>,
}

pub fn Findings.new(all: [Guest], question: Question) -> Findings {
  var groups = shelter.groups(all)
  listed = residents.find(groups, question.long_term)
  if question.from is not none or question.split is not none {
    groups = shelter.groups(all.filter(guest => question.keeps(guest)), question.split)
  }

  Findings {
    question,
    groups,
    left_out: all.count(guest => not question.keeps(guest)),
    left_out_waiting: all.count(guest => not question.keeps(guest) and guest.stay.outcome is none),
    residents: listed,
  }
}

pub type Refusal = nothing_kept | empty(Period)

// Says why the options leave nothing to show, or nothing to compare.
pub fn Findings.refusal(self) -> Refusal? {
  if @groups.is_empty() { return :nothing_kept }
  if @question.split is none { return none }
  :empty(try Period.all.first_where(period => not @groups.any(group => group.period == period)))
}

// Returns a line for each option that chose the stays.
pub fn Findings.notes(self) -> List<Text> {
  var lines = List<Text>()
  if @question.from is some(date) {
    waiting = "{@left_out_waiting.with_commas()} still waiting"
    lines.push("Left out: {wording.stays(@left_out)} that began before {date}, {waiting}")
  }

  if @question.split is some(date) { lines.push("Split at {date}, by the day each stay began") }

  lines
}

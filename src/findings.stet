// Works out all that the summary, the chart and the daily CSV show, so that they agree.
import time { Date, days_between }
import ./curve
import ./records { Animal }
import ./residents { Resident }
import ./shelter { Entry, Group, Guest, Period }
import ./stays { Outcome, BareStay }
import ./wording

// What the user asked about. The stays that began before `from` are left out, and `split`
// puts each of the others in a period.
pub data Question { as_of: Date, long_term: Size, from: Date? = none, split: Date? = none }

fn Question.keeps(self, guest: Guest) -> Bool { guest.stay.start >= (@from else return true) }

spec fn Question.leaves_out(self, entry: Entry) -> Bool {
  @from is some(date) and entry.stay.start < date
}

spec fn Question.puts_in(self, entry: Entry, group: Group) -> Bool {
  not @leaves_out(entry) and group.is_for(entry, @split)
}

// `groups` has the kept stays, and `residents` comes from all of them.
pub data Findings {
  question: Question,
  groups: List<Group>,
  left_out: Size,
  left_out_waiting: Size,
  residents: List<Resident>,
}

pub fn Findings.new(all: [Guest], question: Question) -> Findings {
  claim result.question == question

  // Each stay is counted once: it's left out, or else it's in one group, just as it came.
  claim result.left_out + result.groups.sum(group => group.guests.size) == all.size
  claim result.groups.all_distinct(group => (group.species, group.age, group.period))
  claim every guest in all {
    question.leaves_out(guest.entry())
      or any group in result.groups { question.puts_in(guest.entry(), group) }
  }

  claim every group in result.groups {
    group.guests.size > 0
      and group.guests == all.filter(guest => question.puts_in(guest.entry(), group))
      and group.curve.is_of(group.guests.map(guest => guest.stay.bare()))
  }

  claim result.left_out == all.count(guest => question.leaves_out(guest.entry()))
  claim result.left_out_waiting
    == all.count(guest => question.leaves_out(guest.entry()) and guest.stay.outcome is none)

  // Neither `from` nor `split` can hide a resident, or change its figures.
  claim result.residents == residents.find(shelter.groups(all), question.long_term)

  var groups = shelter.groups(all)
  listed = residents.find(groups, question.long_term)
  if question.from is not none or question.split is not none {
    groups = shelter.groups(all.filter(guest => question.keeps(guest)), question.split)
  }

  prove every group in groups {
    group.guests == all.filter(guest => question.puts_in(guest.entry(), group))
  } by {
    kept_then_grouped(all, group, question)
  }

  Findings {
    question,
    groups,
    left_out: all.count(guest => not question.keeps(guest)),
    left_out_waiting: all.count(guest => not question.keeps(guest) and guest.stay.outcome is none),
    residents: listed,
  }
}

pub type Refusal = nothing_kept | empty(Period)

// Says why the options leave nothing to show, or nothing to compare.
pub fn Findings.refusal(self) -> Refusal? {
  if @groups.is_empty() { return :nothing_kept }
  if @question.split is none { return none }
  if not @groups.any(group => group.period == :before) { return :empty(:before) }
  if not @groups.any(group => group.period == :since) { return :empty(:since) }
  none
}

// Returns a line for each option that chose the stays.
pub fn Findings.notes(self) -> List<Text> {
  var lines = List<Text>()
  if @question.from is some(date) {
    waiting = "{@left_out_waiting.with_commas()} still waiting"
    lines.push("Left out: {wording.stays(@left_out)} that began before {date}, {waiting}")
  }

  if @question.split is some(date) { lines.push("Split at {date}, by the day each stay began") }

  lines
}

// The options are accepted just when a stay is kept, and with a split, one on each side of it.
pub proof fn only_an_empty_choice_is_refused(all: [Guest], question: Question) {
  require Findings(all, question) returns _

  spec refusal = Findings(all, question).refusal()
  claim (refusal == :nothing_kept) == every guest in all { question.leaves_out(guest.entry()) }
  claim if question.split is some(date) {
    (refusal is none)
      == (all.any(guest => not question.leaves_out(guest.entry()) and guest.stay.start < date)
        and all.any(guest => not question.leaves_out(guest.entry()) and guest.stay.start >= date))
  } else {
    refusal is none | some(:nothing_kept)
  }

  prove every group in Findings(all, question).groups {
    all.has(group.guests[0]) and question.puts_in(group.guests[0].entry(), group)
  }
}

// The kept stays that the records describe for this group's species, age and period.
spec fn group_on_record(group: Group, animals: [Animal], question: Question) -> [BareStay] {
  animals
    .flat_map(animal => shelter.entries_of(animal, question.as_of))
    .filter(entry => question.puts_in(entry, group))
    .map(entry => entry.stay)
}

// Each group's counts match the records on every day. This covers `guests`, the options, `groups`
// and the curve.
pub proof fn counts_match_the_records(animals: [Animal], question: Question, at: Size, day: Size) {
  require shelter.guests(animals, question.as_of) returns all
    and Findings(all, question) returns _
    and at < Findings(all, question).groups.size

  spec group = Findings(shelter.guests(animals, question.as_of), question).groups[at]
  spec recorded = group_on_record(group, animals, question)
  claim group.curve.is_of(recorded)
  claim every stay in recorded { stay.is_as_of(question.as_of) }
  claim group.curve.remaining(day) == recorded.count(stay => stay.days >= day)

  stays_in_group(shelter.guests(animals, question.as_of), group, question)
}

// While any of a group is waiting, it has no figure for a day that none of its stays could have
// reached by `as_of`. `Plot.steps` only draws on the days that a curve reaches.
pub proof fn no_figure_outruns_the_records(
  animals: [Animal],
  question: Question,
  at: Size,
  outcome: Outcome,
  waited: Size,
  day: Size,
) {
  require shelter.guests(animals, question.as_of) returns all
    and Findings(all, question) returns _
    and at < Findings(all, question).groups.size

  spec group = Findings(shelter.guests(animals, question.as_of), question).groups[at]
  spec recorded = group_on_record(group, animals, question)

  require recorded.any(stay => stay.outcome is none), waited < group.curve.days.size
  require every stay in recorded { days_between(stay.start, question.as_of) < day }

  claim waited < day and not group.curve.reaches(day)
  claim group.curve.share(outcome, day) is none
  claim group.curve.share_ahead(waited, day - waited) is none
  claim if group.curve.median() is some(median) { median < day }
  claim if group.curve.median_ahead(waited) is some(more) { waited + more < day }

  counts_match_the_records(animals, question, at, day)
  longest = recorded.max_by(stay => stay.days) else return
  curve.reach_follows_the_stays(group.curve, recorded, longest, question.as_of, day)
}

proof fn stays_in_group(all: [Guest], group: Group, question: Question) {
  claim all.filter(guest => question.puts_in(guest.entry(), group)).map(guest => guest.stay.bare())
    == all
      .map(guest => guest.entry())
      .filter(entry => question.puts_in(entry, group))
      .map(entry => entry.stay)
}

proof fn kept_then_grouped(all: [Guest], group: Group, question: Question) {
  spec own = all.filter(guest => question.puts_in(guest.entry(), group))
  claim own == all
    .filter(guest => question.keeps(guest))
    .filter(guest => group.is_for(guest.entry(), question.split))
  claim if question.from is none {
    own == all.filter(guest => group.is_for(guest.entry(), question.split))
  }
}

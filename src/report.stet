// The summary that the command prints.
import time { Date }
import unicode { Align }
import ./changes { Change }
import ./findings { Findings }
import ./residents { Resident }
import ./shelter { Group }
import ./stays { Outcome }
import ./wording

pub fn text(found: Findings) -> Text {
  total = found.groups.sum(group => group.guests.size)
  var heading = "{wording.stays(total)} as of {found.question.as_of}\n"
  for note in found.notes() { heading.add("{note}\n") }
  var parts: List<Text> = [heading, counts_table(found), chances_table(found)]
  if found.question.split is some(split) {
    parts.push(changes_table(changes.find(found.groups), split))
  }

  parts.push(residents_table(found.residents, found.question.long_term))
  parts.join("\n")
}

fn counts_table(found: Findings) -> Text {
  outcomes = Outcome.all.map(outcome => "{outcome.label}")
  group_table(found, ["Stays"] + outcomes + ["still waiting"], group => {
    ended = Outcome.all.map(outcome => group.count(outcome))
    ([group.guests.size] + ended + [group.count(none)]).map(count => count.with_commas())
  })
}

fn chances_table(found: Findings) -> Text {
  "Chance of adoption\n" + group_table(found, wording.chance_headings(), group => {
    chances = wording.milestones.map(day => wording.percent(group.curve.share(:adopted, day)))
    chances + [wording.median(group.curve.median())]
  })
}

// A table with a row of figures for each group.
fn group_table(found: Findings, headings: [Text], figures: fn(Group) -> List<Text>) -> Text {
  columns = shelter.name_columns(found.question.split)
  rows = found.groups.map(group => columns.map(column => group.cell(column)) + figures(group))
  lined_up(columns.map(column => "{column.heading}"), headings, rows)
}

fn changes_table(all: [Change], split: Date) -> Text {
  heading = "{wording.changes_heading(split)}\n"
  if all.is_empty() {
    return "{heading}No species and age has stays in both periods.\n"
  }

  rows = all.map(change => [change.species, "{change.age.label}"] + change.figures())
  heading + lined_up(["Species", "Age"], changes.figure_headings(), rows)
}

fn residents_table(all: [Resident], long_term: Size) -> Text {
  heading = "{wording.residents_heading(all.size, long_term)}\n"
  if all.is_empty() { return heading }

  rows = all.map(resident => {
    guest = resident.guest
    who: List<Text> = [guest.title(), guest.species, guest.age.label, guest.stay.home]
    who + resident.figures()
  })

  listed = lined_up(["Animal", "Species", "Age", "Home"], residents.figure_headings(), rows)
  "{heading}{wording.residents_key}\n{listed}"
}

// Puts the headings above the rows, with labels to the left of a column and figures to the right.
fn lined_up(labels: [Text], figures: [Text], take rows: List<List<Text>>) -> Text {
  rows.insert(0, labels + figures)
  unicode.format_table(rows, labels.map(_ => Align.left) + figures.map(_ => Align.right))
}

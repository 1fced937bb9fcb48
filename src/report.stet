// The summary that the command prints.
import unicode { Align }
import ./findings { Findings }
import ./residents { Resident }
import ./shelter { Group }
import ./stays { Outcome }
import ./wording

const milestones = [30, 90, 180, 365]

pub fn text(found: Findings) -> Text {
  groups = found.groups
  total = groups.sum(group => group.guests.size)
  var heading = "{wording.stays(total)} as of {found.question.as_of}\n"
  for note in found.notes() { heading.add("{note}\n") }
  waiting = residents_table(found.residents, found.question.long_term)
  [heading, counts_table(groups), chances_table(groups), waiting].join("\n")
}

fn counts_table(groups: [Group]) -> Text {
  outcomes = Outcome.all.map(outcome => "{outcome.label}")
  group_table(groups, ["Stays"] + outcomes + ["still waiting"], group => {
    ended = Outcome.all.map(outcome => group.count(outcome))
    ([group.guests.size] + ended + [group.count(none)]).map(count => count.with_commas())
  })
}

fn chances_table(groups: [Group]) -> Text {
  headings = milestones.map(day => "by day {day}") + ["Median wait"]
  "Chance of adoption\n" + group_table(groups, headings, group => {
    chances = milestones.map(day => wording.percent(group.curve.share(:adopted, day)))
    chances + [wording.median(group.curve.median())]
  })
}

// A table with a row of figures for each group.
fn group_table(groups: [Group], headings: [Text], figures: fn(Group) -> List<Text>) -> Text {
  var rows: List<List<Text>> = [["Species", "Age"] + headings]
  for group in groups {
    rows.push([group.species, "{group.age.label}"] + figures(group))
  }

  unicode.format_table(rows, [Align.left, Align.left] + headings.map(_ => Align.right))
}

fn residents_table(all: [Resident], long_term: Size) -> Text {
  heading = "{wording.residents_heading(all.size, long_term)}\n"
  if all.is_empty() { return heading }

  labels: List<Text> = ["Animal", "Species", "Age", "Home"]
  figures = residents.figure_headings()
  var rows: List<List<Text>> = [labels + figures]
  for resident in all {
    guest = resident.guest
    who: List<Text> = [guest.title(), guest.species, guest.age.label, guest.stay.home]
    rows.push(who + resident.figures())
  }

  alignments = labels.map(_ => Align.left) + figures.map(_ => Align.right)
  "{heading}{wording.residents_key}\n{unicode.format_table(rows, alignments)}"
}

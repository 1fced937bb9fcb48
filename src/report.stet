// The summary that the command prints.
import time { Date }
import unicode { Align }
import ./shelter { Group }
import ./stays { Outcome }
import ./wording

const milestones = [30, 90, 180, 365]

pub fn text(groups: [Group], as_of: Date) -> Text {
  total = groups.sum(group => group.guests.size)
  heading = "{total.with_noun("stay", "stays")} as of {as_of}\n"
  [heading, counts_table(groups), chances_table(groups)].join("\n")
}

fn counts_table(groups: [Group]) -> Text {
  outcomes = Outcome.all.map(outcome => "{outcome.label}")
  group_table(groups, ["Stays"] + outcomes + ["still waiting"], group => {
    ended = Outcome.all.map(outcome => group.count(outcome))
    ([group.guests.size] + ended + [group.count(none)]).map(count => count.with_commas())
  })
}

fn chances_table(groups: [Group]) -> Text {
  headings = milestones.map(day => "by day {day}") + ["Median wait"]
  "Chance of adoption\n" + group_table(groups, headings, group => {
    chances = milestones.map(day => wording.percent(group.curve.share(:adopted, day)))
    chances + [wording.median(group.curve.median())]
  })
}

// A table with a row of figures for each group.
fn group_table(groups: [Group], headings: [Text], figures: fn(Group) -> List<Text>) -> Text {
  var rows: List<List<Text>> = [["Species", "Age"] + headings]
  for group in groups {
    rows.push([group.species, "{group.age.label}"] + figures(group))
  }

  unicode.format_table(rows, [Align.left, Align.left] + headings.map(_ => Align.right))
}

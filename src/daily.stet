// The figures behind the chart, as CSV with a row for each group and day.
import csv
import ./curve { Share, everyone }
import ./shelter { Group }
import ./stays { Outcome }

// Without this, Excel misreads letters that aren't ASCII.
const byte_order_mark = "\u{feff}"

pub fn sheet(groups: [Group]) -> Text {
  var writer = csv.Writer.for_people(',')
  counts = Outcome.all.map(outcome => "{outcome.label}")
  shares = Outcome.all.map(outcome => "share_{outcome.label}")
  writer.write_row(["species", "age", "day", "remaining"] + counts + ["waiting"] + shares)
  for group in groups {
    for day in 0..group.curve.days.size { writer.write_row(row(group, day)) }
  }

  byte_order_mark + writer.take_text()
}

fn row(group: Group, day: Size) -> List<Text> {
  counts = group.curve.days[day]
  waiting = counts.in_care - counts.leaving.sum() - group.curve.remaining(day + 1)
  var cells: List<Text> = [group.species, group.age.label, "{day}", "{counts.in_care}"]
  for count in counts.leaving { cells.push("{count}") }
  cells.push("{waiting}")
  for outcome in Outcome.all {
    cells.push(fraction(group.curve.share(outcome, day) else panic("the day is on the curve")))
  }

  cells
}

fn fraction(share: Share) -> Text { "{share / everyone}.{(share % everyone).zero_pad(4)}" }

expect fraction(7) == "0.0007" and fraction(everyone) == "1.0000"

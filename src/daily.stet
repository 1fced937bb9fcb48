// The figures behind the chart, as CSV with a row for each group and day.
import csv
import ./curve { Share, everyone }
import ./findings { Findings }
import ./shelter { Group }
import ./stays { Outcome }

// Without this, Excel misreads letters that aren't ASCII.
const byte_order_mark = "\u{feff}"

pub fn sheet(found: Findings) -> Text {
  var writer = csv.Writer.for_people(',')
  counts = Outcome.all.map(outcome => "{outcome.label}")
  shares = Outcome.all.map(outcome => "share_{outcome.label}")
  var labels: List<Text> = ["species", "age"]
  if found.question.split is not none { labels.push("period") }
  writer.write_row(labels + ["day", "remaining"] + counts + ["waiting"] + shares)
  for group in found.groups {
    for day in 0..group.curve.days.size { writer.write_row(row(group, day)) }
  }

  byte_order_mark + writer.take_text()
}

fn row(group: Group, day: Size) -> List<Text> {
  counts = group.curve.days[day]
  waiting = counts.in_care - counts.leaving.sum() - group.curve.remaining(day + 1)
  var cells = group.labels()
  cells.push("{day}")
  cells.push("{counts.in_care}")
  for count in counts.leaving { cells.push("{count}") }
  cells.push("{waiting}")
  for outcome in Outcome.all {
    cells.push(fraction(group.curve.share(outcome, day) else panic("the day is on the curve")))
  }

  cells
}

fn fraction(share: Share) -> Text { "{share / everyone}.{(share % everyone).zero_pad(4)}" }

expect fraction(7) == "0.0007" and fraction(everyone) == "1.0000"

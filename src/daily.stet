// The figures behind the chart, as CSV with a row for each group and day.
import csv
import ./curve { Share, everyone }
import ./findings { Findings }
import ./shelter { Group, NameColumn }
import ./stays { Outcome }

// Without this, Excel misreads letters that aren't ASCII.
const byte_order_mark = "\u{feff}"

pub fn sheet(found: Findings) -> Text {
  var writer = csv.Writer.for_people(',')
  counts = Outcome.all.map(outcome => "{outcome.label}")
  shares = Outcome.all.map(outcome => "share_{outcome.label}")
  columns = shelter.name_columns(found.question.split)
  names = columns.map(column => "{column.name}")
  writer.write_row(names + ["day", "remaining"] + counts + ["waiting"] + shares)
  for group in found.groups {
    for day in 0..group.curve.days.size { writer.write_row(row(group, columns, day)) }
  }

  byte_order_mark + writer.take_text()
}

fn row(group: Group, columns: [NameColumn], day: Size) -> List<Text> {
  counts = group.curve.days[day]
  waiting = counts.in_care - counts.leaving.sum() - group.curve.remaining(day + 1)
  var cells = columns.map(column => group.cell(column))
  cells.push("{day}")
  cells.push("{counts.in_care}")
  for count in counts.leaving { cells.push("{count}") }
  cells.push("{waiting}")
  for outcome in Outcome.all {
    cells.push(fraction(group.curve.share(outcome, day) else panic("the day is on the curve")))
  }

  cells
}

fn fraction(share: Share) -> Text { "{share / everyone}.{(share % everyone).zero_pad(4)}" }

expect fraction(7) == "0.0007" and fraction(everyone) == "1.0000"

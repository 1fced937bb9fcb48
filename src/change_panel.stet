// The table of one species' changes since the split, which goes below its animals remaining.
import markup
import time { Date }
import ./changes { Change }
import ./svg
import ./wording

const row_height = 21.0

// Positions are measured from the table's left edge.
const first_figure_end = 240.0
const figure_width = 90.0

pub fn height(all: [Change]) -> F64 { row_height * F64(all.size + 1) }

pub fn draw(left: F64, top: F64, all: [Change], split: Date) -> Html {
  var out = svg.text(left, top, "changes strong", wording.changes_heading(split))
  var y = top + row_height
  if all.is_empty() {
    out.add(svg.text(left, y, "changes quiet", "No age of this species has stays in both periods."))
    return out
  }

  out.add(row(left, y, "quiet", "Age", changes.figure_headings()))
  for change in all {
    y += row_height
    out.add(row(left, y, change.age.name, change.age.label, change.figures()))
  }

  out
}

fn row(left: F64, y: F64, color: Str, label: Str, figures: [Text]) -> Html {
  var out = svg.text(left, y, "changes {color}", label)
  for column, figure in figures {
    x = left + first_figure_end + figure_width * F64(column)
    out.add(svg.text(x, y, "changes end {color}", figure))
  }

  out
}

// A small plot for each group, which stacks every outcome. Adoptions grow from the bottom and the
// other outcomes from the top, so the band between them is the share that's still in care.
import markup
import ./curve { everyone, half }
import ./plot { LastDay, Plot }
import ./shelter { Group }
import ./stays { Outcome }
import ./svg
import ./wording

const other_outcomes: [Outcome] = [:returned, :transferred, :died]
const columns = 2
const column_width = 202.0
const row_height = 172.0
const key_height = 24.0

// Returns the row and the column of a group's plot. With periods, each age has a row to itself, and
// each period a column.
fn place(groups: [Group], at: Size) -> (Int, Int) {
  period = groups[at].period else return (at / columns, at % columns)
  (groups[..at + 1].chunks_by(group => group.age).size - 1, Int(period))
}

pub fn height(groups: [Group]) -> F64 {
  (last_row, _) = place(groups, groups.size - 1)
  key_height + row_height * F64(last_row + 1)
}

pub fn draw(left: F64, top: F64, groups: [Group], last_day: LastDay) -> Html {
  var out = svg.text(left, top - 12.0, "strong", "Share with each outcome")
  out.add(key(left, top))
  for at, group in groups {
    (row, column) = place(groups, at)
    area = Plot {
      left: left + column_width * F64(column),
      top: top + key_height + 38.0 + row_height * F64(row),
      width: 178.0,
      height: 106.0,
      last_day,
    }

    out.add(stack(area, group))
    out.add(labels(area, group))
  }

  out
}

fn key(left: F64, top: F64) -> Html {
  entries = Outcome.all.map(outcome => ("{outcome.name}", "{outcome.label}"))
  var out: Html = "", x = left
  for (class, label) in entries + [("in-care", "in care")] {
    out.add(svg.rectangle(x, top, 11.0, 11.0, class))
    out.add(svg.text(x + 15.0, top + 10.0, "small", label))
    x += 36.0 + 5.5 * F64(label.size)
  }

  out
}

fn stack(area: Plot, group: Group) -> Html {
  adopted = area.steps(group.curve, [:adopted])
  (end, _) = adopted[adopted.size - 1]
  var out = area.path([(0, 0), (0, everyone), (end, everyone), (end, 0)], "band in-care")
  out.add(area.path(adopted + [(end, 0)], "band adopted"))

  // Each band is drawn from the top edge, and the ones before it then cover their part of it.
  for at, outcome in reverse other_outcomes {
    edge = area.steps(group.curve, other_outcomes[..at + 1]) + [(end, 0)]
    out.add(area.path(edge.map(((day, share)) => (day, everyone - share)), "band {outcome.name}"))
  }

  for share in [0, everyone] { out.add(area.level(share, "grid")) }
  out.add(area.level(half, "half"))
  out
}

fn labels(area: Plot, group: Group) -> Html {
  median = "Median wait: {wording.median(group.curve.median())}"
  var out = svg.text(area.left, area.top - 23.0, "strong {group.age.name}", group.title())
  out.add(svg.text(area.left, area.top - 7.0, "wait {group.age.name}", median))
  for day in area.ticks(4) {
    out.add(svg.text(area.x(day), area.bottom() + 14.0, "small middle quiet", day.with_commas()))
  }

  out
}

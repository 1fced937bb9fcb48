// The table of long-term residents, with a bar for each one's wait so far and median wait ahead.
import markup
import ./lettering
import ./residents { Resident }
import ./svg

const row_height = 24.0
const column_gap = 4.0

// Positions are measured from the table's left edge.
const group_start = 165.0
const home_start = 345.0
const bar_start = 450.0
const bar_width = 200.0
const first_figure_end = 724.0
const figure_width = 99.0

pub fn height(all: [Resident]) -> F64 { row_height * F64(all.size) }

pub fn draw(left: F64, top: F64, all: [Resident]) -> Html {
  longest = all.map(resident => resident.guest.stay.days + (resident.median_ahead else 0)).max()
  day_width = bar_width / F64(max(longest else 0, 1))
  var out = headings(left, top)
  for at, resident in all {
    out.add(row(left, top + row_height * F64(at + 1), resident, day_width))
  }

  out
}

fn headings(left: F64, y: F64) -> Html {
  Html.join([
    svg.text(left, y, "strong", "Animal"),
    svg.text(left + group_start, y, "strong", "Species and age"),
    svg.text(left + home_start, y, "strong", "Home"),
    svg.text(left + bar_start, y, "strong", "So far, and ahead"),
    figures(left, y, "end strong", residents.figure_headings()),
  ])
}

fn row(left: F64, y: F64, resident: Resident, day_width: F64) -> Html {
  guest = resident.guest
  color = guest.age.name
  age = ", {guest.age.label}"
  title = fitted(guest.title(), 0.0, group_start)
  species = fitted(guest.species, group_start, home_start - lettering.width(age))
  home = fitted(guest.stay.home, home_start, bar_start)
  waited = day_width * F64(guest.stay.days)
  var out = Html.join([
    svg.text(left, y, "animal", title),
    svg.text(left + group_start, y, color, species + age),
    svg.text(left + home_start, y, "quiet", home),
    svg.rectangle(left + bar_start, y - 10.0, waited, 11.0, color),
    figures(left, y, "figure end", resident.figures()),
  ])
  if resident.median_ahead is some(days) {
    ahead = day_width * F64(days)
    out.add(svg.rectangle(left + bar_start + waited, y - 10.0, ahead, 11.0, "ahead {color}"))
  }

  out
}

fn fitted(words: Str, start: F64, end: F64) -> Text {
  lettering.shorten(words, end - start - column_gap)
}

fn figures(left: F64, y: F64, class: Str, cells: [Text]) -> Html {
  var out: Html = ""
  for column, cell in cells {
    out.add(svg.text(left + first_figure_end + figure_width * F64(column), y, class, cell))
  }

  out
}

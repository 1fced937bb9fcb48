// One species' adoption curves, a color for each age, above the table of animals remaining.
import markup
import time { Date }
import ./curve { everyone, half }
import ./plot { Plot }
import ./shelter { Group, Period }
import ./svg
import ./wording

pub const most_ticks = 9
const row_height = 21.0
const table_offset = 66.0

// Where the table below the plot ends.
pub fn bottom(area: Plot, groups: [Group]) -> F64 {
  area.bottom() + table_offset + row_height * F64(groups.size)
}

pub fn draw(area: Plot, groups: [Group]) -> Html {
  curves = groups.map(group => adoption_curve(area, group))
  "{axes(area)}{curves}{remaining_table(area, groups)}"
}

// Says which line is which period's, above the plot's right-hand end.
pub fn period_key(area: Plot, split: Date) -> Html {
  var out: Html = "", x = area.left + area.width - 390.0
  y = area.top - 16.0
  for (period, stroke) in [(Period.before, "Dashed"), (Period.since, "Solid")] {
    out.add(svg.path([(x, y), (x + 24.0, y)], "key-line {period.name}"))
    out.add(svg.text(x + 30.0, y + 4.0, "period small", "{stroke}: began {period.name} {split}"))
    x += 210.0
  }

  out
}

fn axes(area: Plot) -> Html {
  var out = svg.text(area.left, area.top - 12.0, "strong", "Share adopted")
  for share in 0..=everyone by everyone / 4 {
    out.add(area.level(share, if share == half { "half" } else { "grid" }))
    out.add(svg.text(area.left - 10.0, area.y(share) + 4.0, "end quiet", wording.percent(share)))
  }

  for day in area.ticks(most_ticks) {
    out.add(area.path([(day, 0), (day, everyone)], "grid"))
    out.add(svg.text(area.x(day), area.bottom() + 20.0, "day middle quiet", day.with_commas()))
  }

  center = area.left + area.width / 2.0
  out.add(svg.text(center, area.bottom() + 40.0, "middle quiet", "Days since the stay began"))
  out
}

// Returns the classes for a group's line and its dot.
fn look(group: Group) -> Text {
  period = group.period else return group.age.name
  "{group.age.name} {period.name}"
}

fn adoption_curve(area: Plot, group: Group) -> Html {
  var out = area.path(area.steps(group.curve, [:adopted]), "curve {look(group)}")
  waiting = group.guests.filter(guest => guest.stay.outcome is none)
  for day in Set.of(waiting.map(guest => guest.stay.days)) {
    if day > area.last_day { continue }
    y = area.y(group.curve.share(:adopted, day) else panic("the curve covers each of its stays"))
    out.add(svg.path([(area.x(day), y - 5.0), (area.x(day), y + 5.0)], "tick {group.age.name}"))
  }

  if group.curve.median() is some(day) and day <= area.last_day {
    out.add(svg.dot(area.x(day), area.y(half), "median {look(group)}"))
  }

  out
}

fn remaining_table(area: Plot, groups: [Group]) -> Html {
  label_end = area.left - 32.0
  var y = area.bottom() + table_offset
  var out = svg.text(label_end, y, "end strong", "Animals remaining")
  for group in groups {
    y += row_height
    out.add(svg.text(label_end, y, "end strong {group.age.name}", group.title()))
    for day in area.ticks(most_ticks) {
      count = group.curve.remaining(day).with_commas()
      out.add(svg.text(area.x(day), y, "count middle {group.age.name}", count))
    }
  }

  out
}

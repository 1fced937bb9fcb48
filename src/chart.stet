// Lays out the SVG chart, with a section for each species and one for the long-term residents.
import markup
import time { Date }
import unicode
import ./adoption_panel
import ./change_panel
import ./changes
import ./findings { Findings }
import ./outcome_panel
import ./plot { LastDay, Plot }
import ./resident_panel
import ./residents { Resident }
import ./shelter { Group }
import ./svg
import ./wording

const title = "How long until adoption"
const width = 1200.0
const margin = 40.0

// A species has its adoption curves on the left, and its plots of outcomes on the right.
const curves_left = 190.0
const split_curves_left = 214.0  // A period makes a row's label longer.
const curves_right = 730.0
const curves_height = 260.0
const outcomes_left = 780.0
const gap_above_plots = 78.0
const gap_above_changes = 42.0
const gap_below_species = 28.0

// With no `last_day`, the axis covers the longest stay.
pub fn draw(shown: Findings, last_day: LastDay?) -> Text {
  groups = shown.groups
  axis_end = last_day else whole_axis(groups)
  var y = 58.0
  var body: Html = if shown.question.split is none { "" } else { svg.period_style }
  body.add(heading(edit y, shown))
  for species in groups.chunks_by(group => group.species[..]) {
    body.add(species_section(edit y, species, axis_end, shown.question.split))
  }

  body.add(residents_section(edit y, shown.residents, shown.question.long_term))
  svg.document(width, y, title, body)
}

fn whole_axis(groups: [Group]) -> LastDay {
  longest = groups.map(group => group.curve.days.size - 1).max() else 0
  max(longest, 7).round_up(plot.tick_spacing(longest, adoption_panel.most_ticks))
}

// Like each section, this draws from `y` down, and moves it to where the next one begins.
fn heading(edit y: F64, shown: Findings) -> Html {
  key = "A tick marks an animal that is still waiting, and a dot marks the median wait. "
    + "Animals remaining are those whose stay has lasted at least that many days. Ages are on arrival."
  var out = svg.text(margin, y, "title", title)
  y += 28.0
  out.add(heading_line(edit y, "strong", "{totals(shown.groups)}, as of {shown.question.as_of}"))
  for note in shown.notes() { out.add(heading_line(edit y, "note", note)) }
  out.add(heading_line(edit y, "quiet", key))
  out
}

fn heading_line(edit y: F64, class: Str, words: Str) -> Html {
  line = svg.text(margin, y, class, words)
  y += 22.0
  line
}

fn totals(groups: [Group]) -> Text {
  waiting = groups.sum(group => group.count(none))
  "{wording.stays(groups.sum(group => group.guests.size))}, {waiting.with_commas()} still waiting"
}

fn section_heading(y: F64, words: Str) -> Html {
  rule = svg.path([(margin, y), (width - margin, y)], "grid")
  "{rule}{svg.text(margin, y + 34.0, "heading", words)}"
}

fn species_section(edit y: F64, groups: [Group], last_day: LastDay, split: Date?) -> Html {
  name = section_heading(y, "{capitalized(groups[0].species)}: {totals(groups)}")
  top = y + gap_above_plots
  side = match split {
    none => plain_side(top, groups, last_day)
    some(date) => split_side(top, groups, last_day, date)
  }

  outcomes = outcome_panel.draw(outcomes_left, top, groups, last_day)
  y = max(side.bottom, top + outcome_panel.height(groups)) + gap_below_species
  "{name}{side.curves}{outcomes}{side.changes}"
}

// The left side of a species' section. `curves` includes the table of animals remaining.
data Side { curves: Html, changes: Html = "", bottom: F64 }

fn plain_side(top: F64, groups: [Group], last_day: LastDay) -> Side {
  area = curves_area(curves_left, top, last_day)
  Side { curves: adoption_panel.draw(area, groups), bottom: adoption_panel.bottom(area, groups) }
}

fn split_side(top: F64, groups: [Group], last_day: LastDay, split: Date) -> Side {
  area = curves_area(split_curves_left, top, last_day)
  changed = changes.find(groups)
  changes_top = adoption_panel.bottom(area, groups) + gap_above_changes
  Side {
    curves: "{adoption_panel.draw(area, groups)}{adoption_panel.period_key(area, split)}",
    changes: change_panel.draw(margin, changes_top, changed, split),
    bottom: changes_top + change_panel.height(changed),
  }
}

fn curves_area(left: F64, top: F64, last_day: LastDay) -> Plot {
  Plot { left, top, width: curves_right - left, height: curves_height, last_day }
}

fn residents_section(edit y: F64, found: [Resident], long_term: Size) -> Html {
  var out = section_heading(y, wording.residents_heading(found.size, long_term))
  y += 58.0
  if found.is_empty() { return out }

  key = "{wording.residents_key} A dash means that the records don't reach that far."
  out.add(svg.text(margin, y, "quiet", key))
  out.add(resident_panel.draw(margin, y + 32.0, found))
  y += 32.0 + resident_panel.height(found) + margin
  out
}

fn capitalized(name: Str) -> Text {
  initial = unicode.first_graphemes(name, 1)
  unicode.upper(initial) + name.trim_prefix(initial)
}

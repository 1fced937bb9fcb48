// Lays out the SVG chart, with a section for each species and one for the long-term residents.
import markup
import time { Date }
import unicode
import ./adoption_panel
import ./change_panel
import ./changes
import ./findings { Findings }
import ./outcome_panel
import ./plot { LastDay, Plot }
import ./resident_panel
import ./residents { Resident }
import ./shelter { Group }
import ./svg
import ./wording

const title = "How long until adoption"
const width = 1200.0
const margin = 40.0

// With no `last_day`, the axis covers the longest stay.
pub fn draw(shown: Findings, last_day: LastDay?) -> Text {
  groups = shown.groups
  axis_end = last_day else whole_axis(groups)
  var y = 58.0
  var body: Html = if shown.question.split is none { "" } else { svg.period_style }
  body.add(heading(edit y, shown))
  for species in groups.chunks_by(group => group.species[..]) {
    body.add(species_section(edit y, species, axis_end, shown.question.split))
  }

  body.add(residents_section(edit y, shown.residents, shown.question.long_term))
  svg.document(width, y, title, body)
}

fn whole_axis(groups: [Group]) -> LastDay {
  longest = groups.map(group => group.curve.days.size - 1).max() else 0
  max(longest, 7).round_up(plot.tick_spacing(longest, adoption_panel.most_ticks))
}

// Like each section, this draws from `y` down, and moves it to where the next one begins.
fn heading(edit y: F64, shown: Findings) -> Html {
  key = "A tick marks an animal that is still waiting, and a dot marks the median wait. "
    + "Animals remaining are those whose stay has lasted at least that many days. Ages are on arrival."
  var out = svg.text(margin, y, "title", title)
  y += 28.0
  out.add(heading_line(edit y, "strong", "{totals(shown.groups)}, as of {shown.question.as_of}"))
  for note in shown.notes() { out.add(heading_line(edit y, "note", note)) }
  out.add(heading_line(edit y, "quiet", key))
  out
}

fn heading_line(edit y: F64, class: Str, words: Str) -> Html {
  line = svg.text(margin, y, class, words)
  y += 22.0
  line
}

fn totals(groups: [Group]) -> Text {
  waiting = groups.sum(group => group.count(none))
  "{wording.stays(groups.sum(group => group.guests.size))}, {waiting.with_commas()} still waiting"
}

fn section_heading(y: F64, words: Str) -> Html {
  rule = svg.path([(margin, y), (width - margin, y)], "grid")
  "{rule}{svg.text(margin, y + 34.0, "heading", words)}"
}

fn species_section(edit y: F64, groups: [Group], last_day: LastDay, split: Date?) -> Html {
  var out = section_heading(y, "{capitalized(groups[0].species)}: {totals(groups)}")
  left = if split is none { 190.0 } else { 214.0 }  // A period makes a row's label longer.
  area = Plot { left, top: y + 78.0, width: 730.0 - left, height: 260.0, last_day }
  out.add(adoption_panel.draw(area, groups))
  if split is some(date) { out.add(adoption_panel.period_key(area, date)) }
  out.add(outcome_panel.draw(780.0, area.top, groups, last_day))
  var bottom = area.bottom() + adoption_panel.table_height(groups)
  if split is some(date) {
    changed = changes.find(groups)
    out.add(change_panel.draw(margin, bottom + 42.0, changed, date))
    bottom += 42.0 + change_panel.height(changed)
  }

  y = max(bottom, area.top + outcome_panel.height(groups)) + 28.0
  out
}

fn residents_section(edit y: F64, found: [Resident], long_term: Size) -> Html {
  var out = section_heading(y, wording.residents_heading(found.size, long_term))
  y += 58.0
  if found.is_empty() { return out }

  key = "{wording.residents_key} A dash means that the records don't reach that far."
  out.add(svg.text(margin, y, "quiet", key))
  out.add(resident_panel.draw(margin, y + 32.0, found))
  y += 32.0 + resident_panel.height(found) + margin
  out
}

fn capitalized(name: Str) -> Text {
  initial = unicode.first_graphemes(name, 1)
  unicode.upper(initial) + name.trim_prefix(initial)
}

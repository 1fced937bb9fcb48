// Draws charts for chart.tests, and has the checks that several of its tests share.
import time { Date }
import ./chart
import ./findings { Findings, Question }
import ./measuring { characters }
import ./picture { Picture }
import ./plot { LastDay }
import ./records
import ./samples { Days, Sample }
import ./shelter { Age, Group, Guest }
import ./stays { Outcome, Stay }

pub const as_of = Date { year: 2025, month: 1, day: 31 }

pub fn picture_of(shown: Findings, last_day: LastDay? = none) -> Picture {
  Picture(chart.draw(shown, last_day))
}

pub fn chart_of(rows: Str, last_day: LastDay? = none, split: Date? = none) -> Picture {
  animals = records.parse("animal,date,event,species\n{rows}")
  picture_of(
    Findings(shelter.guests(animals, as_of), Question { as_of, long_term: 5, split }),
    last_day,
  )
}

pub fn resident_labels(sample: Sample, long_term: Days) -> List<Text> {
  labels = picture_of(sample.findings(long_term)).labels()
  top = labels.find_last_where(label => label.class == "heading") else panic("they have a heading")
  labels[top..].map(label => label.words)
}

pub fn look_of(group: Group) -> Text {
  match group.period {
    none => group.age.name
    some(:before) => "{group.age.name} before"
    some(:since) => "{group.age.name} since"
  }
}

pub type AxisEnd = Int where 1 <= it <= 200

// Coordinates are rounded to a tenth, and every plot is over 100 each way.
const rounding = 0.0005

// Expects each curve and band to be at its own group's share on every day, and to end with it.
pub fn expect_lines(sample: Sample, axis_end: AxisEnd) {
  picture = picture_of(sample.findings(), LastDay(axis_end))
  groups = sample.expected()
  curves = picture.lines("curve", if sample.split is none { 540.0 } else { 516.0 }, -260.0)
  expect picture.classes("curve") == groups.map(group => "curve {look_of(group)}")
  for at, group in groups {
    expect_steps(curves[at], sample, group, [:adopted], axis_end)
  }

  bands: List<(Text, F64, List<Outcome>)> = [
    ("adopted", -106.0, [:adopted]),
    ("died", 106.0, [:returned, :transferred, :died]),
    ("transferred", 106.0, [:returned, :transferred]),
    ("returned", 106.0, [:returned]),
  ]
  for (name, down, outcomes) in bands {
    for at, band in picture.lines("band {name}", 178.0, down) {
      // The last corner only closes the shape.
      expect_steps(band[..band.size - 1], sample, groups[at], outcomes, axis_end)
    }
  }

  // The band for those in care lies behind the others, and ends where they do.
  for at, band in picture.lines("band in-care", 178.0, -106.0) {
    expect_steps([band[0], band[band.size - 1]], sample, groups[at], [], axis_end)
  }

  // A band would hide any smaller one that was drawn before it.
  expect picture.classes("band").map(class => class.trim_prefix("band ")).join(" ")
    == groups.map(_ => "in-care adopted died transferred returned").join(" ")
}

fn expect_steps(
  line: [(F64, F64)],
  sample: Sample,
  group: Group,
  outcomes: [Outcome],
  axis_end: AxisEnd,
) {
  for at in 1..line.size {
    expect line[at].0 == line[at - 1].0 or line[at].1 == line[at - 1].1
  }

  for day in 0..=axis_end {
    x = F64(day) / F64(axis_end)
    expect (x <= line[line.size - 1].0 + rounding) == sample.reaches(group, day)
    if not sample.reaches(group, day) { return }

    (_, level) = line.last_where(corner => corner.0 <= x + rounding) else panic("it begins at 0")
    share = outcomes.filter_map(outcome => group.curve.share(outcome, day)).sum(part => Int(part))
    expect (level - F64(share) / 10_000.0).abs() <= rounding
  }
}

// Charts one resident, and returns its three labels. Each has to end before the next column.
pub fn labels_in_columns(
  id: Str,
  name: Str,
  species: Str,
  home: Str,
  age: Age = :unknown,
) -> List<Text> {
  stay = Stay { start: as_of, days: 0, outcome: none, home }
  guest = Guest { id, name, species, age, stay }
  labels = picture_of(Findings([guest], Question { as_of, long_term: 0 })).labels()
  [headings, cells] = labels.chunks_by(label => label.y[..]).list().last_items(2)
    else panic("the residents come last")
  for at in 0..3 {
    expect measuring.right_in_arial(cells[at]) + 2.0 <= headings[at + 1].anchor()
  }

  cells[..3].map(cell => cell.text())
}

pub fn expect_to_fit(id: Str, name: Str, species: Str, home: Str, age: Age) {
  shown = labels_in_columns(id, name, species, home, age)
  expect_whole_or_shortened(shown[0], "{id} {name}")
  expect shown[1].ends_with(", {age.label}")
  expect_whole_or_shortened(shown[1].trim_suffix(", {age.label}"), species)
  expect_whole_or_shortened(shown[2], home)
}

fn expect_whole_or_shortened(shown: Str, whole: Str) {
  expect shown == whole
    or (shown.strip_suffix("…") is some(start) and start.size > 0 and whole.starts_with(start))
}

pub type RunLength = Int where 1 <= it <= 12
pub type Runs = List<(u8, RunLength)> where it.size > 0

pub fn spelled(runs: Runs) -> Text {
  runs.map(((at, times)) => "{characters[Int(at) % characters.size]}".repeat(times)).join("")
}

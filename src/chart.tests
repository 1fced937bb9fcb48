import ./chart_tools {
  AxisEnd, Runs, as_of, chart_of, expect_lines, expect_to_fit, labels_in_columns, look_of,
  picture_of, resident_labels, spelled,
}
import ./findings { Question }
import ./measuring { characters, expect_no_overlap }
import ./picture { Element }
import ./records
import ./report
import ./samples { Days, Drawn, Visit }
import ./shelter { Age }

const three_cats = """
  A,2025-01-01,intake,cat
  A,2025-01-03,adoption,
  B,2025-01-01,intake,cat
  B,2025-01-05,transfer,
  C,2025-01-25,intake,cat
  C,2025-01-30,move,

  """

test "a curve steps up on an adoption's day, and stops at the longest wait" {
  // Each day is 60 wide, from 190, and the shares run from 468 up to 208.
  picture = chart_of(three_cats, 9)
  expect picture.points("curve") == ["190,468 310,468 310,381.3 550,381.3"]
  expect picture.points("tick") == ["550,376.3 550,386.3"]
}

test "while an animal waits, a curve and its bands hold level only to the end of the span" {
  rows = "A,2025-01-25,intake,cat\nA,2025-01-27,adoption,\nB,2025-01-30,intake,cat"

  // The span is 6 days. Each is 60 wide in the curve, from 190, and 2 wide in a band, from 780.
  expect chart_of(rows, 9).points("curve") == ["190,468 310,468 310,208 550,208"]
  expect chart_of(rows, 89).points("band adopted") == ["780,376 784,376 784,270 792,270 792,376"]
}

test "a short axis cuts the curve off" {
  picture = chart_of(three_cats, 1)
  expect picture.points("curve") == ["190,468 730,468"]
  expect picture.all("tick").is_empty()
  expect chart_of(three_cats, 6).all("tick").size == 1
}

test "a median is only marked on a curve that reaches one half" {
  expect chart_of(three_cats).all("median").is_empty()
  picture = chart_of(three_cats + "D,2025-01-01,intake,cat\nD,2025-01-04,adoption,", 9)
  expect picture.all("median").map(dot => dot.x) == ["370"]
}

test "a median is only printed for a curve that reaches one half" {
  expect chart_of(three_cats).words("wait") == ["Median wait: not reached"]
  picture = chart_of(three_cats + "D,2025-01-01,intake,cat\nD,2025-01-04,adoption,")
  expect picture.words("wait") == ["Median wait: 3 days"]
}

test "adoptions are stacked from the bottom, and other outcomes from the top" {
  // Each day is 2 wide, from 780, and the shares run from 376 up to 270.
  picture = chart_of(three_cats, 89)
  expect picture.points("band adopted") == ["780,376 784,376 784,340.7 792,340.7 792,376"]
  expect picture.points("band transferred") == ["780,270 788,270 788,305.3 792,305.3 792,270"]
}

test "each long-term resident has a row, with a bar for a median ahead" {
  picture = chart_of(
    three_cats + "D,2025-01-01,intake,cat\nD,2025-01-21,adoption,\nE,2025-01-01,intake,cat"
  )
  expect picture.words("animal") == ["E", "C"]
  expect picture.words("figure").join("|")
    == "30 days|-|-|not reached|no stays|6 days|-|-|14 days|only 2 stays"
  expect picture.all("ahead").size == 1
}

type DayOfMonth = Int where 1 <= it <= 31
type Ending = adoption | transfer | death | move

// The next test spreads its stays over many groups, and takes its rows and its answers from
// samples.tests. This one crowds them into one group, where many end on the same day, and works out
// their lengths by itself.
test "one crowded group's counts match the lengths of its stays" (
  more: List<(DayOfMonth, DayOfMonth, Ending)>,
) {
  var rows = "first,2025-01-31,intake,cat\n", lengths: List<Int> = [0]
  for id, (one, other, ending) in more {
    (start, end) = (min(one, other), max(one, other))
    rows.add("{id},2025-01-{start.zero_pad(2)},intake,cat\n")
    rows.add("{id},2025-01-{end.zero_pad(2)},{ending.name},\n")
    lengths.push(if ending == :move { 31 - start } else { end - start })
  }

  picture = chart_of(rows)
  days = picture.words("day").filter_map(label => label.to_int())
  expect lengths.all(length => length <= days[days.size - 1])
  expect picture.words("count") == days.map(day => "{lengths.count(length => length >= day)}")
  expect picture.all("count").map(count => count.x) == picture.all("day").map(day => day.x)
}

test "the counts under the axis match the records for every group, on any axis" (
  drawn: Drawn,
  axis_end: AxisEnd?,
) {
  sample = drawn.each_sample()
  picture = picture_of(sample.findings(), axis_end.map(day => LastDay(day)))
  days = Set.of(picture.words("day").filter_map(label => label.to_int())).keys()
  var expected = List<Text>()
  for group in sample.expected() {
    expect days.size >= 2 and days[0] == 0
    last = days[days.size - 1]
    match axis_end {
      some(end) => expect last <= end < last + days[1]
      none => expect group.guests.all(guest => guest.stay.days <= last)
    }

    period = group.period.map(it => ", {it.name}") else ""
    for day in days {
      remaining = group.guests.count(guest => guest.stay.days >= day)
      expected.push("{group.species}, {group.age.label}{period}, day {day}: {remaining}")
    }
  }

  expect picture.counts_as_read() == expected
}

test "each group has its own median, even if the axis is too short for its dot" (
  drawn: Drawn,
  axis_end: AxisEnd,
) {
  sample = drawn.each_sample()
  picture = picture_of(sample.findings(), LastDay(axis_end))
  var waits = List<Text>(), dots = List<Text>()
  for group in sample.expected() {
    match group.curve.median() {
      none => waits.push("Median wait: not reached")
      some(day) => {
        waits.push("Median wait: {day.with_noun("day", "days")}")
        if day <= axis_end { dots.push("median {look_of(group)}") }
      }
    }
  }

  expect picture.words("wait") == waits
  expect picture.classes("median") == dots
}

test "each curve and band is at its own group's share on every day" (
  drawn: Drawn,
  axis_end: AxisEnd,
) {
  sample = drawn.each_sample()
  expect_lines(sample, axis_end)
}

test "a new shelter's curve and bands stop where its records do" (
  visits: List<Visit>,
  days_open: Days,
  axis_end: AxisEnd,
) {
  expect_lines(samples.new_shelter(visits, days_open), axis_end)
}

test "text from the records can't break the picture" {
  expect chart_of("A,2025-01-01,intake,<b>&\u{1}").words("heading")[0]
    == "&lt;b&gt;&amp;\u{fffd}: 1 stay, 1 still waiting"
}

test "the totals and the axis come from the kept stays, and the residents from all" {
  animals = records.parse("animal,date,event,species\n{three_cats}R,2024-01-01,intake,rabbit")
  question = Question { as_of, long_term: 5, from: Date { ..as_of, day: 2 } }
  picture = picture_of(Findings(shelter.guests(animals, as_of), question))
  expect picture.words("strong")[0] == "1 stay, 1 still waiting, as of 2025-01-31"
  expect picture.words("note")
    == ["Left out: 3 stays that began before 2025-01-02, 1 still waiting"]
  expect picture.words("heading")
    == ["Cat: 1 stay, 1 still waiting", "2 animals have been waiting for 5 days or more"]
  expect picture.words("day").join(" ") == "0 1 2 3 4 5 6 7"
  expect picture.words("animal") == ["R", "C"]
}

test "the residents' table is the same whichever stays are shown" (drawn: Drawn, long_term: Days) {
  sample = drawn.each_sample()
  expect resident_labels(sample, long_term) == resident_labels(sample.whole(), long_term)
}

test "only a split chart has dashed curves, and a key says which they are" {
  picture = chart_of(three_cats, split: Date { ..as_of, day: 25 })
  expect picture.words("note") == ["Split at 2025-01-25, by the day each stay began"]
  expect picture.classes("curve") == ["curve unknown before", "curve unknown since"]
  expect picture.source.contains(".curve.before, .key-line.before \{ stroke-dasharray:")
  expect picture.classes("key-line") == ["key-line before", "key-line since"]
  expect picture.words("period")
    == ["Dashed: began before 2025-01-25", "Solid: began since 2025-01-25"]
  expect not chart_of(three_cats).source.contains("before")
}

test "each group's outcomes are labeled, with an age's periods side by side" (drawn: Drawn) {
  sample = drawn.each_sample()
  labels = picture_of(sample.findings()).labels()
  var titles = List<Element>()
  for at, label in labels {
    if label.class.starts_with("wait") { titles.push(labels[at - 1]) }
  }

  groups = sample.expected()
  expect Set.of(titles.map(label => (label.x, label.y))).size == groups.size
  for at, group in groups {
    period = group.period else continue
    expect titles[at].words == "{group.age.label}, {period.name}"
    expect titles[at].x == if period == :before { "780" } else { "982" }
    for earlier, other in groups[..at] {
      expect (titles[earlier].y == titles[at].y)
        == (other.species == group.species and other.age == group.age)
    }
  }
}

test "each species has the changes that the summary gives it" (drawn: Drawn) {
  shown = drawn.each_sample().findings()
  printed = report.text(shown).cut_text("Change since").1 else ""
  rows = printed.cut_text("\n\n").0.lines().map(line => samples.with_bars(line))
  var expected = List<Text>()
  for species in Set.of(shown.groups.map(group => group.species)) {
    split = shown.question.split else continue
    own = rows.filter(row => row.starts_with("{species}|"))
    expected.push("{species}|Change since {split}")
    if own.is_empty() {
      expected.push("{species}|No age of this species has stays in both periods.")
    } else {
      expected.push("{species}|Age|by day 30|by day 90|by day 180|by day 365|Median wait|Based on")
    }

    expected.append(own)
  }

  expect picture_of(shown).changes_as_read() == expected
}

test "no text overlaps when a species has all eight groups" {
  var rows = "animal,date,event,species,born\nD,2024-01-01,intake,dog,\n"
  for (year, adopted) in [(1990, 2024), (2025, 2025)] {
    births: List<Text> = ["{year}-01-01", "{year - 3}-01-01", "{year - 9}-01-01", ""]
    for id, born in births {
      rows.add(
        "{year}-{id},{year}-01-01,intake,cat,{born}\n{year}-{id},{adopted}-01-09,adoption,,\n"
      )
    }
  }

  question = Question {
    as_of,
    long_term: 5,
    from: Date.parse("1990-01-01"),
    split: Date.parse("2025-01-01"),
  }

  picture = picture_of(Findings(shelter.guests(records.parse(rows), as_of), question))
  expect picture.all("curve").size == 9
  expect picture.words("changes").count(cell => cell == "+100 points") == 16
  expect_no_overlap(picture)
}

test "no text overlaps, whichever groups there are" (drawn: Drawn) {
  expect_no_overlap(picture_of(drawn.each_sample().findings()))
}

test "a name and a home in capitals stay in their columns" {
  expect labels_in_columns("A1234568", "BUTTERSCOTCH", "dog", "HOMEWARD BOUND")
    == ["A1234568 BUTTERS…", "dog, age unknown", "HOMEWARD…"]
}

test "a resident's labels stay in their columns, even if they're all one character" {
  run = "{each(characters)}".repeat(80)
  expect_to_fit(run, run, run, run, :senior)
}

test "a resident's labels stay in their columns, whatever they say" (
  id: Runs,
  name: Runs,
  species: Runs,
  home: Runs,
  age: Age,
) {
  expect_to_fit(spelled(id), spelled(name), spelled(species), spelled(home), age)
}

test "ordinary labels aren't shortened" {
  expect labels_in_columns("A1234568", "Butterscotch", "guinea pig", "García-Pérez", :senior)
    == ["A1234568 Butterscotch", "guinea pig, 8 years and up", "García-Pérez"]
}

import ./samples { Days, Drawn, Sample, Visit }

// Returns the rows below the headings of one of the summary's tables, with a bar between cells.
fn rows_of(summary: Str, heading: Str) -> List<Text> {
  below = summary.cut_text(heading).1 else panic("the summary has that table")
  below.cut_text("\n\n").0.trim().lines().map(line => samples.with_bars(line))
}

test "each row of the summary has its own group's figures" (drawn: Drawn) {
  sample = drawn.each_sample()
  var counts = List<Text>(), chances = List<Text>()
  for group in sample.expected() {
    period = group.period.map(it => "|{it.name}") else ""
    name = "{group.species}|{group.age.label}{period}"
    ends: List<Outcome?> = [:adopted, :returned, :transferred, :died, none]
    tally = ends.map(end => "{group.guests.count(guest => guest.stay.outcome == end)}")
    counts.push("{name}|{group.guests.size}|{tally.join("|")}")

    shares = [30, 90, 180, 365].map(day => wording.percent(group.curve.share(:adopted, day)))
    chances.push("{name}|{shares.join("|")}|{wording.median(group.curve.median())}")
  }

  summary = text(sample.findings())
  expect rows_of(summary, "died  still waiting") == counts
  expect rows_of(summary, "Median wait") == chances
}

test "a chance is a dash just when the records don't reach its day" (
  visits: List<Visit>,
  days_open: Days,
) {
  sample = samples.new_shelter(visits, days_open)
  [cats] = sample.expected() else return
  summary = text(sample.findings(long_term: 0))
  chances = rows_of(summary, "Median wait")[0]
  expect chances.split('|').map(cell => cell != "-")[2..6]
    == [30, 90, 180, 365].map(day => sample.reaches(cats, day))

  waits = cats.guests.filter(cat => cat.stay.outcome is none).map(cat => cat.stay.days)
  for at, waited in waits.sorted().reversed() {
    resident = rows_of(summary, "Based on")[at]
    expect resident.split('|').map(cell => cell != "-")[5..7]
      == [30, 90].map(more => sample.reaches(cats, waited + more))
  }
}

test "the first lines count each stay once, as kept or left out" (drawn: Drawn) {
  sample = drawn.each_sample()
  all = sample.guests()
  early = all.filter(guest => sample.from is some(day) and guest.stay.start < samples.date_of(day))
  var expected: List<Text> = ["{wording.stays(all.size - early.size)} as of {sample.date()}"]
  if sample.from is some(day) {
    began = "{wording.stays(early.size)} that began before {samples.date_of(day)}"
    expected.push("Left out: {began}, {early.count(it => it.stay.outcome is none)} still waiting")
  }

  if sample.split is some(day) {
    expected.push("Split at {samples.date_of(day)}, by the day each stay began")
  }

  expect text(sample.findings()).cut_text("\n\n").0 == expected.join("\n")
}

fn residents_part(sample: Sample, long_term: Days) -> Text {
  summary = text(sample.findings(long_term))
  summary.split_text("\n\n").first_where(part => part.contains("been waiting"))
    else panic("the summary has that part")
}

test "the residents are the same whichever stays are shown" (drawn: Drawn, long_term: Days) {
  sample = drawn.each_sample()
  expect residents_part(sample, long_term) == residents_part(sample.whole(), long_term)
}

// Subtracts two cells as a reader would.
fn difference(before: Str, since: Str, unit: Str) -> Text {
  [first, second] =
    [before, since].filter_map(cell => cell.cut(' ').0.trim_suffix("%").to_int()) else return "-"
  match second - first {
    0 => "same"
    1 => "+1 {unit}"
    -1 => "-1 {unit}"
    else => if second > first { "+{second - first} {unit}s" } else { "{second - first} {unit}s" }
  }
}

test "each change is the difference between the printed figures" (drawn: Drawn) {
  sample = drawn.each_sample()
  summary = text(sample.findings())
  day = sample.split else {
    expect not summary.contains("Change")
    return
  }

  chances = rows_of(summary, "Median wait").map(row => row.split('|').map(cell => "{cell}"))
  groups = sample.expected()
  var expected = List<Text>()
  for one, before in chances {
    for other, since in chances {
      if before[..2] != since[..2] or before[2] != "before" or since[2] != "since" { continue }
      points = [3, 4, 5, 6].map(column => difference(before[column], since[column], "point"))
      median = difference(before[7], since[7], "day")
      based_on = wording.evidence(min(groups[one].guests.size, groups[other].guests.size))
      expected.push((before[..2] + points + [median, based_on]).join("|"))
    }
  }

  rows = rows_of(summary, "Change since {samples.date_of(day)}")
  expect rows[1..] == expected
  expect (rows[0] == "No species and age has stays in both periods.") == expected.is_empty()
}

import ./samples { Days, Sample, Visit }

// Returns the rows below the headings of one of the summary's tables, with a bar between cells.
fn rows_of(summary: Str, heading: Str) -> List<Text> {
  below = summary.cut_text(heading).1 else panic("the summary has that table")
  below.cut_text("\n\n").0.trim().lines().map(line => samples.with_bars(line))
}

test "each row of the summary has its own group's figures" (sample: Sample) {
  var counts = List<Text>(), chances = List<Text>()
  for group in sample.expected() {
    name = "{group.species}|{group.age.label}"
    ends: List<Outcome?> = [:adopted, :returned, :transferred, :died, none]
    tally = ends.map(end => "{group.guests.count(guest => guest.stay.outcome == end)}")
    counts.push("{name}|{group.guests.size}|{tally.join("|")}")

    shares = [30, 90, 180, 365].map(day => wording.percent(group.curve.share(:adopted, day)))
    chances.push("{name}|{shares.join("|")}|{wording.median(group.curve.median())}")
  }

  summary = text(sample.findings())
  expect rows_of(summary, "still waiting") == counts
  expect rows_of(summary, "Median wait") == chances
}

test "a chance is a dash just when the records don't reach its day" (
  visits: List<Visit>,
  days_open: Days,
) {
  sample = samples.new_shelter(visits, days_open)
  [cats] = sample.expected() else return
  summary = text(sample.findings(long_term: 0))
  chances = rows_of(summary, "Median wait")[0]
  expect chances.split('|').map(cell => cell != "-")[2..6]
    == [30, 90, 180, 365].map(day => sample.reaches(cats, day))

  waits = cats.guests.filter(cat => cat.stay.outcome is none).map(cat => cat.stay.days)
  for at, waited in waits.sorted().reversed() {
    resident = rows_of(summary, "Based on")[at]
    expect resident.split('|').map(cell => cell != "-")[5..7]
      == [30, 90].map(more => sample.reaches(cats, waited + more))
  }
}

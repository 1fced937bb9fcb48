import ./samples { Drawn }

test "there's a row for each group and day, whose counts match the records" (drawn: Drawn) {
  sample = drawn.each_sample()
  var expected = List<Text>()
  ends: List<Outcome?> = [:adopted, :returned, :transferred, :died, none]
  for group in sample.expected() {
    all = group.guests.map(guest => guest.stay)
    longest = all.max_by(stay => stay.days) else panic("a group isn't empty")
    period = group.period.map(it => ",{it.name}") else ""
    for day in 0..=longest.days {
      remaining = all.count(stay => stay.days >= day)
      counts = ends.map(end => "{all.count(stay => stay.days == day and stay.outcome == end)}")
      shares = ends.filter_map(end => group.curve.share(try end, day)).map(share => fraction(share))
      figures = (counts + shares).join(",")
      expected.push("{group.species},{group.age.label}{period},{day},{remaining},{figures}")
    }
  }

  expect sheet(sample.findings()).lines()[1..].join("\n") == expected.join("\n")
}

// Runs the real main on a simulated machine, for the tests in command/, which has a file for each
// subject.
import time
import server/scenarios { CommandResult, read_file, run_command }
import ./samples

pub const header = "animal,date,event,species,born,name,home\n"

// Runs a scene with this file as in.csv. By default, today is later than every test's records.
pub fn with_records(file: Str, scene: fn(), today: Str = "2027-01-01") {
  scenarios.run(main, autostart: false, files: [("in.csv", file)], () => {
    noon = time.parse("{today}T12:00:00Z") else panic("that's a time")
    scenarios.move_clock(noon - Clock.now())
    scene()
  })
}

// Expects these rows, under `header`, to be refused with nothing saved.
pub fn expect_refusal(rows: Str, message: Str, args: Str = "", exit_code: u8 = 1) {
  with_records(header + rows, () => {
    expect run_command("in.csv --chart out.svg --daily out.csv {args}")
      == CommandResult { exit_code, stderr: "how-long: {message}\n" }
    expect read_file("out.svg") is none and read_file("out.csv") is none
  })
}

// Returns the lines of the summary, with a bar between cells.
pub fn summary(args: Str = "") -> List<Text> {
  run_command("in.csv {args}").stdout.lines().map(line => samples.with_bars(line))
}

pub fn expect_summary(file: Str, args: Str, stdout: Str) {
  with_records(file, () => {
    expect run_command("in.csv {args}") == CommandResult { stdout }
  })
}

pub const cat_adopted_in_30_days = """
  1 stay as of 2026-02-04

  Species  Age          Stays  adopted  returned  transferred  died  still waiting
  cat      age unknown      1        1         0            0     0              0

  Chance of adoption
  Species  Age          by day 30  by day 90  by day 180  by day 365  Median wait
  cat      age unknown       100%       100%        100%        100%      30 days

  0 animals have been waiting for 90 days or more

  """

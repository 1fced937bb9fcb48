// These tests run the real main on a simulated machine.
import time
import server/scenarios { CommandResult, read_file, run_command }
import ./samples

pub const header = "animal,date,event,species,born,name,home\n"

// Runs a scene with this file as in.csv. By default, today is later than every test's records.
pub fn with_records(file: Str, scene: fn(), today: Str = "2027-01-01") {
  scenarios.run(main, autostart: false, files: [("in.csv", file)], () => {
    noon = time.parse("{today}T12:00:00Z") else panic("that's a time")
    scenarios.move_clock(noon - Clock.now())
    scene()
  })
}

pub fn expect_refusal(rows: Str, message: Str, args: Str = "", exit_code: u8 = 1) {
  with_records(header + rows, () => {
    expect run_command("in.csv --chart out.svg --daily out.csv {args}")
      == CommandResult { exit_code, stderr: "how-long: {message}\n" }
    expect read_file("out.svg") is none and read_file("out.csv") is none
  })
}

test "a record in the future is left out, with a warning" with scenarios {
  with_records(header + "A,2026-06-15,intake,cat,,,\nA,2026-06-16,adoption,,,,\n", () => {
    result = run_command("in.csv")
    expect result.stdout.contains("1 stay as of 2026-06-15")
    expect result.stderr == "how-long: left out 1 row dated after 2026-06-15, first on line 3\n"
  }, today: "2026-06-15")
}

test "--as-of may be any day from the first intake to today" with scenarios {
  with_records(header + "A,2025-01-01,intake,cat,,,\n", () => {
    expect run_command("in.csv --as-of 2026-06-15").stdout.contains("1 stay as of 2026-06-15")
    expect run_command("in.csv --as-of 2026-06-16").exit_code == 2
    expect run_command("in.csv --as-of 2024-12-31").exit_code == 1
    expect run_command("-", input: header)
      == CommandResult { exit_code: 1, stderr: "how-long: no stay in the records has begun yet\n" }
  }, today: "2026-06-15")
}

// Returns the lines of the summary, with a bar between cells.
pub fn summary(args: Str = "") -> List<Text> {
  run_command("in.csv {args}").stdout.lines().map(line => samples.with_bars(line))
}

test "the median waits for the animals that are still in care" with scenarios {
  rows = """
    A,2025-01-01,intake,cat,,,
    B,2025-01-01,intake,cat,,,
    C,2025-01-01,intake,cat,,,
    A,2025-01-11,adoption,,,,
    B,2025-02-01,move,,,,
    B,2025-04-11,adoption,,,,
    """
  with_records(header + rows, () => {
    expect summary("--as-of 2025-04-10").has("cat|age unknown|33%|33%|-|-|not reached")
    expect summary().has("cat|age unknown|33%|33%|-|-|100 days")
  })
}

test "long-term residents are listed with the wait ahead, longest first" with scenarios {
  rows = """
    A,2025-10-02,intake,cat,,Miso,Lee
    A,2025-12-30,move,,,,Ortiz
    B,2025-01-01,intake,cat,,,Kim
    C,2025-01-01,intake,cat,,,
    C,2025-06-01,adoption,,,,
    D,2025-12-01,intake,cat,,,
    D,2025-12-31,adoption,,,,
    """
  with_records(header + rows, () => {
    expect summary().last_items(5) == [
      "2 animals have been waiting for 90 days or more",
      "Chances of adoption come from the longer stays of the same species and age.",
      "Animal|Species|Age|Home|Waited|Next 30 days|Next 90 days|Median ahead|Based on",
      "B|cat|age unknown|Kim|364 days|-|-|not reached|no stays",
      "A Miso|cat|age unknown|Ortiz|90 days|0%|50%|61 days|only 2 stays",
    ]

    expect summary("--long-term 91").has("1 animal has been waiting for 91 days or more")
    expect run_command("in.csv --long-term -1").exit_code == 2
  })
}

test "five days of records give no forecast for a year" with scenarios {
  rows = """
    C1,2025-01-01,intake,cat,,,
    C2,2025-01-02,intake,cat,,,
    C3,2025-01-02,intake,cat,,,
    C4,2025-01-02,intake,cat,,,
    C1,2025-01-06,transfer,,,,
    """
  with_records(header + rows, () => {
    expect run_command("in.csv --long-term 4") == CommandResult {
      stdout: """
        4 stays as of 2025-01-06

        Species  Age          Stays  adopted  returned  transferred  died  still waiting
        cat      age unknown      4        0         0            1     0              3

        Chance of adoption
        Species  Age          by day 30  by day 90  by day 180  by day 365  Median wait
        cat      age unknown          -          -           -           -  not reached

        3 animals have been waiting for 4 days or more
        Chances of adoption come from the longer stays of the same species and age.
        Animal  Species  Age          Home  Waited  Next 30 days  Next 90 days  Median ahead     Based on
        C2      cat      age unknown        4 days             -             -   not reached  only 1 stay
        C3      cat      age unknown        4 days             -             -   not reached  only 1 stay
        C4      cat      age unknown        4 days             -             -   not reached  only 1 stay

        """,
    }
  })
}

test "a span of 30 days gives a figure by day 30, and one of 29 doesn't" with scenarios {
  rows = """
    C1,2025-01-01,intake,cat,,,
    C1,2025-01-11,adoption,,,,
    C2,2025-01-30,intake,cat,,,
    C3,2025-01-31,intake,cat,,,
    D1,2025-01-02,intake,dog,,,
    D1,2025-01-12,adoption,,,,
    D2,2025-01-31,intake,dog,,,
    """
  with_records(header + rows, () => {
    expect run_command("in.csv --long-term 0") == CommandResult {
      stdout: """
        5 stays as of 2025-01-31

        Species  Age          Stays  adopted  returned  transferred  died  still waiting
        cat      age unknown      3        1         0            0     0              2
        dog      age unknown      2        1         0            0     0              1

        Chance of adoption
        Species  Age          by day 30  by day 90  by day 180  by day 365  Median wait
        cat      age unknown       100%          -           -           -      10 days
        dog      age unknown          -          -           -           -      10 days

        3 animals have been waiting for 0 days or more
        Chances of adoption come from the longer stays of the same species and age.
        Animal  Species  Age          Home  Waited  Next 30 days  Next 90 days  Median ahead      Based on
        C2      cat      age unknown         1 day             -             -        9 days   only 1 stay
        C3      cat      age unknown        0 days          100%             -       10 days  only 2 stays
        D2      dog      age unknown        0 days             -             -       10 days   only 1 stay

        """,
    }
  })
}

test "each group's estimate has its own end, by the as-of date" with scenarios {
  rows = """
    K1,2025-01-01,intake,cat,2024-11-01,,
    K1,2025-01-21,adoption,,,,
    K2,2025-02-01,intake,cat,2024-11-01,,
    K2,2025-03-13,transfer,,,,
    K3,2025-07-10,intake,cat,2025-05-01,,
    C1,2025-06-10,intake,cat,2020-01-01,,
    C1,2025-06-30,adoption,,,,
    C2,2025-07-10,intake,cat,2020-01-01,,
    C2,2025-08-01,adoption,,,,
    D1,2025-07-10,intake,dog,,,
    D1,2025-07-15,adoption,,,,
    R1,2024-01-01,intake,rabbit,,,
    R1,2024-01-11,adoption,,,,
    R2,2025-06-10,intake,rabbit,,,
    """
  with_records(header + rows, () => {
    expect run_command("in.csv --as-of 2025-07-20 --long-term 10") == CommandResult {
      stdout: """
        8 stays as of 2025-07-20

        Species  Age           Stays  adopted  returned  transferred  died  still waiting
        cat      under 1 year      3        1         0            1     0              1
        cat      1 to 7 years      2        1         0            0     0              1
        dog      age unknown       1        1         0            0     0              0
        rabbit   age unknown       2        1         0            0     0              1

        Chance of adoption
        Species  Age           by day 30  by day 90  by day 180  by day 365  Median wait
        cat      under 1 year        50%        50%         50%           -      20 days
        cat      1 to 7 years       100%          -           -           -      20 days
        dog      age unknown        100%       100%        100%        100%       5 days
        rabbit   age unknown         50%          -           -           -      10 days

        3 animals have been waiting for 10 days or more
        Chances of adoption come from the longer stays of the same species and age.
        Animal  Species  Age           Home   Waited  Next 30 days  Next 90 days  Median ahead      Based on
        R2      rabbit   age unknown         40 days             -             -   not reached      no stays
        C2      cat      1 to 7 years        10 days          100%             -       10 days   only 1 stay
        K3      cat      under 1 year        10 days           50%           50%       10 days  only 2 stays

        """,
      stderr: "how-long: left out 1 row dated after 2025-07-20, first on line 10\n",
    }
  })
}

// Saves the chart, and returns the words of each label that has this class.
fn chart_labels(args: Str, class: Str) -> List<Text> {
  expect run_command("in.csv --chart out.svg {args}").exit_code == 0
  picture = read_file("out.svg") else panic("the chart was saved")
  picture.lines()
    .filter_map(line => line.cut_text("class='{class}'>").1)
    .map(rest => "{rest.cut('<').0}")
}

test "--long-term reaches the chart, where equal waits are listed by id" with scenarios {
  with_records(header + "B,2025-01-01,intake,cat,,,\nA,2025-01-01,intake,dog,,,\n", () => {
    expect chart_labels("--long-term 0", "animal") == ["A", "B"]
    expect chart_labels("--long-term 1", "animal").is_empty()
  })
}

test "the chart shortens a resident's labels, and the summary keeps them whole" with scenarios {
  with_records(header + "A1234568,2026-01-01,placement,dog,,BUTTERSCOTCH,HOMEWARD BOUND\n", () => {
    expect chart_labels("--long-term 0", "animal") == ["A1234568 BUTTERS…"]
    expect summary("--long-term 0").last() is some(row)
      and row.starts_with("A1234568 BUTTERSCOTCH|dog|age unknown|HOMEWARD BOUND|")
  })
}

test "--days and --as-of both reach the counts under the axis" with scenarios {
  rows = """
    A,2025-01-01,intake,cat,,,
    A,2025-01-02,adoption,,,,
    A,2025-01-08,return,,,,
    B,2025-01-01,intake,cat,,,
    B,2025-03-01,transfer,,,,
    """
  with_records(header + rows, () => {
    counts = chart_labels("--days 3 --as-of 2025-01-10", "count middle unknown")
    expect counts.join(" ") == "3 3 2 1"
  })
}

test "--from leaves out earlier stays, but never a resident" with scenarios {
  rows = """
    R1,2024-06-01,intake,rabbit,,,Ng
    R1,2025-02-01,move,,,,Ortiz
    C1,2024-03-01,intake,cat,,,Lee
    C1,2024-09-17,adoption,,,,
    C2,2024-12-31,intake,cat,,,Lee
    C2,2025-01-20,adoption,,,,
    C3,2025-01-01,intake,cat,,,Kim
    C3,2025-02-10,adoption,,,,
    C4,2025-02-01,intake,cat,,,Lee
    """
  with_records(header + rows, () => {
    expect run_command("in.csv --as-of 2025-06-01 --from 2025-01-01") == CommandResult {
      stdout: """
        2 stays as of 2025-06-01
        Left out: 3 stays that began before 2025-01-01, 1 still waiting

        Species  Age          Stays  adopted  returned  transferred  died  still waiting
        cat      age unknown      2        1         0            0     0              1

        Chance of adoption
        Species  Age          by day 30  by day 90  by day 180  by day 365  Median wait
        cat      age unknown         0%        50%           -           -      40 days

        2 animals have been waiting for 90 days or more
        Chances of adoption come from the longer stays of the same species and age.
        Animal  Species  Age          Home     Waited  Next 30 days  Next 90 days  Median ahead     Based on
        R1      rabbit   age unknown  Ortiz  365 days             -             -   not reached     no stays
        C4      cat      age unknown  Lee    120 days            0%          100%       80 days  only 1 stay

        """,
    }
  })
}

const six_cats = """
  C1,2025-03-01,intake,cat,2021-01-01,,Lee
  C1,2025-03-21,adoption,,,,
  C2,2025-06-01,intake,cat,2021-01-01,,Kim
  C2,2025-09-09,transfer,,,,
  C3,2025-12-31,intake,cat,2021-01-01,,Lee
  C3,2026-01-15,move,,,,Ortiz
  C3,2026-03-01,adoption,,,,
  C4,2026-01-01,intake,cat,2021-01-01,,Kim
  C4,2026-01-11,adoption,,,,
  C5,2026-02-01,intake,cat,2021-01-01,,Kim
  C5,2026-02-26,adoption,,,,
  C6,2026-03-01,intake,cat,2021-01-01,,Lee
  C6,2026-04-10,adoption,,,,
  """

test "--from has to keep a stay" with scenarios {
  message = "--from leaves out every stay (see --help)"
  expect_refusal(six_cats, message, "--from 2026-03-02", exit_code: 2)
}

test "--from may keep just the stay that began on its date" with scenarios {
  with_records(header + six_cats, () => {
    expect summary("--from 2026-03-01 --daily out.csv")[0] == "1 stay as of 2026-04-10"
    expect read_file("out.csv") is some(sheet)
      and sheet.lines()[1].starts_with("cat,1 to 7 years,0,1,")
  })
}

test "a date that can't be read is a bad option" with scenarios {
  option = each("--from", "--split")
  message = "{option} must be a date, such as 2026-01-02 (see --help)"
  expect_refusal(six_cats, message, "{option} {each("2026-02-30", "2026", "soon")}", exit_code: 2)
}

test "a stay's records are checked even if it's left out" with scenarios {
  rows = """
    C1,2024-03-01,intake,cat,,,Lee
    C1,2024-04-01,intake,cat,,,Kim
    C1,2024-05-01,adoption,,,,
    C2,2025-03-01,intake,cat,,,Lee
    """
  message = "line 3: C1: this intake on 2024-04-01 can't be right, as the animal has been in care"
    + ` since 2024-03-01 (a change of home is a "move")`
  expect_refusal(
    rows,
    message,
    each("--from 2025-01-01", "--from 2026-01-01", "--split 2026-01-01"),
  )
}

test "--split needs a kept stay in each period" with scenarios {
  (args, message) = each(
    ("--from 2026-01-01 --split 2026-01-01", "--split leaves no stay before its date"),
    ("--from 2026-02-01 --split 2026-01-01", "--split leaves no stay before its date"),
    ("--split 2025-03-01", "--split leaves no stay before its date"),
    ("--split 2026-03-02", "--split leaves no stay since its date"),
    ("--split 9999-12-31", "--split leaves no stay since its date"),
    ("--from 2026-03-02 --split 2026-01-01", "--from leaves out every stay"),
  )
  expect_refusal(six_cats, "{message} (see --help)", args, exit_code: 2)
}

test "--split adds a column for the period to the summary and the daily figures" with scenarios {
  with_records(header + six_cats, () => {
    expect summary("--split 2026-03-01 --daily out.csv")[3..6] == [
      "Species|Age|Period|Stays|adopted|returned|transferred|died|still waiting",
      "cat|1 to 7 years|before|5|4|0|1|0|0",
      "cat|1 to 7 years|since|1|1|0|0|0|0",
    ]

    sheet = read_file("out.csv") else panic("the figures were saved")
    expect sheet.lines()[0].starts_with("species,age,period,day,remaining,")
    expect sheet.lines()[1].starts_with("cat,1 to 7 years,before,0,5,")
  })
}

test "only a stay's first day decides its period" with scenarios {
  with_records(header + six_cats, () => {
    expect run_command("in.csv --split 2026-01-01") == CommandResult {
      stdout: """
        6 stays as of 2026-04-10
        Split at 2026-01-01, by the day each stay began

        Species  Age           Period  Stays  adopted  returned  transferred  died  still waiting
        cat      1 to 7 years  before      3        2         0            1     0              0
        cat      1 to 7 years  since       3        3         0            0     0              0

        Chance of adoption
        Species  Age           Period  by day 30  by day 90  by day 180  by day 365  Median wait
        cat      1 to 7 years  before        33%        66%         66%         66%      60 days
        cat      1 to 7 years  since         66%       100%        100%        100%      25 days

        Change since 2026-01-01
        Species  Age            by day 30   by day 90  by day 180  by day 365  Median wait      Based on
        cat      1 to 7 years  +33 points  +34 points  +34 points  +34 points     -35 days  only 3 stays

        0 animals have been waiting for 90 days or more

        """,
    }
  })
}

test "each of an animal's stays is placed by its own start" with scenarios {
  rows = """
    D1,2025-02-01,intake,dog,2020-01-01,,Lee
    D1,2025-02-20,adoption,,,,
    D2,2025-05-01,intake,dog,2020-01-01,,Kim
    D2,2025-09-28,adoption,,,,
    D1,2026-01-10,return,,,,Ortiz
    D1,2026-01-30,adoption,,,,
    D3,2026-02-01,intake,dog,2020-01-01,,Lee
    """
  with_records(header + rows, () => {
    expect run_command("in.csv --as-of 2026-06-01 --from 2025-01-01 --split 2026-01-01")
      == CommandResult {
        stdout: """
          4 stays as of 2026-06-01
          Left out: 0 stays that began before 2025-01-01, 0 still waiting
          Split at 2026-01-01, by the day each stay began

          Species  Age           Period  Stays  adopted  returned  transferred  died  still waiting
          dog      1 to 7 years  before      2        2         0            0     0              0
          dog      1 to 7 years  since       2        1         0            0     0              1

          Chance of adoption
          Species  Age           Period  by day 30  by day 90  by day 180  by day 365  Median wait
          dog      1 to 7 years  before        50%        50%        100%        100%      19 days
          dog      1 to 7 years  since         50%        50%           -           -      20 days

          Change since 2026-01-01
          Species  Age           by day 30  by day 90  by day 180  by day 365  Median wait      Based on
          dog      1 to 7 years       same       same           -           -       +1 day  only 2 stays

          1 animal has been waiting for 90 days or more
          Chances of adoption come from the longer stays of the same species and age.
          Animal  Species  Age           Home    Waited  Next 30 days  Next 90 days  Median ahead     Based on
          D3      dog      1 to 7 years  Lee   120 days          100%          100%       30 days  only 1 stay

          """,
      }
  })
}

test "a change needs both periods, and is based on the smaller" with scenarios {
  rows = """
    D0,2024-11-01,intake,dog,2020-01-01,,Lee
    D0,2025-01-05,adoption,,,,
    D1,2025-01-01,intake,dog,2020-01-01,,Lee
    D1,2025-01-11,adoption,,,,
    D2,2025-01-31,intake,dog,2020-01-01,,Lee
    D2,2025-02-20,adoption,,,,
    D3,2025-03-02,intake,dog,2020-01-01,,Lee
    D3,2025-04-01,adoption,,,,
    D4,2025-04-01,intake,dog,2020-01-01,,Lee
    D4,2025-05-11,adoption,,,,
    D5,2025-05-01,intake,dog,2020-01-01,,Lee
    D5,2025-06-20,adoption,,,,
    D6,2025-05-31,intake,dog,2020-01-01,,Lee
    D6,2025-07-30,adoption,,,,
    D7,2025-06-30,intake,dog,2020-01-01,,Lee
    D7,2025-09-08,adoption,,,,
    D8,2025-07-30,intake,dog,2020-01-01,,Lee
    D8,2025-10-18,adoption,,,,
    D9,2025-08-29,intake,dog,2020-01-01,,Lee
    D9,2025-11-27,adoption,,,,
    D10,2025-09-28,intake,dog,2020-01-01,,Lee
    D10,2026-01-06,transfer,,,,
    D11,2026-01-01,intake,dog,2020-01-01,,Lee
    D11,2026-01-13,adoption,,,,
    D12,2026-01-08,intake,dog,2020-01-01,,Lee
    D12,2026-02-01,adoption,,,,
    D13,2026-01-15,intake,dog,2020-01-01,,Lee
    D13,2026-02-20,adoption,,,,
    D14,2026-01-22,intake,dog,2020-01-01,,Lee
    D14,2026-03-11,adoption,,,,
    D15,2026-01-29,intake,dog,2020-01-01,,Lee
    D15,2026-03-30,adoption,,,,
    D16,2026-02-05,intake,dog,2020-01-01,,Lee
    D16,2026-04-18,adoption,,,,
    D17,2026-02-12,intake,dog,2020-01-01,,Lee
    D17,2026-05-07,adoption,,,,
    D18,2026-02-19,intake,dog,2020-01-01,,Lee
    D18,2026-05-26,adoption,,,,
    D19,2026-02-26,intake,dog,2020-01-01,,Lee
    D19,2026-06-14,adoption,,,,
    D20,2026-03-05,intake,dog,2020-01-01,,Lee
    D20,2026-07-03,adoption,,,,
    D21,2026-03-12,intake,dog,2020-01-01,,Lee
    D21,2026-07-22,transfer,,,,
    C1,2025-12-01,intake,cat,2012-01-01,,Kim
    C2,2026-02-01,intake,cat,2012-01-01,,Ng
    C2,2026-04-02,adoption,,,,
    C3,2026-06-01,intake,cat,2026-03-01,,Ng
    """
  with_records(header + rows, () => {
    expect run_command("in.csv --as-of 2026-07-31 --from 2025-01-01 --split 2026-01-01")
      == CommandResult {
        stdout: """
          24 stays as of 2026-07-31
          Left out: 1 stay that began before 2025-01-01, 0 still waiting
          Split at 2026-01-01, by the day each stay began

          Species  Age             Period  Stays  adopted  returned  transferred  died  still waiting
          cat      under 1 year    since       1        0         0            0     0              1
          cat      8 years and up  before      1        0         0            0     0              1
          cat      8 years and up  since       1        1         0            0     0              0
          dog      1 to 7 years    before     10        9         0            1     0              0
          dog      1 to 7 years    since      11       10         0            1     0              0

          Chance of adoption
          Species  Age             Period  by day 30  by day 90  by day 180  by day 365  Median wait
          cat      under 1 year    since          0%          -           -           -  not reached
          cat      8 years and up  before         0%         0%          0%           -  not reached
          cat      8 years and up  since          0%       100%        100%        100%      60 days
          dog      1 to 7 years    before        30%        90%         90%         90%      50 days
          dog      1 to 7 years    since         18%        63%         90%         90%      72 days

          Change since 2026-01-01
          Species  Age              by day 30    by day 90   by day 180  by day 365  Median wait     Based on
          cat      8 years and up        same  +100 points  +100 points           -            -  only 1 stay
          dog      1 to 7 years    -12 points   -27 points         same        same     +22 days     10 stays

          1 animal has been waiting for 90 days or more
          Chances of adoption come from the longer stays of the same species and age.
          Animal  Species  Age             Home    Waited  Next 30 days  Next 90 days  Median ahead  Based on
          C1      cat      8 years and up  Kim   242 days             -             -   not reached  no stays

          """,
      }
  })
}

test "the summary says when there's no change to show" with scenarios {
  rows = """
    C1,2025-10-01,intake,cat,2025-01-15,,Lee
    C1,2025-11-01,adoption,,,,
    C1,2026-02-01,return,,,,Kim
    """
  with_records(header + rows, () => {
    expect run_command("in.csv --as-of 2026-03-03 --split 2026-01-01") == CommandResult {
      stdout: """
        2 stays as of 2026-03-03
        Split at 2026-01-01, by the day each stay began

        Species  Age           Period  Stays  adopted  returned  transferred  died  still waiting
        cat      under 1 year  before      1        1         0            0     0              0
        cat      1 to 7 years  since       1        0         0            0     0              1

        Chance of adoption
        Species  Age           Period  by day 30  by day 90  by day 180  by day 365  Median wait
        cat      under 1 year  before         0%       100%        100%        100%      31 days
        cat      1 to 7 years  since          0%          -           -           -  not reached

        Change since 2026-01-01
        No species and age has stays in both periods.

        0 animals have been waiting for 90 days or more

        """,
    }
  })
}

pub fn expect_summary(file: Str, args: Str, stdout: Str) {
  with_records(file, () => {
    expect run_command("in.csv {args}") == CommandResult { stdout }
  })
}

pub const cat_adopted_in_30_days = """
  1 stay as of 2026-02-04

  Species  Age          Stays  adopted  returned  transferred  died  still waiting
  cat      age unknown      1        1         0            0     0              0

  Chance of adoption
  Species  Age          by day 30  by day 90  by day 180  by day 365  Median wait
  cat      age unknown       100%       100%        100%        100%      30 days

  0 animals have been waiting for 90 days or more

  """

test "--from and --split go by the date of the placement that began a stay" with scenarios {
  file = """
    animal,date,event,species,born,home
    D1,2024-12-31,placement,dog,,Lee
    D1,2025-01-20,adoption,,,
    D2,2025-12-31,placement,dog,,Kim
    D2,2026-02-09,adoption,,,
    D3,2026-01-01,placement,dog,,Ng
    D3,2026-01-26,adoption,,,
    """
  printed = """
    2 stays as of 2026-02-09
    Left out: 1 stay that began before 2025-01-01, 0 still waiting
    Split at 2026-01-01, by the day each stay began

    Species  Age          Period  Stays  adopted  returned  transferred  died  still waiting
    dog      age unknown  before      1        1         0            0     0              0
    dog      age unknown  since       1        1         0            0     0              0

    Chance of adoption
    Species  Age          Period  by day 30  by day 90  by day 180  by day 365  Median wait
    dog      age unknown  before         0%       100%        100%        100%      40 days
    dog      age unknown  since        100%       100%        100%        100%      25 days

    Change since 2026-01-01
    Species  Age            by day 30  by day 90  by day 180  by day 365  Median wait     Based on
    dog      age unknown  +100 points       same        same        same     -15 days  only 1 stay

    0 animals have been waiting for 90 days or more

    """
  expect_summary(file, "--from 2025-01-01 --split 2026-01-01", printed)
}

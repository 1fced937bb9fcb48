// Choosing stays with --from, and comparing periods with --split.
import server/scenarios { CommandResult, read_file, run_command }
import ../main { expect_refusal, expect_summary, header, summary, with_records }

const six_cats = """
  C1,2025-03-01,intake,cat,2021-01-01,,Lee
  C1,2025-03-21,adoption,,,,
  C2,2025-06-01,intake,cat,2021-01-01,,Kim
  C2,2025-09-09,transfer,,,,
  C3,2025-12-31,intake,cat,2021-01-01,,Lee
  C3,2026-01-15,move,,,,Ortiz
  C3,2026-03-01,adoption,,,,
  C4,2026-01-01,intake,cat,2021-01-01,,Kim
  C4,2026-01-11,adoption,,,,
  C5,2026-02-01,intake,cat,2021-01-01,,Kim
  C5,2026-02-26,adoption,,,,
  C6,2026-03-01,intake,cat,2021-01-01,,Lee
  C6,2026-04-10,adoption,,,,
  """

test "--from leaves out earlier stays, but never a resident" with scenarios {
  rows = """
    R1,2024-06-01,intake,rabbit,,,Ng
    R1,2025-02-01,move,,,,Ortiz
    C1,2024-03-01,intake,cat,,,Lee
    C1,2024-09-17,adoption,,,,
    C2,2024-12-31,intake,cat,,,Lee
    C2,2025-01-20,adoption,,,,
    C3,2025-01-01,intake,cat,,,Kim
    C3,2025-02-10,adoption,,,,
    C4,2025-02-01,intake,cat,,,Lee
    """
  with_records(header + rows, () => {
    expect run_command("in.csv --as-of 2025-06-01 --from 2025-01-01") == CommandResult {
      stdout: """
        2 stays as of 2025-06-01
        Left out: 3 stays that began before 2025-01-01, 1 still waiting

        Species  Age          Stays  adopted  returned  transferred  died  still waiting
        cat      age unknown      2        1         0            0     0              1

        Chance of adoption
        Species  Age          by day 30  by day 90  by day 180  by day 365  Median wait
        cat      age unknown         0%        50%           -           -      40 days

        2 animals have been waiting for 90 days or more
        Chances of adoption come from the longer stays of the same species and age.
        Animal  Species  Age          Home     Waited  Next 30 days  Next 90 days  Median ahead     Based on
        R1      rabbit   age unknown  Ortiz  365 days             -             -   not reached     no stays
        C4      cat      age unknown  Lee    120 days            0%          100%       80 days  only 1 stay

        """,
    }
  })
}

test "--from has to keep a stay" with scenarios {
  message = "--from leaves out every stay (see --help)"
  expect_refusal(six_cats, message, "--from 2026-03-02", exit_code: 2)
}

test "--from may keep just the stay that began on its date" with scenarios {
  with_records(header + six_cats, () => {
    expect summary("--from 2026-03-01 --daily out.csv")[0] == "1 stay as of 2026-04-10"
    expect read_file("out.csv") is some(sheet)
      and sheet.lines()[1].starts_with("cat,1 to 7 years,0,1,")
  })
}

test "a date that can't be read is a bad option" with scenarios {
  option = each("--from", "--split")
  message = "{option} must be a date, such as 2026-01-02 (see --help)"
  expect_refusal(six_cats, message, "{option} {each("2026-02-30", "2026", "soon")}", exit_code: 2)
}

test "a stay's records are checked even if it's left out" with scenarios {
  rows = """
    C1,2024-03-01,intake,cat,,,Lee
    C1,2024-04-01,intake,cat,,,Kim
    C1,2024-05-01,adoption,,,,
    C2,2025-03-01,intake,cat,,,Lee
    """
  message = "line 3: C1: this intake on 2024-04-01 can't be right, as the animal has been in care"
    + ` since 2024-03-01 (a change of home is a "move")`
  expect_refusal(
    rows,
    message,
    each("--from 2025-01-01", "--from 2026-01-01", "--split 2026-01-01"),
  )
}

test "--split needs a kept stay in each period" with scenarios {
  (args, message) = each(
    ("--from 2026-01-01 --split 2026-01-01", "--split leaves no stay before its date"),
    ("--from 2026-02-01 --split 2026-01-01", "--split leaves no stay before its date"),
    ("--split 2025-03-01", "--split leaves no stay before its date"),
    ("--split 2026-03-02", "--split leaves no stay since its date"),
    ("--split 9999-12-31", "--split leaves no stay since its date"),
    ("--from 2026-03-02 --split 2026-01-01", "--from leaves out every stay"),
  )
  expect_refusal(six_cats, "{message} (see --help)", args, exit_code: 2)
}

test "--split adds a column for the period to the summary and the daily figures" with scenarios {
  with_records(header + six_cats, () => {
    expect summary("--split 2026-03-01 --daily out.csv")[3..6] == [
      "Species|Age|Period|Stays|adopted|returned|transferred|died|still waiting",
      "cat|1 to 7 years|before|5|4|0|1|0|0",
      "cat|1 to 7 years|since|1|1|0|0|0|0",
    ]

    sheet = read_file("out.csv") else panic("the figures were saved")
    expect sheet.lines()[0].starts_with("species,age,period,day,remaining,")
    expect sheet.lines()[1].starts_with("cat,1 to 7 years,before,0,5,")
  })
}

test "only a stay's first day decides its period" with scenarios {
  with_records(header + six_cats, () => {
    expect run_command("in.csv --split 2026-01-01") == CommandResult {
      stdout: """
        6 stays as of 2026-04-10
        Split at 2026-01-01, by the day each stay began

        Species  Age           Period  Stays  adopted  returned  transferred  died  still waiting
        cat      1 to 7 years  before      3        2         0            1     0              0
        cat      1 to 7 years  since       3        3         0            0     0              0

        Chance of adoption
        Species  Age           Period  by day 30  by day 90  by day 180  by day 365  Median wait
        cat      1 to 7 years  before        33%        66%         66%         66%      60 days
        cat      1 to 7 years  since         66%       100%        100%        100%      25 days

        Change since 2026-01-01
        Species  Age            by day 30   by day 90  by day 180  by day 365  Median wait      Based on
        cat      1 to 7 years  +33 points  +34 points  +34 points  +34 points     -35 days  only 3 stays

        0 animals have been waiting for 90 days or more

        """,
    }
  })
}

test "each of an animal's stays is placed by its own start" with scenarios {
  rows = """
    D1,2025-02-01,intake,dog,2020-01-01,,Lee
    D1,2025-02-20,adoption,,,,
    D2,2025-05-01,intake,dog,2020-01-01,,Kim
    D2,2025-09-28,adoption,,,,
    D1,2026-01-10,return,,,,Ortiz
    D1,2026-01-30,adoption,,,,
    D3,2026-02-01,intake,dog,2020-01-01,,Lee
    """
  with_records(header + rows, () => {
    expect run_command("in.csv --as-of 2026-06-01 --from 2025-01-01 --split 2026-01-01")
      == CommandResult {
        stdout: """
          4 stays as of 2026-06-01
          Left out: 0 stays that began before 2025-01-01, 0 still waiting
          Split at 2026-01-01, by the day each stay began

          Species  Age           Period  Stays  adopted  returned  transferred  died  still waiting
          dog      1 to 7 years  before      2        2         0            0     0              0
          dog      1 to 7 years  since       2        1         0            0     0              1

          Chance of adoption
          Species  Age           Period  by day 30  by day 90  by day 180  by day 365  Median wait
          dog      1 to 7 years  before        50%        50%        100%        100%      19 days
          dog      1 to 7 years  since         50%        50%           -           -      20 days

          Change since 2026-01-01
          Species  Age           by day 30  by day 90  by day 180  by day 365  Median wait      Based on
          dog      1 to 7 years       same       same           -           -       +1 day  only 2 stays

          1 animal has been waiting for 90 days or more
          Chances of adoption come from the longer stays of the same species and age.
          Animal  Species  Age           Home    Waited  Next 30 days  Next 90 days  Median ahead     Based on
          D3      dog      1 to 7 years  Lee   120 days          100%          100%       30 days  only 1 stay

          """,
      }
  })
}

test "--from and --split go by the date of the placement that began a stay" with scenarios {
  file = """
    animal,date,event,species,born,home
    D1,2024-12-31,placement,dog,,Lee
    D1,2025-01-20,adoption,,,
    D2,2025-12-31,placement,dog,,Kim
    D2,2026-02-09,adoption,,,
    D3,2026-01-01,placement,dog,,Ng
    D3,2026-01-26,adoption,,,
    """
  printed = """
    2 stays as of 2026-02-09
    Left out: 1 stay that began before 2025-01-01, 0 still waiting
    Split at 2026-01-01, by the day each stay began

    Species  Age          Period  Stays  adopted  returned  transferred  died  still waiting
    dog      age unknown  before      1        1         0            0     0              0
    dog      age unknown  since       1        1         0            0     0              0

    Chance of adoption
    Species  Age          Period  by day 30  by day 90  by day 180  by day 365  Median wait
    dog      age unknown  before         0%       100%        100%        100%      40 days
    dog      age unknown  since        100%       100%        100%        100%      25 days

    Change since 2026-01-01
    Species  Age            by day 30  by day 90  by day 180  by day 365  Median wait     Based on
    dog      age unknown  +100 points       same        same        same     -15 days  only 1 stay

    0 animals have been waiting for 90 days or more

    """
  expect_summary(file, "--from 2025-01-01 --split 2026-01-01", printed)
}

test "a change needs both periods, and is based on the smaller" with scenarios {
  rows = """
    D0,2024-11-01,intake,dog,2020-01-01,,Lee
    D0,2025-01-05,adoption,,,,
    D1,2025-01-01,intake,dog,2020-01-01,,Lee
    D1,2025-01-11,adoption,,,,
    D2,2025-01-31,intake,dog,2020-01-01,,Lee
    D2,2025-02-20,adoption,,,,
    D3,2025-03-02,intake,dog,2020-01-01,,Lee
    D3,2025-04-01,adoption,,,,
    D4,2025-04-01,intake,dog,2020-01-01,,Lee
    D4,2025-05-11,adoption,,,,
    D5,2025-05-01,intake,dog,2020-01-01,,Lee
    D5,2025-06-20,adoption,,,,
    D6,2025-05-31,intake,dog,2020-01-01,,Lee
    D6,2025-07-30,adoption,,,,
    D7,2025-06-30,intake,dog,2020-01-01,,Lee
    D7,2025-09-08,adoption,,,,
    D8,2025-07-30,intake,dog,2020-01-01,,Lee
    D8,2025-10-18,adoption,,,,
    D9,2025-08-29,intake,dog,2020-01-01,,Lee
    D9,2025-11-27,adoption,,,,
    D10,2025-09-28,intake,dog,2020-01-01,,Lee
    D10,2026-01-06,transfer,,,,
    D11,2026-01-01,intake,dog,2020-01-01,,Lee
    D11,2026-01-13,adoption,,,,
    D12,2026-01-08,intake,dog,2020-01-01,,Lee
    D12,2026-02-01,adoption,,,,
    D13,2026-01-15,intake,dog,2020-01-01,,Lee
    D13,2026-02-20,adoption,,,,
    D14,2026-01-22,intake,dog,2020-01-01,,Lee
    D14,2026-03-11,adoption,,,,
    D15,2026-01-29,intake,dog,2020-01-01,,Lee
    D15,2026-03-30,adoption,,,,
    D16,2026-02-05,intake,dog,2020-01-01,,Lee
    D16,2026-04-18,adoption,,,,
    D17,2026-02-12,intake,dog,2020-01-01,,Lee
    D17,2026-05-07,adoption,,,,
    D18,2026-02-19,intake,dog,2020-01-01,,Lee
    D18,2026-05-26,adoption,,,,
    D19,2026-02-26,intake,dog,2020-01-01,,Lee
    D19,2026-06-14,adoption,,,,
    D20,2026-03-05,intake,dog,2020-01-01,,Lee
    D20,2026-07-03,adoption,,,,
    D21,2026-03-12,intake,dog,2020-01-01,,Lee
    D21,2026-07-22,transfer,,,,
    C1,2025-12-01,intake,cat,2012-01-01,,Kim
    C2,2026-02-01,intake,cat,2012-01-01,,Ng
    C2,2026-04-02,adoption,,,,
    C3,2026-06-01,intake,cat,2026-03-01,,Ng
    """
  with_records(header + rows, () => {
    expect run_command("in.csv --as-of 2026-07-31 --from 2025-01-01 --split 2026-01-01")
      == CommandResult {
        stdout: """
          24 stays as of 2026-07-31
          Left out: 1 stay that began before 2025-01-01, 0 still waiting
          Split at 2026-01-01, by the day each stay began

          Species  Age             Period  Stays  adopted  returned  transferred  died  still waiting
          cat      under 1 year    since       1        0         0            0     0              1
          cat      8 years and up  before      1        0         0            0     0              1
          cat      8 years and up  since       1        1         0            0     0              0
          dog      1 to 7 years    before     10        9         0            1     0              0
          dog      1 to 7 years    since      11       10         0            1     0              0

          Chance of adoption
          Species  Age             Period  by day 30  by day 90  by day 180  by day 365  Median wait
          cat      under 1 year    since          0%          -           -           -  not reached
          cat      8 years and up  before         0%         0%          0%           -  not reached
          cat      8 years and up  since          0%       100%        100%        100%      60 days
          dog      1 to 7 years    before        30%        90%         90%         90%      50 days
          dog      1 to 7 years    since         18%        63%         90%         90%      72 days

          Change since 2026-01-01
          Species  Age              by day 30    by day 90   by day 180  by day 365  Median wait     Based on
          cat      8 years and up        same  +100 points  +100 points           -            -  only 1 stay
          dog      1 to 7 years    -12 points   -27 points         same        same     +22 days     10 stays

          1 animal has been waiting for 90 days or more
          Chances of adoption come from the longer stays of the same species and age.
          Animal  Species  Age             Home    Waited  Next 30 days  Next 90 days  Median ahead  Based on
          C1      cat      8 years and up  Kim   242 days             -             -   not reached  no stays

          """,
      }
  })
}

test "the summary says when there's no change to show" with scenarios {
  rows = """
    C1,2025-10-01,intake,cat,2025-01-15,,Lee
    C1,2025-11-01,adoption,,,,
    C1,2026-02-01,return,,,,Kim
    """
  with_records(header + rows, () => {
    expect run_command("in.csv --as-of 2026-03-03 --split 2026-01-01") == CommandResult {
      stdout: """
        2 stays as of 2026-03-03
        Split at 2026-01-01, by the day each stay began

        Species  Age           Period  Stays  adopted  returned  transferred  died  still waiting
        cat      under 1 year  before      1        1         0            0     0              0
        cat      1 to 7 years  since       1        0         0            0     0              1

        Chance of adoption
        Species  Age           Period  by day 30  by day 90  by day 180  by day 365  Median wait
        cat      under 1 year  before         0%       100%        100%        100%      31 days
        cat      1 to 7 years  since          0%          -           -           -  not reached

        Change since 2026-01-01
        No species and age has stays in both periods.

        0 animals have been waiting for 90 days or more

        """,
    }
  })
}

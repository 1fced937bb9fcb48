// Joining an animal's rows into stays: placements, contradictions and days that can be misread.
import server/scenarios { CommandResult, run_command }
import ../main { cat_adopted_in_30_days, expect_refusal, expect_summary, header, with_records }

test "a placement needs no intake before it" with scenarios {
  file = """
    animal,date,event,species,home
    C1,2026-01-05,placement,cat,Lee
    C1,2026-02-04,adoption,,
    """
  expect_summary(file, "", cat_adopted_in_30_days)
}

test "one file can have intakes and placements, in any case" with scenarios {
  file = """
    animal,date,event,species,born,home
    D1,2026-01-01,Placement,dog,2022-03-01,Kim
    D2,2026-01-01,intake,dog,2021-06-15,
    D3,2026-03-01,PLACEMENT,dog,2023-01-10,Ortiz
    D2,2026-01-21,transfer,,,
    D1,2026-05-01,adoption,,,
    """
  printed = """
    3 stays as of 2026-06-09

    Species  Age           Stays  adopted  returned  transferred  died  still waiting
    dog      1 to 7 years      3        1         0            1     0              1

    Chance of adoption
    Species  Age           by day 30  by day 90  by day 180  by day 365  Median wait
    dog      1 to 7 years         0%         0%           -           -     120 days

    1 animal has been waiting for 90 days or more
    Chances of adoption come from the longer stays of the same species and age.
    Animal  Species  Age           Home     Waited  Next 30 days  Next 90 days  Median ahead     Based on
    D3      dog      1 to 7 years  Ortiz  100 days          100%             -       20 days  only 1 stay

    """
  expect_summary(file, "--as-of 2026-06-09", printed)
}

test "an animal that has left can be placed again, at its new age" with scenarios {
  file = """
    animal,date,event,species,born,home
    C1,2025-01-01,placement,cat,2024-06-01,Lee
    C1,2025-01-11,adoption,,,
    C1,2025-06-01,placement,,,Kim
    C2,2025-02-01,placement,cat,2020-01-01,Ng
    C2,2025-02-21,return,,,
    C2,2025-03-01,placement,,,Ng
    C2,2025-03-31,transfer,,,
    C2,2025-05-01,placement,,,Lee
    C2,2025-06-10,adoption,,,
    """
  printed = """
    5 stays as of 2025-09-01

    Species  Age           Stays  adopted  returned  transferred  died  still waiting
    cat      under 1 year      1        1         0            0     0              0
    cat      1 to 7 years      4        1         1            1     0              1

    Chance of adoption
    Species  Age           by day 30  by day 90  by day 180  by day 365  Median wait
    cat      under 1 year       100%       100%        100%        100%      10 days
    cat      1 to 7 years         0%        25%           -           -  not reached

    1 animal has been waiting for 90 days or more
    Chances of adoption come from the longer stays of the same species and age.
    Animal  Species  Age           Home   Waited  Next 30 days  Next 90 days  Median ahead  Based on
    C1      cat      1 to 7 years  Kim   92 days             -             -   not reached  no stays

    """
  expect_summary(file, "--as-of 2025-09-01", printed)
}

test "no placement follows a death" with scenarios {
  rows = """
    C1,2026-01-05,placement,cat,,,Lee
    C1,2026-01-20,death,,,,
    C1,2026-02-01,placement,,,,Kim
    """
  expect_refusal(
    rows,
    "line 4: C1: this placement on 2026-02-01 can't be right, as the animal already left on 2026-01-20 (died)",
  )
}

test "contradictions are reported for each animal" with scenarios {
  with_records(header + "B,2025-01-02,adoption,cat,,,\nA,2025-01-01,move,cat,,,\n", () => {
    expect run_command("in.csv") == CommandResult {
      exit_code: 1,
      stderr: """
        how-long: line 2: B: this adoption on 2025-01-02 can't be right, as the animal has no intake or placement before it
        how-long: line 3: A: this move on 2025-01-01 can't be right, as the animal has no intake or placement before it

        """,
    }
  })
}

const how_to_mend = ` (put the day's rows oldest first, remove a "return" that's repeated or only`
  + ` changes homes, or, if it really happened so, use "intake" or "move")`

test "a newest-first roster can't leave an adopted cat waiting" with scenarios {
  rows = """
    C1,2026-03-01,adoption,,,,
    C1,2026-03-01,placement,,,,Kim
    C1,2026-01-01,placement,cat,,,Lee
    """
  message = "line 3: C1: this placement on 2026-03-01 can't be right, as the animal already left"
    + " on 2026-03-01 (adopted)"
  expect_refusal(rows, message + how_to_mend)
}

test "a newest-first roster can't lose a cat that's placed on the day of its return"
    with scenarios {
  rows = """
    C1,2026-03-01,placement,,,,Kim
    C2,2026-03-01,intake,cat,,,Ng
    C1,2026-03-01,return,,,,
    C1,2026-01-11,adoption,,,,
    C1,2026-01-01,placement,cat,,,Lee
    """
  message = "line 4: C1: this return on 2026-03-01 can't be right, as the animal has a placement"
    + " just before it that day, on line 2"
  expect_refusal(rows, message + how_to_mend)
}

test "one day's return and placement can't restart a stay" with scenarios {
  rows = """
    C1,2026-01-01,placement,cat,,,Lee
    C1,2026-04-01,return,,,,
    C1,2026-04-01,placement,,,,Kim
    C1,2026-04-11,adoption,,,,
    """
  message = "line 4: C1: this placement on 2026-04-01 can't be right, as the animal already left"
    + " on 2026-04-01 (returned)"
  expect_refusal(rows, message + how_to_mend)
}

test "an adopter's return that's entered twice can't end the stay that it began" with scenarios {
  rows = """
    C1,2026-01-01,intake,cat,,,Lee
    C1,2026-01-11,adoption,,,,
    C1,2026-03-01,return,,,,
    C1,2026-03-01,return,,,,
    """
  message = "line 5: C1: this return on 2026-03-01 can't be right, as the animal has a return"
    + " just before it that day, on line 4"
  expect_refusal(rows, message + how_to_mend)
}

test "other days with several rows are read, and none is checked after the as-of date"
    with scenarios {
  rows = """
    C1,2026-01-01,placement,cat,,,Lee
    C1,2026-03-01,adoption,,,,
    C1,2026-03-01,return,,,,
    C1,2026-03-01,placement,,,,Kim
    C2,2026-01-01,intake,cat,,,
    C2,2026-01-01,placement,,,,Ng
    C2,2026-01-21,transfer,,,,
    C2,2026-01-21,intake,,,,
    C2,2026-01-31,placement,,,,Lee
    C2,2026-01-31,adoption,,,,
    C3,2026-02-01,intake,cat,,,
    C3,2026-02-01,return,,,,
    C3,2026-02-02,placement,,,,Ortiz
    C3,2026-10-01,return,,,,
    C3,2026-10-01,placement,,,,Kim
    """
  with_records(header + rows, () => {
    expect run_command("in.csv --as-of 2026-09-01") == CommandResult {
      stdout: """
        6 stays as of 2026-09-01

        Species  Age          Stays  adopted  returned  transferred  died  still waiting
        cat      age unknown      6        2         1            1     0              2

        Chance of adoption
        Species  Age          by day 30  by day 90  by day 180  by day 365  Median wait
        cat      age unknown        16%        33%         33%           -  not reached

        2 animals have been waiting for 90 days or more
        Chances of adoption come from the longer stays of the same species and age.
        Animal  Species  Age          Home     Waited  Next 30 days  Next 90 days  Median ahead     Based on
        C3      cat      age unknown  Ortiz  211 days             -             -   not reached     no stays
        C1      cat      age unknown  Kim    184 days             -             -   not reached  only 1 stay

        """,
      stderr: "how-long: left out 2 rows dated after 2026-09-01, first on line 15\n",
    }
  })
}

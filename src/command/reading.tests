// Reading the records, and refusing a row that's wrong in itself.
import server/scenarios { CommandResult, run_command }
import ../main { cat_adopted_in_30_days, expect_refusal, expect_summary, header, with_records }

test "records come from a file or from standard input" with scenarios {
  rows = "A,2025-01-01,intake,cat,,,\n"
  with_records(header + rows, () => {
    expect run_command("in.csv") == CommandResult {
      stdout: """
        1 stay as of 2025-01-01

        Species  Age          Stays  adopted  returned  transferred  died  still waiting
        cat      age unknown      1        0         0            0     0              1

        Chance of adoption
        Species  Age          by day 30  by day 90  by day 180  by day 365  Median wait
        cat      age unknown          -          -           -           -  not reached

        0 animals have been waiting for 90 days or more

        """,
    }

    expect run_command("-", input: header + rows) == run_command("in.csv")
  })
}

test "bad records exit with 1, and a file that can't be read with 2" with scenarios {
  with_records(header + ",2025-01-01,intake,cat,,,\n", () => {
    expect run_command("in.csv")
      == CommandResult { exit_code: 1, stderr: "how-long: line 2: the animal's id is missing\n" }
    expect run_command("-", input: concat([header, [0xe9]])) == CommandResult {
      exit_code: 1,
      stderr: "how-long: line 2: this isn't UTF-8 text, so save the file as \"CSV UTF-8\"\n",
    }

    expect run_command("x")
      == CommandResult { exit_code: 2, stderr: "how-long: \"x\": no such file or folder\n" }
  })
}

test "a note of several lines may have semicolons" with scenarios {
  file = """
    animal,date,event,species,notes
    C1,2026-01-05,intake,cat,"Jan 5; vaccinated
    Jan 12; spayed
    Jan 19; stitches out
    Jan 26; weighed"
    C1,2026-02-04,adoption,,

    """
  expect_summary(file, "", cat_adopted_in_30_days)
}

test "a line of one space may come before notes with semicolons" with scenarios {
  file = "animal,date,event,species,notes\n \n"
    + "C1,2026-01-05,intake,cat,shy; FIV+; spayed; chipped\n"
    + "C2,2026-01-06,intake,cat,calm; deaf; spayed; chipped\n"
  printed = """
    2 stays as of 2026-01-06

    Species  Age          Stays  adopted  returned  transferred  died  still waiting
    cat      age unknown      2        0         0            0     0              2

    Chance of adoption
    Species  Age          by day 30  by day 90  by day 180  by day 365  Median wait
    cat      age unknown          -          -           -           -  not reached

    0 animals have been waiting for 90 days or more

    """
  expect_summary(file, "", printed)
}

test "a species may be in any case, and a leap day's birthday is on March 1" with scenarios {
  file = """
    animal|date|event|species|born
    C1|2025-02-28|intake|Cat|2024-02-29
    C2|2025-03-01|intake|CAT|2024-02-29
    C3|2025-03-01|intake|cats|2017-03-01
    C1|2025-03-10|adoption||
    C2|2025-04-10|adoption||
    C3|2025-03-06|death||
    """
  printed = """
    3 stays as of 2025-04-10

    Species  Age             Stays  adopted  returned  transferred  died  still waiting
    cat      under 1 year        1        1         0            0     0              0
    cat      1 to 7 years        1        1         0            0     0              0
    cats     8 years and up      1        0         0            0     1              0

    Chance of adoption
    Species  Age             by day 30  by day 90  by day 180  by day 365  Median wait
    cat      under 1 year         100%       100%        100%        100%      10 days
    cat      1 to 7 years           0%       100%        100%        100%      40 days
    cats     8 years and up         0%         0%          0%          0%  not reached

    0 animals have been waiting for 90 days or more

    """
  expect_summary(file, "", printed)
}

test "case matters in an id, the file's last name is used, and a move may name no home"
    with scenarios {
  file = """
    animal\tdate\tevent\tspecies\tname\thome
    C1\t2026-03-01\tmove\t\tMiso\t
    C1\t2026-01-01\tintake\tcat\tMimi\tLee
    c1\t2026-02-01\tplacement\tcat\t\tKim
    """
  printed = """
    2 stays as of 2026-06-01

    Species  Age          Stays  adopted  returned  transferred  died  still waiting
    cat      age unknown      2        0         0            0     0              2

    Chance of adoption
    Species  Age          by day 30  by day 90  by day 180  by day 365  Median wait
    cat      age unknown         0%         0%           -           -  not reached

    2 animals have been waiting for 90 days or more
    Chances of adoption come from the longer stays of the same species and age.
    Animal   Species  Age          Home    Waited  Next 30 days  Next 90 days  Median ahead     Based on
    C1 Mimi  cat      age unknown        151 days             -             -   not reached     no stays
    c1       cat      age unknown  Kim   120 days            0%             -   not reached  only 1 stay

    """
  expect_summary(file, "--as-of 2026-06-01", printed)
}

test "a header with no known column is reported on its own line" with scenarios {
  with_records(";\n\"Tier\";\"Datum\"\nC1;2026-01-05\n", () => {
    missing = ["animal", "date", "event", "species"].map(
      column => "how-long: line 2: the header has no \"{column}\" column\n"
    )
    expect run_command("in.csv") == CommandResult { exit_code: 1, stderr: missing.join("") }
  })
}

test "a row with only a note isn't blank" with scenarios {
  file = """
    animal,date,event,species,notes
    C1,2026-01-05,intake,cat,
    ,,,,ask about the vet
    """
  with_records(file, () => {
    expect run_command("in.csv")
      == CommandResult { exit_code: 1, stderr: "how-long: line 3: the animal's id is missing\n" }
  })
}

test "an animal can't have two birth dates" with scenarios {
  rows = """
    C1,2026-01-05,intake,cat,2020-01-01,,
    C1,2026-02-04,adoption,,2021-01-01,,
    """
  expect_refusal(rows, "line 3: C1 was born on 2021-01-01 here, but on 2020-01-01 in a row above")
}

test "an intake in the year 25 is refused" with scenarios {
  rows = """
    C1,0025-01-04,intake,cat,,,
    C2,2025-01-04,intake,cat,,,
    C2,2025-02-04,adoption,,,,
    """
  expect_refusal(
    rows,
    `line 2: "0025-01-04" under "date" is before 1980-01-01, the earliest allowed`,
  )
}

test "an event on the last day of 1979 is refused" with scenarios {
  rows = """
    T1,1979-12-31,intake,tortoise,1910-01-01,,
    T1,1980-02-10,adoption,,,,
    """
  expect_refusal(
    rows,
    `line 2: "1979-12-31" under "date" is before 1980-01-01, the earliest allowed`,
  )
}

const early_birth = `under "born" is before 1910-01-01, the earliest allowed`
  + " (leave the cell empty if the birth date is unknown)"

test "a spreadsheet's placeholder birth date is refused" with scenarios {
  rows = """
    C1,2025-01-04,intake,cat,,,
    C2,2025-01-04,intake,cat,1900-01-01,,
    C2,2025-02-04,adoption,,,,
    """
  expect_refusal(rows, `line 3: "1900-01-01" ` + early_birth)
}

test "a birth on the last day of 1909 is refused, even in a row after the as-of date"
    with scenarios {
  rows = """
    C1,2025-01-04,intake,cat,,,
    T1,2025-03-01,intake,tortoise,1909-12-31,,
    """
  expect_refusal(rows, `line 3: "1909-12-31" ` + early_birth, "--as-of 2025-02-01")
}

test "the earliest dates allowed are accepted" with scenarios {
  rows = """
    T1,1980-01-01,intake,tortoise,1910-01-01,,
    T1,1980-02-10,adoption,,,,
    """
  with_records(header + rows, () => {
    expect run_command("in.csv") == CommandResult {
      stdout: """
        1 stay as of 1980-02-10

        Species   Age             Stays  adopted  returned  transferred  died  still waiting
        tortoise  8 years and up      1        1         0            0     0              0

        Chance of adoption
        Species   Age             by day 30  by day 90  by day 180  by day 365  Median wait
        tortoise  8 years and up         0%       100%        100%        100%      40 days

        0 animals have been waiting for 90 days or more

        """,
    }
  })
}

test "a placement needs a home, even after the as-of date" with scenarios {
  rows = "C1,2026-01-05,placement,cat,,,Lee\nC2,2026-03-01,placement,cat,,, \n"
  expect_refusal(rows, "line 3: a placement needs a home", "--as-of 2026-02-01")
}

test "a placement is refused if there's no home column" with scenarios {
  file = "animal,date,event,species\nC1,2026-01-05,placement,cat\n"
  with_records(file, () => {
    expect run_command(each("in.csv", "-"), input: file)
      == CommandResult { exit_code: 1, stderr: "how-long: line 2: a placement needs a home\n" }
  })
}

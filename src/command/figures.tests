// The figures in the summary and the chart, and the date that they're counted up to.
import server/scenarios { CommandResult, read_file, run_command }
import ../main { header, summary, with_records }
import ../picture { Picture }

test "a record in the future is left out, with a warning" with scenarios {
  with_records(header + "A,2026-06-15,intake,cat,,,\nA,2026-06-16,adoption,,,,\n", () => {
    result = run_command("in.csv")
    expect result.stdout.contains("1 stay as of 2026-06-15")
    expect result.stderr == "how-long: left out 1 row dated after 2026-06-15, first on line 3\n"
  }, today: "2026-06-15")
}

test "--as-of may be any day from the first intake to today" with scenarios {
  with_records(header + "A,2025-01-01,intake,cat,,,\n", () => {
    expect run_command("in.csv --as-of 2026-06-15").stdout.contains("1 stay as of 2026-06-15")
    expect run_command("in.csv --as-of 2026-06-16").exit_code == 2
    expect run_command("in.csv --as-of 2024-12-31").exit_code == 1
    expect run_command("-", input: header)
      == CommandResult { exit_code: 1, stderr: "how-long: no stay in the records has begun yet\n" }
  }, today: "2026-06-15")
}

test "the median waits for the animals that are still in care" with scenarios {
  rows = """
    A,2025-01-01,intake,cat,,,
    B,2025-01-01,intake,cat,,,
    C,2025-01-01,intake,cat,,,
    A,2025-01-11,adoption,,,,
    B,2025-02-01,move,,,,
    B,2025-04-11,adoption,,,,
    """
  with_records(header + rows, () => {
    expect summary("--as-of 2025-04-10").has("cat|age unknown|33%|33%|-|-|not reached")
    expect summary().has("cat|age unknown|33%|33%|-|-|100 days")
  })
}

test "long-term residents are listed with the wait ahead, longest first" with scenarios {
  rows = """
    A,2025-10-02,intake,cat,,Miso,Lee
    A,2025-12-30,move,,,,Ortiz
    B,2025-01-01,intake,cat,,,Kim
    C,2025-01-01,intake,cat,,,
    C,2025-06-01,adoption,,,,
    D,2025-12-01,intake,cat,,,
    D,2025-12-31,adoption,,,,
    """
  with_records(header + rows, () => {
    expect summary().last_items(5) == [
      "2 animals have been waiting for 90 days or more",
      "Chances of adoption come from the longer stays of the same species and age.",
      "Animal|Species|Age|Home|Waited|Next 30 days|Next 90 days|Median ahead|Based on",
      "B|cat|age unknown|Kim|364 days|-|-|not reached|no stays",
      "A Miso|cat|age unknown|Ortiz|90 days|0%|50%|61 days|only 2 stays",
    ]

    expect summary("--long-term 91").has("1 animal has been waiting for 91 days or more")
    expect run_command("in.csv --long-term -1").exit_code == 2
  })
}

test "five days of records give no forecast for a year" with scenarios {
  rows = """
    C1,2025-01-01,intake,cat,,,
    C2,2025-01-02,intake,cat,,,
    C3,2025-01-02,intake,cat,,,
    C4,2025-01-02,intake,cat,,,
    C1,2025-01-06,transfer,,,,
    """
  with_records(header + rows, () => {
    expect run_command("in.csv --long-term 4") == CommandResult {
      stdout: """
        4 stays as of 2025-01-06

        Species  Age          Stays  adopted  returned  transferred  died  still waiting
        cat      age unknown      4        0         0            1     0              3

        Chance of adoption
        Species  Age          by day 30  by day 90  by day 180  by day 365  Median wait
        cat      age unknown          -          -           -           -  not reached

        3 animals have been waiting for 4 days or more
        Chances of adoption come from the longer stays of the same species and age.
        Animal  Species  Age          Home  Waited  Next 30 days  Next 90 days  Median ahead     Based on
        C2      cat      age unknown        4 days             -             -   not reached  only 1 stay
        C3      cat      age unknown        4 days             -             -   not reached  only 1 stay
        C4      cat      age unknown        4 days             -             -   not reached  only 1 stay

        """,
    }
  })
}

test "a span of 30 days gives a figure by day 30, and one of 29 doesn't" with scenarios {
  rows = """
    C1,2025-01-01,intake,cat,,,
    C1,2025-01-11,adoption,,,,
    C2,2025-01-30,intake,cat,,,
    C3,2025-01-31,intake,cat,,,
    D1,2025-01-02,intake,dog,,,
    D1,2025-01-12,adoption,,,,
    D2,2025-01-31,intake,dog,,,
    """
  with_records(header + rows, () => {
    expect run_command("in.csv --long-term 0") == CommandResult {
      stdout: """
        5 stays as of 2025-01-31

        Species  Age          Stays  adopted  returned  transferred  died  still waiting
        cat      age unknown      3        1         0            0     0              2
        dog      age unknown      2        1         0            0     0              1

        Chance of adoption
        Species  Age          by day 30  by day 90  by day 180  by day 365  Median wait
        cat      age unknown       100%          -           -           -      10 days
        dog      age unknown          -          -           -           -      10 days

        3 animals have been waiting for 0 days or more
        Chances of adoption come from the longer stays of the same species and age.
        Animal  Species  Age          Home  Waited  Next 30 days  Next 90 days  Median ahead      Based on
        C2      cat      age unknown         1 day             -             -        9 days   only 1 stay
        C3      cat      age unknown        0 days          100%             -       10 days  only 2 stays
        D2      dog      age unknown        0 days             -             -       10 days   only 1 stay

        """,
    }
  })
}

test "each group's estimate has its own end, by the as-of date" with scenarios {
  rows = """
    K1,2025-01-01,intake,cat,2024-11-01,,
    K1,2025-01-21,adoption,,,,
    K2,2025-02-01,intake,cat,2024-11-01,,
    K2,2025-03-13,transfer,,,,
    K3,2025-07-10,intake,cat,2025-05-01,,
    C1,2025-06-10,intake,cat,2020-01-01,,
    C1,2025-06-30,adoption,,,,
    C2,2025-07-10,intake,cat,2020-01-01,,
    C2,2025-08-01,adoption,,,,
    D1,2025-07-10,intake,dog,,,
    D1,2025-07-15,adoption,,,,
    R1,2024-01-01,intake,rabbit,,,
    R1,2024-01-11,adoption,,,,
    R2,2025-06-10,intake,rabbit,,,
    """
  with_records(header + rows, () => {
    expect run_command("in.csv --as-of 2025-07-20 --long-term 10") == CommandResult {
      stdout: """
        8 stays as of 2025-07-20

        Species  Age           Stays  adopted  returned  transferred  died  still waiting
        cat      under 1 year      3        1         0            1     0              1
        cat      1 to 7 years      2        1         0            0     0              1
        dog      age unknown       1        1         0            0     0              0
        rabbit   age unknown       2        1         0            0     0              1

        Chance of adoption
        Species  Age           by day 30  by day 90  by day 180  by day 365  Median wait
        cat      under 1 year        50%        50%         50%           -      20 days
        cat      1 to 7 years       100%          -           -           -      20 days
        dog      age unknown        100%       100%        100%        100%       5 days
        rabbit   age unknown         50%          -           -           -      10 days

        3 animals have been waiting for 10 days or more
        Chances of adoption come from the longer stays of the same species and age.
        Animal  Species  Age           Home   Waited  Next 30 days  Next 90 days  Median ahead      Based on
        R2      rabbit   age unknown         40 days             -             -   not reached      no stays
        C2      cat      1 to 7 years        10 days          100%             -       10 days   only 1 stay
        K3      cat      under 1 year        10 days           50%           50%       10 days  only 2 stays

        """,
      stderr: "how-long: left out 1 row dated after 2025-07-20, first on line 10\n",
    }
  })
}

// Saves the chart, and returns the words of each label that has this class.
fn chart_labels(args: Str, class: Str) -> List<Text> {
  expect run_command("in.csv --chart out.svg {args}").exit_code == 0
  saved = Picture(read_file("out.svg") else panic("the chart was saved"))
  saved.labels().filter(label => label.class == class).map(label => label.words)
}

test "--long-term reaches the chart, where equal waits are listed by id" with scenarios {
  with_records(header + "B,2025-01-01,intake,cat,,,\nA,2025-01-01,intake,dog,,,\n", () => {
    expect chart_labels("--long-term 0", "animal") == ["A", "B"]
    expect chart_labels("--long-term 1", "animal").is_empty()
  })
}

test "the chart shortens a resident's labels, and the summary keeps them whole" with scenarios {
  with_records(header + "A1234568,2026-01-01,placement,dog,,BUTTERSCOTCH,HOMEWARD BOUND\n", () => {
    expect chart_labels("--long-term 0", "animal") == ["A1234568 BUTTERS…"]
    expect summary("--long-term 0").last() is some(row)
      and row.starts_with("A1234568 BUTTERSCOTCH|dog|age unknown|HOMEWARD BOUND|")
  })
}

test "--days and --as-of both reach the counts under the axis" with scenarios {
  rows = """
    A,2025-01-01,intake,cat,,,
    A,2025-01-02,adoption,,,,
    A,2025-01-08,return,,,,
    B,2025-01-01,intake,cat,,,
    B,2025-03-01,transfer,,,,
    """
  with_records(header + rows, () => {
    counts = chart_labels("--days 3 --as-of 2025-01-10", "count middle unknown")
    expect counts.join(" ") == "3 3 2 1"
  })
}

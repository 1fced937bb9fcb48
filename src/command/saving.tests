// Saving the chart and the daily CSV, and which files they may replace.
import sim
import server/scenarios { CommandResult, read_file, read_file_bytes, run_command }
import ../main { header, with_records }

const clash = CommandResult {
  exit_code: 2,
  stderr: "how-long: the records, --chart and --daily each need their own file (see --help)\n",
}

const one_cat = header + "A,2025-01-01,intake,cat,,,\n"
const old_output = "last month's figures"

test "the chart is saved, and the summary is still printed" with scenarios {
  with_records(one_cat, () => {
    expect run_command("in.csv --chart out.svg") == run_command("in.csv")
    expect read_file("out.svg") is some(picture) and picture.starts_with("<svg ")
    expect run_command("in.csv --chart out.svg --days 0").exit_code == 2
  })
}

test "the daily figures account for every stay" with scenarios {
  rows = """
    A,2025-01-01,intake,cat,,,
    A,2025-01-01,transfer,,,,
    B,2025-01-01,intake,cat,,,
    B,2025-01-03,adoption,,,,
    C,2025-01-02,intake,cat,,,
    """
  with_records(header + rows, () => {
    expect run_command("in.csv --daily out.csv") == run_command("in.csv")
    expect read_file("out.csv") is some(sheet)
      and sheet.lines() == [
        "species,age,day,remaining,adopted,returned,transferred,died,waiting,share_adopted,share_returned,share_transferred,share_died",
        "cat,age unknown,0,3,0,0,1,0,0,0.0000,0.0000,0.3333,0.0000",
        "cat,age unknown,1,2,0,0,0,0,1,0.0000,0.0000,0.3333,0.0000",
        "cat,age unknown,2,1,1,0,0,0,0,0.6666,0.0000,0.3333,0.0000",
      ]

    expect read_file_bytes("out.csv") is some(saved) and saved.starts_with("\u{feff}")
  })
}

test "a daily CSV that's printed keeps its byte order mark and line endings" with scenarios {
  file = """
    animal,date,event,species
    A,2025-12-30,intake,cat
    B,2025-12-30,intake,cat
    C,2025-12-31,intake,cat
    D,2026-01-01,intake,cat
    A,2025-12-31,death,
    B,2026-01-01,adoption,
    D,2026-01-02,return,
    """
  with_records(file, () => {
    lines: List<Text> = [
      "species,age,period,day,remaining,adopted,returned,transferred,died,waiting,share_adopted,share_returned,share_transferred,share_died",
      "cat,age unknown,before,0,3,0,0,0,0,0,0.0000,0.0000,0.0000,0.0000",
      "cat,age unknown,before,1,3,0,0,0,1,0,0.0000,0.0000,0.0000,0.3333",
      "cat,age unknown,before,2,2,1,0,0,0,1,0.3333,0.0000,0.0000,0.3333",
      "cat,age unknown,since,0,1,0,0,0,0,0,0.0000,0.0000,0.0000,0.0000",
      "cat,age unknown,since,1,1,0,1,0,0,0,0.0000,1.0000,0.0000,0.0000",
    ]
    result = run_command("in.csv --split 2026-01-01 --daily /dev/stdout")
    expect result.stdout == "\u{feff}" + lines.join("\r\n") + "\r\n"
    expect result.exit_code == 0 and result.stderr.starts_with("4 stays as of 2026-01-02\n")
  })
}

test "an earlier chart and daily CSV can be replaced" with scenarios {
  with_records(
    header + "C1,2026-01-05,placement,cat,,,Lee\nC1,2026-02-04,adoption,cat,,,\n",
    () => {
      expect run_command("in.csv --chart one --daily other").exit_code == 0
      (picture, sheet) = (read_file("one"), read_file("other"))
      expect run_command("in.csv --chart other --daily one") == run_command("in.csv")
      expect read_file("other") == picture and read_file("one") == sheet
    },
  )
}

test "both outputs are saved if each has its own file, and otherwise nothing is" with scenarios {
  chart_file = each("in.csv", "old", "new")
  daily_file = each("in.csv", "old", "new")
  folder = each("", "./")
  with_records(one_cat, () => {
    scenarios.write_file("old", old_output)
    result = run_command("in.csv --chart {chart_file} --daily {folder}{daily_file}")
    expect read_file("in.csv") == one_cat
    if Set.of(["in.csv", chart_file, daily_file]).size == 3 {
      expect result.exit_code == 0
      expect read_file(chart_file) is some(picture) and picture.starts_with("<svg ")
      expect read_file(daily_file) is some(sheet) and sheet.starts_with("\u{feff}species,")
    } else {
      expect result == clash
      expect read_file("old") == old_output and read_file("new") is none
    }
  })
}

test "the records are never saved over, however they arrive" with scenarios {
  source = each("in.csv", "./in.csv", "-")
  option = each("--chart", "--daily")
  target = each("in.csv", "./in.csv", "old", "new")
  with_records(one_cat, () => {
    scenarios.write_file("old", old_output)
    result = run_command("{source} {option} {target}", input: one_cat)
    expect read_file("in.csv") == one_cat
    expect result.exit_code == if target.ends_with("in.csv") { 2 } else { 0 }
  })
}

test "records that were filtered into standard input aren't saved over" with scenarios {
  file = """
    animal,date,event,species,home
    C1,2026-01-05,placement,cat,Lee
    D1,2026-01-06,intake,dog,Kim
    D1,2026-01-26,adoption,dog,
    C1,2026-02-04,adoption,cat,

    """
  cats = file.lines().filter(line => not line.contains("dog")).join("\n")
  with_records(file, () => {
    expect run_command("- --daily in.csv", input: cats) == clash
    expect read_file("in.csv") == file
  })
}

type Column = animal | date | event | species | born | name | home | notes

// A file in an output's way. Its header may lack a column or repeat one, and any bytes follow.
data OldFile {
  has_byte_order_mark: Bool,
  has_blank_rows: Bool,
  is_quoted: Bool,
  extra: Column?,
  missing: Column?,
  rest: List<u8>,
}

fn OldFile.columns(self) -> List<Column> {
  var columns: List<Column> = [:date, :animal, :species, :event, :home]
  if @extra is some(column) { columns.insert(0, column) }
  columns.filter(column => column != @missing)
}

fn OldFile.has_header_of_records(self) -> Bool {
  distinct = Set.of(@columns())
  distinct.size == @columns().size and Column.all[..4].all(column => distinct.has(column))
}

fn OldFile.contents(self, separator: Str) -> List<u8> {
  var start = ""
  if @has_byte_order_mark { start.add("\u{feff}") }
  if @has_blank_rows { start.add(" \n{separator}\r\n") }
  names = @columns().map(column => {
    if @is_quoted { "\"{column.name}\"" } else { " {column.name.upper_ascii()}" }
  })

  concat([start, names.join(separator), "\n", @rest])
}

test "an output replaces a file just when that has no header of records" (file: OldFile)
    with scenarios {
  contents = file.contents(sim.one_of([",", ";", "\t", "|"]))
  source = sim.one_of(["in.csv", "-"])
  outputs = sim.one_of(["--chart old --daily new", "--chart new --daily old"])
  with_records(one_cat, () => {
    scenarios.write_file("old", contents)
    result = run_command("{source} {outputs}", input: one_cat)
    if file.has_header_of_records() {
      expect read_file_bytes("old") == contents and read_file("new") is none
      expect result == clash
    } else {
      expect result.exit_code == 0 and read_file_bytes("old") != contents
    }
  })
}

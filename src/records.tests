import ./rows { Kind }

const header = "animal,date,event,species,born,name,home\n"

fn problems_in(text: Str) -> List<Text> {
  _ = parse(text) catch BadRecords(bad) {
    return bad.problems.map(problem => "{problem.line}: {problem.message}")
  }

  []
}

fn kinds_in(rows: Str) -> List<Kind> { parse(header + rows)[0].events.map(event => event.kind) }

test "an animal's details can be on any of its rows" {
  animals = parse(
    header + """
      A1,2025-01-01,intake,Cat,,,Lee
      B2,2025-01-02,intake,dog,,,
      A1,2025-01-05,move,cat,2020-06-01,Miso,Ortiz
      """
  )
  expect animals.map(animal => animal.id) == ["A1", "B2"]
  expect animals[0].name == "Miso" and animals[0].species == "cat"
  expect animals[0].born == Date.of(2020, 6, 1)
  expect animals[0].events.map(event => "{event.line} {event.date} {event.home}")
    == ["2 2025-01-01 Lee", "4 2025-01-05 Ortiz"]
}

test "a spreadsheet's export is read as it is" {
  text = "\u{feff}Date; Animal ;Notes;EVENT;Species\r\n2025-01-01; A1 ;\"shy; ok\";Intake;CAT\r\n;;;;\r\n"
  expect parse(text).map(animal => "{animal.id} {animal.species} {animal.events.size}")
    == ["A1 cat 1"]
}

test "rows are sorted by date, and one day's rows keep their order" {
  expect kinds_in("""
    A,2025-01-05,adoption,cat,,,
    A,2025-01-01,intake,,,,
    A,2025-01-05,return,,,,
    """)
    == [:intake, :adoption, :returning]
}

test "every bad row is reported" {
  expect problems_in(
    header + """
      A,2025-01-01,intake,cat,2020-01-01,,
      ,2025-01-01,intake,cat,,,
      A,2025-02-30,move,,,,
      A,2025-01-02,sold,,,,
      A,2025-01-02,move,dog,,,
      A,2025-01-02,move,,2021-01-01,,
      A,2025-01-02,move,,last May,,
      """
  )
    == [
      "3: the animal's id is missing",
      `4: "2025-02-30" under "date" isn't a date such as 2025-03-31`,
      `5: the event "sold" isn't one of intake, move, adoption, return, transfer, death, placement`,
      "6: A's species is dog here, but cat in a row above",
      "7: A was born on 2021-01-01 here, but on 2020-01-01 in a row above",
      `8: "last May" under "born" isn't a date such as 2025-03-31`,
    ]
}

// Days after the earliest date allowed. They reach back to the first century, and no birth is late
// enough to follow an event that's allowed.
type Offset = Int where -690_000 <= it <= 25_000

fn date_from(year: Int, offset: Offset) -> Text {
  "{Date { year, month: 1, day: 1 }.plus_days(offset) else panic("it's on the calendar")}"
}

test "just the rows with too early a date are refused, each by its line" (
  rows: List<(Kind, Offset, Offset?)>,
) {
  var text: Text = header, expected = List<Text>()
  for at, (kind, event, birth) in rows {
    date = date_from(1980, event)
    born = birth.map(offset => date_from(1910, offset)) else ""
    home = if kind == :placement { "Lee" } else { "" }

    // Rows with the same birth date, or with none, are one animal's.
    text.add("A{born},{date},{kind.word},cat,{born},,{home}\n")
    if event < 0 {
      expected.push("{at + 2}: \"{date}\" under \"date\" is before 1980-01-01")
    } else if birth is some(offset) and offset < 0 {
      expected.push("{at + 2}: \"{born}\" under \"born\" is before 1910-01-01")
    }
  }

  expect problems_in(text).map(problem => "{problem.cut(',').0}") == expected
}

test "just the placements with no home are refused, each by its line" (rows: List<(Kind, Bool)>) {
  column = each("home", "notes")
  blank = each("", " \t", `""`, "\u{a0}")
  var text = "animal,date,event,species,{column}\n", expected = List<Text>()
  for at, (kind, is_filled) in rows {
    text.add("A,2025-01-01,{kind.word},cat,{if is_filled { "Lee" } else { blank }}\n")
    if kind == :placement and not (is_filled and column == "home") {
      expected.push("{at + 2}: a placement needs a home")
    }
  }

  expect problems_in(text) == expected
}

test "a placement with no home and another fault is reported once" {
  expect problems_in(header + "A,1979-12-31,placement,cat,,,\nB,2025-01-01,placement,cat,May,,")
    == [
      `2: "1979-12-31" under "date" is before 1980-01-01, the earliest allowed`,
      "3: a placement needs a home",
    ]
}

test "an animal needs a species, and can't arrive before it's born" {
  expect problems_in(header + "A,2025-01-01,intake,,,,\nB,2025-01-01,intake,cat,2025-01-02,,")
    == ["2: no row gives A's species", "3: this is before B was born on 2025-01-02"]
}

test "an animal can be born in care" {
  expect problems_in(header + "A,2025-01-01,intake,cat,2025-01-01,,").is_empty()
}

test "case matters in an id, but a species is the same however it's typed" {
  rows = "a,2025-01-01,intake,KR\u{d6}TE,,,\nA,2025-01-01,intake,kro\u{308}te,,,"
  expect parse(header + rows).map(animal => "{animal.id} {animal.species}")
    == ["a kr\u{f6}te", "A kr\u{f6}te"]
}

test "a file that isn't a table of records is refused" {
  expect problems_in("animal,date,species\n") == [`1: the header has no "event" column`]
  expect problems_in("").size == 4
  expect problems_in(header + "A,2025-01-01\n")[0].starts_with("2: ")
}

test "extra columns are ignored, even if two have the same name" {
  expect problems_in("animal,date,notes,event,species,Notes\nA,2025-01-01,,intake,cat,").is_empty()
}

test "blank lines are skipped, but count in the line numbers" {
  expect problems_in("\n\nanimal,date,species\n") == [`3: the header has no "event" column`]
  expect problems_in(",,\n" + header + "A,2025-01-01,intake,cat,,,\n \n").is_empty()
}

type Extra = notes | fee | unnamed
type Position = Int where 0 <= it <= 9
type Width = Int where 0 <= it <= 9

test "spare columns and blank rows, wherever they are, only move the line numbers" (
  extras: List<(Position, Extra)>,
  blanks: List<(Position, Width)>,
) {
  var rows: List<List<Text>> = [
    ["animal", "date", "event", "species", "born", "name", "home"],
    ["A", "2025-01-01", "intake", "cat", "2020-06-01", "Miso", "Lee"],
  ]
  for (position, extra) in extras {
    at = min(position, rows[0].size)
    rows[0].insert(at, if extra == :unnamed { " " } else { extra.name })
    rows[1].insert(at, "x")
  }

  for (position, width) in blanks {
    rows.insert(position % (rows.size + 1), List.filled(width, " "))
  }

  line = 1 + (rows.find_where(row => row.has("A")) else panic("it's there"))
  intake = Event { line, date: Date { year: 2025, month: 1, day: 1 }, kind: :intake, home: "Lee" }
  born = Date.of(2020, 6, 1)
  expect parse(rows.map(row => row.join(",")).join("\n"))
    == [Animal { id: "A", name: "Miso", species: "cat", born, events: [intake] }]
}

table Mark   | written: Str {
  letter     | "x"
  comma      | ","
  semicolon  | ";"
  tab        | "\t"
  bar        | "|"
  quote      | `"`
  line_break | "\n"
}

// A note repeats its marks, so that its lines can look like a table of their own.
data Note { marks: List<Mark>, times: Width }

fn Note.as_cell(self, separator: Str) -> Text {
  note = @marks.map(mark => mark.written).join("").repeat(@times)
  needs_quotes = note.contains(separator) or note.has('"') or note.has('\n')
  if needs_quotes { "\"{note.replace(`"`, `""`)}\"" } else { note }
}

test "with any separator, notes and blank rows change nothing that's read" (
  heading: Note,
  notes: List<Note>,
  position: Position,
  blanks: List<(Position, Width)>,
) {
  separator = each(",", ";", "\t", "|")
  blank = each("", " ", `""`)
  has_event_column = each(true, false)
  var rows: List<List<Text>> = [
    ["animal", "date", if has_event_column { "event" } else { "what" }, "species"],
  ]
  for id in 0..notes.size { rows.push(["A{id}", "2025-01-01", "intake", "cat"]) }
  for at, note in [heading] + notes { rows[at].insert(position % 5, note.as_cell(separator)) }
  for (at, width) in blanks { rows.insert(at % (rows.size + 1), List.filled(width, blank)) }

  text = rows.map(row => row.join(separator)).join("\n")
  if has_event_column {
    expect parse(text).map(animal => "{animal.id} {animal.species} {animal.events.size}")
      == List.filled_by(notes.size, id => "A{id} cat 1")
  } else {
    line = 1 + (rows.find_where(row => row.has("animal")) else panic("it's there"))
    expect problems_in(text) == ["{line}: the header has no \"event\" column"]
  }
}

test "a header with no known column is reported by its own fault and line" {
  separator = each(",", ";", "\t", "|")
  start = "{separator}\n\"Tier\"{separator}\"Datum\""
  expect problems_in(start + "\n")[0] == `2: the header has no "animal" column`
  expect problems_in(start + "\rA") == ["2: a CR isn't followed by an LF"]
  expect problems_in("{separator}\n\"Tier") == ["2: a quote isn't closed"]
}

test "a column that's read can't be given twice" {
  column = each("animal", "date", "event", "species", "born", "name", "home")
  expect problems_in("\n{column.upper_ascii()},{header}") is [problem]
    and problem.starts_with("2: ")
}

test "each row of the wrong width is reported, since its cells may have slipped" {
  expect problems_in(header + "A\nB,2025-01-01,intake,cat,,Miso,Lee,Kim\n") == [
    "2: this row has 1 cell, but the header has 7",
    "3: this row has 8 cells, but the header has 7",
  ]
}

test "a species in capitals is the same, even if that changes its letters" {
  rows = "A,2025-01-01,intake,Weißbauchigel,,,\nB,2025-01-01,intake,WEISSBAUCHIGEL,,,\n"
    + "B,2025-01-02,move,weißbauchigel,,,\nC,2025-01-01,intake,ΣΚΎΛΟΣ,,,"
  expect parse(header + rows).map(animal => animal.species)
    == ["weißbauchigel", "weißbauchigel", "σκύλος"]
}

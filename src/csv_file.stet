// Turns a file's bytes into a header and rows of cells, with whichever separator suits the header.
import csv
import unicode
import ./problems { BadRecords, Problem }

const required_columns: [Str] = ["animal", "date", "event", "species"]
const optional_columns: [Str] = ["born", "name", "home"]
const separators: [csv.Separator] = [',', ';', '\t', '|']

pub fn decode(file: [u8]) -> Str {
  file.utf8() else {
    lines_before = file.split('\n').list().find_where(line => line.utf8() is none)
      else panic("a line break is never inside a character")
    message = "this isn't UTF-8 text, so save the file as \"CSV UTF-8\""
    fail BadRecords { problems: [Problem { line: lines_before + 1, message }] }
  }
}

// The rows below the header don't matter, even if they aren't CSV or UTF-8.
pub fn begins_with_header(file: [u8]) -> Bool {
  text = file.utf8_lossy()
  opened = CsvFile.open(text) catch csv.ParseError(_) { return false }
  opened.header_faults().is_empty()
}

// `names` is the header, in lower case. It's empty if every row is blank.
pub type CsvFile { pub readonly names: List<Text>, reader: csv.Reader }

// Reads as far as the end of the header, which alone decides the separator. `csv.guess_separator`
// looks at the rows too, so notes can mislead it.
pub fn CsvFile.open(text: Str) -> CsvFile {
  attempts = separators.map(separator => Attempt(text, separator))
  best = attempts.max_by(attempt => attempt.fit()) else panic("there are separators")
  if best.error is some(error) { fail error }
  best.file
}

pub fn CsvFile.header_faults(self) -> List<Text> {
  missing = required_columns.filter(column => not @has_column(column))
  doubled =
    (required_columns + optional_columns).filter(column => @names.count(name => name == column) > 1)
  missing.map(column => "the header has no \"{column}\" column")
    + doubled.map(column => "the header has more than one \"{column}\" column")
}

fn CsvFile.has_column(self, column: Str) -> Bool { @names.any(name => name == column) }

// Moves to the next row that isn't blank, if there is one.
pub fn CsvFile.next_row(edit self) -> Bool {
  while @reader.next() {
    if not @reader.row.all(it => it.is_blank()) { return true }
  }

  false
}

pub fn CsvFile.line(self) -> Size { @reader.line }

pub fn CsvFile.cells(self) -> [Text] { @reader.row }

// What came of reading the header with one separator.
data Attempt { file: CsvFile, error: csv.ParseError? = none }

fn Attempt.new(text: Str, separator: csv.Separator) -> Attempt {
  // A `named_reader` would refuse extra columns that share a name, and blank rows of other widths.
  var file = CsvFile { names: [], reader: csv.reader(text, separator) }
  has_header = file.next_row() catch csv.ParseError(error) { return Attempt { file, error } }
  if has_header {
    file.names = file.cells().map(name => unicode.lower(unicode.trim(name)))
  }

  Attempt { file }
}

// The best separator has the largest Fit, and an earlier field outranks a later one. The last three
// are there so that the right fault is reported when no separator finds a required column.
data Fit {
  required_columns: Size,
  header_line: Size,          // The right separator gets past the most blank rows.
  columns: Size,              // This is 0 if the header couldn't be read.
  has_bad_line_ending: Bool,  // The wrong separator makes quotes look misplaced, but not this.
}

Fit is Ordered

fn Attempt.fit(self) -> Fit {
  Fit {
    required_columns: required_columns.count(column => @file.has_column(column)),
    header_line: @file.line(),
    columns: @file.names.size,
    has_bad_line_ending: @error?.kind == :bare_cr,
  }
}

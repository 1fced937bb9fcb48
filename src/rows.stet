// Reads the cells of one row, which is one thing that happened to an animal.
import time { Date }
import unicode
import ./problems { Problem }

pub table Kind | word: Str {
  intake       | "intake"
  move         | "move"
  adoption     | "adoption"
  returning    | "return"
  transfer     | "transfer"
  death        | "death"
  placement    | "placement"
}

// `home` is empty if the row names none.
pub data Event { line: Int, date: Date, kind: Kind, home: Text = "" }

// A date before `earliest` is taken for a slip in the year, or a spreadsheet's placeholder.
table DateColumn | earliest: Date                        | advice: Str {
  date           | Date { year: 1980, month: 1, day: 1 } | ""
  born           | Date { year: 1910, month: 1, day: 1 } | " (leave the cell empty if the birth date is unknown)"
}

// `names` is the header, in lower case.
pub data Row { line: Int, names: [Text], cells: [Text] }

// Returns the animal's id and what happened to it, or fails with the first fault. This checks the
// row's width, so call it before reading any other cell.
pub fn Row.id_and_event(self) -> (Str, Event) {
  if @cells.size != @names.size {
    message =
      "this row has {@cells.size.with_noun("cell", "cells")}, but the header has {@names.size}"
    fail Problem { line: @line, message }
  }

  id = @cell("animal")
  if id.is_empty() {
    fail Problem { line: @line, message: "the animal's id is missing" }
  }

  event = Event { line: @line, date: @date_under(:date), kind: @kind(), home: @cell("home") }

  if event.kind == :placement and event.home.is_empty() {
    fail Problem { line: @line, message: "a placement needs a home" }
  }

  (id, event)
}

pub fn Row.born(self) -> Date? {
  if @cell("born").is_empty() { none } else { @date_under(:born) }
}

// An optional column that the file leaves out reads as empty.
pub fn Row.cell(self, column: Str) -> Str {
  at = @names.find_where(name => name == column) else return ""
  unicode.trim(@cells[at])
}

fn Row.date_under(self, column: DateColumn) -> Date {
  written = @cell(column.name)
  fault: Text = match Date.parse(written) {
    some(date) if date >= column.earliest => return date
    some(_) => "is before {column.earliest}, the earliest allowed{column.advice}"
    none => "isn't a date such as 2025-03-31"
  }

  fail Problem { line: @line, message: "\"{written}\" under \"{column.name}\" {fault}" }
}

fn Row.kind(self) -> Kind {
  written = @cell("event")
  Kind.all.first_where(kind => kind.word.equals_no_case_ascii(written)) else fail Problem {
    line: @line,
    message: "the event \"{written}\" isn't one of {Kind.all.map(kind => kind.word).join(", ")}",
  }
}

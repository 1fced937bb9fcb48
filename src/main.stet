// The command. It reads the records, and writes what the other modules make of them.
import cli
import io
import system
import time { Date }
import zone
import ./chart
import ./csv_file
import ./daily
import ./findings { Findings, Question, Refusal }
import ./plot
import ./problems { BadRecords }
import ./records { Animal }
import ./report
import ./shelter

// Estimates how long foster animals wait for adoption, from a CSV file of their records.
data Options {
  file: cli.FileOrDash,
  chart: cli.File?,      // save the chart here, as SVG
  days: plot.LastDay?,   // end the chart's axis on this day, and not after the longest stay
  daily: cli.File?,      // save each day's counts and shares here, as CSV
  as_of: Date?,          // count up to this date, and not the latest one in the records
  long_term: Size = 90,  // list the animals that have waited this long
  from: Date?,           // leave out the stays that began before this date
  split: Date?,          // compare the stays that began before this date with those since
}

Options is cli.Cli {
  file as "RECORDS",
  chart as "--chart FILE",
  days as "--days DAYS",
  daily as "--daily FILE",
  as_of as "--as-of DATE",
  long_term as "--long-term DAYS",
  from as "--from DATE",
  split as "--split DATE"
}

const exit_bad_records: u8 = 1
const exit_cannot_run: u8 = 2

data NoStays {}

fn today() -> Date { zone.local(system.time_zone()).to_local(Clock.now()).date }

fn choose_date(asked: Date?, animals: [Animal]) -> Date {
  date = asked else return shelter.latest_date(animals, today()) else fail NoStays {}
  if date > today() { fail cli.invalid("how-long", "--as-of is in the future") }
  date
}

table explain(refusal: Refusal) -> LogLine {
  :nothing_kept   => "--from leaves out every stay"
  :empty(:before) => "--split leaves no stay before its date"
  :empty(:since)  => "--split leaves no stay since its date"
}

fn warn_of_later_records(animals: [Animal], as_of: Date) {
  lines = shelter.lines_after(animals, as_of)
  first = lines.first() else return
  complain(
    "left out {lines.size.with_noun("row", "rows")} dated after {as_of}, first on line {first}"
  )
}

// Any file of records counts, since those on standard input may have been filtered from it. A pipe
// isn't read, as that could wait forever, or take another program's input.
fn holds_records(path: Path) -> Bool {
  found = io.stat(path) else return false
  found.kind == :file and csv_file.begins_with_header(io.read(path))
}

// Only `is_within` can compare files that don't exist yet, but it fails for a pipe.
fn is_same_place(one: Path, other: Path) -> Bool {
  if io.exists(one) or io.exists(other) { return io.is_same_file(one, other) }
  io.is_within(one, other) and io.is_within(other, one)
}

fn has_clash(options: Options) -> Bool {
  var in_use: List<Path?> = [options.file.path()]
  for output in [options.chart, options.daily] {
    path = output?.path() else continue
    if holds_records(path) { return true }
    if in_use.any(other => other is some(used) and is_same_place(used, path)) { return true }
    in_use.push(path)
  }

  false
}

// Each save checks every output. So a clash is refused before the first one, or, if it only shows
// once that file exists, as with a link to it, before the second.
fn save(file: cli.File, contents: Str, options: Options) {
  if has_clash(options) {
    fail cli.invalid("how-long", "the records, --chart and --daily each need their own file")
  }

  io.save_or_print(file.path(), add => add(contents))
}

// These are the names that `io.save_or_print` takes to mean standard output.
fn is_printed(output: cli.File?) -> Bool {
  output is some(file) and file.text() is "/dev/stdout" | "/dev/fd/1"
}

fn run(options: Options) {
  input = io.reader_or_stdin(options.file.path()).read_all()
  animals = records.parse(csv_file.decode(input))
  as_of = choose_date(options.as_of, animals)
  warn_of_later_records(animals, as_of)
  guests = shelter.guests(animals, as_of)
  if guests.is_empty() { fail NoStays {} }

  question = Question {
    as_of,
    long_term: options.long_term,
    from: options.from,
    split: options.split,
  }

  found = Findings(guests, question)
  if found.refusal() is some(refusal) { fail cli.invalid("how-long", explain(refusal)) }

  if options.chart is some(file) { save(file, chart.draw(found, options.days), options) }

  if options.daily is some(file) { save(file, daily.sheet(found), options) }

  summary = report.text(found)
  if is_printed(options.chart) or is_printed(options.daily) {
    io.print_error(summary.trim_suffix("\n"))
  } else {
    io.write_stdout(summary)
  }
}

fn complain(message: Str) { Log.line("how-long: {system.unquoted_line(message)}") }

fn main() -> u8 {
  options = cli.read<Options>("how-long") catch e { return cli.report(e) }
  run(options) catch failure {
    return match failure {
      BadRecords(bad) => {
        for problem in bad.problems { complain("line {problem.line}: {problem.message}") }
        exit_bad_records
      }
      NoStays(_) => io.report(exit_bad_records, "how-long: no stay in the records has begun yet")
      cli.Error(e) => cli.report(e)
      zone.UnknownZone(e) => io.report(exit_cannot_run, "how-long: {e}")
      io.Error(e) => io.report(exit_cannot_run, "how-long: {e}")
    }
  }

  0
}

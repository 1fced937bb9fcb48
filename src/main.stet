// The command. It reads the records, and writes what the other modules make of them.
import cli
import io
import system
import ./records

// Estimates how long foster animals wait for adoption, from a CSV file of their records.
data Options { file: cli.FileOrDash }

Options is cli.Cli { file as "RECORDS" }

const exit_bad_records: u8 = 1
const exit_cannot_run: u8 = 2

fn run(options: Options) {
  input = io.reader_or_stdin(options.file.path()).read_all()
  animals = records.parse(records.decode(input))
  Console.print(animals.size.with_noun("animal", "animals"))
}

fn complain(message: Str) { Log.line("how-long: {system.unquoted_line(message)}") }

fn main() -> u8 {
  options = cli.read<Options>("how-long") catch e { return cli.report(e) }
  run(options) catch failure {
    match failure {
      records.BadRecords(bad) => {
        for problem in bad.problems { complain("line {problem.line}: {problem.message}") }
        return exit_bad_records
      }
      io.Error(e) => {
        complain("{e}")
        return exit_cannot_run
      }
    }
  }

  0
}

// refund [--json] [FILE]
//
// Reads a case as JSON, and prints what its appeal is worth.
must only panic explicitly

import cli
import io
import json
import ./cases { Case }
import ./reports
import ./statements

// Follows a property valuation appeal through the later years, and prints the tax refund.
data Options {
  as_json: Bool,          // print the report as JSON
  file: cli.FileOrDash?,  // the case, as JSON (standard input if there's none)
}

Options is cli.Cli { as_json as "--json", file as "FILE" }

const refused: u8 = 1
const unreadable: u8 = 2
const output_lost: u8 = 3

// A misspelled name is refused, since a skipped "sale" or "exemption" would change the refund.
fn answer(input: [u8], as_json: Bool) -> Text {
  report = reports.rebuild(json.decode_strict<Case>(input))
  if as_json { json.pretty(json.encode(report)) + "\n" } else { statements.statement(report) }
}

fn main() -> u8 {
  // If cli printed the help itself, losing it would end the program with 101.
  options = cli.read<Options>("refund", prints_help: false) catch e {
    if e.reason is :help { return print_output(e.help.map(line => "{line}\n").join("")) }
    return cli.report(e)
  }

  input = io.reader_or_stdin(options.file?.path()).read_all() catch e {
    return io.report(unreadable, "refund: {e}")
  }

  output = answer(input, options.as_json) catch e { return io.report(refused, "refund: {e}") }
  print_output(output)
}

// Returns the exit code.
fn print_output(output: Str) -> u8 {
  io.write_stdout(output) catch e {
    return io.report(output_lost, "refund: output was lost: {e}")
  }

  0
}

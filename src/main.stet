// refund [FILE]
//
// Reads a case as JSON, and prints what its appeal is worth.
must only panic explicitly

import cli
import io
import json
import ./cases { Case }
import ./reports

// Follows a property valuation appeal through the later years, and prints the tax refund.
data Options {
  file: cli.FileOrDash?,  // the case, as JSON (standard input if there's none)
}

Options is cli.Cli { file as "FILE" }

const refused: u8 = 1
const unreadable: u8 = 2
const output_lost: u8 = 3

// A misspelled name is refused, since a skipped "sale" or "exemption" would change the refund.
fn answer(input: [u8]) -> Text {
  report = reports.rebuild(json.decode_strict<Case>(input))
  json.pretty(json.encode(report)) + "\n"
}

fn main() -> u8 {
  options = cli.read<Options>("refund") catch e { return cli.report(e) }
  input = io.reader_or_stdin(options.file?.path()).read_all() catch e {
    return io.report(unreadable, "refund: {e}")
  }

  output = answer(input) catch e { return io.report(refused, "refund: {e}") }
  io.write_stdout(output) catch e {
    return io.report(output_lost, "refund: output was lost: {e}")
  }

  0
}

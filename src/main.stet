// more-labels [--summary] [FILE]
//
// Reads a map as JSON, from the named file or standard input, and prints where its labels go.
import cli
import io
import json
import system
import ./report { Report }
import ./store_map { StoreMap }
import ./summary

// Fits more place names on a map than the old module does, and compares the two.
data Options {
  file: cli.File?,  // the map, as JSON, or else standard input is read
  summary: Bool,    // print the comparison and the omissions as text, in place of the JSON
}

Options is cli.Cli { file as "FILE" }

fn read_map(file: cli.File?) -> StoreMap {
  // It's strict, since a misspelled "priority" would silently get the default.
  json.decode_strict<StoreMap>(io.reader_or_stdin(file?.path()).read_all())
}

// Prints the message on standard error, with any control characters escaped, and returns the code.
fn report_error(exit_code: u8, message: Str) -> u8 {
  io.report(exit_code, "more-labels: {system.unquoted_line(message)}")
}

// Prints on standard output, and returns the exit code.
fn print_output(output: Str) -> u8 {
  claim if result == 0 { io.with_stdout returned _ }

  io.with_stdout(print => print(output)) catch e {
    return report_error(3, "the output is incomplete: {e}")
  }

  0
}

fn main() -> u8 {
  // Apart from --help, it only exits with 0 once it has made a report and written its output.
  claim if result == 0 {
    read_map never called or (Report.of returned _ and io.with_stdout returned _)
  }

  // The report is of the map that was read.
  claim before Report.of(labeled) {
    any read_map(_) returned given { given == labeled }
  }

  options = cli.read<Options>("more-labels", prints_help: false) catch e {
    if e.reason is not :help { return cli.report(e) }
    return print_output(e.help.map(line => "{line}\n").join(""))
  }

  map = read_map(options.file) catch e { return report_error(2, "{e}") }
  report = Report.of(map) catch e { return report_error(1, "{e}") }
  print_output(if options.summary { summary.summarize(report) } else { json.encode(report) + "\n" })
}

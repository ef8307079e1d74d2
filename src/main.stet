// The command line: it reads one input, converts it, and prints the result or what stopped it.
import cli
import io
import ./pseudocode
import ./reading
import ./source { Problem, Spot, Warning }

// Converts structograms (Nassi-Shneiderman charts) in text to indented pseudocode, and back.
type Command =
  | read(ReadOptions)  // write a chart as pseudocode

data ReadOptions {
  file: cli.FileOrDash?,  // the chart; without it, standard input
}

Command is cli.Cli
ReadOptions is cli.Cli { file as "FILE" }

fn main() -> u8 {
  command = cli.read<Command>("structogram") catch e { return cli.report(e) }
  match command {
    :read(options) => run(
      options.file,
      (lines, edit warnings) => pseudocode.write(reading.read(lines, edit warnings)),
    )
  }
}

fn run(file: cli.FileOrDash?, convert: fn([Text], edit List<Warning>) -> Text fails Problem) -> u8 {
  input = io.reader_or_stdin(file?.path()).read_all() catch e {
    return io.report(2, "structogram: {e}")
  }

  name = if file is some(named) and named.text() != "-" { named.text() } else { "<stdin>" }
  lines = source.lines(input) catch problem { return report(name, problem, []) }
  var warnings = List<Warning>()
  output = convert(lines, edit warnings) catch problem { return report(name, problem, lines) }

  warnings.sort_by(warning => (warning.spot.row, warning.spot.column))
  for warning in warnings {
    print_at(name, warning.spot, "warning: {warning.concern.message}")
  }

  io.with_stdout(add => add(output)) catch e {
    return io.report(3, "structogram: the output is incomplete: {e}")
  }

  0
}

// Prints the problem, with a caret under its spot if its line is among those that are safe to show.
fn report(name: Str, problem: Problem, lines: [Text]) -> u8 {
  print_at(name, problem.spot, "error: {problem.fault.message}")
  if lines.get(problem.spot.row) is some(line) and not line.is_empty() {
    io.print_error("  {line}\n  {" ".repeat(problem.spot.column)}^")
  }

  1
}

fn print_at(name: Str, spot: Spot, message: Str) {
  io.print_error("{name}:{spot.row + 1}:{spot.column + 1}: {message}")
}

// The command line: it reads one input, converts it, and prints the result or what stopped it.
import cli
import io
import ./drawing { TooNarrow }
import ./exits
import ./procedure { Procedure }
import ./pseudocode
import ./reading
import ./source { Problem, Spot, Warning }

// Converts structograms (Nassi-Shneiderman charts) in text to indented pseudocode, and back.
type Command =
  | read(ReadOptions)  // write a chart as pseudocode
  | draw(DrawOptions)  // draw pseudocode as a chart

data ReadOptions {
  file: cli.FileOrDash?,  // the chart; without it, standard input
}

data DrawOptions {
  file: cli.FileOrDash?,  // the pseudocode; without it, standard input
  width: Width = 80,      // the most columns that the chart may take
}

type Width = Int where it > 0, "has to be above 0"

Command is cli.Cli
ReadOptions is cli.Cli { file as "FILE" }
DrawOptions is cli.Cli { file as "FILE", width as "-w --width" }

fn main() -> u8 {
  // Neither command succeeds without converting its input.
  claim if result == 0 {
    after cli.read<Command>(_, _, _, _, _) returned command {
      if command is :read(_) { pseudocode.write returned _ } else { drawing.draw returned _ }
    }
  }

  // What's printed is the pseudocode of the procedures that were found, and nothing else.
  claim before pseudocode.write(procedures) {
    last reading.read returned found and found == procedures
  }

  claim if result == 0 {
    every pseudocode.write(_) returned code { io.printed() == code.bytes }
  }

  // A chart that's refused gives no pseudocode at all.
  claim if reading.read failed _ { result == 1 and io.printed() == "".bytes }

  // Pseudocode that's refused gives no chart at all.
  claim if pseudocode.read failed _ { result == 1 and io.printed() == "".bytes }

  // A chart is drawn from the procedures that were found, for the width that was asked.
  claim before drawing.draw(procedures, width) {
    (last pseudocode.read returned found and found == procedures)
      and any cli.read<Command>(_, _, _, _, _) returned command {
        command is :draw(options) and options.width == width
      }
  }

  claim if result == 0 {
    every drawing.draw(_, _) returned chart { io.printed() == chart_text(chart) }
  }

  command = cli.read<Command>("structogram") catch e { return cli.report(e) }
  match command {
    :read(options) => run(options.file, to_pseudocode)
    :draw(options) =>
      run(options.file, (input, edit warnings) => to_chart(input, options.width, edit warnings))
  }
}

fn to_pseudocode(chart: [u8], edit warnings: List<Warning>) -> Text {
  procedures = reading.read(source.lines(chart), edit warnings)
  warnings += stranded_warnings(procedures)
  pseudocode.write(procedures)
}

fn to_chart(code: [u8], width: Width, edit warnings: List<Warning>) -> Text {
  procedures = pseudocode.read(code)
  warnings += stranded_warnings(procedures)
  chart_text(drawing.draw(procedures, width))
}

fn chart_text(lines: [Text]) -> Text { lines.join("\n") + "\n" }

fn stranded_warnings(procedures: [Procedure]) -> List<Warning> {
  claim result.map(warning => warning.spot)
    == procedures.flat_map(each => exits.stranded_among(each.body, :in_no_loop, each.body.size))
  claim every warning in result { warning.concern == :stranded }

  spots = procedures.flat_map(each => exits.stranded(each.body, :in_no_loop))
  spots.map(spot => Warning { spot, concern: :stranded })
}

fn run(
  file: cli.FileOrDash?,
  convert: fn([u8], edit List<Warning>) -> Text fails Problem | TooNarrow,
) -> u8 {
  input = io.reader_or_stdin(file?.path()).read_all() catch e {
    return io.report(2, "structogram: {e}")
  }

  name = if file is some(named) and named.text() != "-" { named.text() } else { "<stdin>" }
  var warnings = List<Warning>()
  output = convert(input, edit warnings) catch e {
    return match e {
      Problem(problem) => report(name, problem, input)
      TooNarrow(narrow) =>
        io.report(1, "structogram: this needs a width of at least {narrow.least_width}")
    }
  }

  warnings.sort_by(warning => (warning.spot.row, warning.spot.column))
  for warning in warnings {
    print_at(name, warning.spot, "warning: {warning.concern.message}")
  }

  io.with_stdout(add => add(output)) catch e {
    return io.report(3, "structogram: the output is incomplete: {e}")
  }

  0
}

// Prints the problem, with a caret under its spot if the input is safe to show.
fn report(name: Str, problem: Problem, input: [u8]) -> u8 {
  print_at(name, problem.spot, "error: {problem.fault.message}")
  lines = source.lines(input) catch _ { return 1 }
  if lines.get(problem.spot.row) is some(line) and not line.is_empty() {
    io.print_error("  {line}\n  {" ".repeat(problem.spot.column)}^")
  }

  1
}

fn print_at(name: Str, spot: Spot, message: Str) {
  io.print_error("{name}:{spot.row + 1}:{spot.column + 1}: {message}")
}

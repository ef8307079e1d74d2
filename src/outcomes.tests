// Describes how a conversion ended, as text that a test can compare.
import ./pseudocode
import ./reading
import ./source { Problem, Spot, Warning }

// Returns a chart's pseudocode and then its warnings, or what stopped the conversion.
pub fn converted(chart: Str) -> Text {
  var warnings = List<Warning>()
  procedures = reading.read(source.lines(chart), edit warnings) catch e { return refusal(e) }
  notes = warnings.map(warning => located(warning.concern.name, warning.spot))
  (pseudocode.write(procedures) + notes.join("\n")).trim_end()
}

pub fn refusal(problem: Problem) -> Text { located(problem.fault.name, problem.spot) }

// Rows and columns count from 1 here, as they do in the program's messages.
pub fn located(name: Str, spot: Spot) -> Text { "{name} at {spot.row + 1}:{spot.column + 1}" }

pub const stranded_mark = "# stranded after an exit: the rest of this block never runs"

// Returns what a command prints for the stranded steps of its standard input, at spots like "4:2".
pub fn stranded_at(spots: [Str]) -> Text {
  warning = "warning: this is stranded after an exit, and can never run"
  spots.map(spot => "<stdin>:{spot}: {warning}\n").join("")
}

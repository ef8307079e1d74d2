// Tests the rule that a row which ends in ';' ends its step, and splits no other label.
import ./outcomes { converted }
import ./reading
import ./source { Warning }

fn box_of(rows: Str) -> Text {
  inside = rows.split('\n').map(row => "| {row.pad_end(10)} |\n").join("")
  converted("+------------+\n{inside}+------------+")
}

test box_of {
  "a;\nb\nc;\nd;"    => "a;\nb c;\nd;"
  "a; b\nc"          => "a; b c"
  "a\n;\n;\nb;;\nc"  => "a ;\n;\nb;;\nc"
  "re-\nrun;\ni--;"  => "re-run;\ni--;"
  "a;~\nb"           => "a;b"
  "`a;'\nb;\nc"      => "a; b;\nc"
  "`a | b'~\n;\nc"   => "a | b;\nc"
  "a;\n`'"           => "a;"
  "a;\npass"         => "a;\nstep: pass"
  "else;\n# a;\nend" => "step: else;\nstep: # a;\nstep: end"
  "\na;\nb;\n"       => "a;\nb;"
  "a;\n\nb;"         => "blank_row at 3:2"
  "a;\n;;;;\nb;"     => "unknown_line at 3:2"
}

test "a semicolon doesn't split a chart's name" {
  expect converted("Pay;\nthen ship\n+---+\n| a |\n+---+") == "procedure Pay; then ship\n  a"
}

fn rows_of_steps(rows: Str) -> List<Int> {
  var warnings = List<Warning>()
  reading.read(source.lines("+----+\n{rows}\n+----+"), edit warnings)[0].body
    .map(step => step.spot.row + 1)
}

test "a step that shares its box is at its own first row, and a lone one at its box's" {
  expect rows_of_steps("| a  |\n| b; |\n| c  |\n| d  |") == [2, 4]
  expect rows_of_steps("|    |\n| a; |\n| b  |\n|    |") == [3, 4]
  expect rows_of_steps("|  |\n| a;|\n| longer; |\n| b  |") == [3, 4, 5]
  expect rows_of_steps("|    |\n| a; |") == [2]
}

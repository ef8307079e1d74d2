// Tests the rule that a row which ends in ';' ends its step, and splits no other label.
import server/scenarios { CommandResult, run_command }
import ./main { with_tool }
import ./outcomes { converted, stranded_at, stranded_mark }
import ./reading
import ./source { Warning }

fn box_of(rows: Str) -> Text {
  inside = rows.split('\n').map(row => "| {row.pad_end(10)} |\n").join("")
  converted("+------------+\n{inside}+------------+")
}

test box_of {
  "a;\nb\nc;\nd;"    => "a;\nb c;\nd;"
  "a; b\nc"          => "a; b c"
  "a\n;\n;\nb;;\nc"  => "a ;\n;\nb;;\nc"
  "re-\nrun;\ni--;"  => "re-run;\ni--;"
  "a;~\nb"           => "a;b"
  "`a;'\nb;\nc"      => "a; b;\nc"
  "`a | b'~\n;\nc"   => "a | b;\nc"
  "a;\n`'"           => "a;"
  "a;\npass"         => "a;\nstep: pass"
  "else;\n# a;\nend" => "step: else;\nstep: # a;\nstep: end"
  "\na;\nb;\n"       => "a;\nb;"
  "a;\n\nb;"         => "blank_row at 3:2"
  "a;\n;;;;\nb;"     => "unknown_line at 3:2"
}

test "a semicolon doesn't split a chart's name" {
  expect converted("Pay;\nthen ship\n+---+\n| a |\n+---+") == "procedure Pay; then ship\n  a"
}

fn rows_of_steps(rows: Str) -> List<Int> {
  var warnings = List<Warning>()
  reading.read(source.lines("+----+\n{rows}\n+----+"), edit warnings)[0].body
    .map(step => step.spot.row + 1)
}

test "a step that shares its box is at its own first row, and a lone one at its box's" {
  expect rows_of_steps("| a  |\n| b; |\n| c  |\n| d  |") == [2, 4]
  expect rows_of_steps("|    |\n| a; |\n| b  |\n|    |") == [3, 4]
  expect rows_of_steps("|  |\n| a;|\n| longer; |\n| b  |") == [3, 4, 5]
  expect rows_of_steps("|    |\n| a; |") == [2]
}

test "a row that ends in a semicolon ends its step" with scenarios {
  boxes = """
    +------------------+
    | i := 0;          |
    | sum := price +   |
    | postage;         |
    | print sum        |
    +------------------+
    | a := 1; b := 2   |
    | + c;             |
    | if in doubt, ask |
    +------------------+

    """
  code = """
    i := 0;
    sum := price + postage;
    print sum
    a := 1; b := 2 + c;
    step: if in doubt, ask

    """
  with_tool(() => {
    expect run_command("read", input: boxes) == CommandResult { stdout: code }
  })
}

test "an exit strands the rest of its box" with scenarios {
  boxes = """
    +-----------------+
    | close the file; |
    | return total;   |
    | print the       |
    | total;          |
    +-----------------+

    """
  code = """
    close the file;
    return total;
    {stranded_mark}
    print the total;

    """
  stderr = stranded_at(["4:2"])
  with_tool(() => {
    expect run_command("read", input: boxes) == CommandResult { stdout: code, stderr }
  })
}

test "a semicolon splits the steps in a branch, but no condition or loop's test" with scenarios {
  boxes = """
    +------------------------------+
    | for i := 0; i < n;           |
    | i := i + 1                   |
    |   +--------------------------+
    |   |\\     x := next();       /|
    |   | \\       x > 0          / |
    |   | no \\               / yes |
    |   +------------+-------------+
    |   | log x;     | add x;      |
    |   | break;     | count it;   |
    |   | log again; |             |
    +---+------------+-------------+
    | print sum;                   |
    +------------------------------+

    """
  code = """
    for i := 0; i < n; i := i + 1
      if x := next(); x > 0
        add x;
        count it;
      else
        log x;
        break;
        {stranded_mark}
        log again;
    print sum;

    """
  stderr = stranded_at(["11:6"])
  with_tool(() => {
    expect run_command("read", input: boxes) == CommandResult { stdout: code, stderr }
  })
}

test "a semicolon splits no subject or label of a case" with scenarios {
  boxes = """
    +-------------------------------+
    |\\         read a key;         /|
    | \\          the key          / |
    | q;             | otherwise    |
    | x              |              |
    +----------------+---+----------+
    | save;          |   | beep;    |
    | return;        |   | wait;    |
    |                |   +----------+
    |                | until poll;  |
    |                | key is up    |
    +----------------+--------------+

    """
  code = """
    case read a key; the key
      when q; x
        save;
        return;
      otherwise
        repeat
          beep;
          wait;
        until poll; key is up

    """
  with_tool(() => {
    expect run_command("read", input: boxes) == CommandResult { stdout: code }
  })
}

test "steps that end in semicolons are drawn in boxes of their own" with scenarios {
  drawn = "+-----------+\n| i := 0;   |\n+-----------+\n| sum := 0; |\n+-----------+\n"
  with_tool(() => {
    expect run_command("draw", input: "i := 0;\nsum := 0;\n") == CommandResult { stdout: drawn }
  })
}

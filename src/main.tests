// Tests the command line: its input, its messages and its exit codes. The tests of each rule are
// beside that rule's code.
import server/scenarios { CommandResult, run_command }

const chart = "+-----+\n| pay |\n+-----+\n"

// Runs a scene in which `run_command` runs the real main. The tests of other modules use it too.
pub fn with_tool(scene: fn()) {
  scenarios.run(main, autostart: false, files: [("in", chart)], scene)
}

test "a chart is read from a file or from standard input" with scenarios {
  with_tool(() => {
    expect run_command("read in") == CommandResult { stdout: "pay\n" }
    expect run_command("read", input: chart) == CommandResult { stdout: "pay\n" }
    expect run_command("read -", input: chart) == CommandResult { stdout: "pay\n" }
  })
}

test "a broken border is shown, and no pseudocode is written" with scenarios {
  stderr = """
    <stdin>:5:3: error: a line is broken here, so it's uncertain where one box ends and the next begins
      +-  |
        ^

    """
  with_tool(() => {
    expect run_command("read", input: "+---+\n| a |\n+---+\n| b |\n+-  |\n| c |\n+---+\n")
      == CommandResult { exit_code: 1, stderr }
  })
}

test "a control character never reaches the terminal" with scenarios {
  with_tool(() => {
    expect run_command("read", input: "a\u{1b}[31m") == CommandResult {
      exit_code: 1,
      stderr: "<stdin>:1:2: error: this line has a control character\n",
    }
  })
}

test "a missing file or a wrong command exits with 2" with scenarios {
  with_tool(() => {
    expect run_command("read missing.txt") == CommandResult {
      exit_code: 2,
      stderr: "structogram: \"missing.txt\": no such file or folder\n",
    }

    expect run_command("paint").exit_code == 2
    expect run_command("--help").stdout.contains("usage")
  })
}

test "pseudocode is drawn within the width, or the width that it needs is given" with scenarios {
  with_tool(() => {
    expect run_command("draw --width 9", input: "pay now")
      == CommandResult { stdout: "+-------+\n| pay   |\n| now   |\n+-------+\n" }
    expect run_command("draw -w 17", input: "if a\n  b")
      == CommandResult { exit_code: 1, stderr: "structogram: this needs a width of at least 18\n" }
    expect run_command("draw -w 0", input: "pay").exit_code == 2
  })
}

test "gaps and a ragged edge are reported in order, and the pseudocode is written" with scenarios {
  boxes = """
    +------ -------+
    | weigh it     |
    +--------------+
    | print a long label |
    +--------------+
    | post it
    +--------------+

    """
  stderr = """
    <stdin>:1:8: warning: a border has a gap here, but it's clear what each box holds
    <stdin>:4:22: warning: this wall is out of line with the chart's edge, but it's clear what its box holds
    <stdin>:6:16: warning: a border has a gap here, but it's clear what each box holds

    """
  with_tool(() => {
    expect run_command("read", input: boxes)
      == CommandResult { stdout: "weigh it\nprint a long label\npost it\n", stderr }
  })
}

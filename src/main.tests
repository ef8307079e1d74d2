// These tests run the real main on a simulated machine.
import server/scenarios { CommandResult, run_command }

const chart = "+-----+\n| pay |\n+-----+\n"

// Runs a scene in which `run_command` runs the real main. The tests of other modules use it too.
pub fn with_tool(scene: fn()) {
  scenarios.run(main, autostart: false, files: [("in", chart)], scene)
}

test "a chart is read from a file or from standard input" with scenarios {
  with_tool(() => {
    expect run_command("read in") == CommandResult { stdout: "pay\n" }
    expect run_command("read", input: chart) == CommandResult { stdout: "pay\n" }
    expect run_command("read -", input: chart) == CommandResult { stdout: "pay\n" }
  })
}

test "a broken border is shown, and no pseudocode is written" with scenarios {
  stderr = """
    <stdin>:5:3: error: a line is broken here, so it's uncertain where one box ends and the next begins
      +-  |
        ^

    """
  with_tool(() => {
    expect run_command("read", input: "+---+\n| a |\n+---+\n| b |\n+-  |\n| c |\n+---+\n")
      == CommandResult { exit_code: 1, stderr }
  })
}

test "a control character never reaches the terminal" with scenarios {
  with_tool(() => {
    expect run_command("read", input: "a\u{1b}[31m") == CommandResult {
      exit_code: 1,
      stderr: "<stdin>:1:2: error: this line has a control character\n",
    }
  })
}

test "a missing file or a wrong command exits with 2" with scenarios {
  with_tool(() => {
    expect run_command("read missing.txt") == CommandResult {
      exit_code: 2,
      stderr: "structogram: \"missing.txt\": no such file or folder\n",
    }

    expect run_command("paint").exit_code == 2
    expect run_command("--help").stdout.contains("usage")
  })
}

test "pseudocode is drawn within the width, or the width that it needs is given" with scenarios {
  with_tool(() => {
    expect run_command("draw --width 9", input: "pay now")
      == CommandResult { stdout: "+-------+\n| pay   |\n| now   |\n+-------+\n" }
    expect run_command("draw -w 17", input: "if a\n  b")
      == CommandResult { exit_code: 1, stderr: "structogram: this needs a width of at least 18\n" }
    expect run_command("draw -w 0", input: "pay").exit_code == 2
  })
}

test "a case is drawn as a case box, and read back" with scenarios {
  code = """
    case payment method
      when card
        take the money
      when invoice
        send a bill
      otherwise
        reject it

    """
  drawn = """
    +------------------------------------------+
    |\\             payment method             /|
    | \\______________________________________/ |
    | card           | invoice     | otherwise |
    +----------------+-------------+-----------+
    | take the money | send a bill | reject it |
    +----------------+-------------+-----------+

    """
  with_tool(() => {
    expect run_command("draw", input: code) == CommandResult { stdout: drawn }
    expect run_command("read", input: drawn) == CommandResult { stdout: code }
  })
}

test "a step is quoted where its rows would be misread, and a long word is split" with scenarios {
  code = "read one; write it;\nrecalculate_shipping\nls | wc\n"
  drawn = """
    +-------------+
    | `read one;' |
    | write it;   |
    +-------------+
    | recalculat~ |
    | e_shipping  |
    +-------------+
    | `ls | wc'   |
    +-------------+

    """
  with_tool(() => {
    expect run_command("draw --width 15", input: code) == CommandResult { stdout: drawn }
  })
}

test "a step that would complete a head is quoted" with scenarios {
  drawn = """
    +----------------+
    |\\   windows?   /|
    | \\_____   ____/ |
    | yes   \\ /   no |
    +--------+-------+
    | \\ a    | `b /' |
    +--------+-------+

    """
  with_tool(() => {
    expect run_command("draw", input: "if windows?\n  \\ a\nelse\n  b /\n")
      == CommandResult { stdout: drawn }
  })
}

test "a case's labels are quoted if they would make it a choice" with scenarios {
  code = "procedure Route\n  case flag\n    when true\n      ship\n    when false\n      wait\n"
  drawn = """
    procedure Route
    +------------------+
    |\\      flag      /|
    | \\______________/ |
    | `true' | `false' |
    +--------+---------+
    | ship   | wait    |
    +--------+---------+

    """
  with_tool(() => {
    scenarios.write_file("flag.pseudo", code)
    expect run_command("draw flag.pseudo") == CommandResult { stdout: drawn }
  })
}

test "gaps and a ragged edge are reported in order, and the pseudocode is written" with scenarios {
  boxes = """
    +------ -------+
    | weigh it     |
    +--------------+
    | print a long label |
    +--------------+
    | post it
    +--------------+

    """
  stderr = """
    <stdin>:1:8: warning: a border has a gap here, but it's clear what each box holds
    <stdin>:4:22: warning: this wall is out of line with the chart's edge, but it's clear what its box holds
    <stdin>:6:16: warning: a border has a gap here, but it's clear what each box holds

    """
  with_tool(() => {
    expect run_command("read", input: boxes)
      == CommandResult { stdout: "weigh it\nprint a long label\npost it\n", stderr }
  })
}

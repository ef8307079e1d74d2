// Tests charts that are cut off at their left or right edge. damage.tests cuts generated ones.
import server/scenarios { run_command }
import ./main { with_tool }
import ./outcomes { converted }

test "a chart whose edge is torn off doesn't lose the end of a label" {
  expect converted("-----+\n|| a |\n-----+") == "edge_cut_off at 2:1"
  expect converted("+-----\n| a ||\n+-----") == "edge_cut_off at 2:6"
  expect converted("+---\n| a \u{301}\n+---") == "edge_cut_off at 2:4"
}

test "a row with no wall is cut off if any line next to it has no corner" {
  expect converted("+----\n| a\n+---+") == "edge_cut_off at 2:5"
  expect converted("+---+\n| a\n+--") == "edge_cut_off at 2:5"
  expect converted("+---+\n  a |\n ---+") == "edge_cut_off at 2:1"
  expect converted("+---+\n| a |\n-----\n| b\n+---+") == "edge_cut_off at 4:5"
  expect converted("+-------+\n| for a\n|  +-----\n|  | b  |\n+--+----+") == "edge_cut_off at 2:9"

  // The cut has left a label's bar at the end of its row.
  expect converted("+------\n| ls |\n+------") == "edge_cut_off at 2:7"

  // Or signs that look like the stub of a line.
  expect converted("+------\n| 5 +-\n+------") == "edge_cut_off at 2:7"
  expect converted("+------\n| 5 +-\n| 6 +-\n+------") == "edge_cut_off at 2:7"
}

test "a chart that lacks only walls, or only corners, is read" {
  expect converted("+---+\n| a\n+---+") == "a\ngap at 2:5"
  expect converted("|---|\n  a |\n|---|") == "a\ngap at 2:1"
  expect converted("+---+\n|i--\n|a -\n| b\n+---+").starts_with("i-- a - b\ngap")
  expect converted("+----+\n|5 +-\n| 1\n+----+").starts_with("5 +-1\ngap")
  expect converted("+---+\n - a|\n -b |\n+---+").starts_with("- a -b\ngap")

  expect converted("-----\n| a |\n-----\n| b |\n-----") == "a\nb"
  expect converted("-----\n-----\n| a |\n-----") == "a"
  expect converted("+---\n| a |\n+---") == "a\nragged_edge at 2:5"
  expect converted("+-----+\n| a |\n+------") == "a\nragged_edge at 2:5"
}

test "a chart with an edge cut off gives no pseudocode" with scenarios {
  no_right = """
    +-------------------------
    | yes \\          paid?
    +-------------------------
    | pack and ship it
    +-------------------------

    """
  no_left = """
    ---------+
     ship it |
    ---------+

    """
  with_tool(() => {
    for (input, spot) in [(no_right, "2:26"), (no_left, "2:1")] {
      found = run_command("read", input: input)
      expect found.exit_code == 1 and found.stdout == ""
      expect found.stderr.starts_with("<stdin>:{spot}: error: the chart is cut off")
    }
  })
}

// Tests how rows are joined into a label. semicolons.tests has the rule for ';'.
import server/scenarios { CommandResult, run_command }
import ./main { with_tool }

// The check on a chart's width counts columns this way too.
test width {
  ""         => 0
  "a b"      => 3
  "漢字"     => 4
  "e\u{301}" => 1
  "┌─┐"      => 3
  "📦"       => 2
}

test "labels that were wrapped by hand are recovered" {
  expect unwrap(["a non-", "empty list"]) == "a non-empty list"
  expect unwrap(["total -", "tax"]) == "total - tax"
  expect unwrap(["i--", "and go"]) == "i-- and go"
  expect unwrap(["cd ~", "and remove a~"]) == "cd ~ and remove a~"
}

test "a hyphen at the end of a row is kept, and a tilde isn't" with scenarios {
  audit = """
    Procedure: Audit
    +-----------------------+
    |\\   is the list non-  /|
    | \\       empty?      / |
    |  \\_________________/  |
    |           V       yes |
    +-----------+-----------+
    | close it  | recalcu~  |
    |           | late it   |
    +-----------+-----------+

    """
  code = """
    procedure Audit
      if is the list non-empty?
        recalculate it
      else
        close it

    """
  with_tool(() => {
    scenarios.write_file("audit.txt", audit)
    expect run_command("read audit.txt") == CommandResult { stdout: code }
  })
}

test "a row keeps its backticks and apostrophes if each has a partner" with scenarios {
  boxes = """
    +-------------------------------------+
    | UPDATE orders SET                   |
    | `status` = 'paid'                   |
    | WHERE id = 7;                       |
    +-------------------------------------+
    | yes \\    `kind` = 'gift'      / no  |
    +------------------+------------------+
    | `ls | wc'        | `don't | stop'   |
    +------------------+------------------+

    """
  code = """
    UPDATE orders SET `status` = 'paid' WHERE id = 7;
    if `kind` = 'gift'
      ls | wc
    else
      don't | stop

    """
  with_tool(() => {
    expect run_command("read", input: boxes) == CommandResult { stdout: code }
  })
}

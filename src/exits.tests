// Tests exits, and the steps that they strand.
import random
import server/scenarios { CommandResult, run_command }
import ./chance { pick }
import ./main { with_tool }
import ./outcomes { stranded_at, stranded_mark }
import ./procedure { Shape }
import ./pseudocode

fn stranded_lines(code: Str) -> List<Int> {
  stranded(pseudocode.read(code)[0].body, :in_no_loop).map(spot => spot.row + 1)
}

// Which wordings are exits, and which have a condition.

test ending_of {
  "Return total"    => :out_of_procedure
  "exit(1);"        => :out_of_procedure
  "STOP"            => :out_of_procedure
  "exit the loop"   => :out_of_loop
  "break;"          => :out_of_loop
  "continue"        => :next_round
  "stop the motor"  => :next_statement
  "exit := 3"       => :next_statement
  "return_code = 1" => :next_statement
}

test "an exit is taken as it's worded" {
  // These may not be taken, or aren't exits at all.
  expect stranded_lines("repeat\n exit when done\n a\nuntil b\nc") == []
  expect stranded_lines("return if it's empty\na") == []
  expect stranded_lines("exit on error\na") == []
  expect stranded_lines("exit code := 1\na") == []

  // These leave only the loop.
  expect stranded_lines("repeat\n exit when done\n return\nuntil b\nc") == []
  expect stranded_lines("repeat\n exit do\n a\nuntil b\nc") == [3]
  expect stranded_lines("repeat\n exit loop.\n a\nuntil b\nc") == [3]
  expect stranded_lines("repeat\n break out of the loop\n a\nuntil b\nc") == [3]

  // These are always taken.
  expect stranded_lines("Stop.\na") == [2]
  expect stranded_lines("return something else\na") == [2]

  // So is this, but it's worded like one that may not be.
  expect stranded_lines("return a if b else c\nd") == []
}

test "an inch mark doesn't quote the rest of its step" {
  expect stranded_lines("Return the 12\" pipe to the supplier\na") == []
  expect stranded_lines("return the 12\" pipe if it's bent\na") == []
}

test "an exit's condition may have the word else or otherwise" with scenarios {
  boxes = """
    +---+--------------------------------------+
    |   | take an order                        |
    |   +--------------------------------------+
    |   | exit loop if nothing else is waiting |
    |   +--------------------------------------+
    |   | pack it                              |
    |   +--------------------------------------+
    | until closing time                       |
    +------------------------------------------+
    | exit unless told otherwise               |
    +------------------------------------------+
    | return a if b else c                     |
    +------------------------------------------+
    | return something else                    |
    +------------------------------------------+
    | lock up                                  |
    +------------------------------------------+

    """
  code = """
    repeat
      take an order
      exit loop if nothing else is waiting
      pack it
    until closing time
    exit unless told otherwise
    return a if b else c
    return something else
    {stranded_mark}
    lock up

    """
  with_tool(() => {
    expect run_command("read", input: boxes)
      == CommandResult { stdout: code, stderr: stranded_at(["16:2"]) }
    expect run_command("draw", input: code).stderr == stranded_at(["10:1"])
  })
}

// The words that may follow "return", each with several ways to write it.
table Word | spellings: Str {
  to       | "to,TO,To,to:"
  caller   | "caller,Caller,CALLER,(caller)"
  quoted   | `"to","sent to the bank",“sent to the caller”,""`
  other    | "goods,total_to_pay,into,today,up-to-date,caller's,callers,漢"
}

test "a return strands the next step unless it sends something to anyone but the caller" (
  words: List<Word>,
  seed: u64,
) {
  var rng = random.new(seed)
  var step: Text = each("return", "Return", "RETURN:")
  for word in words {
    spellings = word.spellings.split(',').list()
    step.add(" {pick(edit rng, spellings)}")
  }

  end = if words.is_empty() { "." } else { each("", ".", ";", "!", "?", " ?!", "...", "…", "。") }
  is_ordinary = words.has(:to) and words[0] != :to and words.last() != :caller
  expect stranded_lines("{step}{end}\na").is_empty() == is_ordinary
}

test "a step after goods are returned isn't stranded" with scenarios {
  refund = """
    +---------------------------------+
    | Return goods to supplier        |
    +---------------------------------+
    | issue a credit note             |
    +---------------------------------+
    | Return the total to the caller. |
    +---------------------------------+
    | close the case                  |
    +---------------------------------+

    """
  code = """
    Return goods to supplier
    issue a credit note
    Return the total to the caller.
    {stranded_mark}
    close the case

    """
  with_tool(() => {
    expect run_command("read", input: refund)
      == CommandResult { stdout: code, stderr: stranded_at(["8:2"]) }
    expect run_command("draw", input: code)
      == CommandResult { stdout: refund, stderr: stranded_at(["5:1"]) }
  })
}

test "a branch that returns goods goes on after its choice" with scenarios {
  damaged = """
    +--------------------------------------+
    |\\              damaged?              /|
    | no  \\                          / yes |
    +---------------------+----------------+
    | return it TO stock. | return "scrap" |
    +---------------------+----------------+
    | refund the customer                  |
    +--------------------------------------+

    """
  code = "if damaged?\n  return \"scrap\"\nelse\n  return it TO stock.\nrefund the customer\n"
  with_tool(() => {
    expect run_command("read", input: damaged) == CommandResult { stdout: code }
    expect run_command("draw", input: code).stderr == ""
  })
}

test "a return whose 'to' is second, quoted or part of a name is still an exit" with scenarios {
  var charts = List<Text>(), codes = List<Text>()
  for (name, step) in [
    ("A", "return to the menu"),
    ("B", `return "sent to the bank"`),
    ("C", "return total_to_pay"),
  ] {
    line = "+-{"-".repeat(step.size)}-+"
    charts.push("{name}\n{line}\n| {step} |\n{line}\n| {"log it".pad_end(step.size)} |\n{line}\n")
    codes.push("procedure {name}\n  {step}\n  {stranded_mark}\n  log it\n")
  }

  with_tool(() => {
    found = run_command("read", input: charts.join("\n"))
    expect found.exit_code == 0 and found.stdout == codes.join("\n")
    expect found.stderr.count("stranded") == 3
    expect run_command("draw", input: found.stdout).stderr.count("stranded") == 3
  })
}

// How both commands point out stranded steps.

test "a stranded step is pointed out by both commands, and kept" with scenarios {
  drawn = "+-------+\n| exit  |\n+-------+\n| pay   |\n+-------+\n"
  code = "exit\n{stranded_mark}\npay\n"
  with_tool(() => {
    expect run_command("read", input: drawn)
      == CommandResult { stdout: code, stderr: stranded_at(["4:2"]) }
    expect run_command("draw", input: code)
      == CommandResult { stdout: drawn, stderr: stranded_at(["3:1"]) }
  })
}

test "stranded steps are marked and reported in every procedure, at every depth" with scenarios {
  code = """
    if a
      continue
    else
      return
      {stranded_mark}
      b
    c

    procedure d
      while e
        break
        {stranded_mark}
        f
        g
      h

    """
  with_tool(() => {
    drawn = run_command("draw", input: code)
    expect drawn.stderr.lines().map(line => line.cut(' ').0)
      == ["<stdin>:6:3:", "<stdin>:13:5:", "<stdin>:14:5:"]

    again = run_command("read", input: drawn.stdout)
    expect again.stdout == code
    expect again.stderr.count("stranded") == 3
  })
}

test "steps are stranded after a case, and in its branches" with scenarios {
  charts = """
    A
    +-------------------------------+
    | for each order                |
    |   +---------------------------+
    |   |\\         status          /|
    |   | void     | held  | else   |
    |   +----------+-------+--------+
    |   | continue | break | return |
    |   +----------+-------+--------+
    |   | count it                  |
    +---+---------------------------+
    | report                        |
    +-------------------------------+

    B
    +--------------------------+
    |\\         status         /|
    | void   | held   | paid   |
    +--------+--------+--------+
    | stop   | return | return |
    +--------+        |        |
    | log it |        |        |
    +--------+--------+--------+
    | report                   |
    +--------------------------+

    """
  code = """
    procedure A
      for each order
        case status
          when void
            continue
          when held
            break
          otherwise
            return
        {stranded_mark}
        count it
      report

    procedure B
      case status
        when void
          stop
          {stranded_mark}
          log it
        when held
          return
        when paid
          return
      report

    """
  with_tool(() => {
    expect run_command("read", input: charts)
      == CommandResult { stdout: code, stderr: stranded_at(["10:6", "22:2"]) }
  })
}

// Which statements no run can reach.

test stranded_lines {
  "a\nreturn\nb\nwhile c\n d"                       => [3, 4]
  "if a\n return\nb"                                => []
  "if a\n return\nelse\n stop\nb"                   => [5]
  "if a\n continue\nelse\n return\nb"               => []
  "break\na\nwhile b\n leave\n c\nleave\nd"         => [5]
  "while a\n if b\n  continue\n else\n  return\n c" => [6]
  "while a\n return\nb"                             => []
  "repeat\n return\nuntil a\nb"                     => [4]
  "repeat\n break\n a\nuntil b\nc"                  => [3]
  "repeat\n if a\n  continue\n return\nuntil b\nc"  => []
  "repeat\n while a\n  break\n return\nuntil b\nc"  => [6]
}

test "a case strands what follows only if it has an otherwise, and no branch reaches its end" {
  expect stranded_lines("case a\n when b\n  return\n otherwise\n  stop\nc") == [6]
  expect stranded_lines("case a\n when b\n  return\n when default\n  stop\nc") == []
  expect stranded_lines("case a\n when b\n  return\n  c\n otherwise\n  pass\nd") == [4]
}

test "break in a branch leaves the loop around the case, and never just the case" {
  expect stranded_lines("while a\n case b\n  when c\n   break\n  else\n   break\n d\ne") == [7]
  expect stranded_lines("repeat\n case a\n  when b\n   break\n  else\n   stop\nuntil c\nd") == []
  expect stranded_lines("case a\n when b\n  break\n  c\n else\n  break\nd") == []
}

// What a person means by a step, whichever way they word it.
data Meaning { action: Action, is_certain: Bool }

table Action | wordings: Str {
  works      | "work,stop the motor,break the seal,leave a note,exit code := 1,return += 1"
  sends_back | `Return goods to supplier,return "scrap" TO stock,return the 12" pipe to the yard`
  returns    | `return,Return total,return "ask if late",exit(1),STOP,halt,abort`
  goes_back  | `return to the menu,Return it to the caller,return "sent to the bank",exit 1 to DOS`
  breaks     | "break,leave,exit loop,Exit Do,exit for,exit the inner loop,break out of the loop"
  continues  | "continue,continue loop,continue the while loop"
}

fn worded(edit rng: random.Rng, meaning: Meaning) -> Text {
  wordings = meaning.action.wordings.split(',').list()
  condition = pick(edit rng, [" if it's late", " when done", ", unless paid", " IF(x)"])
    + pick(edit rng, ["", "", " or nothing else is left", ", Otherwise go on"])
  end = pick(edit rng, ["", ".", ";", " ;", "!"])
  "{pick(edit rng, wordings)}{if meaning.is_certain { "" } else { condition }}{end}"
}

// Each statement gets a row of its own, which serves as its name. Row 1 has the first meaning.
fn random_block(edit rng: random.Rng, edit meanings: List<Meaning>, depth: Int) -> List<Statement> {
  var block = List<Statement>()
  for _ in 0..rng.below(4) {
    shape: Shape = match if depth == 0 { 0 } else { rng.below(5) } {
      0 => :step
      1 => :test_first(random_block(edit rng, edit meanings, depth - 1))
      2 => :test_last(random_block(edit rng, edit meanings, depth - 1))
      3 => {
        var branches = List<Branch>()
        for label in ["a", "b", "c"][rng.below(2)..] {
          branches.push(Branch { label, body: random_block(edit rng, edit meanings, depth - 1) })
        }

        if rng.chance(0.7) { branches[branches.size - 1].label = none }
        :case(branches)
      }
      else => {
        yes = random_block(edit rng, edit meanings, depth - 1)
        :choice(yes, random_block(edit rng, edit meanings, depth - 1))
      }
    }

    meaning = Meaning { action: pick(edit rng, Action.all), is_certain: rng.chance(0.8) }

    meanings.push(meaning)
    spot = Spot { row: meanings.size, column: 0 }
    block.push(Statement { label: worded(edit rng, meaning), shape, spot })
  }

  block
}

// The model is a flowchart, in which 0 is the end and a loop's test is minus its row. This adds a
// block's arrows, and returns where it starts. Outside every loop, there is nowhere to break or
// continue to.
fn add_arrows(
  edit arrows: List<(Int, Int)>,
  meanings: [Meaning],
  block: [Statement],
  after: Int,
  on_break: Int?,
  on_continue: Int?,
) -> Int {
  var next = after
  for statement in reverse block {
    row = statement.spot.row
    match statement.shape {
      :step => {
        meaning = meanings[row - 1]
        target = match meaning.action {
          :works | :sends_back => next
          :returns | :goes_back => 0
          :breaks => on_break else next
          :continues => on_continue else next
        }

        arrows.push((row, target))
        if not meaning.is_certain { arrows.push((row, next)) }
      }
      :choice(yes, no) => for branch in [yes, no] {
        start = add_arrows(edit arrows, meanings, branch, next, on_break, on_continue)
        arrows.push((row, start))
      }
      :case(branches) => {
        for branch in branches {
          start = add_arrows(edit arrows, meanings, branch.body, next, on_break, on_continue)
          arrows.push((row, start))
        }

        if branches[branches.size - 1].label is not none { arrows.push((row, next)) }
      }
      :test_first(body) | :test_last(body) => {
        start = add_arrows(edit arrows, meanings, body, -row, next, -row)
        arrows.extend([
          (row, if statement.shape is :test_first(_) { -row } else { start }),
          (-row, start),
          (-row, next),
        ])
      }
    }

    next = row
  }

  next
}

fn outermost_unvisited(block: [Statement], visited: Set<Int>) -> List<Int> {
  block.flat_map(statement => match statement.shape {
    _ if not visited.has(statement.spot.row) => List.filled(1, statement.spot.row)
    :step => List<Int>()
    :choice(yes, no) => outermost_unvisited(yes, visited) + outermost_unvisited(no, visited)
    :case(branches) => branches.flat_map(branch => outermost_unvisited(branch.body, visited))
    :test_first(body) | :test_last(body) => outermost_unvisited(body, visited)
  })
}

test "the stranded statements are those that no path through a flowchart visits" (seed: u64) {
  var rng = random.new(seed), meanings = List<Meaning>(), arrows = List<(Int, Int)>()
  block = random_block(edit rng, edit meanings, 4)
  var waiting: List<Int> = [add_arrows(edit arrows, meanings, block, 0, none, none)]
  var visited = Set<Int>()
  while waiting.pop() is some(row) {
    visited.add(row)
    for (from, to) in arrows {
      if from == row and not visited.has(to) { waiting.push(to) }
    }
  }

  expect stranded(block, :in_no_loop).map(spot => spot.row) == outermost_unvisited(block, visited)
}

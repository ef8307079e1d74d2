// Finds the statements that are stranded after an exit. Conditions aren't evaluated, so each choice
// and each loop's test may go either way, and any of a case's labels may match, or none.
import unicode
import ./procedure { Branch, Statement }
import ./source { Spot }

// Where control goes when a statement is done.
pub type Ending = next_statement | next_round | out_of_loop | out_of_procedure

// Says where a step goes if its condition, if any, is met.
//
// "return" and "exit" may take a value. The other words are exits only alone or with a loop, since
// "stop the motor" and "break the seal" are ordinary steps.
pub fn ending_of(step: Str) -> Ending {
  words = words_in(step)
  condition = condition_in(words)
  [word, ..] = words else return :next_statement
  rest = words[1..condition else words.size]
  if is_assignment(rest) or (word == "return" and sends_back(step)) { return :next_statement }

  // As in Ada, "exit when done" leaves a loop.
  is_for_loop = names_loop(rest) or (word == "exit" and rest.is_empty() and condition is not none)
  ending_for(word, if is_for_loop { :a_loop } else if rest.is_empty() { :nothing } else { :other })
}

// What follows an exit's first word.
type Object = nothing | a_loop | other

table ending_for(word: Str, object: Object) -> Ending {
  "exit"                      | :a_loop             => :out_of_loop
  "leave" or "break"          | :nothing or :a_loop => :out_of_loop
  "continue"                  | :nothing or :a_loop => :next_round
  "return" or "exit"          | _                   => :out_of_procedure
  "stop" or "halt" or "abort" | :nothing            => :out_of_procedure
  _                           | _                   => :next_statement
}

const word_gaps = ascii_set(" (),;:")
const sentence_ends = ascii_set(".!")

// Returns a step's words in lowercase, with `""` for whatever is quoted and "←" for ":=".
fn words_in(step: Str) -> List<Text> {
  text = step.lower_ascii().replace(":=", " ← ")
  pieces = text.split('"').list()
  var words = List<Text>()
  for index, piece in pieces {
    if index % 2 == 1 {
      words.push(`""`)

      // A mark that's never closed, as in `12" pipe`, hides nothing.
      if index < pieces.size - 1 { continue }
    }

    for word in piece.split_in(word_gaps) {
      bare = word.trim_chars(sentence_ends)
      if not bare.is_empty() { words.push(bare) }
    }
  }

  words
}

// Returns the place of the word that begins an exit's condition. Even "return a if b else c" has
// one, since its wording is too like "return if nothing else is left".
fn condition_in(words: [Text]) -> Int? {
  // No other word cancels a condition, or a live step would be called dead.
  claim every at in 1..words.size {
    if words[at] is "if" | "when" | "unless" { result is some(start) and start <= at }
  }

  for at in 1..words.size {
    if words[at] is "if" | "when" | "unless" or (at == 1 and words[at] == "on") { return at }
  }

  none
}

fn has_condition(step: Str) -> Bool { condition_in(words_in(step)) is not none }

// A plain "=" only counts right after the first word, since "return n = 0" may compare.
fn is_assignment(rest: [Text]) -> Bool {
  rest.any(word => word.contains("←"))
    or (rest is [first, ..] and ["=", "+=", "-=", "<-"].any(sign => first.starts_with(sign)))
}

// Tells the step "return goods to supplier" from "return to the menu" and "return it to the
// caller", which are exits. A word processor may have curled the quotes.
fn sends_back(step: Str) -> Bool {
  straight = step.replace("“", `"`).replace("”", `"`)
  (sentence, _) = unicode.split_suffix_where(straight, may_close_sentence)
  words = words_in(sentence)
  words.has("to") and words is not [_, "to", ..] | [.., "caller"]
}

// A double quote has to stay, or what it closes would no longer be quoted.
fn may_close_sentence(char: Char) -> Bool {
  char != '"'
    and unicode.category(char) is :other_punctuation | :close_punctuation | :final_punctuation
      | :space_separator
}

// Recognizes "loop", "for" and "out of the inner loop", for example.
fn names_loop(rest: [Text]) -> Bool {
  start = rest.find_where(word => word is not "out" | "of" | "from" | "the" | "this") else rest.size
  rest[start..] is ["loop" | "while" | "for" | "do" | "repeat"] | [_, "loop"]
}

// Whether a statement has a loop around it, at any depth.
pub type Place = in_loop | in_no_loop

// With no loop to leave, "continue" only means "carry on", and "break" or "leave" is a plain step.
fn ending_at(step: Str, place: Place) -> Ending {
  ending = ending_of(step)
  if place is :in_no_loop and ending is :next_round | :out_of_loop {
    :next_statement
  } else {
    ending
  }
}

// The rule: a run of the statement can end in this way.
pub spec fn may_end(statement: Statement, place: Place, ending: Ending) -> Bool {
  match statement.shape {
    :step => ending_at(statement.label, place) == ending
      or (ending == :next_statement and has_condition(statement.label))
    :choice(yes, no) =>
      block_may_end(yes, place, yes.size, ending) or block_may_end(no, place, no.size, ending)
    :case(branches) => any_branch_may_end(branches, place, branches.size, ending)
      or (ending == :next_statement and every branch in branches { branch.label is not none })
    :test_first(body) => ending == :next_statement
      or (ending == :out_of_procedure
        and block_may_end(body, :in_loop, body.size, :out_of_procedure))
    :test_last(body) => match ending {
      :next_statement => block_may_end(body, :in_loop, body.size, :next_statement)
        or block_may_end(body, :in_loop, body.size, :next_round)
        or block_may_end(body, :in_loop, body.size, :out_of_loop)
      :out_of_procedure => block_may_end(body, :in_loop, body.size, :out_of_procedure)
      :next_round | :out_of_loop => false
    }
  }
}

// The same, for a run of the first `count` statements of a block.
pub spec fn block_may_end(block: [Statement], place: Place, count: Int, ending: Ending) -> Bool {
  if count <= 0 or count > block.size { return ending == :next_statement }
  (ending != :next_statement and block_may_end(block, place, count - 1, ending))
    or (block_may_end(block, place, count - 1, :next_statement)
      and may_end(block[count - 1], place, ending))
}

// The same, for a run of one of the first `count` branches of a case.
spec fn any_branch_may_end(branches: [Branch], place: Place, count: Int, ending: Ending) -> Bool {
  if count <= 0 or count > branches.size { return false }
  body = branches[count - 1].body
  any_branch_may_end(branches, place, count - 1, ending)
    or block_may_end(body, place, body.size, ending)
}

// `reached` counts the statements that can run, and `leaves_round` says that one of them can break
// or continue the loop around the block.
type Flow { reached: Size, goes_on: Bool, leaves_round: Bool }

fn flow_of(block: [Statement], place: Place) -> Flow {
  claim result.reached <= block.size
  claim every index in 0..block.size {
    block_may_end(block, place, index, :next_statement) == (index < result.reached)
  }

  claim result.goes_on == block_may_end(block, place, block.size, :next_statement)
  claim result.leaves_round
    == (block_may_end(block, place, block.size, :next_round)
      or block_may_end(block, place, block.size, :out_of_loop))

  var reached = 0, goes_on = true, leaves_round = false
  for at, statement in block {
    invariant goes_on == block_may_end(block, place, at, :next_statement)

    if not goes_on { continue }
    (passes, leaves) = ways_out(statement, place)
    reached += 1
    goes_on = passes
    leaves_round = leaves_round or leaves
  }

  Flow { reached, goes_on, leaves_round }
}

// Returns a Flow's `goes_on` and `leaves_round` for one statement.
fn ways_out(statement: Statement, place: Place) -> (Bool, Bool) {
  claim result.0 == may_end(statement, place, :next_statement)
  claim result.1
    == (may_end(statement, place, :next_round) or may_end(statement, place, :out_of_loop))

  match statement.shape {
    :step => {
      ending = ending_at(statement.label, place)
      goes_on = ending is :next_statement or has_condition(statement.label)
      (goes_on, ending is :next_round | :out_of_loop)
    }
    :choice(yes, no) => {
      (first, second) = (flow_of(yes, place), flow_of(no, place))
      (first.goes_on or second.goes_on, first.leaves_round or second.leaves_round)
    }
    :case(branches) => {
      var goes_on = false, leaves_round = false
      for at, branch in branches {
        invariant goes_on == any_branch_may_end(branches, place, at, :next_statement)
        invariant leaves_round
          == (any_branch_may_end(branches, place, at, :next_round)
            or any_branch_may_end(branches, place, at, :out_of_loop))

        flow = flow_of(branch.body, place)
        goes_on = goes_on or flow.goes_on
        leaves_round = leaves_round or flow.leaves_round
      }

      // With no `otherwise`, it may be that no branch runs.
      (goes_on or branches.all(branch => branch.label is not none), leaves_round)
    }
    // Its body may never run, while the body of a loop that's tested last always does.
    :test_first(_) => (true, false)
    :test_last(body) => {
      round = flow_of(body, :in_loop)
      (round.goes_on or round.leaves_round, false)
    }
  }
}

// Returns how many of a block's statements can run once it has begun. The rest are stranded.
pub fn reached_count(block: [Statement], place: Place) -> Size {
  claim result <= block.size
  claim every index in 0..block.size {
    block_may_end(block, place, index, :next_statement) == (index < result)
  }

  flow_of(block, place).reached
}

// Lists the stranded statements at every depth, but not those inside one that's already listed.
pub fn stranded(block: [Statement], place: Place) -> List<Spot> {
  claim result == stranded_among(block, place, block.size)

  reached = reached_count(block, place)
  var spots = List<Spot>()
  for at, statement in block {
    match statement.shape {
      _ if at >= reached => spots.push(statement.spot)
      :step => {}
      :choice(yes, no) => spots += stranded(yes, place) + stranded(no, place)
      :case(branches) => for branch in branches { spots += stranded(branch.body, place) }
      :test_first(body) | :test_last(body) => spots += stranded(body, :in_loop)
    }
  }

  spots
}

// What has to be pointed out among the first `count` statements of a block.
pub spec fn stranded_among(block: [Statement], place: Place, count: Int) -> [Spot] {
  if count <= 0 or count > block.size { return [] }
  last = block[count - 1]
  can_run = block_may_end(block, place, count - 1, :next_statement)
  stranded_among(block, place, count - 1)
    + if can_run { stranded_inside(last, place) } else { [last.spot] }
}

spec fn stranded_inside(statement: Statement, place: Place) -> [Spot] {
  match statement.shape {
    :step => []
    :choice(yes, no) => stranded_among(yes, place, yes.size) + stranded_among(no, place, no.size)
    :case(branches) => stranded_in_branches(branches, place, branches.size)
    :test_first(body) | :test_last(body) => stranded_among(body, :in_loop, body.size)
  }
}

spec fn stranded_in_branches(branches: [Branch], place: Place, count: Int) -> [Spot] {
  if count <= 0 or count > branches.size { return [] }
  body = branches[count - 1].body
  stranded_in_branches(branches, place, count - 1) + stranded_among(body, place, body.size)
}

spec fn has_return(statement: Statement) -> Bool {
  match statement.shape {
    :step => ending_of(statement.label) is :out_of_procedure
    :choice(yes, no) => has_return_among(yes, yes.size) or has_return_among(no, no.size)
    :case(branches) => has_return_in_branches(branches, branches.size)
    :test_first(body) | :test_last(body) => has_return_among(body, body.size)
  }
}

spec fn has_return_in_branches(branches: [Branch], count: Int) -> Bool {
  if count <= 0 or count > branches.size { return false }
  body = branches[count - 1].body
  has_return_in_branches(branches, count - 1) or has_return_among(body, body.size)
}

spec fn has_return_among(block: [Statement], count: Int) -> Bool {
  0 < count <= block.size and (has_return_among(block, count - 1) or has_return(block[count - 1]))
}

// Outside a loop, only an exit from the procedure can strand a step. No mix of loops, choices,
// cases, "break" and "continue" before it does.
pub proof fn only_a_return_strands(block: [Statement], count: Int) {
  require 0 <= count <= block.size, not has_return_among(block, count)
  claim block_may_end(block, :in_no_loop, count, :next_statement)

  block_has_way_on(block, :in_no_loop, count)
}

proof fn block_has_way_on(block: [Statement], place: Place, count: Int) {
  require 0 <= count <= block.size, not has_return_among(block, count)
  claim block_may_end(block, place, count, :next_statement)
    or (place is :in_loop
      and (block_may_end(block, place, count, :next_round)
        or block_may_end(block, place, count, :out_of_loop)))

  if count > 0 {
    block_has_way_on(block, place, count - 1)
    has_way_on(block[count - 1], place)
  }
}

proof fn has_way_on(statement: Statement, place: Place) {
  require not has_return(statement)
  claim may_end(statement, place, :next_statement)
    or (place is :in_loop
      and (may_end(statement, place, :next_round) or may_end(statement, place, :out_of_loop)))

  match statement.shape {
    :step | :test_first(_) => {}
    :choice(yes, _) => block_has_way_on(yes, place, yes.size)
    :case(branches) => if branches.last() is some(last) {
      block_has_way_on(last.body, place, last.body.size)
    }
    :test_last(body) => block_has_way_on(body, :in_loop, body.size)
  }
}

// Whatever follows an exit from the procedure that has no condition is stranded, however far down
// its block it is.
pub proof fn a_return_strands_the_rest(block: [Statement], place: Place, at: Int, later: Int) {
  require 0 <= at < later < block.size
  require block[at].shape is :step, ending_of(block[at].label) is :out_of_procedure
  require not has_condition(block[at].label)
  claim not block_may_end(block, place, later, :next_statement)

  if later > at + 1 { a_return_strands_the_rest(block, place, at, later - 1) }
}

// A case strands what follows it exactly if it has an `otherwise`, and no branch can reach its end.
pub proof fn when_a_case_strands(statement: Statement, place: Place) {
  claim if statement.shape is :case(branches) {
    may_end(statement, place, :next_statement)
      == ((every branch in branches { branch.label is not none }) or any branch in branches {
        block_may_end(branch.body, place, branch.body.size, :next_statement)
      })
  }
}

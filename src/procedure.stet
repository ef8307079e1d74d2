// A procedure, as both a chart and pseudocode describe it.
import ./source { Spot }

// Only the first procedure of a file can be without a name.
pub data Procedure { name: Text?, body: List<Statement> }

// The label is a step's text, a choice's condition, a case's subject or a loop's whole test, such
// as "until done". The spot is where the statement was read from.
pub data Statement { label: Text, shape: Shape, spot: Spot }

pub type Shape =
  | step
  | choice(yes: List<Statement>, no: List<Statement>)
  | case(branches: List<Branch>)
  | test_first(body: List<Statement>)
  | test_last(body: List<Statement>)

// The `otherwise` branch of a case has no label, and comes last.
pub data Branch { label: Text?, body: List<Statement> }

// Says whether the names, steps and nesting are the same, wherever they were read from.
pub fn are_same(ours: [Procedure], theirs: [Procedure]) -> Bool {
  if ours.size != theirs.size { return false }
  for at, each in ours {
    if each.name != theirs[at].name or not is_same_block(each.body, theirs[at].body) {
      return false
    }
  }

  true
}

fn is_same_block(ours: [Statement], theirs: [Statement]) -> Bool {
  if ours.size != theirs.size { return false }
  for at, statement in ours {
    if not is_same_statement(statement, theirs[at]) { return false }
  }

  true
}

fn is_same_statement(ours: Statement, theirs: Statement) -> Bool {
  ours.label == theirs.label and match ours.shape {
    :step => theirs.shape is :step
    :choice(yes, no) => theirs.shape is :choice(their_yes, their_no)
      and is_same_block(yes, their_yes)
      and is_same_block(no, their_no)
    :case(branches) =>
      theirs.shape is :case(their_branches) and are_same_branches(branches, their_branches)
    :test_first(body) => theirs.shape is :test_first(their_body) and is_same_block(body, their_body)
    :test_last(body) => theirs.shape is :test_last(their_body) and is_same_block(body, their_body)
  }
}

fn are_same_branches(ours: [Branch], theirs: [Branch]) -> Bool {
  if ours.size != theirs.size { return false }
  for at, branch in ours {
    if branch.label != theirs[at].label or not is_same_block(branch.body, theirs[at].body) {
      return false
    }
  }

  true
}

pub fn means_otherwise(word: Str) -> Bool { word.lower_ascii() is "otherwise" | "else" | "default" }

// Returns the word that may be a keyword, in lowercase: "while" for "While(x)".
pub fn first_word(label: Str) -> Text {
  label[..label.find_in(word_ends) else label.size].lower_ascii()
}

const word_ends = ascii_set(" (:;")

// Says whether a label tells how a loop repeats, which a bare condition such as "done?" doesn't.
pub fn is_loop_test(label: Str) -> Bool {
  match first_word(label) {
    "forever" => true
    "while" | "until" | "for" | "foreach" | "repeat" | "loop" => not is_one_word(label)
    // "do the dishes" is a step.
    "do" => label.lower_ascii().ends_with(" times")
      or first_word(label["do".size..].trim()) is "while" | "until" | "for" | "forever"
    else => false
  }
}

// A colon after the word doesn't count, so "else:" is one word.
pub fn is_one_word(label: Str) -> Bool { label.trim_suffix(":").size == first_word(label).size }

test is_loop_test {
  "While(x)"       => true
  "repeat 3 times" => true
  "forever"        => true
  "repeat"         => false
  "do until x"     => true
  "do the dishes"  => false
  "for_sale"       => false
  "done?"          => false
}

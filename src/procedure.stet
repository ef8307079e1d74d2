// A procedure, as both a chart and pseudocode describe it.
import ./source { Spot }

// Only the first procedure of a file can be without a name.
pub data Procedure { name: Text?, body: List<Statement> }

// The label is a step's text, a choice's condition or a loop's whole test, such as "until done".
// The spot is where the statement was read from.
pub data Statement { label: Text, shape: Shape, spot: Spot }

pub type Shape =
  | step
  | choice(yes: List<Statement>, no: List<Statement>)
  | test_first(body: List<Statement>)
  | test_last(body: List<Statement>)

// Two procedures have the same steps and nesting if this makes them equal.
pub fn without_spots(procedures: [Procedure]) -> List<Procedure> {
  procedures.map(each => Procedure { name: each.name, body: block_without_spots(each.body) })
}

fn block_without_spots(block: [Statement]) -> List<Statement> {
  block.map(statement => {
    shape: Shape = match statement.shape {
      :step => :step
      :choice(yes, no) => :choice(block_without_spots(yes), block_without_spots(no))
      :test_first(body) => :test_first(block_without_spots(body))
      :test_last(body) => :test_last(block_without_spots(body))
    }

    Statement { label: statement.label, shape, spot: Spot { row: 0, column: 0 } }
  })
}

// Returns the word that may be a keyword, in lowercase: "while" for "While(x)".
pub fn first_word(label: Str) -> Text {
  label[..label.find_in(word_ends) else label.size].lower_ascii()
}

const word_ends = ascii_set(" (:;")

// Says whether a label tells how a loop repeats, which a bare condition such as "done?" doesn't.
pub fn is_loop_test(label: Str) -> Bool {
  match first_word(label) {
    "forever" => true
    "while" | "until" | "for" | "foreach" | "repeat" | "loop" => not is_one_word(label)
    // "do the dishes" is a step.
    "do" => label.lower_ascii().ends_with(" times")
      or first_word(label["do".size..].trim()) is "while" | "until" | "for" | "forever"
    else => false
  }
}

// A colon after the word doesn't count, so "else:" is one word.
pub fn is_one_word(label: Str) -> Bool { label.trim_suffix(":").size == first_word(label).size }

test is_loop_test {
  "While(x)"       => true
  "repeat 3 times" => true
  "forever"        => true
  "repeat"         => false
  "do until x"     => true
  "do the dishes"  => false
  "for_sale"       => false
  "done?"          => false
}

// Generated procedures, with labels made of the pieces that are most easily mistaken for notation.
import random
import ./chance { pick }
import ./drawing
import ./procedure { Branch, Procedure, Shape, Statement }
import ./source { Spot }

pub table Piece | text: Str {
  letter        | "a"
  word          | " order "
  long_word     | "recalculate_shipping"
  space         | " "
  bar           | "|"
  spaced_bar    | " | "
  plus          | "+"
  dash          | "-"
  line          | "---"
  slash         | "/"
  backslash     | "\\"
  underscore    | "_"
  equals        | "=="
  dots          | "..."
  long_dash     | "\u{2014}"
  dashed_line   | "┄"
  tilde         | "~"
  open_quote    | "`"
  close_quote   | "'"
  box_corner    | "┼"
  box_bar       | "│"
  wide          | "漢"
  accent        | "\u{301}"
  yes           | "yes"
  no            | "N"
  default_word  | "Default"
  case_word     | "case "
  when_word     | "when "
  hash          | "#"
  if_word       | "if "
  else_word     | "else"
  repeat_word   | "repeat "
  pass_word     | "pass"
  step_word     | "step:"
  end_word      | "end"
  heading       | "procedure "
  return_word   | "return "
  colon         | ":"
  semicolon     | ";"
  clause_end    | "; "
}

pub fn label_of(pieces: [Piece]) -> Text {
  text = pieces.map(piece => piece.text).join("")
  if text.is_blank() { "x" } else { text.trim() }
}

const loop_keywords: List<Text> = [
  "while", "Until", "for", "foreach", "repeat", "loop", "do while", "forever",
]

// Returns a block that nests up to `depth` deep.
pub fn block(edit rng: random.Rng, depth: Int) -> List<Statement> {
  var statements = List<Statement>()
  for _ in 0..rng.below(4) {
    text = label(edit rng)
    keyword = pick(edit rng, loop_keywords)
    statements.push(match if depth == 0 { 0 } else { rng.below(7) } {
      0 | 1 => statement(text, :step)
      2 => statement("{keyword} {text}", :test_first(block(edit rng, depth - 1)))
      3 => statement("{keyword} {text}", :test_last(block(edit rng, depth - 1)))
      4 => statement(text, :case(branches(edit rng, depth - 1)))
      else => {
        yes = block(edit rng, depth - 1)
        statement(text, :choice(yes, block(edit rng, depth - 1)))
      }
    })
  }

  statements
}

const keyword_labels: List<Text> = [
  "yes", "No", "[T]", "_f_", "else", "otherwise", "DEFAULT", "y/n", "yes please", "false alarm",
]

fn branches(edit rng: random.Rng, depth: Int) -> List<Branch> {
  var texts = Set<Text>()
  count = pick(edit rng, [2, 2, 3, 4])
  while texts.size < count {
    keyword = pick(edit rng, keyword_labels)
    texts.add(if rng.chance(0.4) { keyword } else { label(edit rng) })
  }

  var found = List<Branch>()
  for text in texts {
    found.push(Branch { label: text, body: block(edit rng, depth) })
  }

  if rng.chance(0.4) { found[count - 1].label = none }
  found
}

pub fn label(edit rng: random.Rng) -> Text {
  var pieces = List<Piece>()
  for _ in 0..rng.below(7) { pieces.push(pick(edit rng, Piece.all)) }
  label_of(pieces)
}

pub fn statement(text: Str, take shape: Shape) -> Statement {
  Statement { label: text, shape, spot: Spot { row: 0, column: 0 } }
}

// Returns the width that a refusal asks for.
pub fn least_width(procedures: [Procedure]) -> Int {
  _ = drawing.draw(procedures, 0) catch e { return e.least_width }
  panic("nothing fits in no columns")
}

// Two procedures have the same steps and nesting if this makes them equal.
pub fn without_spots(procedures: [Procedure]) -> List<Procedure> {
  procedures.map(each => Procedure { name: each.name, body: block_without_spots(each.body) })
}

fn block_without_spots(block: [Statement]) -> List<Statement> {
  block.map(statement => {
    shape: Shape = match statement.shape {
      :step => :step
      :choice(yes, no) => :choice(block_without_spots(yes), block_without_spots(no))
      :case(branches) =>
        :case(branches.map(branch => Branch { ..branch, body: block_without_spots(branch.body) }))
      :test_first(body) => :test_first(block_without_spots(body))
      :test_last(body) => :test_last(block_without_spots(body))
    }

    Statement { label: statement.label, shape, spot: Spot { row: 0, column: 0 } }
  })
}

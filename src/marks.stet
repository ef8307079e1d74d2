// The characters that charts are drawn with.
import unicode

pub type Mark = blank | dash | bar | corner | left_slant | right_slant | underscore | other

// Box-drawing corners, tees and crosses all count as a '+', whichever way they point.
pub table mark_of(char: Char) -> Mark {
  ' '                                    => :blank
  '-' or '─' or '━' or '═'               => :dash
  '┄' or '┅' or '┈' or '┉' or '╌' or '╍' => :dash
  '╴' or '╶' or '╸' or '╺' or '╼' or '╾' => :dash
  '|' or '│' or '┃' or '║'               => :bar
  '┆' or '┇' or '┊' or '┋' or '╎' or '╏' => :bar
  '╵' or '╷' or '╹' or '╻' or '╽' or '╿' => :bar
  '+' or '┌'..='╋' or '╒'..='╰'          => :corner
  '\\' or '\u{2572}'                     => :left_slant
  '/' or '\u{2571}'                      => :right_slant
  '_'                                    => :underscore
  else                                   => :other
}

// Nothing in Unicode's block of box-drawing characters is taken for text, but for the cross '╳'.
claim every char: Char {
  if 0x2500 <= Int(char) <= 0x257f and char != '\u{2573}' { mark_of(char) is not :other }
}

// Says whether a character shows a wall both above and below it, as '├' does and '+' needn't.
pub fn runs_through(char: Char) -> Bool {
  mark_of(char) is :bar or char is '├'..='┫' | '┼'..='╋' | '╞'..='╣' | '╪'..='╬'
}

// Returns the marks that take up a column.
fn marks_of(text: Str) -> List<Mark> {
  text.chars.filter(char => unicode.char_width(char) > 0).map(char => mark_of(char))
}

// A bar with another beside it is the operator "||", and never a wall.
pub fn is_lone_bar(before: Mark?, mark: Mark, after: Mark?) -> Bool {
  mark is :bar and before != :bar and after != :bar
}

pub fn has_lone_bar(text: Str) -> Bool {
  marks = marks_of(text)
  for at, mark in marks {
    if is_lone_bar(marks.get(at - 1), mark, marks.get(at + 1)) { return true }
  }

  false
}

pub fn is_all_marks(text: Str) -> Bool { marks_of(text).all(mark => mark is not :other) }

// Says whether a row of text could be mistaken for a border, a wall or a pair of slants.
pub fn looks_drawn(text: Str) -> Bool {
  marks = marks_of(text)
  has_slants = marks.find(:left_slant) is some(at) and marks[at..].has(:right_slant)
  is_all_marks(text) or has_slants or has_lone_bar(text)
}

// The characters that people draw lines with, whether or not they make a border.
fn is_stroke(char: Char) -> Bool {
  mark_of(char) is :dash | :corner | :underscore
    or char is '=' | '~' | '\u{af}' | '\u{203e}' | '\u{2212}' | '\u{2010}'..='\u{2015}'
}

// Says whether a row could be a line that was drawn or overtyped with other characters: it has
// strokes, one other sign over and over, or both. If it fills its box, a letter counts as a sign.
pub fn looks_ruled(text: Str, fills_box: Bool) -> Bool {
  var size = 0, sign: Char? = none
  for char in text.chars {
    if char == ' ' { continue }
    size += 1
    if is_stroke(char) { continue }
    is_word = unicode.is_letter(char) or unicode.is_digit(char)
    if (is_word and not fills_box) or (sign else char) != char { return false }
    sign = char
  }

  // "==" and "..." are text.
  size >= if sign is none { 3 } else { 4 }
}

test looks_drawn {
  "+--+"          => true
  "──"            => true
  "__"            => true
  "cat a | sort"  => true
  `a \ b / c`     => true
  "a || b"        => false
  "a / b + c - d" => false
}

test looks_ruled {
  "__ _", false    => true
  "=-=-", false    => true
  "* * * *", false => true
  "--xx--", true   => true
  "xxxx", false    => false
  "==", true       => false
  "...", true      => false
  "i--", true      => false
  "i == 0", true   => false
}

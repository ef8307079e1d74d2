// Decides which rows `draw` quotes, and says for each what `read` could do if it were bare. The
// names of refusals are those of source.Fault.
import unicode
import ./cases
import ./heads
import ./labels
import ./marks
import ./procedure { Branch }

// Which of a label's rows are quoted, even if they would be read rightly anywhere else.
pub type QuotedRows = no_row | first_row | every_row

pub fn QuotedRows.has(self, index: Int) -> Bool {
  match self {
    :no_row => false
    :first_row => index == 0
    :every_row => true
  }
}

// Says whether a row needs quotes in every kind of label.
pub fn needs_quotes(row: Str) -> Bool {
  // Joining would drop its own quotes or its tilde, or the space after its hyphen.
  labels.has_signs(row)
    // Its ends would be lost with the padding, and an empty row is refused as blank_row.
    or blends_with_padding(row)
    // It would be taken for a head, or refused: a bar as stray_wall or missing_divider, dashes as
    // broken_line, and either between slants as drawn_condition.
    or marks.looks_drawn(row)
    // It would be refused as unknown_line, or between slants as drawn_condition.
    or marks.looks_ruled(row, fills_box: false)
}

// An accent at the start of a row would join the space before it.
fn blends_with_padding(row: Str) -> Bool {
  first = row.chars.first() else return true
  first == ' ' or unicode.char_width(first) == 0 or row.ends_with(" ")
}

// Says whether a row that a step goes on after needs quotes. The step would be read as two.
pub fn would_end_step(row: Str) -> Bool { labels.ends_step(row) }

// The rows of a chart in which a step begins with what could be a head's left slant.
pub type LeftSlants { rows: Set<Int> = Set() }

pub fn LeftSlants.new() -> LeftSlants { LeftSlants {} }

pub fn LeftSlants.note_step(edit self, top: Int, first_row: Str) {
  if heads.begins_like_head(first_row) { @rows.add(top) }
}

// Says whether a step's first row needs quotes, as "b /" does beside "\ a". The two would be
// refused as barred_head. Branches are drawn from left to right, so it's the later one that's
// quoted.
pub fn LeftSlants.would_make_head(self, top: Int, first_row: Str) -> Bool {
  @rows.has(top) and heads.ends_like_head(first_row)
}

// What's written above a branch of a case, and whether all of its rows need quotes.
pub data Caption { text: Text, in_quotes: Bool }

pub fn captions(branches: [Branch]) -> List<Caption> {
  // The case would be read as a choice, or refused as a broken one.
  is_like_choice = branches is [left, right]
    and left.label is some(first)
    and right.label is some(second)
    and cases.could_be_answers(first, second)
  branches.map(branch => {
    text = branch.label else return Caption { text: "otherwise", in_quotes: false }

    // With a slash further on, its row would be taken for more slants, or refused as broken_slant.
    has_slant = text.chars.any(char => marks.mark_of(char) is :left_slant)

    // A label such as "default" would be read as `otherwise`, or refused as second_otherwise.
    Caption { text, in_quotes: is_like_choice or has_slant or procedure.means_otherwise(text) }
  })
}

// Says whether the first row of each caption needs quotes, as when "yes please" and "no thanks" are
// wrapped. The case would be refused as answers_as_labels.
pub fn would_begin_with_answers(wrapped: [List<Text>]) -> Bool {
  wrapped is [left, right] and cases.is_row_of_answers(left[0], right[0])
}

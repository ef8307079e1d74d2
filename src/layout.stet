// Decides which columns a chart's walls go in.
//
// Loops' inner walls go in even columns and the dividers between branches in odd ones. So one never
// seems to continue the other, and a gap in either can't leave a chart that looks whole.
import ./labels
import ./procedure { Branch, Statement }
import ./quoting
import ./wrapping

// How much a label may be squeezed.
pub type Fit = split_words | whole_words | one_row

table roomier(fit: Fit) -> Fit {
  :split_words             => :whole_words
  :whole_words or :one_row => :one_row
}

// The columns of a box that its label can't use: a space on each side, and one of the walls.
const box_margin = 3

// Slants move in by a column for this many rows, and then run straight down.
pub const most_inset = 3

pub fn label_room(left: Int, right: Int) -> Int { right - left - box_margin }

pub fn condition_room(left: Int, right: Int, row: Int) -> Int { right - left - head_margin(row) }

fn head_margin(row: Int) -> Int { box_margin + 2 * (1 + min(row, most_inset)) }

pub fn loop_wall(left: Int) -> Int { left + 4 - left % 2 }

fn odd_from(column: Int) -> Int { column + 1 - column % 2 }

fn room_for(label: Str, fit: Fit, in_quotes: Bool = false) -> Int {
  var room = wrapping.least_room
  match fit {
    :split_words => {}
    :whole_words => for word in label.words() { room = max(room, row_room(word, in_quotes)) }
    :one_row => room = max(room, row_room(label, in_quotes))
  }

  room
}

// A text that can't be spelled in one row is wrapped however much room it has. It gets enough for
// any part of it in quotes.
fn row_room(text: Str, in_quotes: Bool) -> Int {
  wrapping.spelled_width(text, in_quotes) else labels.width(text) + wrapping.quotes_width
}

// The slants close in from row to row, so a condition that fits in the first has a smaller margin.
fn head_span(condition: Str, fit: Fit) -> Int {
  wrapped = room_for(condition, fit) + head_margin(most_inset)
  one_row = wrapping.spelled_width(condition) else return wrapped
  min(max(one_row, wrapping.least_room) + head_margin(0), wrapped)
}

// Returns the nearest column that a block's right wall can be in.
pub fn right_wall(block: [Statement], left: Int, fit: Fit) -> Int {
  var right = left + box_margin + wrapping.least_room
  for statement in block {
    for_label = left + box_margin + room_for(statement.label, fit)
    right = max(right, match statement.shape {
      :step => for_label
      :case(branches) =>
        left + max(head_span(statement.label, fit), branch_spans(branches, left, fit).sum())
      :test_first(body) | :test_last(body) => max(for_label, right_wall(body, loop_wall(left), fit))
      :choice(yes, no) => max(
        left + head_span(statement.label, fit),
        first_divider(yes, left, fit) + span_after_divider(no, fit),
      )
    })
  }

  right
}

fn first_divider(yes: [Statement], left: Int, fit: Fit) -> Int {
  odd_from(right_wall(yes, left, fit))
}

// This is the same for every odd column.
fn span_after_divider(no: [Statement], fit: Fit) -> Int { right_wall(no, 1, fit) - 1 }

// Gives both branches the best fit that there's room for, and shares the columns that are left in
// proportion to what each would need for a better one.
pub fn divider(yes: [Statement], no: [Statement], left: Int, right: Int) -> Int {
  for fit in reverse Fit.all {
    first = first_divider(yes, left, fit)
    span = span_after_divider(no, fit)
    spare = right - span - first
    if spare < 0 { continue }

    yes_wants = max(first_divider(yes, left, roomier(fit)) - first, 0)
    no_wants = max(span_after_divider(no, roomier(fit)) - span, 0)
    share = if yes_wants == no_wants {
      spare / 2
    } else {
      spare * yes_wants / (yes_wants + no_wants)
    }

    return first + share - share % 2
  }

  panic("the chart's width was checked")
}

// Returns the least distance from each branch's left wall to its right one.
fn branch_spans(branches: [Branch], left: Int, fit: Fit) -> List<Int> {
  var spans = List<Int>(), wall = left
  for at, caption in quoting.captions(branches) {
    for_label = wall + box_margin + room_for(caption.text, fit, caption.in_quotes)
    least = max(for_label, right_wall(branches[at].body, wall, fit))
    right = if at < branches.size - 1 { odd_from(least) } else { least }
    spans.push(right - wall)
    wall = right
  }

  spans
}

// Does for a case what `divider` does for a choice.
pub fn dividers(branches: [Branch], left: Int, right: Int) -> List<Int> {
  for fit in reverse Fit.all {
    spans = branch_spans(branches, left, fit)
    spare = right - left - spans.sum()
    if spare < 0 { continue }

    roomy = branch_spans(branches, left, roomier(fit))
    var wants = List.filled_by(spans.size, at => max(roomy[at] - spans[at], 0))
    if wants.sum() == 0 { wants = List.filled(spans.size, 1) }
    all_wants = wants.sum()

    var columns = List<Int>(), nearest = left, wanted = 0
    for at in 0..spans.size - 1 {
      nearest += spans[at]
      wanted += wants[at]
      share = spare * wanted / all_wants
      columns.push(nearest + share - share % 2)
    }

    return columns
  }

  panic("the chart's width was checked")
}

// Refuses a box that looks like a loop's test or a step, but may be the head of a torn choice.
// A label may have slashes of its own, so it's the way they're laid out that tells the two apart.
//
//     +------------------+     +------------------+
//     |      paid? / no  |     | i < total / n    |
//     |      +-----------+     |      +-----------+
//     |      | remind    |     |      | count it  |
//     +------+-----------+     +------+-----------+
//        a torn choice                a loop
import unicode
import ./answers
import ./boxes { Sheet }
import ./grid { Frame, Grid }
import ./heads
import ./loops { LoopFrame }
import ./procedure
import ./source { Fault }

// Returns the test of a loop, unless its frame may be a choice that has lost the line above an
// empty left branch.
pub fn read_loop_test(edit sheet: Sheet, frame: LoopFrame) -> Text {
  lost_line = Fault.broken_line.at(frame.bend(), frame.test.left + 1)
  if heads.is_head(sheet.grid, frame.test) { fail lost_line }

  // It may have lost a slant too. The one that's left counts if it's against the wall, or if the
  // test has no keyword.
  may_be_choice = frame.tests_first() and is_laid_out_as_head(sheet.grid, frame.test)
  if may_be_choice and has_slant_in_corner(sheet.grid, frame.test) { fail lost_line }

  label = frame.read_test(edit sheet)
  if may_be_choice and not procedure.is_loop_test(label) and has_one_slant(sheet.grid, frame.test) {
    fail lost_line
  }

  label
}

// A choice looks like two steps if one tear takes both a slant and the divider.
pub fn refuse_head_as_step(grid: Grid, box: Frame) {
  if grid.find(box.bottom, box.left, box.right, mark => mark is :blank) is some(gap)
      and has_one_slant(grid, box) {
    fail Fault.missing_divider.at(box.bottom, gap)
  }
}

fn has_slant_in_corner(grid: Grid, box: Frame) -> Bool {
  grid.mark(box.top + 1, box.left + 1) is :left_slant
    or grid.mark(box.top + 1, box.right - 1) is :right_slant
}

// Says whether a box has one slant of a head. A label such as "total / n" has one too, so this is
// no reason to refuse a box unless something else is wrong with it.
fn has_one_slant(grid: Grid, box: Frame) -> Bool {
  for row in box.top + 1..box.bottom {
    text = grid.text_between(row, box.left, box.right)
    if heads.begins_like_head(text) or heads.ends_like_head(text) { return true }
  }

  false
}

// Tells what's left of a head from running text, such as "total / n", "(yes/no)" or "logs/".
fn is_laid_out_as_head(grid: Grid, box: Frame) -> Bool {
  var rows = List<Text>()
  for row in box.top + 1..box.bottom { rows.push(grid.text_between(row, box.left, box.right)) }
  for at, row in rows {
    if heads.begins_like_head(row) or has_answer_apart(row) { return true }
    if not heads.ends_like_head(row) { continue }

    // Text may be wrapped on either side of its slash.
    plain = row.replace("\u{2571}", "/")
    (left, some(right)) = plain.cut_last('/') else panic("the row has a slash")
    before: Text = if left.is_empty() { "{rows.get(at - 1) else ""} " } else { left }
    after: Text = if right.is_empty() { " {rows.get(at + 1) else ""}" } else { right }
    if is_slant_between(before, after) { return true }
  }

  false
}

const wide_space = "  "

fn has_answer_apart(row: Str) -> Bool {
  row.contains(wide_space)
    and row.split_text(wide_space).any(part => answers.is_answer(part.trim()))
}

// A slash in text follows a word directly, or has one space on each side.
fn is_slant_between(before: Str, after: Str) -> Bool {
  word = before.words().list().last() else return true
  is_spaced_as_text = not before.ends_with(" ")
    or (after.starts_with(" ") and not before.ends_with(wide_space) and not word.ends_with("/"))

  // A single letter may be a variable, but "no" is a label unless it's paired, as in "yes/no".
  (_, letters) = unicode.split_suffix_where(word, unicode.is_letter)
  has_label = answers.is_answer(after.trim())
    and after.bytes.count(byte => byte.is_letter()) > 1
    and not answers.is_answer(letters)
  heads.is_filling(word) or not is_spaced_as_text or has_label
}

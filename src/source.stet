// Input text as lines, and what can be wrong at a spot in it. Both notations start from here.
import unicode

const tab_width = 8

// Rows and columns count from 0, and columns are those of a terminal, where 漢 takes two.
pub data Spot { row: Int, column: Int }

// Something that stops a conversion.
pub data Problem { spot: Spot, fault: Fault }

pub table Fault        | message: Str {
  not_utf8             | "this line isn't UTF-8"
  control_character    | "this line has a control character"
  no_procedure         | "there is no procedure here"
  bad_indent           | "this line's indentation matches no block above it"
  mixed_indent         | "tabs and spaces are both used for indentation by this line, so the nesting is uncertain; use only one of them"
  missing_body         | "expected an indented body below this line; if it's a plain step, put 'step:' before it"
  missing_label        | "expected more text after this keyword"
  stray_else           | "this isn't the 'else' or 'else if' of any 'if'"
  stray_end            | "a block ends where its indentation does; if this is a plain step, put 'step:' before it"
  repeat_without_test  | "expected a line such as 'until done' after the body of this 'repeat'"
  nested_procedure     | "a procedure can't be inside another; if this is a plain step, put 'step:' before it"
  outside_procedure    | "this line isn't indented under the procedure above it"
  stray_case_line      | "only 'when …' lines and a last 'otherwise' can be directly under 'case'"
  late_when            | "a 'when' can't come after 'otherwise'"
  missing_branch_body  | "expected an indented block below this line; for an empty branch, write 'pass'"
  one_branch           | "a case needs two branches or more"
  repeated_label       | "an earlier branch of this case has the same label"
  second_otherwise     | "this case already has an 'otherwise' branch"
  broken_wall          | "a wall is broken here, so it's uncertain which box the text beside it belongs to"
  broken_line          | "a line is broken here, so it's uncertain where one box ends and the next begins"
  stray_wall           | "this wall belongs to no choice or loop, so it's uncertain what owns the steps beside it"
  stray_corner         | "a line is missing from this corner, so it's uncertain which box the text near it belongs to"
  outside_chart        | "this text is outside the chart's border, so no box owns it"
  no_chart             | "there is no chart here"
  missing_border       | "a chart has to begin and end with a border such as +---+, with no blank line between them"
  cut_off              | "the wall runs on past this border, so steps may be missing; if the chart ends here, draw a corner"
  edge_cut_off         | "the chart is cut off here, with neither a wall nor a corner at its side, so text or branches may be missing"
  untitled_chart       | "it's uncertain whether this continues the chart above; join it to that one, or give it a title"
  two_tests            | "this loop's frame runs both above and below its body, so it's uncertain when it's tested"
  missing_test         | "this loop has no test"
  broken_slant         | "a slant is broken in this row, so it's uncertain what's the condition and what's a branch's label"
  drawn_condition      | "it's uncertain whether this is part of the condition or of the drawing; erase it, or quote it `like this'"
  barred_head          | "it's uncertain whether this row is one head or steps side by side; move the head's bar out of line with the walls, or quote each step `like this'"
  missing_condition    | "this choice has no condition between its slants"
  unknown_answer       | "expected one label, yes or no, on this side of the slant"
  unlabeled_branches   | "this choice's labels don't say which branch is yes and which is no"
  shifted_answer       | "this row is out of line, so it's uncertain which branch its label belongs to"
  missing_subject      | "this case has no subject between its slants"
  missing_branch_label | "this branch of a case has no label"
  answers_as_labels    | "a line may be missing below this row, so it's uncertain whether this is a choice or a case; draw the line, or quote a word `like this'"
  missing_divider      | "expected a '+' where the wall between two branches meets this line"
  missing_branches     | "this choice has no branches below it"
  extra_branch         | "this starts a third branch, but a choice has only two; a case has a label for each branch below its slants"
  unknown_line         | "it's uncertain whether this is text or a line between two boxes; draw a line with '-'"
  blank_row            | "a line may be missing from this empty row, so it's uncertain whether this box is one or two; draw the line, or close up the text"
}

// Something that's worth a look, but doesn't stop a conversion.
pub data Warning { spot: Spot, concern: Concern }

pub table Concern | message: Str {
  assumed_while   | "this test says neither 'while' nor 'until', and is taken as 'while'"
  assumed_until   | "this test says neither 'while' nor 'until', and is taken as 'until'"
  gap             | "a border has a gap here, but it's clear what each box holds"
  ragged_edge     | "this wall is out of line with the chart's edge, but it's clear what its box holds"
  stranded        | "this is stranded after an exit, and can never run"
}

pub fn Fault.at(self, row: Int, column: Int) -> Problem {
  Problem { spot: Spot { row, column }, fault: self }
}

// The text is safe to print, with only plain spaces in it and none at its end. The flags say what
// its indentation was typed with.
pub data CleanLine { text: Text, indents_by_tab: Bool, indents_by_space: Bool }

pub fn lines(input: [u8]) -> List<Text> { clean_lines(input).map(line => line.text) }

pub fn clean_lines(input: [u8]) -> List<CleanLine> {
  var cleaned = List<CleanLine>()
  for bytes in input.split('\n') {
    line = bytes.utf8() else fail Fault.not_utf8.at(cleaned.size, 0)
    cleaned.push(clean(line.trim_end(), cleaned.size))
  }

  cleaned
}

fn clean(line: Str, row: Int) -> CleanLine {
  var text = "", column = 0
  for char in line.chars {
    width = if char == '\t' { tab_width - column % tab_width } else { unicode.char_width(char) }
    match char {
      _ if char != '\t' and char.is_unsafe_to_print() =>
        fail Fault.control_character.at(row, column)
      // Mail, word processors and web pages leave other spaces behind, some of which have no width.
      _ if char != ' ' and char.is_space() => text.add(" ".repeat(width))
      _ if is_zero_width_space(char) => {}
      else => text.push_char(char)
    }

    column += width
  }

  (indent, _) =
    unicode.split_prefix_where(line, char => char.is_space() or is_zero_width_space(char))
  CleanLine {
    text: text.trim_end(),
    indents_by_tab: indent.has('\t'),
    indents_by_space: indent.chars.any(char => char != '\t' and char.is_space()),
  }
}

fn is_zero_width_space(char: Char) -> Bool { char is '\u{200b}' | '\u{2060}' | '\u{feff}' }

test "line endings, tabs and invisible spaces are evened out" {
  expect lines("\u{feff}a\u{a0}b \r\n漢\tc") == ["a b", "漢      c"]
}

test "what can't be shown is refused at its spot" {
  expect lines("a\n漢\u{1b}") fails Problem {
    spot: Spot { row: 1, column: 2 },
    fault: :control_character,
  }

  expect lines([10, 255]) fails Problem { spot: Spot { row: 1, column: 0 }, fault: :not_utf8 }
}

// Lines of text as cells, addressed by row and by the column in which a terminal shows them.
import unicode
import ./marks { Mark }
import ./source { Spot }

// A rectangle, given by the rows and columns that its borders are drawn in.
pub data Frame { top: Int, bottom: Int, left: Int, right: Int }

// Returns the first cell inside the frame.
pub fn Frame.spot(self) -> Spot { Spot { row: @top + 1, column: @left + 1 } }

// Returns the frames that stand side by side in this one, with a wall in each of the columns.
pub fn Frame.split_at(self, columns: [Int]) -> List<Frame> {
  // They fill the frame from left to right.
  claim result.size == columns.size + 1
  claim result[0].left == @left and result[columns.size].right == @right
  claim every at, column in columns { result[at].right == column and result[at + 1].left == column }
  claim every part in result { part.top == @top and part.bottom == @bottom }

  var parts = List<Frame>(), left = @left
  for right in columns {
    parts.push(Frame { ..self, left, right })
    left = right
  }

  parts.push(Frame { ..self, left })
  parts
}

// `start` and `end` are the character's bytes in its line. A wide character fills two cells, and
// an accent none.
type Cell { mark: Mark, start: Size, end: Size }
type Row { text: Text, cells: List<Cell> }

// Everything beyond the text is blank.
pub type Grid { rows: List<Row> }

pub fn Grid.new(lines: [Text]) -> Grid { Grid { rows: lines.map(line => Row.new(line)) } }

fn Row.new(text: Str) -> Row {
  var cells = List<Cell>()
  for (start, char) in unicode.char_indices(text) {
    cell = Cell { mark: marks.mark_of(char), start, end: start + char.utf8_size() }
    cells.grow_by(unicode.char_width(char), cell)
  }

  Row { text, cells }
}

pub fn Grid.mark(self, row: Int, column: Int) -> Mark {
  @rows[row].cells.get(column)?.mark else :blank
}

pub fn Grid.is_wall(self, row: Int, column: Int) -> Bool {
  @mark(row, column) is :corner or @is_lone_bar(row, column)
}

pub fn Grid.is_whole_wall(self, band: Frame, column: Int) -> Bool {
  @missing_from_wall(band, column) == 0
}

// Counts the rows of a band, borders included, in which the column has no wall.
pub fn Grid.missing_from_wall(self, band: Frame, column: Int) -> Int {
  var missing = 0
  for row in band.top..=band.bottom {
    if not @is_wall(row, column) or @is_plus_sign(row, column) { missing += 1 }
  }

  missing
}

// Says whether a '+' has no line beside it, as in "a + b".
fn Grid.is_plus_sign(self, row: Int, column: Int) -> Bool {
  @mark(row, column) is :corner
    and @mark(row, column - 1) is not :dash | :corner
    and @mark(row, column + 1) is not :dash | :corner
}

pub fn Grid.is_lone_bar(self, row: Int, column: Int) -> Bool {
  marks.is_lone_bar(@mark(row, column - 1), @mark(row, column), @mark(row, column + 1))
}

pub fn Grid.last_column(self, row: Int) -> Int { @rows[row].cells.size - 1 }

// This and the searches below look between two columns, and at neither of them.
pub fn Grid.text_between(self, row: Int, left: Int, right: Int) -> Str {
  line = @rows[row]
  start = line.cells.get(left)?.end else line.text.size
  end = line.cells.get(right)?.start else line.text.size
  if start < end { line.text[start..end].trim() } else { "" }
}

pub fn Grid.find(self, row: Int, left: Int, right: Int, is_wanted: fn(Mark) -> Bool) -> Int? {
  for column in left + 1..right {
    if is_wanted(@mark(row, column)) { return column }
  }

  none
}

pub fn Grid.find_last(self, row: Int, left: Int, right: Int, is_wanted: fn(Mark) -> Bool) -> Int? {
  for column in reverse left + 1..right {
    if is_wanted(@mark(row, column)) { return column }
  }

  none
}

// Says whether a horizontal line joins the two columns. It may have gaps, but not just before a
// corner, since that's how a loop's open arm looks.
pub fn Grid.is_line(self, row: Int, left: Int, right: Int) -> Bool {
  claim if result { @has_no_text(row, left, right) }

  if not (@ends_line(row, left, left + 1) and @ends_line(row, right, right - 1)) { return false }

  var has_dash = false
  for column in left + 1..right {
    match @mark(row, column) {
      :dash => has_dash = true
      :blank => {}
      :corner if @mark(row, column - 1) is not :blank => {}
      else => return false
    }
  }

  has_dash
}

pub spec fn Grid.has_no_text(self, row: Int, left: Int, right: Int) -> Bool {
  every column in left + 1..right { @mark(row, column) is :dash | :corner | :blank }
}

// A line has to touch its end. A space there could be the padding of a label, as in "| --- |", or
// the open arm of a loop whose corner is lost, as in "+    ---+".
fn Grid.ends_line(self, row: Int, end: Int, inward: Int) -> Bool {
  match @mark(row, end) {
    :corner => @mark(row, inward) is :dash | :corner
    :bar | :dash | :blank => @mark(row, inward) is :dash
    else => false
  }
}

// Returns the column of the one character that keeps a row from being a line, as in "+--x--+".
pub fn Grid.smudge(self, row: Int, left: Int, right: Int) -> Int? {
  column = try @find(row, left - 1, right + 1, mark => mark is not :dash | :corner)
  is_alone = @find(row, column, right + 1, mark => mark is not :dash | :corner) is none
  touches_dash = @mark(row, column - 1) is :dash or @mark(row, column + 1) is :dash
  if @mark(row, column) is :other | :blank and is_alone and touches_dash { column } else { none }
}

// Takes the text out of a chart's boxes, once their borders show that it's theirs.
import ./grid { Frame, Grid }
import ./labels
import ./marks
import ./source { Concern, Fault, Problem, Spot, Warning }

// One chart, while it's being read.
pub type Sheet {
  pub readonly grid: read Grid,
  outline: Frame,
  pub readonly warnings: Set<Warning> = Set(),
  // Each '+' in a border has to be the corner of some box, or else a line has been lost.
  corners_seen: Set<Spot> = Set(),
  corners_of_boxes: Set<Spot> = Set(),
}

pub fn Sheet.new(grid: Grid, outline: Frame) -> Sheet { Sheet { grid, outline } }

pub fn Sheet.warn(edit self, spot: Spot, concern: Concern) {
  @warnings.add(Warning { spot, concern })
}

// In a row that's too long, a line only counts if it runs from wall to wall, short of the edge.
pub fn Sheet.is_line(self, row: Int, left: Int, right: Int) -> Bool {
  overshoots = @grid.last_column(row) > @outline.right
    and (right == @outline.right or not @grid.is_wall(row, left) or not @grid.is_wall(row, right))
  not overshoots and @grid.is_line(row, left, right)
}

// Says whether a row is too long or too short, so that anything in it may be out of place.
pub fn Sheet.is_ragged(self, row: Int) -> Bool { @grid.last_column(row) != @outline.right }

// Returns the column in which a frame's right wall seems to be, in a row that may be ragged.
pub fn Sheet.row_end(self, frame: Frame, row: Int) -> Int {
  end = @grid.last_column(row)
  if frame.right == @outline.right and @grid.is_lone_bar(row, end) { end } else { frame.right }
}

// Cuts a frame at each line that crosses all of it.
pub fn Sheet.bands(edit self, frame: Frame) -> List<Frame> {
  // The bands fill the frame from top to bottom, and no row with text in it is cut out as a line.
  claim if succeeds and frame.top < frame.bottom {
    result.size > 0
      and result[0].top == frame.top
      and result[result.size - 1].bottom == frame.bottom
  }

  claim if succeeds {
    every band in result {
      band.left == frame.left and band.right == frame.right and band.top < band.bottom
    }
  }

  claim if succeeds {
    every at in 1..result.size {
      result[at].top == result[at - 1].bottom
        and @grid.has_no_text(result[at].top, frame.left, frame.right)
    }
  }

  @warn_of_gaps(frame, frame.top)
  var bands = List<Frame>(), top = frame.top
  for row in frame.top + 1..=frame.bottom {
    if row == frame.bottom or @is_line(row, frame.left, frame.right) {
      @warn_of_gaps(frame, row)
      bands.push(Frame { ..frame, top, bottom: row })
      top = row
    } else if @grid.smudge(row, frame.left, frame.right) is some(column) {
      fail Fault.broken_line.at(row, column)
    }
  }

  bands
}

fn Sheet.warn_of_gaps(edit self, frame: Frame, row: Int) {
  var is_in_gap = false
  for column in frame.left..=frame.right {
    is_blank = @grid.mark(row, column) is :blank
    if is_blank and not is_in_gap { @warn(Spot { row, column }, :gap) }
    is_in_gap = is_blank
  }
}

// Returns the label of a box that holds no others. It's empty if the box is.
pub fn Sheet.label(edit self, box: Frame) -> Text {
  @note_corners(box)
  labels.unwrap(@label_rows(box).texts).trim()
}

// The rows of a box that have text, as they're written, and the spot of the wall after each.
pub data LabelRows { texts: List<Text>, ends: List<Spot> }

// The box needn't have a line above it.
pub fn Sheet.label_rows(edit self, box: Frame) -> LabelRows {
  var texts = List<Text>(), row_ends = List<Spot>()
  for row in box.top + 1..box.bottom {
    @refuse_partial_line(box, row)
    right = @check_walls(box, row)
    text = @grid.text_between(row, box.left, right)
    if text.is_empty() { continue }
    texts.push(text)
    row_ends.push(Spot { row, column: right })
  }

  if row_ends is [first, .., last] { @refuse_lost_line(box, first.row, last.row) }
  for end in row_ends {
    walled = Frame { ..box, right: end.column }
    @refuse_loose_wall(walled, end.row)
    @refuse_overtyped_line(walled, end.row)
    @refuse_shifted_border(walled, end.row)
  }

  if not texts.is_empty() {
    @refuse_lost_wall(box, box.top + 1, box.top)
    @refuse_lost_wall(box, box.bottom - 1, box.bottom)
  }

  LabelRows { texts, ends: row_ends }
}

// Checks both of a box's walls in one row, and returns the column of the right one.
pub fn Sheet.check_walls(edit self, box: Frame, row: Int) -> Int {
  @check_wall(box, row, box.left, opposite: box.right)
  end = @grid.last_column(row)
  if box.right == @outline.right and end != box.right {
    // Editing a label often pushes the chart's right edge in or out. But if a bar is still at the
    // edge, what follows may be the next row, whose wall makes "||" with it.
    if @grid.mark(row, box.right) is not :bar and @is_next_wall(row, box.left, end) {
      @warn(Spot { row, column: end }, :ragged_edge)
      return end
    }

    if end > box.right { fail Fault.outside_chart.at(row, end) }
  }

  @check_wall(box, row, box.right, opposite: box.left)
  box.right
}

// A wall with no room before it may be the end of a line that has lost all of its dashes.
fn Sheet.is_next_wall(self, row: Int, left: Int, column: Int) -> Bool {
  column > left + 1
    and @grid.is_lone_bar(row, column)
    and not marks.has_lone_bar(@grid.text_between(row, left, column))
}

fn Sheet.check_wall(edit self, box: Frame, row: Int, wall: Int, opposite: Int) {
  if @grid.is_wall(row, wall) { return }

  is_gap = @grid.mark(row, wall) is :blank and @grid.text_between(row, wall, wall + 1).is_empty()
  if not is_gap or not @is_harmless_gap(box, row, wall, opposite) {
    fail Fault.broken_wall.at(row, wall)
  }

  @warn(Spot { row, column: wall }, :gap)
}

fn Sheet.is_edge(self, column: Int) -> Bool { column == @outline.left or column == @outline.right }

fn Sheet.is_harmless_gap(self, box: Frame, row: Int, wall: Int, opposite: Int) -> Bool {
  text = @grid.text_between(row, box.left, box.right)

  if text.is_empty() {
    // In a row that's too long or too short, one wall may have been pushed into another's place.
    is_only_box = @is_edge(wall) and @is_edge(opposite)
    if not is_only_box and @is_ragged(row) { return false }

    // An empty row has nothing to own, and a plain wall opposite shows that no line crossed it.
    return @grid.mark(row, opposite) is :bar
  }

  // Beyond the chart's edge, there is no other box that the text could belong to.
  @is_edge(wall) and @grid.is_wall(row, opposite) and not marks.has_lone_bar(text)
}

// Refuses a line that leaves a wall and doesn't reach the other one, or that isn't made of dashes.
pub fn Sheet.refuse_partial_line(self, box: Frame, row: Int) {
  text = @grid.text_between(row, box.left, box.right)
  for (wall, inward) in [(box.left, 1), (box.right, -1)] {
    var end = wall + inward
    while box.left < end < box.right and @grid.mark(row, end) is :dash { end += inward }

    // A tight label such as "|i--|" may touch a plain wall with two dashes.
    allowed = if @grid.mark(row, wall) is :corner { 0 } else { 2 }
    dashes = (end - wall).abs() - 1
    if dashes > allowed or (dashes > 0 and is_bare(text)) { fail Fault.broken_line.at(row, end) }
  }

  fills_row = text.size >= 3 and text.size == box.right - box.left - 1
  if fills_row and text.bytes.all(byte => byte is '_' | '=' | '~') {
    fail Fault.unknown_line.at(row, box.left + 1)
  }
}

// A box has at least one row, so no line can have been in its first or its last.
fn Sheet.refuse_overtyped_line(self, box: Frame, row: Int) {
  if row == box.top + 1 or row == box.bottom - 1 { return }
  fills_box = [box.left + 1, box.right - 1].all(column => @grid.mark(row, column) is not :blank)

  // A tilde at the end may only say that the word goes on in the next row.
  text = @grid.text_between(row, box.left, box.right).trim_suffix("~")
  if marks.looks_ruled(text, fills_box) { fail Fault.unknown_line.at(row, box.left + 1) }
}

// Says whether a row has nothing but what a line would leave behind.
fn is_bare(text: Str) -> Bool {
  text.chars.all(char => marks.mark_of(char) is :blank | :dash | :corner)
}

// Several rows of text are two steps, and not one, if a line used to run among them.
fn Sheet.refuse_lost_line(self, box: Frame, first: Int, last: Int) {
  for row in first..=last {
    text = @grid.text_between(row, box.left, box.right)
    joins_corners = @grid.mark(row, box.left) is :corner and @grid.mark(row, box.right) is :corner
    dashes = text.char_list().count(char => marks.mark_of(char) is :dash)
    if is_bare(text) and (joins_corners or dashes > 1) {
      end = @grid.find_last(row, box.left, box.right, mark => mark is not :blank) else box.left
      fail Fault.broken_line.at(row, end + 1)
    }

    // A line that's drawn as "|-----|" leaves only an empty row if it's erased.
    if text.is_empty() { fail Fault.blank_row.at(row, box.left + 1) }
  }
}

// A bar that stands at the start of a row, or right below another, is a wall that joins nothing.
fn Sheet.refuse_loose_wall(self, box: Frame, row: Int) {
  if labels.is_quoted_row(@grid.text_between(row, box.left, box.right)) { return }
  for column in box.left + 1..box.right {
    if not @grid.is_lone_bar(row, column) { continue }
    is_first =
      @grid.mark(row, column + 1) is :blank and @grid.text_between(row, box.left, column).is_empty()
    is_stacked = row - 1 > box.top and @grid.is_lone_bar(row - 1, column)
    if is_first or is_stacked { fail Fault.stray_wall.at(row, column) }
  }
}

// In a row that doesn't end at the chart's edge, any border may have been pushed into a label.
fn Sheet.refuse_shifted_border(self, box: Frame, row: Int) {
  if not @is_ragged(row) { return }
  text = @grid.text_between(row, box.left, box.right)
  if marks.looks_drawn(text) and not labels.is_quoted_row(text) {
    column = @grid.find(row, box.left, box.right, mark => mark is :bar | :corner | :dash)
    fail Fault.broken_wall.at(row, column else box.right)
  }
}

// A bar is also a wall if it meets a corner in the border beside its row.
fn Sheet.refuse_lost_wall(self, box: Frame, row: Int, border: Int) {
  if labels.is_quoted_row(@grid.text_between(row, box.left, box.right)) { return }
  for column in box.left + 1..box.right {
    if @grid.mark(border, column) is :corner and @grid.is_lone_bar(row, column) {
      fail Fault.stray_wall.at(row, column)
    }
  }
}

pub fn Sheet.note_corners(edit self, box: Frame) {
  for row in [box.top, box.bottom] {
    for column in box.left..=box.right { @note_if_corner(row, column) }
    for column in [box.left, box.right] { @corners_of_boxes.add(Spot { row, column }) }
  }

  for row in box.top + 1..box.bottom {
    for column in [box.left, box.right] { @note_if_corner(row, column) }
  }
}

fn Sheet.note_if_corner(edit self, row: Int, column: Int) {
  if @grid.mark(row, column) is :corner { @corners_seen.add(Spot { row, column }) }
}

// Call this when every box has been read.
pub fn Sheet.refuse_stray_corners(self) {
  for spot in @corners_seen {
    if not @corners_of_boxes.has(spot) { fail Problem { spot, fault: :stray_corner } }
  }
}

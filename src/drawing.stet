// Draws procedures as charts.
import ./canvas { Canvas }
import ./labels
import ./layout
import ./marks
import ./procedure { Branch, Procedure, Statement }
import ./quoting { LeftSlants }
import ./reading
import ./source { Warning }
import ./wrapping

pub data TooNarrow { least_width: Int }

pub fn draw(procedures: [Procedure], width: Int) -> List<Text> {
  claim if succeeds { result.all(line => labels.width(line) <= width) }
  claim if succeeds { reads_as(result, procedures) }

  least_width = procedures.map(each => layout.right_wall(each.body, 0, :split_words) + 1).max()
  if least_width is some(least) and least > width { fail TooNarrow { least_width: least } }

  var lines = List<Text>()
  for each in procedures {
    if not lines.is_empty() { lines.push("") }
    if each.name is some(name) { lines.append(wrapping.wrap("procedure {name}", _ => width)) }
    lines.append(draw_chart(each.body, width).lines())
  }

  if not lines.all(line => labels.width(line) <= width) { panic("the chart came out too wide") }
  if not reads_as(lines, procedures) { panic("the chart doesn't read back as its procedure") }
  lines
}

pub fn reads_as(lines: [Text], procedures: [Procedure]) -> Bool {
  var warnings = List<Warning>()
  found = reading.read(lines, edit warnings) catch _ { return false }
  warnings.is_empty() and procedure.are_same(found, procedures)
}

// A chart while it's being drawn.
type Draft { canvas: Canvas, left_slants: LeftSlants }

fn draw_chart(body: [Statement], width: Int) -> Canvas {
  right = min(width - 1, layout.right_wall(body, 0, :one_row))
  var draft = Draft { canvas: Canvas.new(right + 1), left_slants: LeftSlants.new() }
  bottom = draw_block(edit draft, body, Slot { top: 0, left: 0, right })
  draft.canvas.line(bottom, 0, right)
  for column in [0, right] { draft.canvas.wall(column, 0, bottom) }
  take draft.canvas
}

// A frame whose bottom isn't known yet. Each function below fills one, and returns the row for the
// line under what it drew. Whatever comes next draws that line.
type Slot { top: Int, left: Int, right: Int }

fn draw_block(edit draft: Draft, block: [Statement], slot: Slot) -> Int {
  if block.is_empty() {
    draft.canvas.line(slot.top, slot.left, slot.right)
    return slot.top + 2
  }

  var top = slot.top
  for statement in block {
    draft.canvas.line(top, slot.left, slot.right)
    top = draw_statement(edit draft, statement, Slot { ..slot, top })
  }

  top
}

fn draw_statement(edit draft: Draft, statement: Statement, slot: Slot) -> Int {
  match statement.shape {
    :step => draw_step(edit draft, statement.label, slot)
    :test_first(body) => {
      top = draw_test(edit draft.canvas, statement.label, slot)
      left = layout.loop_wall(slot.left)
      draft.canvas.open_wall(top, left)
      draw_block(edit draft, body, Slot { ..slot, top, left })
    }
    :test_last(body) => {
      left = layout.loop_wall(slot.left)
      top = draw_block(edit draft, body, Slot { ..slot, left })
      draft.canvas.wall(left, slot.top, top)
      draft.canvas.line(top, left, slot.right)
      draw_test(edit draft.canvas, statement.label, Slot { ..slot, top })
    }
    :choice(yes, no) => {
      divider = layout.divider(yes, no, slot.left, slot.right)
      top = draw_choice_head(edit draft.canvas, statement.label, slot, divider)
      draft.canvas.open_wall(top, divider)
      yes_bottom = draw_block(edit draft, yes, Slot { ..slot, top, right: divider })
      no_bottom = draw_block(edit draft, no, Slot { ..slot, top, left: divider })
      max(yes_bottom, no_bottom)
    }
    :case(branches) => draw_case(edit draft, statement.label, branches, slot)
  }
}

fn draw_step(edit draft: Draft, label: Str, slot: Slot) -> Int {
  room = layout.label_room(slot.left, slot.right)
  rows = wrapping.wrap_step(label, room, slot.top + 1, edit draft.left_slants)
  draw_rows(edit draft.canvas, rows, slot)
}

fn draw_test(edit canvas: Canvas, label: Str, slot: Slot) -> Int {
  draw_rows(edit canvas, wrapping.wrap(label, _ => layout.label_room(slot.left, slot.right)), slot)
}

fn draw_rows(edit canvas: Canvas, rows: [Text], slot: Slot) -> Int {
  for index, text in rows { canvas.write(slot.top + 1 + index, slot.left + 2, text) }
  slot.top + rows.size + 1
}

// |\      condition      /|
// | \________   ________/ |
// | yes      \ /       no |
fn draw_choice_head(edit canvas: Canvas, condition: Str, slot: Slot, divider: Int) -> Int {
  last = draw_slants(edit canvas, condition, slot) + 1
  for column in divider - 1..=divider + 1 { canvas.stroke(last - 1, column, ' ') }
  canvas.write(last, slot.left + 2, "yes")
  canvas.stroke(last, divider - 1, '\\')
  canvas.stroke(last, divider + 1, '/')
  canvas.write(last, slot.right - 3, "no")
  last + 1
}

// Returns the flat row, which is the last that it draws.
fn draw_slants(edit canvas: Canvas, label: Str, slot: Slot) -> Int {
  rows = wrapping.wrap(label, index => layout.condition_room(slot.left, slot.right, index))
  for index in 0..=rows.size {
    row = slot.top + 1 + index
    inset = 1 + min(index, layout.most_inset)
    canvas.stroke(row, slot.left + inset, '\\')
    canvas.stroke(row, slot.right - inset, '/')
    if rows.get(index) is some(text) {
      canvas.write(row, (slot.left + slot.right + 1 - labels.width(text)) / 2, text)
    } else {
      for column in slot.left + inset + 1..slot.right - inset { canvas.stroke(row, column, '_') }
    }
  }

  slot.top + rows.size + 1
}

// |\     subject     /|
// | \_______________/ |
// | one | two | three |
fn draw_case(edit draft: Draft, subject: Str, branches: [Branch], slot: Slot) -> Int {
  dividers = layout.dividers(branches, slot.left, slot.right)
  walls = List.filled(1, slot.left) + dividers + [slot.right]
  flat_row = draw_slants(edit draft.canvas, subject, slot)

  var top = flat_row
  rooms = List.filled_by(branches.size, at => layout.label_room(walls[at], walls[at + 1]))
  for at, rows in wrapping.wrap_captions(branches, rooms) {
    for index, text in rows {
      draft.canvas.write(flat_row + 1 + index, walls[at] + 2, text)
    }

    // An empty row keeps a label's bar from meeting the wall of a loop below it.
    may_meet = branches[at].body.first()?.shape is some(:test_last(_))
      and marks.has_lone_bar(rows[rows.size - 1])
    top = max(top, flat_row + rows.size + if may_meet { 2 } else { 1 })
  }

  var bottom = top
  for at, branch in branches {
    column = Slot { top, left: walls[at], right: walls[at + 1] }
    bottom = max(bottom, draw_block(edit draft, branch.body, column))
  }

  for divider in dividers {
    for row in flat_row + 1..top { draft.canvas.stroke(row, divider, '|') }
    draft.canvas.open_wall(top, divider)
  }

  bottom
}

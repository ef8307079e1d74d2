// Finds the charts in a text, and reads each one's boxes as statements.
//
// A frame is cut into bands at the lines that cross all of it, and a band's shape says what it is.
import ./barred_heads
import ./boxes { Sheet }
import ./branch_ends
import ./cases
import ./choices
import ./cut_edges
import ./grid { Frame, Grid }
import ./heads
import ./labels
import ./loops
import ./marks
import ./procedure { Branch, Procedure, Shape, Statement }
import ./source { Fault, Spot, Warning }
import ./torn_choices

pub fn read(lines: [Text], edit warnings: List<Warning>) -> List<Procedure> {
  grid = Grid.new(lines)
  var procedures = List<Procedure>()
  for chart in find_charts(lines, grid) {
    cut_edges.refuse_cut(grid, chart.outline)
    var sheet = Sheet.new(grid, chart.outline)
    body = read_block(edit sheet, chart.outline)
    sheet.refuse_stray_corners()
    warnings.extend(sheet.warnings.keys())
    procedures.push(Procedure { name: chart.name, body })
  }

  procedures
}

type Chart { name: Text?, outline: Frame }

fn find_charts(lines: [Text], grid: Grid) -> List<Chart> {
  var charts = List<Chart>(), title_rows = List<Int>(), row = 0
  while row < lines.size {
    text = lines[row].trim()
    if is_part_of_chart(text) {
      outline = outline_from(lines, grid, row)
      name = name_in(labels.unwrap(title_rows.map(at => copy lines[at].trim())))

      // Without a title, this could be the lower half of a chart that has lost a row.
      if name is none and not charts.is_empty() { fail Fault.untitled_chart.at(row, outline.left) }
      charts.push(Chart { name, outline })
      title_rows.clear()
      row = outline.bottom
    } else if not text.is_empty() {
      title_rows.push(row)
    }

    row += 1
  }

  if charts.is_empty() { fail Fault.no_chart.at(0, 0) }
  if title_rows is [stray, ..] { fail Fault.outside_chart.at(stray, indent_of(lines[stray])) }
  charts
}

fn is_part_of_chart(text: Str) -> Bool {
  not text.is_empty() and marks.looks_drawn(text) and not labels.is_quoted_row(text)
}

fn indent_of(line: Str) -> Int { line.size - line.trim_start().size }

fn name_in(title: Str) -> Text? {
  var name = title.trim()
  if procedure.first_word(name) == "procedure" {
    name = name["procedure".size..].trim_prefix(":").trim()
  }

  if name.is_empty() { none } else { name }
}

// A chart runs from its top border to the next blank line.
fn outline_from(lines: [Text], grid: Grid, top: Int) -> Frame {
  bottom = top + (lines[top..].find_where(line => line.is_empty()) else lines.size - top) - 1
  left = min(indent_of(lines[top]), indent_of(lines[bottom]))
  for row in [top, bottom] {
    start = indent_of(lines[row])
    if top == bottom or not grid.is_line(row, start, grid.last_column(row)) {
      fail Fault.missing_border.at(row, grid.smudge(row, start, grid.last_column(row)) else start)
    }
  }

  // Some people draw every line as "|---|", so it's only a cut if the chart's other end is closed.
  if is_open_end(lines[top]) != is_open_end(lines[bottom]) {
    cut = if is_open_end(lines[top]) { top } else { bottom }
    fail Fault.cut_off.at(cut, indent_of(lines[cut]))
  }

  for row in top..=bottom {
    if indent_of(lines[row]) < left { fail Fault.outside_chart.at(row, indent_of(lines[row])) }
  }

  Frame { top, bottom, left, right: max(grid.last_column(top), grid.last_column(bottom)) }
}

fn is_open_end(border: Str) -> Bool {
  border.trim().chars.first() is some(char) and marks.runs_through(char)
}

fn read_block(edit sheet: Sheet, frame: Frame) -> List<Statement> {
  bands = sheet.bands(frame)
  var block = List<Statement>(), next = 0
  while bands.get(next) is some(band) {
    next += 1
    if loops.find(sheet, band) is some(found) {
      block.push(read_loop(edit sheet, found, band.spot()))
    } else if heads.is_head(sheet.grid, band) {
      below = bands.get(next) else fail Fault.missing_branches.at(band.bottom, band.left)
      if cases.read_head(edit sheet, band, below) is some(head) {
        next += branch_bands(edit sheet, bands[next..], head.dividers)
        branches = Frame { ..below, bottom: bands[next - 1].bottom }
        block.push(read_case(edit sheet, head, branches, band.spot()))
      } else {
        head = choices.read_head(edit sheet, band, below)
        next += branch_bands(edit sheet, bands[next..], [head.divider])
        branches = Frame { ..below, bottom: bands[next - 1].bottom }
        block.push(read_choice(edit sheet, head, branches, band.spot()))
      }
    } else {
      block.append(read_steps(edit sheet, band))
    }
  }

  block
}

// Counts the bands below a head that hold its branches. The first can't be anything else.
fn branch_bands(edit sheet: Sheet, below: [Frame], dividers: [Int]) -> Int {
  count = branch_ends.divided_bands(sheet, below, dividers)
  barred_heads.refuse_among(edit sheet, below[1..count], below.get(count))
  count
}

// An empty box has no steps.
fn read_steps(edit sheet: Sheet, box: Frame) -> List<Statement> {
  torn_choices.refuse_head_as_step(sheet.grid, box)
  sheet.note_corners(box)
  rows = sheet.label_rows(box)
  steps = labels.steps_in(rows.texts)
  var statements = List<Statement>()
  for step in steps {
    label = step.label.trim()
    row = if steps.size == 1 { box.spot().row } else { rows.ends[step.start].row }
    if not label.is_empty() {
      statements.push(Statement { label, shape: :step, spot: Spot { ..box.spot(), row } })
    }
  }

  statements
}

fn read_loop(edit sheet: Sheet, frame: loops.LoopFrame, spot: Spot) -> Statement {
  // The wording has no say in when the loop is tested.
  claim if succeeds {
    if frame.test.top < frame.body.top {
      result.shape is :test_first(_)
    } else {
      result.shape is :test_last(_)
    }
  }

  var label = torn_choices.read_loop_test(edit sheet, frame)
  if not procedure.is_loop_test(label) {
    sheet.warn(frame.test.spot(), if frame.tests_first() { :assumed_while } else { :assumed_until })
    label = if frame.tests_first() { "while {label}" } else { "until {label}" }
  }

  body = read_block(edit sheet, frame.body)
  Statement {
    label,
    shape: if frame.tests_first() { :test_first(body) } else { :test_last(body) },
    spot,
  }
}

fn read_choice(edit sheet: Sheet, head: choices.Head, branches: Frame, spot: Spot) -> Statement {
  left = read_block(edit sheet, Frame { ..branches, right: head.divider })
  right = read_block(edit sheet, Frame { ..branches, left: head.divider })
  branch_ends.check_foot(sheet.grid, branches, head.divider)

  shape: Shape = match head.yes_side {
    :left => :choice(left, right)
    :right => :choice(right, left)
  }

  Statement { label: head.condition, shape, spot }
}

fn read_case(edit sheet: Sheet, head: cases.Head, frame: Frame, spot: Spot) -> Statement {
  var branches = List<Branch>()
  for at, column in frame.split_at(head.dividers) {
    branches.push(Branch { label: head.labels[at], body: read_block(edit sheet, column) })
  }

  for divider in head.dividers { branch_ends.check_foot(sheet.grid, frame, divider) }
  Statement { label: head.subject, shape: :case(with_otherwise_last(branches)), spot }
}

fn with_otherwise_last(take branches: List<Branch>) -> List<Branch> {
  // Each branch keeps its label and its steps, and only `otherwise` changes its place.
  claim if every branch in old branches { branch.label is not none } { result == old branches }
  claim every at, branch in old branches {
    if branch.label is none
        and every earlier in (old branches)[..at] { earlier.label is not none } {
      result == (old branches)[..at] + (old branches)[at + 1..] + [branch]
    }
  }

  if branches.find_where(branch => branch.label is none) is some(at) {
    otherwise = branches.remove(at)
    branches.push(otherwise)
  }

  branches
}

// Generated charts in the styles that people draw, each with the procedure that it means. They
// follow README.md's notation, and share no code with the program's own drawing or reading.
import random
import unicode
import ./chance { pick }
import ./procedure { Branch, Procedure, Shape, Statement }
import ./source { Spot }

// The corners run from top left to bottom right, with the tees and the cross between them.
table Pen | dash: Char | bar: Char | corners: Str | slants: Str {
  ascii   | '-'        | '|'       | "+++++++++"  | `\/`
  no_tees | '-'        | '|'       | "+++|+|+++"  | `\/`
  light   | '─'        | '│'       | "┌┬┐├┼┤└┴┘"  | "\u{2572}\u{2571}"
  heavy   | '━'        | '┃'       | "┏┳┓┣╋┫┗┻┛"  | `\/`
  double  | '═'        | '║'       | "╔╦╗╠╬╣╚╩╝"  | "\u{2572}\u{2571}"
  dashed  | '┄'        | '┆'       | "╭┬╮├┼┤╰┴╯"  | `\/`
}

// A row is never broken inside one of these.
const phrases: List<Text> = [
  "pay",
  "ship",
  "it",
  "order",
  "n",
  "no",
  "10",
  "a || b",
  "x - y",
  "i--",
  "-1",
  "a / b",
  `c:\tmp`,
  "+ tax",
  "&&",
  "==",
  "...",
  "re-run",
  "my_id",
  "i; j",
  "go;",
  "漢字",
  "cafe\u{301}",
]

const widest_phrase = 6

const answer_pairs: List<(Text, Text)> = [
  ("yes", "no"),
  ("Y", "N"),
  ("true", "false"),
  ("[T]", "[F]"),
  ("then", "else"),
]

const widest_answer = 5

const otherwise_words: List<Text> = ["else", "Else", "default", "OTHERWISE"]

pub type Role = blank | text | line | wall | corner | slant

// The second column of a wide character has no glyph.
pub data Cell { glyph: Text = " ", role: Role = :blank }

pub fn Cell.is_border(self) -> Bool { @role is not :blank | :text }

pub data Sketch {
  rows: List<List<Cell>>,
  procedures: List<Procedure>,
  // The first rows of labels that make a case with two branches look like a damaged choice.
  answer_rows: List<Spot>,
  // The rows of the lines below the heads of choices that are as wide as the chart.
  choice_lines: List<Int>,
}

pub fn Sketch.lines(self) -> List<Text> {
  @rows.map(row => copy row.map(cell => cell.glyph).join("").trim_end())
}

// Says whether a sound chart looks just like a broken one here.
pub fn Sketch.looks_broken_at(self, spot: Spot) -> Bool {
  @is_between_walls(spot)
    or @has_dash_at_corner(spot)
    or @repeats_one_sign(spot)
    or @has_slash_between_walls(spot)
}

// Where a subject parts a case's wall from one above it, a slash looks like the end of a head.
fn Sketch.has_slash_between_walls(self, spot: Spot) -> Bool {
  row = @rows[spot.row]
  before = row[..spot.column].last_where(cell => cell.glyph != " ")
  after = row[spot.column + 1..].first_where(cell => cell.glyph != " ")
  below = @rows[spot.row..].map(each => each[spot.column]).first_where(cell => cell.is_border())
  @rows[spot.row - 1][spot.column].role is :corner
    and below?.role == :wall
    and (before == Cell { glyph: "/", role: :text } or after == Cell { glyph: `\`, role: :text })
}

// Two walls that end opposite each other look like one with a gap.
fn Sketch.is_between_walls(self, spot: Spot) -> Bool {
  column = @rows.map(row => row[spot.column])
  above = column[..spot.row].last_where(cell => cell.is_border())
  below = column[spot.row..].first_where(cell => cell.is_border())
  above?.role == :corner and below?.role == :corner
}

// A label's dash looks like the stub of a line if it's against a corner, or against such a gap.
fn Sketch.has_dash_at_corner(self, spot: Spot) -> Bool {
  row = @rows[spot.row]
  for at, cell in row {
    if cell != Cell { glyph: "-", role: :text } or (at - spot.column).abs() > 2 { continue }
    for column in [at - 1, at + 1] {
      if row[column].role is :corner or @is_between_walls(Spot { ..spot, column }) { return true }
    }
  }

  false
}

// A row such as "&& &&" looks like a line that was typed over.
fn Sketch.repeats_one_sign(self, spot: Spot) -> Bool {
  rest = @rows[spot.row][spot.column..]
  cells = rest[..rest.find_where(cell => cell.is_border()) else rest.size]
  glyphs = cells.map(cell => cell.glyph).filter(glyph => glyph != " ")
  glyphs.size >= 4 and Set.of(glyphs.filter(glyph => glyph is not "-" | "=")).size <= 1
}

pub fn new(edit rng: random.Rng, depth: Int) -> Sketch {
  plan = random_block(edit rng, depth)
  var artist = Artist { rng: random.new(rng.next()), pen: pick(edit rng, Pen.all) }
  left = rng.below(2) * 3
  right = left + least_span(plan) + rng.below(16)
  var foot = artist.block(plan, 0, left, right)
  foot.open_walls.extend([Spot { row: 0, column: left }, Spot { row: 0, column: right }])
  artist.close(foot, left, right)
  procedure = Procedure { name: none, body: meaning(plan) }
  Sketch {
    rows: artist.inked(),
    procedures: [procedure],
    answer_rows: artist.answer_rows,
    choice_lines: artist.choice_lines
      .filter(line => line.left == left and line.right == right)
      .map(line => line.row),
  }
}

// A chart as it looks, in which a choice's branches are its left one and then its right one.
type Plan =
  | steps(List<Label>)
  | split(Label, yes_is_left: Bool, List<Plan>, List<Plan>)
  | fan(Label, List<Column>)
  | frame(Label, test_is_above: Bool, List<Plan>)

type Label = List<Text>

// One branch of a case.
type Column { label: Label, body: List<Plan> }

fn random_label(edit rng: random.Rng) -> Label {
  var label = List<Text>()
  for _ in 0..=rng.below(3) { label.push(pick(edit rng, phrases)) }
  label
}

fn cut_after_semicolons(label: Label) -> List<Label> {
  var parts = List<Label>()
  for at, phrase in label {
    if at == 0 or label[at - 1] == "go;" { parts.push([]) }
    parts[parts.size - 1].push(phrase)
  }

  parts
}

fn random_block(edit rng: random.Rng, depth: Int) -> List<Plan> {
  var block = List<Plan>()
  for _ in 0..rng.below(4) {
    var label = random_label(edit rng)
    is_heads = rng.chance(0.5)
    block.push(match if depth == 0 { 0 } else { rng.below(4) } {
      0 => :steps(cut_after_semicolons(label))
      1 => {
        label.insert(0, pick(edit rng, ["while", "until", "for", "repeat"]))
        :frame(label, is_heads, random_block(edit rng, depth - 1))
      }
      2 => :fan(label, random_columns(edit rng, depth - 1))
      else => {
        left = random_block(edit rng, depth - 1)
        :split(label, is_heads, left, random_block(edit rng, depth - 1))
      }
    })
  }

  block
}

fn random_columns(edit rng: random.Rng, depth: Int) -> List<Column> {
  var columns = List<Column>()
  count = pick(edit rng, [2, 2, 3, 4])
  otherwise_at = rng.below(2 * count)
  while columns.size < count {
    var label = random_label(edit rng)
    if columns.size == otherwise_at { label = [pick(edit rng, otherwise_words)] }
    if columns.any(column => column.label == label) { continue }

    // With only words for yes and no, two branches would be a choice.
    if count == 2 and columns is [first] and is_answer(first.label) and is_answer(label) {
      continue
    }

    columns.push(Column { label, body: random_block(edit rng, depth) })
  }

  columns
}

fn is_answer(label: Label) -> Bool { label is ["n" | "no" | "else" | "Else"] }

fn branches_meant(columns: [Column]) -> List<Branch> {
  var labeled = List<Branch>(), last = List<Branch>()
  for column in columns {
    body = meaning(column.body)
    if otherwise_words.has(column.label[0]) {
      last.push(Branch { label: none, body })
    } else {
      labeled.push(Branch { label: column.label.join(" "), body })
    }
  }

  labeled + last
}

fn meaning(block: [Plan]) -> List<Statement> {
  block.flat_map(plan => match plan {
    :steps(labels) => labels.map(label => meant(label, :step))
    :split(label, true, left, right) => [meant(label, :choice(meaning(left), meaning(right)))]
    :split(label, false, left, right) => [meant(label, :choice(meaning(right), meaning(left)))]
    :fan(label, columns) => [meant(label, :case(branches_meant(columns)))]
    :frame(label, true, body) => [meant(label, :test_first(meaning(body)))]
    :frame(label, false, body) => [meant(label, :test_last(meaning(body)))]
  })
}

fn meant(label: Label, take shape: Shape) -> Statement {
  Statement { label: label.join(" "), shape, spot: Spot { row: 0, column: 0 } }
}

// Returns the fewest columns from a block's left wall to its right one.
fn least_span(block: [Plan]) -> Int {
  spans = block.map(plan => match plan {
    :steps(_) => widest_phrase + 1
    :split(_, _, left, right) =>
      max(least_span(left) + least_span(right), 2 * (widest_answer + 1) + widest_phrase + 1)
    :fan(_, columns) => max(columns.sum(column => column.least_span()), widest_phrase + 1 + 2 * 4)
    :frame(_, _, body) => 2 + least_span(body)
  })

  spans.max() else widest_phrase + 1
}

fn Column.least_span(self) -> Int { max(least_span(@body), unicode.display_width(@label[0]) + 1) }

// The directions in which a border leaves a cell.
data Arms { up: Bool = false, down: Bool = false, left: Bool = false, right: Bool = false }

type Artist {
  rng: random.Rng,
  pen: Pen,
  cells: Map<Spot, Cell> = Map(),
  borders: Map<Spot, Arms> = Map(),
  wall_columns: List<Int> = [],
  answer_rows: List<Spot> = [],
  choice_lines: List<Line> = [],
}

data Line { row: Int, left: Int, right: Int }

// The row for the line under what was just drawn, and the tops of the walls that end at that line.
data Foot { row: Int, open_walls: List<Spot> = [] }

fn Artist.close(edit self, foot: Foot, left: Int, right: Int) {
  for column in left..right {
    @borders.get_or_insert(Spot { row: foot.row, column }, Arms {}).right = true
    @borders.get_or_insert(Spot { row: foot.row, column: column + 1 }, Arms {}).left = true
  }

  for top in foot.open_walls {
    for row in top.row..foot.row {
      @borders.get_or_insert(Spot { ..top, row }, Arms {}).down = true
      @borders.get_or_insert(Spot { ..top, row: row + 1 }, Arms {}).up = true
    }
  }
}

fn Artist.block(edit self, block: [Plan], top: Int, left: Int, right: Int) -> Foot {
  var foot = Foot { row: top }
  for plan in block {
    @close(foot, left, right)
    foot = @statement(plan, foot.row, left, right)
  }

  // An empty box fills an empty block, and sometimes the space below a short one.
  if not block.is_empty() and @rng.chance(0.9) { return foot }
  @close(foot, left, right)
  Foot { row: foot.row + 2 }
}

fn Artist.statement(edit self, plan: Plan, top: Int, left: Int, right: Int) -> Foot {
  match plan {
    :steps(labels) => @box(labels, top, left, right)
    :frame(label, test_is_above, body) => {
      column = @wall_between(left + 2, right - least_span(body))
      body_top = if test_is_above { @box([label], top, left, right).row } else { top }
      var foot = @block(body, body_top, column, right)
      foot.open_walls.push(Spot { row: body_top, column })
      if test_is_above { return foot }
      @close(foot, column, right)
      @box([label], foot.row, left, right)
    }
    :split(label, yes_is_left, left_branch, right_branch) => {
      column = @wall_between(left + least_span(left_branch), right - least_span(right_branch))
      row = @head(label, yes_is_left, top, left, column, right)
      @choice_lines.push(Line { row, left, right })
      first = @block(left_branch, row, left, column)
      second = @block(right_branch, row, column, right)
      Foot {
        row: max(first.row, second.row),
        open_walls: first.open_walls + second.open_walls + [Spot { row, column }],
      }
    }
    :fan(subject, columns) => @fan(subject, columns, top, left, right)
  }
}

fn Artist.fan(
  edit self,
  subject: Label,
  columns: [Column],
  top: Int,
  left: Int,
  right: Int,
) -> Foot {
  var walls: List<Int> = [left]
  for at in 1..columns.size {
    rest = columns[at..].sum(column => column.least_span())
    walls.push(@wall_between(walls[at - 1] + columns[at - 1].least_span(), right - rest))
  }

  walls.push(right)
  last_slant = @subject(subject, top, left, right)
  var line = last_slant
  for at, column in columns {
    line = max(line, @box([column.label], last_slant, walls[at], walls[at + 1]).row)
  }

  if columns.size == 2 {
    row = last_slant + if @words_in(last_slant + 1, left, right).is_empty() { 2 } else { 1 }
    words = @words_in(row, left, right)
    if words.size <= 2 and words.all(word => is_answer([word])) {
      @answer_rows.push(Spot { row, column: left + 1 })
    }
  }

  // The walls run up into the head, and end there without a corner.
  for wall in walls[1..columns.size] {
    for row in last_slant + 1..line { @put("{@pen.bar}", :wall, row, wall) }
    @borders.get_or_insert(Spot { row: line, column: wall }, Arms {}).up = true
  }

  var foot = Foot { row: line }
  for at, column in columns {
    branch = @block(column.body, line, walls[at], walls[at + 1])
    foot.row = max(foot.row, branch.row)
    foot.open_walls += branch.open_walls
    if at > 0 { foot.open_walls.push(Spot { row: line, column: walls[at] }) }
  }

  foot
}

// Returns the words on both sides of a wall that isn't drawn yet.
fn Artist.words_in(self, row: Int, left: Int, right: Int) -> List<Text> {
  var text = ""
  for column in left + 1..right { text.add(@cells.get(Spot { row, column })?.glyph else " ") }
  text.words().map(word => copy word)
}

// Draws a case's slants, which may end in a flat row or an empty one, and returns their last row.
fn Artist.subject(edit self, subject: Label, top: Int, left: Int, right: Int) -> Int {
  var row = top
  for text in @wrapped(subject, right - left - 1 - 2 * subject.size) {
    row += 1
    @slants(row, left + row - top, right - (row - top))
    @place(text, row, left + row - top, right - (row - top))
  }

  style = pick(edit @rng, HeadStyle.all)
  if style is :compact { return row }
  row += 1
  inset = row - top
  @slants(row, left + inset, right - inset)
  if style is :flat {
    for column in left + inset + 1..right - inset { @put("_", :slant, row, column) }
  }

  row
}

// People line their walls up, so this often picks a column that has had one already.
fn Artist.wall_between(edit self, low: Int, high: Int) -> Int {
  used = @wall_columns.filter(column => low <= column <= high)
  fresh = min(low + @rng.below(10), high)
  column = if @rng.chance(0.5) and not used.is_empty() { pick(edit @rng, used) } else { fresh }
  @wall_columns.push(column)
  column
}

// Each label begins on a new row.
fn Artist.box(edit self, labels: [Label], top: Int, left: Int, right: Int) -> Foot {
  var row = top + if @rng.chance(0.1) { 1 } else { 0 }
  for label in labels {
    for text in @wrapped(label, right - left - 1) {
      row += 1
      @place(text, row, left, right)
    }
  }

  Foot { row: row + if @rng.chance(0.1) { 2 } else { 1 } }
}

type HeadStyle = compact | pointed | flat

// Draws a head in one of the styles of examples/slants.txt, and returns the row below it.
fn Artist.head(
  edit self,
  condition: Label,
  yes_is_left: Bool,
  top: Int,
  left: Int,
  divider: Int,
  right: Int,
) -> Int {
  // If a last row such as "\ no /" lost both its slants, it would be a sound row of answers.
  ends_in_answer = condition[condition.size - 1] is "n" | "no"
  style = if ends_in_answer { :pointed } else { pick(edit @rng, HeadStyle.all) }
  beside_answers = widest_answer + 1
  var row = top, inset = 0
  for text in @wrapped(condition, right - left - 2 * beside_answers - 1) {
    row += 1
    inset = if style is :compact { beside_answers } else { inset + 1 }
    @slants(row, left + inset, right - inset)
    @place(text, row, left + inset, right - inset)
  }

  var left_end = left + beside_answers, right_end = right - beside_answers
  match style {
    :compact => {}
    :pointed => {
      row += 1
      @slants(row, left_end, right_end)
    }
    :flat => {
      @slants(row + 1, left + inset + 1, right - inset - 1)
      for column in left + inset + 2..right - inset - 1 { @put("_", :slant, row + 1, column) }
      row += 2
      @put(pick(edit @rng, ["V", " ", "{@pen.bar}"]), :slant, row, divider)
      left_end = divider
      right_end = divider
    }
  }

  (yes, no) = pick(edit @rng, answer_pairs)
  left_out = @rng.below(4)
  if left_out != 0 {
    @place(if yes_is_left { yes } else { no }, row, left, left_end)
  }

  if left_out != 1 {
    @place(if yes_is_left { no } else { yes }, row, right_end, right)
  }

  row + 1
}

fn Artist.slants(edit self, row: Int, left: Int, right: Int) {
  pair = @pen.slants.char_list()
  @put("{pair[0]}", :slant, row, left)
  @put("{pair[1]}", :slant, row, right)
}

fn Artist.wrapped(edit self, label: Label, room: Int) -> List<Text> {
  var rows = List<Text>()
  for phrase in label {
    if edit rows.last() is some(row)
        and unicode.display_width("{row} {phrase}") <= room
        and @rng.chance(0.7) {
      row.add(" {phrase}")
    } else {
      rows.push(phrase)
    }
  }

  rows
}

// Writes between two columns: against either of them, a space from the left one, or in the middle.
fn Artist.place(edit self, text: Str, row: Int, left: Int, right: Int) {
  spare = right - left - 1 - unicode.display_width(text)
  var column = left + 1 + pick(edit @rng, [0, min(1, spare), min(1, spare), spare / 2, spare])
  for glyph in unicode.graphemes(text) {
    @put(glyph, :text, row, column)
    if unicode.display_width(glyph) == 2 { @put("", :text, row, column + 1) }
    column += unicode.display_width(glyph)
  }
}

fn Artist.put(edit self, glyph: Str, role: Role, row: Int, column: Int) {
  @cells[Spot { row, column }] = Cell { glyph, role }
}

fn Artist.inked(self) -> List<List<Cell>> {
  corner = @borders.keys().max_by(spot => (spot.row, spot.column)) else panic("it has a border")
  var rows = List.filled(corner.row + 1, List.filled(corner.column + 1, Cell {}))
  for spot, cell in @cells { rows[spot.row][spot.column] = cell }
  for spot, arms in @borders { rows[spot.row][spot.column] = @pen.cell(arms) }
  rows
}

fn Pen.cell(self, arms: Arms) -> Cell {
  if not (arms.up or arms.down) { return Cell { glyph: "{@dash}", role: :line } }
  if not (arms.left or arms.right) { return Cell { glyph: "{@bar}", role: :wall } }
  row = if not arms.up { 0 } else if arms.down { 1 } else { 2 }
  column = if not arms.left { 0 } else if arms.right { 1 } else { 2 }
  Cell { glyph: "{@corners.char_list()[3 * row + column]}", role: :corner }
}

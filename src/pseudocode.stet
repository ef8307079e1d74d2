// Reads and writes pseudocode, in which indentation alone shows the nesting.
import ./exits { Place }
import ./procedure { Branch, Procedure, Statement, first_word, is_loop_test, is_one_word }
import ./source { Fault, Problem, Spot }

const indent_unit = "  "
const step_prefix = "step:"
const stranded_mark = "# stranded after an exit: the rest of this block never runs"

// What a line is, going by its text alone. A `when` or an `otherwise` is plain, since only a case
// above it makes it more than a step.
type Kind =
  | comment
  | heading
  | choice
  | else_line
  | loop_test
  | repeat
  | pass
  | block_end
  | marked_step
  | plain

fn kind_of(text: Str) -> Kind {
  lower = text.lower_ascii()
  if lower.starts_with("#") { return :comment }
  if lower.starts_with(step_prefix) { return :marked_step }

  // Unlike the other keywords, this one leaves nothing in the chart, and "Pass" may be a verdict.
  if text == "pass" { return :pass }
  if lower.strip_prefix("end") is some(rest)
      and rest.trim() is "" | "if" | "while" | "for" | "loop" | "procedure" {
    return :block_end
  }

  match first_word(text) {
    "procedure" => :heading
    "if" => :choice
    "else" => :else_line
    "while" | "until" | "for" | "foreach" => :loop_test
    "repeat" | "do" if is_one_word(text) => :repeat
    // "repeat 3 times" and "case closed" are both plain, unless they have a body below.
    else => :plain
  }
}

pub fn write(procedures: [Procedure]) -> Text {
  claim result == file_text(procedures, procedures.size)
  claim reads_as(result, procedures)

  var out = ""
  for each in procedures {
    if not out.is_empty() { out.add("\n") }
    if each.name is some(name) {
      write_under(edit out, "procedure {name}", each.body, :in_no_loop, "")
    } else {
      write_block(edit out, each.body, :in_no_loop, "")
    }
  }

  if not reads_as(out, procedures) { panic("the pseudocode doesn't read back as its procedure") }
  out
}

pub fn reads_as(code: Str, procedures: [Procedure]) -> Bool {
  found = read(code) catch _ { return false }
  procedure.are_same(found, procedures)
}

fn write_under(edit out: Text, header: Str, body: [Statement], place: Place, indent: Str) {
  claim out == (old out).bytes + text_under(header, body, place, indent)

  out.add("{indent}{header}\n")
  write_block(edit out, body, place, indent + indent_unit)
}

fn write_block(edit out: Text, block: [Statement], place: Place, indent: Str) {
  claim out == (old out).bytes + block_text(block, place, indent, block.size)

  if block.is_empty() { out.add("{indent}pass\n") }
  reached = exits.reached_count(block, place)
  for index, statement in block {
    invariant out == (old out).bytes + block_text(block, place, indent, index)

    if index == reached { out.add("{indent}{stranded_mark}\n") }

    label = statement.label
    match statement.shape {
      :step if kind_of(label) is :plain => out.add("{indent}{label}\n")
      :step => out.add("{indent}{step_prefix} {label}\n")
      :choice(yes, no) => {
        write_under(edit out, "if {label}", yes, place, indent)
        if not no.is_empty() { write_under(edit out, "else", no, place, indent) }
      }
      :case(branches) => {
        out.add("{indent}case {label}\n")
        write_branches(edit out, branches, place, indent + indent_unit)
      }
      :test_first(body) => write_under(edit out, label, body, :in_loop, indent)
      :test_last(body) => {
        write_under(edit out, "repeat", body, :in_loop, indent)
        out.add("{indent}{label}\n")
      }
    }
  }
}

fn write_branches(edit out: Text, branches: [Branch], place: Place, indent: Str) {
  claim out == (old out).bytes + branches_text(branches, place, indent, branches.size)

  for branch in branches {
    match branch.label {
      some(label) => write_under(edit out, "when {label}", branch.body, place, indent)
      none => write_under(edit out, "otherwise", branch.body, place, indent)
    }
  }
}

// The text that has to be written for the first `count` procedures.
pub spec fn file_text(procedures: [Procedure], count: Int) -> [u8] {
  if count <= 0 or count > procedures.size { return [] }
  earlier = file_text(procedures, count - 1)
  last = procedures[count - 1]
  text = match last.name {
    some(name) => text_under("procedure ".bytes + name.bytes, last.body, :in_no_loop, [])
    none => block_text(last.body, :in_no_loop, [], last.body.size)
  }

  if earlier.size == 0 { text } else { earlier + ['\n'] + text }
}

// The mark goes before a statement that can't run, if the one above it can.
spec fn block_text(block: [Statement], place: Place, indent: [u8], count: Int) -> [u8] {
  if block.size == 0 { return line_text(indent, "pass") }
  if count <= 0 or count > block.size { return [] }
  is_first_stranded = not exits.block_may_end(block, place, count - 1, :next_statement)
    and exits.block_may_end(block, place, count - 2, :next_statement)
  mark: [u8] = if is_first_stranded { line_text(indent, stranded_mark) } else { [] }
  block_text(block, place, indent, count - 1)
    + mark
    + statement_text(block[count - 1], place, indent)
}

spec fn statement_text(statement: Statement, place: Place, indent: [u8]) -> [u8] {
  label = statement.label.bytes
  match statement.shape {
    :step if kind_of(statement.label) is :plain => line_text(indent, label)
    :step => line_text(indent, "step: ".bytes + label)
    :choice(yes, no) if no.size == 0 => text_under("if ".bytes + label, yes, place, indent)
    :choice(yes, no) =>
      text_under("if ".bytes + label, yes, place, indent) + text_under("else", no, place, indent)
    :case(branches) => line_text(indent, "case ".bytes + label)
      + branches_text(branches, place, indent + "  ".bytes, branches.size)
    :test_first(body) => text_under(label, body, :in_loop, indent)
    :test_last(body) => text_under("repeat", body, :in_loop, indent) + line_text(indent, label)
  }
}

spec fn branches_text(branches: [Branch], place: Place, indent: [u8], count: Int) -> [u8] {
  if count <= 0 or count > branches.size { return [] }
  last = branches[count - 1]
  text = match last.label {
    some(label) => text_under("when ".bytes + label.bytes, last.body, place, indent)
    none => text_under("otherwise", last.body, place, indent)
  }

  branches_text(branches, place, indent, count - 1) + text
}

spec fn text_under(header: [u8], body: [Statement], place: Place, indent: [u8]) -> [u8] {
  line_text(indent, header) + block_text(body, place, indent + "  ".bytes, body.size)
}

spec fn line_text(indent: [u8], text: [u8]) -> [u8] { indent + text + ['\n'] }

// The spot's column is the line's indentation.
type Line { text: Text, kind: Kind, spot: Spot }

fn Line.problem(self, fault: Fault) -> Problem { Problem { spot: @spot, fault } }

fn Line.after(self, keyword: Str) -> Text {
  rest = @text[keyword.size..].trim_prefix(":").trim()
  if rest.is_empty() { fail @problem(:missing_label) }
  rest
}

type Parser { unread: Deque<Line> }

pub fn read(code: [u8]) -> List<Procedure> {
  var parser = Parser.new(code), procedures = List<Procedure>()
  first = parser.unread.first() else fail Fault.no_procedure.at(0, 0)
  margin = first.spot.column
  if first.kind is not :heading {
    procedures.push(Procedure { name: none, body: parser.block(margin) })
  }

  while parser.next_at(margin) is some(line) {
    if line.kind is not :heading { fail line.problem(:outside_procedure) }
    procedures.push(Procedure { name: line.after("procedure"), body: parser.body_of(line) })
  }

  if parser.unread.first() is some(line) { fail line.problem(:bad_indent) }
  procedures
}

fn Parser.new(code: [u8]) -> Parser {
  var unread = Deque<Line>(), has_tabs = false, has_spaces = false
  for row, line in source.clean_lines(code) {
    text = line.text.trim_start()
    kind = kind_of(text)
    if text.is_empty() or kind is :comment { continue }
    column = line.text.size - text.size

    // The file can't say how wide its tabs were, so they can't be compared with spaces.
    has_tabs = has_tabs or line.indents_by_tab
    has_spaces = has_spaces or line.indents_by_space
    if has_tabs and has_spaces { fail Fault.mixed_indent.at(row, column) }
    unread.push_back(Line { text, kind, spot: Spot { row, column } })
  }

  Parser { unread }
}

// Returns the kind of the next line, or none if the block with this indentation has ended.
fn Parser.kind_at(self, indent: Int) -> Kind? {
  line = try @unread.first()
  if line.spot.column > indent { fail line.problem(:bad_indent) }
  if line.spot.column == indent { line.kind } else { none }
}

fn Parser.next_at(edit self, indent: Int) -> Line? {
  if @kind_at(indent) is none { none } else { @unread.pop_front() }
}

fn Parser.has_body(self, header: Line) -> Bool {
  @unread.first() is some(line) and line.spot.column > header.spot.column
}

fn Parser.body_of(edit self, header: Line) -> List<Statement> {
  if not @has_body(header) { fail header.problem(:missing_body) }
  indent = @unread[0].spot.column
  body = @block(indent)
  if @next_at(indent) is some(heading) { fail heading.problem(:nested_procedure) }
  body
}

// Reads statements up to a line that's indented less, or that begins a procedure.
fn Parser.block(edit self, indent: Int) -> List<Statement> {
  var block = List<Statement>()
  while @kind_at(indent) != :heading and @next_at(indent) is some(line) {
    if line.kind is not :pass { block.push(@statement(line)) }
  }

  block
}

fn Parser.statement(edit self, line: Line) -> Statement {
  spot = line.spot
  match line.kind {
    :choice => @choice(line)
    :repeat => {
      body = @body_of(line)
      last = @next_at(spot.column) else fail line.problem(:repeat_without_test)
      if not is_loop_test(last.text) or @has_body(last) { fail line.problem(:repeat_without_test) }
      Statement { label: last.text, shape: :test_last(body), spot }
    }
    :loop_test | :plain if is_loop_test(line.text) and @has_body(line) => {
      Statement { label: line.text, shape: :test_first(@body_of(line)), spot }
    }
    :plain if @has_body(line) and first_word(line.text) == "case" => @case(line)
    :plain => Statement { label: line.text, shape: :step, spot }
    :marked_step => Statement { label: line.after(step_prefix), shape: :step, spot }
    :loop_test => fail line.problem(if @has_body(line) { :missing_label } else { :missing_body })
    :else_line => fail line.problem(:stray_else)
    :block_end => fail line.problem(:stray_end)
    :comment | :heading | :pass => panic("this kind of line isn't a statement")
  }
}

fn Parser.choice(edit self, line: Line) -> Statement {
  label = line.after("if")
  yes = @body_of(line)
  Statement { label, shape: :choice(yes, @else_branch(line.spot.column)), spot: line.spot }
}

fn Parser.else_branch(edit self, indent: Int) -> List<Statement> {
  if @kind_at(indent) != :else_line { return [] }
  line = @next_at(indent) else panic("the line was just seen")
  if is_one_word(line.text) { return @body_of(line) }

  text = line.after("else")
  if kind_of(text) is not :choice { fail line.problem(:stray_else) }
  [@choice(Line { text, kind: :choice, spot: line.spot })]
}

fn Parser.case(edit self, header: Line) -> Statement {
  claim if succeeds {
    result.shape is :case(found) and found.size >= 2 and is_well_labeled(found)
  }

  subject = header.after("case")
  indent = @unread[0].spot.column
  var branches = List<Branch>(), labels = Set<Text?>()
  while @next_at(indent) is some(line) {
    invariant every branch in branches { labels.has(branch.label) }

    label = line.branch_label()
    if labels.has(none) {
      fail line.problem(if label is none { :second_otherwise } else { :late_when })
    }

    if not labels.add(label) { fail line.problem(:repeated_label) }
    if not @has_body(line) { fail line.problem(:missing_branch_body) }
    branches.push(Branch { label, body: @body_of(line) })
  }

  if branches.size < 2 { fail header.problem(:one_branch) }
  Statement { label: subject, shape: :case(branches), spot: header.spot }
}

// Each branch has a label of its own, and only the last may be `otherwise`.
spec fn is_well_labeled(branches: [Branch]) -> Bool {
  every later in 0..branches.size {
    every at in 0..later {
      branches[at].label is not none and branches[at].label != branches[later].label
    }
  }
}

// Returns none for `otherwise`.
fn Line.branch_label(self) -> Text? {
  keyword = first_word(@text)
  if keyword == "when" { return @after("when") }
  if not is_one_word(@text) or not procedure.means_otherwise(keyword) {
    fail @problem(:stray_case_line)
  }

  none
}

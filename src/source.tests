// Tests how tabs and other spaces are evened out.
import server/scenarios { CommandResult, run_command }
import ./main { with_tool }
import ./outcomes { converted }
import ./pseudocode

test "every kind of space indents pseudocode and pads a box as plain ones do" {
  // These two join or part the letters around them, so they're text.
  joiners = ['\u{200c}', '\u{200d}']
  for code in 0..=0xffff {
    char = Char.of(u32(code)) else continue
    if not "{char}".is_blank() or char.is_unsafe_to_print() or joiners.has(char) { continue }
    gap = "{char}" + " ".repeat(2 - unicode.char_width(char))

    procedures = pseudocode.read("if a\n  b\n{gap}c{gap}")
    expect pseudocode.write(procedures) == "if a\n  b\n  c\n"
    expect converted("+-----+\n|{gap}a{gap}|\n+-----+\n|{gap} {gap}|\n+-----+\n{gap}") == "a"
  }
}

test "a chart may have both tabs and spaces" with scenarios {
  with_tool(() => {
    expect run_command("read", input: "\t+-------+\n        | pay\t|\n  \t+-------+\n")
      == CommandResult { stdout: "pay\n" }
  })
}

import ./pseudocode

fn block_of(text: Str) -> List<Statement> { pseudocode.read(text)[0].body }

fn wall_for(text: Str, fit: Fit) -> Int { right_wall(block_of(text), 0, fit) }

test wall_for {
  "recalculate the total", :one_row      => 24
  "recalculate the total", :whole_words  => 14
  "recalculate the total", :split_words  => 8
  "while a\n while b\n  c", :split_words => 16
  "if a\n b", :split_words               => 17
}

test "spare columns go to the branch that can use them" {
  long = block_of("send it to the desk at the back")
  short = block_of("wait")
  expect divider(long, short, 0, 31) == 23
  expect divider(short, long, 0, 31) == 9
  expect divider(long, long, 0, 31) == 15
}

fn dividers_within(right: Int) -> List<Int> {
  code = "case a\n when b\n  wait\n when c\n  send it to the desk at the back\n otherwise\n  pass"
  :case(branches) = block_of(code)[0].shape else panic("it's a case")
  dividers(branches, 0, right)
}

test dividers_within {
  25 => [9, 17]
  45 => [9, 33]
  55 => [9, 43]
  67 => [13, 51]
}

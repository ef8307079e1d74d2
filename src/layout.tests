import ./pseudocode

fn block_of(text: Str) -> List<Statement> { pseudocode.read(text)[0].body }

fn wall_for(text: Str, fit: Fit) -> Int { right_wall(block_of(text), 0, fit) }

test wall_for {
  "recalculate the total", :one_row      => 24
  "recalculate the total", :whole_words  => 14
  "recalculate the total", :split_words  => 8
  "while a\n while b\n  c", :split_words => 16
  "if a\n b", :split_words               => 17
}

test "spare columns go to the branch that can use them" {
  long = block_of("send it to the desk at the back")
  short = block_of("wait")
  expect divider(long, short, 0, 31) == 23
  expect divider(short, long, 0, 31) == 9
  expect divider(long, long, 0, 31) == 15
}

fn is_whole_line(text: Str) -> Bool { Grid.new([text]).is_line(0, 0, text.char_count() - 1) }

test is_whole_line {
  "+---+--+" => true
  "├── ──┤"  => true
  "|-----|"  => true
  "+--++-++" => true
  "+   +--+" => false
  "+-  +--+" => false
  "| --- |"  => false
  "+--x--+"  => false
}

test "columns are those of a terminal" {
  grid = Grid.new(["|漢e\u{301}| b |"])
  expect grid.is_wall(0, 4) and grid.last_column(0) == 8
  expect grid.text_between(0, 0, 4) == "漢e\u{301}"
}

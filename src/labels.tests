// The check on a chart's width counts columns this way too.
test width {
  ""         => 0
  "a b"      => 3
  "漢字"     => 4
  "e\u{301}" => 1
  "┌─┐"      => 3
  "📦"       => 2
}

test "labels that were wrapped by hand are recovered" {
  expect unwrap(["a non-", "empty list"]) == "a non-empty list"
  expect unwrap(["total -", "tax"]) == "total - tax"
  expect unwrap(["i--", "and go"]) == "i-- and go"
  expect unwrap(["cd ~", "and remove a~"]) == "cd ~ and remove a~"
}

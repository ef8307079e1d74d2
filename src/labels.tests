import ./samples { Piece, label_of }

fn wrapped(label: Str, room: Int) -> Text { wrap(label, _ => room).join("\n") }

test wrapped {
  "read the next order", 8 => "read the\nnext\norder"
  "recalculate it", 8      => "recalcu~\nlate it"
  "注文を読む", 5          => "注文~\nを読~\nむ"
  "pre- and post", 6       => "`pre-'\nand\npost"
  "ab ===== cd", 7         => "ab\n`====='\ncd"
  "ls | wc", 9             => "`ls | wc'"
}

// The check on a chart's width counts columns this way too.
test width {
  ""         => 0
  "a b"      => 3
  "漢字"     => 4
  "e\u{301}" => 1
  "┌─┐"      => 3
  "📦"       => 2
}

test "labels that were wrapped by hand are recovered" {
  expect unwrap(["a non-", "empty list"]) == "a non-empty list"
  expect unwrap(["total -", "tax"]) == "total - tax"
  expect unwrap(["i--", "and go"]) == "i-- and go"
  expect unwrap(["cd ~", "and remove a~"]) == "cd ~ and remove a~"
}

type Room = Int where 5 <= it <= 30

test "wrapped rows fit, and give the label back" (pieces: List<Piece>, room: Room) {
  label = label_of(pieces)
  in_quotes = each(false, true)
  rows = wrap(label, _ => room, in_quotes)
  expect not in_quotes or rows.all(row => is_literal(row))
  expect rows.all(row => 1 <= width(row) <= room and row == row.trim())
  expect unwrap(rows) == label
}

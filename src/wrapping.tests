// Tests that a label is wrapped to fit, and can be recovered.
import ./samples { Piece, label_of }

fn wrapped(label: Str, room: Int) -> Text { wrap(label, _ => room).join("\n") }

test wrapped {
  "read the next order", 8 => "read the\nnext\norder"
  "recalculate it", 8      => "recalcu~\nlate it"
  "注文を読む", 5          => "注文~\nを読~\nむ"
  "pre- and post", 6       => "`pre-'\nand\npost"
  "ab ===== cd", 7         => "ab\n`====='\ncd"
  "`a` = 'b'", 20          => "`a` = 'b'"
  "`a` | 'b'", 20          => "``a` | 'b''"
  "`ls | wc'", 20          => "``ls |'\nwc'"
  "`a'", 20                => "`a~\n'"
  "ls | wc", 9             => "`ls | wc'"
}

fn wrapped_step(label: Str, room: Int) -> Text { wrap(label, _ => room, is_step: true).join("\n") }

test wrapped_step {
  "a := 1; b := 2;", 15  => "a := 1; b := 2;"
  "a := 1; sum := 2;", 9 => "`a := 1;'\nsum := 2;"
  "a := 1; b := 2;", 7   => "a :=\n1; b :=\n2;"
  "next;item", 6         => "next;~\nitem"
  "next; item", 5        => "next~\n`;'\nitem"
}

test spelled_width {
  "a b", false   => 3
  "a b", true    => 5
  "a | b", false => 7
  "`a'", false   => none
}

test "a text has a width in one row exactly if it can be spelled in one" (pieces: List<Piece>) {
  text = label_of(pieces)
  in_quotes = each(false, true)
  expect spelled_width(text, in_quotes) == spelled(text, in_quotes).map(row => labels.width(row))
}

type Room = Int where 5 <= it <= 30

test "wrapped rows fit, and give the label back" (pieces: List<Piece>, room: Room) {
  label = label_of(pieces)
  quoted = each(QuotedRows.all)
  is_step = each(false, true)
  rows = wrap(label, _ => room, quoted, is_step)
  expect quoted is not :every_row or rows.all(row => labels.is_quoted_row(row))
  expect quoted is not :first_row or labels.is_quoted_row(rows[0])
  expect not is_step or not rows.join("\n").contains(";\n")
  expect rows.all(row => 1 <= labels.width(row) <= room and row == row.trim())
  expect labels.unwrap(rows) == label
}

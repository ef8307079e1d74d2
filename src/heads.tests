// Tests a head's slants, and what's read from between them.
import ./outcomes { converted }

const slant_styles: [u8] = embed "../examples/slants.txt"

test "slants may be drawn in several ways" {
  text = slant_styles.utf8_lossy()
  body = "  if paid?\n    ship\n  else\n    wait"
  expect converted(text)
    == ["Pointed", "Flat", "Compact"].map(name => "procedure {name}\n{body}").join("\n\n")
}

fn condition_above(text: Str) -> Text {
  converted("+---------+\n|\\ paid? /|\n|y\\{text}/n|\n+----+----+\n| a  | b  |\n+----+----+")
    .lines()[0]
}

test condition_above {
  "  |  " => "drawn_condition at 3:4"
  " _|_ " => "drawn_condition at 3:4"
  " --- " => "drawn_condition at 3:4"
  " === " => "drawn_condition at 3:4"
  "_____" => "if paid?"
  " `|' " => "if paid? |"
  " ||  " => "if paid? ||"
  " a|b " => "if paid? a|b"
}

test "a condition doesn't lose a row along with its slants" {
  expect converted("+-------+\n|\\  c  /|\n|   v   |\n|y \\ / n|\n+---+---+\n| a | b |\n+---+---+")
    == "broken_slant at 3:3"
}

test "a backslash in a condition doesn't stand in for a lost slant" {
  expect converted("+-------+\n|   \\c /|\n|y\\  / n|\n+---+---+\n| a | b |\n+---+---+")
    == "broken_slant at 3:3"
}

test "what's typed over a slant's flat part doesn't join the condition" {
  expect converted("+-------+\n|\\  c  /|\n|\\__x__/|\n| y   n |\n+---+---+\n| a | b |\n+---+---+")
    == "broken_slant at 3:3"
}

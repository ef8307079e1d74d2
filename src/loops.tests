// Tests what a loop's frame says, and which frames are refused.
import ./outcomes { converted }

test "the frame says when a loop is tested, whatever its wording" {
  label = each("while a", "until a")
  chart = """
    +----------+
    | {label}  |
    |   +------+
    |   | b    |
    +---+------+
    |   | c    |
    |   +------+
    |   | d    |
    |   +------+
    | {label}  |
    +----------+
    """
  expect converted(chart) == "{label}\n  b\nrepeat\n  c\n  d\n{label}"
}

test "loops nest, and their tests may be wrapped" {
  chart = """
    +-------------+
    | while a     |
    |   || b      |
    |   +-+-------+
    |   | | c     |
    |   | +-------+
    |   | until d |
    +---+---------+
    """
  expect converted(chart) == "while a || b\n  repeat\n    c\n  until d"
}

test "a bare condition gets the usual keyword for its frame, and a warning" {
  expect converted("+---+\n|a? |\n| +-+\n| |b|\n+-+-+") == "while a?\n  b\nassumed_while at 2:2"
  expect converted("+-+-+\n| |b|\n| +-+\n|a? |\n+---+")
    == "repeat\n  b\nuntil a?\nassumed_until at 4:2"
}

test "a frame that isn't a clear L is refused" {
  expect converted("+---+\n|a  |\n| +-+\n| |b|\n| +-+\n|c  |\n+---+") == "two_tests at 2:2"
  expect converted("+---+\n|   |\n| +-+\n| |b|\n+-+-+") == "missing_test at 2:2"
  expect converted("+---+\n|a  |\n| +-+\n|  b|\n+-+-+") == "broken_wall at 4:3"
  expect converted("+---+\n|a  |\n| +-+\n| |b|\n|x|c|\n+-+-+") == "stray_wall at 5:3"
  expect converted("+-+-+\n| |a|\n| +-+\n| |b|\n+-+-+") == "stray_wall at 2:3"
}

test "a step doesn't leave a loop whose wall is torn beside a neighbor's corner" {
  chart = """
    +-------------+
    |y\\    c    /n|
    +---+-- ------+
    | a |   first |
    +---+   ------+
    | b |  | next |
    |   |  +------+
    |   | until d |
    +---+---------+
    """
  expect converted(chart) == "broken_wall at 5:8"
}

// A surface for lines and text, which puts a '+' wherever a line ends.
import ./labels
import ./source { Spot }

pub data Row { strokes: List<u8>, texts: List<(Int, Text)> = [] }

pub type Canvas {
  width: Size,
  pub readonly rows: List<Row> = [],
  // The tops of the walls whose ends aren't known yet.
  open_walls: List<Spot> = [],
}

pub fn Canvas.new(width: Size) -> Canvas { Canvas { width } }

fn Canvas.grow_to(edit self, row: Int) {
  while @rows.size <= row { @rows.push(Row { strokes: List.filled(@width, u8(' ')) }) }
}

pub fn Canvas.stroke(edit self, row: Int, column: Int, stroke: u8) {
  @grow_to(row)
  edit cell = @rows[row].strokes[column]
  if cell != '+' { cell = stroke }
}

pub fn Canvas.write(edit self, row: Int, column: Int, take text: Text) {
  @grow_to(row)
  @rows[row].texts.push((column, text))
}

// The wall runs down to the next line that's drawn across it. That's how the shorter branch of a
// choice is stretched to the length of the other.
pub fn Canvas.open_wall(edit self, row: Int, column: Int) { @open_walls.push(Spot { row, column }) }

pub fn Canvas.wall(edit self, column: Int, top: Int, bottom: Int) {
  for row in top..=bottom {
    @stroke(row, column, if top < row < bottom { '|' } else { '+' })
  }
}

pub fn Canvas.line(edit self, row: Int, left: Int, right: Int) {
  for column in left..=right {
    @stroke(row, column, if left < column < right { '-' } else { '+' })
  }

  for top in replace(edit @open_walls, []) {
    if left < top.column < right { @wall(top.column, top.row, row) } else { @open_walls.push(top) }
  }
}

pub fn Canvas.lines(self) -> List<Text> { @rows.map(row => row.line()) }

fn Row.line(self) -> Text {
  var line = "", done = 0
  for (column, text) in @texts.sorted() {
    line.add(@strokes[done..column].utf8_lossy())
    line.add(text)
    done = column + labels.width(text)
  }

  line + @strokes[done..].utf8_lossy()
}

test "an open wall ends at the line that crosses it, and not at one that touches it" {
  var canvas = Canvas.new(7)
  canvas.open_wall(0, 3)
  canvas.write(0, 0, "漢")
  canvas.line(1, 3, 6)
  canvas.line(3, 0, 6)
  expect canvas.lines() == ["漢 +   ", "   +--+", "   |   ", "+--+--+"]
}

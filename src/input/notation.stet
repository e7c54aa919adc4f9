// Shapes as text. A # is a square, and a period or a space is empty. A shape is either drawn on
// several lines, up to a blank one, or written on one line with slashes between its rows.
import ../shapes/geometry { Point }
import ../shapes/shape { Shape }

pub data Mistake { line_number: Int, message: Text }

// What the shapes are read for.
pub type Purpose = testing | laying

const max_laid_side = 50

pub fn read_shapes(text: Str, purpose: Purpose = :testing) -> List<Shape> {
  claim if succeeds {
    every shape in result { shape.width * shape.height <= 100_000_000 }
  }

  claim if succeeds and purpose == :laying {
    every shape in result { shape.width <= 50 and shape.height <= 50 }
  }

  var lines = text.split('\n').list()
  for edit line in lines[..lines.size - 1] { line = line.trim_suffix("\r") }
  var shapes = List<Shape>(), at = 0
  while at < lines.size {
    first = at
    at += 1
    if lines[first].has('/') {
      shapes.push(read_rows(lines[first].split('/').list(), purpose, _ => first + 1))
    } else if is_row(lines[first]) {
      while at < lines.size and is_row(lines[at]) { at += 1 }
      shapes.push(read_rows(lines[first..at], purpose, row => first + row + 1))
    }
  }

  shapes
}

fn is_row(line: Str) -> Bool { not line.is_blank() and not line.has('/') }

fn read_rows(rows: [Str], purpose: Purpose, line_number_of: fn(Int) -> Int) -> Shape {
  var squares = List<Point>()
  for y, row in rows {
    for x, symbol in row.bytes {
      match symbol {
        '#' => squares.push(Point(x, y))
        '.' | ' ' => {}
        else => fail Mistake {
          line_number: line_number_of(y),
          message: "draw a square as # and an empty place as a period or a space",
        }
      }
    }
  }

  shape = Shape.new(squares) catch flaw {
    fail Mistake { line_number: line_number_of(0), message: flaw.message }
  }

  if purpose == :laying and shape.longer_side() > max_laid_side {
    fail Mistake { line_number: line_number_of(0), message: "the shape is too large to lay" }
  }

  shape
}

// A shape with only one row ends in a slash, so that it can't be read as a row of a drawing.
pub fn one_line(shape: Shape) -> Text {
  var line = "", next = 0
  for y in 0..shape.height {
    if y > 0 { line.push('/') }
    for x in 0..shape.width {
      is_square = next < shape.squares.size and shape.squares[next] == Point(x, y)
      line.push(if is_square { '#' } else { '.' })
      next += Int(is_square)
    }
  }

  if shape.height == 1 { line.push('/') }
  line
}

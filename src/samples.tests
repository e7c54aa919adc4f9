// Shapes for the other tests.
import ./budget { Budget }
import ./census
import ./geometry { Mirrors, Point, directions, origin }
import ./notation
import ./plain_census
import ./shape { Shape }

pub const ample = Budget { steps_left: 1 << 40 }

pub fn drawn(text: Str) -> Shape { notation.read_shapes(text)[0] }

// Grows a shape from generated bytes. Each picks a square and a direction, and adds the first
// empty square that way. Every polyomino can be grown like this.
pub fn grown(choices: [u8]) -> Shape {
  var squares: List<Point> = [origin]
  for choice in choices {
    var square = squares[squares.size - 1 - Int(choice / 4) % squares.size]
    while squares.has(square) { square = square.plus(directions[choice % 4]) }
    squares.push(square)
  }

  Shape.new(squares)
}

pub fn all_shapes(size: census.SquareCount, mirrors: Mirrors) -> List<Shape> {
  var shapes = List<Shape>()
  plain_census.each_shape(size, mirrors, shape => shapes.push(shape))
  shapes
}

pub fn enlarged(shape: Shape, scale: Int) -> Shape {
  block = List.filled_by(scale * scale, i => Point(i % scale, i / scale))
  Shape.new(shape.squares.flat_map(square => block.map(part => square.times(scale).plus(part))))
}

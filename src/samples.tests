// Shapes for the other tests.
import ./budget { Budget }
import ./input/notation
import ./shapes/census
import ./shapes/geometry { Mirrors, Point, directions, origin }
import ./shapes/plain_census
import ./shapes/shape { Shape }

pub const ample = Budget { steps_left: 1 << 40 }

pub fn drawn(text: Str) -> Shape { notation.read_shapes(text)[0] }

// Grows a shape from generated bytes. Each picks a square and a direction, and adds the first
// empty square that way. Every polyomino can be grown like this.
pub fn grown(choices: [u8]) -> Shape {
  var squares: List<Point> = [origin]
  for choice in choices {
    var square = squares[squares.size - 1 - Int(choice / 4) % squares.size]
    while squares.has(square) { square = square.plus(directions[choice % 4]) }
    squares.push(square)
  }

  Shape.new(squares)
}

pub fn all_shapes(size: census.SquareCount, mirrors: Mirrors) -> List<Shape> {
  var shapes = List<Shape>()
  plain_census.each_shape(size, mirrors, shape => shapes.push(shape))
  shapes
}

pub fn enlarged(shape: Shape, scale: Int) -> Shape {
  block = List.filled_by(scale * scale, i => Point(i % scale, i / scale))
  Shape.new(shape.squares.flat_map(square => block.map(part => square.times(scale).plus(part))))
}

// Returns a shape that often has holes and inlets. It's the piece of an 8 by 8 block that's joined
// to one of its middle squares, once the places with a bit in both of their row's bytes are cut
// out.
pub fn carved(rows: [(u8, u8); 8]) -> Shape {
  is_left = List.filled_by(64, i => ((rows[i / 8].0 & rows[i / 8].1) >> (i % 8)) & 1 == 0)
  piece = flooded(Point(3, 3), at => 0 <= at.x < 8 and 0 <= at.y < 8 and is_left[8 * at.y + at.x])
  Shape.new(piece.keys())
}

// Returns the start, and the open places that it can reach edge to edge.
pub fn flooded(start: Point, is_open: fn(Point) -> Bool) -> Set<Point> {
  var reached = Set.of([start]), pending: List<Point> = [start]
  while pending.pop() is some(place) {
    for direction in directions {
      next = place.plus(direction)
      if reached.has(next) or not is_open(next) { continue }
      reached.add(next)
      pending.push(next)
    }
  }

  reached
}

// A hole is an empty place that can't reach the outside edge to edge.
pub fn plain_has_hole(shape: Shape) -> Bool {
  squares = Set.of(shape.squares)
  outside = flooded(
    Point(-1, -1),
    at => -1 <= at.x <= shape.width and -1 <= at.y <= shape.height and not squares.has(at),
  )
  outside.size + squares.size < (shape.width + 2) * (shape.height + 2)
}

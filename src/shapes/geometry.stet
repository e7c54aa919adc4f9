// The square grid and its rigid motions. x runs right and y runs down, as in a drawing.

// A corner of the grid, a vector, or the square whose top left corner is there.
pub data Point { x: Int, y: Int }

pub const origin = Point { x: 0, y: 0 }

// Right, down, left and up. Each is a quarter turn clockwise from the one before.
pub const directions = [
  Point { x: 1, y: 0 },
  Point { x: 0, y: 1 },
  Point { x: -1, y: 0 },
  Point { x: 0, y: -1 },
]

// The steps from a square to those that touch it, by an edge or a corner.
pub const touching = [
  Point(-1, -1),
  Point(0, -1),
  Point(1, -1),
  Point(-1, 0),
  Point(1, 0),
  Point(-1, 1),
  Point(0, 1),
  Point(1, 1),
]

pub proof fn touching_has_every_neighbor(step: Point) {
  claim touching.has(step) == (-1 <= step.x <= 1 and -1 <= step.y <= 1 and step != origin)
}

// A point as claims see it, with no limit on its numbers.
pub spec data Spot { x: Int, y: Int }

pub spec fn Point.spot(self) -> Spot { Spot { x: @x, y: @y } }

pub spec fn squared_distance(a: Spot, b: Spot) -> Int {
  (b.x - a.x) * (b.x - a.x) + (b.y - a.y) * (b.y - a.y)
}

// It's positive if a walk from a to b to c bends clockwise, and negative if it bends the other way.
pub spec fn bend(a: Spot, b: Spot, c: Spot) -> Int {
  (b.x - a.x) * (c.y - b.y) - (b.y - a.y) * (c.x - b.x)
}

pub fn Point.new(x: Int, y: Int) -> Point { Point { x, y } }
pub fn Point.plus(self, other: Point) -> Point { Point(@x + other.x, @y + other.y) }
pub fn Point.minus(self, other: Point) -> Point { Point(@x - other.x, @y - other.y) }
pub fn Point.times(self, factor: Int) -> Point { Point(@x * factor, @y * factor) }
pub fn Point.dot(self, other: Point) -> Int { @x * other.x + @y * other.y }

// A rectangle of squares.
pub data Bounds { corner: Point, width: Int, height: Int }

pub fn Bounds.around(squares: [Point]) -> Bounds {
  require squares.size > 0

  var low = squares[0], high = squares[0]
  for square in squares {
    low = Point(min(low.x, square.x), min(low.y, square.y))
    high = Point(max(high.x, square.x), max(high.y, square.y))
  }

  Bounds { corner: low, width: high.x - low.x + 1, height: high.y - low.y + 1 }
}

pub type Turns = Int where 0 <= it <= 3

// A flip from top to bottom if it's mirrored, and then some quarter turns clockwise.
pub data Orientation { turns: Turns, is_mirrored: Bool = false }

pub const upright = Orientation { turns: 0 }

// The same motion as a matrix.
pub spec fn Orientation.image(self, vector: Spot) -> Spot {
  (cos, sin) = (Int(@turns == 0) - Int(@turns == 2), Int(@turns == 1) - Int(@turns == 3))
  y = if @is_mirrored { -vector.y } else { vector.y }
  Spot { x: cos * vector.x - sin * y, y: sin * vector.x + cos * y }
}

pub fn Orientation.apply(self, vector: Point) -> Point {
  claim result.spot() == @image(vector.spot())

  x = vector.x
  y = if @is_mirrored { -vector.y } else { vector.y }
  match @turns {
    0 => Point(x, y)
    1 => Point(-y, x)
    2 => Point(-x, -y)
    else => Point(y, -x)
  }
}

pub fn Orientation.after(self, first: Orientation) -> Orientation {
  claim every vector: Point {
    result.image(vector.spot()) == @image(first.image(vector.spot()))
  }

  turns = if @is_mirrored { @turns + 4 - first.turns } else { @turns + first.turns }
  Orientation { turns: turns % 4, is_mirrored: @is_mirrored != first.is_mirrored }
}

pub fn Orientation.inverse(self) -> Orientation {
  claim result.after(self) == upright and @after(result) == upright

  if @is_mirrored { self } else { Orientation { turns: (4 - @turns) % 4 } }
}

// Whether a copy may be a mirror image.
pub type Mirrors = forbidden | allowed

pub fn Mirrors.permits(self, orientation: Orientation) -> Bool {
  self == :allowed or not orientation.is_mirrored
}

// The first is always upright.
pub fn Mirrors.orientations(self) -> List<Orientation> {
  claim every orientation: Orientation {
    result.has(orientation) == (self == :allowed or not orientation.is_mirrored)
  }

  orientations(with_mirrored: self == :allowed)
}

// The four turns, and then their mirror images if those are wanted.
pub fn orientations(with_mirrored: Bool) -> List<Orientation> {
  claim every orientation: Orientation {
    result.has(orientation) == (with_mirrored or not orientation.is_mirrored)
  }

  count = if with_mirrored { 8 } else { 4 }
  List.filled_by(count, i => Orientation { turns: i % 4, is_mirrored: i >= 4 })
}

// Where a copy lies: the shape is oriented about the origin, and then slid by the offset.
pub data Move { orientation: Orientation, offset: Point }

pub const unmoved = Move { orientation: upright, offset: origin }

// Returns the move with this orientation that takes one corner of the grid to another.
pub fn Move.taking(from: Point, to: Point, orientation: Orientation) -> Move {
  Move { orientation, offset: to.minus(orientation.apply(from)) }
}

pub fn Move.orienting(orientation: Orientation) -> Move { Move { orientation, offset: origin } }

pub fn Move.corner(self, corner: Point) -> Point { @orientation.apply(corner).plus(@offset) }

// A square goes wherever its center does. Doubling makes the center's numbers whole.
pub spec fn Move.image(self, square: Point) -> Spot {
  center = @orientation.image(Spot { x: 2 * square.x + 1, y: 2 * square.y + 1 })
  Spot { x: (center.x - 1) / 2 + @offset.x, y: (center.y - 1) / 2 + @offset.y }
}

pub proof fn moves_keep_distances(move: Move, a: Point, b: Point) {
  claim squared_distance(move.image(a), move.image(b)) == squared_distance(a.spot(), b.spot())
}

pub proof fn only_mirrors_reverse_bends(move: Move, a: Point, b: Point, c: Point) {
  spec before = bend(a.spot(), b.spot(), c.spot())
  claim bend(move.image(a), move.image(b), move.image(c))
    == if move.orientation.is_mirrored { -before } else { before }
}

pub fn Move.square(self, square: Point) -> Point {
  claim result.spot() == @image(square)

  first = @corner(square)
  opposite = @corner(square.plus(Point(1, 1)))
  Point(min(first.x, opposite.x), min(first.y, opposite.y))
}

pub fn Move.after(self, first: Move) -> Move {
  Move { orientation: @orientation.after(first.orientation), offset: @corner(first.offset) }
}

pub fn Move.slid(self, vector: Point) -> Move { Move { ..self, offset: @offset.plus(vector) } }

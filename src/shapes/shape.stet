// Polyominoes: squares that are joined edge to edge.
import graph { UnionFind }
import ../budget { point_bytes }
import ./geometry {
  Bounds, Mirrors, Move, Orientation, Point, Spot, bend, directions, origin, squared_distance,
}

// Its squares are in reading order, and its bounding box starts at the origin.
pub type Shape {
  pub readonly squares: List<Point>,
  pub readonly width: Int,
  pub readonly height: Int,
}

pub table Flaw | message: Str {
  empty        | "the shape has no squares"
  in_pieces    | "the shape's squares aren't all joined edge to edge"
  too_large    | "the shape's box has more than 100000000 places"
}

const max_box_places = 100_000_000

// The squares may be anywhere and in any order.
pub fn Shape.new(take squares: List<Point>) -> Shape {
  if squares.is_empty() { fail Flaw.empty }
  shape = normalized(squares)
  if not shape.is_connected() { fail Flaw.in_pieces }
  if shape.width * shape.height > max_box_places { fail Flaw.too_large }
  shape
}

// For squares that are known to be joined, in reading order, and in a box at the origin.
pub fn Shape.already_joined(take squares: List<Point>, width: Int, height: Int) -> Shape {
  Shape { squares, width, height }
}

fn normalized(take squares: List<Point>) -> Shape {
  bounds = Bounds.around(squares)
  for edit square in squares { square = square.minus(bounds.corner) }
  squares.sort_by(square => (square.y, square.x))
  squares.dedup()
  Shape { squares, width: bounds.width, height: bounds.height }
}

// Goes through the squares once, and joins each run in a row to those that it meets in the row
// above.
fn Shape.is_connected(self) -> Bool {
  var pieces = UnionFind.new(), join_count = 0, run = 0, earlier = 0, earlier_run = 0
  for at in 1..@squares.size {
    run += Int(@starts_run(at))
    above = @squares[at].minus(Point(0, 1))
    while (@squares[earlier].y, @squares[earlier].x) < (above.y, above.x) {
      earlier += 1
      earlier_run += Int(@starts_run(earlier))
    }

    if @squares[earlier] == above and pieces.union(earlier_run, run) { join_count += 1 }
  }

  join_count == run
}

inline fn Shape.starts_run(self, at: Int) -> Bool {
  @squares[at] != @squares[at - 1].plus(Point(1, 0))
}

fn Shape.find(self, square: Point) -> Int? {
  at = @squares.partition_point(other => (other.y, other.x) < (square.y, square.x))
  if at < @squares.size and @squares[at] == square { at } else { none }
}

pub fn Shape.longer_side(self) -> Int { max(@width, @height) }

pub fn Shape.has(self, square: Point) -> Bool { @find(square) is not none }

pub spec fn Shape.holds(self, spot: Spot) -> Bool {
  any square in @squares { square.spot() == spot }
}

pub spec fn Shape.image(self, move: Move) -> [Spot] { @squares.map(square => move.image(square)) }

// Whether those squares make this same shape, judged without any move: each two are as far apart as
// the shape's own, and unless mirrors are allowed, each three bend the same way.
pub spec fn Shape.has_copy(self, squares: [Spot], mirrors: Mirrors) -> Bool {
  opaque
  squares.size == @squares.size and every i, a in @squares {
    every j, b in @squares {
      squared_distance(squares[i], squares[j]) == squared_distance(a.spot(), b.spot())
        and (mirrors == :allowed or every k, c in @squares {
          bend(squares[i], squares[j], squares[k]) == bend(a.spot(), b.spot(), c.spot())
        })
    }
  }
}

pub proof fn moves_make_copies(shape: Shape, move: Move, mirrors: Mirrors) {
  require mirrors.permits(move.orientation)
  claim shape.has_copy(shape.image(move), mirrors)

  prove every a: Point {
    every b: Point {
      squared_distance(move.image(a), move.image(b)) == squared_distance(a.spot(), b.spot())
    }
  } by {
    geometry.moves_keep_distances(move, a, b)
  }

  prove every a: Point {
    every b: Point {
      every c: Point {
        mirrors == :allowed
          or bend(move.image(a), move.image(b), move.image(c)) == bend(a.spot(), b.spot(), c.spot())
      }
    }
  } by {
    geometry.only_mirrors_reverse_bends(move, a, b, c)
  }
}

// Returns the squares that a copy covers.
pub fn Shape.placed(self, move: Move) -> List<Point> {
  claim result.map(square => square.spot()) == @image(move)

  @squares.map(square => move.square(square))
}

// Returns the squares of each copy in turn.
pub fn Shape.all_placed(self, moves: [Move]) -> List<Point> {
  claim result.map(square => square.spot()) == moves.flat_map(move => @image(move))

  var squares = List<Point>()
  squares.reserve(moves.size * @squares.size)
  for move in moves { @each_placed(move, square => squares.push(square)) }
  squares
}

pub inline fn Shape.each_placed(self, move: Move, visit: fn(Point)) {
  first = move.square(origin)
  (right, down) = (move.orientation.apply(Point(1, 0)), move.orientation.apply(Point(0, 1)))
  for square in @squares {
    visit(first.plus(right.times(square.x)).plus(down.times(square.y)))
  }
}

// Returns the other squares that touch the shape, by an edge or a corner.
fn Shape.halo(self) -> List<Point> {
  var halo = List<Point>()
  for square in @squares {
    for step in geometry.touching {
      if not @has(square.plus(step)) { halo.push(square.plus(step)) }
    }
  }

  halo.sort_by(square => (square.y, square.x))
  halo.dedup()
  halo
}

// Says whether some turn of the shape gives its mirror image.
pub fn Shape.is_mirror_symmetric(self) -> Bool { @mirror_symmetry() is not none }

// Returns a move that flips the shape onto its own squares, if there is one.
pub fn Shape.mirror_symmetry(self) -> Move? {
  claim if result is some(flip) {
    flip.orientation.is_mirrored and @placed(flip).all(square => @has(square))
  }

  for turns in 0..4 {
    in_place = Move.orienting(Orientation { turns, is_mirrored: true })
    flip = in_place.slid(origin.minus(Bounds.around(@placed(in_place)).corner))
    if @placed(flip).all(square => @has(square)) { return flip }
  }

  none
}

// One way that a shape can lie, the squares that touch it then, and the move that lays it so.
pub data Pose { shape: Shape, halo: List<Point>, move: Move }

pub const max_poses = 8

// With its halo, a pose has about this many points for each square.
pub const pose_points_per_square = 3

// The most that making the poses takes. Listing the halo, with room to grow and to sort, takes 20
// more points.
pub const pose_bytes_per_square = (max_poses * pose_points_per_square + 20) * point_bytes

// Returns the poses that look different, starting with the shape as it is.
pub fn Shape.poses(self, mirrors: Mirrors) -> List<Pose> {
  halo = @halo()
  var poses = List<Pose>()
  for orientation in mirrors.orientations() {
    in_place = Move.orienting(orientation)
    squares = @placed(in_place)
    move = in_place.slid(origin.minus(Bounds.around(squares).corner))
    shape = normalized(squares)
    if poses.all(pose => pose.shape != shape) {
      poses.push(Pose { shape, halo: halo.map(square => move.square(square)), move })
    }
  }

  poses
}

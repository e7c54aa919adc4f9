// How many of a tile's squares are in the room, for each way and place that it can lie.
import ../shapes/geometry { Mirrors, Move, Orientation, Point, Spot, origin }
import ../shapes/shape { Shape }
import ./room { Room }

// A tile whose offset is further outside the room's box than its longer side has no square in the
// room, so that's the grid's margin. Row y, column x is for the offset (x - margin, y - margin).
pub type Grid = List<List<u16>>

pub spec fn is_grid_of(grid: Grid, room: Room, squares: [Spot], margin: Int) -> Bool {
  grid.size == room.height + 2 * margin
    and every y, row in grid { is_row_of(row, room, squares, margin, y - margin) }
}

pub spec fn is_row_of(row: [u16], room: Room, squares: [Spot], margin: Int, down: Int) -> Bool {
  row.size == room.width + 2 * margin
    and every x, inside in row { inside == room.overlap(slid(squares, x - margin, down)) }
}

pub spec fn slid(squares: [Spot], right: Int, down: Int) -> [Spot] {
  squares.map(square => Spot { x: square.x + right, y: square.y + down })
}

// It doesn't call Move.orienting, so that a slip there can't change both the code and its claim.
pub spec fn oriented(shape: Shape, orientation: Orientation) -> [Spot] {
  shape.image(Move { orientation, offset: origin })
}

pub fn grid_of(room: Room, shape: Shape, orientation: Orientation) -> Grid {
  claim is_grid_of(result, room, oriented(shape, orientation), shape.longer_side())

  squares = shape.placed(Move.orienting(orientation))
  margin = shape.longer_side()
  List.filled_by(room.height + 2 * margin, y => row_of(room, squares, margin, y - margin))
}

// Each square adds a whole row of the room at once.
simd fn row_of(room: Room, squares: [Point], margin: Size, down: Int) -> List<u16> {
  require squares.size <= u16.max_value()
  claim is_row_of(result, room, squares.map(square => square.spot()), margin, down)

  var counts = List.filled(room.width + 2 * margin, u16(0))
  for square in squares {
    row = room.rows.get(square.y + down) else continue
    add_row(edit counts[margin - square.x..][..row.size], row)
  }

  counts
}

inline fn add_row(edit counts: [u16], row: [Bool]) {
  require counts.size == row.size
  claim every x in 0..row.size { counts[x] == (old counts)[x] + Int(row[x]) }

  for x in 0..row.size { counts[x] += u16(Int(row[x])) }
}

// How many of a tile's squares are in the room, for each way and place that it can lie.
import ../shapes/geometry { Mirrors, Move, Orientation, Point, Spot, origin }
import ../shapes/shape { Shape }
import ./room { Room }

// A tile whose offset is more than this far outside the room's box has no square in the room.
pub fn reach_of(shape: Shape) -> Int { max(shape.width, shape.height) }

// Row y, column x is for the offset (x - reach, y - reach).
pub type Grid = List<List<u16>>

pub spec fn is_grid_of(grid: Grid, room: Room, squares: [Spot], reach: Int) -> Bool {
  grid.size == room.height + 2 * reach
    and every y, row in grid { is_row_of(row, room, squares, reach, y - reach) }
}

pub spec fn is_row_of(row: [u16], room: Room, squares: [Spot], reach: Int, down: Int) -> Bool {
  row.size == room.width + 2 * reach
    and every x, inside in row { inside == room.overlap(slid(squares, x - reach, down)) }
}

pub spec fn slid(squares: [Spot], right: Int, down: Int) -> [Spot] {
  squares.map(square => Spot { x: square.x + right, y: square.y + down })
}

pub spec fn oriented(shape: Shape, orientation: Orientation) -> [Spot] {
  shape.image(Move { orientation, offset: origin })
}

pub fn grid_of(room: Room, shape: Shape, orientation: Orientation) -> Grid {
  claim is_grid_of(result, room, oriented(shape, orientation), reach_of(shape))

  squares = shape.placed(Move { orientation, offset: origin })
  reach = reach_of(shape)
  List.filled_by(room.height + 2 * reach, y => row_of(room, squares, reach, y - reach))
}

// Each square adds a whole row of the room at once.
simd fn row_of(room: Room, squares: [Point], reach: Size, down: Int) -> List<u16> {
  require squares.size <= u16.max_value()
  claim is_row_of(result, room, squares.map(square => square.spot()), reach, down)

  var counts = List.filled(room.width + 2 * reach, u16(0))
  for square in squares {
    row = room.rows.get(square.y + down) else continue
    add_row(edit counts[reach - square.x..][..row.size], row)
  }

  counts
}

inline fn add_row(edit counts: [u16], row: [Bool]) {
  require counts.size == row.size
  claim every x in 0..row.size { counts[x] == (old counts)[x] + Int(row[x]) }

  for x in 0..row.size { counts[x] += u16(Int(row[x])) }
}

// The endless floor that a patch makes by repeating.
import ../shapes/geometry { Move, Orientation, Point, directions, origin }
import ../shapes/shape { Shape }
import ./board { Board }
import ./patch { Patch }

// A tile of the endless floor is one of the patch's copies, slid by one of the pattern's repeats.
pub data Tile { copy_index: Int, repeat: Point }

// The copy that covers a cell of the board, and with which square.
pub data Owner { copy_index: Int, square: Point }

pub type Pattern {
  board: Board,
  copies: List<Move>,
  copy_size: Size,
  pub readonly squares: List<Point>,  // those of each copy in turn
  pub readonly owners: List<Owner>,
}

pub fn Pattern.new(shape: Shape, patch: Patch) -> Pattern {
  (squares, copy_size) = (shape.all_placed(patch.copies), shape.squares.size)
  var owners = List.filled(patch.board.area(), Owner { copy_index: 0, square: origin })
  for copy_index in 0..patch.copies.size {
    for square in squares[copy_index * copy_size..][..copy_size] {
      owners[patch.board.cell(square)] = Owner { copy_index, square }
    }
  }

  Pattern { board: patch.board, copies: patch.copies, copy_size, squares, owners }
}

pub inline fn Pattern.squares_of(self, copy_index: Int) -> [Point] {
  @squares[copy_index * @copy_size..][..@copy_size]
}

// Returns the tile that covers a square, once the pattern is slid, then oriented about the origin.
pub fn Pattern.tile_at(self, square: Point, slide: Point, facing: Orientation) -> Move {
  before = Move.orienting(facing.inverse()).square(square)
  owner = @owners[@board.cell(before.minus(slide))]
  Move.orienting(facing).after(@copies[owner.copy_index].slid(before.minus(owner.square)))
}

data Neighbor { tile: Tile, shared_edges: Int }

// A board may be one long row, with its copies strung out along it. This picks a repeat of each so
// that they huddle together, by adding the one that shares the most edges with those so far.
pub fn Pattern.compact_patch(self) -> List<Tile> {
  var tiles: List<Tile> = [Tile { copy_index: 0, repeat: origin }], neighbors = List<Neighbor>()
  var is_chosen = List.filled(@copies.size, false)
  while tiles.size < @copies.size {
    last = copy tiles[tiles.size - 1]
    is_chosen[last.copy_index] = true
    neighbors.retain(neighbor => neighbor.tile.copy_index != last.copy_index)
    for square in @squares_of(last.copy_index) {
      for direction in directions {
        beside = square.plus(last.repeat).plus(direction)
        owner = @owners[@board.cell(beside)]
        if is_chosen[owner.copy_index] { continue }
        tile = Tile { copy_index: owner.copy_index, repeat: beside.minus(owner.square) }
        match neighbors.find_where(neighbor => neighbor.tile == tile) {
          some(at) => neighbors[at].shared_edges += 1
          none => neighbors.push(Neighbor { tile, shared_edges: 1 })
        }
      }
    }

    closest =
      neighbors.max_by(neighbor => neighbor.shared_edges) else panic("a patch's copies touch")
    tiles.push(closest.tile)
  }

  tiles
}

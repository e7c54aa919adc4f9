// A layout of tiles in a room. The search only proposes where they lie, and nothing becomes a
// Flooring without passing the check here.
import ../shapes/geometry { Bounds, Mirrors, Move, Point, Spot }
import ../shapes/shape { Shape, moves_make_copies }
import ./room { Room }

// `first` is its first square in the room, in reading order.
pub data Tile { move: Move, first: Point, is_cut: Bool, is_flipped: Bool }

// `is_reversed` says that the tiles follow their pattern reversed left to right.
pub type Flooring { pub readonly tiles: List<Tile>, pub readonly is_reversed: Bool }

pub spec fn Flooring.is_sound(self, room: Room, shape: Shape, mirrors: Mirrors) -> Bool {
  is_covered_once(room, shape.all_placed(@tiles.map(tile => tile.move)))
    and every tile in @tiles { tile.is_sound(room, shape, mirrors) }
}

// It's an allowed copy with a square in the room, and it's cut just if it has one outside.
spec fn Tile.is_sound(self, room: Room, shape: Shape, mirrors: Mirrors) -> Bool {
  spec squares = shape.image(@move)
  shape.has_copy(squares, mirrors)
    and (mirrors == :allowed or not @move.orientation.is_mirrored)
    and room.overlap(squares) > 0
    and @is_cut == room.cuts(squares)
}

pub fn Flooring.checked(
  room: Room,
  shape: Shape,
  mirrors: Mirrors,
  moves: [Move],
  is_reversed: Bool = false,
) -> Flooring? {
  claim if result is some(flooring) { flooring.is_sound(room, shape, mirrors) }

  if not covers_once(room, shape.all_placed(moves)) { return none }
  is_symmetric = shape.is_mirror_symmetric()
  var tiles = List<Tile>()
  for move in moves {
    invariant every tile in tiles { tile.is_sound(room, shape, mirrors) }

    if not mirrors.permits(move.orientation) { return none }
    proof moves_make_copies(shape, move, mirrors)
    inside = shape.placed(move).filter(square => room.has(square))
    tiles.push(Tile {
      move,
      first: try inside.min_by(square => (square.y, square.x)),
      is_cut: inside.size < shape.squares.size,
      is_flipped: move.orientation.is_mirrored and not is_symmetric,
    })
  }

  Flooring { tiles, is_reversed }
}

// There's no gap and no overlap in the room.
spec fn is_covered_once(room: Room, squares: [Point]) -> Bool {
  every y in 0..room.height {
    every x in 0..room.width {
      if room.holds(Spot { x, y }) {
        squares.count(square => square.x == x and square.y == y) == 1
      }
    }
  }
}

fn covers_once(room: Room, squares: [Point]) -> Bool {
  claim result == is_covered_once(room, squares)

  var layers = List.filled(room.height, List.filled(room.width, 0))
  for at, square in squares {
    invariant every y in 0..room.height {
      every x in 0..room.width {
        if room.rows[y][x] {
          layers[y][x] == squares[..at].count(earlier => earlier.x == x and earlier.y == y)
        }
      }
    }

    if room.has(square) { layers[square.y][square.x] += 1 }
  }

  every y in 0..room.height {
    every x in 0..room.width { not room.rows[y][x] or layers[y][x] == 1 }
  }
}

pub data Totals { tiles: Size, whole: Size, cut: Size, flipped: Size, is_reversed: Bool = false }

pub fn Flooring.totals(self) -> Totals {
  claim result.tiles == @tiles.size and result.whole + result.cut == result.tiles
  claim result.cut == @tiles.count(tile => tile.is_cut)
  claim result.flipped == @tiles.count(tile => tile.is_flipped)
  claim result.is_reversed == @is_reversed

  cut = @tiles.count(tile => tile.is_cut)
  flipped = @tiles.count(tile => tile.is_flipped)
  Totals { tiles: @tiles.size, whole: @tiles.size - cut, cut, flipped, is_reversed: @is_reversed }
}

// Draws an entire tile like a shape's name, with an x for each square that's cut off.
pub fn drawing(room: Room, shape: Shape, move: Move) -> List<u8> {
  squares = shape.placed(move)
  var rows = marked_rows(room, squares, Bounds.around(squares))
  if rows.size == 1 { rows.push([]) }
  rows.join("/")
}

fn marked_rows(room: Room, squares: [Point], box: Bounds) -> List<List<u8>> {
  claim is_marked(result, room, squares, box)

  var rows = List.filled(box.height, List.filled(box.width, u8('.')))
  for square in squares {
    at = square.minus(box.corner)
    rows[at.y][at.x] = if room.has(square) { '#' } else { 'x' }
  }

  rows
}

// Just the squares that are outside the room are cut off.
spec fn is_marked(rows: [List<u8>], room: Room, squares: [Point], box: Bounds) -> Bool {
  rows.size == box.height and every y, row in rows {
    row.size == box.width and every x, mark in row {
      spec place = Spot { x: box.corner.x + x, y: box.corner.y + y }
      spec is_square = squares.any(square => square.spot() == place)
      mark == if not is_square { '.' } else if room.holds(place) { '#' } else { 'x' }
    }
  }
}

// The plain version of picture.stet and canvas.stet, which works out one character at a time.
import ../evidence/board { Board }
import ../evidence/patch { Patch }
import ../evidence/surround { Surround }
import ../shapes/geometry { Bounds, Point, directions, origin }
import ../shapes/shape { Shape }
import ./canvas { Shade, junctions }
import ./picture { view_around }

pub fn of_surround(shape: Shape, surround: Surround) -> Text {
  var canvas = Canvas.new()
  for member in surround.members {
    shade: Shade = if member.ring == 0 {
      :solid
    } else if member.ring % 2 == 1 {
      :light
    } else {
      :medium
    }

    canvas.add_tile(shape.placed(member.move), shade)
  }

  canvas.drawing()
}

// Draws a piece of the floor, with one patch shaded in the middle.
pub fn of_patch(shape: Shape, patch: Patch) -> Text {
  pattern = Pattern.new(shape, patch)
  shaded = pattern.compact_patch()
  view = view_around(Bounds.around(shaded.flat_map(tile => pattern.squares(tile))))

  var visible = Map<Tile, List<Point>>()
  for y in 0..view.height {
    for x in 0..view.width {
      square = view.corner.plus(Point(x, y))
      visible.get_or_insert(pattern.tile_over(square), []).push(square)
    }
  }

  var canvas = Canvas.new()
  for tile, squares in visible {
    shade: Shade = if tile == shaded[0] {
      :solid
    } else if shaded.has(tile) {
      :light
    } else {
      :blank
    }

    canvas.add_tile(squares, shade)
  }

  canvas.drawing()
}

// A tile of the endless floor is one of the patch's copies, slid by one of the pattern's repeats.
data Tile { copy_index: Int, repeat: Point }

type Pattern {
  board: Board,
  copies: List<List<Point>>,
  by_cell: Map<Int, (Int, Point)>,  // the copy that covers each cell, and with which square
}

fn Pattern.new(shape: Shape, patch: Patch) -> Pattern {
  copies = patch.copies.map(move => shape.placed(move))
  var by_cell = Map<Int, (Int, Point)>()
  for i, squares in copies {
    for square in squares { by_cell[patch.board.cell(square)] = (i, square) }
  }

  Pattern { board: patch.board, copies, by_cell }
}

fn Pattern.tile_over(self, square: Point) -> Tile {
  (copy_index, original) = @by_cell.get(@board.cell(square)) else panic("a patch has no gap")
  Tile { copy_index, repeat: square.minus(original) }
}

fn Pattern.squares(self, tile: Tile) -> List<Point> {
  @copies[tile.copy_index].map(square => square.plus(tile.repeat))
}

// A board may be one long row, with its copies strung out along it. This picks a repeat of each so
// that they huddle together, by adding the one that shares the most edges with those so far.
fn Pattern.compact_patch(self) -> List<Tile> {
  var tiles: List<Tile> = [Tile { copy_index: 0, repeat: origin }], shared_edges = Map<Tile, Int>()
  loop {
    for square in @squares(tiles[tiles.size - 1]) {
      for direction in directions { shared_edges.increment(@tile_over(square.plus(direction))) }
    }

    shared_edges.retain((tile, _) => tiles.all(chosen => chosen.copy_index != tile.copy_index))
    neighbors = shared_edges.entry_list()
    closest = neighbors.max_by(entry => entry.value) else return tiles
    tiles.push(closest.key)
  }
}

const columns_per_square = 4
const rows_per_square = 2

type Canvas { tile_at: Map<Point, Int>, shades: List<Shade> }

fn Canvas.new() -> Canvas { Canvas { tile_at: Map(), shades: [] } }

fn Canvas.add_tile(edit self, squares: [Point], shade: Shade) {
  for square in squares { @tile_at[square] = @shades.size }
  @shades.push(shade)
}

fn Canvas.drawing(self) -> Text {
  bounds = Bounds.around(@tile_at.keys())
  var drawing = ""
  for row in 0..=rows_per_square * bounds.height {
    var line = ""
    for column in 0..=columns_per_square * bounds.width {
      line.add(@symbol(bounds.corner, column, row))
    }

    drawing.add("{line.trim_end()}\n")
  }

  drawing
}

fn Canvas.symbol(self, corner: Point, column: Int, row: Int) -> Str {
  // These are the squares under the character's four quarters, which may all be the same one.
  left = corner.x + (column - 1).floor_div(columns_per_square)
  right = corner.x + column / columns_per_square
  top = corner.y + (row - 1).floor_div(rows_per_square)
  bottom = corner.y + row / rows_per_square
  clockwise = [Point(left, top), Point(right, top), Point(right, bottom), Point(left, bottom)]
  tiles = clockwise.map(square => @tile(square))

  var arms = 0
  for i in 0..4 { arms |= Int(tiles[i] != tiles[(i + 1) % 4]) << i }
  if arms == 0 and tiles[0] is some(tile) { @shades[tile].symbol } else { junctions[arms] }
}

fn Canvas.tile(self, square: Point) -> Int? { @tile_at.get(square) }

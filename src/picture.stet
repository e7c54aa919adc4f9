// Pictures of a repeating patch and of a surround. The shape as it was drawn is always solid.
import ./board { Board }
import ./canvas { Canvas, Shade }
import ./geometry { Bounds, Point, directions, origin }
import ./patch { Patch }
import ./shape { Shape }
import ./surround { Surround }

pub fn of_surround(shape: Shape, surround: Surround) -> Text {
  var canvas = Canvas.new()
  for member in surround.members {
    shade: Shade = if member.ring == 0 {
      :solid
    } else if member.ring % 2 == 1 {
      :light
    } else {
      :medium
    }

    canvas.add_tile(shape.placed(member.move), shade)
  }

  canvas.drawing()
}

// Draws a piece of the floor, with one patch shaded in the middle.
pub fn of_patch(shape: Shape, patch: Patch) -> Text {
  pattern = Pattern.new(shape, patch)
  shaded = pattern.compact_patch()
  view = view_around(Bounds.around(shaded.flat_map(tile => pattern.squares(tile))))

  var visible = Map<Tile, List<Point>>()
  for y in 0..view.height {
    for x in 0..view.width {
      square = view.corner.plus(Point(x, y))
      visible.get_or_insert(pattern.tile_over(square), []).push(square)
    }
  }

  var canvas = Canvas.new()
  for tile, squares in visible {
    shade: Shade = if tile == shaded[0] {
      :solid
    } else if shaded.has(tile) {
      :light
    } else {
      :blank
    }

    canvas.add_tile(squares, shade)
  }

  canvas.drawing()
}

// These are in squares. The width fills a terminal of 80 columns.
const min_view_width = 19
const min_view_height = 10
const min_margin = 2

fn view_around(patch: Bounds) -> Bounds {
  width = max(patch.width + 2 * min_margin, min_view_width)
  height = max(patch.height + 2 * min_margin, min_view_height)
  margin = Point((width - patch.width) / 2, (height - patch.height) / 2)
  Bounds { corner: patch.corner.minus(margin), width, height }
}

// A tile of the endless floor is one of the patch's copies, slid by one of the pattern's repeats.
data Tile { copy_index: Int, repeat: Point }

type Pattern {
  board: Board,
  copies: List<List<Point>>,
  by_cell: Map<Int, (Int, Point)>,  // the copy that covers each cell, and with which square
}

fn Pattern.new(shape: Shape, patch: Patch) -> Pattern {
  copies = patch.copies.map(move => shape.placed(move))
  var by_cell = Map<Int, (Int, Point)>()
  for i, squares in copies {
    for square in squares { by_cell[patch.board.cell(square)] = (i, square) }
  }

  Pattern { board: patch.board, copies, by_cell }
}

fn Pattern.tile_over(self, square: Point) -> Tile {
  (copy_index, original) = @by_cell.get(@board.cell(square)) else panic("a patch has no gap")
  Tile { copy_index, repeat: square.minus(original) }
}

fn Pattern.squares(self, tile: Tile) -> List<Point> {
  @copies[tile.copy_index].map(square => square.plus(tile.repeat))
}

// A board may be one long row, with its copies strung out along it. This picks a repeat of each so
// that they huddle together, by adding the one that shares the most edges with those so far.
fn Pattern.compact_patch(self) -> List<Tile> {
  var tiles: List<Tile> = [Tile { copy_index: 0, repeat: origin }], shared_edges = Map<Tile, Int>()
  loop {
    for square in @squares(tiles[tiles.size - 1]) {
      for direction in directions { shared_edges.increment(@tile_over(square.plus(direction))) }
    }

    shared_edges.retain((tile, _) => tiles.all(chosen => chosen.copy_index != tile.copy_index))
    neighbors = shared_edges.entry_list()
    closest = neighbors.max_by(entry => entry.value) else return tiles
    tiles.push(closest.key)
  }
}

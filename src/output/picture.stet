// Pictures of a repeating patch, of a surround and of a room. In the first two, the shape as it was
// drawn is solid.
import ../evidence/board { Board }
import ../evidence/patch { Patch }
import ../evidence/pattern { Pattern, Tile }
import ../evidence/surround { Surround }
import ../layouts/flooring { Flooring }
import ../layouts/room { Room }
import ../shapes/geometry { Bounds, Point, origin }
import ../shapes/shape { Shape }
import ./canvas { Canvas, Shade, paint }

// A picture takes some 20 bytes for each place, so a larger shape's could run to gigabytes.
pub spec fn is_drawable(shape: Shape) -> Bool { shape.width <= 1000 and shape.height <= 1000 }

pub fn add_surround(edit out: List<u8>, shape: Shape, surround: Surround) {
  proved require is_drawable(shape)

  squares = shape.all_placed(surround.members.map(member => member.move))
  var canvas = Canvas.new(Bounds.around(squares))
  for i, member in surround.members {
    shade: Shade = if member.ring == 0 {
      :solid
    } else if member.ring % 2 == 1 {
      :light
    } else {
      :medium
    }

    for square in squares[i * shape.squares.size..][..shape.squares.size] {
      canvas.set(square, paint(i, shade))
    }
  }

  canvas.draw(edit out)
}

// Draws only the room's squares.
pub fn add_plan(edit out: List<u8>, room: Room, shape: Shape, laid: Flooring) {
  var canvas = Canvas.new(Bounds { corner: origin, width: room.width, height: room.height })
  for i, tile in laid.tiles {
    color = paint(i, if tile.is_cut { :medium } else { :light })
    shape.each_placed(tile.move, square => if room.has(square) { canvas.set(square, color) })
  }

  canvas.draw(edit out)
}

// Draws a piece of the floor, with one patch shaded in the middle.
pub fn add_patch(edit out: List<u8>, shape: Shape, patch: Patch) {
  proved require is_drawable(shape)

  pattern = Pattern.new(shape, patch)
  shaded = pattern.compact_patch()
  view = view_around(bounds_of(pattern, shaded))
  var canvas = Canvas.new(view)
  paint_floor(edit canvas, view, patch.board, TileNumbers.new(pattern, view, shape.longer_side()))
  shade_patch(edit canvas, pattern, shaded)
  canvas.draw(edit out)
}

inline fn bounds_of(pattern: Pattern, tiles: [Tile]) -> Bounds {
  var squares = List<Point>()
  squares.reserve(pattern.squares.size)
  for tile in tiles {
    for square in pattern.squares_of(tile.copy_index) { squares.push(square.plus(tile.repeat)) }
  }

  Bounds.around(squares)
}

// Each tile in a view is numbered by where its first square is, row by row. That may be outside the
// view, so the rows have a margin.
type TileNumbers {
  stride: Int,
  to_first: List<Int>,  // for each cell of the board, the step from a square to its tile's number
}

inline fn TileNumbers.new(pattern: Pattern, view: Bounds, margin: Int) -> TileNumbers {
  stride = view.width + 2 * margin
  to_first = pattern.owners.map(owner => {
    step = pattern.squares_of(owner.copy_index)[0].minus(owner.square)
    (step.y + margin) * stride + step.x + margin
  })

  TileNumbers { stride, to_first }
}

// `place` is a square's offset in the view, and `cell` is where it wraps around to on the board.
inline fn TileNumbers.at(self, place: Point, cell: Int) -> Int {
  place.y * @stride + place.x + @to_first[cell]
}

// It steps from cell to cell, since finding each one afresh would take two divisions.
inline fn paint_floor(edit canvas: Canvas, view: Bounds, board: Board, numbers: TileNumbers) {
  var row_start = board.square(board.cell(view.corner))
  for y in 0..view.height {
    var cell = board.own_cell(row_start)
    for x in 0..view.width {
      canvas.set(view.corner.plus(Point(x, y)), paint(numbers.at(Point(x, y), cell), :blank))
      cell = board.cell_to_right(cell)
    }

    row_start = board.below(row_start)
  }
}

// These tiles are numbered from -2 down, since the floor's start at 0 and -1 is the bare floor.
inline fn shade_patch(edit canvas: Canvas, pattern: Pattern, tiles: [Tile]) {
  for i, tile in tiles {
    color = paint(-2 - i, if i == 0 { :solid } else { :light })
    for square in pattern.squares_of(tile.copy_index) {
      canvas.set(square.plus(tile.repeat), color)
    }
  }
}

// These are in squares. The width fills a terminal of 80 columns.
const min_view_width = 19
const min_view_height = 10
const min_margin = 2

pub fn view_around(patch: Bounds) -> Bounds {
  width = max(patch.width + 2 * min_margin, min_view_width)
  height = max(patch.height + 2 * min_margin, min_view_height)
  margin = Point((width - patch.width) / 2, (height - patch.height) / 2)
  Bounds { corner: patch.corner.minus(margin), width, height }
}

// Draws tiles with box-drawing characters. The outlines run through the middle of characters, so
// a square is four wide and two high, which leaves room for shading inside it.
import ./geometry { Bounds, Point }

const columns_per_square = 4
const rows_per_square = 2

// The index has a bit for each arm: 1 for up, 2 for right, 4 for down and 8 for left.
const junctions: [Str; 16] = [
  " ", "╵", "╶", "└", "╷", "│", "┌", "├", "╴", "┘", "─", "┴", "┐", "┤", "┬", "┼",
]

pub table Shade | symbol: Str {
  blank         | " "
  light         | "░"
  medium        | "▒"
  solid         | "█"
}

pub type Canvas { tile_at: Map<Point, Int>, shades: List<Shade> }

pub fn Canvas.new() -> Canvas { Canvas { tile_at: Map(), shades: [] } }

pub fn Canvas.add_tile(edit self, squares: [Point], shade: Shade) {
  for square in squares { @tile_at[square] = @shades.size }
  @shades.push(shade)
}

pub fn Canvas.drawing(self) -> Text {
  bounds = Bounds.around(@tile_at.keys())
  var drawing = ""
  for row in 0..=rows_per_square * bounds.height {
    var line = ""
    for column in 0..=columns_per_square * bounds.width {
      line.add(@symbol(bounds.corner, column, row))
    }

    drawing.add("{line.trim_end()}\n")
  }

  drawing
}

fn Canvas.symbol(self, corner: Point, column: Int, row: Int) -> Str {
  // These are the squares under the character's four quarters, which may all be the same one.
  left = corner.x + (column - 1).floor_div(columns_per_square)
  right = corner.x + column / columns_per_square
  top = corner.y + (row - 1).floor_div(rows_per_square)
  bottom = corner.y + row / rows_per_square
  clockwise = [Point(left, top), Point(right, top), Point(right, bottom), Point(left, bottom)]
  tiles = clockwise.map(square => @tile(square))

  var arms = 0
  for i in 0..4 { arms |= Int(tiles[i] != tiles[(i + 1) % 4]) << i }
  if arms == 0 and tiles[0] is some(tile) { @shades[tile].symbol } else { junctions[arms] }
}

fn Canvas.tile(self, square: Point) -> Int? { @tile_at.get(square) }

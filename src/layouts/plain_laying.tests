// A slow and obvious way to lay a room, which lays every slide and turn in full, reversed and
// not. It takes nothing from the real one but the patch.
import ../evidence/patch { Patch }
import ../shapes/geometry { Mirrors, Point }
import ../shapes/shape { Shape }

type Squares = List<Point>

// The tiles repeat by (width, 0) and by (shift, height).
data Pattern { tiles: List<Squares>, width: Int, height: Int, shift: Int }

pub data Line { row: Int, column: Int, drawing: Text, is_flipped: Bool }

pub data Layout { lines: List<Line>, is_reversed: Bool }

pub fn best_layout(room: Shape, shape: Shape, mirrors: Mirrors, patch: Patch) -> Layout {
  unreversed = best_lines(room, shape, patterns(shape, patch))
  reversed = best_lines(room, shape, patterns(shape, patch).map(pattern => pattern.reversed()))
  is_allowed = mirrors == :allowed or not reversed.any(line => line.is_flipped)
  is_reversed = is_allowed and cuts_and_tiles(reversed) < cuts_and_tiles(unreversed)
  Layout { lines: if is_reversed { reversed } else { unreversed }, is_reversed }
}

fn cuts_and_tiles(layout: [Line]) -> (Int, Int) {
  (layout.count(line => line.drawing.has('x')), layout.size)
}

fn best_lines(room: Shape, shape: Shape, tried: [Pattern]) -> List<Line> {
  var layouts = List<List<Line>>()
  for pattern in tried {
    for turns in 0..4 {
      for x in 0..pattern.width {
        for y in 0..pattern.height {
          layouts.push(lines(room, shape, pattern, Point(x, y), turns))
        }
      }
    }
  }

  layouts.min_by(layout => (cuts_and_tiles(layout), layout.map(line => line.drawing)))
    else panic("there's a pattern")
}

fn patterns(shape: Shape, patch: Patch) -> List<Pattern> {
  (board, tiles) = (patch.board, patch.copies.map(move => shape.placed(move)))
  if tiles.size > 1 {
    return [Pattern { tiles, width: board.width, height: board.height, shift: board.shift }]
  }

  var found = List<Pattern>()
  for width in 1..=shape.squares.size {
    if shape.squares.size % width != 0 { continue }
    for shift in 0..width {
      pattern = Pattern { tiles, width, height: shape.squares.size / width, shift }
      if shape.squares.all(
        a => shape.squares.all(b => a == b or not pattern.repeats_by(a.minus(b)))
      ) {
        found.push(pattern)
      }
    }
  }

  found
}

fn Pattern.reversed(self) -> Pattern {
  tiles = @tiles.map(tile => tile.map(square => Point(-square.x, square.y)))
  Pattern { ..self, tiles, shift: -@shift }
}

fn Pattern.repeats_by(self, vector: Point) -> Bool {
  vector.y % @height == 0 and (vector.x - vector.y / @height * @shift) % @width == 0
}

fn turned(square: Point, turns: Int) -> Point {
  if turns == 0 { square } else { turned(Point(-square.y, square.x), turns - 1) }
}

fn lines(room: Shape, shape: Shape, pattern: Pattern, slide: Point, turns: Int) -> List<Line> {
  var tiles = List<Squares>()
  for square in room.squares {
    unturned = turned(square, 4 - turns)
    for tile in pattern.tiles {
      for own in tile {
        vector = unturned.minus(own)
        if pattern.repeats_by(vector.minus(slide)) {
          _ = tiles.push_unique(tile.map(part => turned(part.plus(vector), turns)))
        }
      }
    }
  }

  tiles.map(tile => line_of(room, shape, tile)).sorted_by(line => (line.row, line.column))
}

fn line_of(room: Shape, shape: Shape, tile: Squares) -> Line {
  first = room.squares.first_where(square => tile.has(square)) else panic("it's in the room")
  uncut = drawing(tile, _ => '#')
  Line {
    row: first.y + 1,
    column: first.x + 1,
    drawing: drawing(tile, square => if room.has(square) { '#' } else { 'x' }),
    is_flipped: [0, 1, 2, 3].all(turns => {
      drawing(shape.squares.map(square => turned(square, turns)), _ => '#') != uncut
    }),
  }
}

fn drawing(tile: [Point], symbol: fn(Point) -> Char) -> Text {
  box = geometry.Bounds.around(tile)
  var text = ""
  for y in 0..box.height {
    for x in 0..box.width {
      square = box.corner.plus(Point(x, y))
      text.push_char(if tile.has(square) { symbol(square) } else { '.' })
    }

    if y == 0 or y < box.height - 1 { text.push('/') }
  }

  text
}

import ../general/general
import ../general/general_boards
import ../general/general_rings
import ../layouts/laying
import ../samples { ample, drawn, grown }
import ../shapes/bitmap { Bitmap }
import ../shapes/geometry { Mirrors, directions }
import ../shortcut/shortcut { Shortcut }
import ../verdict { Limits }
import ./plain_picture

// These return a picture, and expect the plain version to draw the same.
fn of_patch(shape: Shape, patch: Patch) -> Text {
  var drawing = List<u8>()
  add_patch(edit drawing, shape, patch)
  expect drawing.utf8() == plain_picture.of_patch(shape, patch)
  drawing.utf8_lossy()
}

fn of_surround(shape: Shape, surround: Surround) -> Text {
  var drawing = List<u8>()
  add_surround(edit drawing, shape, surround)
  expect drawing.utf8() == plain_picture.of_surround(shape, surround)
  drawing.utf8_lossy()
}

test "patches of many copies are drawn as the plain version draws them" {
  var budget = ample
  shape = drawn(each("###/#..", "##./.##/..#", "...#./.####/##.../#...."))
  patch = general_boards.find_patch(shape, :allowed, each(4, 8), edit budget) else panic("it tiles")
  _ = of_patch(shape, patch)
}

// Reads a drawing back as a person would, and returns the squares inside each outline that has
// one of the shadings.
fn tiles_in(drawing: Str, shadings: Str) -> List<List<Point>> {
  rows = drawing.lines().map(line => line.char_list())
  var tiles = List<List<Point>>(), seen = Set<Point>()
  for y in 0..rows.size / 2 {
    for x in 0..rows[2 * y + 1].size / 4 {
      if seen.has(Point(x, y)) or not shadings.char_list().has(rows[2 * y + 1][4 * x + 2]) {
        continue
      }

      tile = flooded(rows, Point(x, y))
      seen.extend(tile)
      tiles.push(tile)
    }
  }

  tiles
}

fn flooded(rows: [List<Char>], start: Point) -> List<Point> {
  var squares: List<Point> = [start], visited = 0
  while visited < squares.size {
    square = squares[visited]
    for step in directions {
      edge = rows[2 * square.y + 1 + step.y][4 * square.x + 2 + 2 * step.x]
      if edge is not '│' | '─' { _ = squares.push_unique(square.plus(step)) }
    }

    visited += 1
  }

  squares
}

test "each shaded tile in a picture is an allowed copy of the shape" (
  choices: [u8; 8],
  mirrors: Mirrors,
) {
  shape = grown(choices)
  (drawing, count) = match general.decide(shape, mirrors, Limits {
    copies: 4,
    rings: 2,
    budget: ample,
  }) {
    :tiles_by_outline(patch, _) | :tiles_by_board(patch) =>
      (of_patch(shape, patch), patch.copies.size)
    :cannot_tile(deepest) | :undecided(verdict.Progress { deepest, .. }) =>
      (of_surround(shape, deepest), deepest.members.size)
  }

  expect tiles_in(drawing, "█").map(squares => Shape.new(copy squares)) == [shape]
  tiles = tiles_in(drawing, "█░▒").map(squares => Shape.new(copy squares))
  allowed = shape.poses(mirrors).map(pose => pose.shape)
  expect tiles.size == count and tiles.all(tile => allowed.has(tile))
}

test "a surround of any depth is drawn with just its own copies" {
  var budget = ample
  shape = drawn("###/#..")
  found =
    general_rings.find_surround(shape, :allowed, each(1..=6), edit budget) else panic("it tiles")
  expect tiles_in(of_surround(shape, found), "█░▒").size == found.members.size
}

// It's drawn if the general search runs out of steps on the same board.
test "the solid tile in the shortcut's own patch is the shape as it was drawn" {
  var shortcuts = Shortcut.new()
  shape = each(drawn("...#./.####/##.../#....").poses(:allowed)).shape
  small = Bitmap.of(shape) else panic("it's small")
  limits = Limits { copies: 4, rings: 2, budget: ample }
  :tiles_by_board(patch) = shortcuts.decide(small, :allowed, limits) else panic("it needs a board")
  expect tiles_in(of_patch(shape, patch), "█").map(squares => Shape.new(copy squares)) == [shape]
}

test "a plan shows each whole tile, and the pieces of each cut one that are in the room" (
  room_choices: [u8; 40],
  shape_choices: [u8; 4],
  mirrors: Mirrors,
) {
  (floor, shape) = (grown(room_choices), grown(shape_choices))
  found = general.decide(shape, mirrors, Limits { copies: 4, rings: 1, budget: ample })
  laid = laying.lay(Room.of(floor), shape, mirrors, found.patch() else panic("five squares tile"))
  var drawing = List<u8>()
  add_plan(edit drawing, Room.of(floor), shape, laid)
  (whole, pieces) = (tiles_in(drawing.utf8_lossy(), "░"), tiles_in(drawing.utf8_lossy(), "▒"))
  expect whole.size == laid.totals().whole and whole.all(tile => tile.size == 5)
  expect (whole + pieces).flat_map(tile => tile).sorted_by(square => (square.y, square.x))
    == floor.squares
  for piece in whole + pieces {
    tile = laid.tiles.first_where(tile => shape.placed(tile.move).has(piece[0]))
      else panic("it's covered")
    inside = shape.placed(tile.move).filter(square => floor.has(square))
    expect piece.all(square => inside.has(square)) and pieces.has(piece) == (inside.size < 5)
    beside = piece.flat_map(square => directions.map(step => square.plus(step)))
    expect beside.all(square => piece.has(square) or not inside.has(square))
  }
}

import ./geometry { Mirrors }
import ./samples { ample, grown }
import ./verdict { Limits }

// Reads a drawing back as a person would, and returns the squares inside each outline that has
// one of the shadings.
fn tiles_in(drawing: Str, shadings: Str) -> List<List<Point>> {
  rows = drawing.lines().map(line => line.char_list())
  var tiles = List<List<Point>>(), seen = Set<Point>()
  for y in 0..rows.size / 2 {
    for x in 0..rows[2 * y + 1].size / 4 {
      if seen.has(Point(x, y)) or not shadings.char_list().has(rows[2 * y + 1][4 * x + 2]) {
        continue
      }

      tile = flooded(rows, Point(x, y))
      seen.extend(tile)
      tiles.push(tile)
    }
  }

  tiles
}

fn flooded(rows: [List<Char>], start: Point) -> List<Point> {
  var squares: List<Point> = [start], visited = 0
  while visited < squares.size {
    square = squares[visited]
    for step in directions {
      edge = rows[2 * square.y + 1 + step.y][4 * square.x + 2 + 2 * step.x]
      if edge is not '│' | '─' { _ = squares.push_unique(square.plus(step)) }
    }

    visited += 1
  }

  squares
}

test "each shaded tile in a picture is an allowed copy of the shape" (
  choices: [u8; 8],
  mirrors: Mirrors,
) {
  shape = grown(choices)
  (drawing, count) = match verdict.decide(shape, mirrors, Limits {
    copies: 4,
    rings: 2,
    budget: ample,
  }) {
    :tiles_by_outline(patch, _) | :tiles_by_board(patch) =>
      (of_patch(shape, patch), patch.copies.size)
    :cannot_tile(deepest) | :undecided(verdict.Progress { deepest, .. }) =>
      (of_surround(shape, deepest), deepest.members.size)
  }

  expect tiles_in(drawing, "█").map(squares => Shape.new(copy squares)) == [shape]
  tiles = tiles_in(drawing, "█░▒").map(squares => Shape.new(copy squares))
  allowed = shape.poses(mirrors).map(pose => pose.shape)
  expect tiles.size == count and tiles.all(tile => allowed.has(tile))
}

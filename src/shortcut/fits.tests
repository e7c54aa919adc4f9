import ../samples { drawn, grown }
import ../shapes/shape { Shape }

fn squares_of<words>(table: Table<words>, shape: Shape, laid: Copy) -> List<Point> {
  shape.placed(table.move_of(laid)).sorted_by(square => (square.y, square.x))
}

// Compares the table, as it's seen from some copy, with laying each copy over a cell.
fn expect_table_is_right<words>(shape: Shape, mirrors: Mirrors, facing: Facing, cell: Square) {
  var table: Table<words> = Table.new()
  table.load(Bitmap.of(shape) else return, mirrors)
  expect table.squares.map(own => Point(own.x, own.y)) == shape.squares
  expect table.halo.map(near => Point(near.x, near.y)) == shape.poses(mirrors)[0].halo
  table.widen(3 * table.longer_side() + 8)
  first = Copy { facing: facing % (4 << table.pairing), square: 0, cell: Square(1, -2) }
  (view, taken) = (table.view(first), Set.of(squares_of(table, shape, first)))
  at = table.entry_start(view, cell)
  var looks = Set<List<Point>>()
  for word in 0..words {
    for bit in 0..64 {
      if (table.all[word] >> bit) & 1 == 0 { continue }
      squares = squares_of(table, shape, table.copy_at(cell, word, bit))
      expect squares.has(Point(cell.x, cell.y))
      is_ruled_out = (table.ruled_out(view, at, word) >> bit) & 1 == 1
      expect is_ruled_out == squares.any(square => taken.has(square))
      looks.add(squares)
    }
  }

  expect looks.size
    == table.all.sum(word => word.count_ones())
    == shape.poses(mirrors).size * shape.squares.size
  is_covered = taken.has(Point(cell.x, cell.y))
  is_near = geometry.touching.any(step => taken.has(step.plus(Point(cell.x, cell.y))))
  expect (table.marks(at) & covers != 0) == is_covered
  expect (table.marks(at) & touches != 0) == (is_near and not is_covered)
}

fn expect_any_table_is_right(shape: Shape, mirrors: Mirrors, facing: Facing, cell: Square) {
  match word_count(shape.squares.size, mirrors) {
    1 => expect_table_is_right<1>(shape, mirrors, facing, cell)
    2 => expect_table_is_right<2>(shape, mirrors, facing, cell)
    3 => expect_table_is_right<3>(shape, mirrors, facing, cell)
    4 => expect_table_is_right<4>(shape, mirrors, facing, cell)
    6 => expect_table_is_right<6>(shape, mirrors, facing, cell)
    else => expect_table_is_right<8>(shape, mirrors, facing, cell)
  }
}

test "a copy rules out just the copies that overlap it" (
  choices: [u8; 62],
  size: u8,
  mirrors: Mirrors,
  facing: Facing,
  x: u8,
  y: u8,
) {
  shape = grown(choices[..size % 63])
  longer_side = shape.longer_side()
  cell = Square(x % (4 * longer_side) - 2 * longer_side, y % (4 * longer_side) - 2 * longer_side)
  expect_any_table_is_right(shape, mirrors, facing, cell)
}

test "a symmetric shape has each copy once" {
  shape = drawn(each("#", "##/", "##/#.", "##./.##", "###/.#.", "#./##/#.", ".#../.###/###./..#."))
  expect_any_table_is_right(shape, each(Mirrors.all), each(0..8), Square(2, 0))
}

test "the table is right out to its edges for the largest shapes, and inside a hole" {
  set_time_limit(120s)
  (bar, mirrors, facing) = ("#".repeat(30), each(Mirrors.all), each(0, 7))
  shape = drawn(
    each(
      bar + "/#####" + "/#".repeat(28),
      "#".repeat(15) + "/#.............#".repeat(13) + "/" + "#".repeat(15),
    )
  )
  longer_side = shape.longer_side()
  ends = [
    -longer_side,
    1 - longer_side,
    -1,
    2,
    longer_side - 1,
    2 * longer_side - 2,
    2 * longer_side - 1,
  ]
  for y in ends {
    for x in ends {
      step = faced(facing % if mirrors == :allowed { 8 } else { 4 }, x, y)
      expect_any_table_is_right(shape, mirrors, facing, Square(step.x + 1, step.y - 2))
    }
  }
}

import ../budget { default_effort }
import ../samples { all_shapes, ample, drawn }
import ../shapes/geometry { origin }

// The plain version covers the first empty cell in every way, and fixes no first copy.
fn plain_can_fill(empty: u64, copies: [u64]) -> Bool {
  if empty == 0 { return true }
  first = u64(1) << empty.trailing_zeros()
  fitting = copies.filter(cells => cells & ~empty == 0)
  fitting.any(cells => cells & first != 0 and plain_can_fill(empty & ~cells, fitting))
}

// Returns the cells of each copy that doesn't overlap itself.
fn plain_copies(shape: Shape, mirrors: Mirrors, board: Board) -> List<u64> {
  var copies = List<u64>()
  for orientation in mirrors.orientations() {
    squares = shape.placed(Move { orientation, offset: origin })
    for at in 0..board.area() {
      var cells: u64 = 0
      for square in squares { cells |= u64(1) << board.cell(square.plus(board.square(at))) }
      if cells.count_ones() == squares.size { copies.push(cells) }
    }
  }

  copies
}

fn plain_has_patch(shape: Shape, mirrors: Mirrors, copy_count: Int) -> Bool {
  area = copy_count * shape.squares.size
  for width in 1..=area {
    if area % width != 0 { continue }
    for shift in 0..width {
      board = Board { width, height: area / width, shift }
      if plain_can_fill((u64(1) << area) - 1, plain_copies(shape, mirrors, board)) { return true }
    }
  }

  false
}

fn has_patch(shape: Shape, mirrors: Mirrors, copy_count: Int) -> Bool {
  var budget = ample
  find_patch(shape, mirrors, copy_count, edit budget) is not none
}

test "it fills a board just when the plain version does" {
  (mirrors, copy_count) = (each(Mirrors.all), each(1..=3))
  for shape in all_shapes(each(1, 2, 5, 7), :allowed) {
    expect has_patch(shape, mirrors, copy_count) == plain_has_patch(shape, mirrors, copy_count)
  }
}

test "boards alone find the 104 shapes of seven squares that are known to tile" {
  shapes = all_shapes(7, :allowed)
  expect shapes.count(shape => [2, 4].any(count => has_patch(shape, :allowed, count))) == 104
}

test "it stops when its steps run out" {
  var small = Budget { steps_left: 1000 }
  expect find_patch(drawn("###/#.#"), :allowed, 9, edit small) fails :out_of_effort
}

test "a shape that's too large to pose runs out of the default effort first" {
  var unraised = Budget.of_effort(default_effort), raised = Budget.of_effort(2 * default_effort)
  length = unraised.max_bytes / bytes_per_square + 1
  row = Shape.already_joined(List.filled_by(length, x => Point(x, 0)), length, 1)
  expect find_patch(row, :allowed, 1, edit unraised) fails :out_of_effort
  expect find_patch(row, :allowed, 1, edit raised) fails :too_large
}

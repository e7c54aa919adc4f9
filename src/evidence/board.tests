test "a board's squares and cells correspond, and repeat like bricks" (x: i8, y: i8) {
  board = Board { width: 5, height: 3, shift: 2 }
  cell = board.cell(Point(x, y))
  expect board.cell(board.square(cell)) == cell
  expect board.cell(Point(x, y).plus(Point(5, 0))) == cell
  expect board.cell(Point(x, y).plus(Point(2, 3))) == cell
  expect board.cell(Point(x, y).plus(Point(1, 0))) == (cell + 3) % 15
  expect board.below(board.square(cell)) == board.square(board.cell(Point(x, y).plus(Point(0, 1))))
}

test "two vectors make a board as large as their parallelogram" (a: i8, b: i8, c: i8, d: i8) {
  (first, second) = (Point(a, b), Point(c, d))
  area = (first.x * second.y - first.y * second.x).abs()
  board = Board.repeating_by([first.plus(second), first.times(3), second]) else {
    expect area == 0
    return
  }

  expect board.area() == area
  expect board.cell(first) == 0 and board.cell(second) == 0
}

test "a board's shortest repeats give the same board" (shift: u8, rest: u8, height: u8) {
  board = Board { width: Int(shift) + rest + 1, height: Int(height) + 1, shift }
  (short, long) = board.shortest_repeats()
  expect Board.repeating_by([short, long]) == board
  expect 2 * short.dot(long).abs() <= short.dot(short) <= long.dot(long)
}

test "stepping right or down from a cell reaches the cell of the next square" (x: i8, y: i8) {
  board = each(Board.all_of_area(each(1, 6)))
  (square, cell) = (Point(x, y), board.cell(Point(x, y)))
  expect board.cell_to_right(cell) == board.cell(square.plus(Point(1, 0)))
  expect board.own_cell(board.below(board.square(cell))) == board.cell(square.plus(Point(0, 1)))
}

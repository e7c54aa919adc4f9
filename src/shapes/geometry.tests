test "a quarter turn takes each direction to the next" {
  i = each(0..4)
  expect Orientation { turns: 1 }.apply(directions[i]) == directions[(i + 1) % 4]
}

test "a square turns about the origin, which is its corner" {
  turned = Mirrors.forbidden.orientations().map(orientation => Move.orienting(orientation))
  expect turned.map(move => move.square(origin))
    == [origin, Point(-1, 0), Point(-1, -1), Point(0, -1)]
}

test "two moves in one do what they do in turn" (a: Orientation, b: Orientation, x: i8, y: i8) {
  first = Move { orientation: a, offset: Point(3, -7) }
  second = Move { orientation: b, offset: Point(-2, 11) }
  expect second.after(first).square(Point(x, y)) == second.square(first.square(Point(x, y)))
}

test "an inverse puts a square back" (orientation: Orientation, x: i8, y: i8) {
  moved = Move.orienting(orientation).square(Point(x, y))
  expect Move.orienting(orientation.inverse()).square(moved) == Point(x, y)
}

test "a move can be made to take one corner to another" (orientation: Orientation, x: i8, y: i8) {
  expect Move.taking(Point(x, y), Point(5, 2), orientation).corner(Point(x, y)) == Point(5, 2)
}

expect Bounds.around([Point(2, -1), Point(-3, 4)])
  == Bounds { corner: Point(-3, -1), width: 6, height: 6 }

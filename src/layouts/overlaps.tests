import ../samples { grown }

test "a grid has the squares in the room at every offset, and leaves out no offset that has any" (
  room_choices: [u8; 14],
  shape_choices: [u8; 4],
  orientation: Orientation,
) {
  (floor, shape) = (grown(room_choices), grown(shape_choices))
  (grid, margin) = (grid_of(Room.of(floor), shape, orientation), shape.longer_side())
  for y, row in grid {
    for x, inside in row {
      squares = shape.placed(Move { orientation, offset: Point(x - margin, y - margin) })
      expect inside == squares.count(square => floor.has(square))
    }
  }

  expect grid.sum(row => row.sum(inside => Int(inside))) == floor.squares.size * shape.squares.size
}

test "lines run between tiles, and not inside them" {
  var canvas = Canvas.new()
  canvas.add_tile([Point(-1, -1), Point(0, -1), Point(-1, 0)], :solid)
  canvas.add_tile([Point(0, 0)], :light)
  canvas.add_tile([Point(1, 0)], :light)
  expect canvas.drawing() == """
    ┌───────┐
    │███████│
    │███┌───┼───┐
    │███│░░░│░░░│
    └───┴───┴───┘

    """
}

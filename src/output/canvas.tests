test "lines run between tiles, and not inside them" {
  var canvas = Canvas.new(Bounds { corner: Point(-1, -1), width: 3, height: 2 })
  var drawing = List<u8>()
  for square in [Point(-1, -1), Point(0, -1), Point(-1, 0)] { canvas.set(square, paint(0, :solid)) }
  canvas.set(Point(0, 0), paint(1, :light))
  canvas.set(Point(1, 0), paint(2, :light))
  canvas.draw(edit drawing)
  expect drawing.utf8_lossy() == """
    ┌───────┐
    │███████│
    │███┌───┼───┐
    │███│░░░│░░░│
    └───┴───┴───┘

    """
}

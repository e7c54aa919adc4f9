import ../input/notation
import ../samples { grown }

test "rows are a bitmap just when their squares are a shape" (
  choices: [u8; 40],
  size: u8,
  dropped: u8,
  margin: u8,
) {
  var squares = copy grown(choices[..size % 41]).squares, rows: Rows = [0; 32]
  _ = squares.remove(dropped % squares.size)
  for square in squares {
    (x, y) = (square.x + margin % 3, square.y + margin / 3 % 3)
    if max(x, y) >= max_side { return }
    rows[y] |= u32(1) << x
  }

  expected: Shape? = Shape.new(squares) catch _ { none }
  expect Bitmap.new(rows, max_side).map(bitmap => bitmap.shape()) == expected
}

test "a bitmap is packed and written without loss" (choices: List<u8>) {
  shape = grown(choices)
  bitmap = Bitmap.of(shape) else return
  var packed = List<u8>(), line = List<u8>()
  bitmap.pack(edit packed)
  padded = packed + List.filled(overread, u8(255))
  expect packed_size(padded) == packed.size and Bitmap.unpack(padded) == bitmap
  bitmap.add_line(edit line)
  expect line.utf8() == notation.one_line(shape)
}

// Small shapes, with a machine word for each row. Nearly every shape that's screened is one.
import ./geometry { Point }
import ./shape { Shape }

// It leaves room in a word for an empty column on each side.
pub const max_side = 30

pub type Side = Int where 1 <= it <= max_side

// Bit x of row y is the square (x, y). The rows below the shape are empty.
pub type Rows = [u32; 32]

// As in a Shape, the squares are joined, and their bounding box starts at the origin.
pub type Bitmap { pub readonly rows: Rows, pub readonly width: Side, pub readonly height: Side }

// Returns none unless the rows hold one shape. They may have empty margins.
pub inline fn Bitmap.new(take rows: Rows, row_count: Side) -> Bitmap? {
  var columns: u32 = 0, height: Int = row_count
  for y in 0..row_count { columns |= rows[y] }
  if columns == 0 or columns.bit_width() > max_side { return none }
  while rows[height - 1] == 0 { height -= 1 }
  while rows[0] == 0 {
    for y in 0..height { rows[y] = rows[y + 1] }
    height -= 1
  }

  left = columns.trailing_zeros()
  if left > 0 {
    for y in 0..height { rows[y] >>= left }
  }

  bitmap = Bitmap { rows, width: columns.bit_width() - left, height }
  if bitmap.is_connected() { bitmap } else { none }
}

pub fn Bitmap.of(shape: Shape) -> Bitmap? {
  var bitmap = Bitmap {
    rows: [0; 32],
    width: try Side.of(shape.width),
    height: try Side.of(shape.height),
  }

  for square in shape.squares { bitmap.rows[square.y] |= u32(1) << square.x }
  bitmap
}

// Floods the shape from its first square, all in one word if it fits.
inline fn Bitmap.is_connected(self) -> Bool {
  stride = @width + 1
  if stride * @height > 64 { return @is_connected_by_rows() }
  var squares: u64 = 0
  for y in 0..@height { squares |= u64(@rows[y]) << (y * stride) }
  var reached = squares & ~(squares - 1)
  loop {
    before = reached
    for _ in 0..4 {
      reached |= (reached >> 1 | reached <<% 1 | reached >> stride | reached <<% stride) & squares
    }

    if reached == squares { return true }
    if reached == before { return false }
  }
}

inline fn Bitmap.is_connected_by_rows(self) -> Bool {
  var reached = [u32(0); 32]
  reached[0] = @rows[0] & ~(@rows[0] - 1)
  loop {
    var gained: u32 = 0, missing: u32 = 0, beside: u32 = 0
    for y in 0..@height {
      beside = spread(reached[y] | beside, @rows[y])
      gained |= beside ^ reached[y]
      reached[y] = beside
    }

    for y in reverse 0..@height {
      beside = spread(reached[y] | beside, @rows[y])
      gained |= beside ^ reached[y]
      missing |= beside ^ @rows[y]
      reached[y] = beside
    }

    if missing == 0 { return true }
    if gained == 0 { return false }
  }
}

// Spreads along a row: to the end of each run one way, by a carry, and three squares the other.
inline fn spread(seeds: u32, row: u32) -> u32 {
  inside = seeds & row
  var reached = inside | (row & ~(row + inside))
  for _ in 0..3 { reached |= (reached >> 1) & row }
  reached
}

pub inline fn Bitmap.square_count(self) -> Size {
  var count = 0
  for y in 0..@height { count += @rows[y].count_ones() }
  count
}

pub inline fn Bitmap.shape(self) -> Shape {
  var squares = List<Point>()
  squares.reserve(@square_count())
  for y in 0..@height {
    var row = @rows[y]
    while row != 0 {
      squares.push(Point(row.trailing_zeros(), y))
      row &= row - 1
    }
  }

  Shape.already_joined(squares, @width, @height)
}

// The packed form is 5 bits of width, 5 of height, and then the rows with no gaps between them.
const header_bits = 10

// Reading a packed form may look at this many bytes past its end.
pub const overread = 7

pub inline fn packed_size(bytes: [u8]) -> Int {
  header = Int(bytes.load_le64(0) % (1 << header_bits))
  (header_bits + (header % 32) * (header / 32)).ceil_div(8)
}

pub inline fn Bitmap.pack(self, edit bytes: List<u8>) {
  var pending = u64(@width + 32 * @height), bit_count = header_bits
  for y in 0..@height {
    pending |= u64(@rows[y]) << bit_count
    bit_count += @width
    bytes.put_le64(pending)
    bytes.truncate(bytes.size - 8 + bit_count / 8)
    pending >>= bit_count.round_down(8)
    bit_count %= 8
  }

  if bit_count > 0 { bytes.push(u8(pending)) }
}

pub inline fn Bitmap.unpack(bytes: [u8]) -> Bitmap {
  header = Int(bytes.load_le64(0) % (1 << header_bits))
  var bitmap = Bitmap { rows: [0; 32], width: header % 32, height: header / 32 }
  for y in 0..bitmap.height {
    at = header_bits + y * bitmap.width
    bitmap.rows[y] = u32((bytes.load_le64(at / 8) >> (at % 8)) & ((u64(1) << bitmap.width) - 1))
  }

  bitmap
}

const eight_symbols: List<u64> = List.filled_by(256, bits => {
  var symbols: u64 = 0
  for x in 0..8 {
    symbols |= u64(if (bits >> x) & 1 == 1 { u8('#') } else { u8('.') }) << (8 * x)
  }

  symbols
})

// Adds what notation.one_line returns.
pub inline fn add_line(edit out: List<u8>, rows: [u32], width: Int) {
  for row in rows {
    end = out.size + width
    out.put_le64(eight_symbols[Int(row & 0xff)])
    for x in 8..width by 8 { out.put_le64(eight_symbols[Int((row >> x) & 0xff)]) }
    out.truncate(end)
    out.push('/')
  }

  if rows.size > 1 { out.truncate(out.size - 1) }
}

pub inline fn Bitmap.add_line(self, edit out: List<u8>) {
  add_line(edit out, @rows[..@height], @width)
}

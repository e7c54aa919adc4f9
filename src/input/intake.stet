// Reads notation a piece at a time, so that the pieces can be shared among the cores. Small shapes
// are read a row at once, and anything else is left to notation.read_shapes.
import masks
import ../shapes/bitmap { Bitmap, Rows, max_side }
import ./notation { Mistake, Purpose }
import ./stock { Shelf, Stock }

// What's been read so far. Nothing more is kept after the first mistake.
pub type Intake { stock: Stock, line_count: Int, mistake: Mistake? }

pub fn Intake.new() -> Intake {
  Intake { stock: Stock.of(Shelf.new()), line_count: 0, mistake: none }
}

pub fn Intake.append(edit self, take later: Intake) {
  if @mistake is not none { return }
  @mistake = later.mistake.map(mistake => after_lines(@line_count, mistake))
  @line_count += later.line_count
  @stock.append(take later.stock)
}

fn after_lines(line_count: Int, mistake: Mistake) -> Mistake {
  Mistake { ..mistake, line_number: line_count + mistake.line_number }
}

pub fn Intake.finish(take self) -> Stock {
  if @mistake is some(mistake) { fail mistake }
  take @stock
}

pub const max_marks_size = 6

// Returns how many bytes at the start of the input are byte order marks, which are ignored.
pub fn marks_size(input: [u8]) -> Size {
  if input.starts_with("\u{feff}\u{feff}") {
    6
  } else if input.starts_with("\u{feff}") {
    3
  } else {
    0
  }
}

// Returns the last place where the text can be cut without cutting a shape, whatever follows it.
pub fn last_cut(text: [u8]) -> Size? {
  var end = try text.find_last('\n')
  loop {
    previous_end = text[..end].find_last('\n')
    if ends_a_shape(text[(previous_end else -1) + 1..end]) { return end + 1 }
    end = try previous_end
  }
}

fn first_cut(text: [u8]) -> Size {
  var start = 0
  while text[start..].find('\n') is some(size) {
    if ends_a_shape(text[start..start + size]) { return start + size + 1 }
    start += size + 1
  }

  text.size
}

fn ends_a_shape(line: [u8]) -> Bool { line.has('/') or line.trim().is_empty() }

const row_window = 32

// A small shape suits any purpose.
pub simd fn Intake.of(take piece: List<u8>, purpose: Purpose) -> Intake {
  size = piece.size
  piece.grow_by(row_window, 0)
  var shelf = Shelf.new(), line_count = 0, at = 0
  while at < size {
    if read_small(piece[at..], edit shelf, edit line_count) is some(used) {
      at += used
      continue
    }

    text = piece[at..at + first_cut(piece[at..size])]
    shapes = notation.read_shapes(text.utf8_lossy(), purpose) catch mistake {
      return Intake { ..Intake.new(), mistake: after_lines(line_count, mistake) }
    }

    for shape in take shapes { shelf.add(shape) }
    line_count += text.count(byte => byte == '\n')
    at += text.size
  }

  Intake { stock: Stock.of(shelf), line_count, mistake: none }
}

// A run of symbols, and the byte that ends it.
data Row { squares: u32, is_blank: Bool, size: Size, ending: u8 }

inline fn read_row(text: [u8]) -> Row {
  window = text[..row_window]
  squares = masks.bitmask_x32(k => window[k] == '#')
  marks = squares | masks.bitmask_x32(k => window[k] == '.')
  symbols = marks | masks.bitmask_x32(k => window[k] == ' ')
  size = (~symbols | (1 << max_side)).trailing_zeros()
  run = (u32(1) << size) - 1
  if window[size] == '\r' and window[size + 1] == '\n' {
    return Row { squares: squares & run, is_blank: marks & run == 0, size: size + 2, ending: '\n' }
  }

  Row { squares: squares & run, is_blank: marks & run == 0, size: size + 1, ending: window[size] }
}

// Reads a blank line or a good small shape, and returns its size in bytes. The text is padded.
inline fn read_small(text: [u8], edit shelf: Shelf, edit lines_read: Int) -> Size? {
  var rows: Rows = [0; 32], row = read_row(text), row_count = 0, at = 0, line_count = 1
  if row.ending == '/' {
    loop {
      if row_count == max_side or row.ending is not '/' | '\n' { return none }
      rows[row_count] = row.squares
      row_count += 1
      at += row.size
      if row.ending == '\n' { break }
      row = read_row(text[at..])
    }
  } else if row.ending == '\n' and row.is_blank {
    lines_read += 1
    return row.size
  } else {
    while row.ending == '\n' and not row.is_blank {
      if row_count == max_side { return none }
      rows[row_count] = row.squares
      row_count += 1
      at += row.size
      row = read_row(text[at..])
    }

    if row.ending is not '/' | '\n' { return none }
    line_count = row_count
  }

  shelf.add_small(try Bitmap.new(rows, row_count))
  lines_read += line_count
  at
}

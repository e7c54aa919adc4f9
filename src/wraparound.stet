// Packs copies of a small shape onto wraparound boards. As in corona.stet, each open cell keeps its
// fits as bits, and the table that says what a copy rules out is folded onto the board.
import ./board { Board }
import ./budget { Budget }
import ./fits { Copy, Facing, Fits, Square, Table, covers }
import ./geometry { Move, Point }

pub data Filling { board: Board, copies: List<Move> }

data Open<words> { fits: Fits<words>, x: u16, y: u16 }

// The largest board has this many cells.
pub const max_area = 1 << 12

pub type Packer<words> {
  // The cells where the shape rules something out.
  nearby: List<Square> = [],
  // For each slide of up to a span across and down, a bit for each facing that rules out the copy
  // of itself that's slid by it.
  clashes: List<u8> = [],
  board: Board = Board { width: 1, height: 1, shift: 0 },
  // For each facing, and each cell row by row, what a copy at the origin rules out. It's folded
  // when it's first needed.
  folded: List<u64> = [],
  folded_facings: u8 = 0,
  // Where each row and column of the table starts on the board.
  row_cells: [u16; 256] = [0; 256],
  row_shifts: [u16; 256] = [0; 256],
  columns: [u16; 256] = [0; 256],
  open: List<Open<words>> = [],  // a stack of lists, with one more for each copy that's laid
  dead_ends: List<u32> = [],
  laid: List<Move> = [],
}

pub fn Packer.new() -> Packer<words> { Packer {} }

// It has to be called again whenever the table changes.
pub simd fn Packer.load(edit self, table: Table<words>) {
  span = Int(table.span())
  @nearby.clear()
  for y in -span..span + table.height {
    for x in -span..span + table.width {
      at = table.upright_entry_start(Square(x, y))
      if table.entries[at..at + words].any(word => word != 0) { @nearby.push(Square(x, y)) }
    }
  }

  @clashes.clear()
  @clashes.grow_by((span + 1) * (2 * span + 1), 0)
  for facing in 0..4 << table.pairing {
    own = Copy { facing, square: 0, cell: Square(0, 0) }
    view = table.view(own)
    for y in 0..=span {
      for x in -span..=span {
        word = table.ruled_out(view, table.entry_start(view, Square(x, y)), facing / 4)
        @clashes[y * (2 * span + 1) + x + span] |= u8(((word >> (16 * (facing % 4))) & 1) << facing)
      }
    }
  }
}

// Tries every board that has room for exactly that many copies. Any pattern can be turned and slid
// until one of its copies is upright at the origin, on some board of the same area.
pub simd fn Packer.fill(
  edit self,
  table: Table<words>,
  copy_count: Int,
  edit budget: Budget,
) -> Filling? {
  area = copy_count * table.squares.size
  require_small(area)
  @folded.grow_to(8 * area * words, 0)
  @open.grow_to(area * (copy_count + 3) / 2 + 1, Open { fits: [0; words], x: 0, y: 0 })
  for height in 1..=area {
    if area % height != 0 { continue }
    width = area / height
    for x in -2 * Int(table.span())..=2 * Int(table.span()) {
      @columns[x + 128] = u16(x.floor_mod(width))
    }

    for shift in 0..width {
      budget.spend(1)
      @board = Board { width, height, shift }
      tangled = @tangled_facings(table.span())
      if tangled & 1 == 0 and @fill_board(table, tangled, edit budget) {
        return Filling { board: @board, copies: @laid }
      }
    }
  }

  none
}

fn require_small(area: Int) {
  if area > max_area { fail budget.OutOfSteps {} }
}

// Returns a bit for each facing that rules out its own repeats.
inline fn Packer.tangled_facings(self, span: Int) -> u8 {
  var tangled: u8 = 0, first = @board.width, y = 0
  while y <= span {
    for x in first..=span by @board.width { tangled |= @clashes[y * (2 * span + 1) + x + span] }
    y += @board.height
    first = (first + @board.shift + span) % @board.width - span
  }

  tangled
}

inline fn Packer.fill_board(
  edit self,
  table: Table<words>,
  tangled: u8,
  edit budget: Budget,
) -> Bool {
  (width, height, reach) = (@board.width, @board.height, 2 * Int(table.span()))
  var row = @board.square(@board.cell(Point(0, -reach)))
  for y in -reach..=reach {
    (@row_cells[y + 128], @row_shifts[y + 128]) = (u16(row.y * width), u16(row.x))
    row = @board.below(row)
  }

  var usable = copy table.all
  for facing in 0..4 << table.pairing {
    if (tangled >> facing) & 1 == 0 { continue }
    for word in facing / 4..words by 1 << table.pairing {
      usable[word] &= ~(u64(0xffff) << (16 * (facing % 4)))
    }
  }

  for y in 0..height {
    for x in 0..width {
      edit open = @open[y * width + x]
      for word in 0..words { open.fits[word] = usable[word] }
      (open.x, open.y) = (u16(x), u16(y))
    }
  }

  @folded_facings = 0
  @dead_ends.clear()
  @dead_ends.grow_by(width * height, 0)
  @laid.clear()
  @lay(table, Copy { facing: 0, square: 0, cell: Square(0, 0) }, 0, width * height, edit budget)
}

inline fn Packer.fold(edit self, table: Table<words>, facing: Facing) {
  @folded_facings |= u8(1 << facing)
  (width, size) = (@board.width, @board.area() * words)
  view = table.view(Copy { facing, square: 0, cell: Square(0, 0) })
  edit folded = @folded[facing * size..][..size]
  folded.fill(0)
  for cell in @nearby {
    turned = fits.faced(facing, cell.x, cell.y)
    column = Int(@columns[turned.x + 128]) + @row_shifts[turned.y + 128]
    to = (@row_cells[turned.y + 128] + column - if column < width { 0 } else { width }) * words
    from = table.upright_entry_start(cell)
    for word in 0..words { folded[to + word] |= table.ruled_out(view, from, word) }
  }
}

// Lays a copy over some of the open cells, and says whether the rest can be covered.
simd fn Packer.lay(
  edit self,
  table: Table<words>,
  next: Copy,
  start: Size,
  end: Size,
  edit budget: Budget,
) -> Bool fails budget.OutOfSteps {
  budget.spend(1 + (end - start) / 32)
  if (@folded_facings >> next.facing) & 1 == 0 { @fold(table, next.facing) }
  (width, height, shift) = (@board.width, @board.height, @board.shift)
  corner = table.placed(next, Square(0, 0))
  origin = @board.square(@board.cell(Point(corner.x, corner.y)))
  folded = @folded[next.facing * width * height * words..]
  marks = table.turned_covers(next.facing)
  var next_end = end, hardest = 0, least_fits = 1, its_weight = 0
  for i in start..end {
    (x, y) = (@open[i].x, @open[i].y)
    is_above = (y - origin.y) >> 63
    var column = x - origin.x + (shift & is_above)
    column += width & (column >> 63)
    column -= width & ((width - 1 - column) >> 63)
    at = ((y - origin.y + (height & is_above)) * width + column) * words
    if folded[at + marks.word] & marks.bit != 0 { continue }
    var fit_count = 0
    for word in 0..words {
      left = @open[i].fits[word] & ~folded[at + word]
      @open[next_end].fits[word] = left
      fit_count += left.count_ones()
    }

    if fit_count == 0 {
      @dead_ends[y * width + x] += 1
      return false
    }

    (@open[next_end].x, @open[next_end].y) = (x, y)
    weight = Int(@dead_ends[y * width + x]) + 8
    if fit_count * its_weight < least_fits * weight {
      (hardest, least_fits, its_weight) = (next_end, fit_count, weight)
    }

    next_end += 1
  }

  cell = Square(@open[hardest].x, @open[hardest].y)
  var is_full = next_end == end
  for word in 0..words {
    var left = @open[hardest].fits[word]
    while left != 0 and not is_full {
      is_full =
        @lay(table, table.copy_at(cell, word, left.trailing_zeros()), end, next_end, edit budget)
      left &= left - 1
    }
  }

  if is_full { @laid.push(table.move_of(next)) }
  is_full
}

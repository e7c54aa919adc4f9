// The shortcut for boards, which packs copies of a small shape onto wraparound boards. As in
// shortcut_rings.stet, each open cell keeps its fits as bits, and the table that says what a copy
// rules out is folded onto the board.
import ../budget { Budget, Stop }
import ../evidence/board { Board }
import ../shapes/geometry { Move, Point }
import ./fits { Copy, Facing, Fits, Square, Table, covers }

pub data Filling { board: Board, copies: List<Move> }

data Open<words> { fits: Fits<words>, x: u16, y: u16 }

// Its place is an index into the packer's rows and columns.
data Nearby<words> { ruled_out: Fits<words>, x: u8, y: u8 }

const middle = 128

// A facing and its half turn have the same axis. They rule out the same copies, turned, at opposite
// cells, so only the first needs a table.
const axes: [Facing; 4] = [0, 1, 4, 5]

inline fn axis_of(facing: Facing) -> Int { 2 * (facing / 4) + facing % 2 }

// A choice is how hard a cell is, and then its position in `open`, in this many bits.
const position_bits = 24

// A board has up to one copy for each cell, so `open` may hold about half the square of its area.
// This is the largest power of two whose positions fit. The general search takes any larger board.
const max_area = 1 << 12

pub type Packer<words> {
  // For each axis, the cells where a copy at the origin rules something out.
  nearby: List<Nearby<words>> = [],
  // For each slide of up to the shape's longer side, across and down, a bit for each facing that
  // rules out the copy of itself that's slid by it.
  clashes: List<u8> = [],
  board: Board = Board { width: 1, height: 1, shift: 0 },
  // For each axis, and each cell row by row, what a copy at the origin rules out. It's folded
  // when it's first needed.
  folded: List<u64> = [],
  folded_axes: u8 = 0,
  // Where each row and column of the table starts on the board.
  row_cells: [u16; 256] = [0; 256],
  row_shifts: [u16; 256] = [0; 256],
  columns: [u16; 256] = [0; 256],
  open: List<Open<words>> = [],  // a stack of lists, with one more for each copy that's laid
  eases: List<u32> = [],         // as in shortcut_rings.stet
  laid: List<Move> = [],         // from the last copy back to the first
}

pub fn Packer.new() -> Packer<words> { Packer {} }

// It has to be called again whenever the table changes.
pub simd fn Packer.load(edit self, table: Table<words>) {
  longer_side = Int(table.longer_side())
  @nearby.clear()
  for facing in axes[..2 << table.pairing] {
    view = table.view(Copy { facing, square: 0, cell: Square(0, 0) })
    for y in -longer_side..longer_side + table.height {
      for x in -longer_side..longer_side + table.width {
        at = table.upright_entry_start(Square(x, y))
        if table.entries[at..at + words].all(word => word == 0) { continue }
        cell = fits.faced(facing, x, y)
        var nearby = Nearby { ruled_out: table.all, x: u8(cell.x + middle), y: u8(cell.y + middle) }
        for word in 0..words { nearby.ruled_out[word] = table.ruled_out(view, at, word) }
        @nearby.push(nearby)
      }
    }
  }

  @clashes.clear()
  @clashes.grow_by((longer_side + 1) * (2 * longer_side + 1), 0)
  for facing in 0..4 << table.pairing {
    own = Copy { facing, square: 0, cell: Square(0, 0) }
    view = table.view(own)
    for y in 0..=longer_side {
      for x in -longer_side..=longer_side {
        word = table.ruled_out(view, table.entry_start(view, Square(x, y)), facing / 4)
        @clashes[y * (2 * longer_side + 1) + x + longer_side] |= u8(
          ((word >> (16 * (facing % 4))) & 1) << facing
        )
      }
    }
  }
}

// A cell takes this many steps, and one more for each word of its fits.
const steps_per_cell = 4
const steps_per_board = 500

// Tries every board that has room for exactly that many copies. Any pattern can be turned and slid
// until one of its copies is upright at the origin, on some board of the same area.
pub simd fn Packer.fill(
  edit self,
  table: Table<words>,
  copy_count: Int,
  edit budget: Budget,
) -> Filling? {
  area = copy_count * table.squares.size
  if area > max_area { fail Stop.too_large }
  @folded.grow_to(axes.size * area * words, 0)
  @open.grow_to(area * (copy_count + 3) / 2 + 1, Open { fits: [0; words], x: 0, y: 0 })
  for height in 1..=area {
    if area % height != 0 { continue }
    width = area / height
    for x in -2 * Int(table.longer_side())..=2 * Int(table.longer_side()) {
      @columns[x + middle] = u16(x.floor_mod(width))
    }

    for shift in 0..width {
      budget.spend(steps_per_board)
      @board = Board { width, height, shift }
      tangled = @tangled_facings(table.longer_side())
      if tangled & 1 == 0
          and @fill_board(table, tangled | @tried_facings(table.pairing), edit budget) {
        return Filling { board: @board, copies: @laid.reversed() }
      }
    }
  }

  none
}

// Returns a bit for each facing that rules out its own repeats.
inline fn Packer.tangled_facings(self, longer_side: Int) -> u8 {
  var tangled: u8 = 0, first = @board.width, y = 0
  while y <= longer_side {
    for x in first..=longer_side by @board.width {
      tangled |= @clashes[y * (2 * longer_side + 1) + x + longer_side]
    }

    y += @board.height
    first = (first + @board.shift + longer_side) % @board.width - longer_side
  }

  tangled
}

// Returns a bit for each facing that can't be on this board, because turning the pattern to make it
// upright would fill a board that's been tried. A half turn leaves every board as it is.
inline fn Packer.tried_facings(self, pairing: Int) -> u8 {
  var tried: u8 = 0
  for facing in axes[1..2 << pairing] {
    repeats = [fits.faced(facing, @board.width, 0), fits.faced(facing, @board.shift, @board.height)]
    turned = Board.repeating_by(repeats) else panic("a turned board is a board")
    if (turned.height, turned.shift) < (@board.height, @board.shift) {
      tried |= u8(0b101 << facing)
    }
  }

  tried
}

inline fn Packer.fill_board(
  edit self,
  table: Table<words>,
  tangled: u8,
  edit budget: Budget,
) -> Bool {
  (width, height, reach) = (@board.width, @board.height, 2 * Int(table.longer_side()))
  var row = @board.square(@board.cell(Point(0, -reach)))
  for y in -reach..=reach {
    (@row_cells[y + middle], @row_shifts[y + middle]) = (u16(row.y * width), u16(row.x))
    row = @board.below(row)
  }

  var usable = copy table.all
  for facing in 0..4 << table.pairing {
    if (tangled >> facing) & 1 == 0 { continue }
    for word in facing / 4..words by 1 << table.pairing {
      usable[word] &= ~(u64(0xffff) << (16 * (facing % 4)))
    }
  }

  for y in 0..height {
    for x in 0..width {
      edit open = @open[y * width + x]
      for word in 0..words { open.fits[word] = usable[word] }
      (open.x, open.y) = (u16(x), u16(y))
    }
  }

  @folded_axes = 0
  @eases.clear()
  @eases.grow_by(width * height, 1 << 24)
  @laid.clear()
  @lay(table, Copy { facing: 0, square: 0, cell: Square(0, 0) }, 0, width * height, edit budget)
}

inline fn Packer.fold(edit self, axis: Int, axis_count: Int) {
  @folded_axes |= u8(1 << axis)
  (width, size, count) = (@board.width, @board.area() * words, @nearby.size / axis_count)
  edit folded = @folded[axis * size..][..size]
  folded.fill(0)
  for nearby in @nearby[axis * count..][..count] {
    column = Int(@columns[nearby.x]) + @row_shifts[nearby.y]
    to = (@row_cells[nearby.y] + column - (width & ((width - 1 - column) >> 63))) * words
    edit entry = folded[to..to + words]
    for word in 0..words { entry[word] |= nearby.ruled_out[word] }
  }
}

// Lays a copy over some of the open cells, and says whether the rest can be covered.
simd fn Packer.lay(
  edit self,
  table: Table<words>,
  next: Copy,
  start: Size,
  end: Size,
  edit budget: Budget,
) -> Bool fails Stop {
  budget.spend((end - start) * (steps_per_cell + words))
  (axis, half_turns) = (axis_of(next.facing), next.facing / 2 % 2)
  if (@folded_axes >> axis) & 1 == 0 {
    axis_count = 2 << table.pairing
    budget.spend(@nearby.size / axis_count * (steps_per_cell + words))
    @fold(axis, axis_count)
  }

  (width, height, shift) = (@board.width, @board.height, @board.shift)
  corner = table.placed(next, Square(0, 0))
  origin = @board.square(@board.cell(Point(corner.x, corner.y)))
  folded = @folded[axis * width * height * words..]
  marks = table.turned_covers(axes[axis])
  var next_end = end, hardest_choice = u64.max_value()
  for i in start..end {
    (x, y) = (@open[i].x, @open[i].y)
    down = (y - origin.y) * (1 - 2 * half_turns)
    is_above = down >> 63
    var column = (x - origin.x) * (1 - 2 * half_turns) + (shift & is_above)
    column += width & (column >> 63)
    column -= width & ((width - 1 - column) >> 63)
    at = ((down + (height & is_above)) * width + column) * words
    is_covered = Int(folded[at + marks.word] & marks.bit != 0)
    var fit_count = -is_covered
    for word in 0..words {
      left = @open[i].fits[word] & ~folded[at + word].rotate_left(32 * half_turns)
      @open[next_end].fits[word] = left
      fit_count += left.count_ones()
    }

    edit ease = @eases[y * width + x]
    if fit_count == 0 {
      ease -= u32((u64(ease) * ease) >> 27)
      return false
    }

    // A covered cell has a negative count, which makes it the last choice.
    (@open[next_end].x, @open[next_end].y) = (x, y)
    hardest_choice = min(hardest_choice, u64.wrap(((fit_count * ease) << position_bits) + next_end))
    next_end += 1 - is_covered
  }

  hardest = Int(hardest_choice % (1 << position_bits))
  cell = Square(@open[hardest].x, @open[hardest].y)
  var is_full = next_end == end
  for word in 0..words {
    var left = @open[hardest].fits[word]
    while left != 0 and not is_full {
      is_full =
        @lay(table, table.copy_at(cell, word, left.trailing_zeros()), end, next_end, edit budget)
      left &= left - 1
    }
  }

  if is_full { @laid.push(table.move_of(next)) }
  is_full
}

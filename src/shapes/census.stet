// Lists every polyomino of one size, by Redelmeier's method. It grows each shape from its first
// square in reading order, and never offers a square twice, so it needn't remember any shapes.
import ./bitmap
import ./geometry { Mirrors }

// There are billions of the largest.
pub type SquareCount = Int where 1 <= it <= max_size

const max_size = 20

// The first square is in the middle of the top row of a grid, which has empty margins.
const grid = 64
const first_x = 32
const first_y = 4

type Cell = u16 where it < grid * 32

data Extent { left: u8, right: u8, bottom: u8 }

// How things stand with some number of squares chosen.
data Level { next_offer: u8, offer_count: u8, extent: Extent }

// A shape that's partly grown.
pub type Census {
  size: SquareCount,
  mirrors: Mirrors,
  chosen_count: Int where 0 <= it <= max_size = 0,
  levels: [Level; max_size + 1],
  offered: [Cell; 4 * max_size],
  is_offered: [Bool; grid * 32],
  // The chosen squares as bits, by rows and by columns, and with each of those reversed.
  rows: [u64; grid] = [0; grid],
  reversed_rows: [u64; grid] = [0; grid],
  columns: [u64; grid] = [0; grid],
  reversed_columns: [u64; grid] = [0; grid],
}

// Splits the census into jobs of a few thousand shapes.
pub type Branches { trunk: Census, is_done: Bool = false }

const branch_size = 6

pub fn Branches.new(size: SquareCount, mirrors: Mirrors) -> Branches {
  first = first_y * grid + first_x
  extent = Extent { left: first_x, right: first_x, bottom: first_y }
  bare = Level { next_offer: 0, offer_count: 1, extent }
  var trunk = Census {
    size,
    mirrors,
    levels: [bare; max_size + 1],
    offered: [u16(first); 4 * max_size],
    is_offered: [false; grid * 32],
  }

  trunk.is_offered[..=first].fill(true)
  Branches { trunk }
}

pub fn Branches.next(edit self) -> Census? {
  if @is_done { return none }
  trunk_size = @trunk.size - branch_size
  @is_done = trunk_size <= 0
  if @is_done or @trunk.advance(0, trunk_size) { @trunk } else { none }
}

// Returns a line for each shape that grows from this one, unless a copy of it is listed instead.
pub simd fn Census.lines(self) -> List<u8> {
  var out = List<u8>(), grown = copy self
  if @size == 1 { grown.add_last_squares(edit out) }
  while @size > 1 and grown.advance(@chosen_count, @size - 1) { grown.add_last_squares(edit out) }
  out
}

// Moves on to the next shape of `wanted` squares that has the same first `kept` ones.
inline fn Census.advance(edit self, kept: Int, wanted: Int) -> Bool {
  if @chosen_count == wanted { @take_back() }
  while @chosen_count < wanted {
    level = @levels[@chosen_count]
    if level.next_offer < level.offer_count {
      @choose_next()
    } else if @chosen_count > kept {
      @take_back()
    } else {
      return false
    }
  }

  true
}

inline fn Census.choose_next(edit self) {
  (at, extent) = (@levels[@chosen_count].next_offer, @levels[@chosen_count].extent)
  var count = @levels[@chosen_count].offer_count
  cell = @offered[at]
  @levels[@chosen_count].next_offer = at + 1
  @toggle(cell)
  for neighbor in [cell + 1, cell + grid, cell - 1, cell - grid] {
    @offered[count] = neighbor
    count += u8(not @is_offered[neighbor])
    @is_offered[neighbor] = true
  }

  @chosen_count += 1
  @levels[@chosen_count] = Level {
    next_offer: at + 1,
    offer_count: count,
    extent: extent.around(cell),
  }
}

inline fn Census.take_back(edit self) {
  offer_count = @levels[@chosen_count].offer_count
  @chosen_count -= 1
  for at in @levels[@chosen_count].offer_count..offer_count { @is_offered[@offered[at]] = false }
  @toggle(@offered[@levels[@chosen_count].next_offer - 1])
}

inline fn Extent.around(self, cell: Cell) -> Extent {
  (x, y) = (u8(cell % grid), u8(cell / grid))
  Extent { left: min(@left, x), right: max(@right, x), bottom: max(@bottom, y) }
}

inline fn Census.toggle(edit self, cell: Cell) {
  (x, y) = (cell % grid, cell / grid)
  @rows[y] ^= u64(1) << x
  @reversed_rows[y] ^= u64(1) << (63 - x)
  @columns[x] ^= u64(1) << y
  @reversed_columns[x] ^= u64(1) << (63 - y)
}

inline fn Census.add_last_squares(edit self, edit out: List<u8>) {
  level = copy @levels[@chosen_count]
  if Int(level.extent.bottom) - first_y > Int(level.extent.right) - level.extent.left + 1 { return }
  for at in level.next_offer..level.offer_count {
    cell = @offered[at]
    extent = level.extent.around(cell)
    (width, height) = (Int(extent.right) - extent.left + 1, Int(extent.bottom) - first_y + 1)
    if height > width { continue }
    @toggle(cell)
    if @is_first_of_its_copies(extent, width, height) {
      var rows = [u32(0); 16]
      for y in 0..height { rows[y] = u32(@rows[first_y + y] >> extent.left) }
      bitmap.add_line(edit out, rows[..height], width)
      out.push('\n')
    }

    @toggle(cell)
  }
}

// The one that's listed is no taller than it's wide, and has the least bits, reading its rows from
// the bottom up. Two rows nearly always settle that.
inline fn Census.is_first_of_its_copies(self, extent: Extent, width: Int, height: Int) -> Bool {
  (left, right, top, bottom) = (Int(extent.left), Int(extent.right), first_y, Int(extent.bottom))
  own = two_lines(@rows, bottom, -1, left)
  var least = two_lines(@reversed_rows, top, 1, 63 - right)
  if @mirrors == :allowed {
    least = min(least, two_lines(@rows, top, 1, left))
    least = min(least, two_lines(@reversed_rows, bottom, -1, 63 - right))
  }

  if width == height {
    least = min(least, two_lines(@reversed_columns, right, -1, 63 - bottom))
    least = min(least, two_lines(@columns, left, 1, top))
    if @mirrors == :allowed {
      least = min(least, two_lines(@columns, right, -1, top))
      least = min(least, two_lines(@reversed_columns, left, 1, 63 - bottom))
    }
  }

  if own != least { return own < least }
  @wins_tie(extent, width, height)
}

inline fn two_lines(lines: [u64; grid], first: Int, step: Int, margin: Int) -> u64 {
  ((lines[first] >> margin) <<% 32) | (lines[first + step] >> margin)
}

fn Census.wins_tie(self, extent: Extent, width: Int, height: Int) -> Bool {
  (left, right, top, bottom) = (Int(extent.left), Int(extent.right), first_y, Int(extent.bottom))
  if @is_beaten(extent, @reversed_rows, top, 1, 63 - right) { return false }
  if width == height
      and (@is_beaten(extent, @reversed_columns, right, -1, 63 - bottom)
        or @is_beaten(extent, @columns, left, 1, top)) {
    return false
  }

  if @mirrors == :forbidden { return true }
  if @is_beaten(extent, @rows, top, 1, left)
      or @is_beaten(extent, @reversed_rows, bottom, -1, 63 - right) {
    return false
  }

  width != height
    or not (@is_beaten(extent, @columns, right, -1, top)
      or @is_beaten(extent, @reversed_columns, left, 1, 63 - bottom))
}

inline fn Census.is_beaten(
  self,
  extent: Extent,
  lines: [u64; grid],
  first: Int,
  step: Int,
  margin: Int,
) -> Bool {
  for i in 0..=Int(extent.bottom) - first_y {
    (own, other) = (@rows[extent.bottom - i] >> extent.left, lines[first + i * step] >> margin)
    if own != other { return other < own }
  }

  false
}

// The copies of a small shape that can cover a cell, as bits, and a table of those that one copy
// rules out at each cell around it. With that, laying a copy takes one lookup for each open cell.
//
// A copy over a cell is named by its facing, and by which of its squares is on the cell. A word has
// a lane of 16 squares for each quarter turn, so turning a whole set of copies rotates the word.
// With mirrors, words come in pairs, and the second has the first one's copies flipped.
import ../shapes/bitmap { Bitmap }
import ../shapes/geometry { Mirrors, Move, Orientation, Point, origin }

pub type Fits<words> = [u64; words]

// The last square of the last word is never used, which leaves room for the table's marks.
pub const max_squares = 63

pub fn word_count(square_count: Size, mirrors: Mirrors) -> Size {
  (square_count / 16 + 1) * if mirrors == :allowed { 2 } else { 1 }
}

// A number of quarter turns, plus 4 if they're followed by a flip from top to bottom.
pub type Facing = Int where 0 <= it < 8

pub data Square { x: i16, y: i16 }

pub inline fn Square.new(x: Int, y: Int) -> Square { Square { x: i16(x), y: i16(y) } }

pub fn orientation_of(facing: Facing) -> Orientation {
  if facing < 4 {
    Orientation { turns: facing }
  } else {
    Orientation { turns: (8 - facing) % 4, is_mirrored: true }
  }
}

// Where each facing takes a step right and a step down.
const rights: [Square; 8] = [
  Square(1, 0),
  Square(0, 1),
  Square(-1, 0),
  Square(0, -1),
  Square(1, 0),
  Square(0, -1),
  Square(-1, 0),
  Square(0, 1),
]

const downs: [Square; 8] = [
  Square(0, 1),
  Square(-1, 0),
  Square(0, -1),
  Square(1, 0),
  Square(0, -1),
  Square(-1, 0),
  Square(0, 1),
  Square(1, 0),
]

pub inline fn faced(facing: Facing, x: Int, y: Int) -> Point {
  (right, down) = (rights[facing], downs[facing])
  Point(x * right.x + y * down.x, x * right.y + y * down.y)
}

// A copy of the shape, with its square number `square` on `cell`.
pub data Copy { facing: Facing, square: u8, cell: Square }

// The marks on a cell's entry say whether the shape covers it or touches it.
pub const covers: u64 = 1 << 63
pub const touches: u64 = 1 << 15

pub type Table<words> {
  // It's 1 with mirrors, and otherwise 0. Shifting a word's position by it gives its squares.
  pub readonly pairing: Int where 0 <= it <= 1 = 0,
  pub readonly squares: List<Square> = [],
  pub readonly halo: List<Square> = [],  // the other cells that touch the shape
  // Every copy over a cell, but only one of any that look the same.
  pub readonly all: Fits<words> = [0; words],
  pub readonly width: u8 = 0,
  pub readonly height: u8 = 0,
  // There's an entry for each cell that's at most this far from the shape's box, across and down.
  reach: Size = 0,
  stride: u16 = 0,
  center: u32 = 0,  // the entry for the origin
  bases: [View; 8] = [no_view; 8],
  pub readonly entries: List<u64> = [],
  scratch: List<u64> = [],
  loaded: ProofOnly<(Bitmap, Mirrors)?> = proof_only(none),
}
  // After any other change, such as a ban, it no longer counts as its shape's table.
  claim every pub method except [load, widen] { @loaded is none }

// It was loaded with this shape and these mirrors, and has only been widened since.
pub spec fn Table.is_for(self, shape: Bitmap, mirrors: Mirrors) -> Bool {
  @loaded == (shape, mirrors)
    and @pairing == Int(mirrors == :allowed)
    and @width == shape.width
    and @height == shape.height
}

// It differs from the earlier table at most in how far it reaches.
pub spec fn Table.extends(self, earlier: Table<words>) -> Bool {
  @loaded == earlier.loaded
    and @pairing == earlier.pairing
    and @width == earlier.width
    and @height == earlier.height
    and @squares == earlier.squares
    and @halo == earlier.halo
    and @all == earlier.all
}

pub fn Table.new() -> Table<words> { Table {} }

// The bulk of a table, which can be handed on to one for another number of words.
pub type Memory { entries: List<u64>, scratch: List<u64> }

pub fn Memory.new() -> Memory { Memory { entries: [], scratch: [] } }

// The table has to be loaded afterward.
pub inline fn Table.swap_memory(edit self, edit memory: Memory) {
  @loaded = proof_only(none)
  swap(edit @entries, edit memory.entries)
  swap(edit @scratch, edit memory.scratch)
}

pub inline fn Table.longer_side(self) -> u8 { max(@width, @height) }

// Words are ORed together this many at a time.
const block = 64

// The table then reaches from any cell that touches the shape to any copy that touches it too.
pub inline fn Table.load(edit self, shape: Bitmap, mirrors: Mirrors) {
  // Each copy over a cell has a bit of its own, and a square's worth is left for the marks.
  proved require (shape.square_count() / 16 + 1) * (if mirrors == :allowed { 2 } else { 1 })
    <= words
  proved require mirrors == :forbidden or words % 2 == 0
  claim @is_for(shape, mirrors)

  @loaded = proof_only((shape, mirrors))
  (@pairing, @width, @height) = (Int(mirrors == :allowed), u8(shape.width), u8(shape.height))
  @list_cells(shape)
  @choose_facings(shape)
  @lay_out(Int(@longer_side()) + 1)

  // A copy is ruled out if it also covers any of the shape's squares. It can't reach one in the
  // interior without covering one on the rim.
  stride = Int(@stride)
  corner = (Int(@longer_side()) - 1) * (stride + 1)
  farthest = ((shape.height - 1) * stride + shape.width - 1) * words
  var offsets = [u32(0); 64], rim = [u32(0); 64], rim_size = 0
  for i, square in @squares {
    offset = u32((square.y * stride + square.x) * words)
    row = shape.rows[square.y]
    interior =
      row & (row << 1) & (row >> 1) & shape.rows[(square.y - 1) & 31] & shape.rows[square.y + 1]
    (offsets[i], rim[rim_size]) = (offset, offset)
    rim_size += Int((~interior >> square.x) & 1)
  }

  pairs_size = (2 * corner + 1) * words
  @scratch.clear()
  @scratch.grow_by(pairs_size + 2 * block, 0)
  @find_pairs(block + corner * words, offsets[..@squares.size])
  overlay(
    @scratch,
    rim[..rim_size],
    edit @entries[(@center - corner) * words..],
    pairs_size + farthest,
  )

  for square in @squares { @entries[@upright_entry_start(square) + words - 1] |= covers }
  for cell in @halo { @entries[@upright_entry_start(cell) + words - 1] |= touches }
}

pub inline fn Table.upright_entry_start(self, cell: Square) -> Int {
  (Int(@center) + Int(cell.y) * @stride + cell.x) * words
}

inline fn Table.list_cells(edit self, shape: Bitmap) {
  @squares.clear()
  @halo.clear()
  var above: u32 = 0, row: u32 = 0
  for y in -1..=shape.height {
    below = shape.rows[y + 1] << 1
    near = above | row | below
    var around = (near | (near << 1) | (near >> 1)) & ~row, inside = row
    while around != 0 {
      @halo.push(Square(around.trailing_zeros() - 1, y))
      around &= around - 1
    }

    while inside != 0 {
      @squares.push(Square(inside.trailing_zeros() - 1, y))
      inside &= inside - 1
    }

    (above, row) = (row, below)
  }
}

// A row's right margin is also the next row's left one.
inline fn Table.lay_out(edit self, reach: Size) {
  stride = reach + @width + @longer_side()
  (@reach, @stride, @center) = (reach, u16(stride), u32(reach * (stride + 1)))
  for facing in 0..4 << @pairing {
    (right, down) = (rights[facing], downs[facing])
    forward = u8(16 * (facing % 4))
    backward = if @pairing == 0 { forward } else { (64 - forward) % 64 }
    @bases[facing].across = i16((right.x + down.x * stride) * words)
    @bases[facing].down = i16((right.y + down.y * stride) * words)
    @bases[facing].flip = u8(facing / 4)
    @bases[facing].even = if facing < 4 { forward } else { backward }
    @bases[facing].odd = if facing < 4 { backward } else { forward }
  }

  @entries.clear()
  @entries.grow_by((2 * Int(@center) + stride * @height) * words + block, 0)
}

// Makes room for cells that are further away. Nothing is ruled out there.
pub inline fn Table.widen(edit self, reach: Size) {
  claim @extends(old self)

  if reach <= @reach { return }
  (old_center, old_stride, longer_side) = (Int(@center), Int(@stride), Int(@longer_side()))
  swap(edit @entries, edit @scratch)
  @lay_out(reach)
  size = (2 * longer_side + @width) * words
  for y in -longer_side..longer_side + @height {
    from = (old_center + y * old_stride - longer_side) * words
    to = (Int(@center) + y * @stride - longer_side) * words
    @entries[to..to + size].copy_from(@scratch[from..from + size])
  }
}

// Notes at each cell of the scratch space the copies that cover both it and the middle one.
inline fn Table.find_pairs(edit self, middle: Int, offsets: [u32]) {
  for k, own in offsets {
    (start, bit) = (middle + ((k / 16) << @pairing) + own, u64(1) << (k % 16))
    for other in offsets { @scratch[start - other] |= bit }
  }

  // The other lanes come from the upright one, at the same cell turned back.
  (stride, longer_side) = (Int(@stride) * words, Int(@longer_side()))
  for word in 0..words >> @pairing {
    at = middle + (word << @pairing)
    @scratch[at] *= each_lane
    if @pairing == 1 { @scratch[at + 1] = @scratch[at] }
    for y in 0..longer_side {
      for x in 1..longer_side {
        (ahead, beside) = (y * stride + x * words, x * stride - y * words)
        lanes = @scratch[at + ahead]
          | @scratch[at - beside].rotate_left(16)
          | @scratch[at - ahead].rotate_left(32)
          | @scratch[at + beside].rotate_left(48)
        @scratch[at + ahead] = lanes
        @scratch[at + beside] = lanes.rotate_left(16)
        @scratch[at - ahead] = lanes.rotate_left(32)
        @scratch[at - beside] = lanes.rotate_left(48)
        if words > 1 and @pairing == 1 {
          (flipped_ahead, flipped_beside) = (x * words - y * stride, -x * stride - y * words)
          @scratch[at + 1 + flipped_ahead] = lanes
          @scratch[at + 1 + flipped_beside] = lanes.rotate_left(16)
          @scratch[at + 1 - flipped_ahead] = lanes.rotate_left(32)
          @scratch[at + 1 - flipped_beside] = lanes.rotate_left(48)
        }
      }
    }
  }
}

const each_lane: u64 = 0x0001_0001_0001_0001

// Sets the first `size` words to the OR of the source, moved along by each of the offsets. Those
// are in order, and the source has a block of padding at each end.
simd fn overlay(source: [u64], offsets: [u32], edit target: [u64], size: Size) {
  var first = 0, end = 0
  for at in 0..size by block {
    while end < offsets.size and offsets[end] < at + block { end += 1 }
    while first < end and at - offsets[first] >= source.size - 2 * block { first += 1 }
    var rows = [[u64(0); 8]; block / 8]
    for offset in offsets[first..end] {
      window = source[at + block - offset..][..block]
      for row in 0..block / 8 {
        for k in 0..8 { rows[row][k] |= window[8 * row + k] }
      }
    }

    edit window = target[at..][..block]
    for row in 0..block / 8 {
      for k in 0..8 { window[8 * row + k] = rows[row][k] }
    }
  }
}

// Keeps one facing from each set that look the same, so that no copy is tried twice.
inline fn Table.choose_facings(edit self, shape: Bitmap) {
  // A symmetry keeps the center of mass where it is, which rules out nearly all of them.
  var mass = Point(-@squares.size * (shape.width - 1), -@squares.size * (shape.height - 1))
  for square in @squares { mass = mass.plus(Point(square.x, square.y).times(2)) }
  var repeats: u8 = 0
  if mass.x == 0 or mass.y == 0 or (shape.width == shape.height and mass.x.abs() == mass.y.abs()) {
    for symmetry in 1..4 << @pairing {
      if faced(symmetry, mass.x, mass.y) != mass or not @has_symmetry(shape, symmetry) { continue }
      for facing in 0..4 << @pairing {
        if composed(facing, symmetry) < facing { repeats |= u8(1 << facing) }
      }
    }
  }

  for word in 0..words {
    squares = (u64(1) << (@squares.size - 16 * (word >> @pairing)).clamp(0, 16)) - 1
    @all[word] = 0
    for turns in 0..4 {
      if (repeats >> (4 * (word & @pairing) + turns)) & 1 == 0 {
        @all[word] |= squares << (16 * turns)
      }
    }
  }
}

fn Table.has_symmetry(self, shape: Bitmap, facing: Facing) -> Bool {
  far = faced(facing, shape.width - 1, shape.height - 1)
  if far.x.abs() != shape.width - 1 { return false }
  @squares.all(square => {
    image = faced(facing, square.x, square.y)
    (shape.rows[image.y - min(far.y, 0)] >> (image.x - min(far.x, 0))) & 1 == 1
  })
}

// Returns the facing that does `first` and then `second`.
fn composed(second: Facing, first: Facing) -> Facing {
  turns = if first < 4 { first + second } else { first + 8 - second }
  turns % 4 + ((first ^ second) & 4)
}

// Returns the copy that a bit of a cell's fits stands for.
pub inline fn Table.copy_at(self, cell: Square, word: Int, bit: Int) -> Copy {
  Copy {
    facing: 4 * (word & @pairing) + bit / 16,
    square: u8(16 * (word >> @pairing) + bit % 16),
    cell,
  }
}

// Returns where a copy takes a cell of the shape as it was drawn.
pub inline fn Table.placed(self, laid: Copy, cell: Square) -> Square {
  handle = @squares[laid.square]
  step = faced(laid.facing, Int(cell.x) - handle.x, Int(cell.y) - handle.y)
  Square(step.x + laid.cell.x, step.y + laid.cell.y)
}

pub inline fn Table.move_of(self, laid: Copy) -> Move {
  turn = Move.orienting(orientation_of(laid.facing))
  first = @placed(laid, Square(0, 0))
  turn.slid(Point(first.x, first.y).minus(turn.square(origin)))
}

// The table as it's seen from one copy. A cell's entry starts at start + x * across + y * down.
// Its words are swapped in pairs if `flip` is 1, and rotated by `even` and `odd` bits in turn.
pub data View { start: i32, across: i16, down: i16, flip: Flip, even: u8, odd: u8 }

pub const no_view = View { start: 0, across: 0, down: 0, flip: 0, even: 0, odd: 0 }

type Flip = u8 where it <= 1

pub inline fn Table.view(self, laid: Copy) -> View {
  (basis, handle) = (@bases[laid.facing], @squares[laid.square])
  start = Int(@center) + Int(handle.y) * @stride + handle.x
  View {
    start: i32(start * words - Int(laid.cell.x) * basis.across - Int(laid.cell.y) * basis.down),
    across: basis.across,
    down: basis.down,
    flip: basis.flip,
    even: basis.even,
    odd: basis.odd,
  }
}

// The shape itself, as it was drawn.
pub inline fn Table.center_copy(self) -> Copy { Copy { facing: 0, square: 0, cell: @squares[0] } }

pub inline fn Table.entry_start(self, view: View, cell: Square) -> Size {
  at = Int(view.start) + Int(cell.x) * view.across + Int(cell.y) * view.down
  if u64.wrap(at) >= u64(max(@entries.size - words, 0)) {
    panic("a cell is within the table's reach")
  }

  at
}

// What the table says, for claims. It says nothing outside its entries.
spec fn Table.entry(self, at: Int) -> u64 {
  if 0 <= at < @entries.size { @entries[at] } else { 0 }
}

spec fn View.start_of(self, cell: Square) -> Int { @start + cell.x * @across + cell.y * @down }

pub spec fn Table.is_covered(self, view: View, cell: Square) -> Bool {
  @entry(view.start_of(cell) + words - 1) & covers != 0
}

pub spec fn Table.blocked(self, view: View, cell: Square, word: Int) -> u64 {
  require 0 <= word < words

  view.turned(word, @entry(view.start_of(cell) + @source(view, word)))
}

// The copies over a cell that the shape itself leaves room for.
pub spec fn Table.beside(self, cell: Square, word: Int) -> u64 {
  if 0 <= word < words {
    @all[word] & ~@entry((@center + cell.y * @stride + cell.x) * words + word)
  } else {
    0
  }
}

// Returns one word of the copies that the viewed one rules out.
pub inline fn Table.ruled_out(self, view: View, entry_start: Size, word: Int) -> u64 {
  view.turned(word, @entries[entry_start + @source(view, word)])
}

pub inline fn Table.marks(self, entry_start: Size) -> u64 { @entries[entry_start + words - 1] }

// Returns which word of a set of copies becomes this one, when they're turned with the viewed one.
pub inline fn Table.source(self, view: View, word: Int) -> Int {
  if words % 2 == 1 { word } else if word % 2 == 0 { word + view.flip } else { word - view.flip }
}

pub inline fn View.turned(self, word: Int, source: u64) -> u64 {
  source.rotate_left(if word % 2 == 0 { @even } else { @odd })
}

// Where the mark of a covered cell goes when the table is turned.
pub data Mark { word: Int, bit: u64 }

pub inline fn Table.turned_covers(self, facing: Facing) -> Mark {
  word = words - 1 - Int(@bases[facing].flip)
  Mark { word, bit: @bases[facing].turned(word, covers) }
}

// Rules out a copy that touches the shape, and the shape as that copy sees it. It's for a pair that
// is in no tiling. From then on the table is only good for finding tilings.
pub fn Table.ban(edit self, neighbor: Copy) {
  @loaded = proof_only(none)

  // Turning is undone by turning back, and a flip by itself.
  back = if neighbor.facing < 4 { (4 - neighbor.facing) % 4 } else { neighbor.facing }
  handle = @squares[neighbor.square]
  step = faced(back, Int(@squares[0].x) - neighbor.cell.x, Int(@squares[0].y) - neighbor.cell.y)
  for banned in [
    neighbor,
    Copy { facing: back, square: 0, cell: Square(step.x + handle.x, step.y + handle.y) },
  ] {
    for k, square in @squares {
      at = @upright_entry_start(@placed(banned, square))
        + ((k / 16) << @pairing)
        + banned.facing / 4
      @entries[at] |= u64(1) << (16 * (banned.facing % 4) + k % 16)
    }
  }
}

// Packs copies onto wraparound bitboards.
//
// A bitboard has a byte for each cell, with a bit for each pose: bit 8 * cell + pose stands for a
// copy in that pose whose bounding box starts at that cell. So one AND and one population count
// try 64 copies.
import ./board { Board }
import ./budget { Budget }
import ./geometry { Mirrors, Move, Point }
import ./packing { Floor }
import ./patch { Patch }
import ./shape { Pose, Shape }

// Tries every board that has room for exactly that many copies.
pub fn find_patch(shape: Shape, mirrors: Mirrors, copy_count: Int, edit budget: Budget) -> Patch? {
  poses = shape.poses(mirrors)
  area = copy_count * shape.squares.size
  for height in 1..=area {
    if area % height != 0 { continue }
    width = area / height
    for shift in 0..width {
      board = Board { width, height, shift }
      copies = pack(poses, board, edit budget) else continue
      return Patch.checked(shape, mirrors, board, copies) else panic("a full board is a patch")
    }
  }

  none
}

// Any pattern can be turned and slid until one of its copies is in the first pose at cell 0. That
// may give it another board, but one of the same area.
fn pack(poses: [Pose], board: Board, edit budget: Budget) -> List<Move>? {
  budget.spend(
    board.height * (2 * board.area() + steps_per_wrap * poses.size * poses[0].shape.squares.size)
  )
  var torus = Torus.new(poses, board)
  if torus.fits[0] & 1 == 0 { return none }
  torus.lay(0)
  if packing.search(edit torus, edit budget) == :exhausted { return none }
  torus.laid.map(laid => poses[laid.bit % 8].move.slid(board.square(laid.bit / 8)))
}

const steps_per_wrap = 8  // Finding a square's cell takes two divisions.

// For each cell of the first column, a bitboard of the copies that cover it. Each is stored twice
// over, so that another column's is just a slice of it.
type Covering { area: Size, by_row: List<List<u8>> }

// The result is padded to whole words, with bits that mean nothing.
inline fn Covering.of(self, cell: Int) -> [u8] {
  y = cell % @by_row.size
  start = @area - (cell - y)
  @by_row[y][start..start + @area.round_up(8)]
}

data Laid { bit: Int, needed_before: Size }

type Torus {
  poses: [Pose],
  board: Board,
  word_count: Size,
  covering: Covering,
  // A stack of bitboards of the copies that still fit, with one more for each copy that's laid.
  fits: List<u64>,
  laid: List<Laid> = [],
  covered: List<Bool>,
  // Only the cells that touch a copy are listed, since they're the hard ones. Once those are all
  // covered, so is the board.
  needed: List<Int> = [],
  is_needed: List<Bool>,
}

fn Torus.new(poses: [Pose], board: Board) -> Torus {
  area = board.area()
  var by_row = List<List<u8>>(), usable_poses = u8((1 << poses.size) - 1)
  for y in 0..board.height {
    var bytes = List.filled(2 * area + 8, u8(0))
    for i, pose in poses {
      pose_bit = u8(1 << i)
      for square in pose.shape.squares {
        cell = board.cell(Point(0, y).minus(square))
        usable_poses &= ~(bytes[cell] & pose_bit)  // A pose mustn't wrap around onto itself.
        bytes[cell] |= pose_bit
        bytes[cell + area] |= pose_bit
      }
    }

    by_row.push(bytes)
  }

  var fits = List.filled(area.ceil_div(8), u64(0))
  for cell in 0..area { fits[cell / 8] |= u64(usable_poses) << (8 * (cell % 8)) }
  Torus {
    poses,
    board,
    word_count: fits.size,
    covering: Covering { area, by_row },
    fits,
    covered: List.filled(area, false),
    is_needed: List.filled(area, false),
  }
}

inline fn Torus.top(self) -> Int { @fits.size - @word_count }

fn Torus.lay(edit self, bit: Int) {
  @laid.push(Laid { bit, needed_before: @needed.size })
  for _ in 0..@word_count { @fits.push(@fits[@top()]) }

  top = @top()
  corner = @board.square(bit / 8)
  for square in @poses[bit % 8].shape.squares {
    cell = @board.cell(corner.plus(square))
    @covered[cell] = true
    blocked = @covering.of(cell)
    for i in 0..@word_count { @fits[top + i] &= ~blocked.load_le64(8 * i) }
  }

  for square in @poses[bit % 8].halo {
    cell = @board.cell(corner.plus(square))
    if @is_needed[cell] or @covered[cell] { continue }
    @is_needed[cell] = true
    @needed.push(cell)
  }
}

Torus is Floor {
  fn cell_count(self) -> Size { @covered.size }
  fn needed_cells(self) -> [Int] { @needed }
  fn is_covered(self, cell: Int) -> Bool { @covered[cell] }

  fn fit_count(self, cell: Int) -> Int {
    over = @covering.of(cell)
    var count = 0
    for i, word in @fits[@top()..] { count += (word & over.load_le64(8 * i)).count_ones() }
    count
  }

  fn cover(edit self, cell: Int) {
    for i in 0..@word_count {
      found = @fits[@top() + i] & @covering.of(cell).load_le64(8 * i)
      if found != 0 { return @lay(64 * i + found.trailing_zeros()) }
    }

    panic("no copy fits the cell")
  }

  fn take_back(edit self) -> Bool {
    if @laid.size == 1 { return false }
    last = @laid.remove(@laid.size - 1)
    corner = @board.square(last.bit / 8)
    for square in @poses[last.bit % 8].shape.squares {
      @covered[@board.cell(corner.plus(square))] = false
    }

    for cell in @needed[last.needed_before..] { @is_needed[cell] = false }
    @needed.truncate(last.needed_before)
    @fits.truncate(@top())
    @fits[@top() + last.bit / 64] &= ~(u64(1) << (last.bit % 64))
    true
  }

  fn steps_per_move(self) -> Size {
    @needed.size * @word_count / 2
      + steps_per_wrap * @poses[0].halo.size
      + @poses[0].shape.squares.size * (@word_count + steps_per_wrap)
  }
}

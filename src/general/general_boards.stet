// The general search for boards, which packs copies of any shape onto wraparound bitboards.
//
// A bitboard has a byte for each cell, with a bit for each pose: bit 8 * cell + pose stands for a
// copy in that pose whose bounding box starts at that cell. So one AND and one population count
// try 64 copies.
import ../budget { Budget, grown_bytes, move_bytes, word_bytes }
import ../evidence/board { Board }
import ../evidence/patch { Patch }
import ../shapes/geometry { Mirrors, Move, Point, origin }
import ../shapes/shape { Pose, Shape, max_poses, pose_bytes_per_square }
import ./packing { Floor }

// Tries every board that has room for exactly that many copies.
pub fn find_patch(shape: Shape, mirrors: Mirrors, copy_count: Int, edit budget: Budget) -> Patch? {
  area = copy_count * shape.squares.size
  poses = poses_within(shape, mirrors, area, budget)
  overlay = overlay_of(poses)
  for height in 1..=area {
    if area % height != 0 { continue }
    width = area / height
    for shift in 0..width {
      board = Board { width, height, shift }
      copies = pack(poses, overlay, board, edit budget) else continue
      return Patch.checked(shape, mirrors, board, copies) else panic("a full board is a patch")
    }
  }

  none
}

// Tries one board, as find_patch does when it gets to it.
pub fn find_patch_on(shape: Shape, mirrors: Mirrors, board: Board, edit budget: Budget) -> Patch? {
  poses = poses_within(shape, mirrors, board.area(), budget)
  copies = try pack(poses, overlay_of(poses), board, edit budget)
  Patch.checked(shape, mirrors, board, copies) else panic("a full board is a patch")
}

// Returns the poses, if there's the effort and the memory to go on with them. The effort is only
// checked here, and not spent, so that a shape that lacks both is out of effort.
fn poses_within(shape: Shape, mirrors: Mirrors, area: Int, budget: Budget) -> List<Pose> {
  // Laying one copy takes a step for each square and each word of the board, so asking for that
  // turns away no search that could have ended.
  words_per_board = area / cells_per_word
  budget.check_steps(
    shape.squares.size,
    min(words_per_board, max_steps_per_byte * bytes_per_square),
  )
  budget.check_memory(shape.squares.size * bytes_per_square)
  shape.poses(mirrors)
}

const cells_per_word = 8

// At this rate, poses that are over the limit on memory need 15,200 million steps. So such a shape
// is out of effort at the default of 10,000, and is told that it's too large at twice that.
const max_steps_per_byte = 8

// A square is in each pose, and may have an entry for each in their overlay.
const bytes_per_square = pose_bytes_per_square + grown_bytes(max_poses, overlay_entry_bytes)
const overlay_entry_bytes = 48  // with its share of the map's index
const laid_bytes = 2 * word_bytes

// What a search takes apart from its copies.
fn setup_bytes(shape: Shape, board: Board) -> Int {
  covering = 2 * board.height
  flags = 2  // `covered` and `is_needed`
  needed = grown_bytes(1, word_bytes)
  per_cell = covering + flags + needed + packing.bytes_per_cell + patch.check_bytes_per_cell
  shape.squares.size * bytes_per_square + board.area() * per_cell
}

// Any pattern can be turned and slid until one of its copies is in the first pose at cell 0. That
// may give it another board, but one of the same area.
fn pack(poses: [Pose], overlay: Overlay, board: Board, edit budget: Budget) -> List<Move>? {
  budget.spend_on_each(board.height, steps_per_wrap * (board.area() + overlay.size))
  budget.check_memory(setup_bytes(poses[0].shape, board))
  covering = Covering.new(overlay, board)
  if covering.tangled_poses & 1 != 0 { return none }
  var torus = Torus.new(poses, board, covering)
  torus.lay(0)
  if packing.search(edit torus, edit budget) == :exhausted { return none }
  torus.laid.map(laid => poses[laid.bit % 8].move.slid(board.square(laid.bit / 8)))
}

const steps_per_wrap = 8  // Finding a square's cell takes two divisions.

// All the poses, laid over each other: each square that any of them has, with a bit for each one.
type Overlay = Map<Point, u8>

fn overlay_of(poses: [Pose]) -> Overlay {
  var overlay = Map<Point, u8>()
  for i, pose in poses {
    for square in pose.shape.squares { overlay.get_or_insert(square, 0) |= u8(1 << i) }
  }

  overlay
}

// For each cell of the first column, a bitboard of the copies that cover it. Each is stored twice
// over, so that another column's is just a slice of it.
type Covering {
  area: Size,
  height: Size,
  bytes: List<u8>,
  tangled_poses: u8,  // those that wrap around onto themselves
}

fn Covering.new(overlay: Overlay, board: Board) -> Covering {
  area = board.area()
  var bytes = List.filled(2 * area * board.height + 8, u8(0)), tangled_poses = u8(0)
  for square, poses in overlay {
    // Most boards fail at once, so it pays to walk down the column without dividing.
    var corner = board.square(board.cell(origin.minus(square)))
    for y in 0..board.height {
      at = 2 * area * y + corner.x * board.height + corner.y
      tangled_poses |= bytes[at] & poses
      bytes[at] |= poses
      bytes[at + area] |= poses
      corner = board.below(corner)
    }
  }

  Covering { area, height: board.height, bytes, tangled_poses }
}

// The result is padded to whole words, with bits that mean nothing.
inline fn Covering.of(self, cell: Int) -> [u8] {
  y = cell % @height
  start = 2 * @area * y + @area - (cell - y)
  @bytes[start..start + @area.round_up(8)]
}

data Laid { bit: Int, needed_before: Size }

type Torus {
  poses: [Pose],
  board: Board,
  word_count: Size,
  covering: Covering,
  // A stack of bitboards of the copies that still fit, with one more for each copy that's laid.
  fits: List<u64>,
  laid: List<Laid> = [],
  covered: List<Bool>,
  // Only the cells that touch a copy are listed, since they're the hard ones. Once those are all
  // covered, so is the board.
  needed: List<Int> = [],
  is_needed: List<Bool>,
}

fn Torus.new(poses: [Pose], board: Board, take covering: Covering) -> Torus {
  area = board.area()
  usable_poses = u8((1 << poses.size) - 1) & ~covering.tangled_poses
  var fits = List.filled(area.ceil_div(8), u64(0))
  for cell in 0..area { fits[cell / 8] |= u64(usable_poses) << (8 * (cell % 8)) }
  Torus {
    poses,
    board,
    word_count: fits.size,
    covering,
    fits,
    covered: List.filled(area, false),
    is_needed: List.filled(area, false),
  }
}

inline fn Torus.top(self) -> Int { @fits.size - @word_count }

fn Torus.lay(edit self, bit: Int) {
  @laid.push(Laid { bit, needed_before: @needed.size })
  for _ in 0..@word_count { @fits.push(@fits[@top()]) }

  top = @top()
  corner = @board.square(bit / 8)
  for square in @poses[bit % 8].shape.squares {
    cell = @board.cell(corner.plus(square))
    @covered[cell] = true
    blocked = @covering.of(cell)
    for i in 0..@word_count { @fits[top + i] &= ~blocked.load_le64(8 * i) }
  }

  for square in @poses[bit % 8].halo {
    cell = @board.cell(corner.plus(square))
    if @is_needed[cell] or @covered[cell] { continue }
    @is_needed[cell] = true
    @needed.push(cell)
  }
}

Torus is Floor {
  fn cell_count(self) -> Size { @covered.size }
  fn needed_cells(self) -> [Int] { @needed }
  fn is_covered(self, cell: Int) -> Bool { @covered[cell] }

  fn fit_count(self, cell: Int) -> Int {
    over = @covering.of(cell)
    var count = 0
    for i, word in @fits[@top()..] { count += (word & over.load_le64(8 * i)).count_ones() }
    count
  }

  fn cover(edit self, cell: Int) {
    for i in 0..@word_count {
      found = @fits[@top() + i] & @covering.of(cell).load_le64(8 * i)
      if found != 0 { return @lay(64 * i + found.trailing_zeros()) }
    }

    panic("no copy fits the cell")
  }

  fn take_back(edit self) -> Bool {
    if @laid.size == 1 { return false }
    last = @laid.remove(@laid.size - 1)
    corner = @board.square(last.bit / 8)
    for square in @poses[last.bit % 8].shape.squares {
      @covered[@board.cell(corner.plus(square))] = false
    }

    for cell in @needed[last.needed_before..] { @is_needed[cell] = false }
    @needed.truncate(last.needed_before)
    @fits.truncate(@top())
    @fits[@top() + last.bit / 64] &= ~(u64(1) << (last.bit % 64))
    true
  }

  fn steps_per_move(self) -> Size {
    @needed.size * @word_count / 2
      + steps_per_wrap * @poses[0].halo.size
      + @poses[0].shape.squares.size * (@word_count + steps_per_wrap)
  }

  // Each copy has a bitboard, a Laid and a Move.
  fn bytes_needed(self) -> Int {
    per_copy = word_bytes * @word_count + laid_bytes + move_bytes
    setup_bytes(@poses[0].shape, @board) + grown_bytes(@laid.size + 2, per_copy)
  }
}

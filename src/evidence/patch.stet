// Repeating patches, which are the evidence that a shape tiles. The searches only propose copies,
// and nothing becomes a Patch without passing the check here.
import ../shapes/geometry { Mirrors, Move, Spot, unmoved, upright }
import ../shapes/shape { Shape, moves_make_copies }
import ./board { Board }

// Its first copy lies as the shape was drawn.
pub type Patch { pub readonly board: Board, pub readonly copies: List<Move> }

pub spec fn Patch.is_sound(self, shape: Shape, mirrors: Mirrors) -> Bool {
  is_covered_once(@board, images(shape, @copies))
    and @copies.first()?.orientation == upright
    and (mirrors == :allowed or every move in @copies { not move.orientation.is_mirrored })
    and every move in @copies { shape.has_copy(shape.image(move), mirrors) }
}

pub fn Patch.checked(shape: Shape, mirrors: Mirrors, board: Board, copies: [Move]) -> Patch? {
  claim if result is some(patch) { patch.is_sound(shape, mirrors) }

  if copies.first()?.orientation != upright { return none }
  if not copies.all(move => mirrors.permits(move.orientation)) { return none }
  if not covers_once(board, shape, copies) { return none }
  prove every move in copies { shape.has_copy(shape.image(move), mirrors) } by {
    moves_make_copies(shape, move, mirrors)
  }

  Patch { board, copies }
}

// Returns a patch for each pattern that repeats one copy, such as bars in line and staggered.
pub fn one_copy_patches(shape: Shape) -> List<Patch> {
  claim every patch in result { patch.copies == [unmoved] }
  claim every board: Board {
    if is_filled_by_one(board, shape) {
      any patch in result { patch.board == board }
    }
  }

  boards =
    Board.all_of_area(shape.squares.size).filter(board => covers_once(board, shape, [unmoved]))
  boards.map(board => {
    Patch.checked(shape, :forbidden, board, [unmoved]) else panic("a full board is a patch")
  })
}

pub spec fn is_filled_by_one(board: Board, shape: Shape) -> Bool {
  board.width * board.height == shape.squares.size
    and is_covered_once(board, images(shape, [unmoved]))
}

// The squares of each copy in turn.
spec fn images(shape: Shape, copies: [Move]) -> [Spot] {
  copies.flat_map(move => shape.image(move))
}

spec fn layer_count(board: Board, squares: [Spot], cell: Int) -> Int {
  squares.count(square => board.cell_of(square) == cell)
}

// There's no gap and no overlap.
spec fn is_covered_once(board: Board, squares: [Spot]) -> Bool {
  every cell in 0..board.width * board.height { layer_count(board, squares, cell) == 1 }
}

// A count of 2 stands for any overlap.
spec fn are_layers_of(layers: [u8], board: Board, squares: [Spot]) -> Bool {
  every cell in 0..layers.size { layers[cell] == min(layer_count(board, squares, cell), 2) }
}

// It's kept this small, since a board can have 800,000,000 cells.
pub const check_bytes_per_cell = 1

fn covers_once(board: Board, shape: Shape, copies: [Move]) -> Bool {
  claim result == is_covered_once(board, images(shape, copies))

  var layers = List.filled(board.area(), u8(0))
  spec var done = images(shape, [])
  for i, move in copies {
    invariant are_layers_of(layers, board, done) and done == images(shape, copies[..i])

    spec var placed = 0
    shape.each_placed(move, square => {
      invariant are_layers_of(layers, board, done)
      invariant 0 <= placed <= shape.squares.size
        and done == images(shape, copies[..i]) + shape.image(move)[..placed]

      prove placed < shape.squares.size
      prove square.spot() == shape.image(move)[placed]
      cell = board.cell(square)
      layers[cell] = if layers[cell] == 0 { 1 } else { 2 }
      spec done = done + [square.spot()]
      spec placed += 1
    })
  }

  layers.all(count => count == 1)
}

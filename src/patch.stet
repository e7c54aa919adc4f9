// Repeating patches, which are the evidence that a shape tiles. The searches only propose copies,
// and nothing becomes a Patch without passing the check here.
import ./board { Board }
import ./geometry { Mirrors, Move, Point, unmoved, upright }
import ./shape { Shape, moves_make_copies }

// Its first copy lies as the shape was drawn.
pub type Patch { pub readonly board: Board, pub readonly copies: List<Move> }

pub spec fn Patch.is_sound(self, shape: Shape, mirrors: Mirrors) -> Bool {
  is_covered_once(@board, shape.all_placed(@copies))
    and @copies.first()?.orientation == upright
    and (mirrors == :allowed or every move in @copies { not move.orientation.is_mirrored })
    and every move in @copies { shape.has_copy(shape.image(move), mirrors) }
}

pub fn Patch.checked(shape: Shape, mirrors: Mirrors, board: Board, copies: [Move]) -> Patch? {
  claim if result is some(patch) { patch.is_sound(shape, mirrors) }

  if copies.first()?.orientation != upright { return none }
  if not copies.all(move => mirrors.permits(move.orientation)) { return none }
  if not covers_once(board, shape.all_placed(copies)) { return none }
  prove every move in copies { shape.has_copy(shape.image(move), mirrors) } by {
    moves_make_copies(shape, move, mirrors)
  }

  Patch { board, copies }
}

// Returns a patch for each pattern that repeats one copy, such as bars in line and staggered.
pub fn one_copy_patches(shape: Shape) -> List<Patch> {
  claim every patch in result { patch.copies == [unmoved] }
  claim every board: Board {
    if is_filled_by_one(board, shape) {
      any patch in result { patch.board == board }
    }
  }

  squares = shape.all_placed([unmoved])
  boards = Board.all_of_area(squares.size).filter(board => covers_once(board, squares))
  boards.map(board => {
    Patch.checked(shape, :forbidden, board, [unmoved]) else panic("a full board is a patch")
  })
}

pub spec fn is_filled_by_one(board: Board, shape: Shape) -> Bool {
  board.width * board.height == shape.squares.size
    and is_covered_once(board, shape.all_placed([unmoved]))
}

// There's no gap and no overlap.
spec fn is_covered_once(board: Board, squares: [Point]) -> Bool {
  every cell in 0..board.width * board.height {
    squares.count(square => board.cell(square) == cell) == 1
  }
}

fn covers_once(board: Board, squares: [Point]) -> Bool {
  claim result == is_covered_once(board, squares)

  var layers = List.filled(board.area(), 0)
  for at, square in squares {
    invariant every cell in 0..layers.size {
      layers[cell] == squares[..at].count(earlier => board.cell(earlier) == cell)
    }

    layers[board.cell(square)] += 1
  }

  layers.all(count => count == 1)
}

// Works out a repeating patch from the moves that take one tile to its neighbors.
import ../shapes/geometry { Mirrors, Move, Point, unmoved }
import ../shapes/shape { Shape }
import ./board { Board }
import ./patch { Patch }

// The patch is the first copy that's reached in each orientation. Any other copy in the same
// orientation is a repeat, and by Schreier's lemma those beside the patch generate all repeats.
pub fn generated_patch(shape: Shape, mirrors: Mirrors, moves: [Move]) -> Patch? {
  var copies: List<Move> = [unmoved], repeats = List<Point>(), visited = 0
  while visited < copies.size {
    for move in moves {
      neighbor = copies[visited].after(move)
      match copies.find_where(known => known.orientation == neighbor.orientation) {
        some(at) => repeats.push(neighbor.offset.minus(copies[at].offset))
        none => copies.push(neighbor)
      }
    }

    visited += 1
  }

  Patch.checked(shape, mirrors, try Board.repeating_by(repeats), copies)
}

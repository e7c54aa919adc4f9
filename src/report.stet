// Verdicts in words and pictures.
import ./geometry { Point }
import ./picture
import ./shape { Shape }
import ./verdict { Verdict }

pub fn summary(verdict: Verdict) -> Text {
  match verdict {
    :tiles_by_outline(patch, criterion) =>
      "tiles by {criterion.title}, in a patch of {copies(patch.copies.size)}"
    :tiles_by_board(patch) => "tiles by packing, in a patch of {copies(patch.copies.size)}"
    :cannot_tile(deepest) if deepest.depth == 0 => "cannot tile: no ring fits"
    :cannot_tile(deepest) => "cannot tile: it takes {rings(deepest.depth)} and no more"
    :undecided(progress) => {
      var text = "undecided: found {rings(progress.deepest.depth)}"
      if progress.copies > 0 { text += ", and no patch of up to {copies(progress.copies)}" }
      if progress.ran_out_of_steps { text += " (out of effort)" }
      text
    }
  }
}

// Returns the repeating patch or the deepest surround, in whole lines.
pub fn evidence(shape: Shape, verdict: Verdict) -> Text {
  match verdict {
    :tiles_by_outline(patch, _) | :tiles_by_board(patch) => {
      (first, second) = patch.board.shortest_repeats()
      picture.of_patch(shape, patch)
        + "The shaded patch repeats every {repeat(first)}, and every {repeat(second)}.\n"
    }
    :cannot_tile(deepest) => picture.of_surround(shape, deepest)
    :undecided(progress) => picture.of_surround(shape, progress.deepest)
  }
}

// A pattern repeats both ways along a vector, so this never has to say "left".
fn repeat(vector: Point) -> Text {
  if vector.x == 0 { return "{vector.y.abs()} down" }
  if vector.y == 0 { return "{vector.x.abs()} right" }
  slope = if vector.x.sign() == vector.y.sign() { "down" } else { "up" }
  "{vector.x.abs()} right and {vector.y.abs()} {slope}"
}

expect repeat(Point(-3, 1)) == "3 right and 1 up" and repeat(Point(-3, -1)) == "3 right and 1 down"

fn copies(count: Int) -> Text { count.with_noun("copy", "copies") }
fn rings(count: Int) -> Text { count.with_noun("ring", "rings") }

pub data Tally { by_outline: Int = 0, by_board: Int = 0, cannot_tile: Int = 0, undecided: Int = 0 }

pub fn Tally.add(edit self, verdict: Verdict) {
  match verdict {
    :tiles_by_outline(_, _) => @by_outline += 1
    :tiles_by_board(_) => @by_board += 1
    :cannot_tile(_) => @cannot_tile += 1
    :undecided(_) => @undecided += 1
  }
}

pub fn Tally.add_all(edit self, other: Tally) {
  @by_outline += other.by_outline
  @by_board += other.by_board
  @cannot_tile += other.cannot_tile
  @undecided += other.undecided
}

pub fn Tally.summary(self) -> Text {
  tiles = @by_outline + @by_board
  total = tiles + @cannot_tile + @undecided
  "{total} screened: {tiles} can tile ({@by_outline} by outline, {@by_board} by packing), "
    + "{@cannot_tile} cannot, {@undecided} undecided"
}

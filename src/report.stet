// Verdicts in words.
import ./verdict { Verdict }

pub fn summary(verdict: Verdict) -> Text {
  match verdict {
    :tiles_by_outline(patch, criterion) =>
      "tiles by {criterion.title}, in a patch of {copies(patch.copies.size)}"
    :tiles_by_board(patch) => "tiles by packing, in a patch of {copies(patch.copies.size)}"
    :cannot_tile(deepest) if deepest.depth == 0 => "cannot tile: no ring fits"
    :cannot_tile(deepest) => "cannot tile: it takes {rings(deepest.depth)} and no more"
    :undecided(progress) => {
      var text = "undecided: found {rings(progress.deepest.depth)}"
      if progress.copies > 0 { text += ", and no patch of up to {copies(progress.copies)}" }
      if progress.ran_out_of_steps { text += " (out of effort)" }
      text
    }
  }
}

fn copies(count: Int) -> Text { count.with_noun("copy", "copies") }
fn rings(count: Int) -> Text { count.with_noun("ring", "rings") }

pub data Tally { by_outline: Int = 0, by_board: Int = 0, cannot_tile: Int = 0, undecided: Int = 0 }

pub fn Tally.add(edit self, verdict: Verdict) {
  match verdict {
    :tiles_by_outline(_, _) => @by_outline += 1
    :tiles_by_board(_) => @by_board += 1
    :cannot_tile(_) => @cannot_tile += 1
    :undecided(_) => @undecided += 1
  }
}

pub fn Tally.summary(self) -> Text {
  tiles = @by_outline + @by_board
  total = tiles + @cannot_tile + @undecided
  "{total} screened: {tiles} can tile ({@by_outline} by outline, {@by_board} by packing), "
    + "{@cannot_tile} cannot, {@undecided} undecided"
}

// Runs the three searches on a shape, and decides what they show.
import ./budget { Budget, Stop }
import ./evidence/hole { has_hole }
import ./evidence/patch { Patch }
import ./evidence/surround { Surround }
import ./general/general_boards
import ./general/general_outline { Criterion }
import ./general/general_rings
import ./input/stock { Entry }
import ./shapes/geometry { Mirrors }
import ./shapes/outline { Outline }
import ./shapes/shape { Shape }
import ./shortcut/shortcut_rings

// Each of the three searches gets the whole budget, so that none can starve another.
pub data Limits { copies: Size, rings: Size, budget: Budget }

pub type Verdict =
  | tiles_by_outline(Patch, Criterion)
  | tiles_by_board(Patch)
  | cannot_tile(Surround)  // There's no way to make one more ring than this has.
  | undecided(Progress)

pub fn Verdict.patch(self) -> read Patch? {
  match self {
    :tiles_by_outline(patch, _) | :tiles_by_board(patch) => patch
    :cannot_tile(_) | :undecided(_) => none
  }
}

// No board of up to `copies` copies can be filled. `stop` says why a search ended before the limits
// on copies and rings, if any did.
pub data Progress { copies: Size = 0, deepest: Surround, stop: Stop? = none }

pub fn Progress.new() -> Progress { Progress { deepest: Surround.bare() } }

// Running out of effort outranks being too large, since more effort may still settle the shape.
fn Progress.note_stop(edit self, stop: Stop) {
  if @stop != :out_of_effort { @stop = stop }
}

// Nearly all shapes that don't tile are stopped by their first few rings, which is far quicker than
// trying every board. So a first round has these limits, and few shapes reach the second.
const first_round_copies = 2
const first_round_rings = 3

pub fn decide(shape: Shape, mirrors: Mirrors, limits: Limits) -> Verdict {
  resume(shape, mirrors, limits, Progress.new())
}

// Goes on from the boards and the rings that are already known.
pub fn resume(shape: Shape, mirrors: Mirrors, limits: Limits, take known: Progress) -> Verdict {
  proved require known.is_sound(shape, mirrors)
  claim result.is_earned(:large(shape), mirrors)
  claim if result is :undecided(later) {
    later.copies >= known.copies and later.deepest.depth >= known.deepest.depth
  }

  if limits.rings > 0 and limits.budget.steps_left > 0 and hole.is_found_in(shape) {
    return :cannot_tile(Surround.bare())
  }

  var progress = known
  if Outline.of(shape) is some(outline) {
    found = general_outline.find_match(shape, outline, mirrors, limits.budget) catch stop {
      progress.note_stop(stop)
      none
    }

    if found is some(matched) { return :tiles_by_outline(matched.patch, matched.criterion) }
  }

  // A search that has stopped would only stop again, so it's left out of the second round.
  var board_budget = limits.budget, max_copies = limits.copies
  var ring_budget = limits.budget, max_rings = limits.rings
  for (round_copies, round_rings) in [
    (first_round_copies, first_round_rings),
    (limits.copies, limits.rings),
  ] {
    while progress.copies < min(round_copies, max_copies) {
      found = general_boards.find_patch(
        shape,
        mirrors,
        progress.copies + 1,
        edit board_budget,
      ) catch stop {
        progress.note_stop(stop)
        max_copies = progress.copies
        break
      }

      if found is some(patch) { return :tiles_by_board(patch) }
      progress.copies += 1
    }

    while progress.deepest.depth < min(round_rings, max_rings) {
      found = general_rings.find_surround(
        shape,
        mirrors,
        progress.deepest.depth + 1,
        edit ring_budget,
      ) catch stop {
        progress.note_stop(stop)
        max_rings = progress.deepest.depth
        break
      }

      progress.deepest = found else return :cannot_tile(progress.deepest)
    }
  }

  :undecided(progress)
}

// The program's main promise, which every verdict that's printed keeps. Its evidence has been
// checked, and it only says "cannot tile" if one more ring has been ruled out.
pub spec fn Verdict.is_earned(self, entry: Entry, mirrors: Mirrors) -> Bool {
  @is_sound(entry.shape(), mirrors)
    and if self is :cannot_tile(deepest) { is_ruled_out(entry, mirrors, deepest.depth + 1) }
}

// A search for that many rings has tried everything, with this shape and these mirrors. A hole
// leaves the first ring nothing to try.
spec fn is_ruled_out(entry: Entry, mirrors: Mirrors, depth: Int) -> Bool {
  general_rings.find_surround(entry.shape(), mirrors, depth, _) returned none
    or (entry is :small(bitmap) and shortcut_rings.was_exhausted(bitmap, mirrors, depth))
    or (depth == 1 and has_hole(entry.shape()))
}

// Its evidence has passed the check for this shape and these options.
pub spec fn Verdict.is_sound(self, shape: Shape, mirrors: Mirrors) -> Bool {
  match self {
    :tiles_by_outline(patch, _) | :tiles_by_board(patch) => patch.is_sound(shape, mirrors)
    :cannot_tile(deepest) => is_real(deepest, shape, mirrors)
    :undecided(progress) => progress.is_sound(shape, mirrors)
  }
}

pub spec fn Progress.is_sound(self, shape: Shape, mirrors: Mirrors) -> Bool {
  is_real(@deepest, shape, mirrors)
}

spec fn is_real(deepest: Surround, shape: Shape, mirrors: Mirrors) -> Bool {
  deepest == Surround.bare() or deepest.is_sound(shape, mirrors)
}

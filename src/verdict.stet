// What the searches can show about a shape, and what it takes to say so.
import ./budget { Budget, Stop, default_effort }
import ./evidence/hole { has_hole }
import ./evidence/patch { Patch }
import ./evidence/surround { Surround }
import ./general/general_outline { Criterion }
import ./general/general_rings
import ./input/stock { Entry }
import ./shapes/geometry { Mirrors }
import ./shapes/shape { Shape }
import ./shortcut/shortcut_rings

// Each of the three searches gets the whole budget, so that none can starve another.
pub data Limits { copies: Size, rings: Size, budget: Budget }

pub const default_limits = Limits { copies: 32, rings: 5, budget: Budget.of_effort(default_effort) }

pub type Verdict =
  | tiles_by_outline(Patch, Criterion)
  | tiles_by_board(Patch)
  | cannot_tile(Surround)  // There's no way to make one more ring than this has.
  | undecided(Progress)

// The program's main promise, which every verdict that's printed keeps. Its evidence has been
// checked, and it only says "cannot tile" if one more ring has been ruled out.
pub spec fn Verdict.is_earned(self, entry: Entry, mirrors: Mirrors) -> Bool {
  @is_sound(entry.shape(), mirrors)
    and if self is :cannot_tile(deepest) { is_ruled_out(entry, mirrors, deepest.depth + 1) }
}

// A search for that many rings has tried everything, with this shape and these mirrors. A hole
// leaves the first ring nothing to try.
spec fn is_ruled_out(entry: Entry, mirrors: Mirrors, depth: Int) -> Bool {
  general_rings.find_surround(entry.shape(), mirrors, depth, _) returned none
    or (entry is :small(bitmap) and shortcut_rings.was_exhausted(bitmap, mirrors, depth))
    or (depth == 1 and has_hole(entry.shape()))
}

pub fn Verdict.patch(self) -> read Patch? {
  match self {
    :tiles_by_outline(patch, _) | :tiles_by_board(patch) => patch
    :cannot_tile(_) | :undecided(_) => none
  }
}

// No board of up to `copies` copies can be filled. `stop` says why a search ended before the limits
// on copies and rings, if any did.
pub data Progress { copies: Size = 0, deepest: Surround, stop: Stop? = none }

pub fn Progress.new() -> Progress { Progress { deepest: Surround.bare() } }

// Running out of effort outranks being too large, since more effort may still settle the shape.
pub fn Progress.note_stop(edit self, stop: Stop) {
  if @stop != :out_of_effort { @stop = stop }
}

// Its evidence has passed the check for this shape and these options.
pub spec fn Verdict.is_sound(self, shape: Shape, mirrors: Mirrors) -> Bool {
  match self {
    :tiles_by_outline(patch, _) | :tiles_by_board(patch) => patch.is_sound(shape, mirrors)
    :cannot_tile(deepest) => is_real(deepest, shape, mirrors)
    :undecided(progress) => progress.is_sound(shape, mirrors)
  }
}

pub spec fn Progress.is_sound(self, shape: Shape, mirrors: Mirrors) -> Bool {
  is_real(@deepest, shape, mirrors)
}

spec fn is_real(deepest: Surround, shape: Shape, mirrors: Mirrors) -> Bool {
  deepest == Surround.bare() or deepest.is_sound(shape, mirrors)
}

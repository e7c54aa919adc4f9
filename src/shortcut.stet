// Quick ways to the verdict on a small shape. They give the verdict that verdict.decide would,
// with evidence that passes the same checks, though it may be another patch or surround.
import ./bitmap { Bitmap }
import ./boundary
import ./budget { Budget, OutOfSteps }
import ./corona { Corona, Depth, Halos }
import ./fits { Table }
import ./geometry { Mirrors }
import ./rings
import ./symmetry
import ./shape { Shape }
import ./surround { Member, Surround }
import ./verdict { Limits, Verdict }

// The searches for shapes whose fits take that many words.
type Searches<words> { table: Table<words> = Table.new(), corona: Corona<words> = Corona.new() }

// Its memory is used again for each shape, and nothing else carries over.
pub type Shortcut {
  matcher: boundary.Matcher = boundary.Matcher.new(),
  one: Searches<1> = Searches {},
  two: Searches<2> = Searches {},
  three: Searches<3> = Searches {},
  four: Searches<4> = Searches {},
  six: Searches<6> = Searches {},
  eight: Searches<8> = Searches {},
}

pub fn Shortcut.new() -> Shortcut { Shortcut {} }

// With less effort than this, which is the default, the point where a search gives up is part of
// many answers. Only verdict.decide can say where that is.
pub const min_steps = 10_000_000_000

const steps_per_copy = 500

// Returns none for a shape that it can't settle.
pub simd fn Shortcut.decide(
  edit self,
  shape: Bitmap,
  mirrors: Mirrors,
  limits: Limits,
) -> Verdict? {
  square_count = shape.square_count()
  if square_count > fits.max_squares or limits.budget.steps_left < min_steps { return none }
  if @matcher.find(shape) is :matched(found) {
    patch = symmetry.generated_patch(shape.shape(), mirrors, found.moves)
      else panic("a match guarantees a tiling")
    return :tiles_by_outline(patch, found.criterion)
  }

  match fits.word_count(square_count, mirrors) {
    1 => @one.decide(shape, mirrors, limits)
    2 => @two.decide(shape, mirrors, limits)
    3 => @three.decide(shape, mirrors, limits)
    4 => @four.decide(shape, mirrors, limits)
    6 => @six.decide(shape, mirrors, limits)
    else => @eight.decide(shape, mirrors, limits)
  } catch OutOfSteps {} {
    none
  }
}

simd fn Searches.decide(edit self, shape: Bitmap, mirrors: Mirrors, limits: Limits) -> Verdict? {
  var budget = Budget { steps_left: limits.budget.steps_left / steps_per_copy }
  if limits.rings < 1 { return none }
  @table.load(shape, mirrors)
  if not @surrounds(1, :whole, edit budget) { return :cannot_tile(Surround.bare()) }
  one_ring = @corona.members(@table)
  if limits.rings < 2 { return none }
  if @surrounds(2, :hard_cells, edit budget) and @surrounds(2, :whole, edit budget) { return none }
  :cannot_tile(checked(shape.shape(), mirrors, 1, one_ring))
}

inline fn Searches.surrounds(edit self, depth: Depth, halos: Halos, edit budget: Budget) -> Bool {
  @corona.surrounds(edit @table, depth, halos, edit budget)
}

fn checked(shape: Shape, mirrors: Mirrors, depth: Size, members: [Member]) -> Surround {
  Surround.checked(shape, mirrors, depth, members) else panic("the search's rings are closed")
}

// Replaces a verdict's evidence with what verdict.decide finds, so that a picture doesn't depend on
// which search settled the shape.
pub fn with_usual_evidence(
  take found: Verdict,
  shape: Shape,
  mirrors: Mirrors,
  limits: Limits,
) -> Verdict {
  var budget = limits.budget
  if found is :cannot_tile(deepest) and deepest.depth > 0 {
    usual = rings.find_surround(shape, mirrors, deepest.depth, edit budget) catch OutOfSteps {} {
      none
    }

    if usual is some(surround) { return :cannot_tile(surround) }
  }

  found
}

// The backtracking search that both fills wraparound boards and builds rings.
import ../budget { Budget }

// A floor with some copies on it. The first one is laid before the search, and is never lifted.
pub trait Floor {
  // Some way to finish is still to be tried. Nothing is proved of a floor that doesn't say.
  spec can_finish(self) -> Bool { false }

  // There's no way to finish that keeps all the copies that are laid.
  spec is_dead_end(self) -> Bool { true }

  cell_count(self) -> Size

  // The cells that have to be covered, given the copies so far. Some may be covered already.
  needed_cells(self) -> [Int]
  is_covered(self, cell: Int) -> Bool

  // Counts the ways in which a copy could still cover the cell.
  fit_count(self, cell: Int) -> Int
    claim if result <= 0 and @needed_cells().has(cell) and @is_covered(cell) returns false {
      @is_dead_end()
    }

  // Lays a copy in one of those ways.
  cover(edit self, cell: Int)
    claim if (old self).can_finish() { @can_finish() }

  // Lifts the last copy, and rules it out for as long as the earlier ones stay. Returns false if
  // there's none to lift.
  take_back(edit self) -> Bool
    claim if (old self).can_finish() and (old self).is_dead_end() { result and @can_finish() }

  // What it costs to look at the needed cells, and then lay or lift a copy.
  steps_per_move(self) -> Size

  // The most memory that the search takes, if it ends after one more move and its answer is
  // checked.
  bytes_needed(self) -> Int
}

// The search's own memory, for its count of dead ends.
pub const bytes_per_cell = 8

pub type Outcome = covered | exhausted

pub fn search<F: Floor>(edit floor: F, edit budget: Budget) -> Outcome {
  // It's only exhausted once it has tried everything, and never because it stopped early.
  claim if succeeds and result == :exhausted { not (old floor).can_finish() }

  var dead_ends = List.filled(floor.cell_count(), 0)
  loop {
    // Neither laying a copy nor backing out of a dead end loses a way to finish.
    invariant if (old floor).can_finish() { floor.can_finish() }

    budget.spend(floor.steps_per_move())
    budget.check_memory(floor.bytes_needed())
    (cell, fit_count) = hardest_cell(floor, dead_ends) else return :covered
    if fit_count > 0 {
      floor.cover(cell)
    } else {
      dead_ends[cell] += 1
      if not floor.take_back() { return :exhausted }
    }
  }
}

// Returns the open cell that has the fewest fits for the dead ends that it has caused, and its
// count of fits. Without that weighting, the search would meet the same trouble on one side of a
// patch once for each arrangement of the other side.
fn hardest_cell<F: Floor>(floor: F, dead_ends: [Int]) -> (Int, Int)? {
  claim if result is some((_, count)) and count <= 0 { floor.is_dead_end() }

  var hardest = 0, fewest_fits = 1, its_weight = 0
  for cell in reverse floor.needed_cells() {
    if floor.is_covered(cell) { continue }
    fits = floor.fit_count(cell)
    if fits == 0 { return (cell, 0) }
    weight = dead_ends[cell] + 1
    if fits * its_weight < fewest_fits * weight {
      (hardest, fewest_fits, its_weight) = (cell, fits, weight)
    }
  }

  if its_weight == 0 { none } else { (hardest, fewest_fits) }
}

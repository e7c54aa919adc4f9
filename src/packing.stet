// The backtracking search that both fills wraparound boards and builds rings.
import ./budget { Budget }

// A floor with some copies on it. The first one is laid before the search, and is never lifted.
pub trait Floor {
  cell_count(self) -> Size

  // The cells that have to be covered, given the copies so far. Some may be covered already.
  needed_cells(self) -> [Int]
  is_covered(self, cell: Int) -> Bool

  // Counts the ways in which a copy could still cover the cell.
  fit_count(self, cell: Int) -> Int

  // Lays a copy in one of those ways.
  cover(edit self, cell: Int)

  // Lifts the last copy, and rules it out for as long as the earlier ones stay. Returns false if
  // there's none to lift.
  take_back(edit self) -> Bool

  // What it costs to look at the needed cells, and then lay or lift a copy.
  steps_per_move(self) -> Size
}

pub type Outcome = covered | exhausted

pub fn search<F: Floor>(edit floor: F, edit budget: Budget) -> Outcome {
  var dead_ends = List.filled(floor.cell_count(), 0)
  loop {
    budget.spend(floor.steps_per_move())
    (cell, fit_count) = hardest_cell(floor, dead_ends) else return :covered
    if fit_count > 0 {
      floor.cover(cell)
    } else {
      dead_ends[cell] += 1
      if not floor.take_back() { return :exhausted }
    }
  }
}

// Returns the open cell that has the fewest fits for the dead ends that it has caused, and its
// count of fits. Without that weighting, the search would meet the same trouble on one side of a
// patch once for each arrangement of the other side.
fn hardest_cell<F: Floor>(floor: F, dead_ends: [Int]) -> (Int, Int)? {
  var hardest = 0, fewest_fits = 1, its_weight = 0
  for cell in reverse floor.needed_cells() {
    if floor.is_covered(cell) { continue }
    fits = floor.fit_count(cell)
    if fits == 0 { return (cell, 0) }
    weight = dead_ends[cell] + 1
    if fits * its_weight < fewest_fits * weight {
      (hardest, fewest_fits, its_weight) = (cell, fits, weight)
    }
  }

  if its_weight == 0 { none } else { (hardest, fewest_fits) }
}

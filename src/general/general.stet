// Runs the three general searches, which take a shape of any size, and decides what they show.
import ../budget { Budget }
import ../evidence/hole
import ../evidence/surround { Surround }
import ../shapes/geometry { Mirrors }
import ../shapes/outline { Outline }
import ../shapes/shape { Shape }
import ../verdict { Limits, Progress, Verdict }
import ./general_boards
import ./general_outline
import ./general_rings

type Search = outline | boards | rings

// Nearly all shapes that don't tile are stopped by their first few rings, which is far quicker than
// trying every board. So a first round has these limits, and few shapes reach the second.
fn first_round(limits: Limits) -> Limits {
  Limits { ..limits, copies: min(limits.copies, 2), rings: min(limits.rings, 3) }
}

pub fn decide(shape: Shape, mirrors: Mirrors, limits: Limits) -> Verdict {
  resume(shape, mirrors, limits, Progress.new())
}

// Goes on from the boards and the rings that are already known.
pub fn resume(shape: Shape, mirrors: Mirrors, limits: Limits, take known: Progress) -> Verdict {
  proved require known.is_sound(shape, mirrors)
  claim result.is_earned(:large(shape), mirrors)
  claim if result is :undecided(later) {
    later.copies >= known.copies and later.deepest.depth >= known.deepest.depth
  }

  if limits.rings > 0 and limits.budget.steps_left > 0 and hole.is_found_in(shape) {
    return :cannot_tile(Surround.bare())
  }

  first = first_round(limits)
  turns: [(Search, Limits); 5] = [
    (:outline, first),
    (:boards, first),
    (:rings, first),
    (:boards, limits),
    (:rings, limits),
  ]

  // A search that has stopped would only stop again, so it loses its budget and its later turn.
  var progress = known, budgets: [Budget?; 3] = [limits.budget; 3]
  for (search, round) in turns {
    edit budget = budgets[Int(search)] else continue
    found = match search {
      :outline => match_outline(shape, mirrors, budget)
      :boards => pack_boards(shape, mirrors, round.copies, edit progress, edit budget)
      :rings => build_rings(shape, mirrors, round.rings, edit progress, edit budget)
    } catch stop {
      progress.note_stop(stop)
      budgets[Int(search)] = none
      continue
    }

    if found is some(verdict) { return verdict }
  }

  :undecided(progress)
}

fn match_outline(shape: Shape, mirrors: Mirrors, budget: Budget) -> Verdict? {
  matched = try general_outline.find_match(shape, try Outline.of(shape), mirrors, budget)
  :tiles_by_outline(matched.patch, matched.criterion)
}

fn pack_boards(
  shape: Shape,
  mirrors: Mirrors,
  max_copies: Size,
  edit progress: Progress,
  edit budget: Budget,
) -> Verdict? {
  while progress.copies < max_copies {
    found = general_boards.find_patch(shape, mirrors, progress.copies + 1, edit budget)
    if found is some(patch) { return :tiles_by_board(patch) }
    progress.copies += 1
  }

  none
}

fn build_rings(
  shape: Shape,
  mirrors: Mirrors,
  max_rings: Size,
  edit progress: Progress,
  edit budget: Budget,
) -> Verdict? {
  while progress.deepest.depth < max_rings {
    deeper = general_rings.find_surround(shape, mirrors, progress.deepest.depth + 1, edit budget)
      else return :cannot_tile(copy progress.deepest)
    progress.deepest = deeper
  }

  none
}

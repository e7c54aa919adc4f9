import tasks
import ./evidence/board { Board }
import ./general/general_boards
import ./general/general_outline
import ./general/general_rings
import ./samples { drawn, enlarged, grown }
import ./shapes/geometry { Mirrors }
import ./shapes/outline { Outline }
import ./shapes/shape { Shape }

const highest_effort = Budget { steps_left: 1_000_000_000_000_000 }

// How many squares a search has to span, whether by the shape's size or by the options.
type Span = Int where 50_000 <= it <= 500_000

test "no search takes 2 GB, however far it has to reach" (
  choices: [u8; 8],
  scale: u8,
  mirrors: Mirrors,
  span: Span,
) {
  (shape, is_for_rings) = (enlarged(grown(choices), 1 + scale % 8), each(true, false))
  tasks.isolated(limits: tasks.Limits { memory: 2_000_000_000 }, () => {
    var budget = highest_effort
    if is_for_rings {
      depth = span / shape.longer_side()
      expect general_rings.find_surround(shape, mirrors, depth, edit budget) fails :too_large
    } else {
      board = Board { width: 1, height: span.round_up(shape.squares.size), shift: 0 }
      expect general_boards.find_patch_on(shape, mirrors, board, edit budget) fails :too_large
    }
  })
}

type Search = outline | board(height: Int) | rings(depth: Int)

// Says whether the search found anything.
fn Search.run(self, shape: Shape, mirrors: Mirrors, take budget: Budget) -> Bool {
  match self {
    :outline => Outline.of(shape) is some(traced)
      and general_outline.find_match(shape, traced, mirrors, budget) is not none
    :board(height) => {
      board = Board { width: shape.squares.size, height, shift: 2 }
      general_boards.find_patch_on(shape, mirrors, board, edit budget) is not none
    }
    :rings(depth) => general_rings.find_surround(shape, mirrors, depth, edit budget) is not none
  }
}

// What a task takes by itself, and a few small lists.
const uncounted_bytes = 16_000

// Raises the limit until the search ends. The runtime fails the test if it ever takes more.
fn expect_within_each_limit(search: Search, shape: Shape, mirrors: Mirrors) {
  var max_bytes = 1000
  loop {
    limits = tasks.Limits { memory: max_bytes + uncounted_bytes }
    budget = Budget { ..highest_effort, max_bytes }
    is_found = tasks.isolated(
      limits: limits,
      () => search.run(shape, mirrors, budget),
    ) catch :too_large {
      max_bytes += max_bytes / 4
      continue
    }

    expect is_found == search.run(shape, mirrors, highest_effort)
    return
  }
}

test "a search keeps to any limit on memory, and stops or gives the same answer" (
  choices: [u8; 6],
  scale: u8,
  mirrors: Mirrors,
  size: u8,
) {
  search = each(Search.outline, :board(1 + size % 8), :rings(1 + size % 3))
  expect_within_each_limit(search, enlarged(grown(choices), 1 + scale % 3), mirrors)
}

// In turn, the most goes to palindromes, a covering, an overlay, a plane, poses and copies.
test "a search keeps to its limit, whatever takes the most memory" {
  set_time_limit(120s)
  (search, text, scale) = each(
    (Search.outline, "{"#".repeat(300)}/#.#", 1),
    (:board(300), "###/", 1),
    (:board(2), "#####/#/#", 20),
    (:rings(1), "{"#".repeat(100)}/#", 1),
    (:rings(1), "###/##", 20),
    (:rings(15), "#", 2),
  )
  expect_within_each_limit(search, enlarged(drawn(text), scale), :allowed)
}

import ../evidence/patch
import ../samples { drawn }

fn best_of_one_copy(room: Str, shape: Str) -> Best {
  find_best(Room.drawn(room), drawn(shape), :forbidden, patch.one_copy_patches(drawn(shape)))
}

test "only bars that lie along a corridor fill it with no cuts" {
  best = best_of_one_copy("#/#/#/#/#/#", "###/")
  expect best.score.cut == 0 and best.placings.size == 6
  expect best.placings.all(placing => placing.facing.turns % 2 == 1)
}

test "a tile that falls into pieces is cut once" {
  expect best_of_one_copy("#.#/###", "###/###/###").score.cut == 1
}

test "of placings with the same cuts, fewer tiles win" {
  expect Score { cut: 2, edging: 5 }.beats(Score { cut: 2, edging: 2 })
  expect Score { cut: 1, edging: 1 }.beats(Score { cut: 2, edging: 5 })
}

test "being reversed only loses a tie on both cuts and tiles" {
  reversed = Score { cut: 2, edging: 5, is_reversed: true }
  expect Score { cut: 2, edging: 5 }.beats(reversed)
  expect reversed.beats(each(Score { cut: 2, edging: 4 }, Score { cut: 3, edging: 9 }))
}

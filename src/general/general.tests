import ../output/report { summary_of }
import ../samples { all_shapes, ample, drawn, grown }

const generous = Limits { copies: 8, rings: 4, budget: ample }

// It's the smallest shape that tiles, but in no pattern where all its copies play the same part.
const needs_board = "...#./.####/##.../#...."

fn final_depth(verdict: Verdict) -> Int? {
  if verdict is :cannot_tile(deepest) { deepest.depth } else { none }
}

// The counts are from Kaplan, "Heesch numbers of unmarked polyforms", plus the shapes with holes.
test "the shapes that can't tile take as many rings as they're known to" {
  set_time_limit(120s)
  (size, expected) = each((7, [1, 3, 0]), (8, [6, 19, 1]), (9, [73, 157, 5]))
  var counts = [0, 0, 0]
  for shape in all_shapes(size, :allowed) {
    verdict = decide(shape, :allowed, generous)
    if verdict.patch() is none {
      counts[final_depth(verdict) else panic("it's undecided")] += 1
    }
  }

  expect counts == expected
}

test "a shape is undecided if its board is too large to try" {
  expect decide(drawn(needs_board), :allowed, Limits { ..generous, copies: 4 })
    is :tiles_by_board(_)
  rings = each(0, 2, 4)
  :undecided(progress) = decide(drawn(needs_board), :allowed, Limits {
    copies: 3,
    rings,
    budget: ample,
  }) else panic("it was decided")

  expect progress.copies == 3 and progress.deepest.depth == rings and progress.stop is none
}

test "one ring that fits says nothing about the next" {
  shape = drawn("#####/#...#")
  expect decide(shape, :allowed, Limits { ..generous, rings: 1 }) is :undecided(_)
  expect final_depth(decide(shape, :allowed, Limits { ..generous, rings: 2 })) == 1
}

test "tight limits can leave a shape undecided, but never change its verdict" (
  choices: [u8; 9],
  mirrors: Mirrors,
  copies: u8,
  rings: u8,
  steps: u16,
) {
  shape = grown(choices)
  limits = Limits {
    copies: copies % 9,
    rings: rings % 5,
    budget: Budget { steps_left: 100 * Int(steps) },
  }

  hurried = decide(shape, mirrors, limits)
  if hurried is :undecided(progress) {
    expect progress.stop == :out_of_effort
      or (progress.copies == limits.copies and progress.deepest.depth == limits.rings)
  } else {
    expect final_depth(hurried) == final_depth(decide(shape, mirrors, generous))
  }
}

test "too little memory can leave a shape undecided, but never says that it can't tile" (
  choices: [u8; 9],
  mirrors: Mirrors,
  max_bytes: u16,
) {
  shape = grown(choices)
  limits = Limits { ..generous, budget: Budget { ..ample, max_bytes } }
  cramped = decide(shape, mirrors, limits)
  if cramped is :undecided(_) {
    expect summary_of(cramped).ends_with(" (too large)")
  } else {
    expect final_depth(cramped) == final_depth(decide(shape, mirrors, generous))
  }
}

test "the other searches go on after one is too large" {
  (copies, steps_left, expected) = each(
    (4, ample.steps_left, "tiles by packing, in a patch of 4 copies"),
    (3, ample.steps_left, "undecided: found 0 rings, and no patch of up to 3 copies (too large)"),
    // That pays for the first ring's plane, but not twice.
    (0, 300_000, "undecided: found 0 rings (too large)"),
    (0, 200_000, "undecided: found 0 rings (out of effort)"),
  )
  limits = Limits { ..generous, copies, budget: Budget { steps_left, max_bytes: 20_000 } }
  expect summary_of(decide(drawn(needs_board), :allowed, limits)) == expected
}

test "a shape that's too large for two searches is out of effort if the third is" {
  limits = Limits { ..generous, budget: Budget { steps_left: 200_000, max_bytes: 0 } }
  expect summary_of(decide(drawn(needs_board), :allowed, limits))
    == "undecided: found 0 rings (out of effort)"
  expect summary_of(decide(drawn(needs_board), :allowed, Limits { ..limits, rings: 0 }))
    == "undecided: found 0 rings (too large)"
}

test "no shape has both a patch and an exhausted ring search" (choices: [u8; 9], mirrors: Mirrors) {
  shape = grown(choices)
  var budget = ample
  if decide(shape, mirrors, Limits { copies: 4, rings: 0, budget }).patch() is not none {
    expect general_rings.find_surround(shape, mirrors, 3, edit budget) is not none
  }
}

test "it doesn't matter how a shape is drawn" (choices: [u8; 10], mirrors: Mirrors) {
  verdicts = grown(choices).poses(:allowed).map(pose => decide(pose.shape, mirrors, generous))
  for verdict in verdicts { expect final_depth(verdict) == final_depth(verdicts[0]) }
}

test "a shape that needs its mirror image can't tile without it" {
  shape = drawn("#####/#..#.")
  expect decide(shape, :allowed, generous).patch() is not none
  expect decide(shape, :forbidden, generous) is :cannot_tile(_)
}

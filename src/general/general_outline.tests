import tasks
import ../samples { all_shapes, ample, drawn, grown }

fn criterion_of(shape: Shape, mirrors: Mirrors) -> Criterion? {
  outline = try Outline.of(shape)
  find_match(shape, outline, mirrors, ample)?.criterion
}

test "the counts are those in Joseph Myers's tables of polyomino tilings" {
  (size, by_slides, by_half_turns, others) =
    each((5, 9, 3, 0), (6, 24, 11, 0), (7, 41, 60, 3), (8, 121, 199, 22), (9, 213, 748, 80))
  found = all_shapes(size, :allowed).filter_map(shape => criterion_of(shape, :allowed))
  expect found.count(criterion => criterion == :slides) == by_slides
  expect found.count(criterion => criterion == :half_turns) == by_half_turns
  expect found.size == by_slides + by_half_turns + others
}

test "it doesn't matter how a shape is turned or flipped" (choices: List<u8>, mirrors: Mirrors) {
  shape = grown(choices)
  expected = criterion_of(shape, mirrors)
  for pose in shape.poses(:allowed) { expect criterion_of(pose.shape, mirrors) == expected }
}

test "it stops when its steps run out" {
  shape = drawn("###/#.#")
  outline = Outline.of(shape) else panic("it has no hole")
  expect find_match(shape, outline, :allowed, Budget { steps_left: 100 }) fails :out_of_effort
}

// At this rate, the longest row that's accepted takes 1 GB.
test "tracing, matching and checking a row takes under 10 bytes for each square" {
  row = drawn("#".repeat(50_000))
  expect tasks.isolated(limits: tasks.Limits { memory: 500_000 }, () => criterion_of(row, :allowed))
    == :slides
}

// Enlarging keeps a tiling, and makes the stretches longer than a machine word.
test "each criterion matches on a long outline" {
  criterion = each(Criterion.all)
  small = all_shapes(9, :allowed).first_where(shape => criterion_of(shape, :allowed) == criterion)
    else panic("no shape needs it")
  expect criterion_of(samples.enlarged(small, 11), :allowed) == criterion
  expect (criterion_of(small, :forbidden) is none) == criterion.needs_mirrors
}

test "an outline that's only P B Q f(B) is matched" {
  expect criterion_of(drawn(".##../..#.#/#####/.##../..#.."), :allowed) == :flips_and_half_turns
}

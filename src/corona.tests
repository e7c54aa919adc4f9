import ./bitmap { Bitmap }
import ./geometry { Mirrors }
import ./rings
import ./samples { all_shapes, ample, drawn, grown }
import ./shape { Shape }
import ./surround { Surround }

fn expect_same_as_rings(shape: Shape, mirrors: Mirrors, depth: Depth) {
  var table: Table<4> = Table.new(), corona: Corona<4> = Corona.new(), budget = ample
  table.load(Bitmap.of(shape) else panic("it's small"), mirrors)
  expected = rings.find_surround(shape, mirrors, depth, edit budget) is not none
  if expected {
    expect corona.surrounds(edit table, depth, :hard_cells, edit budget)
  }

  is_found = corona.surrounds(edit table, depth, :whole, edit budget)
  expect is_found == expected or (is_found and depth == 3)
  if is_found and depth < 3 {
    expect Surround.checked(shape, mirrors, depth, corona.members(table)) is not none
  }
}

test "it's exhausted just when the general search is, for every shape of up to 8 squares" {
  set_time_limit(120s)
  (mirrors, depth) = (each(Mirrors.all), each(1, 2))
  for shape in all_shapes(each(1..=8), :allowed) { expect_same_as_rings(shape, mirrors, depth) }
}

test "it's exhausted just when the general search is" (
  choices: [u8; 24],
  size: u8,
  mirrors: Mirrors,
  depth: Depth,
) {
  expect_same_as_rings(grown(choices[..size % 25]), mirrors, depth)
}

test "running out of steps is never taken for exhaustion" {
  var table: Table<2> = Table.new(), corona: Corona<2> = Corona.new(), enough = ample
  table.load(Bitmap.of(drawn("#####/#...#")) else panic("it's small"), :allowed)
  expect not corona.surrounds(edit table, 2, :whole, edit enough)
  needed = ample.steps_left - enough.steps_left

  var short = Budget { steps_left: each(0, needed / 2, needed - 1) }
  expect corona.surrounds(edit table, 2, :whole, edit short) fails budget.OutOfSteps {}
}

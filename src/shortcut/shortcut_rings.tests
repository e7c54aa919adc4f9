import ../evidence/surround { Surround }
import ../general/general_rings
import ../samples { all_shapes, ample, drawn, enlarged, grown }
import ../shapes/bitmap { Bitmap }
import ../shapes/geometry { Mirrors }
import ../shapes/shape { Shape }

// What a search of whole halos came to, so that a test can see that it reached its edge case.
data Outcome { is_found: Bool, halo_size: Size, most_laid: Size }

fn expect_same_in<words>(shape: Shape, mirrors: Mirrors, depth: Depth) -> Outcome {
  var table: Table<words> = Table.new()
  var ring_search: RingSearch<words> = RingSearch.new()
  var budget = ample
  table.load(Bitmap.of(shape) else panic("it's small"), mirrors)
  expected = general_rings.find_surround(shape, mirrors, depth, edit budget) is not none
  is_found = ring_search.surrounds(edit table, depth, :whole, edit budget)
  expect is_found == expected or (is_found and depth == 3)
  if is_found and depth < 3 {
    expect Surround.checked(shape, mirrors, depth, ring_search.members(table)) is not none
  }

  most_laid = ring_search.laid.count(laid => laid.ring > 0)
  if expected {
    expect ring_search.surrounds(edit table, depth, :hard_cells, edit budget)
  }

  Outcome { is_found, halo_size: table.halo.size, most_laid }
}

// It uses as many words as the program would.
fn expect_same_as_general(shape: Shape, mirrors: Mirrors, depth: Depth) -> Outcome {
  match fits.word_count(shape.squares.size, mirrors) {
    1 => expect_same_in<1>(shape, mirrors, depth)
    2 => expect_same_in<2>(shape, mirrors, depth)
    3 => expect_same_in<3>(shape, mirrors, depth)
    4 => expect_same_in<4>(shape, mirrors, depth)
    6 => expect_same_in<6>(shape, mirrors, depth)
    else => expect_same_in<8>(shape, mirrors, depth)
  }
}

test "it's exhausted just when the general search is, for every shape of up to 8 squares" {
  set_time_limit(120s)
  (mirrors, depth) = (each(Mirrors.all), each(1, 2))
  for shape in all_shapes(each(1..=8), :allowed) {
    _ = expect_same_as_general(shape, mirrors, depth)
    _ = expect_same_in<4>(shape, mirrors, depth)
  }
}

test "it's exhausted just when the general search is" (
  choices: [u8; 24],
  size: u8,
  mirrors: Mirrors,
  depth: Depth,
) {
  _ = expect_same_in<4>(grown(choices[..size % 25]), mirrors, depth)
}

test "it agrees with the general search on shapes of up to 63 squares" (
  choices: [u8; 62],
  size: u8,
  mirrors: Mirrors,
  has_two_rings: Bool,
) {
  shape = grown(choices[..size % 63])
  if Bitmap.of(shape) is not none {
    _ = expect_same_as_general(shape, mirrors, 1 + Int(has_two_rings))
  }
}

// Few large shapes take even one ring, but an enlarged one takes all that its original does.
test "it agrees with the general search on each shape of 7 squares, enlarged to 63" {
  set_time_limit(120s)
  (mirrors, depth) = (each(Mirrors.all), each(1, 2))
  for shape in all_shapes(7, :allowed) {
    _ = expect_same_as_general(enlarged(shape, 3), mirrors, depth)
  }
}

// The copies from the 31st on share one bit of the culprits. Each of these has dead ends there.
test "it backs out of dead ends beyond the 31st copy" {
  set_time_limit(120s)
  (text, scale, mirrors, depth, is_found) = each(
    ("...###/.###/.###/###/.##", 1, Mirrors.allowed, 3, false),
    ("...###/.###/.###/###/.##", 2, Mirrors.allowed, 3, false),
    ("#/#####/....###", 1, Mirrors.allowed, 3, true),
    ("#######/####/###", 1, Mirrors.forbidden, 3, true),
    (".#...###/######.##/#..#", 1, Mirrors.allowed, 2, true),
    ("#/#########################/#", 1, Mirrors.forbidden, 2, true),
  )

  outcome = expect_same_as_general(enlarged(drawn(text), scale), mirrors, depth)
  expect outcome.most_laid > 31 and outcome.is_found == is_found
}

const bar = "#".repeat(bitmap.max_side)

test "a halo may have more cells than there are slots for their eases" {
  set_time_limit(120s)
  gap = ".".repeat(bitmap.max_side - 2)
  shape = drawn(".{gap}#/".repeat(2) + bar + "/#{gap}#".repeat(4) + "/#".repeat(23))
  (mirrors, depth) = (each(Mirrors.all), each(1..=3))
  outcome = expect_same_as_general(shape, mirrors, depth)
  expect outcome.halo_size == 132 and outcome.is_found == (mirrors == :allowed and depth == 1)
}

test "it builds two rings around a halo that has more cells than slots" {
  set_time_limit(120s)
  outcome = expect_same_as_general(drawn("{bar}/#/#/{bar}"), each(Mirrors.all), 2)
  expect outcome.halo_size == 130 and outcome.is_found
}

test "it builds three rings around the longest shapes that it takes" {
  set_time_limit(120s)
  (text, is_found) = each(
    (bar, true),
    ("#/".repeat(30), true),
    (bar + "/#".repeat(29), true),
    (bar + "/###", true),
    (bar + "/#...#", false),
  )
  expect expect_same_as_general(drawn(text), each(Mirrors.all), 3).is_found == is_found
}

test "a full stack is never taken for exhaustion, and doesn't spoil the next search" {
  set_time_limit(120s)
  var table: Table<6> = Table.new(), ring_search: RingSearch<6> = RingSearch.new(), budget = ample
  shape = drawn(bar + "/#/#")
  table.load(Bitmap.of(shape) else panic("it's small"), :allowed)
  expect ring_search.surrounds(edit table, 3, :whole, edit budget) fails :out_of_effort
  expect ring_search.budget.steps_left > ample.steps_left / 2 and ring_search.open.size > max_end

  expect ring_search.surrounds(edit table, 2, :whole, edit budget)
  expect Surround.checked(shape, :allowed, 2, ring_search.members(table)) is not none
}

test "running out of steps is never taken for exhaustion" {
  var table: Table<2> = Table.new(), ring_search: RingSearch<2> = RingSearch.new(), enough = ample
  table.load(Bitmap.of(drawn("#####/#...#")) else panic("it's small"), :allowed)
  expect not ring_search.surrounds(edit table, 2, :whole, edit enough)
  needed = ample.steps_left - enough.steps_left

  var short = Budget { steps_left: each(0, needed / 2, needed - 1) }
  expect ring_search.surrounds(edit table, 2, :whole, edit short) fails :out_of_effort
}

test "the short searches for bans come out of one budget" {
  var table: Table<2> = Table.new(), ring_search: RingSearch<2> = RingSearch.new()
  table.load(Bitmap.of(drawn("###/#..")) else panic("it's small"), :allowed)
  var enough_for_two = Budget { steps_left: 2 * 100 * 3 * table.halo.size }
  expect ring_search.ban_neighbors(edit table, 2, 100, edit enough_for_two) fails :out_of_effort
}

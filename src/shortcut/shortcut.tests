import ../input/notation
import ../output/report { summary_of }
import ../samples { all_shapes, carved, drawn, enlarged, grown, plain_has_hole }
import ../shapes/bitmap
import ../shapes/geometry { Point }
import ../verdict { default_limits }

// Returns whether the shortcut settled the shape.
fn expect_same_as_general(
  edit shortcuts: Shortcut,
  shape: Shape,
  mirrors: Mirrors,
  limits: Limits,
) -> Bool {
  small = Bitmap.of(shape) else return false
  var progress = Progress.new()
  settled = shortcuts.try_shortcuts(small, mirrors, limits, edit progress)
  found = settled else shortcuts.decide(small, mirrors, limits)
  expected = general.decide(shape, mirrors, limits)
  expect summary_of(found) == summary_of(expected)
  expect with_general_evidence(found, shape, mirrors, limits) == expected
  settled is not none
}

test "it gives the general searches' verdict on every shape of up to 9 squares" {
  set_time_limit(120s)
  var shortcuts = Shortcut.new()
  mirrors = each(Mirrors.all)
  for shape in all_shapes(each(1..=9), :allowed) {
    expect expect_same_as_general(edit shortcuts, shape, mirrors, default_limits)
  }
}

test "it gives the general searches' verdict, whatever the limits and the shape before" (
  choices: [[u8; 70]; 2],
  sizes: [u8; 2],
  mirrors: [Mirrors; 2],
  copies: u8,
  rings: u8,
) {
  var shortcuts = Shortcut.new()
  limits = Limits { ..default_limits, copies: copies % 9, rings: rings % 5 }
  for i in 0..2 {
    size = if sizes[i] < 180 { 6 + sizes[i] % 9 } else { sizes[i] % 71 }
    _ = expect_same_as_general(edit shortcuts, grown(choices[i][..size]), mirrors[i], limits)
  }
}

test "it gives the general searches' verdict on the longest shapes that it takes" {
  set_time_limit(120s)
  var shortcuts = Shortcut.new()
  bar = "#".repeat(bitmap.max_side)
  shape = drawn(each("{bar}/#.#/#", "{bar}/{bar}/.#.##", "{bar}/#{".".repeat(28)}#", "{bar}/#/#/#"))
  expect expect_same_as_general(edit shortcuts, shape, each(Mirrors.all), default_limits)
}

test "it gives the general searches' verdict on shapes that need more than four copies" {
  set_time_limit(120s)
  var shortcuts = Shortcut.new()
  expect expect_same_as_general(
    edit shortcuts,
    drawn(each(".###.../.#.####/##.....", "..###/###../###../.#...")),
    :allowed,
    default_limits,
  )
}

test "it gives the general searches' verdict on large shapes that take two rings or need a board" {
  set_time_limit(120s)
  var shortcuts = Shortcut.new()
  shape = enlarged(
    drawn(each("...###/.###/.###/###/.##", "...###/#####/.####/.##", "...#./.####/##.../#....")),
    2,
  )
  expect expect_same_as_general(edit shortcuts, shape, each(Mirrors.all), default_limits)
}

test "it gives the general searches' verdict wherever the limits stop it" {
  set_time_limit(120s)
  var shortcuts = Shortcut.new()
  shape = drawn(each(".###.../.#.####/##.....", "...###/.###/.###/###/.##"))
  limits = Limits { ..default_limits, copies: each(0, 3, 5), rings: each(0..=4) }
  _ = expect_same_as_general(edit shortcuts, shape, :allowed, limits)
}

test "it takes a shape of 63 squares, and leaves one of 64" {
  var shortcuts = Shortcut.new()
  (shape, mirrors) = (enlarged(drawn("#####/#...#"), 3), each(Mirrors.all))
  expect expect_same_as_general(edit shortcuts, shape, mirrors, default_limits)
  expect not expect_same_as_general(
    edit shortcuts,
    Shape.new(shape.squares + [Point(3, 3)]),
    mirrors,
    default_limits,
  )
}

test "it leaves a shape alone if there's no effort" {
  var shortcuts = Shortcut.new()
  shape = drawn("#####/#...#")
  expect expect_same_as_general(edit shortcuts, shape, :allowed, default_limits)
  expect not expect_same_as_general(edit shortcuts, shape, :allowed, with_effort(0))
}

test "one step settles just the shapes with holes, at any size" (
  rows: [(u8, u8); 8],
  scale: u8,
  mirrors: Mirrors,
) {
  shape = enlarged(carved(rows), each(1, 1 + scale % 8))
  limits = Limits { ..default_limits, budget: Budget { steps_left: 1 } }
  found = general.decide(shape, mirrors, limits)
  if not plain_has_hole(shape) {
    expect found is :undecided(_)
    return
  }

  expect found == :cannot_tile(Surround.bare())
  var shortcuts = Shortcut.new()
  if Bitmap.of(shape) is some(small) { expect shortcuts.decide(small, mirrors, limits) == found }
}

type Effort = Int where 1 <= it <= 20_000

fn with_effort(effort: Int) -> Limits {
  Limits { ..default_limits, budget: Budget.of_effort(effort) }
}

test "a shape of up to 9 squares gets the same verdict from the shortcuts, at any effort" (
  choices: [u8; 8],
  size: u8,
  mirrors: Mirrors,
  effort: Effort,
) {
  shape = grown(choices[..8 - size % 9])
  small = Bitmap.of(shape) else panic("it's small")
  var shortcuts = Shortcut.new(), progress = Progress.new()
  settled = shortcuts.try_shortcuts(small, mirrors, with_effort(each(1, effort)), edit progress)
  expect settled.map(found => summary_of(found))
    == summary_of(general.decide(shape, mirrors, default_limits))
}

// These are settled by a second ring, by a third, and by a board that comes after the bans.
test "running out can leave a shape undecided, but never changes its verdict or the next one" {
  set_time_limit(120s)
  shape = drawn(each("#####/#...#", "...###/.###/.###/###/.##", "..###/###../###../.#..."))
  small = Bitmap.of(shape) else panic("it's small")
  var shortcuts = Shortcut.new()
  expected = shortcuts.decide(small, :allowed, default_limits)
  for power in 0..=24 {
    limits = Limits { ..default_limits, budget: Budget { steps_left: 1 << power } }
    found =
      with_general_evidence(shortcuts.decide(small, :allowed, limits), shape, :allowed, limits)
    if found is :undecided(progress) {
      expect progress.stop == :out_of_effort and power < 24
    } else {
      expect summary_of(found) == summary_of(expected)
    }

    expect shortcuts.decide(small, :allowed, default_limits) == expected
  }
}

spec fn has_paid(steps: Int) -> Bool { last Budget.spend(_, spent) returned _ and spent >= steps }

// Runs the shortcuts with mirrors, if the text is one shape of up to 15 squares.
fn search_within(text: Str, thousands_of_steps: u16) {
  // No list of cells is gone through until a step has been spent for each word of it.
  tested claim before shortcut_rings.narrowed(_, _, _, cells, _, _) { has_paid(cells.size) }
  tested claim before shortcut_rings.narrow_in_place(_, _, _, _, cells) { has_paid(cells.size) }
  tested claim before Packer.fold(_, _, _) { has_paid(2 * text.count("#")) }

  [shape] = notation.read_shapes(text) else return
  small = Bitmap.of(shape) else return
  if fits.word_count(small.square_count(), :allowed) != 2 { return }
  var searches: Searches<2> = Searches {}, progress = Progress.new()
  limits = Limits {
    ..default_limits,
    budget: Budget { steps_left: 1000 * Int(thousands_of_steps) },
  }

  _ = searches.search_from_first_ring(small, :allowed, limits, none, edit progress) catch Stop(_) {
    none
  }
}

test "the shortcuts pay for their work, on rings, bans and boards" {
  set_time_limit(120s)
  set_max_claim_steps(1_000_000_000)
  search_within(each("########/###..###", "..###/###../###../.#..."), each(1, 20, 500))
}

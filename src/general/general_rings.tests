import tasks
import ../input/notation
import ../samples { all_shapes, ample, drawn }
import ../shapes/bitmap { Bitmap }
import ../shapes/geometry { Bounds, Move, origin, touching }
import ../shapes/outline { Outline }
import ../shortcut/fits { Table }
import ../shortcut/shortcut_rings { RingSearch, Depth }
import ../verdict { default_limits }
import ./general_outline

// The plain version finishes each ring before it starts the next, and tries every way to do so.
fn plain_can_surround(copies: [List<Point>], covered: Set<Point>, depth: Int) -> Bool {
  if depth == 0 { return true }
  around = Set.of(covered.keys().flat_map(square => touching.map(step => square.plus(step))))
  options = around.difference(covered).map(target => {
    over = copies.flat_map(
      squares => squares.map(handle => squares.map(square => square.minus(handle).plus(target)))
    )
    (target, over)
  })

  plain_can_finish(copies, covered, options, depth)
}

// The options are the squares that the ring has to cover, each with the copies over it.
fn plain_can_finish(
  copies: [List<Point>],
  covered: Set<Point>,
  options: [(Point, List<List<Point>>)],
  depth: Int,
) -> Bool {
  var open = List<(Point, List<List<Point>>)>()
  for (target, over) in options {
    if covered.has(target) { continue }
    fitting = over.filter(squares => not squares.any(square => covered.has(square)))
    if fitting.is_empty() { return false }
    open.push((target, fitting))
  }

  hardest =
    open.min_by(option => option.1.size) else return plain_can_surround(copies, covered, depth - 1)
  hardest.1.any(squares => plain_can_finish(copies, covered.union(Set.of(squares)), open, depth))
}

fn can_surround(shape: Shape, mirrors: Mirrors, depth: Size) -> Bool {
  var budget = ample
  find_surround(shape, mirrors, depth, edit budget) is not none
}

fn is_matched(shape: Shape, mirrors: Mirrors) -> Bool {
  Outline.of(shape) is some(outline)
    and general_outline.find_match(shape, outline, mirrors, ample) is not none
}

test "it's exhausted just when the plain version is" {
  set_time_limit(120s)
  (mirrors, depth) = (each(Mirrors.all), each(1, 2))
  shape = each(all_shapes(7, :allowed).filter(shape => not is_matched(shape, mirrors)))
  copies = shape.poses(mirrors).map(pose => pose.shape.squares)
  expect can_surround(shape, mirrors, depth)
    == plain_can_surround(copies, Set.of(shape.squares), depth)
}

test "it's never exhausted on a shape that tiles" {
  (mirrors, depth) = (each(Mirrors.all), each(1..=3))
  for shape in all_shapes(each(1..=7), :allowed) {
    if is_matched(shape, mirrors) { expect can_surround(shape, mirrors, depth) }
  }
}

test "a hole can't be filled" { expect not can_surround(drawn("##./#.#/###"), :allowed, 1) }

test "running out of steps is never taken for exhaustion" {
  shape = drawn(each("###/#.#", "#####/#...#"))
  var enough = ample
  _ = find_surround(shape, :allowed, 2, edit enough)
  needed = ample.steps_left - enough.steps_left

  var short = Budget { steps_left: each(0, needed / 2, needed - 1000, needed - 1) }
  expect find_surround(shape, :allowed, 2, edit short) fails :out_of_effort
}

test "no plane that the default effort pays for is too large to set up" {
  (longer_side, budget) = (1104, default_limits.budget)
  side = (budget.steps_left / steps_per_cell).isqrt()
  expect 2 * margin_for(drawn("#".repeat(longer_side + 1)), 1) + 1 > side
  expect setup_bytes(longer_side * longer_side, longer_side, side) <= budget.max_bytes
}

// Its ring has 600 copies, and saving the whole stamp of each would take over 100 MB.
test "a ring of long copies takes little more memory than its plane" {
  bar = drawn("#".repeat(300))
  expect tasks.isolated(
    limits: tasks.Limits { memory: 40_000_000 },
    () => can_surround(bar, :allowed, 1),
  )
}

// Returns what the shortcut finds, which uses no stamps, if the text is one small shape.
fn real_surround(text: Str, mirrors: Mirrors, depth: Depth) -> (PlaneSurround, Plane)? {
  // This runs the very definition that the proof uses, which an `expect` can't.
  tested claim if succeeds and result is some((surround, plane)) { surround.solves(plane.puzzle()) }

  [shape] = notation.read_shapes(text) else return none
  if shape.squares.size > fits.max_squares { return none }
  var table: Table<8> = Table.new(), ring_search: RingSearch<8> = RingSearch.new(), budget = ample
  table.load(try Bitmap.of(shape), mirrors)
  if not ring_search.surrounds(edit table, depth, :whole, edit budget) { return none }
  found = try Surround.checked(shape, mirrors, depth, ring_search.members(table))

  (poses, margin) = (shape.poses(mirrors), margin_for(shape, depth))
  side = 2 * margin + 1
  center = margin * side + margin
  var surround = PlaneSurround { copies: Map(), cells: Map() }
  for member in found.members {
    squares = shape.placed(member.move)
    (corner, look) = (Bounds.around(squares).corner, Shape.new(squares))
    pose = poses.find_where(known => known.shape == look) else panic("each copy has a pose")
    place = (center + corner.y * side + corner.x, Int(pose))
    surround.copies[place] = member.ring
    for square in squares { surround.cells[center + square.y * side + square.x] = place }
  }

  expect surround.copies[(center, 0)] == 0
  (surround, Plane.new(poses, side, u32(depth), 0, edit budget))
}

test "a real surround of each shape of up to 6 squares meets the proof's definition" {
  set_max_claim_steps(1_000_000_000)
  text = notation.one_line(each(all_shapes(each(1..=6), :allowed)))
  expect real_surround(text, each(Mirrors.all), each(1, 2)) is not none
}

test "three rings around a long shape meet the proof's definition" {
  set_max_claim_steps(1_000_000_000)
  expect real_surround(each("#".repeat(12), "#/".repeat(12)), each(Mirrors.all), 3) is not none
}

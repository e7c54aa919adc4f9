// The general search for rings, which surrounds any shape with copies on a flat bitboard.
//
// It doesn't finish one ring before it starts the next. As soon as a copy joins an inner ring, the
// cells around it are needed too, so a copy that can't be surrounded itself is soon taken back.
//
// If a shape tiles, the tiling gives a way to cover each needed cell, and the search rules out a
// copy only after trying all that can follow from it. So an exhausted search means no tiling.
part plane_surround, proofs/rings

import ../budget { Budget, grown_bytes, word_bytes }
import ../evidence/surround { Member, Surround }
import ../shapes/geometry { Mirrors, Point }
import ../shapes/shape { Pose, Shape, max_poses, pose_bytes_per_square, pose_points_per_square }
import ./packing { Floor }
import ./stamp { Run, Stamp, run_bytes }

// Returns none if there's no way to make that many rings.
pub fn find_surround(
  shape: Shape,
  mirrors: Mirrors,
  depth: Size,
  edit budget: Budget,
) -> Surround? {
  claim if succeeds and result is none { packing.search returned :exhausted }

  // Then the plane that was built for this shape, these mirrors and this depth has no surround.
  claim if succeeds and result is none {
    any Plane.new(poses, side, _, _, _) returned plane {
      poses == shape.poses(mirrors)
        and side == 2 * margin_for(shape, depth) + 1
        and plane.depth == depth
        and plane.puzzle().has_no_surround(side / 2 * side + side / 2)
    }
  }

  claim if succeeds and result is some(found) {
    found.depth == depth and found.is_sound(shape, mirrors)
  }

  margin = margin_for(shape, depth)
  side = 2 * margin + 1
  budget.spend_on_each(side, steps_per_cell * side)
  bytes = setup_bytes(shape.squares.size, shape.longer_side(), side)
  budget.check_memory(bytes)

  poses = shape.poses(mirrors)
  var plane = Plane.new(poses, side, u32(depth), bytes, edit budget)
  spec first = plane.joining(margin * side + margin, 0, 0)
  plane.lay(margin * side + margin, 0, 0)
  proof search_starts(first, plane.state())
  if packing.search(edit plane, edit budget) == :exhausted { return none }

  members = plane.laid.map(laid => Member {
    move: poses[laid.pose].move.slid(Point(laid.cell % side - margin, laid.cell / side - margin)),
    ring: plane.ring_at(laid.cell, laid.pose),
  })

  Surround.checked(shape, mirrors, depth, members) else panic("the search's rings are closed")
}

// Each ring reaches at most the shape's longer side further out, and the last one's stamps one
// more.
fn margin_for(shape: Shape, depth: Size) -> Int { (depth + 1) * shape.longer_side() }

// It's more than a cell takes to set up, so that a low effort also takes little memory.
const steps_per_cell = 512

// What a search takes apart from its lists of copies and changes, with room for one copy's changes.
fn setup_bytes(square_count: Int, longer_side: Int, side: Int) -> Int {
  // Each point of a pose has an offset in each footprint, and laying it may add an old ring and a
  // needed cell.
  per_point = max_poses * word_bytes + grown_bytes(1, old_ring_bytes + word_bytes)
  per_square = pose_bytes_per_square + pose_points_per_square * per_point

  // There's a stamp for each pose, one for covering, and one copy's worth of old fits. Each spans
  // two shapes both ways, and a row has a run for every eight cells, with one more at each end.
  runs_per_stamp = 2 * longer_side * (longer_side / 4 + 2)
  stamps = (max_poses + 2) * grown_bytes(runs_per_stamp, run_bytes)

  per_cell = plane_bytes_per_cell + surround.slot_bytes + packing.bytes_per_cell
  square_count * per_square + stamps + side * side * per_cell
}

const plane_bytes_per_cell = 9  // a u8 in `fits`, and a u32 in both `owners` and `rings`
const old_ring_bytes = 2 * word_bytes
const laid_bytes = 5 * word_bytes

type Ring = u32

// A pose, as offsets from the cell where its bounding box starts.
data Footprint { body: List<Int>, halo: List<Int>, overlapping: Stamp }

// A copy, and the sizes of the lists before it was laid.
data Laid { cell: Int, pose: Int, needed: Size, old_fits: Size, old_rings: Size }

type Plane {
  depth: Ring,
  setup_bytes: Int,
  footprints: List<Footprint>,
  covering: Stamp,
  fits: List<u8>,     // the bitboard of copies that still fit
  owners: List<u32>,  // for each cell, its copy's position in `laid` plus one, or 0 if it's open
  rings: List<Ring>,  // for each cell, the latest ring that a copy over it can be in
  needed: List<Int> = [],
  laid: List<Laid> = [],
  // What was overwritten, so that a copy can be taken back.
  old_fits: List<Run> = [],
  old_rings: List<(Int, Ring)> = [],
}

fn Plane.new(poses: [Pose], side: Int, depth: Ring, bytes: Int, edit budget: Budget) -> Plane {
  claim if succeeds {
    result.depth == depth and result.state().is_bare(result.puzzle())
  }

  bodies = poses.map(pose => offsets(pose.shape.squares, side))
  covering = stamp.covering(bodies)
  var footprints = List<Footprint>()
  for i, body in take bodies {
    budget.spend_on_each(body.size, covering.size)
    overlapping = stamp.swept(covering, body)
    footprints.push(Footprint { body, halo: offsets(poses[i].halo, side), overlapping })
  }

  Plane {
    depth,
    setup_bytes: bytes,
    footprints,
    covering,
    fits: List.filled(side * side + 8, u8(0xff)),
    owners: List.filled(side * side, u32(0)),
    rings: List.filled(side * side, depth + 1),
  }
}

fn offsets(squares: [Point], side: Int) -> List<Int> {
  squares.map(square => square.y * side + square.x)
}

fn Plane.ring_at(self, cell: Int, pose: Int) -> Ring {
  claim 0 <= pose < @footprints.size
    and is_ring_under(@rings, @depth, cell, @footprints[pose].body, result)

  var ring = @depth
  for offset in @footprints[pose].body { ring = min(ring, @rings[cell + offset]) }

  ring
}

fn Plane.lay(edit self, cell: Int, pose: Int, ring: Ring) {
  claim @puzzle() == (old self).puzzle()
    and @laid.last() is some(last)
    and last.cell == cell
    and last.pose == pose
  claim @state().can_lift(@puzzle()) and @state().lifted(@puzzle()) == (old self).state()
  claim (old self).joining(cell, pose, ring).keeps_surrounds(@state())

  spec earlier = @state()
  @laid.push(Laid {
    cell,
    pose,
    needed: @needed.size,
    old_fits: @old_fits.size,
    old_rings: @old_rings.size,
  })

  rule_out(edit @fits, edit @old_fits, cell, @footprints[pose].overlapping)
  occupy(edit @owners, cell, @footprints[pose].body, u32(@laid.size))
  spec joining = @joining(cell, pose, ring)
  @join_ring(cell, pose, ring)
  proof copy_is_laid(earlier, joining, @state(), @laid[@laid.size - 1])
}

// Only the runs that change are saved. A long copy's stamp takes megabytes, but its neighbors have
// ruled out nearly all of that already.
inline fn rule_out(edit fits: [u8], edit old_fits: List<Run>, cell: Int, stamp: [Run]) {
  claim only_stamped(old fits, fits, cell, stamp)
  claim (old old_fits).is_prefix_of(old_fits)
    and fits_before(fits, old_fits[old old_fits.size..]) == old fits

  for run in stamp {
    spec (before, changes) = (fits, old_fits[old old_fits.size..])
    offset = cell + run.offset
    saved = Run { offset, bits: fits.load_le64(offset) }
    if saved.bits & run.bits == 0 { continue }
    left = Run { offset, bits: saved.bits & ~run.bits }
    old_fits.push(saved)
    store(edit fits, left)
    proof run_is_stamped(old fits, before, cell, stamp, run, left)
    proof fits_are_restored(before, fits, changes, saved)
  }
}

inline fn store(edit fits: [u8], run: Run) {
  claim fits == with_run(old fits, run)

  fits.store_le64(run.offset, run.bits)
}

inline fn occupy(edit owners: [u32], cell: Int, body: [Int], owner: u32) {
  claim owners == with_owner(old owners, cell, body, owner)
  claim every at, before in old owners { before == 0 or not body.has(at - cell) }

  for offset in body {
    if owners[cell + offset] != 0 { panic("a copy that fits only covers open cells") }
    owners[cell + offset] = owner
  }
}

inline fn vacate(edit owners: [u32], cell: Int, body: [Int]) {
  claim owners == with_owner(old owners, cell, body, 0)

  for offset in body { owners[cell + offset] = 0 }
}

inline fn restore_fits(edit fits: [u8], changes: [Run]) {
  claim fits == fits_before(old fits, changes)

  for run in reverse changes { store(edit fits, run) }
}

inline fn restore_rings(edit rings: [Ring], changes: [(Int, Ring)]) {
  claim rings == rings_before(old rings, changes)

  for (cell, ring) in reverse changes { rings[cell] = ring }
}

// A copy that's laid late can be a shortcut to the center, and then its neighbors move inward too.
fn Plane.join_ring(edit self, cell: Int, pose: Int, ring: Ring) {
  spec joining = (old self).joining(cell, pose, ring)
  claim @puzzle() == joining.puzzle
    and @state().only_joins(joining.before)
    and joining.keeps_surrounds(@state())

  if ring == @depth { return }
  for i in 0..@footprints[pose].body.size {
    spec earlier = @state()
    own = cell + @footprints[pose].body[i]
    @set_ring(own, ring)
    proof ring_is_set(joining, earlier, @state(), own, ring)
  }

  for i in 0..@footprints[pose].halo.size {
    spec earlier = @state()
    touched = cell + @footprints[pose].halo[i]
    before = @rings[touched]
    if before <= ring + 1 { continue }
    @set_ring(touched, ring + 1)
    proof ring_is_set(joining, earlier, @state(), touched, ring + 1)
    if @owners[touched] != 0 {
      neighbor = @laid[@owners[touched] - 1]
      spec inner = @joining(neighbor.cell, neighbor.pose, ring + 1)
      @join_ring(neighbor.cell, neighbor.pose, ring + 1)
      proof neighbor_joins(joining, inner, @state(), touched)
    } else if before > @depth {
      @needed.push(touched)
      proof ring_is_set(joining, earlier, @state(), touched, ring + 1)
    }
  }
}

inline fn Plane.set_ring(edit self, cell: Int, ring: Ring) {
  claim @puzzle() == (old self).puzzle()
    and @state().only_joins((old self).state())
    and @needed == old @needed
  claim 0 <= cell < old @rings.size and @rings == (old @rings).with_item_at(cell, ring)

  @old_rings.push((cell, @rings[cell]))
  @rings[cell] = ring
}

Plane is Floor {
  spec fn can_finish(self) -> Bool {
    any surround: PlaneSurround { @state().can_reach(surround, @puzzle()) }
  }

  spec fn is_dead_end(self) -> Bool {
    every surround: PlaneSurround {
      not (surround.solves(@puzzle()) and @state().follows(surround, @puzzle()))
    }
  }

  fn cell_count(self) -> Size { @owners.size }
  fn needed_cells(self) -> [Int] { @needed }
  fn is_covered(self, cell: Int) -> Bool { @owners[cell] != 0 }

  fn fit_count(self, cell: Int) -> Int {
    var count = 0
    for i, run in @covering {
      invariant count > 0
        or (count == 0 and every k in 0..i { has_no_fit(@fits, cell, @covering[k]) })

      count += (@fits.load_le64(cell + run.offset) & run.bits).count_ones()
    }

    proof if count == 0 and @needed.has(cell) and @owners.get(cell) == 0 {
      dead_end_follows_no_surround(@state(), @puzzle(), cell)
    }

    count
  }

  fn cover(edit self, cell: Int) {
    for i in 0..@covering.size {
      start = cell + @covering[i].offset
      found = @fits.load_le64(start) & @covering[i].bits
      if found == 0 { continue }
      (corner, pose) = (start + found.trailing_zeros() / 8, found.trailing_zeros() % 8)
      ring = @ring_at(corner, pose)
      @lay(corner, pose, ring)
      proof laying_loses_no_surround((old self).joining(corner, pose, ring), @state())
      return
    }

    panic("no copy fits the cell")
  }

  fn take_back(edit self) -> Bool {
    // With only the first copy laid, there's nothing to go back to.
    prove every surround: PlaneSurround {
      @laid.size > 1 or not @state().has_left(surround, @puzzle())
    }

    if @laid.size == 1 { return false }
    last = @laid.remove(@laid.size - 1)
    vacate(edit @owners, last.cell, @footprints[last.pose].body)
    restore_fits(edit @fits, @old_fits[last.old_fits..])
    restore_rings(edit @rings, @old_rings[last.old_rings..])
    @old_fits.truncate(last.old_fits)
    @old_rings.truncate(last.old_rings)
    @needed.truncate(last.needed)

    // The ban is lifted along with the copy before this one.
    @old_fits.push(Run { offset: last.cell, bits: @fits.load_le64(last.cell) })
    @fits[last.cell] &= ~u8(1 << last.pose)
    proof if (old self).state().can_lift(@puzzle()) {
      ban_loses_no_surround((old self).state(), @puzzle(), @state(), @old_fits[@old_fits.size - 1])
    }

    true
  }

  fn steps_per_move(self) -> Size {
    footprint = @footprints[0]
    @needed.size * @covering.size / 2
      + 4 * (footprint.overlapping.size + footprint.body.size + footprint.halo.size)
  }

  // Each copy has a Laid and a Member, and in the surround's check, a piece for each square.
  fn bytes_needed(self) -> Int {
    per_copy = grown_bytes(1, laid_bytes + surround.member_bytes)
      + surround.piece_bytes * @footprints[0].body.size
    @setup_bytes
      + grown_bytes(@old_fits.size, run_bytes)
      + grown_bytes(@old_rings.size, old_ring_bytes)
      + grown_bytes(@needed.size, word_bytes)
      + (@laid.size + 1) * per_copy
  }
}

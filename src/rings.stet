// Surrounds a shape with rings of copies, on a flat bitboard.
//
// It doesn't finish one ring before it starts the next. As soon as a copy joins an inner ring, the
// cells around it are needed too, so a copy that can't be surrounded itself is soon taken back.
//
// If a shape tiles, the tiling gives a way to cover each needed cell, and the search rules out a
// copy only after trying all that can follow from it. So an exhausted search means no tiling.
import ./budget { Budget }
import ./geometry { Mirrors, Point }
import ./packing { Floor }
import ./shape { Pose, Shape }
import ./stamp { Run, Stamp }
import ./surround { Member, Surround }

// Returns none if there's no way to make that many rings.
pub fn find_surround(
  shape: Shape,
  mirrors: Mirrors,
  depth: Size,
  edit budget: Budget,
) -> Surround? {
  claim if succeeds and result is none { packing.search returned :exhausted }
  claim if succeeds and result is some(found) {
    found.depth == depth and found.is_sound(shape, mirrors)
  }

  // Each ring reaches at most one shape's length further out, and the last one's stamps one more.
  margin = (depth + 1) * max(shape.width, shape.height)
  side = 2 * margin + 1
  budget.spend_on_each(side, steps_per_cell * side)

  poses = shape.poses(mirrors)
  var plane = Plane.new(poses, side, u32(depth), edit budget)
  plane.lay(margin * side + margin, 0, 0)
  if packing.search(edit plane, edit budget) == :exhausted { return none }

  members = plane.laid.map(laid => Member {
    move: poses[laid.pose].move.slid(Point(laid.cell % side - margin, laid.cell / side - margin)),
    ring: plane.ring_at(laid.cell, laid.pose),
  })

  Surround.checked(shape, mirrors, depth, members) else panic("the search's rings are closed")
}

// It's more than a cell takes to set up, so that a budget limits memory as well as time.
const steps_per_cell = 512

type Ring = u32

// A pose, as offsets from the cell where its bounding box starts.
data Footprint { body: List<Int>, halo: List<Int>, overlapping: Stamp }

// A copy, and the sizes of the lists before it was laid.
data Laid { cell: Int, pose: Int, needed: Size, old_fits: Size, old_rings: Size }

type Plane {
  depth: Ring,
  footprints: List<Footprint>,
  covering: Stamp,
  fits: List<u8>,     // the bitboard of copies that still fit
  owners: List<u32>,  // for each cell, its copy's position in `laid` plus one, or 0 if it's open
  rings: List<Ring>,  // for each cell, the latest ring that a copy over it can be in
  needed: List<Int> = [],
  laid: List<Laid> = [],
  // What was overwritten, so that a copy can be taken back.
  old_fits: List<Run> = [],
  old_rings: List<(Int, Ring)> = [],
}

fn Plane.new(poses: [Pose], side: Int, depth: Ring, edit budget: Budget) -> Plane {
  bodies = poses.map(pose => offsets(pose.shape.squares, side))
  covering = stamp.covering(bodies)
  var footprints = List<Footprint>()
  for i, body in take bodies {
    budget.spend_on_each(body.size, covering.size)
    overlapping = stamp.swept(covering, body)
    footprints.push(Footprint { body, halo: offsets(poses[i].halo, side), overlapping })
  }

  Plane {
    depth,
    footprints,
    covering,
    fits: List.filled(side * side + 8, u8(0xff)),
    owners: List.filled(side * side, u32(0)),
    rings: List.filled(side * side, depth + 1),
  }
}

fn offsets(squares: [Point], side: Int) -> List<Int> {
  squares.map(square => square.y * side + square.x)
}

fn Plane.ring_at(self, cell: Int, pose: Int) -> Ring {
  var ring = @depth
  for offset in @footprints[pose].body { ring = min(ring, @rings[cell + offset]) }
  ring
}

fn Plane.lay(edit self, cell: Int, pose: Int, ring: Ring) {
  @laid.push(Laid {
    cell,
    pose,
    needed: @needed.size,
    old_fits: @old_fits.size,
    old_rings: @old_rings.size,
  })

  for run in @footprints[pose].overlapping {
    offset = cell + run.offset
    bits = @fits.load_le64(offset)
    @old_fits.push(Run { offset, bits })
    @fits.store_le64(offset, bits & ~run.bits)
  }

  owner = u32(@laid.size)
  for offset in @footprints[pose].body { @owners[cell + offset] = owner }
  @join_ring(cell, pose, ring)
}

// A copy that's laid late can be a shortcut to the center, and then its neighbors move inward too.
fn Plane.join_ring(edit self, cell: Int, pose: Int, ring: Ring) {
  if ring == @depth { return }
  for i in 0..@footprints[pose].body.size { @set_ring(cell + @footprints[pose].body[i], ring) }
  for i in 0..@footprints[pose].halo.size {
    touched = cell + @footprints[pose].halo[i]
    before = @rings[touched]
    if before <= ring + 1 { continue }
    @set_ring(touched, ring + 1)
    if @owners[touched] != 0 {
      neighbor = @laid[@owners[touched] - 1]
      @join_ring(neighbor.cell, neighbor.pose, ring + 1)
    } else if before > @depth {
      @needed.push(touched)
    }
  }
}

inline fn Plane.set_ring(edit self, cell: Int, ring: Ring) {
  @old_rings.push((cell, @rings[cell]))
  @rings[cell] = ring
}

Plane is Floor {
  fn cell_count(self) -> Size { @owners.size }
  fn needed_cells(self) -> [Int] { @needed }
  fn is_covered(self, cell: Int) -> Bool { @owners[cell] != 0 }

  fn fit_count(self, cell: Int) -> Int {
    @covering.sum(run => (@fits.load_le64(cell + run.offset) & run.bits).count_ones())
  }

  fn cover(edit self, cell: Int) {
    for i in 0..@covering.size {
      start = cell + @covering[i].offset
      found = @fits.load_le64(start) & @covering[i].bits
      if found == 0 { continue }
      (corner, pose) = (start + found.trailing_zeros() / 8, found.trailing_zeros() % 8)
      return @lay(corner, pose, @ring_at(corner, pose))
    }

    panic("no copy fits the cell")
  }

  fn take_back(edit self) -> Bool {
    if @laid.size == 1 { return false }
    last = @laid.remove(@laid.size - 1)
    for offset in @footprints[last.pose].body { @owners[last.cell + offset] = 0 }
    for run in reverse @old_fits[last.old_fits..] { @fits.store_le64(run.offset, run.bits) }
    for (cell, ring) in reverse @old_rings[last.old_rings..] { @rings[cell] = ring }
    @old_fits.truncate(last.old_fits)
    @old_rings.truncate(last.old_rings)
    @needed.truncate(last.needed)

    // The ban is lifted along with the copy before this one.
    @old_fits.push(Run { offset: last.cell, bits: @fits.load_le64(last.cell) })
    @fits[last.cell] &= ~u8(1 << last.pose)
    true
  }

  fn steps_per_move(self) -> Size {
    footprint = @footprints[0]
    @needed.size * @covering.size / 2
      + 4 * (footprint.overlapping.size + footprint.body.size + footprint.halo.size)
  }
}

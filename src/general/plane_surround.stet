// What the proof of the general ring search means by a surround: one that's described by a plane's
// footprints and stamps. Only claims use it. That every real surround is one rests on those being
// right, which is tested.
part of general_rings

// A copy's corner and its pose.
type Place = (Int, Int)

data PlaneSurround {
  copies: Map<Place, Int>,  // each copy's ring
  cells: Map<Int, Place>,   // the copy over each cell that's covered
}

// The parts of a plane that a search never changes.
spec data Puzzle { depth: Int, size: Int, footprints: List<Footprint>, covering: List<Run> }

spec fn Plane.puzzle(self) -> Puzzle {
  Puzzle { depth: @depth, size: @fits.size, footprints: @footprints, covering: @covering }
}

spec fn Puzzle.has_no_surround(self, center: Int) -> Bool {
  every surround: PlaneSurround {
    not (surround.solves(self) and surround.copies.get((center, 0)) == 0)
  }
}

spec fn PlaneSurround.solves(self, puzzle: Puzzle) -> Bool {
  opaque
  (every cell, place in @cells { @is_covered_by(puzzle, cell, place) })
    and every place, ring in @copies { @has_room_for(puzzle, place, ring) }
}

spec fn PlaneSurround.is_covered_by(self, puzzle: Puzzle, cell: Int, place: Place) -> Bool {
  @copies.has(place)
    and 0 <= place.0 < puzzle.size
    and 0 <= place.1 < min(puzzle.footprints.size, 8)
    and (any offset in puzzle.footprints[place.1].body { place.0 + offset == cell })
    and any run in puzzle.covering { has_place(run, cell, place) }
}

// It overlaps no other copy, and in an inner ring, its halo is covered by the next at the latest.
spec fn PlaneSurround.has_room_for(self, puzzle: Puzzle, place: Place, ring: Int) -> Bool {
  0 <= place.1 < puzzle.footprints.size
    and ring <= puzzle.depth
    and (every offset in puzzle.footprints[place.1].body { @cells.get(place.0 + offset) == place })
    and (every other, _ in @copies {
      other == place or every run in puzzle.footprints[place.1].overlapping {
        not has_place(run, place.0, other)
      }
    })
    and (ring >= puzzle.depth
      or every offset in puzzle.footprints[place.1].halo { @covers_by(place.0 + offset, ring + 1) })
}

spec fn PlaneSurround.has_by(self, place: Place, ring: Int) -> Bool {
  @copies.get(place) is some(own) and own <= ring
}

spec fn PlaneSurround.covers_by(self, cell: Int, ring: Int) -> Bool {
  @cells.get(cell) is some(place) and @has_by(place, ring)
}

// Whether the run has that copy's bit, when its stamp is applied at the cell.
spec fn has_place(run: Run, cell: Int, place: Place) -> Bool {
  0 <= place.0 - cell - run.offset < 8
    and 0 <= place.1 < 8
    and has_bit(byte_of(run.bits, place.0 - cell - run.offset), place.1)
}

spec fn byte_of(bits: u64, at: Int) -> u8 {
  if 0 <= at < 8 { u8((bits >> (8 * at)) & 0xff) } else { 0 }
}

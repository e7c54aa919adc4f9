// Why an exhausted search has missed no surround.
//
// Take any surround. Either the copies that are laid follow it, or they did until one was laid that
// it lacks. Taking that one back restores the plane exactly, and bans nothing that the surround
// needs. A plane that follows a surround has no dead end, so the search never has to take back
// more.
part of general_rings

// The parts of a plane that a search changes.
spec data State {
  fits: List<u8>,
  owners: List<u32>,
  rings: List<Ring>,
  needed: List<Int>,
  laid: List<Laid>,
  old_fits: List<Run>,
  old_rings: List<(Int, Ring)>,
}

spec fn Plane.state(self) -> State {
  State {
    fits: @fits,
    owners: @owners,
    rings: @rings,
    needed: @needed,
    laid: @laid,
    old_fits: @old_fits,
    old_rings: @old_rings,
  }
}

// Taking a copy back

spec fn with_run(fits: [u8], run: Run) -> [u8] {
  opaque

  claim result.size == fits.size
  claim every at in 0..fits.size {
    result[at]
      == if 0 <= at - run.offset < 8 { byte_of(run.bits, at - run.offset) } else { fits[at] }
  }

  range_list(0, fits.size).map(at => if 0 <= at - run.offset < 8 {
    byte_of(run.bits, at - run.offset)
  } else {
    fits.get(at) else 0
  })
}

spec fn fits_before(fits: [u8], changes: [Run]) -> [u8] {
  last = changes.last() else return fits
  fits_before(with_run(fits, last), changes[..changes.size - 1])
}

spec fn rings_before(rings: [Ring], changes: [(Int, Ring)]) -> [Ring] {
  (cell, ring) = changes.last() else return rings
  rings_before(
    if 0 <= cell < rings.size { rings.with_item_at(cell, ring) } else { rings },
    changes[..changes.size - 1],
  )
}

spec fn with_owner(owners: [u32], corner: Int, body: [Int], owner: u32) -> [u32] {
  opaque

  claim result.size == owners.size
  claim every at in 0..owners.size {
    result[at] == if body.has(at - corner) { owner } else { owners[at] }
  }

  range_list(0, owners.size)
    .map(at => if body.has(at - corner) { owner } else { owners.get(at) else 0 })
}

spec fn State.can_lift(self, puzzle: Puzzle) -> Bool {
  @laid.last() is some(last)
    and 0 <= last.pose < puzzle.footprints.size
    and last.needed <= @needed.size
    and last.old_fits <= @old_fits.size
    and last.old_rings <= @old_rings.size
}

spec fn State.lifted(self, puzzle: Puzzle) -> State {
  require @can_lift(puzzle)

  last = @laid[@laid.size - 1]
  State {
    fits: fits_before(@fits, @old_fits[last.old_fits..]),
    owners: with_owner(@owners, last.cell, puzzle.footprints[last.pose].body, 0),
    rings: rings_before(@rings, @old_rings[last.old_rings..]),
    needed: @needed[..last.needed],
    laid: @laid[..@laid.size - 1],
    old_fits: @old_fits[..last.old_fits],
    old_rings: @old_rings[..last.old_rings],
  }
}

proof fn loads_bytes(fits: [u8], offset: Int) {
  require 0 <= offset, offset + 8 <= fits.size
  claim every at in offset..offset + 8 { byte_of(fits.load_le64(offset), at - offset) == fits[at] }
}

proof fn fits_are_restored(fits: [u8], later: [u8], changes: [Run], saved: Run) {
  require 0 <= saved.offset,
    saved.offset + 8 <= fits.size,
    saved.bits == fits.load_le64(saved.offset)
  require later.size == fits.size,
    every at in 0..fits.size { 0 <= at - saved.offset < 8 or later[at] == fits[at] }
  claim fits_before(later, changes + [saved]) == fits_before(fits, changes)

  loads_bytes(fits, saved.offset)
}

proof fn rings_are_restored(rings: [Ring], first: [(Int, Ring)], second: [(Int, Ring)]) {
  decreases second.size
  claim rings_before(rings, first + second) == rings_before(rings_before(rings, second), first)

  if second.last() is some((cell, ring)) {
    rings_are_restored(
      if 0 <= cell < rings.size { rings.with_item_at(cell, ring) } else { rings },
      first,
      second[..second.size - 1],
    )
  }
}

// Only rings and needed cells have changed since the earlier state, and that can be undone.
spec fn State.only_joins(self, earlier: State) -> Bool {
  @fits == earlier.fits
    and @owners == earlier.owners
    and @laid == earlier.laid
    and @old_fits == earlier.old_fits
    and earlier.needed.is_prefix_of(@needed)
    and earlier.old_rings.is_prefix_of(@old_rings)
    and rings_before(@rings, @old_rings[earlier.old_rings.size..]) == earlier.rings
}

proof fn joins_add_up(first: State, second: State, third: State) {
  require second.only_joins(first), third.only_joins(second)
  claim third.only_joins(first)

  spec (early, late) =
    (second.old_rings[first.old_rings.size..], third.old_rings[second.old_rings.size..])
  rings_are_restored(third.rings, early, late)
}

// Following a surround

// The surround covers each needed cell, and no later than the plane asks.
spec fn PlaneSurround.meets_needs(self, depth: Int, rings: [Ring], needed: [Int]) -> Bool {
  opaque
  (every cell in needed { @cells.has(cell) })
    and every cell, ring in rings { ring > depth or @covers_by(cell, ring) }
}

spec fn PlaneSurround.has_owners(self, owners: [u32], laid: [Laid]) -> Bool {
  opaque
  every cell, owner in owners {
    owner == 0
      or (owner <= laid.size and @cells.get(cell) == (laid[owner - 1].cell, laid[owner - 1].pose))
  }
}

// The surround's copy over each open cell still fits.
spec fn PlaneSurround.still_fits(self, owners: [u32], fits: [u8]) -> Bool {
  opaque
  every cell, owner in owners {
    if owner == 0 and @cells.get(cell) is some(place) { is_free(fits, place) }
  }
}

spec fn is_free(fits: [u8], place: Place) -> Bool {
  0 <= place.0 < fits.size and 0 <= place.1 < 8 and has_bit(fits[place.0], place.1)
}

spec fn State.follows(self, surround: PlaneSurround, puzzle: Puzzle) -> Bool {
  surround.meets_needs(puzzle.depth, @rings, @needed)
    and surround.has_owners(@owners, @laid)
    and surround.still_fits(@owners, @fits)
}

// It will follow the surround again once enough copies have been taken back.
spec fn State.has_left(self, surround: PlaneSurround, puzzle: Puzzle) -> Bool {
  opaque

  decreases @laid.size

  if @laid.size < 2 or not @can_lift(puzzle) { return false }
  last = @laid[@laid.size - 1]
  (@lifted(puzzle).follows(surround, puzzle) and not surround.copies.has((last.cell, last.pose)))
    or @lifted(puzzle).has_left(surround, puzzle)
}

spec fn State.can_reach(self, surround: PlaneSurround, puzzle: Puzzle) -> Bool {
  surround.solves(puzzle)
    and @laid.size > 0
    and (@follows(surround, puzzle) or @has_left(surround, puzzle))
}

spec fn State.is_bare(self, puzzle: Puzzle) -> Bool {
  @fits.size == puzzle.size
    and @needed.size == 0
    and (every bits in @fits { bits == 0xff })
    and (every owner in @owners { owner == 0 })
    and every ring in @rings { ring > puzzle.depth }
}

// Joining a ring

// The surround has this copy by that ring, and the plane follows it.
spec fn State.agrees_on(
  self,
  surround: PlaneSurround,
  puzzle: Puzzle,
  place: Place,
  ring: Int,
) -> Bool {
  surround.solves(puzzle)
    and @follows(surround, puzzle)
    and surround.has_by(place, ring)
    and ring <= puzzle.depth
}

// A step that puts a copy in a ring.
spec data Joining { before: State, puzzle: Puzzle, place: Place, ring: Int }

spec fn Plane.joining(self, cell: Int, pose: Int, ring: Int) -> Joining {
  Joining { before: @state(), puzzle: @puzzle(), place: (cell, pose), ring }
}

// The later state follows every surround that agreed with the step.
spec fn Joining.keeps_surrounds(self, later: State) -> Bool {
  opaque
  every surround: PlaneSurround {
    if @before.agrees_on(surround, @puzzle, @place, @ring) { later.follows(surround, @puzzle) }
  }
}

spec fn Joining.covers_by(self, cell: Int, ring: Int) -> Bool {
  0 <= @place.1 < @puzzle.footprints.size
    and ((ring == @ring and @puzzle.footprints[@place.1].body.has(cell - @place.0))
      or (ring == @ring + 1
        and @ring != @puzzle.depth
        and @puzzle.footprints[@place.1].halo.has(cell - @place.0)))
}

proof fn ring_is_set(joining: Joining, earlier: State, later: State, cell: Int, ring: Ring) {
  require joining.keeps_surrounds(earlier),
    joining.covers_by(cell, ring),
    earlier.only_joins(joining.before),
    later.only_joins(earlier)
  require 0 <= cell < earlier.rings.size, later.rings == earlier.rings.with_item_at(cell, ring)
  require later.needed == earlier.needed or later.needed == earlier.needed + [cell]
  claim joining.keeps_surrounds(later), later.only_joins(joining.before)

  joins_add_up(joining.before, earlier, later)
}

proof fn neighbor_joins(joining: Joining, inner: Joining, later: State, cell: Int) {
  spec earlier = inner.before

  require joining.keeps_surrounds(earlier),
    inner.keeps_surrounds(later),
    earlier.only_joins(joining.before),
    later.only_joins(earlier)
  require inner.puzzle == joining.puzzle, joining.covers_by(cell, inner.ring)
  require 0 <= cell < earlier.owners.size, 0 < earlier.owners[cell] <= earlier.laid.size
  require inner.place
    == (earlier.laid[earlier.owners[cell] - 1].cell, earlier.laid[earlier.owners[cell] - 1].pose)

  claim joining.keeps_surrounds(later), later.only_joins(joining.before)

  joins_add_up(joining.before, earlier, later)
}

// Laying a copy

// Only the copies that the stamp has at that corner have stopped fitting.
spec fn only_stamped(fits: [u8], later: [u8], corner: Int, stamp: [Run]) -> Bool {
  opaque
  every place: Place {
    if is_free(fits, place) {
      is_free(later, place) or any run in stamp { has_place(run, corner, place) }
    }
  }
}

proof fn bytes_are_masked(bits: u64, mask: u64, at: Int, pose: Int) {
  claim if 0 <= at < 8 and 0 <= pose < 8 and has_bit(byte_of(bits, at), pose) {
    has_bit(byte_of(bits & ~mask, at), pose) or has_bit(byte_of(mask, at), pose)
  }

  claim if 0 <= at < 8
      and 0 <= pose < 8
      and has_bit(byte_of(bits, at), pose)
      and has_bit(byte_of(mask, at), pose) {
    bits & mask != 0
  }
}

proof fn run_is_stamped(first: [u8], fits: [u8], corner: Int, stamp: [Run], run: Run, stored: Run) {
  require only_stamped(first, fits, corner, stamp),
    stamp.has(run),
    stored.offset == corner + run.offset
  require 0 <= stored.offset,
    stored.offset + 8 <= fits.size,
    stored.bits == fits.load_le64(stored.offset) & ~run.bits
  claim only_stamped(first, with_run(fits, stored), corner, stamp)

  loads_bytes(fits, stored.offset)
  prove every place: Place {
    if is_free(fits, place) {
      is_free(with_run(fits, stored), place) or has_place(run, corner, place)
    }
  } by {
    bytes_are_masked(fits.load_le64(stored.offset), run.bits, place.0 - stored.offset, place.1)
  }
}

// The copy has been put on open cells, but hasn't joined a ring yet.
spec fn State.has_put(self, earlier: State, puzzle: Puzzle, last: Laid) -> Bool {
  0 <= last.pose < puzzle.footprints.size
    and @laid == earlier.laid + [last]
    and @laid.size < 1 << 32
    and @owners
      == with_owner(earlier.owners, last.cell, puzzle.footprints[last.pose].body, u32(@laid.size))
    and (every cell, owner in earlier.owners {
      owner == 0 or not puzzle.footprints[last.pose].body.has(cell - last.cell)
    })
    and only_stamped(earlier.fits, @fits, last.cell, puzzle.footprints[last.pose].overlapping)
    and @rings == earlier.rings
    and @needed == earlier.needed
    and @old_rings == earlier.old_rings
}

proof fn surround_has_put(
  surround: PlaneSurround,
  puzzle: Puzzle,
  earlier: State,
  put: State,
  last: Laid,
) {
  require surround.solves(puzzle),
    earlier.follows(surround, puzzle),
    surround.copies.has((last.cell, last.pose)),
    put.has_put(earlier, puzzle, last)
  claim put.follows(surround, puzzle)
}

proof fn copy_is_laid(earlier: State, joining: Joining, later: State, last: Laid) {
  spec (put, puzzle) = (joining.before, joining.puzzle)

  require put.has_put(earlier, puzzle, last), joining.place == (last.cell, last.pose)
  require last.needed == earlier.needed.size,
    last.old_rings == earlier.old_rings.size,
    last.old_fits == earlier.old_fits.size
  require earlier.old_fits.is_prefix_of(put.old_fits),
    fits_before(put.fits, put.old_fits[last.old_fits..]) == earlier.fits
  require later.only_joins(put), joining.keeps_surrounds(later)

  claim later.can_lift(puzzle) and later.lifted(puzzle) == earlier
  claim Joining { ..joining, before: earlier }.keeps_surrounds(later)

  prove every surround: PlaneSurround {
    if earlier.agrees_on(surround, puzzle, joining.place, joining.ring) {
      later.follows(surround, puzzle)
    }
  } by {
    surround_has_put(surround, puzzle, earlier, put, last)
  }
}

// No cell under the copy asks for a ring that's later than this.
spec fn is_ring_under(rings: [Ring], depth: Int, corner: Int, body: [Int], ring: Int) -> Bool {
  ring == depth
    or (ring < depth and any offset in body {
      0 <= corner + offset < rings.size and rings[corner + offset] == ring
    })
}

proof fn laying_loses_no_surround(joining: Joining, later: State) {
  spec (earlier, puzzle, place) = (joining.before, joining.puzzle, joining.place)

  require joining.keeps_surrounds(later), later.can_lift(puzzle), later.lifted(puzzle) == earlier
  require place == (later.laid[later.laid.size - 1].cell, later.laid[later.laid.size - 1].pose)
  require is_ring_under(
    earlier.rings,
    puzzle.depth,
    place.0,
    puzzle.footprints[place.1].body,
    joining.ring,
  )

  claim every surround: PlaneSurround {
    if earlier.can_reach(surround, puzzle) { later.can_reach(surround, puzzle) }
  }
}

// Dead ends

proof fn dead_end_follows_no_surround(state: State, puzzle: Puzzle, cell: Int) {
  require state.needed.has(cell), 0 <= cell < state.owners.size, state.owners[cell] == 0
  require every run in puzzle.covering { has_no_fit(state.fits, cell, run) }
  claim every surround: PlaneSurround {
    not (surround.solves(puzzle) and state.follows(surround, puzzle))
  } by {
    spec place = surround.cells[cell]
    prove every run in puzzle.covering { not has_place(run, cell, place) } by {
      loads_bytes(state.fits, cell + run.offset)
      bytes_are_masked(
        state.fits.load_le64(cell + run.offset),
        run.bits,
        place.0 - cell - run.offset,
        place.1,
      )
    }
  }
}

spec fn has_no_fit(fits: [u8], cell: Int, run: Run) -> Bool {
  0 <= cell + run.offset <= fits.size - 8 and fits.load_le64(cell + run.offset) & run.bits == 0
}

proof fn ban_loses_no_surround(state: State, puzzle: Puzzle, later: State, saved: Run) {
  require state.can_lift(puzzle)

  spec (lifted, last) = (state.lifted(puzzle), state.laid[state.laid.size - 1])

  require 0 <= last.pose < 8, 0 <= last.cell <= lifted.fits.size - 8
  require saved.offset == last.cell, saved.bits == lifted.fits.load_le64(last.cell)
  require later == State {
    ..lifted,
    fits: lifted.fits.with_item_at(last.cell, lifted.fits[last.cell] & ~u8(1 << last.pose)),
    old_fits: lifted.old_fits + [saved],
  }

  claim every surround: PlaneSurround {
    if surround.solves(puzzle) and state.has_left(surround, puzzle) {
      later.can_reach(surround, puzzle)
    }
  }

  if lifted.can_lift(puzzle) {
    spec since = lifted.laid[lifted.laid.size - 1].old_fits
    fits_are_restored(lifted.fits, later.fits, lifted.old_fits[since..], saved)
    prove later.can_lift(puzzle) and later.lifted(puzzle) == lifted.lifted(puzzle)
  }

  prove every surround: PlaneSurround {
    if surround.solves(puzzle) and state.has_left(surround, puzzle) {
      later.can_reach(surround, puzzle)
    }
  } by {
    unfold state.has_left(surround, puzzle)
  }
}

proof fn search_starts(first: Joining, state: State) {
  require first.before.is_bare(first.puzzle), first.keeps_surrounds(state), state.laid.size > 0
  require first.ring == 0, first.place.1 == 0, first.puzzle.depth >= 0
  claim first.puzzle.has_no_surround(first.place.0)
    or any surround: PlaneSurround { state.can_reach(surround, first.puzzle) }

  unfold first.keeps_surrounds(state)
}

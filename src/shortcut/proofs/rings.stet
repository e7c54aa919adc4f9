// Why an exhausted search has missed no surround.
//
// Take any surround as a target, and call a laid copy a stray if the target lacks it. An open cell
// with no stray among its culprits still lists the target's copy. So each dead end has a stray
// among its culprits, and the search never jumps back over the first one. It starts with no stray,
// so it can't end in a dead end.
part of shortcut_rings

spec data Target { surround: TableSurround, strays: Culprits }

// Unless the viewed copy is a stray, the target has it.
spec fn Target.accounts_for<words>(self, table: Table<words>, view: View, own: Culprits) -> Bool {
  @surround.is_allowed_by(table) and (@strays & own != 0 or @surround.copies.has(view))
}

// The inner rings that are named in `needs` are no nearer than this one. The first ring doesn't
// depend on any copy.
spec fn Target.respects(self, needs: Need, ring: Int) -> Bool {
  needs & (1 << 16) == 0
    and (needs & (1 << 17) == 0 or ring <= 1)
    and (needs & (1 << 18) == 0 or ring <= 2 or needs & @strays != 0)
}

// The cell still lists the target's copy, unless a stray is among its culprits.
spec fn Target.is_open_at<words>(self, cell: [u64]) -> Bool {
  opaque
  cell.size == words + 1
    and @respects(cell[0], @surround.ring_at(cell_of(cell[0])))
    and (cell[0] & @strays != 0
      or (@surround.cells.has(cell_of(cell[0]))
        and any word in 0..words { cell[1 + word] & @surround.over(cell_of(cell[0]), word) != 0 }))
}

spec fn Target.is_open<words>(self, cells: [u64]) -> Bool {
  opaque

  decreases cells.size

  cells.size == 0
    or (cells.size > words
      and @is_open<words>(cells[..cells.size - words - 1])
      and @is_open_at<words>(cells[cells.size - words - 1..]))
}

proof fn each_is_open<words>(target: Target, cells: [u64], at: Int) {
  require target.is_open<words>(cells), 0 <= at < cells.size, at % (words + 1) == 0
  decreases cells.size
  claim at + words < cells.size and target.is_open_at<words>(cells[at..at + words + 1])

  open_size<words>(target, cells)
  if at < cells.size - words - 1 {
    each_is_open<words>(target, cells[..cells.size - words - 1], at)
  }
}

proof fn open_size<words>(target: Target, cells: [u64]) {
  require target.is_open<words>(cells)
  decreases cells.size
  claim cells.size % (words + 1) == 0

  if cells.size > 0 { open_size<words>(target, cells[..cells.size - words - 1]) }
}

proof fn both_are_open<words>(target: Target, first: [u64], second: [u64]) {
  require target.is_open<words>(first), target.is_open<words>(second)
  decreases second.size
  claim target.is_open<words>(first + second)

  if second.size > 0 {
    spec (rest, last) = (second[..second.size - words - 1], second[second.size - words - 1..])
    both_are_open<words>(target, first, rest)
  }
}

// Narrowing by a copy

// Whatever was open before the viewed copy narrowed the cells still is.
spec fn keeps_open<words>(
  table: Table<words>,
  view: View,
  own: Culprits,
  before: [u64],
  after: [u64],
) -> Bool {
  opaque
  every target: Target {
    if target.accounts_for(table, view, own) and target.is_open<words>(before) {
      target.is_open<words>(after)
    }
  }
}

// A stray is to blame for the dead end.
spec fn blames_stray<words>(
  table: Table<words>,
  view: View,
  own: Culprits,
  before: [u64],
  culprits: Culprits,
) -> Bool {
  opaque
  every target: Target {
    if target.accounts_for(table, view, own) and target.is_open<words>(before) {
      culprits & target.strays != 0
    }
  }
}

// The needs that the viewed copy meets put it in no nearer a ring than the target does.
spec fn bounds_ring<words>(table: Table<words>, view: View, before: [u64], met: Need) -> Bool {
  opaque
  every target: Target {
    if target.surround.is_allowed_by(table) and target.is_open<words>(before) {
      target.respects(met, target.surround.copies.get(view) else 0)
    }
  }
}

proof fn narrowing_starts<words>(
  table: Table<words>,
  view: View,
  own: Culprits,
  before: [u64],
  after: [u64],
) {
  require after.size == 0
  claim keeps_open(table, view, own, before, after), bounds_ring(table, view, before, 0)
}

proof fn copies_are_clear<words>(
  surround: TableSurround,
  table: Table<words>,
  view: View,
  cell: Square,
) {
  claim if surround.is_allowed_by(table)
      and surround.copies.has(view)
      and surround.cells.has(cell) {
    surround.is_clear(table, view, cell)
  }
}

proof fn narrowed_cell_is_open<words>(
  target: Target,
  table: Table<words>,
  view: View,
  own: Culprits,
  before: [u64],
  after: [u64],
) {
  require target.accounts_for(table, view, own), target.is_open_at<words>(before)
  require is_narrowed(table, view, own, before, after)
  claim target.is_open_at<words>(after)

  spec cell = cell_of(before[0])
  prove cell_of(after[0]) == cell
  culprits_leave_rings(before[0], own, target.strays)
  prove target.respects(after[0], target.surround.ring_at(cell))
  copies_are_clear(target.surround, table, view, cell)
  if after[0] & target.strays == 0 {
    prove before[0] & target.strays == 0
    prove if after[0] == before[0] | own { target.strays & own == 0 }
  }
}

// A cell that the copy doesn't cover loses the fits that it blocks, and then has it as a culprit.
spec fn is_narrowed<words>(
  table: Table<words>,
  view: View,
  own: Culprits,
  before: [u64],
  after: [u64],
) -> Bool {
  before.size == words + 1
    and after.size == words + 1
    and own & ~all_culprits == 0
    and not table.is_covered(view, cell_of(before[0]))
    and (every word in 0..words {
      after[1 + word] == before[1 + word] & ~table.blocked(view, cell_of(before[0]), word)
    })
    and (after[0] == before[0] | own
      or (after[0] == before[0] and every word in 0..words { after[1 + word] == before[1 + word] }))
}

proof fn narrowing_keeps<words>(
  table: Table<words>,
  view: View,
  own: Culprits,
  before: [u64],
  from: Int,
  done: [u64],
  cell: [u64],
) {
  require 0 <= from, from + words < before.size, from % (words + 1) == 0
  require keeps_open(table, view, own, before, done)
  require is_narrowed(table, view, own, before[from..from + words + 1], cell)
  claim keeps_open(table, view, own, before, done + cell)

  prove every target: Target {
    if target.accounts_for(table, view, own) and target.is_open<words>(before) {
      target.is_open<words>(done + cell)
    }
  } by {
    each_is_open<words>(target, before, from)
    narrowed_cell_is_open(target, table, view, own, before[from..from + words + 1], cell)
  }
}

proof fn narrowing_stops<words>(
  table: Table<words>,
  view: View,
  own: Culprits,
  before: [u64],
  from: Int,
) {
  require 0 <= from, from + words < before.size, from % (words + 1) == 0
  require not table.is_covered(view, cell_of(before[from]))
  require every word in 0..words {
    before[from + 1 + word] & ~table.blocked(view, cell_of(before[from]), word) == 0
  }

  claim blames_stray(table, view, own, before, before[from] | own)

  spec cell = cell_of(before[from])
  prove every target: Target {
    if target.accounts_for(table, view, own) and target.is_open<words>(before) {
      (before[from] | own) & target.strays != 0
    }
  } by {
    each_is_open<words>(target, before, from)
    copies_are_clear(target.surround, table, view, cell)
    prove before[from] & target.strays == 0 and target.strays & own == 0
  }
}

proof fn narrowing_meets<words>(
  table: Table<words>,
  view: View,
  before: [u64],
  from: Int,
  met: Need,
) {
  require 0 <= from, from + words < before.size, from % (words + 1) == 0
  require table.is_covered(view, cell_of(before[from])), bounds_ring(table, view, before, met)
  claim bounds_ring(table, view, before, met | before[from])

  unfold bounds_ring(table, view, before, met)
  prove every target: Target {
    if target.surround.is_allowed_by(table) and target.is_open<words>(before) {
      target.respects(met | before[from], target.surround.copies.get(view) else 0)
    }
  } by {
    each_is_open<words>(target, before, from)
    unfold target.is_open_at<words>(before[from..from + words + 1])
    copies_are_clear(target.surround, table, view, cell_of(before[from]))
    prove target.respects(met, target.surround.copies.get(view) else 0)
    prove target.respects(before[from], target.surround.copies.get(view) else 0)
  }
}

proof fn culprits_leave_rings(need: Need, own: Culprits, strays: Culprits) {
  require own & ~all_culprits == 0
  claim (need | own) & (1 << 16) == need & (1 << 16)
  claim (need | own) & (1 << 17) == need & (1 << 17)
  claim (need | own) & (1 << 18) == need & (1 << 18)
  claim if need & strays != 0 { (need | own) & strays != 0 }
}

proof fn word_is_narrowed(fitting: u64, blocked: u64, lost: u64) {
  claim if lost | (fitting & blocked) == 0 { lost == 0 and fitting & ~blocked == fitting }
  claim (fitting & ~blocked).count_ones() > 0 or fitting & ~blocked == 0
}

// The shape's own halo

spec fn has_small_halo<words>(table: Table<words>) -> Bool {
  every cell in table.halo { -128 <= cell.x < 128 and -128 <= cell.y < 128 }
}

// It's a cell of the first ring, with every fit that the shape leaves room for.
spec fn is_halo_cell<words>(table: Table<words>, cell: [u64]) -> Bool {
  opaque
  cell.size == words + 1
    and (cell[0] >> 16) & 7 == 2
    and if has_small_halo(table) {
      table.halo.has(cell_of(cell[0]))
        and every word in 0..words { cell[1 + word] == table.beside(cell_of(cell[0]), word) }
    }
}

spec fn is_halo<words>(table: Table<words>, cells: [u64]) -> Bool {
  opaque

  decreases cells.size

  cells.size == 0
    or (cells.size > words
      and is_halo(table, cells[..cells.size - words - 1])
      and is_halo_cell(table, cells[cells.size - words - 1..]))
}

proof fn halo_size<words>(table: Table<words>, cells: [u64]) {
  require is_halo(table, cells)
  decreases cells.size
  claim cells.size % (words + 1) == 0

  if cells.size > 0 { halo_size(table, cells[..cells.size - words - 1]) }
}

proof fn each_is_halo<words>(table: Table<words>, cells: [u64], at: Int) {
  require is_halo(table, cells), 0 <= at < cells.size, at % (words + 1) == 0
  decreases cells.size
  claim at + words < cells.size and is_halo_cell(table, cells[at..at + words + 1])

  if at < cells.size - words - 1 { each_is_halo(table, cells[..cells.size - words - 1], at) }
}

proof fn one_more_is_halo<words>(table: Table<words>, cells: [u64], cell: [u64]) {
  require is_halo(table, cells), is_halo_cell(table, cell), cell.size == words + 1
  claim is_halo(table, cells + cell)
}

proof fn both_are_halo<words>(table: Table<words>, first: [u64], second: [u64]) {
  require is_halo(table, first), is_halo(table, second)
  decreases second.size
  claim is_halo(table, first + second)

  if second.size > 0 {
    spec (rest, last) = (second[..second.size - words - 1], second[second.size - words - 1..])
    both_are_halo(table, first, rest)
  }
}

proof fn halo_cell_moves<words>(table: Table<words>, cell: [u64], moved: [u64]) {
  require is_halo_cell(table, cell), cell.size == words + 1, moved.size == words + 1
  require moved[0] == cell[0] & ~all_culprits, every word in 1..=words { moved[word] == cell[word] }
  claim is_halo(table, moved)
}

proof fn halo_is_open<words>(target: Target, table: Table<words>, cells: [u64]) {
  require target.surround.is_allowed_by(table), is_halo(table, cells)
  decreases cells.size
  claim target.is_open<words>(cells)

  if cells.size > 0 { halo_is_open(target, table, cells[..cells.size - words - 1]) }
}

proof fn cells_are_near<words>(surround: TableSurround, table: Table<words>) {
  require surround.is_allowed_by(table)
  claim surround.has_center(table)
  claim every cell: Square {
    if surround.cells.has(cell) { -128 <= cell.x < 128 and -128 <= cell.y < 128 }
  }
}

// One call of `cover`

// What the call starts with. With one ring, it never looks at the laid copies, so there are none.
spec data Scene<words> {
  table: Table<words>,
  depth: Depth,
  position: Size,
  laid: List<Laid>,
  open: List<u64>,
}

spec fn RingSearch.is_ready(
  self,
  table: Table<words>,
  position: Int,
  start: Int,
  end: Int,
) -> Bool {
  0 <= start <= end <= @open.size
    and @halo_end <= end
    and 0 <= position <= @laid.size
    and is_halo(table, @open[..@halo_end])
}

// The stack is as it was up to `end`, and so are the copies before this position.
spec fn RingSearch.keeps(self, earlier: RingSearch<words>, position: Int, end: Int) -> Bool {
  @depth == earlier.depth
    and @halo_end == earlier.halo_end
    and 0 <= end <= earlier.open.size <= @open.size
    and @open[..end] == earlier.open[..end]
    and 0 <= position <= earlier.laid.size <= @laid.size
    and @laid[..position] == earlier.laid[..position]
}

spec fn RingSearch.scene(
  self,
  table: Table<words>,
  position: Size,
  start: Int,
  end: Int,
  has_inner_rings: Bool,
) -> Scene<words> {
  require 0 <= start <= end <= @open.size, position <= @laid.size

  Scene {
    table,
    depth: @depth,
    position,
    laid: @laid[..if has_inner_rings { position } else { 0 }],
    open: @open[start..end],
  }
}

spec fn Target.is_in<words>(self, scene: Scene<words>) -> Bool {
  opaque
  @surround.is_allowed_by(scene.table)
    and @surround.depth == scene.depth
    and @is_open<words>(scene.open)
    and are_earlier(@strays, scene.position)
    and every i in 0..min(scene.position, scene.laid.size) {
      @accounts_for(scene.table, scene.laid[i].view, culprit(i))
    }
}

spec fn are_earlier(strays: Culprits, position: Size) -> Bool {
  strays & ~all_culprits == 0 and (position >= 31 or strays < culprit(position))
}

// The search didn't reach a dead end, or else no surround has all of the culprits.
spec fn Scene.may_end(self, ending: Ending) -> Bool {
  opaque
  ending == covered or ending == out_of_steps or every target: Target {
    if target.is_in(self) { ending & target.strays != 0 }
  }
}

// The fits of the chosen cell that haven't been tried.
spec data Untried { cell: List<u64>, words_left: u32, word: Int, left: u64 }

spec fn Untried.has<words>(self, surround: TableSurround) -> Bool {
  @cell.size == words + 1
    and (@left & surround.over(cell_of(@cell[0]), @word) != 0 or any word in 0..words {
      has_bit32(@words_left, word) and @cell[1 + word] & surround.over(cell_of(@cell[0]), word) != 0
    })
}

// The target's copy is still to be tried, unless a stray is among the culprits so far.
spec fn Scene.is_on_track(self, culprits: Culprits, untried: Untried) -> Bool {
  opaque
  every target: Target {
    if target.is_in(self) {
      culprits & target.strays != 0 or untried.has<words>(target.surround)
    }
  }
}

proof fn trying_starts<words>(scene: Scene<words>, at: Int, untried: Untried) {
  require 0 <= at, at + words < scene.open.size, at % (words + 1) == 0
  require untried.cell == scene.open[at..at + words + 1]
  require every word in 0..words {
    untried.cell[1 + word] == 0
      or has_bit32(untried.words_left, word)
      or (word == untried.word and untried.cell[1 + word] == untried.left)
  }

  claim scene.is_on_track(untried.cell[0], untried)

  prove every target: Target {
    if target.is_in(scene) {
      untried.cell[0] & target.strays != 0 or untried.has<words>(target.surround)
    }
  } by {
    each_is_open<words>(target, scene.open, at)
    unfold target.is_open_at<words>(untried.cell)
  }
}

proof fn trying_moves_on<words>(
  scene: Scene<words>,
  culprits: Culprits,
  before: Untried,
  after: Untried,
) {
  require scene.is_on_track(culprits, before),
    after.cell == before.cell,
    before.cell.size == words + 1
  require before.left == 0, 0 <= after.word < words, after.left == after.cell[1 + after.word]
  require before.words_left > 0,
    after.word == before.words_left.trailing_zeros(),
    after.words_left == before.words_left & (before.words_left - 1)
  claim scene.is_on_track(culprits, after)
}

proof fn trying_ends<words>(scene: Scene<words>, culprits: Culprits, untried: Untried) {
  spec ending = culprits & all_culprits & (~culprit(scene.position) | last_culprit)

  require scene.is_on_track(culprits, untried), untried.left == 0, untried.words_left == 0

  claim scene.may_end(ending)

  unfold scene.is_on_track(culprits, untried)
  prove every target: Target {
    if target.is_in(scene) { ending & target.strays != 0 }
  }
}

// One copy that's tried

spec data Attempt<words> { scene: Scene<words>, next: Copy, view: View }

spec fn Attempt.is_of(self, table: Table<words>, next: Copy, view: View) -> Bool {
  identical(@scene.table, table) and @next == next and @view == view
}

spec fn Target.has<words>(self, attempt: Attempt<words>) -> Bool {
  @surround.has(attempt.scene.table, attempt.next, attempt.view)
}

spec fn Target.with_laid<words>(self, attempt: Attempt<words>) -> Target {
  Target {
    surround: @surround,
    strays: if @has(attempt) { @strays } else { @strays | culprit(attempt.scene.position) },
  }
}

// The cells are open once the copy is laid.
spec fn Attempt.leaves_open(self, cells: [u64]) -> Bool {
  opaque
  every target: Target {
    if target.is_in(@scene) { target.with_laid(self).is_open<words>(cells) }
  }
}

// No surround has both the copy and all of the culprits.
spec fn Attempt.fails_by(self, culprits: Culprits) -> Bool {
  opaque
  every target: Target {
    if target.is_in(@scene) and target.has(self) { culprits & target.strays != 0 }
  }
}

// Any surround that has the culprits covers the copy's halo by that ring.
spec fn Attempt.needs_halo(self, ring: Int, culprits: Culprits) -> Bool {
  opaque
  every target: Target {
    if target.is_in(@scene) {
      2 <= ring <= 3
        and (culprits & target.with_laid(self).strays != 0
          or (target.surround.closes_around(@scene.table, @next, @view)
            and target.surround.ring_of(@view) < ring))
    }
  }
}

proof fn bit_is_a_copy<words>(
  surround: TableSurround,
  table: Table<words>,
  cell: Square,
  word: Int,
  bit: Int,
) {
  require surround.is_allowed_by(table), 0 <= word < words, 0 <= bit < 64
  claim if has_bit(surround.over(cell, word), bit) { surround.has_copy(table, cell, word, bit) }
}

proof fn lowest_bit_goes(left: u64, over: u64) {
  require left > 0
  claim left.trailing_zeros() < 64
  claim left & over == 0 or has_bit(over, left.trailing_zeros()) or left & (left - 1) & over != 0
}

proof fn attempt_fails<words>(
  attempt: Attempt<words>,
  culprits: Culprits,
  untried: Untried,
  more: Culprits,
) {
  spec (scene, table) = (attempt.scene, attempt.scene.table)

  require untried.left > 0, 0 <= untried.word < words, untried.cell.size == words + 1
  require scene.is_on_track(culprits, untried), attempt.fails_by(more)
  require table.copy_at(
    cell_of(untried.cell[0]),
    untried.word,
    untried.left.trailing_zeros(),
  ) returns _
  require table.copy_at(cell_of(untried.cell[0]), untried.word, untried.left.trailing_zeros())
    == attempt.next
  require table.view(attempt.next) returns _, table.view(attempt.next) == attempt.view

  claim scene.is_on_track(culprits | more, Untried {
    ..untried,
    left: untried.left & (untried.left - 1),
  })

  spec later = Untried { ..untried, left: untried.left & (untried.left - 1) }
  spec cell = cell_of(untried.cell[0])
  unfold attempt.fails_by(more)
  prove every target: Target {
    if target.is_in(scene) {
      (culprits | more) & target.strays != 0 or later.has<words>(target.surround)
    }
  } by {
    lowest_bit_goes(untried.left, target.surround.over(cell, untried.word))
    bit_is_a_copy(target.surround, table, cell, untried.word, untried.left.trailing_zeros())
  }
}

proof fn attempt_narrows<words>(attempt: Attempt<words>, cells: [u64], dead_end: Need) {
  spec (scene, table) = (attempt.scene, attempt.scene.table)

  require keeps_open(table, attempt.view, culprit(scene.position), scene.open, cells)

  claim attempt.leaves_open(cells)
  claim if blames_stray(table, attempt.view, 0, scene.open, dead_end) { attempt.fails_by(dead_end) }

  prove every target: Target {
    if target.is_in(scene) { target.with_laid(attempt).is_open<words>(cells) }
  } by {
    more_strays_leave_open<words>(target, target.with_laid(attempt), scene.open)
  }
}

proof fn more_strays_leave_open<words>(target: Target, later: Target, cells: [u64]) {
  require identical(later.surround, target.surround),
    target.strays & ~later.strays == 0,
    target.is_open<words>(cells)
  decreases cells.size
  claim later.is_open<words>(cells)

  if cells.size > 0 {
    more_strays_leave_open<words>(target, later, cells[..cells.size - words - 1])
  }
}

proof fn attempt_joins_ring<words>(
  attempt: Attempt<words>,
  met: Need,
  ring: Int,
  culprits: Culprits,
) {
  spec scene = attempt.scene

  require bounds_ring(scene.table, attempt.view, scene.open, met)
  require ring == (met >> 16).trailing_zeros(), ring < scene.depth
  require culprits == culprit(scene.position) | if ring == 1 { 0 } else { met & all_culprits }

  claim attempt.needs_halo(ring + 1, culprits), culprits & ~all_culprits == 0

  prove every target: Target {
    if target.is_in(scene) {
      1 <= ring
        and (culprits & target.with_laid(attempt).strays != 0
          or (target.has(attempt)
            and target.surround.ring_of(attempt.view) <= ring < target.surround.depth))
    }
  } by {
    prove target.respects(met, target.surround.copies.get(attempt.view) else 0)
    prove if ring == 2 and met & target.strays != 0 { culprits & target.strays != 0 }
    prove culprits & (target.strays | culprit(scene.position)) != 0
  }
}

proof fn need_keeps_its_parts(cell: Square, slot: u8, ring: u8, culprits: Culprits) {
  spec need = need_of(cell, slot, ring) | culprits

  require ring <= 3, culprits & ~all_culprits == 0

  claim if -128 <= cell.x < 128 and -128 <= cell.y < 128 { cell_of(need) == cell }
  claim (need >> 16) & 0xff == 1 << ring
}

proof fn attempt_places<words>(
  attempt: Attempt<words>,
  ring: u8,
  culprits: Culprits,
  near: [u64],
  cell: Square,
  done: [u64],
  placed: [u64],
) {
  spec (table, view) = (attempt.scene.table, attempt.view)

  require attempt.needs_halo(ring, culprits),
    ring <= 3,
    culprits & ~all_culprits == 0,
    attempt.leaves_open(done)
  require near.size == words + 1, placed.size == words + 1, is_halo_cell(table, near)
  require table.placed(attempt.next, cell_of(near[0])) returns _,
    table.placed(attempt.next, cell_of(near[0])) == cell
  require placed[0] == need_of(cell, outer_slot(cell), ring) | culprits
  require every word in 0..words {
    0 <= table.source(view, word) < words
      and placed[1 + word] == view.turned(word, near[1 + table.source(view, word)])
  }

  claim attempt.leaves_open(done + placed)

  unfold attempt.needs_halo(ring, culprits)
  unfold is_halo_cell(table, near)
  need_keeps_its_parts(cell, outer_slot(cell), ring, culprits)
  prove every target: Target {
    if target.is_in(attempt.scene) { target.with_laid(attempt).is_open<words>(done + placed) }
  } by {
    spec later = target.with_laid(attempt)
    prove ring >= 2
    prove placed[0] & (1 << 16) == 0
      and placed[0] & (1 << 17) == 0
      and (ring == 2 or placed[0] & (1 << 18) == 0)
    if placed[0] & later.strays == 0 {
      prove culprits & later.strays == 0
      cells_are_near(target.surround, table)
      prove every beside in table.halo { target.surround.cells.has(beside) }
      prove has_small_halo(table)
      unfold target.surround.closes_around(table, attempt.next, view)
      prove any word in 0..words { placed[1 + word] & target.surround.over(cell, word) != 0 }
    }
  }
}

proof fn attempt_narrows_halo<words>(
  attempt: Attempt<words>,
  i: Size,
  before: [u64],
  after: [u64],
  dead_end: Need,
) {
  spec scene = attempt.scene

  require i < scene.position, i < scene.laid.size, attempt.leaves_open(before)
  require keeps_open(scene.table, scene.laid[i].view, culprit(i), before, after)

  claim attempt.leaves_open(after)
  claim if blames_stray(scene.table, scene.laid[i].view, culprit(i), before, dead_end) {
    attempt.fails_by(dead_end)
  }
}

proof fn attempt_leaves_both<words>(attempt: Attempt<words>, first: [u64], second: [u64]) {
  require attempt.leaves_open(first), attempt.leaves_open(second)
  claim attempt.leaves_open(first + second)

  prove every target: Target {
    if target.is_in(attempt.scene) { target.with_laid(attempt).is_open<words>(first + second) }
  } by {
    both_are_open<words>(target.with_laid(attempt), first, second)
  }
}

// This is why the search may jump back over a copy that had no part in a dead end.
proof fn attempt_ends<words>(attempt: Attempt<words>, next: Scene<words>, ending: Ending) {
  spec scene = attempt.scene

  require identical(next.table, scene.table),
    next.depth == scene.depth,
    next.position == scene.position + 1
  require next.laid.size == 0
    or (next.laid.size == next.position
      and next.laid[..scene.position] == scene.laid
      and next.laid[scene.position].view == attempt.view)
  require attempt.leaves_open(next.open), next.may_end(ending)

  claim if ending & culprit(scene.position) == 0 {
    scene.may_end(ending)
  } else {
    attempt.fails_by(ending)
  }

  prove every target: Target {
    if target.is_in(scene) { target.with_laid(attempt).is_in(next) }
  } by {
    prove are_earlier(target.with_laid(attempt).strays, next.position)
  }

  if ending != covered and ending != out_of_steps {
    prove every strays: u64 {
      ending & (strays | culprit(scene.position)) == 0
        or ending & strays != 0
        or ending & culprit(scene.position) != 0
    }
  }
}

// The whole search

spec fn is_center<words>(table: Table<words>, view: View) -> Bool {
  table.center_copy() returns _
    and table.view(table.center_copy()) returns _
    and table.view(table.center_copy()) == view
}

proof fn dead_end_is_final<words>(scene: Scene<words>, ending: Ending) {
  spec table = scene.table

  require scene.position == 1, is_halo(table, scene.open)
  require scene.laid.size == 0 or is_center(table, scene.laid[0].view)
  require scene.may_end(ending)

  claim ending == covered or ending == out_of_steps or has_no_surround(table, scene.depth)

  prove every surround: TableSurround {
    if surround.is_allowed_by(table) and surround.depth == scene.depth {
      Target { surround, strays: 0 }.is_in(scene)
    }
  } by {
    halo_is_open(Target { surround, strays: 0 }, table, scene.open)
  }
}

proof fn bare_cell_is_final<words>(table: Table<words>, depth: Int) {
  require any cell in table.halo {
    every word in 0..words { table.beside(cell, word) == 0 }
  }

  claim has_no_surround(table, depth)
}

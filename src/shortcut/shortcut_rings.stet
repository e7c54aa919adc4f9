// The shortcut for rings around a small shape. Like general_rings.stet, it covers the hardest open
// cell first, and needs the cells around a copy as soon as that joins an inner ring. After a dead
// end, it goes straight back to the last copy that had a part in it.
//
// A copy's ring is fixed when it's laid, although a later copy can be a shortcut to the center.
// That takes three rings to happen, and only asks less of the search. So an exhausted search is
// final at any depth, but a surround is only sure to be real up to two rings.
part proofs/rings

import ../budget { Budget, Stop }
import ../evidence/surround { Member }
import ../shapes/bitmap { Bitmap }
import ../shapes/geometry { Mirrors }
import ./fits { Copy, Fits, Square, Table, View, covers, touches }
import ./table_surround { TableSurround, has_no_surround }

pub type Depth = Int where 1 <= it <= 3

// Which cells around the copies of the inner rings have to be covered. The hard ones stop nearly
// every search that all of them would, in half the time, but they don't make a surround.
pub type Halos = hard_cells | whole

// A cell that has to be covered is stored as its need and then the words of its fits. It isn't a
// record, since the compiler would move its array in and out of vector registers.
//
// From the lowest byte, a need is the cell's x, its slot in `eases`, a bit for the last ring that
// may cover it, its y, and then its culprits. Three rings of a bitmap stay within the range of a
// byte.
type Need = u64

// A bit for each copy that made a cell needed, or took some of its fits. The last bit stands for
// all the later copies.
type Culprits = u64

const all_culprits: Culprits = 0xffff_ffff << 32
const last_culprit: Culprits = 1 << 63

inline fn culprit(position: Size) -> Culprits { u64(1) << (32 + min(position, 31)) }

inline fn need_of(cell: Square, slot: u8, ring: u8) -> Need {
  u64(u8.wrap(cell.x))
    | (u64(slot) << 8)
    | (u64(u8(1) << ring) << 16)
    | (u64(u8.wrap(cell.y)) << 24)
}

inline fn cell_of(need: Need) -> Square { Square { x: i8.wrap(need), y: i8.wrap(need >> 24) } }
inline fn slot_of(need: Need) -> u8 { u8.wrap(need >> 8) }
inline fn innermost_ring(needs: Need) -> u8 { u8((needs >> 16).trailing_zeros()) }

// A cell's count of fits is multiplied by its ease, which shrinks with each dead end that it
// causes. The first half of the slots are for the shape's own halo. Other cells share the rest, and
// start out easier. All this only steers the search.
type Ease = Int where 0 <= it <= 3 << 43
type Eases = [Ease; 256]

inline fn outer_slot(cell: Square) -> u8 { 128 | u8.wrap(Int(cell.x) + 11 * Int(cell.y)) }

inline fn blame(edit eases: Eases, need: Need) {
  ease = eases[slot_of(need)] >> position_bits
  eases[slot_of(need)] = (ease - ((ease * ease) >> 28)) << position_bits
}

// How hard a cell is, and then its position in the stack, so that the least is the one to cover.
type Choice = u64
const position_bits = 20

// The next list can more than double the stack, and its positions still have to fit.
const max_end = 1 << (position_bits - 2)
const no_choice: Choice = 1 << 62

inline fn choice_of(fit_count: Int, eases: Eases, need: Need, position: Int) -> Choice {
  u64.wrap(fit_count * eases[slot_of(need)] + position)
}

pub type RingSearch<words> {
  depth: Depth = 1,
  halo_end: Size = 0,  // the end of the halo's cells that are needed around each inner copy
  // A stack of lists of open cells, with one more for each copy that's laid. The first is the
  // shape's halo, with the hard cells at its start.
  open: List<u64> = [],
  laid: List<Laid> = [],  // only the first `laid_count` mean anything once a search has ended
  laid_count: Size = 0,
  eases: Eases = [0; 256],
  budget: Budget = Budget { steps_left: 0 },
}

data Laid { copy_of: Copy, view: View, ring: u8 }

pub fn RingSearch.new() -> RingSearch<words> { RingSearch {} }

// Says whether there are that many rings.
pub inline fn RingSearch.surrounds(
  edit self,
  edit table: Table<words>,
  depth: Depth,
  halos: Halos,
  edit budget: Budget,
) -> Bool {
  // It only says no once it has tried everything, and never because it stopped early.
  claim if succeeds and not result { has_no_surround(table, depth) }
  claim table.extends(old table)

  hardest = @begin(edit table, depth, halos) else return false
  @budget = budget
  spec scene = @scene(table, 1, 0, table.halo.size * (words + 1), depth > 1)
  ending = @cover_from(table, 1, 0, table.halo.size * (words + 1), hardest, depth > 1)
  proof dead_end_is_final(scene, ending)
  if ending == out_of_steps { fail Stop.out_of_effort }
  budget = @budget
  ending == covered
}

// A search for that many rings has tried everything, on a table of any size that was loaded with
// this shape and these mirrors, and has no bans.
pub spec fn was_exhausted(small: Bitmap, mirrors: Mirrors, depth: Int) -> Bool {
  was_exhausted_on<1>(small, mirrors, depth)
    or was_exhausted_on<2>(small, mirrors, depth)
    or was_exhausted_on<3>(small, mirrors, depth)
    or was_exhausted_on<4>(small, mirrors, depth)
    or was_exhausted_on<6>(small, mirrors, depth)
    or was_exhausted_on<8>(small, mirrors, depth)
}

spec fn was_exhausted_on<words>(small: Bitmap, mirrors: Mirrors, depth: Int) -> Bool {
  any RingSearch<words>.surrounds(_, table, searched, _, _) returned false {
    table.is_for(small, mirrors) and searched == depth
  }
}

// Returns the copies of the last surround that was found.
pub inline fn RingSearch.members(self, table: Table<words>) -> List<Member> {
  @laid[..@laid_count].map(laid => Member { move: table.move_of(laid.copy_of), ring: laid.ring })
}

// Bans the neighbors that are in no surround of that depth, as far as a short search for each can
// tell. Each ban holds around every copy, so it shortens the later searches. Returns their number.
// A short search has the steps for so many passes over the halo.
pub simd fn RingSearch.ban_neighbors(
  edit self,
  edit table: Table<words>,
  depth: Depth,
  passes_each: Size,
  edit budget: Budget,
) -> Size {
  steps_each = passes_each * table.halo.size * (words + 1)
  var ban_count = 0, tried = Set<(Int, Square)>()
  for cell in copy table.halo {
    for word in 0..words {
      for bit in 0..64 {
        fitting = table.all[word] & ~table.entries[table.upright_entry_start(cell) + word]
        if (fitting >> bit) & 1 == 0 { continue }
        neighbor = table.copy_at(cell, word, bit)
        place = (neighbor.facing, table.placed(neighbor, Square(0, 0)))
        if tried.has(place) { continue }
        tried.add(place)
        _ = @begin(edit table, depth, :hard_cells) else return ban_count

        // The search starts from a second entry for the cell, which only this neighbor fits.
        first = table.halo.size * (words + 1)
        @open[first..first + words + 1].fill(0)
        @open[first] = need_of(cell, 255, 1)
        @open[first + 1 + word] = u64(1) << bit
        @budget = Budget { steps_left: steps_each }
        ending = @cover_many(table, 1, 0, first + words + 1, u64(first))
        budget.spend(steps_each - @budget.steps_left)
        if ending & (covered | out_of_steps) == 0 {
          table.ban(neighbor)
          ban_count += 1
        }
      }
    }
  }

  ban_count
}

// Lays the shape itself, and returns the hardest cell around it, unless nothing fits that.
inline fn RingSearch.begin(
  edit self,
  edit table: Table<words>,
  depth: Depth,
  halos: Halos,
) -> Choice? {
  claim table.extends(old table)
  claim if result is none { has_no_surround(table, depth) }
  claim if result is not none {
    @depth == depth
      and @is_ready(table, 1, 0, table.halo.size * (words + 1))
      and is_halo(table, @open[..table.halo.size * (words + 1)])
      and is_center(table, @laid[0].view)
  }

  table.widen((2 * depth - 1) * table.longer_side() + 1)
  size = table.halo.size
  end = size * (words + 1)
  @make_room(2 * end, 1)
  var total = 0, fewest = 64 * words
  for i, cell in table.halo {
    // The halo's cells are listed above the stack first, and then sorted into it.
    invariant @open.size >= 2 * end and is_halo(table, @open[end..end + i * (words + 1)])
    invariant fewest > 0 or any near in table.halo {
      every word in 0..words { table.beside(near, word) == 0 }
    }

    spec done = @open[end..end + i * (words + 1)]
    entry = table.entries[table.upright_entry_start(cell)..][..words]
    edit open = @open[end + i * (words + 1)..][..words + 1]
    var fit_count = 0
    for word in 0..words {
      invariant fit_count >= 0
      invariant every k in 0..word {
        open[1 + k] == table.beside(cell, k) and (fit_count > 0 or table.beside(cell, k) == 0)
      }

      proof word_is_narrowed(table.all[word], entry[word], 0)
      open[1 + word] = table.all[word] & ~entry[word]
      fit_count += (table.all[word] & ~entry[word]).count_ones()
    }

    open[0] = need_of(cell, u8(i % 128), 1) | (u64(fit_count) << 32)
    proof {
      spec listed = @open[end + i * (words + 1)..end + (i + 1) * (words + 1)]
      need_keeps_its_parts(cell, u8(i % 128), 1, u64(fit_count << 32))
      prove is_halo_cell(table, listed)
      one_more_is_halo(table, done, listed)
    }

    total += fit_count
    fewest = min(fewest, fit_count)
  }

  proof if fewest == 0 { bare_cell_is_final(table, depth) }
  if fewest == 0 { return none }

  // The hard cells have well under the average number of fits.
  limit = 3 * total / (4 * size)
  var hard_end = 0, easy_start = end, hardest = no_choice
  spec listed = @open[end..2 * end]
  for i in 0..size {
    invariant @open.size >= 2 * end and @open[end..2 * end] == listed
    invariant 0 <= hard_end
      and easy_start <= end
      and easy_start - hard_end == (size - i) * (words + 1)

    spec (hard, easy) = (@open[..hard_end], @open[easy_start..end])
    from = end + i * (words + 1)
    need = @open[from]
    is_hard = Int(Int(need >> 32) <= limit)
    easy_start -= (1 - is_hard) * (words + 1)
    to = easy_start + (hard_end - easy_start) * is_hard
    hard_end += is_hard * (words + 1)
    @open[to] = need & ~all_culprits
    for word in 1..words + 1 { @open[to + word] = @open[from + word] }

    proof {
      spec moved = @open[to..to + words + 1]
      each_is_halo(table, listed, i * (words + 1))
      halo_cell_moves(table, listed[i * (words + 1)..i * (words + 1) + words + 1], moved)
      both_are_halo(table, moved, easy)
    }

    hardest = min(hardest, (need & all_culprits) + u64(to))
  }

  proof both_are_halo(table, @open[..hard_end], @open[easy_start..end])
  (@depth, @halo_end) = (depth, if halos == :whole { end } else { hard_end })
  for slot in 0..min(size, 128) { @eases[slot] = 2 << 43 }
  if depth > 1 {
    for slot in 128..256 { @eases[slot] = 3 << 43 }
  }

  own = table.center_copy()
  @laid[0] = Laid { copy_of: own, view: table.view(own), ring: 0 }
  hardest
}

inline fn RingSearch.make_room(edit self, open_size: Int, laid_size: Int) {
  if open_size > @open.size or laid_size > @laid.size { @grow(2 * open_size, 2 * laid_size) }
}

fn RingSearch.grow(edit self, open_size: Int, laid_size: Int) {
  @open.grow_to(open_size, 0)
  @laid.grow_to(laid_size, Laid {
    copy_of: Copy { facing: 0, square: 0, cell: Square(0, 0) },
    view: fits.no_view,
    ring: 0,
  })
}

// A search ends with the culprits of its dead end, or in one of these ways. Neither has a culprit,
// so they pass straight up through the copies. A full stack counts as running out of steps, which
// keeps to one bit here, and is never reported.
type Ending = u64
const covered: Ending = 1
const out_of_steps: Ending = 2

// With one ring there are no halos to add, so that case has machine code of its own.
inline fn RingSearch.cover_from(
  edit self,
  table: Table<words>,
  position: Size,
  start: Size,
  end: Size,
  hardest: Choice,
  has_inner_rings: Bool,
) -> Ending {
  proved require @is_ready(table, position, start, end)
  claim @keeps(old self, position, end)
  claim (old self).scene(table, position, start, end, has_inner_rings).may_end(result)

  if has_inner_rings { return @cover_many(table, position, start, end, hardest) }
  @cover_one(table, position, start, end, hardest)
}

simd fn RingSearch.cover_one(
  edit self,
  table: Table<words>,
  position: Size,
  start: Size,
  end: Size,
  hardest: Choice,
) -> Ending {
  proved require @is_ready(table, position, start, end)
  claim @keeps(old self, position, end)
  claim (old self).scene(table, position, start, end, false).may_end(result)

  @cover(table, position, start, end, hardest, false)
}

simd fn RingSearch.cover_many(
  edit self,
  table: Table<words>,
  position: Size,
  start: Size,
  end: Size,
  hardest: Choice,
) -> Ending {
  proved require @is_ready(table, position, start, end)
  claim @keeps(old self, position, end)
  claim (old self).scene(table, position, start, end, true).may_end(result)

  @cover(table, position, start, end, hardest, true)
}

// Trying a copy takes this many steps, and one more for each word of the cells that it narrows.
const steps_per_copy = 16

// Tries each copy over the hardest of the open cells, as the one at this position in `laid`.
inline fn RingSearch.cover(
  edit self,
  table: Table<words>,
  position: Size,
  start: Size,
  end: Size,
  hardest: Choice,
  has_inner_rings: Bool,
) -> Ending {
  proved require @is_ready(table, position, start, end)
  claim @keeps(old self, position, end)
  claim (old self).scene(table, position, start, end, has_inner_rings).may_end(result)

  spec scene = @scene(table, position, start, end, has_inner_rings)
  if end > max_end { return out_of_steps }
  @make_room(2 * end - start + @halo_end, position + 1)
  chosen = Int(hardest % (1 << position_bits))
  if chosen < start or chosen + words >= end or (chosen - start) % (words + 1) != 0 {
    panic("the hardest cell is an open one")
  }

  prove @keeps(old self, position, end)
  spec cell = scene.open[chosen - start..chosen - start + words + 1]
  (need, own) = (@open[chosen], culprit(position))
  var culprits = need, words_left: u32 = 0, word = 0, left: u64 = 0
  if words == 1 {
    left = @open[chosen + 1]
  } else {
    for i in 0..words { words_left |= u32(@open[chosen + 1 + i] != 0) << i }
  }

  proof trying_starts(scene, chosen - start, Untried { cell, words_left, word, left })
  while left | words_left != 0 {
    invariant @keeps(old self, position, end) and 0 <= word < words and words_left < 1 << words
    invariant scene.is_on_track(culprits, Untried { cell, words_left, word, left })

    // Moving on to the next word with a branch would often be mispredicted.
    if words > 1 {
      spec spent = Untried { cell, words_left, word, left }
      is_spent = Int(left == 0)
      word += (words_left.trailing_zeros() - word) * is_spent
      words_left &= words_left - u32(is_spent)
      left |= @open[chosen + 1 + word] * u64(is_spent)
      proof if is_spent == 1 {
        prove word == spent.words_left.trailing_zeros() and word < words
        trying_moves_on(scene, culprits, spent, Untried { cell, words_left, word, left })
      } else {
        prove word == spent.word and words_left == spent.words_left and left == spent.left
      }
    }

    spec untried = Untried { cell, words_left, word, left }
    next = table.copy_at(cell_of(need), word, left.trailing_zeros())
    left &= left - 1
    view = table.view(next)
    spec attempt = Attempt { scene, next, view }
    @budget.spend(steps_per_copy + end - start) catch Stop(_) { return out_of_steps }
    prove @open[..end][start..] == scene.open
    rest = narrowed(table, view, own, @open[..end][start..], edit @open[end..], @eases)
    prove @keeps(old self, position, end)
    spec kept = @open[end..end + rest.size]
    proof attempt_narrows(attempt, kept, rest.dead_end)
    if rest.dead_end != 0 {
      proof attempt_fails(attempt, culprits, untried, rest.dead_end)
      blame(edit @eases, rest.dead_end)
      culprits |= rest.dead_end
      continue
    }

    var next_end = end + rest.size, next_hardest = rest.hardest + u64(end)
    ring = if has_inner_rings { innermost_ring(rest.met) } else { 1 }
    if has_inner_rings and ring < @depth {
      @budget.spend(position * @halo_end) catch Stop(_) { return out_of_steps }
      added = @add_halo(table, position, next, view, ring, rest.met, next_end, proof_only(attempt))
      prove @keeps(old self, position, end)
      if added.dead_end != 0 {
        proof attempt_fails(attempt, culprits, untried, added.dead_end)
        blame(edit @eases, added.dead_end)
        culprits |= added.dead_end
        continue
      }

      proof attempt_leaves_both(attempt, kept, @open[next_end..next_end + added.size])
      next_hardest = min(next_hardest, added.hardest + u64(next_end))
      next_end += added.size
    }

    if has_inner_rings { @laid[position].view = view }
    @laid[position].ring = ring
    if next_end == end { @laid_count = position + 1 }
    prove @keeps(old self, position, end) and attempt.leaves_open(@open[end..next_end])
    spec next_scene = @scene(table, position + 1, end, next_end, has_inner_rings)
    ending = if next_end == end {
      covered
    } else {
      @cover_from(table, position + 1, end, next_end, next_hardest, has_inner_rings)
    }

    prove @keeps(old self, position, end)
    proof attempt_ends(attempt, next_scene, ending)
    if ending & own == 0 {
      @laid[position].copy_of = next
      return ending
    }

    proof attempt_fails(attempt, culprits, untried, ending)
    culprits |= ending
  }

  proof trying_ends(scene, culprits, Untried { cell, words_left, word, left })
  blame(edit @eases, need)
  culprits & all_culprits & (~own | last_culprit)
}

// The cells that a copy leaves open, unless `dead_end` is the need of one that nothing fits. `met`
// is the needs of the cells that it covers.
data Rest { dead_end: Need = 0, size: Size = 0, hardest: Choice = no_choice, met: Need = 0 }

inline fn narrowed<words>(
  table: Table<words>,
  view: View,
  own: Culprits,
  before: [u64],
  edit after: [u64],
  eases: Eases,
) -> Rest {
  require after.size >= before.size
  proved require own & ~all_culprits == 0
  claim if result.dead_end != 0 { blames_stray(table, view, 0, before, result.dead_end) }

  claim result.size <= after.size and keeps_open(table, view, own, before, after[..result.size])
  claim bounds_ring(table, view, before, result.met)

  proof narrowing_starts(table, view, own, before, after[..0])
  var from: Size = 0, to: Size = 0, hardest = no_choice, met: Need = 0
  while from + words < before.size {
    invariant bounds_ring(table, view, before, met)

    spec done = after[..to]
    need = before[from]
    at = table.entry_start(view, cell_of(need))

    // It's all ones for a covered cell, which then has a negative count and so the last choice.
    is_covered = Int.wrap(table.marks(at)) >> 63
    prove is_covered == -Int(table.is_covered(view, cell_of(need)))
    var fit_count = is_covered, lost: u64 = 0
    for word in 0..words {
      invariant after[..to] == done and fit_count >= is_covered
      invariant every i in 0..word {
        after[to + 1 + i] == before[from + 1 + i] & ~table.blocked(view, cell_of(need), i)
          and (lost != 0 or after[to + 1 + i] == before[from + 1 + i])
          and (fit_count > is_covered or after[to + 1 + i] == 0)
      }

      (fitting, blocked) = (before[from + 1 + word], table.ruled_out(view, at, word))
      proof word_is_narrowed(fitting, blocked, lost)
      after[to + 1 + word] = fitting & ~blocked
      fit_count += (fitting & ~blocked).count_ones()
      lost |= fitting & blocked
    }

    if fit_count == 0 {
      if is_covered != 0 { panic("nothing fits a covered cell") }
      proof narrowing_stops(table, view, 0, before, from)
      return Rest { dead_end: need }
    }

    after[to] = need | if lost == 0 { 0 } else { own }
    proof if is_covered == 0 {
      narrowing_keeps(table, view, own, before, from, done, after[to..to + words + 1])
    } else {
      narrowing_meets(table, view, before, from, met)
    }

    hardest = min(hardest, choice_of(fit_count, eases, need, to))
    met |= u64.wrap(is_covered) & need
    to += (words + 1) & ~is_covered
    from += words + 1
  }

  Rest { size: to, hardest, met }
}

// Lists the cells around a copy that aren't covered or needed yet.
inline fn RingSearch.add_halo(
  edit self,
  table: Table<words>,
  position: Size,
  next: Copy,
  view: View,
  ring: u8,
  met: Need,
  start: Size,
  attempt: ProofOnly<Attempt<words>>,
) -> Rest {
  proved require attempt.is_of(table, next, view), @is_ready(table, position, start, start)
  proved require attempt.scene.position == position and attempt.scene.laid == @laid[..position]
  proved require bounds_ring(table, view, attempt.scene.open, met),
    ring == (met >> 16).trailing_zeros(),
    ring < attempt.scene.depth
  claim @keeps(old self, position, start)
  claim if result.dead_end != 0 {
    attempt.fails_by(result.dead_end)
  } else {
    start + result.size <= @open.size and attempt.leaves_open(@open[start..start + result.size])
  }

  // Beyond the first ring, it takes other copies to put this one in its ring.
  culprits = culprit(position) | if ring == 1 { 0 } else { met & all_culprits }
  proof attempt_joins_ring(attempt, met, ring, culprits)
  place_halo(
    table,
    next,
    view,
    ring + 1,
    culprits,
    @open[..start][..@halo_end],
    edit @open[start..],
    attempt,
  )

  var size = @halo_end
  is_whole = @halo_end == table.halo.size * (words + 1)
  for i, other in @laid[..position] {
    spec before = @open[start..start + size]
    is_needed = other.ring == 0 or (other.ring <= ring and is_whole)
    settled = if is_needed { covers | touches } else { covers }
    rest = narrow_in_place(table, other.view, culprit(i), settled, edit @open[start..start + size])
    proof attempt_narrows_halo(attempt, i, before, @open[start..start + rest.size], rest.dead_end)
    if rest.dead_end != 0 { return rest }
    size = rest.size
  }

  Rest { size, hardest: hardest_of<words>(@open[start..start + size], @eases) }
}

// Moves the shape's own open cells along with a copy.
inline fn place_halo<words>(
  table: Table<words>,
  next: Copy,
  view: View,
  ring: u8,
  culprits: Culprits,
  halo: [u64],
  edit placed: [u64],
  attempt: ProofOnly<Attempt<words>>,
) {
  require placed.size >= halo.size
  proved require attempt.is_of(table, next, view), attempt.needs_halo(ring, culprits)
  proved require ring <= 3, culprits & ~all_culprits == 0, is_halo(table, halo)
  claim attempt.leaves_open(placed[..halo.size])

  proof halo_size(table, halo)
  var at: Size = 0
  while at + words < halo.size {
    invariant at <= halo.size and at % (words + 1) == 0 and attempt.leaves_open(placed[..at])

    spec done = placed[..at]
    cell = table.placed(next, cell_of(halo[at]))
    placed[at] = need_of(cell, outer_slot(cell), ring) | culprits
    for word in 0..words {
      invariant placed[..at] == done
        and placed[at] == need_of(cell, outer_slot(cell), ring) | culprits
      invariant every i in 0..word {
        placed[at + 1 + i] == view.turned(i, halo[at + 1 + table.source(view, i)])
      }

      placed[at + 1 + word] = view.turned(word, halo[at + 1 + table.source(view, word)])
    }

    proof {
      each_is_halo(table, halo, at)
      attempt_places(
        attempt,
        ring,
        culprits,
        halo[at..at + words + 1],
        cell,
        done,
        placed[at..at + words + 1],
      )
    }

    at += words + 1
  }
}

// Drops the cells that have any of the `settled` marks.
inline fn narrow_in_place<words>(
  table: Table<words>,
  view: View,
  own: Culprits,
  settled: u64,
  edit cells: [u64],
) -> Rest {
  proved require own & ~all_culprits == 0, settled & covers != 0
  claim if result.dead_end != 0 { blames_stray(table, view, own, old cells, result.dead_end) }
  claim result.size <= cells.size and keeps_open(table, view, own, old cells, cells[..result.size])

  spec before = cells
  var from: Size = 0, to: Size = 0
  while from + words < cells.size {
    invariant to <= from <= cells.size and from % (words + 1) == 0
    invariant every i in from..cells.size { cells[i] == before[i] }

    spec done = cells[..to]
    need = cells[from]
    at = table.entry_start(view, cell_of(need))
    marks = table.marks(at) & settled
    var alive = marks, lost: u64 = 0
    for word in 0..words {
      invariant cells[..to] == done and (alive != 0 or marks == 0)
      invariant every i in 0..word {
        cells[to + 1 + i] == before[from + 1 + i] & ~table.blocked(view, cell_of(need), i)
          and (lost != 0 or cells[to + 1 + i] == before[from + 1 + i])
          and (alive != 0 or cells[to + 1 + i] == 0)
      }

      (fitting, blocked) = (cells[from + 1 + word], table.ruled_out(view, at, word))
      prove blocked == table.blocked(view, cell_of(need), word)
        and fitting == before[from + 1 + word]
      proof word_is_narrowed(fitting, blocked, lost)
      cells[to + 1 + word] = fitting & ~blocked
      alive |= fitting & ~blocked
      lost |= fitting & blocked
    }

    prove if marks == 0 { not table.is_covered(view, cell_of(need)) }
    if alive == 0 {
      proof narrowing_stops(table, view, own, before, from)
      return Rest { dead_end: need | own }
    }

    cells[to] = need | if lost == 0 { 0 } else { own }
    proof if marks == 0 {
      narrowing_keeps(table, view, own, before, from, done, cells[to..to + words + 1])
    }

    to += Int(marks == 0) * (words + 1)
    from += words + 1
  }

  Rest { size: to }
}

inline fn hardest_of<words>(cells: [u64], eases: Eases) -> Choice {
  var hardest = no_choice, at: Size = 0
  while at + words < cells.size {
    var fit_count = 0
    for word in 0..words { fit_count += cells[at + 1 + word].count_ones() }
    hardest = min(hardest, choice_of(fit_count, eases, cells[at], at))
    at += words + 1
  }

  hardest
}

// A quick search for rings around a small shape. Like the one in rings.stet, it covers the hardest
// open cell first, and needs the cells around a copy as soon as that joins an inner ring. After a
// dead end, it goes straight back to the last copy that had a part in it.
//
// A copy's ring is fixed when it's laid, although a later copy can be a shortcut to the center.
// That takes three rings to happen, and only asks less of the search. So an exhausted search is
// final at any depth, but a surround is only sure to be real up to two rings.
import ./budget { Budget, OutOfSteps }
import ./fits { Copy, Fits, Square, Table, View, covers, touches }
import ./surround { Member }

pub type Depth = Int where 1 <= it <= 3

// Which cells around the copies of the inner rings have to be covered. The hard ones stop nearly
// every search that all of them would, in half the time, but they don't make a surround.
pub type Halos = hard_cells | whole

// A cell that has to be covered is stored as its need and then the words of its fits. It isn't a
// record, since the compiler would move its array in and out of vector registers.
//
// From the lowest byte, a need is the cell's x, its slot in `eases`, a bit for the last ring that
// may cover it, its y, and then its culprits. Three rings of a bitmap stay within the range of a
// byte.
type Need = u64

// A bit for each copy that made a cell needed, or took some of its fits. The last bit stands for
// all the later copies.
type Culprits = u64

const all_culprits: Culprits = 0xffff_ffff << 32
const last_culprit: Culprits = 1 << 63

inline fn culprit(position: Size) -> Culprits { u64(1) << (32 + min(position, 31)) }

inline fn need_of(cell: Square, slot: u8, ring: u8) -> Need {
  u64(u8.wrap(cell.x))
    | (u64(slot) << 8)
    | (u64(u8(1) << ring) << 16)
    | (u64(u8.wrap(cell.y)) << 24)
}

inline fn cell_of(need: Need) -> Square { Square { x: i8.wrap(need), y: i8.wrap(need >> 24) } }
inline fn slot_of(need: Need) -> u8 { u8.wrap(need >> 8) }
inline fn innermost_ring(needs: Need) -> u8 { u8((needs >> 16).trailing_zeros()) }

// A cell's count of fits is multiplied by its ease, which shrinks with each dead end that it
// causes. The first half of the slots are for the shape's own halo. Other cells share the rest, and
// start out easier. All this only steers the search.
type Ease = Int where 0 <= it <= 3 << 43
type Eases = [Ease; 256]

inline fn outer_slot(cell: Square) -> u8 { 128 | u8.wrap(Int(cell.x) + 11 * Int(cell.y)) }

inline fn blame(edit eases: Eases, need: Need) {
  ease = eases[slot_of(need)] >> position_bits
  eases[slot_of(need)] = (ease - ((ease * ease) >> 28)) << position_bits
}

// How hard a cell is, and then its position in the stack, so that the least is the one to cover.
type Choice = u64
const position_bits = 20

// The next list can more than double the stack, and its positions still have to fit.
const max_end = 1 << (position_bits - 2)
const no_choice: Choice = 1 << 62

inline fn choice_of(fit_count: Int, eases: Eases, need: Need, position: Int) -> Choice {
  u64.wrap(fit_count * eases[slot_of(need)] + position)
}

pub type Corona<words> {
  depth: Int = 0,
  halo_end: Size = 0,  // the end of the halo's cells that are needed around each inner copy
  // A stack of lists of open cells, with one more for each copy that's laid. The first is the
  // shape's halo, with the hard cells at its start.
  open: List<u64> = [],
  laid: List<Laid> = [],  // only the first `laid_count` mean anything once a search has ended
  laid_count: Size = 0,
  eases: Eases = [0; 256],
  steps_left: Int = 0,
}

data Laid { copy_of: Copy, view: View, ring: u8 }

pub fn Corona.new() -> Corona<words> { Corona {} }

// Says whether there are that many rings. It spends a step on each cell that it tries to cover.
pub inline fn Corona.surrounds(
  edit self,
  edit table: Table<words>,
  depth: Depth,
  halos: Halos,
  edit budget: Budget,
) -> Bool {
  claim table.extends(old table)

  hardest = @begin(edit table, depth, halos) else return false
  @steps_left = budget.steps_left
  ending = @cover_from(table, 1, 0, table.halo.size * (words + 1), hardest, depth > 1)
  if ending == out_of_steps { fail OutOfSteps {} }
  budget.spend(budget.steps_left - @steps_left)
  ending == covered
}

// Returns the copies of the last surround that was found.
pub inline fn Corona.members(self, table: Table<words>) -> List<Member> {
  @laid[..@laid_count].map(laid => Member { move: table.move_of(laid.copy_of), ring: laid.ring })
}

// Bans the neighbors that are in no surround of that depth, as far as a short search for each can
// tell. Each ban holds around every copy, so it shortens the later searches. Returns their number.
pub simd fn Corona.ban_neighbors(
  edit self,
  edit table: Table<words>,
  depth: Depth,
  steps_each: Size,
) -> Size {
  var ban_count = 0, tried = Set<(Int, Square)>()
  for cell in copy table.halo {
    for word in 0..words {
      for bit in 0..64 {
        fitting = table.all[word] & ~table.entries[table.upright_entry_start(cell) + word]
        if (fitting >> bit) & 1 == 0 { continue }
        neighbor = table.copy_at(cell, word, bit)
        place = (neighbor.facing, table.placed(neighbor, Square(0, 0)))
        if tried.has(place) { continue }
        tried.add(place)
        _ = @begin(edit table, depth, :hard_cells) else return ban_count

        // The search starts from a second entry for the cell, which only this neighbor fits.
        first = table.halo.size * (words + 1)
        @open[first..first + words + 1].fill(0)
        @open[first] = need_of(cell, 255, 1)
        @open[first + 1 + word] = u64(1) << bit
        @steps_left = steps_each
        if @cover_many(table, 1, 0, first + words + 1, u64(first)) & (covered | out_of_steps) == 0 {
          table.ban(neighbor)
          ban_count += 1
        }
      }
    }
  }

  ban_count
}

// Lays the shape itself, and returns the hardest cell around it, unless nothing fits that.
inline fn Corona.begin(edit self, edit table: Table<words>, depth: Depth, halos: Halos) -> Choice? {
  claim table.extends(old table)

  table.widen((2 * depth - 1) * table.span() + 1)
  size = table.halo.size
  end = size * (words + 1)
  @make_room(2 * end, 1)
  var total = 0, fewest = 64 * words
  for i, cell in table.halo {
    entry = table.entries[table.upright_entry_start(cell)..][..words]
    edit open = @open[end + i * (words + 1)..][..words + 1]
    var fit_count = 0
    for word in 0..words {
      open[1 + word] = table.all[word] & ~entry[word]
      fit_count += (table.all[word] & ~entry[word]).count_ones()
    }

    open[0] = need_of(cell, u8(i % 128), 1) | (u64(fit_count) << 32)
    total += fit_count
    fewest = min(fewest, fit_count)
  }

  if fewest == 0 { return none }

  // The hard cells have well under the average number of fits.
  limit = 3 * total / (4 * size)
  var hard_end = 0, easy_start = end, hardest = no_choice
  for from in end..2 * end by words + 1 {
    need = @open[from]
    is_hard = Int(Int(need >> 32) <= limit)
    easy_start -= (1 - is_hard) * (words + 1)
    to = easy_start + (hard_end - easy_start) * is_hard
    hard_end += is_hard * (words + 1)
    @open[to] = need & ~all_culprits
    for word in 1..=words { @open[to + word] = @open[from + word] }
    hardest = min(hardest, (need & all_culprits) + u64(to))
  }

  (@depth, @halo_end) = (depth, if halos == :whole { end } else { hard_end })
  for slot in 0..min(size, 128) { @eases[slot] = 2 << 43 }
  if depth > 1 {
    for slot in 128..256 { @eases[slot] = 3 << 43 }
  }

  own = Copy { facing: 0, square: 0, cell: table.squares[0] }
  @laid[0] = Laid { copy_of: own, view: table.view(own), ring: 0 }
  hardest
}

inline fn Corona.make_room(edit self, open_size: Int, laid_size: Int) {
  if open_size > @open.size or laid_size > @laid.size { @grow(2 * open_size, 2 * laid_size) }
}

fn Corona.grow(edit self, open_size: Int, laid_size: Int) {
  @open.grow_to(open_size, 0)
  @laid.grow_to(laid_size, Laid {
    copy_of: Copy { facing: 0, square: 0, cell: Square(0, 0) },
    view: fits.no_view,
    ring: 0,
  })
}

// A search ends with the culprits of its dead end, or in one of these ways. Neither has a culprit,
// so they pass straight up through the copies.
type Ending = u64
const covered: Ending = 1
const out_of_steps: Ending = 2

// With one ring there are no halos to add, so that case has machine code of its own.
inline fn Corona.cover_from(
  edit self,
  table: Table<words>,
  position: Size,
  start: Size,
  end: Size,
  hardest: Choice,
  has_inner_rings: Bool,
) -> Ending {
  if has_inner_rings { return @cover_many(table, position, start, end, hardest) }
  @cover_one(table, position, start, end, hardest)
}

simd fn Corona.cover_one(
  edit self,
  table: Table<words>,
  position: Size,
  start: Size,
  end: Size,
  hardest: Choice,
) -> Ending {
  @cover(table, position, start, end, hardest, false)
}

simd fn Corona.cover_many(
  edit self,
  table: Table<words>,
  position: Size,
  start: Size,
  end: Size,
  hardest: Choice,
) -> Ending {
  @cover(table, position, start, end, hardest, true)
}

// Tries each copy over the hardest of the open cells, as the one at this position in `laid`.
inline fn Corona.cover(
  edit self,
  table: Table<words>,
  position: Size,
  start: Size,
  end: Size,
  hardest: Choice,
  has_inner_rings: Bool,
) -> Ending {
  @steps_left -= 1
  if @steps_left < 0 or end > max_end { return out_of_steps }
  @make_room(2 * end - start + @halo_end, position + 1)
  chosen = Int(hardest % (1 << position_bits))
  (need, own) = (@open[chosen], culprit(position))
  var culprits = need, words_left: u32 = 0, word = 0, left: u64 = 0
  if words == 1 {
    left = @open[chosen + 1]
  } else {
    for i in 0..words { words_left |= u32(@open[chosen + 1 + i] != 0) << i }
  }

  while left | words_left != 0 {
    // Moving on to the next word with a branch would often be mispredicted.
    if words > 1 {
      is_spent = Int(left == 0)
      word += (words_left.trailing_zeros() - word) * is_spent
      words_left &= words_left - u32(is_spent)
      left |= @open[chosen + 1 + word] * u64(is_spent)
    }

    next = table.copy_at(cell_of(need), word, left.trailing_zeros())
    left &= left - 1
    view = table.view(next)
    rest = narrowed(table, view, own, @open[..end][start..], edit @open[end..], @eases)
    if rest.dead_end != 0 {
      blame(edit @eases, rest.dead_end)
      culprits |= rest.dead_end
      continue
    }

    var next_end = end + rest.size, next_hardest = rest.hardest + u64(end)
    ring = if has_inner_rings { innermost_ring(rest.met) } else { 1 }
    if has_inner_rings and ring < @depth {
      added = @add_halo(table, position, next, view, ring, rest.met, next_end)
      if added.dead_end != 0 {
        blame(edit @eases, added.dead_end)
        culprits |= added.dead_end
        continue
      }

      next_hardest = min(next_hardest, added.hardest + u64(next_end))
      next_end += added.size
    }

    if has_inner_rings { @laid[position].view = view }
    @laid[position].ring = ring
    if next_end == end { @laid_count = position + 1 }
    ending = if next_end == end {
      covered
    } else {
      @cover_from(table, position + 1, end, next_end, next_hardest, has_inner_rings)
    }

    if ending & own == 0 {
      @laid[position].copy_of = next
      return ending
    }

    culprits |= ending
  }

  blame(edit @eases, need)
  culprits & all_culprits & (~own | last_culprit)
}

// The cells that a copy leaves open, unless `dead_end` is the need of one that nothing fits. `met`
// is the needs of the cells that it covers.
data Rest { dead_end: Need = 0, size: Size = 0, hardest: Choice = no_choice, met: Need = 0 }

inline fn narrowed<words>(
  table: Table<words>,
  view: View,
  own: Culprits,
  before: [u64],
  edit after: [u64],
  eases: Eases,
) -> Rest {
  require after.size >= before.size

  var from: Size = 0, to: Size = 0, hardest = no_choice, met: Need = 0
  while from + words < before.size {
    need = before[from]
    at = table.entry_start(view, cell_of(need))

    // It's all ones for a covered cell, which then has a negative count and so the last choice.
    is_covered = Int.wrap(table.marks(at)) >> 63
    var fit_count = is_covered, lost: u64 = 0
    for word in 0..words {
      (fitting, blocked) = (before[from + 1 + word], table.ruled_out(view, at, word))
      after[to + 1 + word] = fitting & ~blocked
      fit_count += (fitting & ~blocked).count_ones()
      lost |= fitting & blocked
    }

    if fit_count == 0 { return Rest { dead_end: need } }
    after[to] = need | if lost == 0 { 0 } else { own }
    hardest = min(hardest, choice_of(fit_count, eases, need, to))
    met |= u64.wrap(is_covered) & need
    to += (words + 1) & ~is_covered
    from += words + 1
  }

  Rest { size: to, hardest, met }
}

// Lists the cells around a copy that aren't covered or needed yet.
inline fn Corona.add_halo(
  edit self,
  table: Table<words>,
  position: Size,
  next: Copy,
  view: View,
  ring: u8,
  met: Need,
  start: Size,
) -> Rest {
  // Beyond the first ring, it takes other copies to put this one in its ring.
  culprits = culprit(position) | if ring == 1 { 0 } else { met & all_culprits }
  place_halo(
    table,
    next,
    view,
    ring + 1,
    culprits,
    @open[..start][..@halo_end],
    edit @open[start..],
  )

  var size = @halo_end
  is_whole = @halo_end == table.halo.size * (words + 1)
  for i, other in @laid[..position] {
    is_needed = other.ring == 0 or (other.ring <= ring and is_whole)
    settled = if is_needed { covers | touches } else { covers }
    rest = narrow_in_place(table, other.view, culprit(i), settled, edit @open[start..start + size])
    if rest.dead_end != 0 { return rest }
    size = rest.size
  }

  Rest { size, hardest: hardest_of<words>(@open[start..start + size], @eases) }
}

// Moves the shape's own open cells along with a copy.
inline fn place_halo<words>(
  table: Table<words>,
  next: Copy,
  view: View,
  ring: u8,
  culprits: Culprits,
  halo: [u64],
  edit placed: [u64],
) {
  require placed.size >= halo.size

  var at: Size = 0
  while at + words < halo.size {
    cell = table.placed(next, cell_of(halo[at]))
    placed[at] = need_of(cell, outer_slot(cell), ring) | culprits
    for word in 0..words {
      placed[at + 1 + word] = view.turned(word, halo[at + 1 + table.source(view, word)])
    }

    at += words + 1
  }
}

// Drops the cells that have any of the `settled` marks.
inline fn narrow_in_place<words>(
  table: Table<words>,
  view: View,
  own: Culprits,
  settled: u64,
  edit cells: [u64],
) -> Rest {
  var from: Size = 0, to: Size = 0
  while from + words < cells.size {
    need = cells[from]
    at = table.entry_start(view, cell_of(need))
    marks = table.marks(at) & settled
    var alive = marks, lost: u64 = 0
    for word in 0..words {
      (fitting, blocked) = (cells[from + 1 + word], table.ruled_out(view, at, word))
      cells[to + 1 + word] = fitting & ~blocked
      alive |= fitting & ~blocked
      lost |= fitting & blocked
    }

    if alive == 0 { return Rest { dead_end: need | own } }
    cells[to] = need | if lost == 0 { 0 } else { own }
    to += Int(marks == 0) * (words + 1)
    from += words + 1
  }

  Rest { size: to }
}

inline fn hardest_of<words>(cells: [u64], eases: Eases) -> Choice {
  var hardest = no_choice, at: Size = 0
  while at + words < cells.size {
    var fit_count = 0
    for word in 0..words { fit_count += cells[at + 1 + word].count_ones() }
    hardest = min(hardest, choice_of(fit_count, eases, cells[at], at))
    at += words + 1
  }

  hardest
}

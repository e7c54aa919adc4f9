// A quick search for rings around a small shape. Like the one in rings.stet, it covers the hardest
// open cell first, and needs the cells around a copy as soon as that joins an inner ring. After a
// dead end, it goes straight back to the last copy that had a part in it.
//
// A copy's ring is fixed when it's laid, although a later copy can be a shortcut to the center.
// That takes three rings to happen, and only asks less of the search. So an exhausted search is
// final at any depth, but a surround is only sure to be real up to two rings.
import hint
import ./budget { Budget }
import ./fits { Copy, Fits, Square, Table, View, covers, touches }
import ./surround { Member }

pub type Depth = Int where 1 <= it <= 3

// Which cells around the copies of the inner rings have to be covered. The hard ones stop nearly
// every search that all of them would, in half the time, but they don't make a surround.
pub type Halos = hard_cells | whole

// A cell that has to be covered. The hot loops write it a field at a time, since building one on
// the stack and then copying it stalls the processor.
data Open<words> { fits: Fits<words>, need: Need }

// From the lowest byte: a cell's x, its slot in `ease`, a bit for the last ring that may cover it,
// its y, and then its culprits.
type Need = u64

// A bit for each copy that made a cell needed, or took some of its fits. The last bit stands for
// all the later copies.
type Culprits = u64

const all_culprits: Culprits = 0xffff_ffff << 32
const last_culprit: Culprits = 1 << 63

inline fn culprit(position: Size) -> Culprits { u64(1) << (32 + min(position, 31)) }

inline fn need_of(cell: Square, slot: u8, ring: u8) -> Need {
  u64(u8.wrap(cell.x))
    | (u64(slot) << 8)
    | (u64(u8(1) << ring) << 16)
    | (u64(u8.wrap(cell.y)) << 24)
}

inline fn cell_of(need: Need) -> Square { Square { x: i8.wrap(need), y: i8.wrap(need >> 24) } }
inline fn slot_of(need: Need) -> u8 { u8.wrap(need >> 8) }
inline fn innermost_ring(needs: Need) -> u8 { u8((needs >> 16).trailing_zeros()) }

// A cell's count of fits is multiplied by its ease, which shrinks with each dead end that it
// causes. The first half of the slots are for the shape's own halo. Other cells share the rest, and
// start out easier. All this only steers the search.
type Ease = Int where 0 <= it <= 3 << 43
type Eases = [Ease; 256]

inline fn outer_slot(cell: Square) -> u8 { 128 | u8.wrap(Int(cell.x) + 11 * Int(cell.y)) }

inline fn blame(edit eases: Eases, need: Need) {
  ease = eases[slot_of(need)] >> position_bits
  eases[slot_of(need)] = (ease - ((ease * ease) >> 27)) << position_bits
}

// How hard a cell is, and then its position in the stack, so that the least is the one to cover.
type Choice = u64
const position_bits = 20
const no_choice: Choice = 1 << 62

inline fn choice_of(fit_count: Int, eases: Eases, need: Need, position: Int) -> Choice {
  u64.wrap(fit_count * eases[slot_of(need)] + position)
}

data Laid { copy_of: Copy, view: View, ring: u8 }

pub type Corona<words> {
  depth: Int = 0,
  halo_size: Size = 0,  // how many of the halo's cells are needed around each inner copy
  // A stack of lists, with one more for each copy that's laid. The first is the shape's halo, with
  // the hard cells at its start.
  open: List<Open<words>> = [],
  laid: List<Laid> = [],
  eases: Eases = [0; 256],
  steps_left: Int = 0,
}

pub fn Corona.new() -> Corona<words> { Corona {} }

// Says whether there are that many rings. It spends a step on each copy that it could lay.
pub inline fn Corona.surrounds(
  edit self,
  edit table: Table<words>,
  depth: Depth,
  halos: Halos,
  edit budget: Budget,
) -> Bool {
  if not @begin(edit table, depth, halos) { return false }
  ending = @search(table, @hardest_of(0, table.halo.size), budget.steps_left)
  budget.spend(budget.steps_left - @steps_left)
  ending == covered
}

// Bans the neighbors that are in no surround of that depth, as far as a short search for each can
// tell. Each ban holds around every copy, so it shortens the later searches. Returns their number.
pub simd fn Corona.ban_neighbors(
  edit self,
  edit table: Table<words>,
  depth: Depth,
  steps_each: Size,
) -> Size {
  var ban_count = 0, tried = Set<(Int, Square)>()
  for cell in copy table.halo {
    for word in 0..words {
      for bit in 0..64 {
        if ((table.all[word] & ~table.entries[table.upright_entry_start(cell) + word]) >> bit) & 1
            == 0 {
          continue
        }

        neighbor = table.copy_at(cell, word, bit)
        place = (neighbor.facing, table.placed(neighbor, Square(0, 0)))
        if tried.has(place) { continue }
        tried.add(place)
        if not @begin(edit table, depth, :hard_cells) { return ban_count }

        // The search starts from another entry for the cell, which only this neighbor fits.
        at = @open[..table.halo.size].find_where(open => cell_of(open.need) == cell)
          else panic("it's in the halo")
        first = table.halo.size
        @open[first] = Open { fits: [0; words], need: @open[at].need }
        @open[first].fits[word] = u64(1) << bit
        @steps_left = steps_each
        if @cover_many(table, 0, first + 1, u64(first)) & (covered | out_of_steps) == 0 {
          table.ban(neighbor)
          ban_count += 1
        }
      }
    }
  }

  ban_count
}

// Lays the shape itself, and returns false if that leaves a cell that nothing fits.
inline fn Corona.begin(edit self, edit table: Table<words>, depth: Depth, halos: Halos) -> Bool {
  table.widen((2 * depth - 1) * table.span() + 1)
  @depth = depth
  hard_count = @list_halo(table) else return false
  @halo_size = if halos == :whole { table.halo.size } else { hard_count }
  for slot in 0..128 { @eases[slot] = 2 << 43 }
  if depth > 1 {
    for slot in 128..256 { @eases[slot] = 3 << 43 }
  }

  @laid.clear()
  own = Copy { facing: 0, square: 0, cell: table.squares[0] }
  @laid.push(Laid { copy_of: own, view: table.view(own), ring: 0 })
  true
}

inline fn Corona.search(edit self, table: Table<words>, hardest: Choice, steps: Size) -> Ending {
  @steps_left = steps
  if @depth == 1 { return @cover_one(table, 0, table.halo.size, hardest) }
  @cover_many(table, 0, table.halo.size, hardest)
}

// Returns the copies of the last surround that was found.
pub inline fn Corona.members(self, table: Table<words>) -> List<Member> {
  @laid.map(laid => Member { move: table.move_of(laid.copy_of), ring: laid.ring })
}

// Returns how many of the cells have fewer fits than most, or none if one has no fits.
inline fn Corona.list_halo(edit self, table: Table<words>) -> Size? {
  size = table.halo.size
  @make_room(2 * size)
  var total = 0, fewest = 1
  for i, cell in table.halo {
    at = table.upright_entry_start(cell)
    edit open = @open[size + i]
    var fit_count = 0
    for word in 0..words {
      left = table.all[word] & ~table.entries[at + word]
      open.fits[word] = left
      fit_count += left.count_ones()
    }

    open.need = need_of(cell, u8(i % 128), 1) | (u64(fit_count) << 32)
    total += fit_count
    fewest = min(fewest, fit_count)
  }

  if fewest == 0 { return none }
  var hard_count = 0
  for i in 0..size {
    need = @open[size + i].need
    is_hard = Int(Int(need >> 32) * size * 8 < total * 7)
    to = hard_count + (1 - is_hard) * (size - 1 - i)
    for word in 0..words { @open[to].fits[word] = @open[size + i].fits[word] }
    @open[to].need = need & ~all_culprits
    hard_count += is_hard
  }

  hard_count
}

inline fn Corona.make_room(edit self, size: Int) {
  if size > @open.size { @grow(2 * size) }
}

fn Corona.grow(edit self, size: Int) {
  hint.no_inline()
  @open.grow_to(size, Open { fits: [0; words], need: 0 })
}

inline fn Corona.hardest_of(self, start: Size, end: Size) -> Choice {
  var hardest = no_choice
  for i, open in @open[start..end] {
    hardest = min(hardest, choice_of(fits.count(open.fits), @eases, open.need, start + i))
  }

  hardest
}

// A search ends with the culprits of its dead end, or in one of these ways. Neither has a culprit,
// so they pass straight up through the copies.
type Ending = u64
const covered: Ending = 1
const out_of_steps: Ending = 2

// With one ring there are no halos to add, so that case has code of its own.
simd fn Corona.cover_one(
  edit self,
  table: Table<words>,
  start: Size,
  end: Size,
  hardest: Choice,
) -> Ending {
  @cover(table, start, end, hardest, false)
}

simd fn Corona.cover_many(
  edit self,
  table: Table<words>,
  start: Size,
  end: Size,
  hardest: Choice,
) -> Ending {
  @cover(table, start, end, hardest, true)
}

// Tries each copy over the hardest of the open cells.
inline fn Corona.cover(
  edit self,
  table: Table<words>,
  start: Size,
  end: Size,
  hardest: Choice,
  has_inner_rings: Bool,
) -> Ending {
  @make_room(2 * end - start + @halo_size)
  chosen = Int(hardest % (1 << position_bits))
  (need, position) = (@open[chosen].need, @laid.size)
  own = culprit(position)
  var culprits = need
  @steps_left -= fits.count(@open[chosen].fits)
  if @steps_left < 0 { return out_of_steps }
  @laid.push(@laid[0])
  var word = 0, left = @open[chosen].fits[0]
  loop {
    if left == 0 {
      word += 1
      if word == words { break }
      left = @open[chosen].fits[word]
      continue
    }

    next = table.copy_at(cell_of(need), word, left.trailing_zeros())
    left &= left - 1
    view = table.view(next)
    rest = narrowed(table, view, own, @open[..end][start..], edit @open[end..], @eases)
    if rest.dead_end != 0 {
      blame(edit @eases, rest.dead_end)
      culprits |= rest.dead_end
      continue
    }

    var next_end = end + rest.count, next_hardest = rest.hardest + u64(end)
    ring = if has_inner_rings { innermost_ring(rest.met) } else { 1 }
    edit laid = @laid[position]
    (laid.copy_of, laid.ring) = (next, ring)
    if has_inner_rings { laid.view = view }
    if has_inner_rings and ring < @depth {
      added = @add_halo(table, next, view, ring, rest.met, next_end)
      if added.dead_end != 0 {
        blame(edit @eases, added.dead_end)
        culprits |= added.dead_end
        continue
      }

      next_hardest = min(next_hardest, @hardest_of(next_end, next_end + added.count))
      next_end += added.count
    }

    if next_end == end { return covered }
    ending = if has_inner_rings {
      @cover_many(table, end, next_end, next_hardest)
    } else {
      @cover_one(table, end, next_end, next_hardest)
    }

    if ending & own == 0 {
      if ending != covered { @laid.truncate(position) }
      return ending
    }

    culprits |= ending
  }

  blame(edit @eases, need)
  @laid.truncate(position)
  culprits & all_culprits & (~own | last_culprit)
}

// The cells that a copy leaves open, unless `dead_end` is the need of one that nothing fits. `met`
// is the needs of the cells that it covers.
data Rest { dead_end: Need = 0, count: Size = 0, hardest: Choice = no_choice, met: Need = 0 }

inline fn narrowed<words>(
  table: Table<words>,
  view: View,
  own: Culprits,
  before: [Open<words>],
  edit after: [Open<words>],
  eases: Eases,
) -> Rest {
  require after.size >= before.size

  var count = 0, hardest = no_choice, met: Need = 0
  for earlier in before {
    need = earlier.need
    at = table.entry_start(view, cell_of(need))

    // It's all ones for a covered cell, which then has a negative count and so the last choice.
    is_covered = Int.wrap(table.marks(at)) >> 63
    edit later = after[count]
    var fit_count = is_covered, lost: u64 = 0
    for word in 0..words {
      (fitting, blocked) = (earlier.fits[word], table.ruled_out(view, at, word))
      later.fits[word] = fitting & ~blocked
      fit_count += (fitting & ~blocked).count_ones()
      lost |= fitting & blocked
    }

    if fit_count == 0 { return Rest { dead_end: need } }
    later.need = need | if lost == 0 { 0 } else { own }
    hardest = min(hardest, choice_of(fit_count, eases, need, count))
    met |= u64.wrap(is_covered) & need
    count += 1 + is_covered
  }

  Rest { count, hardest, met }
}

// Lists the cells around the last copy that aren't covered or needed yet.
inline fn Corona.add_halo(
  edit self,
  table: Table<words>,
  next: Copy,
  view: View,
  ring: u8,
  met: Need,
  start: Size,
) -> Rest {
  // Beyond the first ring, it takes other copies to put this one in its ring.
  position = @laid.size - 1
  culprits = culprit(position) | if ring == 1 { 0 } else { met & all_culprits }
  for i in 0..@halo_size {
    cell = table.placed(next, cell_of(@open[i].need))
    for word in 0..words {
      @open[start + i].fits[word] = view.turned(word, @open[i].fits[table.source(view, word)])
    }

    @open[start + i].need = need_of(cell, outer_slot(cell), ring + 1) | culprits
  }

  var count = @halo_size
  for i, other in @laid[..position] {
    is_needed = other.ring == 0 or (other.ring <= ring and @halo_size == table.halo.size)
    settled = if is_needed { covers | touches } else { covers }
    rest = narrow_in_place(table, other.view, culprit(i), settled, edit @open[start..start + count])
    if rest.dead_end != 0 { return rest }
    count = rest.count
  }

  Rest { count }
}

// Drops the cells that have any of the `settled` marks.
inline fn narrow_in_place<words>(
  table: Table<words>,
  view: View,
  own: Culprits,
  settled: u64,
  edit cells: [Open<words>],
) -> Rest {
  var count = 0
  for i in 0..cells.size {
    need = cells[i].need
    at = table.entry_start(view, cell_of(need))
    marks = table.marks(at) & settled
    var alive = marks, lost: u64 = 0
    for word in 0..words {
      (fitting, blocked) = (cells[i].fits[word], table.ruled_out(view, at, word))
      cells[count].fits[word] = fitting & ~blocked
      alive |= fitting & ~blocked
      lost |= fitting & blocked
    }

    if alive == 0 { return Rest { dead_end: need | own } }
    cells[count].need = need | if lost == 0 { 0 } else { own }
    count += Int(marks == 0)
  }

  Rest { count }
}

// Faster ways to the verdict on a small shape. Given enough effort, it's the verdict of the general
// searches, with evidence that passes the same checks, though it may be another patch or surround.
// At a low effort, the shortcuts can settle a shape that the general searches leave undecided.
import ../budget { Budget, Stop }
import ../evidence/patch { Patch }
import ../evidence/surround { Member, Surround }
import ../general/general
import ../general/general_boards
import ../general/general_outline { Match }
import ../general/general_rings
import ../shapes/bitmap { Bitmap }
import ../shapes/geometry { Mirrors }
import ../shapes/outline { Outline }
import ../shapes/shape { Shape }
import ../verdict { Limits, Progress, Verdict }
import ./fits { Table }
import ./shortcut_boards { Packer }
import ./shortcut_outline
import ./shortcut_rings { RingSearch, Depth, Halos }

// The searches for shapes whose fits take that many words.
type Searches<words> {
  table: Table<words> = Table.new(),
  ring_search: RingSearch<words> = RingSearch.new(),
}

// Its memory is used again for each shape, and nothing else carries over.
pub type Shortcut {
  matcher: shortcut_outline.Matcher = shortcut_outline.Matcher.new(),
  spare: fits.Memory = fits.Memory.new(),  // which the searches take turns with
  one: Searches<1> = Searches {},
  two: Searches<2> = Searches {},
  three: Searches<3> = Searches {},
  four: Searches<4> = Searches {},
  six: Searches<6> = Searches {},
  eight: Searches<8> = Searches {},
}

pub fn Shortcut.new() -> Shortcut { Shortcut {} }

// The rings, the bans and the boards pool their steps.
const search_count = 3

// Each stage of the shortcuts either settles the shape with an earned verdict, or returns none.
spec fn is_earned_or_none(settled: Verdict?, small: Bitmap, mirrors: Mirrors) -> Bool {
  if settled is some(found) {
    found.is_earned(:small(small), mirrors) and found is not :undecided(_)
  }
}

// It's real, and as far as any shortcut has come. Their surrounds are only sure to be real up to
// two rings.
spec fn keeps_findings(progress: Progress, small: Bitmap, mirrors: Mirrors) -> Bool {
  progress.is_sound(small.shape(), mirrors)
    and (every RingSearch.surrounds(_, _, depth, halos, _) returned is_found {
      if is_found and halos == :whole { progress.deepest.depth >= min(depth, 2) }
    })
    and every Packer.fill(_, _, copy_count, _) returned filling {
      if filling is none { progress.copies >= copy_count }
    }
}

spec fn has_packed_at_most(most: Int) -> Bool {
  every Packer.fill(_, _, copy_count, _) returned _ { copy_count <= most }
}

// The shortcut for outlines counts no steps, so it would settle shapes with no effort at all.
inline fn has_shortcuts(square_count: Size, limits: Limits) -> Bool {
  square_count <= fits.max_squares and limits.budget.steps_left > 0
}

// What the shortcuts can't settle goes on to the general searches, from where they stopped.
pub inline fn Shortcut.decide(
  edit self,
  shape: Bitmap,
  mirrors: Mirrors,
  limits: Limits,
) -> Verdict {
  claim result.is_earned(:small(shape), mirrors)
  claim if result is :undecided(progress) { keeps_findings(progress, shape, mirrors) }

  // With any effort, the general searches only get a shape that's too large or has been tried.
  claim before general.resume(_, _, _, _) {
    limits.budget.steps_left == 0
      or shape.square_count() > fits.max_squares
      or Searches.search_from_first_ring(_, shape, mirrors, limits, _, _) called
  }

  var progress = Progress.new()
  @try_shortcuts(shape, mirrors, limits, edit progress)
    else general.resume(shape.shape(), mirrors, limits, progress)
}

// Returns none for a shape that the shortcuts alone can't settle.
simd fn Shortcut.try_shortcuts(
  edit self,
  shape: Bitmap,
  mirrors: Mirrors,
  limits: Limits,
  edit progress: Progress,
) -> Verdict? {
  proved require progress.is_sound(shape.shape(), mirrors)
  claim keeps_findings(progress, shape, mirrors) and is_earned_or_none(result, shape, mirrors)

  square_count = shape.square_count()
  if not has_shortcuts(square_count, limits) { return none }
  finding = @matcher.find(shape)
  if finding is :matched(found) {
    matched = Match.new(shape.shape(), mirrors, found.criterion, found.moves)
    return :tiles_by_outline(matched.patch, matched.criterion)
  }

  traced: (read shortcut_outline.Matcher)? = if finding is :unmatched { @matcher } else { none }
  match fits.word_count(square_count, mirrors) {
    1 => @one.search_with_spare(shape, mirrors, limits, traced, edit progress, edit @spare)
    2 => @two.search_with_spare(shape, mirrors, limits, traced, edit progress, edit @spare)
    3 => @three.search_with_spare(shape, mirrors, limits, traced, edit progress, edit @spare)
    4 => @four.search_with_spare(shape, mirrors, limits, traced, edit progress, edit @spare)
    6 => @six.search_with_spare(shape, mirrors, limits, traced, edit progress, edit @spare)
    else => @eight.search_with_spare(shape, mirrors, limits, traced, edit progress, edit @spare)
  }
}

// Borrows the spare memory for the table, and gives it back even if a search stops early.
inline fn Searches.search_with_spare(
  edit self,
  small: Bitmap,
  mirrors: Mirrors,
  limits: Limits,
  traced: (read shortcut_outline.Matcher)?,
  edit progress: Progress,
  edit spare: fits.Memory,
) -> Verdict? {
  proved require fits.word_count(small.square_count(), mirrors) == words
  proved require progress.is_sound(small.shape(), mirrors)

  @table.swap_memory(edit spare)

  // Why it stopped isn't kept. The general searches go on, and only their stops are reported.
  settled = @search_from_first_ring(small, mirrors, limits, traced, edit progress) catch Stop(_) {
    none
  }

  @table.swap_memory(edit spare)
  settled
}

simd fn Searches.search_from_first_ring(
  edit self,
  small: Bitmap,
  mirrors: Mirrors,
  limits: Limits,
  traced: (read shortcut_outline.Matcher)?,
  edit progress: Progress,
) -> Verdict? {
  proved require fits.word_count(small.square_count(), mirrors) == words
  proved require progress.is_sound(small.shape(), mirrors)
  claim keeps_findings(progress, small, mirrors)
  claim if succeeds { is_earned_or_none(result, small, mirrors) }

  var budget = Budget { steps_left: search_count * limits.budget.steps_left }
  if limits.rings < 1 { return none }
  @table.load(small, mirrors)
  if not @surrounds(1, :whole, edit budget) { return :cannot_tile(Surround.bare()) }
  shape = small.shape()
  progress.deepest = checked(shape, mirrors, 1, @ring_search.members(@table))
  if limits.rings < 2 { return none }
  if @surrounds(2, :hard_cells, edit budget) {
    if rare_match(shape, mirrors, limits, traced) is some(found) {
      return :tiles_by_outline(found.patch, found.criterion)
    }

    if @surrounds(2, :whole, edit budget) {
      progress.deepest = checked(shape, mirrors, 2, @ring_search.members(@table))
      return @search_past_two_rings(small, mirrors, limits, edit progress, edit budget)
    }
  }

  :cannot_tile(progress.deepest)
}

// Tries the criteria that haven't been, which is all of them if the outline wasn't traced.
fn rare_match(
  shape: Shape,
  mirrors: Mirrors,
  limits: Limits,
  traced: (read shortcut_outline.Matcher)?,
) -> Match? {
  claim if succeeds and result is some(found) { found.patch.is_sound(shape, mirrors) }

  matcher = traced
    else return general_outline.find_match(shape, try Outline.of(shape), mirrors, limits.budget)
  suspects = matcher.suspects(mirrors)
  if suspects.is_empty() { return none }
  general_outline.first_match(shape, try Outline.of(shape), mirrors, limits.budget, suspects)
}

// Most shapes that take two rings tile in a patch of up to this many copies. Larger boards are only
// quick once the neighbors that can't be in a tiling are banned.
const copies_before_bans = 4
const passes_per_ban = 8000

// It's for a shape that matches no criterion, and takes two rings.
simd fn Searches.search_past_two_rings(
  edit self,
  small: Bitmap,
  mirrors: Mirrors,
  limits: Limits,
  edit progress: Progress,
  edit budget: Budget,
) -> Verdict? {
  proved require @table.is_for(small, mirrors)
  proved require progress.is_sound(small.shape(), mirrors), progress.deepest.depth == 2
  claim keeps_findings(progress, small, mirrors) and progress.deepest.depth >= 2
  claim if succeeds { is_earned_or_none(result, small, mirrors) }

  shape = small.shape()
  var packer: Packer<words> = Packer.new()
  packer.load(@table)
  for copy_count in 1..=min(copies_before_bans, limits.copies) {
    // Every board that's been tried is counted. The prover takes minutes to find this by itself.
    invariant has_packed_at_most(min(progress.copies, min(copy_count - 1, limits.copies)))

    if @pack(edit packer, shape, mirrors, copy_count, edit budget) is some(patch) {
      return :tiles_by_board(patch)
    }

    progress.copies = copy_count
  }

  if limits.rings >= 3 {
    if not (@surrounds(3, :hard_cells, edit budget) and @surrounds(3, :whole, edit budget)) {
      return :cannot_tile(progress.deepest)
    }

    // Three rings from the shortcut may not be real.
    if Surround.checked(shape, mirrors, 3, @ring_search.members(@table)) is some(three_rings) {
      progress.deepest = three_rings
    }
  }

  for copy_count in copies_before_bans + 1..=limits.copies {
    // The same holds for the larger boards.
    invariant has_packed_at_most(min(progress.copies, min(copy_count - 1, limits.copies)))

    if copy_count == copies_before_bans + 1 and not @survives_bans(edit packer, 2, edit budget) {
      break
    }

    if copy_count == 2 * copies_before_bans + 1
        and not @survives_bans(edit packer, 3, edit budget) {
      break
    }

    if @pack(edit packer, shape, mirrors, copy_count, edit budget) is some(patch) {
      return :tiles_by_board(patch)
    }

    progress.copies = copy_count
  }

  progress.copies = limits.copies
  none
}

// Returns false if the neighbors that are left can't make a ring, so that no board can be filled.
fn Searches.survives_bans(
  edit self,
  edit packer: Packer<words>,
  depth: Depth,
  edit budget: Budget,
) -> Bool {
  while @ring_search.ban_neighbors(edit @table, depth, passes_per_ban, edit budget) > 0 {}
  packer.load(@table)
  @surrounds(1, :whole, edit budget)
}

fn Searches.pack(
  self,
  edit packer: Packer<words>,
  shape: Shape,
  mirrors: Mirrors,
  copy_count: Int,
  edit budget: Budget,
) -> Patch? {
  claim if succeeds and result is some(patch) { patch.is_sound(shape, mirrors) }

  full = try packer.fill(@table, copy_count, edit budget)
  Patch.checked(shape, mirrors, full.board, full.copies) else panic("a full board is a patch")
}

inline fn Searches.surrounds(edit self, depth: Depth, halos: Halos, edit budget: Budget) -> Bool {
  @ring_search.surrounds(edit @table, depth, halos, edit budget)
}

fn checked(shape: Shape, mirrors: Mirrors, depth: Size, members: [Member]) -> Surround {
  Surround.checked(shape, mirrors, depth, members) else panic("the search's rings are closed")
}

// Replaces a verdict's evidence with what general.decide finds, so that a picture doesn't depend on
// which search found it. It stays as it is if the general search stops early.
pub fn with_general_evidence(
  found: Verdict,
  shape: Shape,
  mirrors: Mirrors,
  limits: Limits,
) -> Verdict {
  claim if found.is_sound(shape, mirrors) { result.is_sound(shape, mirrors) }
  claim match found {
    :cannot_tile(deepest) => result is :cannot_tile(shown) and shown.depth == deepest.depth
    :tiles_by_board(patch) => result is :tiles_by_board(shown) and shown.board == patch.board
    :undecided(progress) => result is :undecided(shown)
      and shown.deepest.depth == progress.deepest.depth
      and shown == Progress { ..progress, deepest: shown.deepest }
    :tiles_by_outline(_, _) => result == found
  }

  if not has_shortcuts(shape.squares.size, limits) { return found }
  var budget = limits.budget
  match found {
    :tiles_by_outline(_, _) => found
    :tiles_by_board(patch) => :tiles_by_board(general_patch(patch, shape, mirrors, edit budget))
    :cannot_tile(deepest) => :cannot_tile(general_surround(deepest, shape, mirrors, edit budget))
    :undecided(progress) => :undecided(Progress {
      ..progress,
      deepest: general_surround(progress.deepest, shape, mirrors, edit budget),
    })
  } catch Stop(_) {
    found
  }
}

fn general_patch(found: Patch, shape: Shape, mirrors: Mirrors, edit budget: Budget) -> Patch {
  general_boards.find_patch_on(shape, mirrors, found.board, edit budget)
    else panic("the general search fills any board that the shortcut does")
}

fn general_surround(
  found: Surround,
  shape: Shape,
  mirrors: Mirrors,
  edit budget: Budget,
) -> Surround {
  // One of any other depth didn't come from the shortcut.
  depth = Depth.of(found.depth) else return found
  general_rings.find_surround(shape, mirrors, depth, edit budget)
    else panic("the general search misses no surround")
}

// The general search for outlines, which takes one of any length.
//
// It tries each way to cut an outline into matching stretches that guarantee a tiling. They're
// listed in Langerman and Winslow, "A quasilinear-time algorithm for tiling the plane isohedrally
// with a polyomino". In the comments, Â is the stretch A walked backward, f(A) and g(A) are mirror
// images of it, and P and Q are palindromes, which a half turn leaves unchanged. A stretch may be
// empty.
import ../budget { Budget, grown_bytes }
import ../evidence/patch { Patch }
import ../evidence/symmetry
import ../shapes/geometry { Mirrors, Move, Orientation, Turns }
import ../shapes/outline { Outline }
import ../shapes/shape { Shape }

pub table Criterion    | title: Str             | needs_mirrors: Bool {
  slides               | "slides"               | false
  half_turns           | "half turns"           | false
  quarter_turns        | "quarter turns"        | false
  flips                | "flips"                | true
  flips_and_half_turns | "flips and half turns" | true
}

pub data Match { criterion: Criterion, patch: Patch }

pub fn find_match(shape: Shape, outline: Outline, mirrors: Mirrors, budget: Budget) -> Match? {
  claim if succeeds and result is some(found) { found.patch.is_sound(shape, mirrors) }

  var matcher = Matcher.new(shape, outline, budget)
  for criterion in Criterion.all {
    if criterion.needs_mirrors and mirrors == :forbidden { continue }
    return Match.new(shape, mirrors, criterion, matcher.find(criterion) else continue)
  }

  none
}

// A criterion, and a first stretch that it might match with.
pub data Suspect { criterion: Criterion, start: Size, size: Size }

pub fn first_match(
  shape: Shape,
  outline: Outline,
  mirrors: Mirrors,
  budget: Budget,
  suspects: [Suspect],
) -> Match? {
  claim if succeeds and result is some(found) { found.patch.is_sound(shape, mirrors) }

  var matcher = Matcher.new(shape, outline, budget)
  matcher.list_palindromes()
  for suspect in suspects {
    moves = matcher.match_at(suspect.criterion, Stretch(suspect.start, suspect.size)) else continue
    return Match.new(shape, mirrors, suspect.criterion, moves)
  }

  none
}

// The moves take the shape to its neighbors.
pub fn Match.new(shape: Shape, mirrors: Mirrors, criterion: Criterion, moves: [Move]) -> Match {
  claim result.patch.is_sound(shape, mirrors)

  patch = symmetry.generated_patch(shape, mirrors, moves) else panic("a match guarantees a tiling")
  Match { criterion, patch }
}

const steps_per_comparison = 8

type Matcher {
  outline: read Outline,
  size: Size,
  budget: Budget,
  bytes_needed: Int,
  // The sizes of the palindromes that start at each position, from 0 up. Slides don't need them.
  palindromes: List<List<Size>> = [],
}

// An outline takes up to 4 bytes a step, and checking a patch takes a byte for each square of up to
// 8 copies. That's within the limit for any shape, as is the mask that the outline was traced on,
// so only the palindromes can be too many.
fn Matcher.new(shape: Shape, outline: Outline, budget: Budget) -> Matcher {
  size = outline.word.size
  Matcher { outline, size, budget, bytes_needed: 4 * size + 8 * shape.squares.size }
}

data Stretch { start: Size, size: Size }

fn Stretch.new(start: Size, size: Size) -> Stretch { Stretch { start, size } }
fn Stretch.end(self) -> Size { @start + @size }

// Returns the moves that take the shape to its neighbors.
simd fn Matcher.find(edit self, criterion: Criterion) -> List<Move>? {
  if criterion != :slides and @palindromes.is_empty() { @list_palindromes() }
  for start in 0..@size {
    for size in 1..@size {
      moves = @match_at(criterion, Stretch(start, size))
      if moves is not none { return moves }
    }
  }

  none
}

inline fn Matcher.match_at(edit self, criterion: Criterion, first: Stretch) -> List<Move>? {
  match criterion {
    :slides => @by_slides(first)
    :half_turns => @by_half_turns(first)
    :quarter_turns => @by_quarter_turns(first)
    :flips => @by_flips(first) else @by_crossed_flips(first)
    :flips_and_half_turns => @by_flip_and_half_turns(first) else @by_square_flips(first)
  }
}

simd fn Matcher.list_palindromes(edit self) {
  for start in 0..@size {
    @budget.check_memory(@bytes_needed + row_bytes(@size))
    var sizes = List<Size>()
    for size in 0..@size {
      if @is_folded(Stretch(start, size), 0) { sizes.push(size) }
    }

    @bytes_needed += row_bytes(sizes.size)
    @palindromes.push(sizes)
  }
}

// The list itself takes as much as a few items.
fn row_bytes(palindrome_count: Size) -> Int { grown_bytes(palindrome_count + 4, 8) }

// B C A B̂ Ĉ Â, which is Beauquier and Nivat's criterion.
fn Matcher.by_slides(edit self, near: Stretch) -> List<Move>? {
  if near.size > @size / 2 { return none }
  far = try @far_side(near)
  if far.size != near.size { return none }
  for b in 1..=near.size {
    if @is_retraced(near.start, far.start + b, b, 2)
        and @is_retraced(near.start + b, far.end(), near.size - b, 2) {
      return [@slide(near.start, near.end()), @slide(near.start, far.start + b)]
    }
  }

  none
}

// P Q A P' Q' Â, which is Conway's criterion.
fn Matcher.by_half_turns(edit self, near: Stretch) -> List<Move>? {
  near_cut = try @cut_after_palindrome(near, 0)
  far = try @far_side(near)
  far_cut = try @cut_after_palindrome(far, 0)
  @half_turns(near, near_cut) + @half_turns(far, far_cut)
}

// V P V', where a quarter turn about the middle of V or V' takes one of its halves to the other.
fn Matcher.by_quarter_turns(edit self, first: Stretch) -> List<Move>? {
  if not @is_folded(first, 1) { return none }
  end = first.start + @size
  cut = try @cut_after_palindrome(Stretch(first.end(), @size - first.size), 1)
  [@turn(first.end(), first.start, 1), @turn(end, cut, 1)]
}

// B f(B) A C f(C) Â
fn Matcher.by_flips(edit self, near: Stretch) -> List<Move>? {
  near_flip = try @flip_between_halves(near)
  [near_flip, try @flip_between_halves(try @far_side(near))]
}

// B C A f(C) f(B) Â
fn Matcher.by_crossed_flips(edit self, near: Stretch) -> List<Move>? {
  if near.size > @size / 2 { return none }
  far = try @far_side(near)
  if far.size != near.size { return none }
  for b in 1..=near.size {
    flip = @flip(Stretch(near.start, b), far.end() - b) else continue
    c = Stretch(near.start + b, near.size - b)
    if @flip_by(c, far.start, flip.orientation.turns) is not none {
      return [flip, @slide(near.start, near.end())]
    }
  }

  none
}

// B f(B) A P Q Â
fn Matcher.by_flip_and_half_turns(edit self, near: Stretch) -> List<Move>? {
  flip = try @flip_between_halves(near)
  far = try @far_side(near)
  cut = try @cut_after_palindrome(far, 0)
  @half_turns(far, cut) + [flip]
}

// P B Q D f(B) g(D), where the mirrors f and g are square to each other. The first stretch is P B.
fn Matcher.by_square_flips(edit self, first: Stretch) -> List<Move>? {
  q_start = first.end() % @size
  for i in 0..@palindromes[first.start].size {
    p_size = @palindromes[first.start][i]
    if p_size >= first.size { break }
    b = Stretch(first.start + p_size, first.size - p_size)
    for j in 0..@palindromes[q_start].size {
      @budget.spend(1)
      q_size = @palindromes[q_start][j]
      rest = @size - p_size - q_size - 2 * b.size
      if rest < 0 { break }
      if rest % 2 != 0 { continue }
      d = Stretch(b.end() + q_size, rest / 2)
      f = @flip(b, d.end()) else continue
      g = @flip_by(d, d.end() + b.size, (f.orientation.turns + 2) % 4) else continue
      return [f, g]
    }
  }

  none
}

// Reads the outline as `near A far Â`, so that copies slide together into an endless strip with
// those two sides. Two neighbors in a strip share all that they can, so this returns none if A
// could have started earlier.
inline fn Matcher.far_side(edit self, near: Stretch) -> Stretch? {
  if @is_retraced(near.start, near.end(), 1, 2) { return none }
  rest = @size - near.size
  shared = @outline.word.retraced_size(near.end(), near.start + @size, 2, rest / 2)
  @budget.spend(steps_per_comparison + shared / 4)
  Stretch(near.end() + shared, rest - 2 * shared)
}

// Returns a position that cuts a stretch into a palindrome and a part that's folded by `turns`.
inline fn Matcher.cut_after_palindrome(edit self, stretch: Stretch, turns: Turns) -> Size? {
  row = stretch.start % @size
  for i in 0..@palindromes[row].size {
    size = @palindromes[row][i]
    if size > stretch.size { break }
    if @is_folded(Stretch(stretch.start + size, stretch.size - size), turns) {
      return stretch.start + size
    }
  }

  none
}

// Says whether the second half of a stretch has the first half's steps, turned and in reverse
// order. With no turns, that's a palindrome.
inline fn Matcher.is_folded(edit self, stretch: Stretch, turns: Turns) -> Bool {
  @is_retraced(stretch.start, stretch.end(), stretch.size.ceil_div(2), turns)
}

inline fn Matcher.is_retraced(edit self, start: Size, end: Size, size: Size, turns: Turns) -> Bool {
  matched = @outline.word.retraced_size(start, end, turns, size)
  @budget.spend(steps_per_comparison + matched / 4)
  matched == size
}

// Returns the move that flips a stretch onto the one at `to`. Their first steps settle the mirror.
inline fn Matcher.flip(edit self, from: Stretch, to: Size) -> Move? {
  @flip_by(from, to, (@outline.word.step(from.start) + @outline.word.step(to)) % 4)
}

inline fn Matcher.flip_by(edit self, from: Stretch, to: Size, turns: Turns) -> Move? {
  @budget.spend(steps_per_comparison + from.size / 32)
  if not @outline.word.is_reflected(from.start, to, from.size, turns) { return none }
  mirror = Orientation { turns, is_mirrored: true }
  Move.taking(@outline.corner(from.start), @outline.corner(to), mirror)
}

inline fn Matcher.flip_between_halves(edit self, side: Stretch) -> Move? {
  if side.size % 2 != 0 { return none }
  @flip(Stretch(side.start, side.size / 2), side.start + side.size / 2)
}

fn Matcher.half_turns(self, side: Stretch, cut: Size) -> List<Move> {
  [@turn(side.start, cut, 2), @turn(cut, side.end(), 2)]
}

fn Matcher.slide(self, from: Size, to: Size) -> Move { @turn(from, to, 0) }

fn Matcher.turn(self, from: Size, to: Size, turns: Turns) -> Move {
  Move.taking(@outline.corner(from), @outline.corner(to), Orientation { turns })
}

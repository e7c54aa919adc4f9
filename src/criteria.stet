// Ways to cut an outline into matching stretches that guarantee a tiling. They're listed in
// Langerman and Winslow, "A quasilinear-time algorithm for tiling the plane isohedrally with a
// polyomino". In the comments, Â is the stretch A walked backward, and P and Q are palindromes,
// which a half turn leaves unchanged. A stretch may be empty.
import ./budget { Budget }
import ./geometry { Mirrors, Move, Orientation, Turns }
import ./outline { Outline }
import ./patch { Patch }
import ./shape { Shape }
import ./symmetry

pub table Criterion | title: Str   | needs_mirrors: Bool {
  slides            | "slides"     | false
  half_turns        | "half turns" | false
}

pub data Match { criterion: Criterion, patch: Patch }

pub fn find_match(shape: Shape, outline: Outline, mirrors: Mirrors, budget: Budget) -> Match? {
  var matcher = Matcher { outline, size: outline.word.size, budget }
  for criterion in Criterion.all {
    if criterion.needs_mirrors and mirrors == :forbidden { continue }
    moves = matcher.find(criterion) else continue
    patch =
      symmetry.generated_patch(shape, mirrors, moves) else panic("a match guarantees a tiling")
    return Match { criterion, patch }
  }

  none
}

const steps_per_comparison = 8

type Matcher {
  outline: read Outline,
  size: Size,
  budget: Budget,
  // The sizes of the palindromes that start at each position, from 0 up. Slides don't need them.
  palindromes: List<List<Size>> = [],
}

data Stretch { start: Size, size: Size }

fn Stretch.new(start: Size, size: Size) -> Stretch { Stretch { start, size } }
fn Stretch.end(self) -> Size { @start + @size }

// Returns the moves that take the shape to its neighbors.
fn Matcher.find(edit self, criterion: Criterion) -> List<Move>? {
  if criterion != :slides and @palindromes.is_empty() { @list_palindromes() }
  for start in 0..@size {
    for size in 1..@size {
      first = Stretch(start, size)
      moves = match criterion {
        :slides => @by_slides(first)
        :half_turns => @by_half_turns(first)
      }

      if moves is not none { return moves }
    }
  }

  none
}

fn Matcher.list_palindromes(edit self) {
  for start in 0..@size {
    var sizes = List<Size>()
    for size in 0..@size {
      if @is_folded(Stretch(start, size), 0) { sizes.push(size) }
    }

    @palindromes.push(sizes)
  }
}

// B C A B̂ Ĉ Â, which is Beauquier and Nivat's criterion.
fn Matcher.by_slides(edit self, near: Stretch) -> List<Move>? {
  if near.size > @size / 2 { return none }
  far = try @far_side(near)
  if far.size != near.size { return none }
  for b in 1..=near.size {
    if @is_retraced(near.start, far.start + b, b, 2)
        and @is_retraced(near.start + b, far.end(), near.size - b, 2) {
      return [@slide(near.start, near.end()), @slide(near.start, far.start + b)]
    }
  }

  none
}

// P Q A P' Q' Â, which is Conway's criterion.
fn Matcher.by_half_turns(edit self, near: Stretch) -> List<Move>? {
  near_cut = try @cut_into_palindromes(near)
  far = try @far_side(near)
  far_cut = try @cut_into_palindromes(far)
  @half_turns(near, near_cut) + @half_turns(far, far_cut)
}

// Reads the outline as `near A far Â`, so that copies slide together into an endless strip with
// those two sides. Two neighbors in a strip share all that they can, so this returns none if A
// could have started earlier.
fn Matcher.far_side(edit self, near: Stretch) -> Stretch? {
  if @is_retraced(near.start, near.end(), 1, 2) { return none }
  rest = @size - near.size
  shared = @outline.word.retraced_size(near.end(), near.start + @size, 2, rest / 2)
  @budget.spend(steps_per_comparison + shared / 4)
  Stretch(near.end() + shared, rest - 2 * shared)
}

// Returns a position that cuts a stretch into two palindromes.
fn Matcher.cut_into_palindromes(edit self, stretch: Stretch) -> Size? {
  row = stretch.start % @size
  for i in 0..@palindromes[row].size {
    size = @palindromes[row][i]
    if size > stretch.size { break }
    if @is_folded(Stretch(stretch.start + size, stretch.size - size), 0) {
      return stretch.start + size
    }
  }

  none
}

// Says whether the second half of a stretch has the first half's steps, turned and in reverse
// order.
fn Matcher.is_folded(edit self, stretch: Stretch, turns: Turns) -> Bool {
  @is_retraced(stretch.start, stretch.end(), stretch.size.ceil_div(2), turns)
}

fn Matcher.is_retraced(edit self, start: Size, end: Size, size: Size, turns: Turns) -> Bool {
  matched = @outline.word.retraced_size(start, end, turns, size)
  @budget.spend(steps_per_comparison + matched / 4)
  matched == size
}

fn Matcher.half_turns(self, side: Stretch, cut: Size) -> List<Move> {
  [@turn(side.start, cut, 2), @turn(cut, side.end(), 2)]
}

fn Matcher.slide(self, from: Size, to: Size) -> Move { @turn(from, to, 0) }

fn Matcher.turn(self, from: Size, to: Size, turns: Turns) -> Move {
  Move.taking(@outline.corner(from), @outline.corner(to), Orientation { turns })
}

// The shortcut for outlines, which matches a short one by slides or half turns. That's how nine in
// ten shapes that tile do it. It finds the match that general_outline.stet would, but tries every
// start at once: a step's two bits are in two words, and each test on a stretch is a word with a
// bit for each place that it could start.
part suspects

import ../general/general_outline { Criterion, Suspect }
import ../shapes/bitmap { Bitmap }
import ../shapes/geometry { Mirrors, Move, Orientation, Point, Turns }

pub const max_size = 64

// A bit for each position on the outline.
type Starts = u64

type ShortOutline {
  size: Int where 4 <= it <= max_size,
  all: Starts,
  low: Starts,
  high: Starts,
  first: Point,
}

// The moves take the shape to its neighbors.
pub data Match { criterion: Criterion, moves: List<Move> }

pub type Finding = matched(Match) | unmatched | has_hole | too_long

// For each size, where a stretch of that size passes some test.
type BySize = [Starts; max_size + 1]

// What's known of the last outline. Entries for sizes that it doesn't have are left over.
pub type Matcher {
  outline: ShortOutline = ShortOutline { size: 4, all: 0, low: 0, high: 0, first: Point(0, 0) },
  longest_palindrome: Int = 0,
  longest_slid: Int = 0,
  reversing: BySize = [0; max_size + 1],  // its last step is the opposite of its first
  palindromes: BySize = [0; max_size + 1],
  sides: BySize = [0; max_size + 1],   // it's two palindromes
  strips: BySize = [0; max_size + 1],  // it's A P Q Â, with A as long as can be
  slid: BySize = [0; max_size + 1],    // it's walked backward, halfway around the outline
}

pub fn Matcher.new() -> Matcher { Matcher {} }

pub simd fn Matcher.find(edit self, shape: Bitmap) -> Finding {
  // Each corner on the outline has one way out, unless two squares meet there only by their
  // corners.
  var ways_out = [u64(0); 32], size = 0, above: u32 = 0, pinches: u32 = 0
  for y in 0..=shape.height {
    below = shape.rows[y]
    (right, left) = (below & ~above, (above & ~below) << 1)
    (down, up) = ((below << 1) & ~below, above & ~(above << 1))
    pinches |= (right & left) | (down & up)
    size += (right | left | down | up).count_ones()
    ways_out[y] = u64(down | up) | (u64(left | up) << 32)
    above = below
  }

  if pinches != 0 { return :has_hole }
  if size > max_size { return :too_long }
  outline = traced(ways_out, shape.rows[0].trailing_zeros(), size) else return :has_hole
  @outline = outline
  for last in 0..size {
    @reversing[last + 1] = outline.all
      & ~(outline.low ^ outline.back(outline.low, last))
      & (outline.high ^ outline.back(outline.high, last))
  }

  if @by_slides(outline) is some(moves) { return :matched(Match { criterion: :slides, moves }) }
  if @by_half_turns(outline) is some(moves) {
    return :matched(Match { criterion: :half_turns, moves })
  }

  :unmatched
}

// Returns none if the walk closes too soon, since the other edges are then around a hole.
inline fn traced(ways_out: [u64; 32], first_x: Int, size: Int) -> ShortOutline? {
  var x = first_x, y = 0, low: u64 = 0, high: u64 = 0, returns = 0
  for at in 0..size {
    way = ways_out[y] >> x
    (is_upright, is_backward) = (way & 1, (way >> 32) & 1)
    low |= is_upright << at
    high |= is_backward << at
    step = 1 - 2 * Int(is_backward)
    rise = step & -Int(is_upright)
    (x, y) = (x + step - rise, y + rise)
    returns += Int(((x ^ first_x) | y) == 0)
  }

  if returns != 1 or x != first_x or y != 0 { return none }
  ShortOutline { size, all: u64.max_value() >> (64 - size), low, high, first: Point(first_x, 0) }
}

// Moves each bit back by some positions, around the outline. What's above the outline's own bits
// means nothing, so the result has to be masked.
inline fn ShortOutline.back(self, starts: Starts, by: Int) -> Starts {
  (starts >> (by & 63)) | (starts <<% ((@size - by) & 63))
}

inline fn ShortOutline.has(self, starts: Starts, position: Int) -> Bool {
  (starts >> @wrapped(position)) & 1 == 1
}

inline fn ShortOutline.wrapped(self, position: Int) -> Int {
  position - @size * Int(position >= @size)
}

// Stretches are tried in order of their start, and then of their size.
const no_stretch = 64 * 128
inline fn first_stretch(starts: Starts, size: Int) -> Int { 128 * starts.trailing_zeros() + size }

// B C A B̂ Ĉ Â
inline fn Matcher.by_slides(edit self, outline: ShortOutline) -> List<Move>? {
  half = outline.size / 2
  (@slid[0], @slid[1]) = (outline.all, @reversing[half + 1])
  var longest = 1
  while longest < half and @slid[longest] | @slid[longest - 1] != 0 {
    longest += 1
    ends = @reversing[half + longest]
    @slid[longest] = ends & outline.back(ends, half) & outline.back(@slid[longest - 2], 1)
  }

  if @slid[longest] == 0 { longest -= 1 }
  if @slid[longest] == 0 { longest -= 1 }
  @longest_slid = longest
  var first = no_stretch
  for size in max(1, half - longest)..=min(half, 2 * longest) {
    is_maximal = ~@reversing[size] & ~outline.back(@reversing[size], half)
    var starts: Starts = 0
    for b in max(1, size - longest)..=min(size, longest) {
      starts |= @slid[b] & outline.back(@slid[size - b], b)
    }

    first =
      min(first, first_stretch(starts & is_maximal & outline.back(@slid[half - size], size), size))
  }

  if first >= no_stretch { return none }
  (start, size) = (first / 128, first % 128)
  var b = max(1, size - longest)
  while not (outline.has(@slid[b], start) and outline.has(@slid[size - b], start + b)) { b += 1 }
  [outline.turn(start, start + size, 0), outline.turn(start, start + half + b, 0)]
}

// P Q A P' Q' Â
inline fn Matcher.by_half_turns(edit self, outline: ShortOutline) -> List<Move>? {
  (@palindromes[0], @palindromes[1]) = (outline.all, outline.all)
  var longest = 1
  while longest + 1 < outline.size and @palindromes[longest] | @palindromes[longest - 1] != 0 {
    differs = (outline.low ^ outline.back(outline.low, longest))
      | (outline.high ^ outline.back(outline.high, longest))
    longest += 1
    @palindromes[longest] = outline.all & ~differs & outline.back(@palindromes[longest - 2], 1)
  }

  if @palindromes[longest] == 0 { longest -= 1 }
  if @palindromes[longest] == 0 { longest -= 1 }
  @longest_palindrome = longest
  @sides[..outline.size].fill(0)
  @sides[0] = outline.all
  for p in 1..=longest {
    for q in 0..=min(longest, outline.size - 1 - p) {
      @sides[p + q] |= @palindromes[p] & outline.back(@palindromes[q], p)
    }
  }

  outline.find_strips(@reversing, @sides, edit @strips)
  var first = no_stretch
  for size in 1..outline.size {
    starts = @sides[size] & ~@reversing[size] & outline.back(@strips[outline.size - size], size)
    first = min(first, first_stretch(starts, size))
  }

  if first >= no_stretch { return none }
  (start, size) = (first / 128, first % 128)
  var far = outline.wrapped(start + size), far_size = outline.size - size
  while far_size >= 2 and outline.has(@reversing[far_size], far) {
    (far, far_size) = (outline.wrapped(far + 1), far_size - 2)
  }

  (cut, far_cut) = (@cut(outline, start, size, longest), @cut(outline, far, far_size, longest))
  [
    outline.turn(start, cut, 2),
    outline.turn(cut, start + size, 2),
    outline.turn(far, far_cut, 2),
    outline.turn(far_cut, far + far_size, 2),
  ]
}

// Finds the stretches that are A, then one of the sides, and then Â, with A as long as can be.
inline fn ShortOutline.find_strips(self, reversing: BySize, sides: BySize, edit strips: BySize) {
  (strips[0], strips[1]) = (sides[0], sides[1])
  for size in 2..@size {
    strips[size] = (reversing[size] & @back(strips[size - 2], 1)) | (~reversing[size] & sides[size])
  }
}

// Returns the first position that cuts a side into two palindromes.
inline fn Matcher.cut(self, outline: ShortOutline, start: Int, size: Int, longest: Int) -> Int {
  var p = max(0, size - longest)
  while not (outline.has(@palindromes[p], start)
      and outline.has(@palindromes[size - p], start + p)) {
    p += 1
  }

  start + p
}

inline fn ShortOutline.corner(self, position: Int) -> Point {
  before = (u64(1) << @wrapped(position)) - 1
  (across, upright) = (before & ~@low, before & @low)
  @first.plus(
    Point(
      across.count_ones() - 2 * (across & @high).count_ones(),
      upright.count_ones() - 2 * (upright & @high).count_ones(),
    )
  )
}

inline fn ShortOutline.turn(self, from: Int, to: Int, turns: Turns) -> Move {
  Move.taking(@corner(from), @corner(to), Orientation { turns })
}

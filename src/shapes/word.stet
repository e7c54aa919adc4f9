// Boundary words: closed paths on the grid, at two bits per step. Stretches are compared 32 steps
// at a time, forward or backward, and turned or flipped.
import ./geometry { Point, Turns }

// An index into geometry.directions.
pub type Step = u8 where it <= 3

// 32 steps, with the first in the lowest bits.
type Steps = u64

pub const steps_per_word = 32
const low_bits: Steps = 0x5555_5555_5555_5555

// The path is stored twice around, so that a stretch can pass its start with no remainder to take.
// Positions are the corners between steps, from 0 to twice the size.
pub type Word { pub readonly size: Size, forward: List<Steps>, backward: List<Steps> }

pub fn Word.new(steps: [Step]) -> Word {
  total = 2 * steps.size
  var forward = List.filled(total / steps_per_word + 2, u64(0)), backward = copy forward
  for i, step in steps {
    for at in [i, i + steps.size] {
      put(edit forward, at, step)
      put(edit backward, total - 1 - at, step)
    }
  }

  Word { size: steps.size, forward, backward }
}

pub fn Word.step(self, at: Size) -> Step { u8(window(@forward, at) & 3) }

// Returns the vector from the start of a short stretch to its end.
pub inline fn Word.travel(self, start: Size, size: Size) -> Point {
  require size < steps_per_word

  steps = window(@forward, start)
  taken = low_bits & ((u64(1) << (2 * size)) - 1)
  (across, upright, backward) = (taken & ~steps, taken & steps, steps >> 1)
  Point(
    across.count_ones() - 2 * (across & backward).count_ones(),
    upright.count_ones() - 2 * (upright & backward).count_ones(),
  )
}

// Reads forward from start and backward from end, and counts how long each later step is the
// earlier one turned by `turns`, up to the limit.
pub inline fn Word.retraced_size(self, start: Size, end: Size, turns: Turns, limit: Size) -> Size {
  for done in 0..limit by steps_per_word {
    earlier = turned(window(@forward, start + done), turns)
    difference = earlier ^ window(@backward, 2 * @size - end + done)
    if difference != 0 { return min(done + difference.trailing_zeros() / 2, limit) }
  }

  limit
}

// Says whether the stretch at `to` is the one at `from`, flipped and then turned by `turns`.
pub inline fn Word.is_reflected(self, from: Size, to: Size, size: Size, turns: Turns) -> Bool {
  for done in 0..size by steps_per_word {
    image = turned(flipped(window(@forward, from + done)), turns)
    difference = image ^ window(@forward, to + done)
    if difference != 0 { return done + difference.trailing_zeros() / 2 >= size }
  }

  true
}

fn put(edit words: [Steps], at: Size, step: Step) {
  words[at / steps_per_word] |= u64(step) << (2 * (at % steps_per_word))
}

inline fn window(words: [Steps], at: Size) -> Steps {
  spliced(words[at / steps_per_word], words[at / steps_per_word + 1], at % steps_per_word)
}

// Drops some steps from the front of a word, and fills it up from the next one.
inline fn spliced(first: Steps, second: Steps, dropped: Int) -> Steps {
  require 0 <= dropped < steps_per_word
  claim every i in 0..32 {
    lane(result, i)
      == if i + dropped < 32 { lane(first, i + dropped) } else { lane(second, i + dropped - 32) }
  } by bits

  // It takes two shifts to go left by as many as 64 bits.
  (first >> (2 * dropped)) | ((second <<% 1) <<% (63 - 2 * dropped))
}

// Adds to all the steps at once. Only the low bits are really added, so no carry leaves a step.
inline fn turned(steps: Steps, turns: Turns) -> Steps {
  claim every i in 0..32 { lane(result, i) == (lane(steps, i) + u64(turns)) % 4 } by bits

  added = low_bits * u64(turns)
  ((steps & low_bits) + (added & low_bits)) ^ ((steps ^ added) & ~low_bits)
}

// Swaps up with down.
inline fn flipped(steps: Steps) -> Steps {
  claim every i in 0..32 { lane(result, i) == (4 - lane(steps, i)) % 4 } by bits

  steps ^ ((steps & low_bits) << 1)
}

spec fn lane(steps: Steps, i: Int) -> u64 {
  if 0 <= i < 32 { (steps >> (2 * i)) & 3 } else { 0 }
}

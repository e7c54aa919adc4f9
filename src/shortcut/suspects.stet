// Narrows the rarer criteria down to a few stretches, for general_outline.stet to try. It leaves
// out no stretch that matches, but doesn't look at which way the mirrors face.
part of shortcut_outline

// It's for an outline that was just found to be unmatched. They're in the order that
// general_outline.find_match would reach them.
pub simd fn Matcher.suspects(self, mirrors: Mirrors) -> List<Suspect> {
  var suspects = List<Suspect>()
  add_suspects(edit suspects, :quarter_turns, @by_quarter_turns())
  if mirrors == :forbidden { return suspects }

  (outline, steady) = (@outline, @outline.steady_sums())
  var halves: BySize = [0; max_size + 1], strips: BySize = [0; max_size + 1]
  for size in 0..outline.size by 2 { halves[size] = outline.reflected(steady[size / 2], size / 2) }
  outline.find_strips(@reversing, halves, edit strips)

  var flips = @by_crossed_flips(steady), mixed = @by_square_flips(steady)
  for size in 1..outline.size {
    near = halves[size] & ~@reversing[size]
    flips[size] |= near & outline.back(strips[outline.size - size], size)
    mixed[size] |= near & outline.back(@strips[outline.size - size], size)
  }

  add_suspects(edit suspects, :flips, flips)
  add_suspects(edit suspects, :flips_and_half_turns, mixed)
  suspects
}

inline fn add_suspects(edit suspects: List<Suspect>, criterion: Criterion, by_size: BySize) {
  var left: Starts = 0
  for starts in by_size { left |= starts }
  while left != 0 {
    start = left.trailing_zeros()
    left &= left - 1
    for size, starts in by_size {
      if (starts >> start) & 1 == 1 { suspects.push(Suspect { criterion, start, size }) }
    }
  }
}

// V P V'
inline fn Matcher.by_quarter_turns(self) -> BySize {
  (outline, low, high) = (@outline, @outline.low, @outline.high)
  var folded: BySize = [0; max_size + 1], found: BySize = [0; max_size + 1], longest = 0
  folded[0] = outline.all
  while longest + 2 < outline.size and folded[longest] != 0 {
    ends_turned =
      (low ^ outline.back(low, longest + 1)) & ~(high ^ low ^ outline.back(high, longest + 1))
    folded[longest + 2] = outline.all & ends_turned & outline.back(folded[longest], 1)
    longest += 2
  }

  for size in 2..=longest by 2 {
    for p in 0..=min(@longest_palindrome, outline.size - size) {
      found[size] |= folded[size]
        & outline.back(@palindromes[p], size)
        & outline.back(folded[outline.size - size - p], size + p)
    }
  }

  found
}

// A stretch is a mirror image of another just when each pair of their steps has the same sum. For
// each distance, this returns where the pair that far apart has the same sum as the next pair.
inline fn ShortOutline.steady_sums(self) -> BySize {
  var steady: BySize = [0; max_size + 1]
  for distance in 0..@size {
    later = @back(@low, distance)
    low = @all & (@low ^ later)
    high = @all & (@high ^ @back(@high, distance) ^ (@low & later))
    steady[distance] = @all & ~((low ^ @back(low, 1)) | (high ^ @back(high, 1)))
  }

  steady
}

// Returns where a stretch of this size has a mirror image, given the steady sums for its distance.
inline fn ShortOutline.reflected(self, steady: Starts, size: Int) -> Starts {
  var starts = @all, pair = 0
  while pair < size - 1 and starts != 0 {
    starts &= @back(steady, pair)
    pair += 1
  }

  starts
}

// B C A f(C) f(B) Â
inline fn Matcher.by_crossed_flips(self, steady: BySize) -> BySize {
  (outline, half) = (@outline, @outline.size / 2)
  var found: BySize = [0; max_size + 1]
  for size in max(1, half - @longest_slid)..=half {
    in_strip = outline.all & ~@reversing[size] & outline.back(@slid[half - size], size)
    for b in 1..=size {
      starts = in_strip & outline.reflected(steady[half + size - b], b)
      if starts != 0 {
        found[size] |= starts & outline.back(outline.reflected(steady[half - b], size - b), b)
      }
    }
  }

  found
}

// P B Q D f(B) g(D)
inline fn Matcher.by_square_flips(self, steady: BySize) -> BySize {
  outline = @outline
  var found: BySize = [0; max_size + 1]
  for p in 0..=@longest_palindrome {
    for q in p % 2..=@longest_palindrome by 2 {
      b_and_d = (outline.size - p - q) / 2
      var starts = @palindromes[p]
      for b in 1..=b_and_d {
        if b > 1 { starts &= outline.back(steady[b_and_d + q], p + b - 2) }
        if starts == 0 { break }
        found[p + b] |= starts
          & outline.back(@palindromes[q], p + b)
          & outline.back(outline.reflected(steady[b_and_d], b_and_d - b), p + b + q)
      }
    }
  }

  found
}

#!/bin/sh
# Checks that $PROGRAM answers for shapes whose searches or pictures would take gigabytes.
set -eu

expect() {
  test "$1" = "$2" || { echo "expected '$2', but got '$1'"; exit 1; }
}

row() { head -c "$1" /dev/zero | tr '\0' '#'; }

# Screens the file named shape, and checks that the next shape gets its verdict too.
answer() {
  { cat shape; echo '##/'; } | "$PROGRAM" screen "$@" > out 2> totals
  expect "$(tail -n +2 out | cut -f2)" "tiles by slides, in a patch of 1 copy"
  head -n 1 out | cut -f2
}

# Its sides are jagged, so that the outline search soon ends.
awk 'BEGIN {
  for (x = 0; x < 2000; x++) {
    top = top (x * x % 101 < 50 ? "#" : ".")
    middle = middle "#"
    bottom = bottom (x * x % 103 < 50 ? "#" : ".")
  }
  print top "/" middle "/" bottom
}' > shape
expect "$(answer --copies 0 --effort 1000000000)" "undecided: found 0 rings (too large)"
expect "$(answer --copies 0)" "undecided: found 0 rings (out of effort)"

{ row 3000000; echo '/#.#/###'; } > shape
expect "$(answer --rings 0 --effort 1000000000)" "undecided: found 0 rings (too large)"
expect "$(answer --rings 0)" "undecided: found 0 rings (out of effort)"

# At the default effort, this is about the longest shape that starts on a second ring.
{ row 730; echo '/#..#'; } > shape
expect "$(answer --copies 0)" "undecided: found 1 ring (out of effort)"

for _ in 1 2 3 4; do row 10000; row 9999 | sed 's|#|/#|g'; echo; done > shape
expect "$("$PROGRAM" draw shape | tr -d '#./' | tr '\n' ';')" "$(for _ in 1 2 3 4; do
  printf '  tiles by slides, in a patch of 1 copy;The shape is too large to draw;;'
done)"

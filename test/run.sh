#!/bin/sh
# Runs the built program, $PROGRAM, on every shape of a size, and on some very large shapes.
set -eu

expect() {
  test "$1" = "$2" || { echo "expected '$2', but got '$1'"; exit 1; }
}

# The counts are from Myers's tables of tilings and Kaplan's of Heesch numbers.
"$PROGRAM" list 12 --mirrors | "$PROGRAM" screen --mirrors > out 2> totals
expect "$(cat totals)" \
  "63600 screened: 23449 can tile (23227 by outline, 222 by packing), 40151 cannot, 0 undecided"
expect "$(cut -f1 out | sort -u | grep -c .)" 63600
expect "$(grep -c 'by slides' out)" 2712
expect "$(grep -c 'by half turns' out)" 17193
expect "$(grep -c 'takes 1 ring' out)" 18038
expect "$(grep -c 'takes 2 rings' out)" 41

# These two need the bans, and the general search takes seconds to agree.
expect "$(printf '##.##/####./####./..#..\n...###/..##../####../###.../.#....\n' |
  "$PROGRAM" screen --mirrors 2> totals | cut -f2 | tr '\n' ';')" \
  "tiles by packing, in a patch of 20 copies;cannot tile: it takes 3 rings and no more;"

# A verdict doesn't depend on the other shapes, even where the effort runs out. At twice their size,
# some shapes use up the shortcuts' effort, and at three times they only get the general searches.
"$PROGRAM" list 10 > shapes
sed 's|[#.]|&&|g; s|[#.][#.]*|&/&|g' shapes > doubled
sed 's|[#.]|&&&|g; s|[#.][#.]*|&/&/&|g' shapes > tripled

# Takes the fewest shapes of standard input that have to run out, and then any options.
expect_same_both_ways() {
  fewest=$1
  shift
  tee given | "$PROGRAM" screen --effort 1 "$@" 2> totals | sort > forward
  sort -r given | "$PROGRAM" screen --effort 1 "$@" 2> totals | sort | cmp - forward
  test "$(grep -c 'out of effort' forward)" -ge "$fewest" || { echo "too few ran out"; exit 1; }
}

paste -d '\n' shapes doubled | expect_same_both_ways 10
paste -d '\n' shapes doubled | expect_same_both_ways 50 --mirrors
paste -d '\n' shapes tripled | expect_same_both_ways 1000

"$PROGRAM" screen shapes 2> totals | sort > forward
sort -r shapes | "$PROGRAM" screen 2> totals | sort | cmp - forward

row() { head -c "$1" /dev/zero | tr '\0' '#'; }
answer() { "$PROGRAM" screen "$@" 2> totals | cut -f2; }

# This needs 20 copies. The general search runs out of effort on boards of 14.
needs_twenty=....##/....##/..########/..########/..########/..########/####..####/####..####
expect "$(echo "$needs_twenty" | answer --mirrors --copies 19)" \
  "undecided: found 5 rings, and no patch of up to 19 copies"

expect "$(row 10000 | answer)" "tiles by slides, in a patch of 1 copy"
expect "$({ row 500; echo '/#.#/###'; } | answer)" "cannot tile: no ring fits"
expect "$({ row 3000000; echo '/#.#/###'; } | answer --effort 100)" "cannot tile: no ring fits"
expect "$({ row 3000000; echo '/#.#'; } | answer --effort 100)" \
  "undecided: found 0 rings (out of effort)"

# An L with two arms of that many squares. Arms of 10,000 make the largest box.
ell() { row "$1"; row "$(($1 - 1))" | sed 's|#|/#|g'; }
expect "$(ell 10000 | answer)" "tiles by slides, in a patch of 1 copy"
for command in screen draw; do
  status=0
  { echo '##/'; ell 200000; } | "$PROGRAM" $command > out 2> errors || status=$?
  expect "$status: $(cat out errors)" \
    "2: tiles: line 2: the shape's box has more than 100000000 places"
done

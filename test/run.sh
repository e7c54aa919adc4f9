#!/bin/sh
# Runs the built program, $PROGRAM, on every shape of a size, and on some very large shapes.
set -eu

expect() {
  test "$1" = "$2" || { echo "expected '$2', but got '$1'"; exit 1; }
}

# The counts are from Myers's tables of tilings and Kaplan's of Heesch numbers.
"$PROGRAM" list 12 --mirrors | "$PROGRAM" screen --mirrors > out 2> totals
expect "$(cat totals)" \
  "63600 screened: 23449 can tile (23227 by outline, 222 by packing), 40151 cannot, 0 undecided"
expect "$(cut -f1 out | sort -u | grep -c .)" 63600
expect "$(grep -c 'by slides' out)" 2712
expect "$(grep -c 'by half turns' out)" 17193
expect "$(grep -c 'takes 1 ring' out)" 18038
expect "$(grep -c 'takes 2 rings' out)" 41

# These two need the bans, and the general search takes seconds to agree.
expect "$(printf '##.##/####./####./..#..\n...###/..##../####../###.../.#....\n' |
  "$PROGRAM" screen --mirrors 2> totals | cut -f2 | tr '\n' ';')" \
  "tiles by packing, in a patch of 20 copies;cannot tile: it takes 3 rings and no more;"

# Just below the default effort there are no shortcuts, and every byte has to be the same.
for mirrors in "" --mirrors; do
  "$PROGRAM" list 11 $mirrors > shapes
  "$PROGRAM" draw $mirrors shapes | cksum > quick
  "$PROGRAM" draw $mirrors --effort 9999 shapes | cksum | cmp - quick
done

# A verdict doesn't depend on the other shapes, even where the effort runs out.
"$PROGRAM" list 10 > shapes
"$PROGRAM" screen --effort 1 shapes 2> totals | sort > forward
sort -r shapes | "$PROGRAM" screen --effort 1 2> totals | sort > backward
grep -q 'out of effort' forward
cmp forward backward

"$PROGRAM" screen shapes 2> totals | sort > forward
sort -r shapes | "$PROGRAM" screen 2> totals | sort | cmp - forward

row() { head -c "$1" /dev/zero | tr '\0' '#'; }
answer() { "$PROGRAM" screen "$@" 2> totals | cut -f2; }

# This needs 20 copies. The general search runs out of effort on boards of 14.
needs_twenty=....##/....##/..########/..########/..########/..########/####..####/####..####
expect "$(echo "$needs_twenty" | answer --mirrors --copies 19)" \
  "undecided: found 5 rings, and no patch of up to 19 copies"

expect "$(row 10000 | answer)" "tiles by slides, in a patch of 1 copy"
expect "$({ row 500; echo '/#.#/###'; } | answer)" "cannot tile: no ring fits"
expect "$({ row 3000000; echo '/#.#/###'; } | answer --effort 100)" \
  "undecided: found 0 rings (out of effort)"

#!/bin/sh
# Checks the verdicts of $PROGRAM against known ones, for every shape of a size and some hard ones.
set -eu
. "$(dirname "$0")/helpers.sh"

# The counts are from Myers's tables of tilings and Kaplan's of Heesch numbers.
"$PROGRAM" list 12 --mirrors | "$PROGRAM" screen --mirrors > out 2> totals
expect "$(cat totals)" \
  "63600 screened: 23449 can tile (23227 by outline, 222 by packing), 40151 cannot, 0 undecided"
expect "$(cut -f1 out | sort -u | grep -c .)" 63600
expect "$(grep -c 'by slides' out)" 2712
expect "$(grep -c 'by half turns' out)" 17193
expect "$(grep -c 'takes 1 ring' out)" 18038
expect "$(grep -c 'takes 2 rings' out)" 41

"$PROGRAM" list 14 --mirrors | "$PROGRAM" screen --mirrors > /dev/null 2> totals
expect "$(cat totals)" \
  "901971 screened: 109104 can tile (108204 by outline, 900 by packing), 792867 cannot, 0 undecided"

# These two need the bans, and the general search takes seconds to agree.
expect "$(printf '##.##/####./####./..#..\n...###/..##../####../###.../.#....\n' |
  answer --mirrors | tr '\n' ';')" \
  "tiles by packing, in a patch of 20 copies;cannot tile: it takes 3 rings and no more;"

# This needs 20 copies. The general search runs out of effort on boards of 14.
needs_twenty=....##/....##/..########/..########/..########/..########/####..####/####..####
expect "$(echo "$needs_twenty" | answer --mirrors --copies 19)" \
  "undecided: found 5 rings, and no patch of up to 19 copies"

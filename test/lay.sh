#!/bin/sh
# Lays the largest rooms with $PROGRAM, and a small one with every shape of 10 squares.
set -eu
. "$(dirname "$0")/helpers.sh"

# Each run takes a few seconds of the processor's time at most.
ulimit -t 60

# Takes a room's drawing and lay's answers. Puts each tile back where its line says, and checks the
# cover, the cuts and the totals. Prints how many layouts there were.
read_back() {
  awk -F '\t' '
    function refuse(why) { print name ": " why; is_refused = 1; exit 1 }
    function finish() {
      if (totals !~ /flipped/) return
      if (covered != area) refuse("there is a gap")
      counted = tiles (tiles == 1 ? " tile (" : " tiles (") (tiles - cut) " whole, " cut " cut), "
      sub(/, pattern reversed$/, "", totals)
      if (totals != counted flipped " flipped") refuse("the totals are wrong")
      layouts++
    }
    NR == FNR {
      for (x = 1; x <= length($0); x++) if (substr($0, x, 1) == "#") { room[FNR * 2000 + x] = 0; area++ }
      next
    }
    $1 != "" { finish(); name = $1; totals = $2; line = FNR; covered = tiles = cut = flipped = 0; next }
    {
      tiles++; cut += ($4 ~ /x/); flipped += ($5 == "flipped")
      height = split($4, rows, "/")
      for (top = 1; top < height && rows[top] !~ /#/; top++) {}
      corner = ($3 - top) * 2000 + $2 - index(rows[top], "#")
      for (y = 1; y <= height; y++) for (x = 1; x <= length(rows[y]); x++) {
        mark = substr(rows[y], x, 1); at = corner + y * 2000 + x
        if (mark != "." && (mark == "#") != (at in room)) refuse("a square is marked wrongly")
        if (mark == "#" && room[at] == line) refuse("there is an overlap")
        if (mark == "#") { room[at] = line; covered++ }
      }
    }
    END { if (!is_refused) { finish(); print layouts } }
  ' "$1" "$2"
}

# Takes a width and a height, and how far apart the pillars are. A gap of 1 gives none.
pillared() {
  awk -v width="$1" -v height="$2" -v gap="$3" 'BEGIN {
    for (x = 0; x < width; x++) { open = open "#"; broken = broken (x % gap == 1 ? "." : "#") }
    for (y = 0; y < height; y++) print (y % gap == 1 ? broken : open)
  }'
}

totals() { "$PROGRAM" lay "$@" > out; head -n 1 out | cut -f2; }

expect "$(echo '#' | totals 1000x1000)" "1000000 tiles (1000000 whole, 0 cut), 0 flipped"
expect "$(row 20 | totals 1000x1000 --plan)" "50000 tiles (50000 whole, 0 cut), 0 flipped"
expect "$(grep -c '' out)" 2002

# It has 99 patterns, and in the small room a million placings tie.
for _ in $(seq 50); do row 50; echo; done > square
expect "$(totals 999x997 square)" "400 tiles (361 whole, 39 cut), 0 flipped"
expect "$(totals 1x1 square)" "1 tile (0 whole, 1 cut), 0 flipped"

# The second has a patch of 20 copies, and nearly every offset of either is cut.
pillared 1000 1000 2 > room
{ row 20; printf '/\n##.##/####./####./..#..\n'; } | "$PROGRAM" lay room --mirrors > out
expect "$(read_back room out)" 2

# An L-shaped room, which this shape's pattern suits better reversed.
{ pillared 617 403 1; pillared 1000 597 1; } > room
expect "$(echo '#####/.#.#.' | totals room)" \
  "121519 tiles (120094 whole, 1425 cut), 0 flipped, pattern reversed"
expect "$(read_back room out)" 1

pillared 9 7 5 > room
for mirrors in '' --mirrors; do
  "$PROGRAM" list 10 $mirrors > shapes
  "$PROGRAM" lay room shapes $mirrors > out
  "$PROGRAM" screen shapes $mirrors > verdicts 2> errors
  expect "$(read_back room out)" "$(grep -c 'tiles by' verdicts)"
  expect "$(grep -v -e '^	' -e 'flipped$' -e 'flipped, pattern reversed$' out)" "$(grep -v 'tiles by' verdicts)"
done

# With mirrors, drawing a room backwards never saves a cut or a tile.
counts() { "$PROGRAM" lay "$1" shapes --mirrors | grep -v '^	' | cut -d ')' -f1; }
echo '#####/#####/##.#####/########/########' > hall
echo '...#####/...#####/#####.##/########/########' > backwards
counts hall > out
expect "$(grep -c '' out)" "$(grep -c '' shapes)"
expect "$(counts backwards)" "$(cat out)"

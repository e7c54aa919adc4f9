#!/bin/sh
# Runs $PROGRAM on huge shapes, for their verdicts, their time and their memory.
set -eu
. "$(dirname "$0")/helpers.sh"

slides="tiles by slides, in a patch of 1 copy"

# Takes a count and some text.
repeated() { yes "$2" | head -n "$1" | tr -d '\n'; }

square() { yes "$(row "$1")" | head -n "$1"; }

# An L with two arms of that many squares. Arms of 10,000 make the largest box.
ell() { row "$1"; row "$(($1 - 1))" | sed 's|#|/#|g'; }

# Takes the seconds allowed, and a command for the file named shape. It counts the processor's time,
# so a busy machine doesn't matter.
answer_within() {
  (ulimit -t "$1"; shift; exec "$PROGRAM" "$@" shape 2> errors) | cut -f2
}

# Screens the file named shape, and checks that the next shape gets its verdict too.
answer_before_next() {
  { cat shape; echo '##/'; } | "$PROGRAM" screen "$@" > out 2> totals
  expect "$(tail -n +2 out | cut -f2)" "$slides"
  head -n 1 out | cut -f2
}

# Long shapes get their verdicts, up to the largest box, and a larger box is refused.
check_limits() {
  expect "$(row 10000 | answer)" "$slides"
  expect "$({ row 500; echo '/#.#/###'; } | answer)" "cannot tile: no ring fits"
  expect "$({ row 3000000; echo '/#.#/###'; } | answer --effort 100)" "cannot tile: no ring fits"
  expect "$({ row 3000000; echo '/#.#'; } | answer --effort 100)" \
    "undecided: found 0 rings (out of effort)"
  expect "$(ell 10000 | answer)" "$slides"
  for command in screen draw; do
    status=0
    { echo '##/'; ell 200000; } | "$PROGRAM" $command > out 2> errors || status=$?
    expect "$status: $(cat out errors)" \
      "2: tiles: line 2: the shape's box has more than 100000000 places"
  done
}

# The time is in step with the size of a drawing.
check_time() {
  square 5000 > shape
  expect "$(answer_within 10 screen)" "$slides"
  expect "$(answer_within 10 screen --effort 0)" "undecided: found 0 rings (out of effort)"
  expect "$(answer_within 10 lay 5x5; cat errors)" "tiles: line 1: the shape is too large to lay"

  # Each of these has as many places. Between them, they have the most rows, runs, outline and holes.
  for case in row column comb zigzag sieve frame; do
    solid=$(row 5001)
    dotted="$(repeated 2500 '#.')#"
    verdict="undecided: found 0 rings (out of effort)"
    seconds=10
    case $case in
      row) repeated 5000 "$solid" ;;
      column) repeated 5000 "$(repeated 5000 '#/')"; seconds=20 ;;  # It has twice the bytes.
      comb) repeated 5000 "$dotted/"; echo "$solid" ;;
      zigzag) repeated 1250 "$solid/#/$solid/$(repeated 5000 .)#/" ;;
      sieve) repeated 2500 "$solid/$dotted/"; verdict="cannot tile: no ring fits" ;;
      frame)
        printf '%s/' "$solid"; repeated 5000 "#$(repeated 4999 .)#/"; echo "$solid"
        verdict="cannot tile: no ring fits" ;;
    esac > shape
    expect "$case $(answer_within $seconds screen --effort 1)" "$case $verdict"
  done

  # The largest box has four times as many.
  square 10000 > shape
  expect "$(answer_within 40 screen)" "$slides"
}

# A shape whose searches or picture would take gigabytes still gets its answer.
check_memory() {
  # Its sides are jagged, so that the outline search soon ends.
  awk 'BEGIN {
    for (x = 0; x < 2000; x++) {
      top = top (x * x % 101 < 50 ? "#" : ".")
      middle = middle "#"
      bottom = bottom (x * x % 103 < 50 ? "#" : ".")
    }
    print top "/" middle "/" bottom
  }' > shape
  expect "$(answer_before_next --copies 0 --effort 1000000000)" \
    "undecided: found 0 rings (too large)"
  expect "$(answer_before_next --copies 0)" "undecided: found 0 rings (out of effort)"

  { row 3000000; echo '/#.#/###'; } > shape
  expect "$(answer_before_next --rings 0 --effort 1000000000)" \
    "undecided: found 0 rings (too large)"
  expect "$(answer_before_next --rings 0)" "undecided: found 0 rings (out of effort)"

  # At the default effort, this is about the longest shape that starts on a second ring.
  { row 730; echo '/#..#'; } > shape
  expect "$(answer_before_next --copies 0)" "undecided: found 1 ring (out of effort)"

  for _ in 1 2 3 4; do ell 10000; echo; done > shape
  expect "$("$PROGRAM" draw shape | tr -d '#./' | tr '\n' ';')" "$(for _ in 1 2 3 4; do
    printf '  tiles by slides, in a patch of 1 copy;The shape is too large to draw;;'
  done)"
}

# One after another they'd take over a minute, so they run side by side, each in its own folder.
pids=''
for check in check_limits check_time check_memory; do
  mkdir $check
  (cd $check; $check) &
  pids="$pids $!"
done

status=0
for pid in $pids; do wait "$pid" || status=1; done
exit $status

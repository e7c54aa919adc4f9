#!/bin/sh
# Checks that $PROGRAM takes time in step with the size of a drawing.
set -eu

expect() {
  test "$1" = "$2" || { echo "expected '$2', but got '$1'"; exit 1; }
}

# Takes a count and some text.
repeated() { yes "$2" | head -n "$1" | tr -d '\n'; }

# Takes the seconds allowed, and a command for the file named shape. It counts the processor's time,
# so a busy machine doesn't matter.
answer_within() {
  (ulimit -t "$1"; shift; exec "$PROGRAM" "$@" shape 2> errors) | cut -f2
}

slides="tiles by slides, in a patch of 1 copy"

yes "$(repeated 5000 '#')" | head -n 5000 > shape
expect "$(answer_within 10 screen)" "$slides"
expect "$(answer_within 10 screen --effort 0)" "undecided: found 0 rings (out of effort)"
expect "$(answer_within 10 lay 5x5; cat errors)" "tiles: line 1: the shape is too large to lay"

# Each of these has as many places. Between them, they have the most rows, runs, outline and holes.
for case in row column comb zigzag sieve frame; do
  solid=$(repeated 5001 '#')
  dotted="$(repeated 2500 '#.')#"
  verdict="undecided: found 0 rings (out of effort)"
  seconds=10
  case $case in
    row) repeated 5000 "$solid" ;;
    column) repeated 5000 "$(repeated 5000 '#/')"; seconds=20 ;;  # Its drawing has twice the bytes.
    comb) repeated 5000 "$dotted/"; echo "$solid" ;;
    zigzag) repeated 1250 "$solid/#/$solid/$(repeated 5000 .)#/" ;;
    sieve) repeated 2500 "$solid/$dotted/"; verdict="cannot tile: no ring fits" ;;
    frame)
      printf '%s/' "$solid"; repeated 5000 "#$(repeated 4999 .)#/"; echo "$solid"
      verdict="cannot tile: no ring fits" ;;
  esac > shape
  expect "$case $(answer_within $seconds screen --effort 1)" "$case $verdict"
done

# The largest box has four times as many.
yes "$(repeated 10000 '#')" | head -n 10000 > shape
expect "$(answer_within 40 screen)" "$slides"

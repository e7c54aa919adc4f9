#!/bin/sh
# Checks that $PROGRAM takes time in step with the size of a drawing.
set -eu

expect() {
  test "$1" = "$2" || { echo "expected '$2', but got '$1'"; exit 1; }
}

# Takes a count and some text.
repeated() { yes "$2" | head -n "$1" | tr -d '\n'; }

# Takes the seconds allowed, and a command for the file named shape. It counts the processor's time,
# so a busy machine doesn't matter.
answer_within() {
  (ulimit -t "$1"; shift; exec "$PROGRAM" "$@" shape 2> errors) | cut -f2
}

slides="tiles by slides, in a patch of 1 copy"

yes "$(repeated 5000 '#')" | head -n 5000 > shape
expect "$(answer_within 10 screen)" "$slides"
expect "$(answer_within 10 screen --effort 0)" "undecided: found 0 rings (out of effort)"
expect "$(answer_within 10 lay 5x5; cat errors)" "tiles: line 1: the shape is too large to lay"

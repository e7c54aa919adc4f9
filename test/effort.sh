#!/bin/sh
# Checks that $PROGRAM gives up on a hard shape in about the time that README.md says.
set -eu

# Neither ring search can finish this shape's second ring.
verdict=$(echo '#########################/##########..#############' |
  timeout 120 "$PROGRAM" screen --mirrors --copies 0 | cut -f2)
echo "$verdict"
test "$verdict" = "undecided: found 1 ring (out of effort)"

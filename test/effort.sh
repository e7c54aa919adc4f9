#!/bin/sh
# Checks that $PROGRAM gives up on a hard shape in about the time that README.md says.
set -eu

# It takes under 30 seconds. This counts the processor's time, so a busy machine doesn't matter.
ulimit -t 120

# Neither ring search can finish this shape's second ring.
verdict=$(echo '#########################/##########..#############' |
  "$PROGRAM" screen --mirrors --copies 0 | cut -f2)
echo "$verdict"
test "$verdict" = "undecided: found 1 ring (out of effort)"

#!/bin/sh
# Screens every shape of 14 squares with $PROGRAM.
# The counts are from Myers's tables of polyomino tilings.
set -eu

totals=$("$PROGRAM" list 14 --mirrors | "$PROGRAM" screen --mirrors 2>&1 > /dev/null)
echo "$totals"
test "$totals" = \
  "901971 screened: 109104 can tile (108204 by outline, 900 by packing), 792867 cannot, 0 undecided"

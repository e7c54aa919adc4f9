#!/bin/sh
# Checks that a verdict of $PROGRAM doesn't depend on the other shapes, even where the effort runs
# out.
set -eu

# At twice their size, some shapes use up the shortcuts' effort, and at three times they only get
# the general searches.
"$PROGRAM" list 10 > shapes
sed 's|[#.]|&&|g; s|[#.][#.]*|&/&|g' shapes > doubled
sed 's|[#.]|&&&|g; s|[#.][#.]*|&/&/&|g' shapes > tripled

# Takes the fewest shapes of standard input that have to run out, and then any options.
expect_same_both_ways() {
  fewest=$1
  shift
  tee given | "$PROGRAM" screen --effort 1 "$@" 2> totals | sort > forward
  sort -r given | "$PROGRAM" screen --effort 1 "$@" 2> totals | sort | cmp - forward
  test "$(grep -c 'out of effort' forward)" -ge "$fewest" || { echo "too few ran out"; exit 1; }
}

paste -d '\n' shapes doubled | expect_same_both_ways 10
paste -d '\n' shapes doubled | expect_same_both_ways 50 --mirrors
paste -d '\n' shapes tripled | expect_same_both_ways 1000

"$PROGRAM" screen shapes 2> totals | sort > forward
sort -r shapes | "$PROGRAM" screen 2> totals | sort | cmp - forward

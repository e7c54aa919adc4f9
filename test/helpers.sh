# What the scripts share. They run in an empty folder, and $PROGRAM is the built program.

# Takes what came out, and then what should have.
expect() {
  test "$1" = "$2" || { echo "expected '$2', but got '$1'"; exit 1; }
}

# Prints that many squares.
row() { head -c "$1" /dev/zero | tr '\0' '#'; }

# Screens standard input with any options, and prints just the verdicts.
answer() { "$PROGRAM" screen "$@" 2> totals | cut -f2; }

# Takes the seconds allowed, and any options. Neither ring search can finish this bar's second ring.
# It counts the processor's time, so a busy machine doesn't matter.
expect_to_give_up_within() {
  verdict=$(ulimit -t "$1"; shift
    echo '#########################/##########..#############' | answer --mirrors --copies 0 "$@")
  expect "$verdict" "undecided: found 1 ring (out of effort)"
}

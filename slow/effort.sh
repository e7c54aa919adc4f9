#!/bin/sh
# Checks that $PROGRAM gives up on a hard shape in about the time that README.md says.
# The gate doesn't run it. Run it from an empty folder, with PROGRAM set to the built program.
set -eu
. "$(dirname "$0")/../test/helpers.sh"

# It takes 60 to 75 seconds.
expect_to_give_up_within 120

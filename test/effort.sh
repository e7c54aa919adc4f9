#!/bin/sh
# Checks that $PROGRAM gives up on a hard shape in a time that's in step with the effort.
# slow/effort.sh does the same at the default, which is five times as much.
set -eu
. "$(dirname "$0")/helpers.sh"

# It takes about 15 seconds.
expect_to_give_up_within 30 --effort 2000

#!/bin/sh
# Runs the built program, $PROGRAM, on every shape of a size.
set -eu

test "$("$PROGRAM" list 12 --mirrors | sort -u | wc -l)" -eq 63600

#!/bin/sh
# Tries the command line of the built program, $PROGRAM, in an empty folder.
set -eu

"$PROGRAM" --seed 7 > printed.svg
"$PROGRAM" --seed 7 --out saved.svg
cmp printed.svg saved.svg

"$PROGRAM" --help | grep -q usage

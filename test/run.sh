#!/bin/sh
# Tries the command line of the built program, $PROGRAM, in an empty folder.
set -eu

"$PROGRAM" > printed.svg
"$PROGRAM" --out saved.svg
cmp printed.svg saved.svg

"$PROGRAM" --help | grep -q usage

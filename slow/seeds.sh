#!/bin/sh
# Draws and measures 2,000 walks, since no proof says that every seed gives a drawing, and puts 400
# of them back together from their pieces at each size. It also checks what --shortest leaves of
# 200. It takes several minutes, so the gate doesn't run it. Run it from the project's top.
set -eu

stet build -o tmp/snowman
export PROGRAM="$PWD/tmp/snowman"

jobs=
for first in 0 250000 500000 999500; do
  (test/measure.py 500 "$first" && test/pieces.py 100 "$first" && test/specks.py 50 "$first") &
  jobs="$jobs $!"
done

status=0
for job in $jobs; do wait "$job" || status=1; done
exit "$status"

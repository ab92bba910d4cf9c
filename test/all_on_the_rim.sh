#!/bin/sh
# Draws a large scene with the built program, $PROGRAM, at the least and the greatest range. On every
# tenth of a degree, one target is exactly at the range, and the next is a little beyond it. All are
# running outward at the greatest speed. Then it checks which are in the plots, and where.
set -eu

for range in 0.25 96; do
  awk -v range="$range" 'BEGIN {
    print "own Own: east 10700, north -10700, heading 301.7, course 280, speed 1000"
    for (tenths = 0; tenths < 3600; tenths++) for (beyond = 0; beyond < 2; beyond++) {
      printf "target T: bearing %.1f, range %.6f, heading 0, course %.1f, speed 1000\n",
        tenths / 10, range + beyond / 1000000, tenths / 10
    }

    for (plot = 0; plot < 2; plot++) for (no = 1; no < 7200; no += 2) print no ". T" > "expected"
  }' > scene

  "$PROGRAM" scene --range "$range" --out all.svg
  grep -qF "The range is $range NM, and 3600 targets are beyond it." all.svg
  sed -n "s/<text class='name'.*>\([0-9]*\. T\)<.*/\1/p" all.svg > found
  cmp expected found
  test "$(grep -c "<text class='vessel'" all.svg)" = 7201

  # A hull is on the line after the group that places it.
  awk -F '[(,)]' '
    /class=.hull./ && pixels > 299.99 && pixels < 300.01 { on_rim++ }
    { pixels = sqrt($2 * $2 + $3 * $3) }
    END { exit on_rim != 7200 }' all.svg
done

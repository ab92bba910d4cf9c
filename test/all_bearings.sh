#!/bin/sh
# Draws a large scene with the built program, $PROGRAM: a target on every tenth of a degree, each
# pointing at own ship. Then it checks each row's relative bearing and label.
set -eu

awk 'BEGIN {
  print "own Own: east 5000, north -5000, heading 301.7, course 280, speed 1000"
  for (relative = 0; relative < 3600; relative++) {
    direction = (relative + 3017) % 3600
    printf "target T: bearing %.1f, range %.3f, heading %.1f, course %d, speed %d\n",
      direction / 10, 0.001 + relative, (direction + 1800) % 3600 / 10, relative % 360, relative % 1000

    off_bow = relative <= 1800 ? relative : 3600 - relative
    label = off_bow <= 60 ? "head-on" : off_bow < 1075 ? "crossing" : off_bow <= 1175 ? "doubtful" : "overtaking"
    printf "%05.1f°\n%s\n", relative / 10, label > "expected"
  }
}' > scene

"$PROGRAM" scene --out all.svg
sed -n "/class='roster'/,\$p" all.svg | grep -E "class='(relative|label)'" | sed 's/<[^>]*>//g' \
  | grep -v '^own ship$' > found
cmp expected found

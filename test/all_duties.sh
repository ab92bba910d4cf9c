#!/bin/sh
# Writes a large answer key with the built program, $PROGRAM: a target of each kind on every tenth of
# a degree, heading straight for own ship, who is stopped. Then it checks every line.
set -eu

awk 'BEGIN {
  print "own Own: east 5000, north -5000, heading 301.7, course 0, speed 0"
  print "no\tname\trange\ttrend\trelative\taspect\tlabel\tcpa\ttcpa\tgives-way\trule" > "expected"
  split("power sailing fishing restricted", kinds)
  for (k = 1; k <= 4; k++) for (relative = 0; relative < 3600; relative++) {
    direction = (relative + 3017) % 3600
    back = (direction + 1800) % 3600 / 10
    printf "target T: bearing %.1f, range 1, heading %.1f, course %.1f, speed 16, kind %s\n",
      direction / 10, back, back, kinds[k]

    off_bow = relative <= 1800 ? relative : 3600 - relative
    label = off_bow <= 60 ? "head-on" : off_bow < 1075 ? "crossing" : off_bow <= 1175 ? "doubtful" : "overtaking"
    duty = off_bow >= 1075 ? "target\t13" : k > 1 ? "own\t18" : off_bow <= 60 ? "both\t14" : relative < 1800 ? "own\t15" : "target\t15"
    printf "%d\tT\t1.00\tclosing\t%05.1f\t000.0\t%s\t0.00\t3.8\t%s\n", ++no, relative / 10, label, duty > "expected"
  }
}' > scene

"$PROGRAM" scene --table --cpa 0 --out found
cmp expected found

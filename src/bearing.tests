expect normalize(-1) == 3599
expect normalize(3600) == 0
expect relative(100, 3500) == 200
expect relative(3500, 100) == 3400
expect reciprocal(1800) == 0

expect read("045") == 450
expect read("112.5") == 1125
expect read("360") == 0
expect read(each("360.1", "-0.1", "12.34", "north", "", "99999999999999999999")) is none

expect show(5) == "000.5°"
expect show(2475) == "247.5°"

test "a bearing reads back as it was written" (bearing: Bearing) {
  expect read(show(bearing).trim_suffix("°")) == bearing
}

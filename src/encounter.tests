fn label_of(relative: Bearing, aspect: Bearing) -> Label {
  Encounter { bearing: relative, aspect }.label(usual_margins)
}

// The edges of each band, for a target in own ship's and for own ship in the target's.
expect label_of(each(1074, 2526), 0) == :crossing
expect label_of(each(1075, 1125, 1175, 2425, 2475, 2525), each(0, 900, 1800)) == :doubtful
expect label_of(each(0, 900, 1800), each(1075, 1125, 1175, 2425, 2475, 2525)) == :doubtful
expect label_of(each(1176, 1800, 2424), 0) == :overtaking
expect label_of(0, each(1176, 1800, 2424)) == :overtaking

// Head-on takes both bows.
expect label_of(each(0, 60, 3540), each(0, 60, 3540)) == :head_on
expect label_of(0, each(61, 3539)) == :crossing
expect label_of(each(61, 3539), 0) == :crossing

test "with no margin, only the line itself is doubtful" {
  exact = Margins { band: 0, head_on: 0 }
  expect Encounter { bearing: 1124, aspect: 0 }.label(exact) == :crossing
  expect Encounter { bearing: 1125, aspect: 0 }.label(exact) == :doubtful
  expect Encounter { bearing: 1126, aspect: 0 }.label(exact) == :overtaking
}

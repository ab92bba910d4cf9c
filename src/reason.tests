fn why(relative: Bearing, aspect: Bearing) -> Text {
  explain(Encounter { bearing: relative, aspect }, encounter.usual_margins)
}

expect why(450, 3150) == "She's on own ship's starboard side, and shows red."
expect why(3150, 450) == "She's on own ship's port side, and shows green."
expect why(900, 0) == "She's on own ship's starboard side, and shows red and green."
expect why(0, 900) == "She's dead ahead, and shows green."
expect why(20, 3590) == "Each has the other ahead, or nearly ahead."
expect why(1800, 0).starts_with("She's in own ship's stern sector")
expect why(0, 1800).starts_with("Own ship is in her stern sector")
expect why(1800, 1800) == "Each is in the other's stern sector."
expect why(1100, 0).starts_with("She's in own ship's band")
expect why(0, 2500).starts_with("Own ship is in her band")

test "the reason fits the label" (meeting: Encounter, margins: Margins) {
  sentence = explain(meeting, margins).lower_ascii()
  label = meeting.label(margins)
  expect sentence.contains("assume overtaking") == (label == :doubtful)
  expect sentence.contains("stern sector") == (label == :overtaking)
  expect sentence.contains("nearly ahead") == (label == :head_on)
  expect sentence.contains("shows") == (label == :crossing)
}

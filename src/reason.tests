import ./model

fn why(relative: Bearing, aspect: Bearing) -> Text {
  explain(Encounter { bearing: relative, aspect }, encounter.usual_margins)
}

expect why(450, 3150) == "She's on own ship's starboard side, and shows red."
expect why(3150, 450) == "She's on own ship's port side, and shows green."
expect why(900, 0) == "She's on own ship's starboard side, and shows red and green."
expect why(0, 900) == "She's dead ahead, and shows green."
expect why(20, 3590) == "Each has the other ahead, or nearly ahead."
expect why(1800, 0) == "She's in own ship's stern sector, and is overtaking if coming up."
expect why(0, 1800) == "Own ship is in her stern sector, and is overtaking if coming up."
expect why(1800, 1800) == "Each is in the other's stern sector."
expect why(1100, 0) == "She's in own ship's band, and must assume overtaking if coming up."
expect why(0, 2500) == "Own ship is in her band, and must assume overtaking if coming up."
expect why(1100, 1800) == "Each is abaft the other's beam. Assume overtaking if one comes up."

test "the reason fits the label" (meeting: Encounter, margins: Margins) {
  sentence = explain(meeting, margins).lower_ascii()
  label = meeting.label(margins)
  expect sentence.contains("assume overtaking") == (label == :doubtful)
  expect sentence.contains("stern sector") == (label == :overtaking)
  expect sentence.contains("nearly ahead") == (label == :head_on)
  expect sentence.contains("shows") == (label == :crossing)
}

test "the reason names the right vessel, side and light" {
  margins = Margins { band: each(0, 5, 22.5), head_on: each(0, 6, 22.5) }
  for relative in model.telling_angles() {
    for aspect in model.telling_angles() {
      expect explain(Encounter { bearing: relative, aspect }, margins)
        .starts_with(model_opening(model.Meeting { bearing: relative, aspect }, margins))
    }
  }
}

fn model_opening(meeting: model.Meeting, margins: Margins) -> Text {
  (she_may_overtake, own_may_overtake) = (
    model.is_in_band(meeting.bearing, margins) or model.is_astern(meeting.bearing),
    model.is_in_band(meeting.aspect, margins) or model.is_astern(meeting.aspect),
  )
  match (meeting.label(margins), she_may_overtake, own_may_overtake) {
    ("doubtful", true, true) => "Each is abaft the other's beam"
    ("doubtful", true, false) => "She's in own ship's band"
    ("doubtful", false, true) => "Own ship is in her band"
    ("overtaking", true, true) => "Each is in the other's stern sector"
    ("overtaking", true, false) => "She's in own ship's stern sector"
    ("overtaking", false, true) => "Own ship is in her stern sector"
    ("head-on", _, _) => "Each has the other ahead"
    else => "She's {model_side(meeting.bearing)}, and shows {model_lights(meeting.aspect)}."
  }
}

table model_side(relative: Int) -> Str {
  0        => "dead ahead"
  1..=1800 => "on own ship's starboard side"
  else     => "on own ship's port side"
}

table model_lights(aspect: Int) -> Str {
  0        => "red and green"
  1..=1800 => "green"
  else     => "red"
}

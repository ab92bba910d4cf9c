import ./model

fn answer(relative: Bearing, aspect: Bearing, own: Kind = :power, target: Kind = :power) -> Text {
  found = decide(Encounter { bearing: relative, aspect }, own, target, encounter.usual_margins)
  "{found.gives_way} {found.rule}"
}

// Overtaking comes before the kinds, from the forward edge of the band.
expect answer(each(1075, 1800, 2525), 0, each(Kind.all), each(Kind.all)) == "target 13"
expect answer(0, each(1075, 1800, 2525), each(Kind.all), each(Kind.all)) == "own 13"
expect answer(each(1075, 1800), each(1800, 2525), each(Kind.all), each(Kind.all)) == "both 13"
expect answer(1074, 3174, :fishing, :restricted) == "own 18"

// The kinds come before the sides.
expect answer(450, 3150, :sailing, :power) == "target 18"
expect answer(3150, 450, :sailing, :fishing) == "own 18"
expect answer(each(0, 450), each(0, 3150), :sailing, :sailing) == "unknown 12"
expect answer(each(0, 450), each(0, 3150), :fishing, :fishing) == "both 8"
expect answer(each(0, 450), each(0, 3150), :restricted, :restricted) == "both 8"

// Two power vessels.
expect answer(each(0, 60, 3540), each(0, 60, 3540)) == "both 14"
expect answer(450, each(0, 3150)) == "own 15"
expect answer(each(0, 3150), 450) == "target 15"
expect answer(0, 2700) == "own 15"
expect answer(2700, 0) == "target 15"
expect answer(each(1, 91), 91) == "both 8"
expect answer(each(3599, 3486), 3486) == "both 8"

test "the answer matches a model, on both sides of every edge" {
  margins = Margins { band: each(0, 5, 22.5), head_on: each(0, 6, 22.5) }
  (own, target) = (each(Kind.all), each(Kind.all))
  for relative in model.telling_angles() {
    for aspect in model.telling_angles() {
      found = decide(Encounter { bearing: relative, aspect }, own, target, margins)
      expect (found.gives_way.name, found.rule)
        == model.Meeting { bearing: relative, aspect }.duty(own, target, margins)
    }
  }
}

import random
import ./approach { usual_limits }
import ./bearing { Bearing }
import ./encounter { usual_margins }
import ./scene { Knots }
import ./scene_file

const northbound = Vessel { name: "Own", east: 0.0, north: 0.0, heading: 0, course: 0, speed: 10.0 }

fn one_mile_ahead(heading: Bearing, course: Bearing, speed: Knots) -> Sighting {
  target = Vessel { name: "Target", east: 0.0, north: 1.0, heading, course, speed }
  sight(northbound, target, usual_margins, usual_limits)
}

test "reciprocal headings are head-on, and reciprocal tracks aren't" {
  expect one_mile_ahead(1800, 1600, 10.0).label == :head_on
  expect one_mile_ahead(1600, 1800, 10.0).label == :crossing
  expect one_mile_ahead(1600, 1800, 10.0).encounter == Encounter { bearing: 0, aspect: 200 }
}

test "the trend goes by the tracks" (heading: Bearing) {
  expect one_mile_ahead(heading, 0, 9.0).trend == :closing
  expect one_mile_ahead(heading, 0, 10.0).trend == :steady
  expect one_mile_ahead(heading, 0, 11.0).trend == :opening
  expect one_mile_ahead(heading, 1800, 11.0).trend == :closing
}

test "only a closing target has a closest approach" (heading: Bearing) {
  expect one_mile_ahead(heading, 0, 9.0).approach?.tcpa == 60.0
  expect one_mile_ahead(heading, 0, 9.95).approach?.tcpa == 1200.0
  expect one_mile_ahead(heading, 0, each(9.951, 10.0, 11.0)).approach is none
}

test "there's a risk up to both limits, by the rounded figures" {
  (east, north, cpa, tcpa, is_a_risk) = each(
    (1.004, 2.001, 100, 60, true),
    (1.006, 2.001, 100, 60, false),
    (1.004, 2.004, 100, 60, false),
    (0.004, 0.034, 0, 1, true),
    (0.006, 0.034, 0, 1, false),
    (0.004, 0.036, 0, 1, false),
    (20.0, 20.0, 2000, 600, true),
    (0.0, -0.01, 2000, 600, false),
  )
  slower = Vessel { ..northbound, east, north, speed: 8.0 }
  limits = Limits { cpa: approach.Cpa.units(cpa), tcpa }
  expect (sight(northbound, slower, usual_margins, limits).duty is not none) == is_a_risk
}

test "no course or speed changes a label" (heading: Bearing, course: Bearing, speed: Knots) {
  expect one_mile_ahead(heading, course, speed).label == one_mile_ahead(heading, 0, 0.0).label
}

test "a range is steady below 0.05 knots, at any speed" {
  for knots in 1..1000 {
    own = Vessel { ..northbound, speed: F64(knots) }
    for (thousandths, expected) in [
      (-50, Trend.closing),
      (-49, :steady),
      (49, :steady),
      (50, :opening),
    ] {
      ahead = Vessel { ..own, north: 1.0, speed: F64(knots * 1000 + thousandths) / 1000.0 }
      expect sight(own, ahead, usual_margins, usual_limits).trend == expected
    }
  }
}

test "own ship closes by her track, even if she's set astern" {
  anchored = Vessel { ..northbound, north: 1.0, speed: 0.0 }
  expect trend(Vessel { ..northbound, heading: 1800 }, anchored) == :closing
  expect trend(Vessel { ..northbound, course: 1800 }, anchored) == :opening
  expect trend(Vessel { ..northbound, course: 900 }, anchored) == :steady
}

test "the trend is what the range then does" (own: Vessel, other: Vessel, range: u8) {
  // A moment's run is short enough to show the rate.
  miles = 0.1 + F64(range) / 100.0
  target = Vessel { ..other, east: 0.6 * miles, north: -0.8 * miles }
  (east, north) = (run(target).0 - run(own).0, run(target).1 - run(own).1)
  knots = ((target.east + east).hypot(target.north + north) - miles) * 1e11
  found = sight(Vessel { ..own, east: 0.0, north: 0.0 }, target, usual_margins, usual_limits).trend
  match found {
    :closing => expect knots < -0.049
    :steady => expect knots.abs() < 0.051
    :opening => expect knots > 0.049
  }
}

// Returns how far east and north she goes in 1e-11 hours.
fn run(vessel: Vessel) -> (F64, F64) {
  course = (F64(vessel.course) / 10.0).to_radians()
  (vessel.speed * course.sin() * 1e-11, vessel.speed * course.cos() * 1e-11)
}

const units_per_mile = 10_000_000_000

// Rounds in whole numbers, so that halfway is exactly halfway.
fn model_figure(units: Int) -> Text {
  (places, steps_per_mile) = if units < units_per_mile / 10 { (3, 1000) } else { (2, 100) }
  step = units_per_mile / steps_per_mile
  steps = (units + step / 2) / step
  "{steps / steps_per_mile}.{(steps % steps_per_mile).zero_pad(places)}"
}

fn as_miles(units: Int) -> Text {
  "{units / units_per_mile}.{(units % units_per_mile).zero_pad(10)}"
}

test "a range has one figure on any bearing, and halfway rounds up" (seed: u64) {
  var rng = random.new(seed)
  (east, north) = [(0, 0), (70, 40), (10_700, 10_700)][rng.below(3)]

  // It's halfway between two figures or at 0.1, or else it's a hair to either side.
  thousandth = units_per_mile / 1000
  edge = each(
    thousandth * (1 + rng.below(99)) + thousandth / 2,
    thousandth * 100,
    thousandth * (105 + 10 * rng.below(9000)),
  )
  units = edge + each(-1, 0, 1)

  var places = List.filled_by(24, _ => {
    tenths = rng.below(3600)
    "bearing {tenths / 10}.{tenths % 10}, range {as_miles(units)}"
  })

  // The same distance, as the long side of a 3, 4, 5 triangle.
  if units % 5 == 0 {
    (x, y) = (east * units_per_mile + units / 5 * 3, north * units_per_mile + units / 5 * 4)
    places.push("east {as_miles(x)}, north {as_miles(y)}")
  }

  var text = "own A: east {east}, north {north}, heading 0, course 0, speed 0\n"
  for place in places {
    text.add("target B: {place}, heading 0, course 0, speed 0\n")
  }

  for seen in sight_all(scene_file.parse(text), usual_margins, usual_limits) {
    expect seen.range_figure() == model_figure(units)
  }
}

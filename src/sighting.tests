import ./bearing { Bearing }
import ./encounter { usual_margins }
import ./scene { Knots }

const northbound = Vessel { name: "Own", east: 0.0, north: 0.0, heading: 0, course: 0, speed: 10.0 }

fn one_mile_ahead(heading: Bearing, course: Bearing, speed: Knots) -> Sighting {
  target = Vessel { name: "Target", east: 0.0, north: 1.0, heading, course, speed }
  sight(northbound, target, usual_margins)
}

test "reciprocal headings are head-on, and reciprocal tracks aren't" {
  expect one_mile_ahead(1800, 1600, 10.0).label == :head_on
  expect one_mile_ahead(1600, 1800, 10.0).label == :crossing
  expect one_mile_ahead(1600, 1800, 10.0).encounter == Encounter { bearing: 0, aspect: 200 }
}

test "the trend goes by the tracks" (heading: Bearing) {
  expect one_mile_ahead(heading, 0, 9.0).trend == :closing
  expect one_mile_ahead(heading, 0, 10.0).trend == :steady
  expect one_mile_ahead(heading, 0, 11.0).trend == :opening
  expect one_mile_ahead(heading, 1800, 11.0).trend == :closing
}

test "no course or speed changes a label" (heading: Bearing, course: Bearing, speed: Knots) {
  expect one_mile_ahead(heading, course, speed).label == one_mile_ahead(heading, 0, 0.0).label
}

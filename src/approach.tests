import ./bearing { Bearing }
import ./model
import ./scene { Knots, Miles }

const northbound = Vessel { name: "Own", east: 0.0, north: 0.0, heading: 0, course: 0, speed: 10.0 }

fn figures(east: Miles, north: Miles, course: Bearing, speed: Knots) -> Text {
  found = closest(northbound, Vessel { ..northbound, east, north, course, speed })
  "{found.cpa} {found.tcpa}"
}

expect figures(3.0, 3.0, 2700, 10.0) == "0.00 18.0"
expect figures(0.0, 1.0, 2700, 5.0) == "0.45 4.8"
expect figures(-1.004, 5.0, 1800, 10.0) == "1.00 15.0"
expect figures(-1.006, 5.0, 1800, 10.0) == "1.01 15.0"
expect figures(0.0, 2.001, 0, 8.0) == "0.00 60.0"
expect figures(0.0, 2.004, 0, 8.0) == "0.00 60.1"
expect figures(0.0, 10_800.0, 0, 9.95) == "0.00 12960000.0"

test "a figure that's exactly halfway rounds up, however the scene is turned" {
  for course in 0..3600 {
    own = Vessel { ..northbound, east: 70.0, north: -40.0, course }
    ahead = scene.toward(course)
    place = ahead + ahead.perpendicular() * 1.005
    target = Vessel { ..own, east: own.east + place.x, north: own.north + place.y, speed: 6.0 }
    found = closest(own, Vessel { ..target, course: bearing.reciprocal(course) })
    expect found.cpa == 1.01 and found.tcpa == 3.8
  }
}

test "at the TCPA she's at the CPA, and she's never nearer" (own: Vessel, target: Vessel) {
  if not model.is_closing(own, target) { return }
  found = closest(own, target)
  (miles, minutes) = model.closest_approach(own, target)
  expect (F64(found.cpa) - miles).abs() < 0.005001 and (F64(found.tcpa) - minutes).abs() < 0.0501

  place = model.offset_after(own, target, minutes)
  expect (found.offset - place).length() < 1e-6 and (place.length() - miles).abs() < 1e-6
  for part in [0.0, 0.5, 0.99, 1.01, 2.0] {
    expect model.offset_after(own, target, part * minutes).length() > miles - 1e-6
  }
}

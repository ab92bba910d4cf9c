fn vessel_at(east: Miles, north: Miles) -> Vessel {
  Vessel { name: "A", east, north, heading: 0, course: 0, speed: 0.0 }
}

test "bearings run clockwise from north" {
  own = vessel_at(1.0, 1.0)
  expect own.bearing_to(vessel_at(1.0, 2.0)) == 0
  expect own.bearing_to(vessel_at(4.0, 5.0)) == 369
  expect own.bearing_to(vessel_at(2.0, 1.0)) == 900
  expect own.bearing_to(vessel_at(1.0, 0.0)) == 1800
  expect own.bearing_to(vessel_at(0.0, 1.0)) == 2700
  expect own.bearing_to(vessel_at(0.9999, 2.0)) == 0  // This is 359.99°, which rounds up to north.
  expect own.range_to(vessel_at(4.0, 5.0)) == 5.0
}

test "every bearing is found again, even at the least range and far from the origin" {
  own = vessel_at(10_000.0, -10_000.0)
  for direction in 0..3600 {
    step = toward(direction) * least_range
    expect own.bearing_to(vessel_at(own.east + step.x, own.north + step.y)) == direction
  }
}

test "motion follows the course, whatever the heading" (heading: Bearing) {
  vessel = Vessel { ..vessel_at(0.0, 0.0), heading, course: 2700, speed: 8.0 }
  expect vessel.velocity() == vec2(-8.0, 0.0)
}

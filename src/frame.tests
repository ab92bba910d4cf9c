const eastbound = Vessel {
  name: "A",
  east: 1.0,
  north: 2.0,
  heading: 900,
  course: 1800,
  speed: 5.0,
}

test "own ship's frame puts her bow up, and not her track" {
  to_the_north = Vessel { ..eastbound, north: 5.0 }
  expect north_up(eastbound).position(to_the_north) == vec2(0.0, 3.0)
  expect north_up(eastbound).velocity(eastbound) == vec2(0.0, -5.0)

  expect bow_up(eastbound).position(eastbound) == vec2(0.0, 0.0)
  expect bow_up(eastbound).position(to_the_north) == vec2(-3.0, 0.0)
  expect bow_up(eastbound).velocity(eastbound) == vec2(5.0, 0.0)
  expect bow_up(eastbound).direction(0) == 2700
}

test "every heading makes a frame, which turns vectors and bearings alike" {
  for heading in 0..3600 {
    frame = bow_up(Vessel { ..eastbound, heading })
    expected = scene.toward(frame.direction(eastbound.course)) * eastbound.speed
    expect (frame.velocity(eastbound) - expected).length() < 1e-12
  }
}

test "turning a scene leaves distances unchanged" (own: Vessel, a: Vessel, b: Vessel) {
  frame = bow_up(own)
  expect ((frame.position(a) - frame.position(b)).length() - a.range_to(b)).abs() < 1e-10
  expect (frame.position(a).length() - own.range_to(a)).abs() < 1e-10
}

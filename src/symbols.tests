import ./drawn

test "a hull is as large as tags and leaders are told, and no larger" {
  corners = drawn.only(drawn.read(hull("#ffffff").xml()), "hull").corners()
  from_keel = corners.map(corner => corner.x.hypot(max(corner.y.abs() - half_keel, 0.0)))
  expect from_keel.all(pixels => half_beam - 1.5 < pixels < half_beam)
}

// Plane geometry on the page, in pixels with y running down, for the tests that measure a sheet. It
// shares nothing with the program's.
import vectors { Vec2, vec2 }

pub type Point = Vec2<F64>

// Turns a step clockwise.
pub fn turned(step: Point, degrees: F64) -> Point {
  step.rotate(vec2(degrees.to_radians().cos(), degrees.to_radians().sin()))
}

// Returns a step's direction, in degrees clockwise from the top.
pub fn direction(step: Point) -> F64 { step.x.atan2(-step.y).to_degrees() }

pub fn same_angle(a: F64, b: F64) -> Bool {
  turns = (a - b) / 360.0
  (turns - turns.round()).abs() * 360.0 < 0.03
}

// It's upright, from its top left corner to its bottom right.
pub data Rectangle { low: Point, high: Point }

// Returns the smallest that has all these points.
pub fn Rectangle.around(points: [Point]) -> Rectangle {
  var found = Rectangle { low: points[0], high: points[0] }
  for point in points {
    found = Rectangle { low: found.low.min(point), high: found.high.max(point) }
  }

  found
}

pub fn Rectangle.size(self) -> Point { @high - @low }
pub fn Rectangle.middle(self) -> Point { @low.mix(@high, 0.5) }

// Returns them clockwise.
pub fn Rectangle.corners(self) -> List<Point> {
  [@low, vec2(@high.x, @low.y), @high, vec2(@low.x, @high.y)]
}

// Whether the other is inside this one, and touches none of its sides.
pub fn Rectangle.encloses(self, other: Rectangle) -> Bool {
  @low.x < other.low.x
    and other.high.x < @high.x
    and @low.y < other.low.y
    and other.high.y < @high.y
}

pub fn Rectangle.distance_to(self, point: Point) -> F64 {
  (point.max(@low).min(@high) - point).length()
}

// Whether two outlines neither touch nor overlap.
pub fn are_apart(a: [Point], b: [Point]) -> Bool { gap_between(a, b) > 0.0 }

// Returns the width of the widest strip that runs between two outlines, along a side of either.
// It's negative if they overlap. Each is convex and runs clockwise, and one may be a line or a
// point.
pub fn gap_between(a: [Point], b: [Point]) -> F64 {
  var widest = -F64.infinity()
  for (near, far) in [(a, b), (b, a)] {
    for index, corner in near {
      along = (near[(index + 1) % near.size] - corner).normalize() else continue
      outside = far.map(point => (point - corner).cross(along)).min() else panic("it has corners")
      widest = max(widest, outside)
    }
  }

  widest
}

test "a gap is measured to a point, a line or another outline" {
  card = Rectangle { low: vec2(0.0, 0.0), high: vec2(40.0, 20.0) }.corners()
  expect gap_between(card, [vec2(43.0, 5.0)]) == 3.0
  expect gap_between(card, [vec2(10.0, 5.0)]) == -5.0
  expect gap_between(card, [vec2(-9.0, 22.0), vec2(50.0, 22.0)]) == 2.0
  expect gap_between(card, card.map(corner => corner + vec2(5.0, -24.0))) == 4.0

  // No corner of either is inside the other.
  across = Rectangle { low: vec2(10.0, -9.0), high: vec2(20.0, 30.0) }.corners()
  expect not are_apart(card, across) and not are_apart(card, [vec2(40.0, 5.0)])
}

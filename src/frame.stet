// The two ways of looking at a scene. Both put own ship in the middle, and they differ only in
// which direction is up.
import vectors { Vec2, vec2 }
import extra/space
import ./bearing { Bearing }
import ./rotation_lemmas
import ./scene { Knots, Miles, Vessel }

// The cosine and sine of a turn. The prover can't see into trigonometry, so this is checked as each
// frame is made.
type Rotation = Vec2<F64>
  where it.x.abs() <= 1.0 and it.y.abs() <= 1.0 and (it.x * it.x + it.y * it.y - 1.0).abs() <= 1e-15

pub type Frame { east: Miles, north: Miles, up: Bearing, rotation: Rotation }

pub fn north_up(own: Vessel) -> Frame {
  claim result.direction(0) == 0

  centered_on(own, 0)
}

pub fn bow_up(own: Vessel) -> Frame {
  claim result.direction(own.heading) == 0

  centered_on(own, own.heading)
}

fn centered_on(own: Vessel, up: Bearing) -> Frame {
  // Bearings run clockwise and rotations counterclockwise, so turning by `up` brings it to the top.
  rotation = space.direction_from_degrees(F64(up) / 10.0)
  Frame { east: own.east, north: own.north, up, rotation }
}

// Returns where a true direction points, clockwise from the top of the picture.
pub fn Frame.direction(self, direction: Bearing) -> Bearing { bearing.relative(direction, @up) }

// Takes a vector that runs east and north, and returns it as one that runs to the right and upward.
pub fn Frame.turn(self, vector: Vec2<F64>) -> Vec2<F64> { vector.rotate(@rotation) }

// Returns where a vessel is, in miles to the right of own ship and above her.
pub fn Frame.position(self, vessel: Vessel) -> Vec2<F64> {
  @turn(vec2(vessel.east - @east, vessel.north - @north))
}

// Returns a vessel's motion over the ground, in knots to the right and upward.
pub fn Frame.velocity(self, vessel: Vessel) -> Vec2<F64> { @turn(vessel.velocity()) }

// No frame changes the distance between two vessels by more than a rounding error. A millionth of a
// nautical mile is under 2 mm.
pub proof fn distances_are_unchanged(frame: Frame, a: Vessel, b: Vessel) {
  claim ((frame.position(b) - frame.position(a)).length() - a.range_to(b)).abs() <= 1e-6

  // What's between the turned vessels is nearly the turned offset, which has the offset's length.
  between = frame.position(b) - frame.position(a)
  turned = a.offset_to(b).rotate(frame.rotation)
  origin = vec2(frame.east, frame.north)
  (from, to) = (vec2(a.east, a.north), vec2(b.east, b.north))
  rotation_lemmas.rotation_is_linear(origin, from, to, frame.rotation)
  rotation_lemmas.near_vectors_have_near_lengths(between, turned)
  rotation_lemmas.rotation_keeps_length(a.offset_to(b), frame.rotation)
}

// No frame changes the angle between two directions, such as a heading and a course.
pub proof fn angles_are_unchanged(frame: Frame, a: Bearing, b: Bearing) {
  claim bearing.relative(frame.direction(a), frame.direction(b)) == bearing.relative(a, b)
}

// A vessel's motion in a frame never depends on her heading.
pub proof fn motion_ignores_the_heading(frame: Frame, vessel: Vessel, heading: Bearing) {
  claim identical(frame.velocity(Vessel { ..vessel, heading }), frame.velocity(vessel))
}

// Own ship's track never turns or moves either frame.
pub proof fn frames_ignore_the_track(own: Vessel, course: Bearing, speed: Knots) {
  claim identical(north_up(Vessel { ..own, course, speed }), north_up(own))
  claim identical(bow_up(Vessel { ..own, course, speed }), bow_up(own))
}

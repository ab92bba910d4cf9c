// The vessels of a traffic situation, on a flat sea.
import vectors { Vec2, vec2 }
import extra/space
import ./bearing { Bearing }

// These two limits only keep the arithmetic finite. The first is halfway around the Earth.
pub type Miles = F64 where -10_800.0 <= it <= 10_800.0
pub type Knots = F64 where 0.0 <= it <= 1000.0

// One metre, in nautical miles. Any nearer, a target is on top of own ship and has no bearing.
pub const least_range = 1.0 / 1852.0

// In the order of Rule 18: each keeps out of the way of those that come after her.
pub type Kind = power | sailing | fishing | restricted

pub data Vessel {
  name: Text,
  east: Miles,
  north: Miles,
  heading: Bearing,  // where her bow points
  course: Bearing,   // where she's going, over the ground
  speed: Knots,      // over the ground
  kind: Kind = :power,
}

pub data Scene { title: Text, own: Vessel, targets: List<Vessel> }

// Own ship comes first.
pub fn Scene.vessels(self) -> List<Vessel> { [@own] + @targets }

// Returns the unit vector along a bearing, where y is toward 000° and x is toward 090°.
pub fn toward(direction: Bearing) -> Vec2<F64> {
  space.direction_from_degrees(F64(900 - direction) / 10.0)
}

// Returns where `other` is from this vessel, in miles east and north.
pub fn Vessel.offset_to(self, other: Vessel) -> Vec2<F64> {
  vec2(other.east - @east, other.north - @north)
}

pub fn Vessel.range_to(self, other: Vessel) -> F64 { @offset_to(other).length() }

// Returns the true bearing of `other`, to the nearest tenth of a degree.
pub fn Vessel.bearing_to(self, other: Vessel) -> Bearing {
  from_east = space.angle_of(@offset_to(other)).to_degrees()
  tenths = (900.0 - from_east * 10.0).round().to_int() else panic("an angle is finite")
  bearing.normalize(tenths)
}

// Returns her motion over the ground, in knots east and north.
pub fn Vessel.velocity(self) -> Vec2<F64> { toward(@course) * @speed }

// Directions, in whole tenths of a degree.

// An angle clockwise from north, or for a relative bearing, from a vessel's bow.
pub type Bearing = Int where 0 <= it <= 3599

// An angle as people write it. Its `units` are tenths.
pub type Degrees = Decimal(1)

pub const full_turn = 3600

pub fn normalize(tenths: Int) -> Bearing {
  claim (tenths - result) % 3600 == 0

  tenths.floor_mod(full_turn)
}

// Returns how a true direction lies from the bow of a vessel with this heading.
pub fn relative(direction: Bearing, heading: Bearing) -> Bearing {
  // Turning that far to starboard points the bow in that direction.
  claim (heading + result) % 3600 == direction

  normalize(direction - heading)
}

pub fn reciprocal(direction: Bearing) -> Bearing {
  claim (result - direction).abs() == 1800

  normalize(direction + full_turn / 2)
}

// Reads degrees from 0 to 360, which both mean north. Anything finer than a tenth is refused.
pub fn read(text: Str) -> Bearing? {
  tenths = (try Degrees.read(text)).units
  if 0 <= tenths <= full_turn { normalize(tenths) } else { none }
}

// Writes three figures and a tenth, as in 045.0.
pub fn figure(bearing: Bearing) -> Text { "{(bearing / 10).zero_pad(3)}.{bearing % 10}" }

pub fn show(bearing: Bearing) -> Text { "{figure(bearing)}°" }

// What own ship makes of each target.
import ./bearing
import ./encounter { Encounter, Label, Margins }
import ./scene { Scene, Vessel }

pub type Trend = closing | steady | opening

// A range that changes by less than this many knots is steady. The allowance is for rounding, which
// would otherwise put a rate of exactly 0.05 on either side, depending on the speeds.
const least_range_rate = 0.05 - 1e-9

pub data Sighting { encounter: Encounter, label: Label, range: F64, trend: Trend }

pub fn sight(own: Vessel, target: Vessel, margins: Margins) -> Sighting {
  // Both angles are measured from a heading, and along the same line of sight.
  claim (own.heading + result.encounter.bearing) % 3600 == own.bearing_to(target)
  claim (target.heading + result.encounter.aspect + 1800) % 3600 == own.bearing_to(target)
  claim result.label == result.encounter.label(margins)

  line_of_sight = own.bearing_to(target)
  meeting = Encounter {
    bearing: bearing.relative(line_of_sight, own.heading),
    aspect: bearing.relative(bearing.reciprocal(line_of_sight), target.heading),
  }

  Sighting {
    encounter: meeting,
    label: meeting.label(margins),
    range: own.range_to(target),
    trend: trend(own, target),
  }
}

// Returns one sighting for each target, in the same order.
pub fn sight_all(situation: Scene, margins: Margins) -> List<Sighting> {
  claim result.size == situation.targets.size
  claim every index, target in situation.targets {
    result[index].label == sight(situation.own, target, margins).label
  }

  situation.targets.map(target => sight(situation.own, target, margins))
}

// Unlike the label, this goes by the ground tracks.
fn trend(own: Vessel, target: Vessel) -> Trend {
  rate = (target.velocity() - own.velocity()).dot(own.offset_to(target)) / own.range_to(target)
  if rate.abs() < least_range_rate { :steady } else if rate < 0.0 { :closing } else { :opening }
}

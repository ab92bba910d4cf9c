// What own ship makes of each target.
import ./approach { Approach, Limits }
import ./bearing { Bearing }
import ./duty { Duty }
import ./encounter { Encounter, Label, Margins }
import ./rounding
import ./scene { Kind, Knots, Scene, Vessel }

pub type Trend = closing | steady | opening

// A range that changes by less than this many knots is steady.
const least_range_rate = 0.05 - rounding.range_rate_knots

pub data Sighting {
  encounter: Encounter,
  label: Label,
  range: F64,
  trend: Trend,
  approach: Approach?,  // if she's closing
  duty: Duty?,          // if there's a risk of collision
}

// In nautical miles. A range that's exactly halfway rounds up.
pub fn Sighting.range_figure(self) -> Text {
  miles = @range + rounding.range_figure_miles
  miles.to_fixed(if miles < 0.1 { 3 } else { 2 })
}

// The table and the answer key both give this for a figure that doesn't apply.
const no_figure = "-"

// Only a closing target has these two. `unit` follows the figure, if there is one.
pub fn Sighting.cpa_figure(self, unit: Str = "") -> Text {
  @approach.map(closest => "{closest.cpa}{unit}") else no_figure
}

pub fn Sighting.tcpa_figure(self, unit: Str = "") -> Text {
  @approach.map(closest => "{closest.tcpa}{unit}") else no_figure
}

// Only a target with a risk of collision has these two.
pub fn Sighting.gives_way_figure(self) -> Text { @duty?.gives_way.name else no_figure }
pub fn Sighting.rule_figure(self) -> Text { @duty?.rule.text() else no_figure }

pub fn sight(own: Vessel, target: Vessel, margins: Margins, limits: Limits) -> Sighting {
  // Both angles are measured from a heading, and along the same line of sight.
  claim (own.heading + result.encounter.bearing) % 3600 == own.bearing_to(target)
  claim (target.heading + result.encounter.aspect + 1800) % 3600 == own.bearing_to(target)
  claim result.label == result.encounter.label(margins)
  claim (result.approach is not none) == (result.trend == :closing)

  // Someone is named just if there's a risk, by the rounded figures.
  claim (result.duty is not none)
    == (result.approach is some(found)
      and found.cpa.units <= limits.cpa.units
      and found.tcpa.units <= 10 * limits.tcpa)
  claim if result.duty is some(found) {
    found == duty.decide(result.encounter, own.kind, target.kind, margins)
  }

  // A vessel that's overtaking with a risk, or must assume that she is, gives way whatever her
  // kind.
  claim if result.duty is some(found)
      and duty.is_in_band_or_astern(result.encounter.aspect, margins) {
    found.gives_way.has_own()
  }

  claim if result.duty is some(found)
      and duty.is_in_band_or_astern(result.encounter.bearing, margins) {
    found.gives_way.has_target()
  }

  line_of_sight = own.bearing_to(target)
  meeting = Encounter {
    bearing: bearing.relative(line_of_sight, own.heading),
    aspect: bearing.relative(bearing.reciprocal(line_of_sight), target.heading),
  }

  range_trend = trend(own, target)
  closest = if range_trend is :closing { approach.closest(own, target) } else { none }
  is_a_risk = closest is some(found) and found.is_a_risk(limits)
  Sighting {
    encounter: meeting,
    label: meeting.label(margins),
    range: own.range_to(target),
    trend: range_trend,
    approach: closest,
    duty: if is_a_risk { duty.decide(meeting, own.kind, target.kind, margins) } else { none },
  }
}

// Returns one sighting for each target, in the same order.
pub fn sight_all(situation: Scene, margins: Margins, limits: Limits) -> List<Sighting> {
  claim result.size == situation.targets.size
  claim every index, target in situation.targets {
    identical(result[index], sight(situation.own, target, margins, limits))
  }

  situation.targets.map(target => sight(situation.own, target, margins, limits))
}

// Unlike the label, this goes by the ground tracks.
fn trend(own: Vessel, target: Vessel) -> Trend {
  rate = (target.velocity() - own.velocity()).dot(own.offset_to(target)) / own.range_to(target)
  if rate.abs() < least_range_rate { :steady } else if rate < 0.0 { :closing } else { :opening }
}

// Neither vessel's course or speed has any say in the bearing, the aspect or the label.
pub proof fn tracks_never_change_a_label(
  own: Vessel,
  target: Vessel,
  margins: Margins,
  limits: Limits,
  courses: (Bearing, Bearing),
  speeds: (Knots, Knots),
) {
  spec other_own = Vessel { ..own, course: courses.0, speed: speeds.0 }
  spec other_target = Vessel { ..target, course: courses.1, speed: speeds.1 }
  claim if sight(own, target, margins, limits) returns a {
    if sight(other_own, other_target, margins, limits) returns b {
      a.encounter == b.encounter and a.label == b.label
    }
  }
}

// Neither vessel's heading has any say in whether the range is closing.
pub proof fn headings_never_change_a_trend(
  own: Vessel,
  target: Vessel,
  margins: Margins,
  limits: Limits,
  headings: (Bearing, Bearing),
) {
  spec other_own = Vessel { ..own, heading: headings.0 }
  spec other_target = Vessel { ..target, heading: headings.1 }
  claim if sight(own, target, margins, limits) returns a {
    if sight(other_own, other_target, margins, limits) returns b { a.trend == b.trend }
  }
}

// No heading or kind changes a closest approach, or whether there's a risk. Nor do the margins.
pub proof fn headings_and_kinds_never_change_a_risk(
  own: Vessel,
  target: Vessel,
  margins: (Margins, Margins),
  limits: Limits,
  headings: (Bearing, Bearing),
  kinds: (Kind, Kind),
) {
  spec other_own = Vessel { ..own, heading: headings.0, kind: kinds.0 }
  spec other_target = Vessel { ..target, heading: headings.1, kind: kinds.1 }
  claim if sight(own, target, margins.0, limits) returns a {
    if sight(other_own, other_target, margins.1, limits) returns b {
      identical(a.approach, b.approach) and (a.duty is none) == (b.duty is none)
    }
  }
}

// No kind or limit changes a label.
pub proof fn kinds_and_limits_never_change_a_label(
  own: Vessel,
  target: Vessel,
  margins: Margins,
  limits: (Limits, Limits),
  kinds: (Kind, Kind),
) {
  spec other_own = Vessel { ..own, kind: kinds.0 }
  spec other_target = Vessel { ..target, kind: kinds.1 }
  claim if sight(own, target, margins, limits.0) returns a {
    if sight(other_own, other_target, margins, limits.1) returns b { a.label == b.label }
  }
}

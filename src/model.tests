// The README's rules, worked out plainly. Keep this apart from the program's own functions, so that
// no slip can be in both. Angles are in tenths of a degree.
import vectors { Vec2, vec2 }
import ./approach { Limits }
import ./encounter { Margins }
import ./scale { Range }
import ./scene { Kind, Vessel }

pub data Meeting { bearing: Int, aspect: Int }

pub fn meeting(own: Vessel, target: Vessel) -> Meeting {
  degrees = (target.east - own.east).atan2(target.north - own.north).to_degrees()
  true_bearing = (degrees * 10.0).round().to_int() else panic("an angle is finite")
  Meeting {
    bearing: (7200 + true_bearing - own.heading) % 3600,
    aspect: (7200 + true_bearing + 1800 - target.heading) % 3600,
  }
}

pub fn is_in_band(relative: Int, margins: Margins) -> Bool {
  min((relative - 1125).abs(), (relative - 2475).abs()) <= margins.band.units
}

pub fn is_astern(relative: Int) -> Bool { 1125 < relative < 2475 }

pub fn Meeting.label(self, margins: Margins) -> Str {
  angles = [@bearing, @aspect]
  if angles.any(angle => is_in_band(angle, margins)) { return "doubtful" }
  if angles.any(is_astern) { return "overtaking" }
  reach = margins.head_on.units
  if angles.all(angle => angle <= reach or angle >= 3600 - reach) { "head-on" } else { "crossing" }
}

// Returns who gives way if there's a risk, and the rule's number.
pub fn Meeting.duty(self, own: Kind, target: Kind, margins: Margins) -> (Str, Int) {
  label = @label(margins)
  if label is "overtaking" | "doubtful" {
    own_is_behind = is_in_band(@aspect, margins) or is_astern(@aspect)
    target_is_behind = is_in_band(@bearing, margins) or is_astern(@bearing)
    return (
      if not target_is_behind { "own" } else if own_is_behind { "both" } else { "target" },
      13,
    )
  }

  if own != target {
    listed: [Kind; 4] = [:power, :sailing, :fishing, :restricted]
    earlier = listed.first_where(kind => kind == own or kind == target)
    return (if earlier == own { "own" } else { "target" }, 18)
  }

  if own == :sailing { return ("unknown", 12) }
  if own == :power and label == "head-on" { return ("both", 14) }
  if own == :power and not (is_starboard(@bearing) and is_starboard(@aspect)) {
    if is_starboard(@bearing) or (@bearing == 0 and @aspect > 1800) { return ("own", 15) }
    if is_starboard(@aspect) or (@aspect == 0 and @bearing > 1800) { return ("target", 15) }
  }

  ("both", 8)
}

fn is_starboard(relative: Int) -> Bool { 0 < relative < 1800 }

// The bow, the beams and the stern, and both sides of each edge that's made by the usual margins,
// the least and the greatest.
pub fn telling_angles() -> List<Int> {
  starboard = [
    0, 1, 60, 61, 225, 226, 899, 900, 1074, 1075, 1124, 1125, 1126, 1175, 1176, 1350, 1351, 1800,
  ]
  starboard.flat_map(angle => [angle, (3600 - angle) % 3600])
}

// Returns where a vessel is after some minutes, from where she started.
fn run(vessel: Vessel, minutes: F64) -> Vec2<F64> {
  course = (F64(vessel.course) / 10.0).to_radians()
  vec2(course.sin(), course.cos()) * (vessel.speed * minutes / 60.0)
}

// Returns where the target lies from own ship after some minutes, in miles east and north.
pub fn offset_after(own: Vessel, target: Vessel, minutes: F64) -> Vec2<F64> {
  vec2(target.east - own.east, target.north - own.north) + run(target, minutes) - run(own, minutes)
}

// The triangle that's drawn on a plotting sheet. The angle is in radians, between her motion
// relative to own ship and the line from her to own ship.
data Triangle { range: F64, knots: F64, angle: F64 }

fn triangle(own: Vessel, target: Vessel) -> Triangle {
  (back, motion) = (offset_after(target, own, 0.0), run(target, 60.0) - run(own, 60.0))
  Triangle {
    range: back.x.hypot(back.y),
    knots: motion.x.hypot(motion.y),
    angle: motion.x.atan2(motion.y) - back.x.atan2(back.y),
  }
}

pub fn is_closing(own: Vessel, target: Vessel) -> Bool {
  plotted = triangle(own, target)
  plotted.range > 0.0 and plotted.knots * plotted.angle.cos() > 0.05 - 1e-9
}

// Returns the miles and the minutes for a closing target, unrounded.
pub fn closest_approach(own: Vessel, target: Vessel) -> (F64, F64) {
  Triangle { range, knots, angle } = triangle(own, target)
  (range * angle.sin().abs(), 60.0 * range * angle.cos() / knots)
}

// Returns who gives way and the rule's number, if there's a risk of collision.
pub fn duty(own: Vessel, target: Vessel, margins: Margins, limits: Limits) -> (Str, Int)? {
  if not is_closing(own, target) { return none }

  // Each figure rounds to its limit until it's half a step over.
  (miles, minutes) = closest_approach(own, target)
  if miles > F64(limits.cpa) + 0.005 - 1e-8 or minutes > F64(limits.tcpa) + 0.05 - 1e-8 {
    return none
  }

  meeting(own, target).duty(own.kind, target.kind, margins)
}

// Returns what a tag says, for what's in the table's column.
pub fn in_words(gives_way: Str) -> Str {
  match gives_way {
    "own" => "own ship gives way"
    "target" => "target gives way"
    "both" => "both give way"
    "unknown" => "who gives way depends on the wind"
    "-" => ""
    else => panic("an unknown party")
  }
}

// Returns an angle as the sheet gives it, such as 045.0°.
pub fn in_degrees(tenths: Int) -> Text { "{(F64(tenths) / 10.0).to_fixed(1).pad_start(5, '0')}°" }

// Whether a target is in the plots. Her distance is judged to about a billionth of a mile.
pub fn is_shown(own: Vessel, target: Vessel, range: Range?) -> Bool {
  limit = range else return true
  (east, north) = (target.east - own.east, target.north - own.north)
  (east * east + north * north).sqrt() - F64(limit.units) / 100.0 < 1e-9
}

// Whether a vessel's run of some minutes ends beyond the range, from a point that stays still.
pub fn runs_past(middle: Vessel, vessel: Vessel, minutes: F64, range: Range?) -> Bool {
  limit = range else return false
  offset_after(middle, vessel, minutes).length() - F64(limit.units) / 100.0 > 1e-9
}

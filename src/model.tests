// The README's rules, worked out plainly. Keep this apart from the program's own functions, so that
// no slip can be in both. Angles are in tenths of a degree.
import ./encounter { Margins }
import ./scene { Vessel }

pub data Meeting { bearing: Int, aspect: Int }

pub fn meeting(own: Vessel, target: Vessel) -> Meeting {
  degrees = (target.east - own.east).atan2(target.north - own.north).to_degrees()
  true_bearing = (degrees * 10.0).round().to_int() else panic("an angle is finite")
  Meeting {
    bearing: (7200 + true_bearing - own.heading) % 3600,
    aspect: (7200 + true_bearing + 1800 - target.heading) % 3600,
  }
}

pub fn is_in_band(relative: Int, margins: Margins) -> Bool {
  min((relative - 1125).abs(), (relative - 2475).abs()) <= margins.band.units
}

pub fn is_astern(relative: Int) -> Bool { 1125 < relative < 2475 }

pub fn Meeting.label(self, margins: Margins) -> Str {
  angles = [@bearing, @aspect]
  if angles.any(angle => is_in_band(angle, margins)) { return "doubtful" }
  if angles.any(is_astern) { return "overtaking" }
  reach = margins.head_on.units
  if angles.all(angle => angle <= reach or angle >= 3600 - reach) { "head-on" } else { "crossing" }
}

pub fn written(tenths: Int) -> Text { "{(F64(tenths) / 10.0).to_fixed(1).pad_start(5, '0')}°" }

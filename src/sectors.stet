// The arcs around a vessel, measured from her bow. The labels and the pictures both take them from
// here, so that what's shaded is what's judged.
import ./bearing { Bearing, Degrees }

// 22.5 degrees abaft the starboard beam, where the sidelight ends and the sternlight begins.
const cutoff = 1125

// How far an arc reaches on each side of its middle. At 22.5 degrees, the band touches the beam.
pub type Margin = Degrees where 0 <= it <= 22.5, "has to be from 0 to 22.5 degrees"

// Runs clockwise from `from` to `to`, and includes both.
pub data Arc { from: Bearing, to: Bearing }

pub fn Arc.has(self, relative: Bearing) -> Bool {
  // It has just the bearings that a pen passes as it's drawn: clockwise from `from`, for its width.
  claim result == ((relative - @from + 3600) % 3600 <= @width())

  if @from <= @to { @from <= relative <= @to } else { relative >= @from or relative <= @to }
}

// In tenths of a degree.
pub fn Arc.width(self) -> Bearing {
  claim (@from + result) % 3600 == @to

  bearing.relative(@to, @from)
}

fn arc(from: Int, to: Int) -> Arc {
  Arc { from: bearing.normalize(from), to: bearing.normalize(to) }
}

pub type Light = masthead | green | red | stern

// Returns where a light can be seen from, by Rule 21.
pub fn Light.sector(self) -> Arc {
  match self {
    :masthead => arc(-cutoff, cutoff)
    :green => arc(0, cutoff)
    :red => arc(-cutoff, 0)
    :stern => arc(cutoff, -cutoff)
  }
}

// Returns the doubtful band on the starboard quarter, and its mirror on the port quarter.
pub fn doubtful_bands(margin: Margin) -> [Arc; 2] {
  reach = margin.units
  [arc(cutoff - reach, cutoff + reach), arc(-cutoff - reach, -cutoff + reach)]
}

pub fn nearly_ahead(margin: Margin) -> Arc { arc(-margin.units, margin.units) }

// Rule 21, in its own numbers. Each sidelight shows from dead ahead to 22.5 degrees abaft the beam
// on its side, the masthead light over both, and the sternlight for 67.5 degrees each side of aft.
pub proof fn lights_follow_rule_21(relative: Bearing) {
  spec green = Light.green.sector().has(relative)
  spec red = Light.red.sector().has(relative)
  claim green == (relative <= 900 + 225)
  claim red == (relative == 0 or relative >= 2700 - 225)
  claim Light.masthead.sector().has(relative) == (green or red)
  claim Light.stern.sector().has(relative) == ((relative - 1800).abs() <= 675)
}

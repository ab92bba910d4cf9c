// Labels a meeting of two vessels, by Rules 13 to 15. It goes by where each lies from the other's
// bow, as their lights do, so no track or speed comes into it.
import ./bearing { Bearing }
import ./sectors { Light, Margin }

pub table Label | text: Str {
  overtaking    | "overtaking"
  crossing      | "crossing"
  head_on       | "head-on"
  doubtful      | "doubtful"
}

pub data Margins { band: Margin, head_on: Margin }

// Annex I of the collision rules lets a light show up to 5 degrees past its sector.
pub const usual_margins = Margins { band: 5, head_on: 6 }

pub data Encounter {
  bearing: Bearing,  // of the target, from own ship's bow
  aspect: Bearing,   // of own ship, from the target's bow
}

// Where one vessel lies from the other. `astern` is what the bands leave of the stern sector.
pub type Zone = ahead | side | band | astern

pub fn zone(relative: Bearing, margins: Margins) -> Zone {
  if sectors.doubtful_bands(margins.band).any(band => band.has(relative)) { return :band }
  if Light.stern.sector().has(relative) { return :astern }
  if sectors.nearly_ahead(margins.head_on).has(relative) { :ahead } else { :side }
}

pub type Side = dead_ahead | starboard | port

// Only for a vessel that's forward of the stern sector.
pub fn side_of(relative: Bearing) -> Side {
  if relative == 0 { return :dead_ahead }
  if Light.green.sector().has(relative) { :starboard } else { :port }
}

table label_for(target: Zone, own: Zone) -> Label {
  :band   | _       => :doubtful
  _       | :band   => :doubtful
  :astern | _       => :overtaking
  _       | :astern => :overtaking
  :ahead  | :ahead  => :head_on
  _       | _       => :crossing
}

pub fn Encounter.label(self, margins: Margins) -> Label {
  // The rules, in their own words and numbers. Whatever isn't one of these three is crossing.
  spec in_doubt = is_in_band(@bearing, margins) or is_in_band(@aspect, margins)
  spec from_astern = abaft_the_beam(@bearing) > 225 or abaft_the_beam(@aspect) > 225
  claim (result == :doubtful) == in_doubt
  claim (result == :overtaking) == (from_astern and not in_doubt)
  claim (result == :head_on)
    == (max(off_the_bow(@bearing), off_the_bow(@aspect)) <= margins.head_on.units)

  // Whatever the margins, a vessel that may be overtaking is never told that she's crossing, which
  // could make her stand on.
  claim if result == :crossing {
    abaft_the_beam(@bearing) < 225 and abaft_the_beam(@aspect) < 225
  }

  label_for(zone(@bearing, margins), zone(@aspect, margins))
}

spec fn off_the_bow(relative: Int) -> Int { min(relative, 3600 - relative) }
spec fn abaft_the_beam(relative: Int) -> Int { off_the_bow(relative) - 900 }

spec fn is_in_band(relative: Int, margins: Margins) -> Bool {
  (abaft_the_beam(relative) - 225).abs() <= margins.band.units
}

// A target is doubtful, and so isn't crossing, exactly when either vessel is in a shaded arc.
pub proof fn shading_matches_the_label(encounter: Encounter, margins: Margins) {
  claim (encounter.label(margins) == :doubtful)
    == sectors.doubtful_bands(margins.band)
      .any(band => { band.has(encounter.bearing) or band.has(encounter.aspect) })
}

// A vessel that can see the other's sternlight is never told that they're crossing or head-on.
pub proof fn a_sternlight_is_never_crossing(encounter: Encounter, margins: Margins) {
  spec stern = Light.stern.sector()
  claim if stern.has(encounter.bearing) or stern.has(encounter.aspect) {
    encounter.label(margins) is :overtaking | :doubtful
  }
}

// The two vessels never disagree about what kind of meeting it is.
pub proof fn both_bridges_agree(a: Bearing, b: Bearing, margins: Margins) {
  claim Encounter { bearing: a, aspect: b }.label(margins)
    == Encounter { bearing: b, aspect: a }.label(margins)
}

// Says who gives way when there's a risk of collision, between two vessels that are in sight of
// each other in open water.
import ./bearing { Bearing }
import ./encounter { Encounter, Margins }
import ./scene { Kind }
import ./sectors { Light }

pub type Party = own | target | both | unknown

// `rule` is its number in the collision rules.
pub data Duty { gives_way: Party, rule: Int }

pub fn decide(meeting: Encounter, own: Kind, target: Kind, margins: Margins) -> Duty {
  own_overtakes = may_be_overtaking(meeting.aspect, margins)
  target_overtakes = may_be_overtaking(meeting.bearing, margins)
  if own_overtakes and target_overtakes { return Duty { gives_way: :both, rule: 13 } }
  if own_overtakes { return Duty { gives_way: :own, rule: 13 } }
  if target_overtakes { return Duty { gives_way: :target, rule: 13 } }

  if Int(own) < Int(target) { return Duty { gives_way: :own, rule: 18 } }
  if Int(target) < Int(own) { return Duty { gives_way: :target, rule: 18 } }

  match own {
    :sailing => Duty { gives_way: :unknown, rule: 12 }
    :power if meeting.label(margins) is :head_on => Duty { gives_way: :both, rule: 14 }
    :power => when_crossing(side(meeting.bearing), side(meeting.aspect))
    :fishing | :restricted => both_keep_clear
  }
}

// When no rule picks a vessel, each has to act to avoid a collision.
const both_keep_clear = Duty { gives_way: :both, rule: 8 }

// `relative` is where the vessel lies from the other's bow.
fn may_be_overtaking(relative: Bearing, margins: Margins) -> Bool {
  encounter.zone(relative, margins) is :band | :astern
}

type Side = dead_ahead | starboard | port

// Only for a vessel that's forward of the stern sector.
fn side(relative: Bearing) -> Side {
  if relative == 0 { return :dead_ahead }
  if Light.green.sector().has(relative) { :starboard } else { :port }
}

// Takes where each vessel lies from the other. One that has the other to port shows her red.
table when_crossing(target: Side, own: Side) -> Duty {
  :starboard  | :starboard  => both_keep_clear
  :starboard  | _           => Duty { gives_way: :own, rule: 15 }
  _           | :starboard  => Duty { gives_way: :target, rule: 15 }
  :dead_ahead | :port       => Duty { gives_way: :own, rule: 15 }
  :port       | :dead_ahead => Duty { gives_way: :target, rule: 15 }
  _           | _           => both_keep_clear
}

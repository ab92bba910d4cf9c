// Says who gives way when there's a risk of collision, between two vessels that are in sight of
// each other in open water.
import ./bearing { Bearing }
import ./encounter { Encounter, Margins, Side }
import ./scene { Kind }

pub type Party = own | target | both | unknown

// `rule` is its number in the collision rules.
pub data Duty { gives_way: Party, rule: Int }

pub fn decide(meeting: Encounter, own: Kind, target: Kind, margins: Margins) -> Duty {
  // The README's table, in its own words and numbers. First, which rule applies.
  spec own_is_behind = is_in_band_or_astern(meeting.aspect, margins)
  spec target_is_behind = is_in_band_or_astern(meeting.bearing, margins)
  spec neither_is_behind = not own_is_behind and not target_is_behind
  spec label = meeting.label(margins)
  spec both_power = own == :power and target == :power
  spec own_has_her = is_to_starboard_or_shows_red(meeting.bearing, meeting.aspect)
  spec target_has_her = is_to_starboard_or_shows_red(meeting.aspect, meeting.bearing)
  claim (result.rule == 13) == (label is :overtaking | :doubtful)
  claim (result.rule == 18) == (neither_is_behind and own != target)
  claim (result.rule == 12) == (neither_is_behind and own == :sailing and target == :sailing)
  claim (result.rule == 14) == (both_power and label == :head_on)
  claim (result.rule == 15) == (both_power and label == :crossing and own_has_her != target_has_her)

  // Then, whom it names.
  claim match result.rule {
    13 => result.gives_way.has_own() == own_is_behind
      and result.gives_way.has_target() == target_is_behind
    18 => result.gives_way
      == if place_in_list(own) < place_in_list(target) { :own } else { :target }
    12 => result.gives_way == :unknown
    15 => result.gives_way == if own_has_her { :own } else { :target }
    14 | 8 => result.gives_way == :both
    else => false
  }

  own_overtakes = may_be_overtaking(meeting.aspect, margins)
  target_overtakes = may_be_overtaking(meeting.bearing, margins)
  if own_overtakes and target_overtakes { return Duty { gives_way: :both, rule: 13 } }
  if own_overtakes { return Duty { gives_way: :own, rule: 13 } }
  if target_overtakes { return Duty { gives_way: :target, rule: 13 } }

  if Int(own) < Int(target) { return Duty { gives_way: :own, rule: 18 } }
  if Int(target) < Int(own) { return Duty { gives_way: :target, rule: 18 } }

  match own {
    :sailing => Duty { gives_way: :unknown, rule: 12 }
    :power if meeting.label(margins) is :head_on => Duty { gives_way: :both, rule: 14 }
    :power => when_crossing(encounter.side_of(meeting.bearing), encounter.side_of(meeting.aspect))
    :fishing | :restricted => both_keep_clear
  }
}

// When no rule picks a vessel, each has to act to avoid a collision.
const both_keep_clear = Duty { gives_way: :both, rule: 8 }

// `relative` is where the vessel lies from the other's bow.
fn may_be_overtaking(relative: Bearing, margins: Margins) -> Bool {
  encounter.zone(relative, margins) is :band | :astern
}

// Takes where each vessel lies from the other. One that has the other to port shows her red.
table when_crossing(target: Side, own: Side) -> Duty {
  :starboard  | :starboard  => both_keep_clear
  :starboard  | _           => Duty { gives_way: :own, rule: 15 }
  _           | :starboard  => Duty { gives_way: :target, rule: 15 }
  :dead_ahead | :port       => Duty { gives_way: :own, rule: 15 }
  :port       | :dead_ahead => Duty { gives_way: :target, rule: 15 }
  _           | _           => both_keep_clear
}

pub spec fn Party.has_own(self) -> Bool { self is :own | :both }
pub spec fn Party.has_target(self) -> Bool { self is :target | :both }

pub spec fn is_in_band_or_astern(relative: Int, margins: Margins) -> Bool {
  min(relative, 3600 - relative) >= 900 + 225 - margins.band.units
}

spec fn is_to_starboard_or_shows_red(relative: Int, aspect: Int) -> Bool {
  0 < relative < 1800 or (relative == 0 and aspect > 1800)
}

spec fn place_in_list(kind: Kind) -> Int {
  match kind {
    :power => 1
    :sailing => 2
    :fishing => 3
    :restricted => 4
  }
}

// If each bridge worked it out for herself, they'd never both stand on, or each wait for the other.
pub proof fn both_bridges_agree(a: Bearing, b: Bearing, kinds: (Kind, Kind), margins: Margins) {
  spec ours = decide(Encounter { bearing: a, aspect: b }, kinds.0, kinds.1, margins)
  spec theirs = decide(Encounter { bearing: b, aspect: a }, kinds.1, kinds.0, margins)
  claim ours.rule == theirs.rule and ours.gives_way.has_target() == theirs.gives_way.has_own()
  claim ours.gives_way.has_own() or theirs.gives_way.has_own() or kinds == (:sailing, :sailing)
}

// Says in a sentence why a target has her label.
import ./bearing { Bearing }
import ./encounter { Encounter, Margins, Side, Zone }
import ./sectors { Light }

pub fn explain(meeting: Encounter, margins: Margins) -> Text {
  target = encounter.zone(meeting.bearing, margins)
  own = encounter.zone(meeting.aspect, margins)
  if from_zones(target, own) is some(sentence) { return sentence }
  side = encounter.side_of(meeting.bearing)
  "She's {in_words(side)}, and shows {sidelights(meeting.aspect)}."
}

// Returns none for a crossing, which takes the sides to explain.
table from_zones(target: Zone, own: Zone) -> Str? {
  :astern          | :astern          => "Each is in the other's stern sector."
  :band or :astern | :band or :astern => "Each is abaft the other's beam. Assume overtaking if one comes up."
  :band            | _                => "She's in own ship's band, and must assume overtaking if coming up."
  _                | :band            => "Own ship is in her band, and must assume overtaking if coming up."
  :astern          | _                => "She's in own ship's stern sector, and is overtaking if coming up."
  _                | :astern          => "Own ship is in her stern sector, and is overtaking if coming up."
  :ahead           | :ahead           => "Each has the other ahead, or nearly ahead."
  _                | _                => none
}

table in_words(side: Side) -> Str {
  :dead_ahead => "dead ahead"
  :starboard  => "on own ship's starboard side"
  :port       => "on own ship's port side"
}

fn sidelights(aspect: Bearing) -> Text {
  lights: List<Light> = [:red, :green]
  lights.filter(light => light.sector().has(aspect)).map(light => light.name).join(" and ")
}

// Says in a sentence why a target has her label.
import ./bearing { Bearing }
import ./encounter { Encounter, Margins, Zone }
import ./sectors { Light }

pub fn explain(meeting: Encounter, margins: Margins) -> Text {
  target = encounter.zone(meeting.bearing, margins)
  own = encounter.zone(meeting.aspect, margins)
  from_zones(target, own)
    else "She's {side_of(meeting.bearing)}, and shows {sidelights(meeting.aspect)}."
}

// Returns none for a crossing, which takes the sides to explain.
table from_zones(target: Zone, own: Zone) -> Str? {
  :astern          | :astern          => "Each is in the other's stern sector."
  :band or :astern | :band or :astern => "Each is abaft the other's beam. Assume overtaking if one comes up."
  :band            | _                => "She's in own ship's band, and must assume overtaking if coming up."
  _                | :band            => "Own ship is in her band, and must assume overtaking if coming up."
  :astern          | _                => "She's in own ship's stern sector, and is overtaking if coming up."
  _                | :astern          => "Own ship is in her stern sector, and is overtaking if coming up."
  :ahead           | :ahead           => "Each has the other ahead, or nearly ahead."
  _                | _                => none
}

fn side_of(relative: Bearing) -> Str {
  if relative == 0 { return "dead ahead" }
  if Light.green.sector().has(relative) {
    "on own ship's starboard side"
  } else {
    "on own ship's port side"
  }
}

fn sidelights(aspect: Bearing) -> Text {
  lights: List<Light> = [:red, :green]
  lights.filter(light => light.sector().has(aspect)).map(light => light.name).join(" and ")
}

// Draws a scene in one frame, around own ship at the origin.
import markup
import vectors { vec2 }
import ./bearing
import ./clutter { Clutter }
import ./frame { Frame }
import ./palette
import ./placement
import ./scale { Scale, plot_radius }
import ./scene { Kind, Scene, Vessel }
import ./sectors { Margin }
import ./sighting { Sighting }
import ./svg { Font, Pen, Point }
import ./symbols
import ./tag

pub data Plot { frame: Frame, scale: Scale, band: Margin }

// Own ship's sectors fill the plot, to show which one each target is in. A target's are small.
const own_fan_radius = plot_radius - 7.0
const target_fan_radius = 38.0
const target_band_radius = 52.0
const risk_radius = 46.0
const tip_radius = 10.0

// Draws in layers, so that no vessel's sectors hide another's hull. A vector's shaft goes
// under the hulls, to leave each bow clear, and so does a tag's leader. An arrowhead goes over
// them, or a short one wouldn't show.
pub fn Plot.draw(self, situation: Scene, sightings: [Sighting]) -> Html {
  own = situation.own
  contacts = @contacts(situation, sightings)
  vessels = [own] + contacts.map(contact => contact.vessel)
  risks = @risks(contacts)
  (leaders, cards) = @tags(vessels, contacts, @clutter(vessels, risks))
  var picture: Html = "<circle r='{plot_radius}' fill='{palette.sea}'/>\n"
  picture.add(@range_rings())
  picture.add(@compass())
  picture.add(@cut_at_rim(@under_hulls(vessels, risks)))
  picture.add(leaders)
  for contact in contacts {
    color = palette.of_label(contact.seen.label)
    picture.add(@aboard("target", contact.vessel, symbols.hull(color)))
  }

  picture.add(@aboard("own", own, symbols.hull(palette.own_hull)))
  picture.add(@cut_at_rim(@over_hulls(vessels, risks)))
  picture.add(cards)
  picture.add(@hollow_heads(vessels))
  picture
}

// Own ship is the first of the vessels.
fn Plot.under_hulls(self, vessels: [Vessel], risks: [Risk]) -> Html {
  (own, targets) = (vessels[0], vessels[1..])
  var marks = @aboard("own", own, @own_fan(own.kind))
  for risk in risks {
    marks.add(svg.group("target", risk.now, symbols.risk_ring(risk_radius, 5.0)))
  }

  fans = Kind.all.map(kind => @target_fan(kind))
  for target in targets { marks.add(@aboard("target", target, fans[Int(target.kind)])) }
  for target in targets { marks.add(@line_of_sight(target)) }
  for risk in risks { marks.add(symbols.approach_line(risk.now, risk.closest)) }
  for vessel in vessels { marks.add(@track(vessel, @vector(own, vessel).draw_shaft())) }
  marks
}

fn Plot.over_hulls(self, vessels: [Vessel], risks: [Risk]) -> Html {
  var marks: Html = ""
  for risk in risks { marks.add(symbols.closest_point(risk.closest)) }
  for vessel in vessels {
    marks.add(@track(vessel, @vector(vessels[0], vessel).draw_solid_head()))
  }

  marks
}

// These may be all that shows of a vector, so they aren't cut off at the rim, and go over
// everything.
fn Plot.hollow_heads(self, vessels: [Vessel]) -> Html {
  var heads: Html = ""
  for vessel in vessels {
    vector = @vector(vessels[0], vessel)
    if vector.is_cut {
      heads.add(svg.group("cut", @position(vessel), vector.draw_hollow_head()))
    }
  }

  heads
}

// A fitted scale leaves nothing to cut off.
fn Plot.cut_at_rim(self, take marks: Html) -> Html {
  if @scale.range is none { marks } else { svg.clip(marks) }
}

// A target that's in the picture. She has her number in the table, whoever else is left out.
data Contact { number: Int, vessel: Vessel, seen: Sighting }

fn Plot.contacts(self, situation: Scene, sightings: [Sighting]) -> List<Contact> {
  // No target within the range is lost, and none is given another's number or findings.
  claim every index, seen in sightings {
    if @scale.shows(seen.range) { result.any(contact => contact.number == index + 1) }
  }

  claim every contact in result {
    1 <= contact.number <= sightings.size
      and identical(contact.vessel, situation.targets[contact.number - 1])
      and identical(contact.seen, sightings[contact.number - 1])
      and @scale.shows(contact.seen.range)
  }

  var contacts = List<Contact>()
  for index, seen in sightings {
    if not @scale.shows(seen.range) { continue }
    contacts.push(Contact { number: index + 1, vessel: situation.targets[index], seen })
  }

  contacts
}

// Where a target with a risk of collision is, and where she'll lie from own ship at her closest.
data Risk { now: Point, closest: Point }

fn Plot.risks(self, contacts: [Contact]) -> List<Risk> {
  var risks = List<Risk>()
  for contact in contacts {
    if contact.seen.duty is none { continue }
    closest = contact.seen.approach else panic("only a closing target is a risk")
    risks.push(Risk {
      now: @position(contact.vessel),
      closest: svg.point(@frame.turn(closest.offset) * @scale.pixels_per_mile),
    })
  }

  risks
}

fn Plot.own_fan(self, kind: Kind) -> Html {
  Html.join([
    symbols.lights(kind, own_fan_radius, opacity: 0.13),
    symbols.doubtful_bands(@band, own_fan_radius, opacity: 0.33),
    symbols.heading_line(plot_radius),
  ])
}

// Her bands stand out past her lights, since they'd be too thin to see otherwise.
fn Plot.target_fan(self, kind: Kind) -> Html {
  Html.join([
    symbols.lights(kind, target_fan_radius, opacity: 0.5),
    symbols.doubtful_bands(@band, target_band_radius, opacity: 0.8),
    symbols.heading_line(target_fan_radius + 20.0),
  ])
}

// This passes through the sector of hers that own ship is in.
fn Plot.line_of_sight(self, target: Vessel) -> Html {
  svg.line("sight", svg.origin, @position(target), symbols.sight_pen)
}

// This isn't drawn `aboard`, because her heading has no say in where she goes.
fn Plot.track(self, vessel: Vessel, content: Html) -> Html {
  svg.group("track", @position(vessel), content)
}

fn Plot.vector(self, own: Vessel, vessel: Vessel) -> symbols.Vector {
  motion = svg.point(@frame.velocity(vessel) * @scale.pixels_per_knot())
  (along, is_cut) = (motion.normalize_or_zero(), @scale.cuts_vector(own, vessel))
  length = if is_cut { distance_to_rim(@position(vessel), along) } else { motion.length() }
  symbols.Vector { along, length, is_cut }
}

// Returns how far it is along a unit vector to where that leaves the plot.
fn distance_to_rim(from: Point, along: Point) -> F64 {
  // Rounding can put a vessel that's running along the rim a hair outside it.
  half_chord = max(plot_radius.powi(2) - from.cross(along).powi(2), 0.0).sqrt()
  half_chord - from.dot(along)
}

// Returns the leaders, and the cards. Own ship is the first of the vessels, so she chooses first,
// since the middle of the plot is the most crowded.
fn Plot.tags(self, vessels: [Vessel], contacts: [Contact], room: Clutter) -> (Html, Html) {
  tags = [tag.for_own_ship(vessels[0].name)]
    + contacts.map(contact => tag.for_target(contact.number, contact.vessel.name, contact.seen))
  wanted = List.filled_by(tags.size, index => {
    placement.Wanted { anchor: @position(vessels[index]), size: tags[index].size() }
  })

  var leaders: Html = "", cards: Html = ""
  for index, middle in placement.arrange(room, wanted) {
    leaders.add(symbols.leader(wanted[index].anchor, middle, tags[index].color))
    cards.add(svg.group("tag", middle, tags[index].draw()))
  }

  (leaders, cards)
}

// Returns a map of what the tags should keep off. Own ship is the first of the vessels.
fn Plot.clutter(self, vessels: [Vessel], risks: [Risk]) -> Clutter {
  var room = Clutter()
  for spoke in @spokes(vessels[0]) { room.add_line(svg.origin, spoke * plot_radius, :guide) }
  for index in 1..vessels.size {
    at = @position(vessels[index])
    room.add_line(svg.origin, at, :guide)
    room.add_sectors(index, at, target_band_radius)
    room.add_disc(at, target_fan_radius + 5.0, :guide)
    for spoke in @spokes(vessels[index]) {
      room.add_line(at, at + spoke * target_band_radius, :spoke)
    }
  }

  for index, vessel in vessels {
    at = @position(vessel)
    keel = svg.polar(@frame.direction(vessel.heading), symbols.half_keel)
    room.add_disc(at, symbols.hull_radius, :hull)
    room.add_hull(index, at - keel, at + keel, symbols.half_beam)

    vector = @vector(vessels[0], vessel)
    (tip, head) = (at + vector.tip(), vector.head())
    room.add_line(at, tip, :vector)
    room.add_disc(tip - head * 0.5, head.length() + 2.0, :tip)
    room.add_disc(tip - head, head.length() * 0.7, :barbs)
  }

  for risk in risks {
    room.add_disc(risk.now, risk_radius + 5.0, :guide)
    room.add_line(risk.now, risk.closest, :vector)
    room.add_disc(risk.closest, tip_radius, :tip)
  }

  room
}

// Returns the directions of her heading line, and of the middles of her bands.
fn Plot.spokes(self, vessel: Vessel) -> List<Point> {
  stern = sectors.Light.stern.sector()
  [0, stern.from, stern.to].map(relative => {
    svg.polar(bearing.normalize(@frame.direction(vessel.heading) + relative), 1.0)
  })
}

fn Plot.position(self, vessel: Vessel) -> Point {
  svg.point(@frame.position(vessel) * @scale.pixels_per_mile)
}

// Takes something that's drawn bow up, and puts it on a vessel, turned to her heading.
fn Plot.aboard(self, class: Str, vessel: Vessel, content: Html) -> Html {
  svg.group(class, @position(vessel), content, @frame.direction(vessel.heading))
}

fn Plot.range_rings(self) -> Html {
  step = F64(@scale.ring_miles) * @scale.pixels_per_mile
  var rings: Html = "", radius = step

  // The rim stands for a ring that's on it, even if rounding leaves that a hair inside.
  while radius < plot_radius - 0.01 {
    rings.add(
      "<circle class='ring' r='{svg.number(radius)}' fill='none' stroke='{palette.grid}' stroke-opacity='0.35'/>\n"
    )
    radius += step
  }

  rings
}

// The rim shows true directions, so it turns with the scene.
fn Plot.compass(self) -> Html {
  var rim: Html = ""
  for degrees in 0..360 by 5 {
    direction = @frame.direction(degrees * 10)
    length = if degrees % 30 == 0 { 10.0 } else if degrees % 10 == 0 { 6.0 } else { 3.0 }
    (from, to) = (svg.polar(direction, plot_radius), svg.polar(direction, plot_radius + length))
    rim.add(svg.line("tick", from, to, Pen { color: palette.faint_ink }))

    at = svg.polar(direction, plot_radius + 24.0)
    if degrees == 0 {
      font = Font { color: palette.ink, size: 20, weight: :bold }
      rim.add(svg.text("north", at + vec2(0.0, 7.0), "N", font, :middle))
    } else if degrees % 30 == 0 {
      font = Font { color: palette.faint_ink, size: 13 }
      rim.add(svg.text("degrees", at + vec2(0.0, 4.5), degrees.zero_pad(3), font, :middle))
    }
  }

  rim
}

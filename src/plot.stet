// Draws a scene in one frame, around own ship at the origin.
import markup
import vectors { vec2 }
import ./bearing { Bearing }
import ./clutter { Clutter }
import ./frame { Frame }
import ./palette
import ./placement
import ./rounding
import ./scale { Scale, plot_radius }
import ./scene { Kind, Scene, Vessel }
import ./sectors { Margin }
import ./sighting { Sighting }
import ./svg { Font, Pen, Point }
import ./symbols { Vector }
import ./tag { Tag }

pub data Plot { frame: Frame, scale: Scale, band: Margin }

// Own ship's sectors fill the plot, to show which one each target is in. A target's are small.
const own_fan_radius = plot_radius - 7.0
const target_fan_radius = 38.0
const target_band_radius = 52.0
const risk_radius = 46.0

// How far tags keep from the point of a closest approach.
const closest_point_room = 10.0

// Draws in layers, from the bottom up, so that no vessel's sectors hide another's hull. A vector's
// shaft goes under the hulls, to leave each bow clear, and so does a tag's leader. An arrowhead
// goes over them, or a short one wouldn't show. A hollow one may be all that shows of its vector,
// so it isn't cut off at the rim, and goes over everything.
pub fn Plot.draw(self, situation: Scene, sightings: [Sighting]) -> Html {
  vessels = @vessels(situation, sightings)
  marks = @marks(vessels)
  (leaders, cards) = draw_tags(vessels)
  under_hulls = Html.join([
    marks.own_sectors,
    marks.risk_rings,
    marks.target_sectors,
    marks.lines_of_sight,
    marks.approach_lines,
    marks.shafts,
  ])
  Html.join([
    "<circle r='{plot_radius}' fill='{palette.sea}'/>\n",
    @range_rings(),
    @compass(),
    @cut_at_rim(under_hulls),
    leaders,
    marks.target_hulls,
    marks.own_hull,
    @cut_at_rim(Html.join([marks.closest_points, marks.solid_heads])),
    cards,
    marks.hollow_heads,
  ])
}

// A fitted scale leaves nothing to cut off.
fn Plot.cut_at_rim(self, take marks: Html) -> Html {
  if @scale.range is none { marks } else { svg.clip(marks) }
}

// A vessel that's in the picture, and where her marks go.
data Plotted {
  vessel: Vessel,
  role: Role,
  at: Point,
  bow: Bearing,  // clockwise from the top of the plot
  vector: Vector,
  closest: Point?,  // where she'll lie from own ship at her closest, if there's a risk of collision
}

// A target has her number in the table, whoever else is left out.
type Role = own | target(number: Int, seen: Sighting)

// Tags choose their places in this order. Own ship goes first, since the middle of the plot is the
// most crowded.
fn Plot.vessels(self, situation: Scene, sightings: [Sighting]) -> List<Plotted> {
  // No target within the range is lost, and none is given another's number or findings.
  claim every index, seen in sightings {
    if @scale.shows(seen.range) {
      result.any(plotted => plotted.role is :target(number, _) and number == index + 1)
    }
  }

  claim every plotted in result {
    match plotted.role {
      :own => identical(plotted.vessel, situation.own)
      :target(number, seen) => 1 <= number <= sightings.size
        and identical(plotted.vessel, situation.targets[number - 1])
        and identical(seen, sightings[number - 1])
        and @scale.shows(seen.range)
    }
  }

  own = situation.own
  var vessels: List<Plotted> = [@locate(own, own, :own)]
  for index, seen in sightings {
    if not @scale.shows(seen.range) { continue }
    vessels.push(@locate(own, situation.targets[index], :target(index + 1, seen)))
  }

  vessels
}

fn Plot.locate(self, own: Vessel, vessel: Vessel, role: Role) -> Plotted {
  at = svg.point(@frame.position(vessel) * @scale.pixels_per_mile)
  Plotted {
    vessel,
    role,
    at,
    bow: @frame.direction(vessel.heading),
    vector: @vector(own, vessel, at),
    closest: if role is :target(_, seen) { @closest_point(seen) } else { none },
  }
}

fn Plot.vector(self, own: Vessel, vessel: Vessel, at: Point) -> Vector {
  motion = svg.point(@frame.velocity(vessel) * @scale.pixels_per_knot())
  (along, is_cut) = (motion.normalize_or_zero(), @scale.cuts_vector(own, vessel))
  length = if is_cut { distance_to_rim(at, along) } else { motion.length() }
  Vector { along, length, is_cut }
}

// Returns how far it is along a unit vector to where that leaves the plot.
fn distance_to_rim(from: Point, along: Point) -> F64 {
  // Rounding can put a vessel that's running along the rim a hair outside it.
  half_chord = max(plot_radius.powi(2) - from.cross(along).powi(2), 0.0).sqrt()
  half_chord - from.dot(along)
}

// Returns none unless there's a risk of collision.
fn Plot.closest_point(self, seen: Sighting) -> Point? {
  if seen.duty is none { return none }
  closest = seen.approach else panic("only a closing target is a risk")
  svg.point(@frame.turn(closest.offset) * @scale.pixels_per_mile)
}

// The vessels' marks, sorted into layers.
data Marks {
  own_sectors: Html = "",
  risk_rings: Html = "",
  target_sectors: Html = "",
  lines_of_sight: Html = "",
  approach_lines: Html = "",
  shafts: Html = "",
  target_hulls: Html = "",
  own_hull: Html = "",
  closest_points: Html = "",
  solid_heads: Html = "",
  hollow_heads: Html = "",
}

fn Plot.marks(self, vessels: [Plotted]) -> Marks {
  target_fans = Kind.all.map(kind => @target_fan(kind))
  var marks = Marks {}
  for plotted in vessels {
    kind = plotted.vessel.kind
    match plotted.role {
      :own => {
        marks.own_sectors.add(plotted.aboard(@own_fan(kind)))
        marks.own_hull.add(plotted.aboard(symbols.hull(palette.own_hull)))
      }
      :target(_, seen) => {
        marks.target_sectors.add(plotted.aboard(target_fans[Int(kind)]))
        marks.target_hulls.add(plotted.aboard(symbols.hull(palette.of_label(seen.label))))

        // This passes through the sector of hers that own ship is in.
        marks.lines_of_sight.add(svg.line("sight", svg.origin, plotted.at, symbols.sight_pen))
      }
    }

    marks.add_vector(plotted.at, plotted.vector)
    if plotted.closest is some(closest) { marks.add_risk(plotted.at, closest) }
  }

  marks
}

// Takes something that's drawn bow up, and puts it on her, turned to her heading.
fn Plotted.aboard(self, content: Html) -> Html {
  svg.group(if @role is :own { "own" } else { "target" }, @at, content, @bow)
}

// This isn't drawn `aboard`, because her heading has no say in where she goes.
fn Marks.add_vector(edit self, at: Point, vector: Vector) {
  @shafts.add(svg.group("track", at, vector.draw_shaft()))
  @solid_heads.add(svg.group("track", at, vector.draw_solid_head()))
  if vector.is_cut {
    @hollow_heads.add(svg.group("cut", at, vector.draw_hollow_head()))
  }
}

fn Marks.add_risk(edit self, at: Point, closest: Point) {
  @risk_rings.add(svg.group("target", at, symbols.risk_ring(risk_radius, 5.0)))
  @approach_lines.add(symbols.approach_line(at, closest))
  @closest_points.add(symbols.closest_point(closest))
}

fn Plot.own_fan(self, kind: Kind) -> Html {
  Html.join([
    symbols.lights(kind, own_fan_radius, opacity: 0.13),
    symbols.doubtful_bands(@band, own_fan_radius, opacity: 0.33),
    symbols.heading_line(plot_radius),
  ])
}

// Her bands stand out past her lights, since they'd be too thin to see otherwise.
fn Plot.target_fan(self, kind: Kind) -> Html {
  Html.join([
    symbols.lights(kind, target_fan_radius, opacity: 0.5),
    symbols.doubtful_bands(@band, target_band_radius, opacity: 0.8),
    symbols.heading_line(target_fan_radius + 20.0),
  ])
}

// Returns the leaders, and the cards.
fn draw_tags(vessels: [Plotted]) -> (Html, Html) {
  tags = vessels.map(plotted => plotted.tag())
  wanted = List.filled_by(tags.size, index => {
    placement.Wanted { anchor: vessels[index].at, size: tags[index].size() }
  })

  var leaders: Html = "", cards: Html = ""
  for index, middle in placement.arrange(clutter_of(vessels), wanted) {
    leaders.add(symbols.leader(vessels[index].at, middle, tags[index].color))
    cards.add(svg.group("tag", middle, tags[index].draw()))
  }

  (leaders, cards)
}

fn Plotted.tag(self) -> Tag {
  match @role {
    :own => tag.for_own_ship(@vessel.name)
    :target(number, seen) => tag.for_target(number, @vessel.name, seen)
  }
}

// Returns a map of what the tags should keep off.
fn clutter_of(vessels: [Plotted]) -> Clutter {
  var room = Clutter()
  for index, plotted in vessels {
    at = plotted.at
    match plotted.role {
      :own => for spoke in plotted.spokes() { room.add_line(at, at + spoke * plot_radius, :guide) }
      :target(_, _) => {
        room.add_line(svg.origin, at, :guide)
        room.add_sectors(index, at, target_band_radius)
        room.add_disc(at, target_fan_radius + 5.0, :guide)
        for spoke in plotted.spokes() { room.add_line(at, at + spoke * target_band_radius, :spoke) }
      }
    }

    keel = svg.polar(plotted.bow, symbols.half_keel)
    room.add_disc(at, symbols.hull_radius, :hull)
    room.add_hull(index, at - keel, at + keel, symbols.half_beam)

    (tip, head) = (at + plotted.vector.tip(), plotted.vector.head())
    room.add_line(at, tip, :vector)
    room.add_disc(tip - head * 0.5, head.length() + 2.0, :tip)
    room.add_disc(tip - head, head.length() * 0.7, :barbs)

    if plotted.closest is some(closest) {
      room.add_disc(at, risk_radius + 5.0, :guide)
      room.add_line(at, closest, :vector)
      room.add_disc(closest, closest_point_room, :tip)
    }
  }

  room
}

// Returns the directions of her heading line, and of the middles of her bands.
fn Plotted.spokes(self) -> List<Point> {
  stern = sectors.Light.stern.sector()
  [0, stern.from, stern.to].map(relative => svg.polar(bearing.normalize(@bow + relative), 1.0))
}

fn Plot.range_rings(self) -> Html {
  step = F64(@scale.ring_miles) * @scale.pixels_per_mile
  var rings: Html = "", radius = step

  // The rim stands for a ring that's on it.
  while radius < plot_radius - rounding.ring_pixels {
    rings.add(
      "<circle class='ring' r='{svg.number(radius)}' fill='none' stroke='{palette.grid}' stroke-opacity='0.35'/>\n"
    )
    radius += step
  }

  rings
}

// The rim shows true directions, so it turns with the scene.
fn Plot.compass(self) -> Html {
  var rim: Html = ""
  for degrees in 0..360 by 5 {
    direction = @frame.direction(degrees * 10)
    length = if degrees % 30 == 0 { 10.0 } else if degrees % 10 == 0 { 6.0 } else { 3.0 }
    (from, to) = (svg.polar(direction, plot_radius), svg.polar(direction, plot_radius + length))
    rim.add(svg.line("tick", from, to, Pen { color: palette.faint_ink }))

    at = svg.polar(direction, plot_radius + 24.0)
    if degrees == 0 {
      font = Font { color: palette.ink, size: 20, weight: :bold }
      rim.add(svg.text("north", at + vec2(0.0, 7.0), "N", font, :middle))
    } else if degrees % 30 == 0 {
      font = Font { color: palette.faint_ink, size: 13 }
      rim.add(svg.text("degrees", at + vec2(0.0, 4.5), degrees.zero_pad(3), font, :middle))
    }
  }

  rim
}

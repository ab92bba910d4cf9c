// Draws a scene in one frame, around own ship at the origin.
import markup
import vectors { vec2 }
import ./frame { Frame }
import ./palette
import ./scale { Scale, plot_radius }
import ./scene { Scene, Vessel }
import ./sectors { Margin }
import ./svg { Font, Pen, Point }
import ./symbols

pub data Plot { frame: Frame, scale: Scale, band: Margin }

// Own ship's sectors fill the plot, to show which one each target is in. A target's are small.
const own_fan_radius = plot_radius - 7.0
const target_fan_radius = 38.0

// Draws in layers, so that no vessel's sectors hide another's hull.
pub fn Plot.draw(self, situation: Scene) -> Html {
  own = situation.own
  var picture: Html = "<circle r='{plot_radius}' fill='{palette.sea}'/>\n"
  picture.add(@range_rings())
  picture.add(@compass())
  picture.add(@aboard("own", own, @own_fan()))

  fan = @target_fan()
  for target in situation.targets { picture.add(@aboard("target", target, fan)) }
  for target in situation.targets { picture.add(@line_of_sight(target)) }
  for vessel in situation.vessels() { picture.add(@track(vessel)) }
  for target in situation.targets {
    picture.add(@aboard("target", target, symbols.hull(palette.target_hull)))
  }

  picture.add(@aboard("own", own, symbols.hull(palette.own_hull)))
  picture
}

fn Plot.own_fan(self) -> Html {
  Html.join([
    symbols.lights(own_fan_radius, opacity: 0.13),
    symbols.doubtful_bands(@band, own_fan_radius, opacity: 0.33),
    symbols.heading_line(plot_radius),
  ])
}

// Her bands stand out past her lights, since they'd be too thin to see otherwise.
fn Plot.target_fan(self) -> Html {
  Html.join([
    symbols.lights(target_fan_radius, opacity: 0.5),
    symbols.doubtful_bands(@band, target_fan_radius + 14.0, opacity: 0.8),
    symbols.heading_line(target_fan_radius + 20.0),
  ])
}

// This passes through the sector of hers that own ship is in.
fn Plot.line_of_sight(self, target: Vessel) -> Html {
  svg.line("sight", svg.origin, @position(target), symbols.sight_pen)
}

// This isn't drawn `aboard`, because her heading has no say in where she goes.
fn Plot.track(self, vessel: Vessel) -> Html {
  svg.group("track", @position(vessel), symbols.vector(@motion(vessel)))
}

fn Plot.motion(self, vessel: Vessel) -> Point {
  svg.point(@frame.velocity(vessel) * @scale.pixels_per_knot())
}

fn Plot.position(self, vessel: Vessel) -> Point {
  svg.point(@frame.position(vessel) * @scale.pixels_per_mile)
}

// Takes something that's drawn bow up, and puts it on a vessel, turned to her heading.
fn Plot.aboard(self, class: Str, vessel: Vessel, content: Html) -> Html {
  svg.group(class, @position(vessel), content, @frame.direction(vessel.heading))
}

fn Plot.range_rings(self) -> Html {
  step = F64(@scale.ring_miles) * @scale.pixels_per_mile
  var rings: Html = "", radius = step
  while radius < plot_radius {
    rings.add(
      "<circle class='ring' r='{svg.number(radius)}' fill='none' stroke='{palette.grid}' stroke-opacity='0.35'/>\n"
    )
    radius += step
  }

  rings
}

// The rim shows true directions, so it turns with the scene.
fn Plot.compass(self) -> Html {
  var rim: Html = ""
  for degrees in 0..360 by 5 {
    direction = @frame.direction(degrees * 10)
    length = if degrees % 30 == 0 { 10.0 } else if degrees % 10 == 0 { 6.0 } else { 3.0 }
    (from, to) = (svg.polar(direction, plot_radius), svg.polar(direction, plot_radius + length))
    rim.add(svg.line("tick", from, to, Pen { color: palette.faint_ink }))

    at = svg.polar(direction, plot_radius + 24.0)
    if degrees == 0 {
      font = Font { color: palette.ink, size: 20, weight: :bold }
      rim.add(svg.text("north", at + vec2(0.0, 7.0), "N", font, :middle))
    } else if degrees % 30 == 0 {
      font = Font { color: palette.faint_ink, size: 13 }
      rim.add(svg.text("degrees", at + vec2(0.0, 4.5), degrees.zero_pad(3), font, :middle))
    }
  }

  rim
}

// What's drawn on a vessel. Each symbol has her at the origin, and all but the vector have her bow
// up.
import markup
import ./palette
import ./scene { Kind }
import ./sectors { Light, Margin }
import ./svg { Pen, Point }

// These describe the outline that `hull` draws, so that tags and leaders can keep off it. It's all
// within `hull_radius` of her middle, and within `half_beam` of a keel that runs `half_keel` fore
// and aft.
pub const half_keel = 9.0
pub const half_beam = 6.0
pub const hull_radius = half_keel + half_beam

pub fn hull(color: Str) -> Html {
  "<path class='hull' d='M0,-14 Q6,-7 5.5,1 L4.5,11 H-4.5 L-5.5,1 Q-6,-7 0,-14 Z' fill='{color}' stroke='{palette.sea}' stroke-width='1.5'/>\n"
}

pub const masthead_pen = Pen { color: palette.of_light(:masthead), width: 1.2 }

// The sidelights and the sternlight are slices. The masthead light shines over both sidelights, so
// it's an arc outside them. A sailing vessel has none, by Rule 25.
pub fn lights(kind: Kind, radius: F64, opacity: F64) -> Html {
  var fan: Html = ""
  for light in Light.all {
    if light is :masthead {
      if kind is :sailing { continue }
      fan.add(svg.stroke(light.name, svg.curve(light.sector(), radius + 2.5), masthead_pen))
    } else {
      color = palette.of_light(light)
      rim = svg.curve(light.sector(), radius - 1.25)
      fan.add(svg.fill(light.name, svg.wedge(light.sector(), radius), color, opacity))
      fan.add(svg.stroke("rim", rim, Pen { color, width: 2.5 }))
    }
  }

  fan
}

// Shades both bands, and draws the line 22.5 degrees abaft the beam down the middle of each.
pub fn doubtful_bands(margin: Margin, radius: F64, opacity: F64) -> Html {
  var shading: Html = ""
  for band in sectors.doubtful_bands(margin) {
    shading.add(svg.fill("band", svg.wedge(band, radius), palette.band, opacity))
  }

  stern = Light.stern.sector()
  for edge in [stern.from, stern.to] {
    shading.add(svg.line("cutoff", svg.origin, svg.polar(edge, radius), Pen {
      color: palette.band,
    }))
  }

  shading
}

pub const heading_pen = Pen { color: palette.own_hull, width: 1.2, dashes: "6 4" }
pub const sight_pen = Pen { color: palette.sight, width: 1.2, dashes: "1.5 3" }

pub fn heading_line(length: F64) -> Html {
  svg.line("heading", svg.origin, svg.polar(0, length), heading_pen)
}

// Encloses a target that's a risk of collision.
pub fn risk_ring(radius: F64, width: F64) -> Html {
  svg.ring("risk", svg.origin, radius, Pen { color: palette.risk, width })
}

// A target's way to her closest approach. It has dashes and dots, and ends in a small ring, so that
// it isn't taken for a ground track.
pub fn approach_line(from: Point, to: Point) -> Html {
  svg.line("approach", from, to, Pen { color: palette.risk, width: 2.0, dashes: "10 3 2 3" })
}

pub fn closest_point(at: Point) -> Html {
  svg.ring("closest", at, 4.0, Pen { color: palette.risk, width: 2.0 })
}

// Joins the middle of a hull to her tag. The dark edge keeps it clear where it crosses her sectors.
pub fn leader(from: Point, to: Point, color: Str) -> Html {
  Html.join([
    svg.line("edge", from, to, Pen { color: palette.sea, width: 4.0 }),
    svg.line("leader", from, to, Pen { color, width: 1.6 }),
  ])
}

// A ground track, `length` pixels along a unit vector. If it's cut, it runs on past there.
pub data Vector { along: Point, length: F64, is_cut: Bool }

pub fn Vector.tip(self) -> Point { @along * @length }

// Returns the step from the arrowhead's neck to its tip. A solid one is no longer than the vector,
// but a hollow one always has its full size.
pub fn Vector.head(self) -> Point {
  @along * if @is_cut { 14.0 } else { min(@length, 12.0) }
}

// A vessel that's stopped has no vector. The dark edge keeps one clear where it crosses a sector or
// a hull.
pub fn Vector.draw_shaft(self) -> Html {
  neck = @tip() - @head()
  if @length == 0.0 or neck.dot(@along) < 0.0 { return "" }
  Html.join([
    svg.line("edge", svg.origin, neck, Pen { color: palette.sea, width: 4.5 }),
    svg.line("shaft", svg.origin, neck, Pen { color: palette.track, width: 2.5 }),
  ])
}

// It's empty if she's stopped, or the vector is cut.
pub fn Vector.draw_solid_head(self) -> Html {
  if @is_cut or @length == 0.0 { return "" }
  outline = @head_outline()
  Html.join([
    svg.stroke("edge", outline, Pen { color: palette.sea, width: 2.0 }),
    svg.fill("arrowhead", outline, palette.track),
  ])
}

// A vector that's cut has this in place of a solid one.
pub fn Vector.draw_hollow_head(self) -> Html {
  outline = @head_outline()
  Html.join([
    svg.stroke("edge", outline, Pen { color: palette.sea, width: 3.4 }),
    svg.stroke("hollow_head", outline, Pen { color: palette.track, width: 1.6 }),
  ])
}

fn Vector.head_outline(self) -> Text {
  (neck, barb) = (@tip() - @head(), @head().perpendicular() * 0.45)
  "M{svg.pair(@tip())} L{svg.pair(neck + barb)} L{svg.pair(neck - barb)} Z"
}

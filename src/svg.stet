// The few shapes that the diagrams are made of.
import markup
import vectors { Vec2, vec2 }
import ./bearing { Bearing }
import ./scene
import ./sectors { Arc }

// In pixels, with y running down the page.
pub type Point = Vec2<F64>

pub const origin: Point = vec2(0.0, 0.0)

// Converts a vector whose y runs upward, as a frame's does.
pub fn point(v: Vec2<F64>) -> Point { vec2(v.x, -v.y) }

// Returns the point at a direction clockwise from the top of the page.
pub fn polar(direction: Bearing, distance: F64) -> Point {
  point(scene.toward(direction) * distance)
}

pub fn number(x: F64) -> Text { x.to_fixed(2) }
pub fn pair(p: Point) -> Text { "{number(p.x)},{number(p.y)}" }

pub data Pen { color: Str, width: F64 = 1.0, dashes: Str = "none" }

pub fn line(class: Str, from: Point, to: Point, pen: Pen) -> Html {
  stroke(class, "M{pair(from)} L{pair(to)}", pen)
}

pub fn stroke(class: Str, path: Str, pen: Pen) -> Html {
  "<path class='{class}' d='{path}' fill='none' stroke='{pen.color}' stroke-width='{pen.width}' stroke-dasharray='{pen.dashes}'/>\n"
}

pub fn ring(class: Str, middle: Point, radius: F64, pen: Pen) -> Html {
  "<circle class='{class}' cx='{number(middle.x)}' cy='{number(middle.y)}' r='{number(radius)}' fill='none' stroke='{pen.color}' stroke-width='{pen.width}' stroke-dasharray='{pen.dashes}'/>\n"
}

pub fn fill(class: Str, path: Str, color: Str, opacity: F64 = 1.0) -> Html {
  "<path class='{class}' d='{path}' fill='{color}' fill-opacity='{opacity}'/>\n"
}

pub fn card(corner: Point, size: Point, color: Str) -> Html {
  "<rect class='card' x='{number(corner.x)}' y='{number(corner.y)}' width='{number(size.x)}' height='{number(size.y)}' rx='5' fill='{color}'/>\n"
}

// Returns the path along an arc around the origin.
pub fn curve(arc: Arc, radius: F64) -> Text {
  large_flag = if arc.width() > bearing.full_turn / 2 { 1 } else { 0 }
  "M{pair(polar(arc.from, radius))} A{pair(vec2(radius, radius))} 0 {large_flag} 1 {pair(polar(arc.to, radius))}"
}

// Returns the outline of the slice between the origin and an arc.
pub fn wedge(arc: Arc, radius: F64) -> Text { "{curve(arc, radius)} L0,0 Z" }

pub type Anchor = start | middle | end
pub type Weight = normal | bold
pub data Font { color: Str, size: Int, weight: Weight = :normal }

// `at` is on the baseline.
pub fn text(class: Str, at: Point, words: Str, font: Font, anchor: Anchor = :start) -> Html {
  "<text class='{class}' x='{number(at.x)}' y='{number(at.y)}' fill='{font.color}' font-size='{font.size}' font-weight='{font.weight}' text-anchor='{anchor}'>{words}</text>\n"
}

// Draws `content` with its origin at `at`, turned clockwise by `turn`.
pub fn group(class: Str, at: Point, content: Html, turn: Bearing = 0) -> Html {
  "<g class='{class}' transform='translate({pair(at)}) rotate({bearing.Degrees.units(turn)})'>\n{content}</g>\n"
}

// Defines a disc around the origin, for `clip`. A file needs it just once.
pub fn define_clip(radius: F64) -> Html { "<clipPath id='rim'><circle r='{radius}'/></clipPath>\n" }

// Draws only the part of `content` that's within that disc's radius of its own origin.
pub fn clip(content: Html) -> Html { "<g clip-path='url(#rim)'>\n{content}</g>\n" }

// The few shapes that the diagrams are made of.
import markup
import vectors { Vec2, vec2 }
import ./bearing { Bearing }
import ./scene

// In pixels, with y running down the page.
pub type Point = Vec2<F64>

// Converts a vector whose y runs upward, as a frame's does.
pub fn point(v: Vec2<F64>) -> Point { vec2(v.x, -v.y) }

// Returns the point at a direction clockwise from the top of the page.
pub fn polar(direction: Bearing, distance: F64) -> Point {
  point(scene.toward(direction) * distance)
}

pub fn number(x: F64) -> Text { x.to_fixed(2) }
pub fn pair(p: Point) -> Text { "{number(p.x)},{number(p.y)}" }

pub data Pen { color: Str, width: F64 = 1.0, dashes: Str = "none" }

pub fn line(class: Str, from: Point, to: Point, pen: Pen) -> Html {
  stroke(class, "M{pair(from)} L{pair(to)}", pen)
}

pub fn stroke(class: Str, path: Str, pen: Pen) -> Html {
  "<path class='{class}' d='{path}' fill='none' stroke='{pen.color}' stroke-width='{pen.width}' stroke-dasharray='{pen.dashes}'/>\n"
}

pub type Anchor = start | middle | end
pub type Weight = normal | bold
pub data Font { color: Str, size: Int, weight: Weight = :normal }

// `at` is on the baseline.
pub fn text(class: Str, at: Point, words: Str, font: Font, anchor: Anchor = :start) -> Html {
  "<text class='{class}' x='{number(at.x)}' y='{number(at.y)}' fill='{font.color}' font-size='{font.size}' font-weight='{font.weight}' text-anchor='{anchor}'>{words}</text>\n"
}

// Draws `content` with its origin at `at`, turned clockwise by `turn`.
pub fn group(class: Str, at: Point, content: Html, turn: Bearing = 0) -> Html {
  "<g class='{class}' transform='translate({pair(at)}) rotate({bearing.Degrees.units(turn)})'>\n{content}</g>\n"
}

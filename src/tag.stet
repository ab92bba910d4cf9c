// The card beside a vessel, which gives her name and her label.
import markup
import vectors { vec2 }
import ./lettering
import ./palette
import ./sighting { Sighting }
import ./svg { Font, Point }

const name_font = Font { color: palette.ink, size: 13 }
const label_font = Font { color: palette.ink, size: 14, weight: :bold }
const widest_name = 130.0
const padding = 6.0

pub type Tag { name: Text, label: Text, pub readonly color: Text }

pub fn for_own_ship(name: Str) -> Tag {
  Tag {
    name: lettering.fit(name, name_font, widest_name),
    label: "own ship",
    color: palette.own_hull,
  }
}

// The number tells targets apart, even if their names are the same or are cut short.
pub fn for_target(number: Int, name: Str, seen: Sighting) -> Tag {
  Tag {
    name: lettering.fit("{number}. {name}", name_font, widest_name),
    label: seen.label.text,
    color: palette.of_label(seen.label),
  }
}

pub fn Tag.size(self) -> Point {
  widest = max(lettering.width(@name, name_font), lettering.width(@label, label_font))
  vec2(widest + 2.0 * padding, 37.0)
}

// Draws it around the origin.
pub fn Tag.draw(self) -> Html {
  Html.join([
    svg.card(@size() * -0.5, @size(), @color),
    svg.text("name", vec2(0.0, -3.5), @name, name_font, :middle),
    svg.text("label", vec2(0.0, 12.0), @label, label_font, :middle),
  ])
}

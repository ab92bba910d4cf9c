// The card beside a vessel, which gives her name and her label, and who gives way if there's a
// risk of collision.
import markup
import vectors { vec2 }
import ./duty { Party }
import ./lettering
import ./palette
import ./sighting { Sighting }
import ./svg { Font, Point }

const name_font = Font { color: palette.ink, size: 13 }
const label_font = Font { color: palette.ink, size: 14, weight: :bold }
const duty_font = Font { color: palette.ink, size: 12, weight: :bold }
const heading_height = 37.0  // for the name and the label
const line_height = 14.0
const widest_name = 130.0
const padding = 6.0

pub type Tag { name: Text, label: Text, duty: List<Text> = [], pub readonly color: Text }

pub fn for_own_ship(name: Str) -> Tag {
  Tag {
    name: lettering.fit(name, name_font, widest_name),
    label: "own ship",
    color: palette.own_hull,
  }
}

// The number tells targets apart, even if their names are the same or are cut short.
pub fn for_target(number: Int, name: Str, seen: Sighting) -> Tag {
  Tag {
    name: lettering.fit("{number}. {name}", name_font, widest_name),
    label: seen.label.text,
    duty: if seen.duty is some(found) { in_words(found.gives_way) } else { [] },
    color: palette.of_label(seen.label),
  }
}

// Returns the lines of the tag's lower part. They're short, since a wide tag is hard to find room
// for.
table in_words(party: Party) -> List<Text> {
  :own     => ["own ship", "gives way"]
  :target  => ["target", "gives way"]
  :both    => ["both", "give way"]
  :unknown => ["who gives way", "depends on", "the wind"]
}

pub fn Tag.size(self) -> Point {
  var widest = max(lettering.width(@name, name_font), lettering.width(@label, label_font))
  for line in @duty { widest = max(widest, lettering.width(line, duty_font)) }
  vec2(widest + 2.0 * padding, heading_height + @duty_height())
}

fn Tag.duty_height(self) -> F64 {
  if @duty.is_empty() { 0.0 } else { F64(@duty.size) * line_height + 5.0 }
}

// Draws it around the origin.
pub fn Tag.draw(self) -> Html {
  size = @size()
  top = -0.5 * size.y
  Html.join([
    svg.card(size * -0.5, size, @color),
    svg.text("name", vec2(0.0, top + 15.0), @name, name_font, :middle),
    svg.text("label", vec2(0.0, top + 30.5), @label, label_font, :middle),
    if @duty.is_empty() {
      ""
    } else {
      svg.group("duty", vec2(0.0, top + heading_height), @draw_duty(size.x))
    },
  ])
}

// Draws it below the origin.
fn Tag.draw_duty(self, width: F64) -> Html {
  var strip = svg.card(vec2(-0.5 * width, 0.0), vec2(width, @duty_height()), palette.risk)
  for index, line in @duty {
    strip.add(
      svg.text("words", vec2(0.0, F64(index + 1) * line_height - 1.0), line, duty_font, :middle)
    )
  }

  strip
}

// A mark that's in the right place still has to show, and in the color that gives it its meaning.
import ./drawn { Shape, all, only }
import ./samples

fn example() -> List<Shape> { samples.named(:tideway).shapes() }

// Returns the red, green and blue of a color such as #1fd17a, from 0 to 1.
fn channels(color: Str) -> List<F64> {
  [1, 3, 5].map(at => F64(color[at..at + 2].parse_digits(16) else panic("a bad color")) / 255.0)
}

// A shape is seen by its fill, or if it has none, by its stroke.
fn paint_of(shape: Shape) -> Str {
  if shape.tag.get("fill") == "none" { "stroke" } else { "fill" }
}

fn color_of(shape: Shape) -> Text { shape.tag.get(paint_of(shape)) else panic("it has no color") }

fn opacity_of(shape: Shape) -> F64 {
  attribute = "{paint_of(shape)}-opacity"
  if shape.tag.get(attribute) is none { 1.0 } else { shape.number(attribute) }
}

// Returns how far a shape changes the color that's behind it, from 0 to 1.
fn contrast(shape: Shape, behind: Shape) -> F64 {
  if paint_of(shape) == "stroke" and shape.tag.get("stroke-width") is not none {
    if shape.number("stroke-width") < 1.0 { return 0.0 }
  }

  if shape.tag.name == "text" and shape.number("font-size") < 12.0 { return 0.0 }
  (front, back) = (channels(color_of(shape)), channels(color_of(behind)))
  change = [0, 1, 2].map(at => (front[at] - back[at]).abs()).max() else panic("there are three")
  change * opacity_of(shape)
}

// Returns what a mark in a plot is drawn on, and the least contrast that it needs. The lights are
// only a tint, and the bands have to stand out from them.
table needs(class: Str) -> (Backdrop, F64) {
  "caption" or "tick" or "north" or "degrees" => (:paper, 0.5)
  "green" or "red" or "stern" or "ring"       => (:sea, 0.08)
  "band"                                      => (:sea, 0.25)
  "name" or "label" or "words"                => (:card, 0.5)
  else                                        => (:sea, 0.5)
}

type Backdrop = paper | sea | card

test "every mark in a plot shows against what's behind it" {
  sheet = example()
  shapes = drawn.inside(sheet, each("north-up", "bow-up"))
  for index, shape in shapes {
    class = class_of(shape)

    // The edge of a vector or a leader is meant to be the color of the sea.
    if shape.tag.name == "g" or class is "circle" | "edge" { continue }
    (backdrop, least) = needs(class)
    behind = match backdrop {
      :paper => only(sheet, "rect")
      :sea => only(shapes[..index], "circle")
      :card => shapes[..index].last_where(earlier => class_of(earlier) == "card")
        else panic("a tag has a card")
    }

    expect contrast(shape, behind) >= least
  }
}

fn class_of(shape: Shape) -> Text { shape.tag.get("class") else shape.tag.name }

test "the words outside the plots show too" {
  sheet = example()
  for shape in sheet.filter(shape => shape.tag.name == "text") {
    behind = only(sheet, if shape.path.starts_with("key/") { "key/card" } else { "rect" })
    expect contrast(shape, behind) >= 0.5
  }
}

test "nothing is hidden by what's drawn over it" {
  sheet = samples.named(:tideway, range: each(none, some(3))).shapes()
  shapes = drawn.inside(sheet, each("north-up", "bow-up"))
  for (under, over) in [
    ("own/stern", "own/band"),
    ("own/band", "target/green"),
    ("target/band", "track/shaft"),
    ("target/band", "target/hull"),
    ("track/shaft", "own/hull"),
    ("own/band", "target/risk"),
    ("target/band", "approach"),
    ("approach", "track/shaft"),
    ("own/hull", "closest"),
    ("closest", "track/arrowhead"),
    ("target/band", "leader"),
    ("track/shaft", "leader"),
    ("leader", "target/hull"),
    ("leader", "tag/card"),
  ] {
    last_under = shapes.find_last_where(shape => shape.path == under) else panic("it's missing")
    expect all(shapes[..last_under], over).is_empty()
  }

  tracks = drawn.groups(shapes, "track")
  for index, parts in tracks {
    expect parts.map(class_of)
      == ["edge", if index < tracks.size / 2 { "shaft" } else { "arrowhead" }]
  }

  // Own ship's sectors cover the plot, so the rings have to show through them.
  for class in ["green", "red", "stern", "band"] {
    expect all(shapes, "own/{class}").all(slice => opacity_of(slice) <= 0.5)
  }
}

fn hue(shape: Shape) -> Str {
  [red, green, blue] = channels(color_of(shape)) else panic("a color has three channels")
  hue_for(red > 0.7, green > 0.7, blue > 0.7)
}

table hue_for(red: Bool, green: Bool, blue: Bool) -> Str {
  true  | true  | true  => "white"
  true  | true  | false => "amber"
  true  | false | false => "red"
  true  | false | true  => "magenta"
  false | true  | false => "green"
  false | true  | true  => "blue"
  _     | _     | _     => "another"
}

test "each light, band and line has its own color, in the plots and in the legend" {
  sheet = example()
  (class, wanted) = each(
    ("green", "green"),
    ("red", "red"),
    ("stern", "white"),
    ("masthead", "white"),
    ("band", "amber"),
    ("cutoff", "amber"),
    ("shaft", "blue"),
    ("arrowhead", "blue"),
    ("risk", "magenta"),
    ("approach", "magenta"),
    ("closest", "magenta"),
  )
  marks = sheet.filter(shape => shape.tag.name != "g" and class_of(shape) == class)
  expect marks.any(mark => mark.path.starts_with("key/"))
  expect marks.all(mark => hue(mark) == wanted)
}

test "the sidelights have their own colors" {
  shapes = samples.parse(samples.two_vessels).shapes()
  expect only(shapes, "bow-up/own/green").tag.get("fill") == "#1fd17a"
  expect only(shapes, "bow-up/own/red").tag.get("fill") == "#ff4545"
}

test "a light's rim has its color" {
  sheet = example()
  for index, shape in sheet {
    if class_of(shape) == "rim" { expect color_of(shape) == color_of(sheet[index - 1]) }
  }
}

test "no two labels have the same color, and none has own ship's or a risk's" {
  colors = Set.of(Label.all.map(label => Text(of_label(label))))
  expect colors.size == 4 and not colors.has(own_hull) and not colors.has(risk)
}

test "areas are filled and lines aren't, and each kind of broken line has its own pattern" {
  for shape in example().filter(shape => shape.tag.name == "path") {
    class = class_of(shape)
    is_area = class is "green" | "red" | "stern" | "band" | "hull" | "arrowhead"
    expect (paint_of(shape) == "fill") == is_area

    dashes = drawn.numbers(shape.tag.get("stroke-dasharray") else "")
    match class {
      "heading" => expect dashes is [dash, gap] and dash > gap
      "sight" => expect dashes is [dot, gap] and 1.0 <= dot < gap
      "approach" => expect dashes is [dash, _, dot, _] and dash > 3.0 * dot
      else => expect dashes.is_empty()
    }
  }
}

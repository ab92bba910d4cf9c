// Reads a finished diagram back, so that tests can measure what a viewer would see.
import html
import vectors { vec2 }
import ./geometry { Point, Rectangle, direction, same_angle, turned }

// An element, with the classes of the groups around it and its own, as in "bow-up/own/hull".
pub data Shape {
  path: Text,
  tag: html.Tag,
  words: Text = "",
  origin: Point,       // on the page
  turn: F64,           // in degrees clockwise
  clip: Disc? = none,  // the only part of the page where it shows
}

pub data Disc { middle: Point, radius: F64 }

pub fn read(diagram: Str) -> List<Shape> {
  check_nesting(diagram)
  var shapes = List<Shape>()
  var open: List<(Text, Point, F64, Disc?)> = [("", vec2(0.0, 0.0), 0.0, none)]
  for token in html.tokens(diagram) {
    (around, origin, turn, clip) = open.last() else panic("a group was closed twice")
    match token {
      :start(tag) => {
        check_attributes(tag)
        path = "{around}/{tag.get("class") else tag.name}".trim_prefix("/")
        if tag.get("clip-path") is some(link) {
          // A group that only clips isn't part of any path.
          if clip is not none { panic("a shape is clipped twice") }
          open.push(
            (around, origin, turn, Disc { middle: origin, radius: clip_radius(shapes, link) })
          )
        } else if tag.name == "g" {
          (x, y, more) = read_transform(tag.get("transform") else "")
          group = Shape {
            path,
            tag,
            origin: origin + turned(vec2(x, y), turn),
            turn: turn + more,
            clip,
          }

          open.push((path, group.origin, group.turn, clip))
          shapes.push(group)
        } else {
          shapes.push(Shape { path, tag, origin, turn, clip })
        }
      }
      :end(name) => if name == "g" { _ = open.pop() }
      :text(words) => shapes[shapes.size - 1].words.add(words.trim_chars("\n"))
      :comment(_) => {}
    }
  }

  shapes
}

// Returns the radius of the circle that a link such as url(#rim) names.
fn clip_radius(shapes: [Shape], link: Str) -> F64 {
  at = shapes.find_where(shape => shape.tag.get("id") is some(id) and link == "url(#{id})")
    else panic("{link} isn't defined")
  (outline, circle) = (shapes[at].tag, shapes[at + 1])
  expect outline.name == "clippath" and not outline.is_self_closing
  expect circle.tag.name == "circle" and circle.tag.attributes.size == 1
  circle.number("r")
}

// A browser shows an error in place of the whole picture if one element isn't closed.
fn check_nesting(diagram: Str) {
  var open = List<Text>()
  for token in html.tokens(diagram) {
    if token is :start(tag) and not tag.is_self_closing { open.push(tag.name) }
    if token is :end(name) and open.pop() != name { panic("</{name}> is out of place") }
  }

  if not open.is_empty() { panic("an element isn't closed") }
}

// Any other attribute, such as `display` or `style`, could hide or move a shape without the tests
// seeing it. So teach them about it before you add it here.
const known_attributes = """
  xmlns viewbox class d x y cx cy r rx width height font-family font-size font-weight text-anchor
  fill fill-opacity stroke stroke-width stroke-opacity stroke-dasharray
  """

fn check_attributes(tag: html.Tag) {
  if tag.attributes is [(name, _)]
      and (tag.name[..], name[..]) is ("g", "clip-path") | ("clippath", "id") {
    return
  }

  for (name, _) in tag.attributes {
    if tag.name == "g" and name is not "class" | "transform" { panic("a group has {name}") }
    if tag.name != "g" and not known_attributes.words().has(name) { panic("{name} is unknown") }
  }
}

fn read_transform(text: Str) -> (F64, F64, F64) {
  ["translate", _, " rotate", _, ""] =
    text.split_in(ascii_set("()")).list() else panic("an unknown transform")
  [x, y, turn] = numbers(text) else panic("an unknown transform")
  (x, y, turn)
}

pub fn all(shapes: [Shape], path: Str) -> List<Shape> { shapes.filter(shape => shape.path == path) }

pub fn only(shapes: [Shape], path: Str) -> Shape {
  [shape] = all(shapes, path) else panic("there isn't exactly one {path}")
  shape
}

// Returns what's in a group, with paths that start inside it.
pub fn inside(shapes: [Shape], group: Str) -> List<Shape> {
  shapes.filter_map(shape => Shape { ..shape, path: try shape.path.strip_prefix("{group}/") })
}

// Returns what's in each of the groups with this path.
pub fn groups(shapes: [Shape], path: Str) -> List<List<Shape>> {
  shapes.split_where(shape => shape.path == path)[1..].map(rest => inside(rest, path))
}

pub fn numbers(text: Str) -> List<F64> {
  text.split_in(ascii_set_where(c => not (c is '0'..='9' | '.' | '-')))
    .filter_map(word => word.to_float())
}

pub fn words(shapes: [Shape], path: Str) -> List<Text> {
  all(shapes, path).map(shape => shape.words)
}

pub fn Shape.number(self, attribute: Str) -> F64 {
  (@tag.get(attribute) else "").to_float() else panic("{attribute} isn't a number")
}

// Returns where on the page a text's baseline is anchored, or a rectangle's top left corner is.
pub fn Shape.place(self) -> Point { @origin + turned(vec2(@number("x"), @number("y")), @turn) }

// Returns where on the page a circle's middle is.
pub fn Shape.middle(self) -> Point { @origin + turned(vec2(@number("cx"), @number("cy")), @turn) }

// Returns the part of the page that a rect covers, such as a card, or for the svg, the whole page.
pub fn Shape.rectangle(self) -> Rectangle {
  low = if @tag.get("x") is none { @origin } else { @place() }
  Rectangle { low, high: low + vec2(@number("width"), @number("height")) }
}

// Returns the corners of a rect or a path, on the page.
pub fn Shape.outline(self) -> List<Point> {
  if @tag.name == "rect" { @rectangle().corners() } else { @corners() }
}

// Returns the part of the page that a text of this width covers. It reaches `above` and `below` its
// baseline by those fractions of its size.
pub fn Shape.text_rectangle(self, width: F64, above: F64, below: F64) -> Rectangle {
  (at, size) = (@place(), @number("font-size"))
  left = at.x - match @tag.get("text-anchor") else "start" {
    "end" => width
    "middle" => width / 2.0
    else => 0.0
  }

  Rectangle { low: vec2(left, at.y - above * size), high: vec2(left + width, at.y + below * size) }
}

// Returns about where a text's letters are. Arial's average half their size across.
pub fn Shape.letters(self) -> Rectangle {
  @text_rectangle(0.5 * @number("font-size") * F64(@words.char_count()), above: 0.7, below: 0.0)
}

// Whether a text is inside this rect.
pub fn Shape.holds(self, text: Shape) -> Bool { @rectangle().encloses(text.letters()) }

// Returns the points of the path's numbers, in pairs, as steps from its origin on the page.
pub fn Shape.points(self) -> List<Point> {
  numbers(@tag.get("d") else "").chunks(2).map(pair => turned(vec2(pair[0], pair[1]), @turn))
}

// Returns where on the page each of the path's steps ends.
pub fn Shape.corners(self) -> List<Point> {
  path = @tag.get("d") else panic("{@path} isn't a path")
  commands = path.bytes.filter(byte => byte.is_letter())
  operands = path.split_in(ascii_set_where(c => c.is_letter())).list()[1..].map(numbers)
  var corners = List<Point>(), pen = vec2(0.0, 0.0)
  for index, command in commands {
    pen = match (command, operands[index][..]) {
      ('M' | 'L', [x, y]) | ('Q', [_, _, x, y]) | ('A', [_, _, _, _, _, x, y]) => vec2(x, y)
      ('H', [x]) => vec2(x, pen.y)
      ('Z', []) => continue
      else => panic("an unknown step in {path}")
    }

    corners.push(@origin + turned(pen, @turn))
  }

  corners
}

// Returns the radius of the circular arc that the path starts with.
pub fn Shape.arc_radius(self) -> F64 {
  [_, _, across, down, ..] = numbers(@tag.get("d") else "") else panic("{@path} isn't an arc")
  if across != down { panic("{@path} is an ellipse") }
  across
}

// Whether the path is an arc that runs clockwise between these directions on the page.
pub fn Shape.spans(self, from: F64, to: F64) -> Bool {
  [x, y, _, _, _, large, clockwise, end_x, end_y, ..] =
    numbers(@tag.get("d") else "") else return false
  clockwise == 1.0
    and (large == 1.0) == (to - from > 180.0)
    and same_angle(direction(vec2(x, y)) + @turn, from)
    and same_angle(direction(vec2(end_x, end_y)) + @turn, to)
}

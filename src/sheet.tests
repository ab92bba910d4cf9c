// The sheet as a whole: its title, its note, its layout, and what its parts have to agree on. Each
// part has its own tests, in plot.tests, tag.tests, legend.tests and roster.tests.
import ./drawn { Shape, all, only }
import ./geometry { Rectangle }
import ./panels
import ./samples { Sample, running_out, scene_of, two_vessels }
import ./scene { Vessel }

const plots: [Str] = ["north-up", "bow-up"]

test "the title is shown, and is cut short if it doesn't fit" {
  titled = samples.parse("title A & B\n{two_vessels}").shapes()
  expect drawn.words(titled, "title") == ["A & B", "A & B"]  // the file's, and the one that's drawn

  long =
    samples.parse("title {"W".repeat(99)}\n{two_vessels.replace("Tern", "W".repeat(99))}").shapes()
  expect drawn.words(long, "title")[1] == "{"W".repeat(47)}…"
  expect drawn.words(long, "roster/row/vessel")[1] == "1. {"W".repeat(13)}…"
}

test "a title in wide letters is cut short before the edge of the page" {
  // In bold Arial, Щ is 1.019 times as wide as the font's size.
  title = drawn.all(samples.parse("title {"Щ".repeat(60)}\n{two_vessels}").shapes(), "title")[1]
  expect title.place().x + 1.019 * title.number("font-size") * F64(title.words.char_count()) < width
}

test "the note gives a short time in seconds" {
  (range, time) = each(("0.004", "1 second"), ("0.2", "30 seconds"), ("0.4", "1 minute"))
  shapes =
    samples.parse(two_vessels.replace("east 4, north 5", "bearing 0, range {range}")).shapes()
  expect only(shapes, "scale").words.contains("Vectors show {time} of motion")
}

test "the note states the range, and how many targets are beyond it" {
  (range, ending): (Range, Str) = each(
    (10, "The range is 10 NM."),
    (3, "The range is 3 NM."),
    (2.8, "The range is 2.8 NM, and 1 target is beyond it."),
    (0.25, "The range is 0.25 NM, and 5 targets are beyond it."),
  )
  note = only(samples.named(:tideway, range).shapes(), "scale").words
  expect note.ends_with("of motion over the ground. {ending}")
}

test "everything is on the page, and the plots, the legend and the table are apart" {
  shapes = each(
    samples.named(:tideway).shapes(),
    samples.named(:alone).shapes(),
    samples.parse(running_out, range: 3).shapes(),
  )
  page = only(shapes, "svg")
  size = page.rectangle().size()
  expect page.tag.get("xmlns") == "http://www.w3.org/2000/svg"
  expect drawn.numbers(page.tag.get("viewbox") else "") == [0.0, 0.0, size.x, size.y]
  expect only(shapes, "rect").rectangle() == page.rectangle()

  (left, right) = (extent(shapes, "north-up"), extent(shapes, "bow-up"))
  (strip, listing) = (extent(shapes, "key"), extent(shapes, "roster"))
  for part in [left, right, strip, listing] {
    expect part.low.x > 0.0 and part.high.x < size.x and part.high.y < size.y
  }

  expect left.high.x < right.low.x
  for part in [left, right] {
    expect only(shapes, "scale").place().y < part.low.y and part.high.y < strip.low.y
  }

  card = only(shapes, "key/card")
  expect strip.high.y < listing.low.y and card.rectangle().high.y < listing.low.y - 14.0
}

// Returns the rectangle around a group's paths, and the points that its words are anchored at.
fn extent(shapes: [Shape], group: Str) -> Rectangle {
  var points = List<svg.Point>()
  for shape in drawn.inside(shapes, group) {
    if shape.clip is not none { continue }  // It only shows inside the rim.
    if shape.tag.name == "path" { points.extend(shape.corners()) }
    if shape.tag.name is "text" | "rect" { points.push(shape.place()) }
  }

  Rectangle.around(points)
}

test "hulls and the largest tags are whole and on the page, even if the rim is crowded" {
  var text = "own A: east 0, north 0, heading 7, course 0, speed 0, kind sailing\n"
  for index in 0..72 {
    (direction, back) = (index * 5, (index * 5 + 180) % 360)
    text.add(
      "target {"W".repeat(40)}: bearing {direction}, range 1, heading {back}, course {back}, speed 9, kind sailing\n"
    )
  }

  sample = samples.parse(text, range: 1)
  shapes = sample.shapes()
  (top, bottom) = (only(shapes, "scale").place().y, only(shapes, "key/card").place().y)
  for panel in panels.read_both(sample, shapes) {
    (cards, hulls) = (all(panel.shapes, "tag/card"), panel.aboard("hull"))
    expect cards.size == 73 and hulls.size == 73
    expect (cards + hulls).all(shape => shape.clip is none)
    corners = (cards + hulls).flat_map(shape => shape.outline())
    expect corners.all(corner => 0.0 < corner.x < width and top < corner.y < bottom)
  }
}

test "a target beyond the range has no mark in either plot, and keeps her row and her number" {
  ferry = "target Ferry: bearing 100, range 3.004, heading 280, course 280, speed 12"
  text =
    two_vessels.replace("target", "{ferry}\ntarget").replace("east 4, north 5", "east 2, north 2")
  (shapes, without_her) = (
    samples.parse(text, range: 3).shapes(),
    samples.parse(text.replace(ferry, ""), range: 3).shapes(),
  )
  for panel in plots {
    expect drawn.words(shapes, "{panel}/tag/name") == ["Osprey", "2. Tern"]
    (found, wanted) = (drawn.inside(shapes, panel), drawn.inside(without_her, panel))
    expect found.map(shape => (shape.origin, shape.tag))
      == wanted.map(shape => (shape.origin, shape.tag))
  }

  expect drawn.words(shapes, "roster/row/vessel") == ["Osprey", "1. Ferry", "2. Tern"]
  expect drawn.words(shapes, "roster/row/gives_way")[0] == "own"
  expect drawn.inside(shapes, "roster") == drawn.inside(samples.parse(text).shapes(), "roster")
}

// The label by plane geometry, which shares nothing with the program. The angles are in degrees off
// the bow, to either side.
fn model_label(off_own_bow: F64, off_her_bow: F64) -> Str {
  angles = [off_own_bow, off_her_bow]
  if angles.any(angle => 107.45 < angle < 117.55) { return "doubtful" }
  if angles.any(angle => angle > 112.5) { return "overtaking" }
  if angles.all(angle => angle < 6.05) { "head-on" } else { "crossing" }
}

fn off_the_bow(heading: Int, east: F64, north: F64) -> F64 {
  bow = (F64(heading) / 10.0).to_radians()
  (east * bow.cos() - north * bow.sin()).atan2(east * bow.sin() + north * bow.cos())
    .abs()
    .to_degrees()
}

test "the labels match a model, all around the compass" (own: Vessel, headings: (u16, u16)) {
  var targets = List<Vessel>()
  for (east, north) in [(3.0, 4.0), (2.0, -1.0), (0.0, -2.0), (-1.5, -0.1), (-0.2, 7.0)] {
    for heading in [Int(headings.0) % 3600, (own.heading + 1750 + headings.1 % 100) % 3600] {
      targets.push(Vessel { ..own, east, north, heading })
    }
  }

  situation = scene_of(Vessel { ..own, east: 0.0, north: 0.0 }, targets)
  shapes = Sample { situation }.shapes()
  expected = targets.map(
    target => Text(
      model_label(
        off_the_bow(own.heading, target.east, target.north),
        off_the_bow(target.heading, -target.east, -target.north),
      )
    )
  )
  with_own_ship = [Text("own ship")] + expected
  expect drawn.words(shapes, "roster/row/label") == with_own_ship
  for panel in plots {
    expect drawn.words(shapes, "{panel}/tag/label") == with_own_ship
  }
}

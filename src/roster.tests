// Reads the table of a finished diagram, row by row.
import ./approach { Limits }
import ./drawn { Shape, all, only }
import ./encounter { Encounter }
import ./geometry { Rectangle, are_apart }
import ./model
import ./samples { Sample }

test "the table gives each vessel's figures" {
  shapes = samples.parse(samples.two_vessels).shapes()
  expect drawn.words(shapes, "roster/row/vessel") == ["Osprey", "1. Tern"]
  expect drawn.words(shapes, "roster/row/heading") == ["090.0°", "200.0°"]
  expect drawn.words(shapes, "roster/row/course") == ["120.0°", "180.0°"]
  expect drawn.words(shapes, "roster/row/speed") == ["12.0 kn", "6.0 kn"]
  expect only(shapes, "roster/row/range").words == "5.00 NM"
  expect only(shapes, "roster/row/trend").words == "closing"
  expect only(shapes, "roster/row/relative").words == "306.9°"
  expect only(shapes, "roster/row/aspect").words == "016.9°"
  expect drawn.words(shapes, "roster/row/label") == ["own ship", "crossing"]
  expect only(shapes, "roster/row/why").words == "She's on own ship's port side, and shows green."
}

test "the table is true to the example, and to awkward scenes" {
  expect_true_table(samples.named(each(samples.Name.all)))
}

test "the table is true to scattered vessels" (seed: u64) {
  expect_true_table(samples.scattered(seed))
}

test "the table is true to any vessels" (
  own: Vessel,
  targets: List<Vessel>,
  margins: Margins,
  limits: Limits,
) {
  expect_true_table(Sample {
    situation: samples.scene_of(own, targets.first_items(4)),
    margins,
    limits,
  })
}

test "the reasons go by the margins that the labels do" {
  sample = samples.parse("""
    own A: east 0, north 0, heading 0, course 0, speed 9
    target B: bearing 003, range 1, heading 183, course 188, speed 9
    target C: bearing 008, range 1, heading 188, course 188, speed 9
    target D: bearing 105, range 1, heading 285, course 350, speed 9
    target E: bearing 110, range 1, heading 290, course 350, speed 9
    """)
  margins = Margins { band: each(0, 5, 10), head_on: each(0, 6, 10) }
  expect_true_table(Sample { ..sample, margins })
}

test "no cell runs into the next, even with the longest figures and each reason" {
  shapes = samples.named(:barely_closing).shapes()
  expect drawn.words(shapes, "roster/row/tcpa")[0].size == "36656415.5 min".size
  expect drawn.words(shapes, "roster/row/cpa")[1].size == "30000.00 NM".size
  expect_nothing_overlaps(drawn.groups(shapes, "roster/row"), only(shapes, "svg"))

  (relative, aspect) = (each(0, 450, 1100, 1800, 3150), each(0, 450, 1100, 1800, 3150))
  why = reason.explain(Encounter { bearing: relative, aspect }, encounter.usual_margins)
  expect all(shapes, "roster/row/why")[0].place().x + lettering.width(why, font)
    < only(shapes, "svg").number("width")
}

fn expect_true_table(sample: Sample) {
  (own, targets) = (sample.situation.own, sample.situation.targets)
  shapes = sample.shapes()
  rows = drawn.groups(shapes, "roster/row")
  expect rows.size == targets.size + 2
  expect_layout(rows)
  expect_nothing_overlaps(rows, only(shapes, "svg"))
  expect_motion(rows[1], own)
  expect only(rows[1], "label").words == "own ship"
  for index, target in targets {
    row = rows[index + 2]
    expect only(row, "vessel").words.starts_with("{index + 1}. ")
    expect_motion(row, target)
    expect_findings(row, own, target, sample.margins)
    expect_risk(row, own, target, sample)
    expect only(row, "card").holds(only(row, "label"))
    expect only(row, "card").tag.get("fill")
      == all(shapes, "north-up/target/hull")[index].tag.get("fill")
  }
}

fn expect_motion(row: [Shape], vessel: Vessel) {
  expect only(row, "kind").words == vessel.kind.name
  expect only(row, "heading").words == model.in_degrees(vessel.heading)
  expect only(row, "course").words == model.in_degrees(vessel.course)
  expect (figure(row, "speed", " kn") - vessel.speed).abs() < 0.0501
}

fn expect_findings(row: [Shape], own: Vessel, target: Vessel, margins: Margins) {
  meeting = model.meeting(own, target)
  expect only(row, "relative").words == model.in_degrees(meeting.bearing)
  expect only(row, "aspect").words == model.in_degrees(meeting.aspect)
  expect only(row, "label").words == meeting.label(margins)

  range = (target.east - own.east).hypot(target.north - own.north)
  expect (figure(row, "range", " NM") - range).abs() < if range < 0.09 { 0.000501 } else { 0.00501 }

  // These two are set against their own models in reason.tests and sighting.tests.
  angles = Encounter { bearing: meeting.bearing, aspect: meeting.aspect }
  expect only(row, "why").words == reason.explain(angles, margins)
  expect only(row, "trend").words
    == sighting.sight(own, target, margins, approach.usual_limits).trend.name
}

fn expect_risk(row: [Shape], own: Vessel, target: Vessel, sample: Sample) {
  if model.is_closing(own, target) {
    (miles, minutes) = model.closest_approach(own, target)
    expect (figure(row, "cpa", " NM") - miles).abs() < 0.005001
    expect (figure(row, "tcpa", " min") - minutes).abs() < 0.0501
  } else {
    expect only(row, "cpa").words == "-" and only(row, "tcpa").words == "-"
  }

  (gives_way, rule) = (only(row, "gives_way"), only(row, "rule"))
  if model.duty(own, target, sample.margins, sample.limits) is some((party, number)) {
    expect gives_way.words == party and rule.words == "{number}"
    expect only(row, "risk/card").holds(gives_way)
  } else {
    expect gives_way.words == "-" and rule.words == "-" and all(row, "risk/card").is_empty()
  }
}

fn figure(row: [Shape], class: Str, unit: Str) -> F64 {
  only(row, class).words.strip_suffix(unit)?.to_float() else panic("{class} isn't a figure")
}

const column_titles: [(Str, Str)] = [
  ("vessel", "Vessel"),
  ("kind", "Kind"),
  ("heading", "Heading"),
  ("course", "Course"),
  ("speed", "Speed"),
  ("range", "Range"),
  ("relative", "Rel. bearing"),
  ("aspect", "Aspect"),
  ("label", "Label"),
  ("cpa", "CPA"),
  ("tcpa", "TCPA"),
  ("gives_way", "Gives way"),
  ("rule", "Rule"),
  ("why", "Why"),
]

// Each figure is under its own title, and no row is on top of another.
fn expect_layout(rows: [List<Shape>]) {
  for (class, words) in column_titles {
    title = rows[0].first_where(shape => shape.words == words) else panic("a title is missing")
    var above = title.place().y
    for cell in rows[1..].flat_map(row => all(row, class)) {
      expect cell.place().x == title.place().x
      expect cell.tag.get("text-anchor") == title.tag.get("text-anchor")
      expect cell.place().y >= above + cell.number("font-size")
      above = cell.place().y
    }
  }
}

// Text is taken to be as wide as `lettering` says, which is tested against a real font.
fn room_for(text: Shape) -> Rectangle {
  width = lettering.width(text.words, font) * text.number("font-size") / F64(font.size)
  text.text_rectangle(width, above: 0.9, below: 0.25)
}

// Each cell is on the page, between its row's dividers, and clear of the others. A card is checked
// in place of the word that's on it.
fn expect_nothing_overlaps(rows: [List<Shape>], page: Shape) {
  var top = 0.0
  for row in rows {
    cards = row.filter(shape => shape.tag.name == "rect")
    words = row.filter(shape => shape.words != "" and not cards.any(card => card.holds(shape)))
    areas = cards.map(card => card.rectangle()) + words.map(room_for)
    bottom = only(row, "divider").corners()[0].y
    expect bottom < page.number("height")
    between_dividers = Rectangle { low: vec2(0.0, top), high: vec2(page.number("width"), bottom) }
    for index, area in areas {
      expect between_dividers.encloses(area)
      expect areas[..index].all(other => are_apart(area.corners(), other.corners()))
    }

    top = bottom
  }
}

// Reads the table of a finished diagram, row by row.
import ./approach
import ./drawn { Shape, all, only }
import ./encounter { Encounter }
import ./model
import ./samples { Sample }
import ./scene_file

test "the table is true to the example, and to awkward scenes" {
  expect_true_table(samples.named(each(samples.Name.all)))
}

test "the table is true to scattered vessels" (seed: u64) {
  expect_true_table(samples.scattered(seed))
}

test "the table is true to any vessels" (own: Vessel, targets: List<Vessel>, margins: Margins) {
  expect_true_table(Sample { situation: samples.scene_of(own, targets.first_items(4)), margins })
}

test "the reasons go by the margins that the labels do" {
  situation = scene_file.parse("""
    own A: east 0, north 0, heading 0, course 0, speed 9
    target B: bearing 003, range 1, heading 183, course 188, speed 9
    target C: bearing 008, range 1, heading 188, course 188, speed 9
    target D: bearing 105, range 1, heading 285, course 350, speed 9
    target E: bearing 110, range 1, heading 290, course 350, speed 9
    """)
  margins = Margins { band: each(0, 5, 10), head_on: each(0, 6, 10) }
  expect_true_table(Sample { situation, margins })
}

test "no cell runs into the next" {
  shapes = samples.named(each(samples.Name.all)).shapes()
  for row in drawn.groups(shapes, "roster/row") {
    spans = row.filter(shape => shape.words != "").map(cell => cell.text_span())
    for index in 1..spans.size { expect spans[index - 1].1 < spans[index].0 }
  }
}

fn expect_true_table(sample: Sample) {
  (own, targets) = (sample.situation.own, sample.situation.targets)
  shapes = sample.shapes()
  rows = drawn.groups(shapes, "roster/row")
  expect rows.size == targets.size + 2
  expect_layout(rows)
  expect_motion(rows[1], own)
  expect only(rows[1], "label").words == "own ship"
  for index, target in targets {
    row = rows[index + 2]
    expect only(row, "vessel").words.starts_with("{index + 1}. ")
    expect_motion(row, target)
    expect_findings(row, own, target, sample.margins)
    expect only(row, "card").holds(only(row, "label"))
    expect only(row, "card").tag.get("fill")
      == all(shapes, "north-up/target/hull")[index].tag.get("fill")
  }
}

fn expect_motion(row: [Shape], vessel: Vessel) {
  expect only(row, "heading").words == model.written(vessel.heading)
  expect only(row, "course").words == model.written(vessel.course)
  expect (figure(row, "speed", " kn") - vessel.speed).abs() < 0.0501
}

fn expect_findings(row: [Shape], own: Vessel, target: Vessel, margins: Margins) {
  meeting = model.meeting(own, target)
  expect only(row, "relative").words == model.written(meeting.bearing)
  expect only(row, "aspect").words == model.written(meeting.aspect)
  expect only(row, "label").words == meeting.label(margins)

  range = (target.east - own.east).hypot(target.north - own.north)
  expect (figure(row, "range", " NM") - range).abs() < if range < 0.09 { 0.000501 } else { 0.00501 }

  // These two are set against their own models in reason.tests and sighting.tests.
  angles = Encounter { bearing: meeting.bearing, aspect: meeting.aspect }
  expect only(row, "why").words == reason.explain(angles, margins)
  expect only(row, "trend").words
    == sighting.sight(own, target, margins, approach.usual_limits).trend.name
}

fn figure(row: [Shape], class: Str, unit: Str) -> F64 {
  only(row, class).words.strip_suffix(unit)?.to_float() else panic("{class} isn't a figure")
}

const column_titles: [(Str, Str)] = [
  ("vessel", "Vessel"),
  ("heading", "Heading"),
  ("course", "Course"),
  ("speed", "Speed"),
  ("range", "Range"),
  ("relative", "Rel. bearing"),
  ("aspect", "Aspect"),
  ("label", "Label"),
  ("why", "Why"),
]

// Each figure is under its own title, and no row is on top of another.
fn expect_layout(rows: [List<Shape>]) {
  for (class, words) in column_titles {
    title = rows[0].first_where(shape => shape.words == words) else panic("a title is missing")
    var above = title.place().y
    for cell in rows[1..].flat_map(row => all(row, class)) {
      expect cell.place().x == title.place().x
      expect cell.tag.get("text-anchor") == title.tag.get("text-anchor")
      expect cell.place().y >= above + cell.number("font-size")
      above = cell.place().y
    }
  }
}

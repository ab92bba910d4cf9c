import ./approach { usual_limits }
import ./drawn { only }
import ./encounter { usual_margins }
import ./model
import ./samples { Sample }
import ./scene { Vessel }

fn name_in_answer_key(name: Str) -> Text {
  own = Vessel { name: "Own", east: 0.0, north: 0.0, heading: 0, course: 0, speed: 0.0 }
  situation = samples.scene_of(own, [Vessel { ..own, name, east: 1.0 }])
  [_, line, ""] = write(situation, usual_margins, usual_limits).split('\n').list()
    else panic("there's a header and one line")
  cells = line.split('\t').list()
  expect cells.size == 11
  cells[1]
}

expect name_in_answer_key("a\t\tb\u{0}c\u{1b}[0m\u{1f}\u{7f}\u{80}\u{9f}d") == "a  b c [0m    d"

test "a name is given whole" {
  name = each("<Æ> & \"Щ\" ~\u{a0}⛵", "a\u{200d}\u{200f}b", "W".repeat(500))
  expect name_in_answer_key(name) == name
}

test "no name adds a column or a line" (name: Text) {
  expect name_in_answer_key(name).char_count() == name.char_count()
}

test "the answer key, the table and the tags agree, in the example and in awkward scenes" {
  expect_agreement(samples.named(each(samples.Name.all)))
}

test "the answer key, the table and the tags agree about scattered vessels" (seed: u64) {
  expect_agreement(samples.scattered(seed))
}

test "the answer key, the table and the tags agree about any vessels" (
  own: Vessel,
  a: Vessel,
  b: Vessel,
  margins: Margins,
  limits: Limits,
) {
  situation = samples.scene_of(own, [Vessel { ..a, name: "A" }, Vessel { ..b, name: "B" }])
  expect_agreement(Sample { situation, margins, limits })
}

// The table's cells, in the order of the answer key's columns after the name.
const cell_classes: [Str] = [
  "range", "trend", "relative", "aspect", "label", "cpa", "tcpa", "gives_way", "rule",
]

fn expect_agreement(sample: Sample) {
  shapes = sample.shapes()
  lines =
    write(sample.situation, sample.margins, sample.limits).lines()[1..].map(line => Text(line))
  rows = drawn.groups(shapes, "roster/row")
  expect lines.size == sample.situation.targets.size
  for index, line in lines {
    cells = line.split('\t').map(cell => Text(cell))
    expect cells[0] == "{index + 1}" and cells[1] == sample.situation.targets[index].name
    expect cells[2..] == cell_classes.map(class => without_unit(only(rows[index + 2], class).words))
    for panel in ["north-up", "bow-up"] {
      tags = drawn.groups(shapes, "{panel}/tag")
      expect only(tags[index + 1], "label").words == cells[6]
      expect drawn.words(tags[index + 1], "duty/words").join(" ") == model.in_words(cells[9])
    }
  }
}

fn without_unit(words: Str) -> Text {
  words.trim_suffix("°").trim_suffix(" NM").trim_suffix(" min")
}

test "the awkward scenes have each answer to who gives way" {
  sample = samples.named(:every_duty)
  expect drawn.words(sample.shapes(), "roster/row/gives_way")
    == ["target", "own", "unknown", "both", "-"]
}

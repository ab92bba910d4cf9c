// Reads the legend of a finished sheet, where its class is "key".
import ./drawn { all, only }
import ./samples { Sample, running_out, two_vessels, widest_limits }
import ./scale { Range }

test "the legend gives the margins that were used" {
  margins = Margins { band: 2.5, head_on: 3 }
  shapes = Sample { ..samples.parse(two_vessels), margins }.shapes()
  details = drawn.words(shapes, "key/entry/detail")
  expect details[0] == "placed by heading" and details[4] == "course and speed over ground"
  expect details.has("22.5° ± 2.5° abaft the beam") and details.has("head-on: both within 3.0°")
}

test "no entry in the legend runs into another, or off its card" {
  margins = Margins { band: 22.5, head_on: 22.5 }
  (text, range, count): (Str, Range?, Int) = each((two_vessels, none, 8), (running_out, some(3), 9))
  shapes = Sample { ..samples.parse(text, range), margins, limits: widest_limits }.shapes()
  (card, entries) = (only(shapes, "key/card"), all(shapes, "key/entry"))
  expect entries.size == count
  for words in all(shapes, "key/entry/name") + all(shapes, "key/entry/detail") {
    expect card.holds(words)
    for entry in entries.filter(entry => entry.origin != words.origin) {
      step = entry.origin - words.origin
      expect step.y.abs() >= 40.0 or step.x < 0.0 or words.letters().high.x < entry.origin.x - 20.0
    }
  }
}

test "each sample in the legend is beside its own name, and the band is as wide as was asked" {
  margins = Margins { band: 20, head_on: 3 }
  shapes = Sample { ..samples.parse(two_vessels), margins, limits: widest_limits }.shapes()
  entries = drawn.groups(shapes, "key/entry")
  for (name, class) in [
    ("Light sectors", "green"),
    ("Masthead light", "masthead"),
    ("Doubtful band", "band"),
    ("Heading", "heading"),
    ("Ground track", "track/shaft"),
    ("Line of sight", "sight"),
    ("Risk of collision", "risk"),
    ("Line to closest approach", "approach"),
    ("Line to closest approach", "closest"),
  ] {
    entry = entries.first_where(parts => only(parts, "name").words == name)
      else panic("an entry is missing")
    (sample, real) =
      (all(entry, class)[0], shapes.first_where(shape => shape.path.ends_with(class)))
    for attribute in ["fill", "stroke", "stroke-dasharray"] {
      expect sample.tag.get(attribute) == real?.tag.get(attribute)
    }
  }

  expect all(shapes, "key/entry/band")[0].spans(92.5, 132.5)
}

test "the legend shows a hollow arrowhead as the plots do, beside its name" {
  shapes = samples.parse(running_out, range: 3).shapes()
  entry = drawn.groups(shapes, "key/entry")[8]
  expect only(entry, "name").words == "Hollow arrowhead"
  for head in [only(entry, "track/hollow_head"), only(shapes, "bow-up/cut/hollow_head")] {
    expect head.tag.get("fill") == "none" and head.tag.get("stroke") == palette.track
  }
}

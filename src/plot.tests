// Scenes to try both plots on. What's checked is in plot_checks.tests.
import random
import ./approach { Limits }
import ./drawn { all, only }
import ./encounter { Margins }
import ./geometry { direction, same_angle }
import ./panels
import ./plot_checks { expect_true_plots, expect_true_vectors }
import ./samples { Sample, two_vessels }
import ./scale { Range }

test "both plots match a scene that's worked out by hand" {
  sample = samples.parse(two_vessels)
  expect only(sample.shapes(), "scale").words
    .starts_with("Range rings are 2 NM apart. Vectors show 12 minutes of motion")
  for index, panel in panels.both(sample) {
    up = [0.0, 90.0][index]
    to_tern = only(panel.shapes, "target/hull").origin - only(panel.shapes, "own/hull").origin
    expect same_angle(direction(to_tern), 36.87 - up)
    expect (to_tern.length() / panel.pixels_per_mile - 5.0).abs() < 0.002

    [own, tern] = all(panel.shapes, "track/arrowhead") else panic("there are two vectors")
    for (head, course, miles) in [(own, 120.0, 2.4), (tern, 180.0, 1.2)] {
      tip = head.points()[0]
      expect same_angle(direction(tip), course - up)
      expect (tip.length() / panel.pixels_per_mile - miles).abs() < 0.001
    }
  }

  expect_true_plots(sample)
}

test "both plots are true to the example, and to awkward scenes" {
  expect_true_plots(samples.named(each(samples.Name.all)))
}

test "both plots are true to scattered vessels" (seed: u64) {
  expect_true_plots(samples.scattered(seed))
}

test "both plots are true to converging vessels" (seed: u64) {
  expect_true_plots(samples.converging(seed))
}

test "both plots are true to any vessels" (
  own: Vessel,
  a: Vessel,
  b: Vessel,
  margins: Margins,
  limits: Limits,
) {
  expect_true_plots(Sample { situation: samples.scene_of(own, [a, b]), margins, limits })
}

test "with a range, both plots are true to the example, and to awkward scenes" {
  range: Range = each(0.25, 2.3, 96)
  expect_true_plots(samples.named(each(samples.Name.all), range))
}

test "with a range, both plots are true to vessels inside the rim, on it and beyond" (seed: u64) {
  sample = each(samples.scattered(seed), samples.converging(seed))
  expect_true_plots(samples.around_the_rim(sample, seed))
}

test "with a range, both plots are true to any vessels" (
  own: Vessel,
  a: Vessel,
  b: Vessel,
  margins: Margins,
  limits: Limits,
  range: Range,
) {
  expect_true_plots(Sample { situation: samples.scene_of(own, [a, b]), margins, limits, range })
}

test "both plots are true to a target on any bearing, when a ring falls on the rim" {
  (range, bearing) = (each("0.24", "0.4", "2.4", "4"), 10 * each(0..9))
  expect_true_plots(samples.parse("""
    own A: east 1.7, north -0.3, heading 0, course 0, speed 0
    target B: bearing {bearing}, range {range}, heading 0, course 0, speed 0
    """))
}

test "a plot that's fitted to reach 3 miles has rings a mile apart" {
  sample = samples.parse("""
    own Osprey: east 0, north 0, heading 000, course 000, speed 10
    target Tern: bearing {each("000", "010")}, range 2.4, heading 000, course 000, speed 0
    """)
  expect only(sample.shapes(), "scale").words.starts_with("Range rings are 1 NM apart.")
  for panel in panels.both(sample) {
    expect all(panel.shapes, "ring").map(ring => ring.number("r")) == [100.0, 200.0]
  }
}

test "a vessel that's stopped has no vector" {
  for panel in panels.both(samples.parse(two_vessels.replace("speed 6", "speed 0"))) {
    expect only(panel.shapes, "track/arrowhead").origin == panel.middle
  }
}

test "a yacht that meets a fast ferry has a vector that can be seen" {
  sample = samples.parse("""
    own Yacht: east 0, north 0, heading 030, course 035, speed 3
    target Ferry: bearing 100, range 4, heading 290, course 290, speed 28
    """)
  for panel in panels.both(sample) {
    head = panel.shapes.find_where(shape => shape.path == "track/arrowhead")
      else panic("she has a vector")

    // It ends short of her bow, so it only shows if her hull isn't drawn over it.
    expect panel.shapes[head].points()[0].length() < 14.0
    expect all(panel.shapes[head..], "own/hull").is_empty()
  }
}

test "a vector that runs far past the rim is drawn, whichever way it points" {
  own = Vessel { name: "A", east: 0.0, north: 0.0, heading: 450, course: 0, speed: 1000.0 }
  (east, north, course) =
    each((0.0, 0.25, 0), (0.25, 0.0, 900), (0.0, -0.25, 1800), (-0.25, 0.0, 2700))
  situation = samples.scene_of(own, [Vessel { ..own, east, north, course }])
  expect_true_plots(Sample { situation, range: 0.25 })
}

test "a vessel that's running out over the rim doesn't look stopped" {
  text = """
    own Osprey: east 0, north 0, heading 000, course 000, speed 10
    target Tern: bearing 090, range 3, heading 090, course 090, speed 15
    target Skua: bearing 270, range 3, heading 270, course 270, speed 0
    target Gannet: bearing 180, range 2.8, heading 160, course 190, speed 12
    """
  sample = samples.parse(text, range: 3)
  for panel in panels.both(sample) {
    [tern, gannet] = all(panel.shapes, "cut/hollow_head") else panic("two heads are hollow")
    for (head, course) in [(tern, 90.0), (gannet, 190.0)] {
      [tip, left, right] = head.corners() else panic("an arrowhead is a triangle")
      expect (direction(tip - left.mix(right, 0.5)) - course).to_radians().cos() > 0.9999
    }

    expect only(panel.shapes, "track/arrowhead").origin == panel.middle
  }

  expect_true_plots(sample)
}

test "on any course, a vessel on the rim or near it has the arrowhead that she should" (seed: u64) {
  var rng = random.new(seed)
  var text = "own A: east 70, north -40, heading {rng.below(360)}, course 0, speed 10\n"
  for range in ["3", "2.99", "2"] {
    // In the six minutes that are shown, 10 knots takes the last one just to the rim.
    (bearing, turn) = (rng.below(360), [0, 90, 270, 180, rng.below(360)][rng.below(5)])
    speed = ["0", "0.01", "10", "10.01", "15"][rng.below(5)]
    motion = "heading {rng.below(360)}, course {(bearing + turn) % 360}, speed {speed}"
    text.add("target B: bearing {bearing}, range {range}, {motion}\n")
  }

  expect_true_plots(samples.parse(text, range: 3))
}

test "vectors are true, and hollow heads go over everything, even if the plot is crowded" {
  sample = samples.crowded(range: each(none, some(3)))
  expect_true_vectors(sample)
  if sample.range is none { return }
  for panel in panels.both(sample) {
    first = panel.shapes.find_where(shape => shape.path == "cut") else panic("a vector is cut")
    expect panel.shapes[first..].all(shape => shape.path.starts_with("cut"))
  }
}

// Scenes for the tests that measure a sheet. Such a test starts with a Sample, and `shapes` draws
// it and reads it back.
import random
import vectors { Vec2, vec2 }
import ./approach { Limits, usual_limits }
import ./bearing { Degrees }
import ./drawn { Shape }
import ./encounter { Margins, usual_margins }
import ./scale { Range }
import ./scene { Scene, Vessel }
import ./scene_file
import ./sheet

// A scene, and the options that it's drawn with.
pub data Sample {
  situation: Scene,
  margins: Margins = usual_margins,
  limits: Limits = usual_limits,
  range: Range? = none,
}

// Takes a scene as the instructor writes it.
pub fn parse(text: Str, range: Range? = none) -> Sample {
  situation = scene_file.parse(text) catch mistake { panic("{mistake.message()}") }
  Sample { situation, range }
}

pub fn Sample.shapes(self) -> List<Shape> {
  drawn.read(sheet.draw(@situation, @margins, @limits, @range))
}

// Own ship heads east, so the two plots differ by a right angle. Tern is 5 miles off, on 036.9.
pub const two_vessels = """
  own Osprey: east 1, north 1, heading 090, course 120, speed 12
  target Tern: east 4, north 5, heading 200, course 180, speed 6
  """

// At a range of 3, Tern is on the rim and has a hollow arrowhead.
pub const running_out = """
  own Osprey: east 0, north 0, heading 000, course 000, speed 10
  target Tern: bearing 180, range 3, heading 180, course 180, speed 15
  """

pub const widest_limits = Limits { cpa: 20, tcpa: 600 }

const tideway: [u8] = embed "../examples/tideway.txt"
const own_line = "own A: east 0, north 0, heading 301.7, course 280, speed 8\n"

pub type Name =
  | tideway
  | alone
  | all_stopped
  | near_and_fast
  | far_apart
  | on_top_of_each_other
  | barely_closing
  | every_duty

pub fn named(name: Name, range: Range? = none) -> Sample {
  text = match name {
    :tideway => tideway.utf8_lossy()
    :alone => own_line
    :all_stopped => own_line.replace("speed 8", "speed 0")
      + "target B: east 1, north 2, heading 10, course 20, speed 0"
    :near_and_fast =>
      own_line + "target B: bearing 200, range 0.0006, heading 90, course 200, speed 1000"
    :far_apart => own_line.replace("east 0, north 0", "east -10800, north 10800")
      + "target B: east 10800, north -10800, heading 0, course 359.9, speed 1000"
    :on_top_of_each_other => own_line
      + "target B: east 1, north 2, heading 10, course 20, speed 30\n"
      + "target B: east 1, north 2, heading 200, course 20, speed 5"
    :barely_closing =>
      "own {"W".repeat(40)}: east -10800, north -10800, heading 0, course 45, speed 1000\n"
        + "target {"W".repeat(40)}: east 10800, north 10800, heading 0, course 45, speed 999.95, kind restricted\n"
        + "target C: east 10800, north 10800, heading 100, course 44.9, speed 999.95"
    :every_duty => """
      own Osprey: east 0, north 0, heading 040, course 040, speed 10, kind sailing
      target Coaster: bearing 085, range 4, heading 310, course 310, speed 10
      target Trawler: bearing 010, range 3, heading 130, course 130, speed 4, kind fishing
      target Sloop: bearing 050, range 3.5, heading 230, course 230, speed 5, kind sailing
      target Backing: bearing 220, range 2, heading 220, course 034, speed 14
      target Passed: bearing 290, range 3, heading 270, course 270, speed 8
      """
  }

  parse(text, range)
}

// Thirty targets in one quarter of the plot, at up to 3 miles, which leaves no room for their tags.
pub fn crowded(range: Range?) -> Sample {
  var text = "own A: east 0, north 0, heading 20, course 30, speed 9\n"
  for index in 0..30 {
    place = "bearing {index * 137 % 90}, range {1 + index % 3}"
    text.add("target B: {place}, heading {index * 12}, course {index * 7}, speed 12\n")
  }

  parse(text, range)
}

// Generated vessels lean toward the ends of their ranges, where many mistakes cancel out. This
// scene has no symmetry, whatever the seed, and may be metres or hundreds of miles across.
pub fn scattered(seed: u64) -> Sample {
  var rng = random.new(seed)
  miles = 0.01 * 10.0.pow(5.0 * rng.float())
  (east, north) = (200.0 * rng.float() - 100.0, 200.0 * rng.float() - 100.0)
  var vessels = List<Vessel>()
  for name in ["Own", "Tern", "Skua", "Auk"] {
    range = if name == "Own" { 0.0 } else { miles * (0.3 + 0.7 * rng.float()) }
    radians = 6.3 * rng.float()
    vessels.push(Vessel {
      name,
      east: east + range * radians.sin(),
      north: north + range * radians.cos(),
      heading: rng.below(3600),
      course: rng.below(3600),
      speed: 2.0 + 28.0 * rng.float(),
      kind: scene.Kind.all[rng.below(4)],
    })
  }

  Sample {
    situation: Scene { title: "Scattered", own: vessels[0], targets: vessels[1..] },
    margins: Margins {
      band: Degrees.units(rng.below(226)),
      head_on: Degrees.units(rng.below(226)),
    },
    limits: Limits { cpa: approach.Cpa.units(rng.below(2001)), tcpa: 1 + rng.below(600) },
  }
}

// The same, but with each target steered to pass near own ship, so that her tag is a large one.
pub fn converging(seed: u64) -> Sample {
  var sample = Sample { ..scattered(seed), limits: widest_limits }
  own = copy sample.situation.own
  for edit target in sample.situation.targets {
    target.course = bearing.normalize(target.bearing_to(own) + target.course % 600 - 300)
    target.speed = own.speed + target.speed
  }

  sample
}

// Gives a sample a range, and moves each target in or out along her bearing. About a third are then
// exactly on the rim, a third inside it, and a third up to half as far again.
pub fn around_the_rim(take sample: Sample, seed: u64) -> Sample {
  var rng = random.new(~seed)
  hundredths = (25.0 * 384.0.pow(rng.float())).to_int() else panic("it's from 25 to 9600")
  own = copy sample.situation.own
  for edit target in sample.situation.targets {
    part = [1.0, 0.3 + 0.7 * rng.float(), 1.0 + 0.5 * rng.float()][rng.below(3)]
    offset = own.offset_to(target).normalize_or_zero() * (part * F64(hundredths) / 100.0)
    target.east = own.east + offset.x
    target.north = own.north + offset.y
  }

  sample.range = scale.RangeMiles.units(hundredths)
  sample
}

// Moves the targets into a bunch within 3 miles, so that their sectors overlap but their hulls
// don't, and gives some of them names that make a wide tag.
pub fn bunched(take sample: Sample, seed: u64) -> Sample {
  var rng = random.new(~seed)
  own = copy sample.situation.own
  middle = scene.toward(rng.below(3600)) * (0.5 + 2.5 * rng.float())
  var taken: List<Vec2<F64>> = [vec2(0.0, 0.0)]
  for edit target in sample.situation.targets {
    var place = middle
    while place.length() > 3.0 or taken.any(other => (place - other).length() < 0.5) {
      place = middle + scene.toward(rng.below(3600)) * rng.float()
    }

    taken.push(place)
    target.east = own.east + place.x
    target.north = own.north + place.y
    if rng.below(2) == 0 { target.name = "Pride of Canterbury" }
  }

  sample
}

// Leaves out the targets that a scene file can't have.
pub fn scene_of(own: Vessel, targets: [Vessel]) -> Scene {
  apart = targets.filter(target => own.range_to(target) >= scene.least_range)
  Scene { title: "Generated", own, targets: apart }
}

// Reads a plot back from a sheet, as a reader with a ruler would, and says where on the page each
// vessel belongs. The scale is taken from the rings and the note, and not from the program.
import vectors { vec2 }
import ./drawn { Shape, all, only }
import ./geometry { Point }
import ./model
import ./samples { Sample }
import ./scene { Vessel }

pub data Panel {
  sample: Sample,
  shapes: List<Shape>,  // with paths that start inside the panel
  up: F64,              // the true direction that should be at the top
  middle: Point,
  radius: F64,
  pixels_per_mile: F64,
  vector_hours: F64,
}

// Draws a sample, and reads the north-up plot and the bow-up one.
pub fn both(sample: Sample) -> List<Panel> { read_both(sample, sample.shapes()) }

pub fn read_both(sample: Sample, sheet: [Shape]) -> List<Panel> {
  [
    read(sample, sheet, "north-up", 0.0),
    read(sample, sheet, "bow-up", degrees(sample.situation.own.heading)),
  ]
}

fn read(sample: Sample, sheet: [Shape], name: Str, up: F64) -> Panel {
  shapes = drawn.inside(sheet, name)
  sea = only(shapes, "circle")
  note = only(sheet, "scale").words
  (ring_miles, vector_hours) = read_note(note, ending_of_note(sample))
  ring_pixels = all(shapes, "ring")[0].number("r")
  pixels_per_mile =
    sample.range.map(range => sea.number("r") / F64(range)) else (ring_pixels / ring_miles)
  expect (ring_miles * pixels_per_mile - ring_pixels).abs() < 0.006
  Panel {
    sample,
    shapes,
    up,
    middle: sea.origin,
    radius: sea.number("r"),
    pixels_per_mile,
    vector_hours,
  }
}

// Returns what the note should say about the range, after its two usual sentences.
fn ending_of_note(sample: Sample) -> Text {
  range = sample.range else return ""
  own = sample.situation.own
  rest = match sample.situation.targets.count(target => not model.is_shown(own, target, range)) {
    0 => "."
    1 => ", and 1 target is beyond it."
    beyond => ", and {beyond} targets are beyond it."
  }

  " The range is {F64(range)} NM{rest}"
}

// Returns the miles between rings, and the hours that a vector shows.
fn read_note(note: Str, ending: Str) -> (F64, F64) {
  ["Range", "rings", "are", miles, "NM", "apart.", "Vectors", "show", count, unit, ..] =
    note.words().list() else panic("an unknown note")
  expect note.ends_with("{unit} of motion over the ground.{ending}")
  expect unit.ends_with("s") == (count != "1")
  per_hour = match unit.trim_suffix("s") {
    "second" => 3600.0
    "minute" => 60.0
    else => panic("an unknown unit")
  }

  (drawn.numbers(miles)[0], drawn.numbers(count)[0] / per_hour)
}

pub fn degrees(tenths: Int) -> F64 { F64(tenths) / 10.0 }

// Returns a step on the page, in a true direction.
pub fn Panel.step(self, direction: F64, pixels: F64) -> Point {
  radians = (direction - @up).to_radians()
  vec2(radians.sin(), -radians.cos()) * pixels
}

// Returns where on the page a vessel belongs.
pub fn Panel.place_of(self, vessel: Vessel) -> Point {
  own = @sample.situation.own
  miles = @step(90.0, vessel.east - own.east) + @step(0.0, vessel.north - own.north)
  @middle + miles * @pixels_per_mile
}

// Returns where on the page her ground track takes a vessel, in the time that the note gives.
pub fn Panel.tip_of(self, vessel: Vessel) -> Point {
  miles = vessel.speed * @vector_hours
  @place_of(vessel) + @step(degrees(vessel.course), miles * @pixels_per_mile)
}

// Returns the numbers of the targets that should be in the plot.
pub fn Panel.numbers(self) -> List<Int> {
  var numbers = List<Int>()
  for index, target in @sample.situation.targets {
    if model.is_shown(@sample.situation.own, target, @sample.range) { numbers.push(index + 1) }
  }

  numbers
}

pub fn Panel.targets(self) -> List<Vessel> {
  @numbers().map(number => @sample.situation.targets[number - 1])
}

pub fn Panel.vessels(self) -> List<Vessel> { [@sample.situation.own] + @targets() }

pub fn Panel.duty_of(self, target: Vessel) -> (Str, Int)? {
  model.duty(@sample.situation.own, target, @sample.margins, @sample.limits)
}

// Returns each vessel's shapes of one class, own ship's first.
pub fn Panel.aboard(self, class: Str) -> List<Shape> {
  all(@shapes, "own/{class}") + all(@shapes, "target/{class}")
}

// The file has hundredths of a pixel, and the scale is read from a ring that may be 50 pixels out.
pub fn is_at(found: Point, wanted: Point) -> Bool { (found - wanted).length() < 0.06 }

pub fn is_line(line: Shape, from: Point, to: Point) -> Bool {
  line.corners() is [start, end] and is_at(start, from) and is_at(end, to)
}

// Fits a scene into a round plot, or scales the plot to a range that the instructor chose. Both
// plots of a scene use the same scale.
import ./rounding
import ./scene { Scene, Vessel }

pub const plot_radius = 300.0

// How far from the middle the farthest target is drawn, which leaves room for her sectors.
const target_radius = 240.0

// How far from the middle a vector may reach.
const vector_radius = plot_radius - 14.0

// A vector shows how far a vessel goes in one of these times. Radars offer much the same ones.
const vector_times: [Int] = [1, 2, 5, 10, 20, 30, 60, 120, 180, 360, 600, 720, 1200, 1800, 3600]

// From own ship to the rim.
pub type Range = RangeMiles where 0.25 <= it <= 96, "has to be from 0.25 to 96 miles"
pub type RangeMiles = Decimal(2)

pub data Scale {
  pixels_per_mile: F64,
  ring_miles: RingMiles,
  vector_seconds: Int,
  range: Range? = none,  // if it was chosen, and not fitted to the scene
}

// The smallest interval is a fifth of `scene.least_range`, roughly.
pub type RingMiles = Decimal(4)

pub fn choose(situation: Scene, range: Range?) -> Scale {
  // The rim is at the range that was chosen, whatever is in the scene.
  claim result.range == range
  claim if range is some(chosen) {
    (result.pixels_per_mile * F64(chosen) - plot_radius).abs() <= 1e-9
  }

  if range is some(chosen) { at_range(chosen, situation) } else { fit(situation) }
}

fn fit(situation: Scene) -> Scale {
  own = situation.own
  vessels = situation.vessels()

  // With no targets, any scale would do.
  farthest = situation.targets.map(target => own.range_to(target)).max() else 1.0

  // Vectors are as long as they can be without crowding out the vessels.
  vector_seconds = vector_time(vessels, (0.6 + rounding.run_fraction) * farthest)

  var pixels_per_mile = target_radius / farthest
  for vessel in vessels {
    reach = range_to_tip(own, vessel, vector_seconds)
    if reach * pixels_per_mile > vector_radius { pixels_per_mile = vector_radius / reach }
  }

  Scale {
    pixels_per_mile,
    ring_miles: ring_interval(plot_radius / pixels_per_mile),
    vector_seconds,
  }
}

// The scene only has a say in how long a time the vectors show.
fn at_range(range: Range, situation: Scene) -> Scale {
  miles = F64(range)
  Scale {
    pixels_per_mile: plot_radius / miles,
    ring_miles: ring_interval(miles),
    vector_seconds: vector_time(situation.vessels(), (0.5 + rounding.run_fraction) * miles),
    range,
  }
}

// Returns the longest round time in which no vessel runs farther than this, or else the shortest.
fn vector_time(vessels: [Vessel], longest_run: F64) -> Int {
  vector_times.last_where(seconds => {
    vessels.all(vessel => vessel.speed * hours(seconds) <= longest_run)
  }) else vector_times[0]
}

// Whether a target that's this many miles from own ship is in the picture.
pub fn Scale.shows(self, miles: F64) -> Bool {
  // Rounding never loses a target that's at the range, and none is shown from 2 mm beyond it.
  claim if @range is some(chosen) {
    if miles <= F64(chosen) + 1e-10 { result }
  } else {
    result
  }

  claim if @range is some(chosen) and result { miles < F64(chosen) + 1e-6 }

  range = @range else return true
  miles <= F64(range) + rounding.rim_miles
}

// Whether a vessel is in the picture, and the tip of her vector is past the rim.
pub fn Scale.cuts_vector(self, own: Vessel, vessel: Vessel) -> Bool {
  @shows(own.range_to(vessel)) and not @shows(range_to_tip(own, vessel, @vector_seconds))
}

fn range_to_tip(own: Vessel, vessel: Vessel, seconds: Int) -> F64 {
  (own.offset_to(vessel) + vessel.velocity() * hours(seconds)).length()
}

pub fn Scale.pixels_per_knot(self) -> F64 { @pixels_per_mile * hours(@vector_seconds) }

fn hours(seconds: Int) -> F64 { F64(seconds) / 3600.0 }

// Returns the least of 1, 2 or 5 times a power of ten that gives fewer than six rings, counting one
// on the rim.
fn ring_interval(radius_miles: F64) -> RingMiles {
  var power = RingMiles.units(1)
  loop {
    for factor in [1, 2, 5] {
      if F64(power * factor) * 6.0 > radius_miles + rounding.rim_miles { return power * factor }
    }

    power = power * 10
  }
}

// Sheets that are given one range can be laid over each other, whatever their scenes.
pub proof fn one_range_gives_one_scale(range: Range, a: Scene, b: Scene) {
  claim if choose(a, range) returns first {
    if choose(b, range) returns second {
      first.pixels_per_mile == second.pixels_per_mile and first.ring_miles == second.ring_miles
    }
  }
}

expect ring_interval(2.9) == 0.5
expect ring_interval(3.0 - 1e-12) == 1
expect ring_interval(3.1) == 1
expect ring_interval(40_000.0) == 10_000

import ./scene { Knots, Miles, Vessel }

const anchored = Vessel { name: "A", east: 0.0, north: 0.0, heading: 0, course: 0, speed: 0.0 }

// The farthest target isn't the first or the last, and isn't the one that's moving.
fn seconds_shown(farthest: Miles, own_speed: Knots, target_speed: Knots) -> Int {
  near = Vessel { ..anchored, east: farthest / 2.0, speed: target_speed }
  targets: List<Vessel> = [near, Vessel { ..anchored, north: farthest }, near]
  fit(Scene { title: "", own: Vessel { ..anchored, speed: own_speed }, targets }).vector_seconds
}

test "vectors show the longest round time that keeps each within 60% of the farthest range" {
  times = [1, 2, 5, 10, 20, 30, 60, 120, 180, 360, 600, 720, 1200, 1800, 3600]
  for tenths_of_a_mile in 1..=60 {
    for knots in 0..=60 {
      // In whole numbers, so that a run of exactly 60% is judged without rounding.
      longest = times.last_where(seconds => knots * seconds <= 216 * tenths_of_a_mile) else 1
      miles = F64(tenths_of_a_mile) / 10.0
      expect seconds_shown(miles, F64(knots), 0.0) == longest
      expect seconds_shown(miles, 0.0, F64(knots)) == longest
    }
  }
}

expect seconds_shown(0.1, 0.0, 200.0) == 1
expect seconds_shown(0.001, 0.0, 1000.0) == 1  // Even a second is too long here.

// With no targets, the farthest range is taken as a mile.
expect fit(Scene { title: "", own: Vessel { ..anchored, speed: 6.0 }, targets: [] }).vector_seconds
  == 360

import ./scene { Knots, Miles }
import ./scene_file

const anchored = Vessel { name: "A", east: 0.0, north: 0.0, heading: 0, course: 0, speed: 0.0 }

// The farthest target isn't the first or the last, and isn't the one that's moving.
fn seconds_shown(farthest: Miles, own_speed: Knots, target_speed: Knots) -> Int {
  near = Vessel { ..anchored, east: farthest / 2.0, speed: target_speed }
  targets: List<Vessel> = [near, Vessel { ..anchored, north: farthest }, near]
  fit(Scene { title: "", own: Vessel { ..anchored, speed: own_speed }, targets }).vector_seconds
}

test "vectors show the longest round time that keeps each within 60% of the farthest range" {
  times = [1, 2, 5, 10, 20, 30, 60, 120, 180, 360, 600, 720, 1200, 1800, 3600]
  for tenths_of_a_mile in 1..=60 {
    for knots in 0..=60 {
      // In whole numbers, so that a run of exactly 60% is judged without rounding.
      longest = times.last_where(seconds => knots * seconds <= 216 * tenths_of_a_mile) else 1
      miles = F64(tenths_of_a_mile) / 10.0
      expect seconds_shown(miles, F64(knots), 0.0) == longest
      expect seconds_shown(miles, 0.0, F64(knots)) == longest
    }
  }
}

expect seconds_shown(0.1, 0.0, 200.0) == 1
expect seconds_shown(0.001, 0.0, 1000.0) == 1  // Even a second is too long here.

// With no targets, the farthest range is taken as a mile.
expect fit(Scene { title: "", own: Vessel { ..anchored, speed: 6.0 }, targets: [] }).vector_seconds
  == 360

// The one target is beyond any range.
fn scale_for(hundredths: Int, own_speed: Knots, target_speed: Knots) -> Scale {
  targets: List<Vessel> = [Vessel { ..anchored, north: 100.0, speed: target_speed }]
  situation = Scene { title: "", own: Vessel { ..anchored, speed: own_speed }, targets }
  at_range(RangeMiles.units(hundredths), situation)
}

test "every range reaches the rim, and has the closest round spacing that gives under six rings" {
  spacings = [5, 10, 20, 50, 100, 200, 500, 1000, 2000]  // in hundredths of a mile
  for hundredths in 25..=9600 {
    chosen = scale_for(hundredths, 10.0, 1000.0)
    expect (chosen.pixels_per_mile * F64(hundredths) / 100.0 - 300.0).abs() < 1e-9
    expect chosen.ring_miles.units / 100 == spacings.first_where(step => hundredths / step < 6)
  }
}

test "a fitted plot has the rings that --range gives for its reach, on any bearing" {
  place = each("east 0, north 0", "east 1.7, north -0.3", "east 10600, north -10600")
  for hundredths in 25..=9600 {
    // The plot reaches a quarter as far again as the target. A reach of six rings is on the edge.
    miles = RingMiles.units(hundredths * 80)
    is_on_the_edge = hundredths is 30 | 60 | 120 | 300 | 600 | 1200 | 3000 | 6000
    turns = if is_on_the_edge { 360 } else { 1 }
    for turn in 0..turns {
      situation = scene_file.parse("""
        own A: {place}, heading 0, course 0, speed 0
        target B: bearing {(hundredths + turn) % 360}, range {miles}, heading 0, course 0, speed 0
        """)
      (fitted, chosen) = (choose(situation, none), choose(situation, RangeMiles.units(hundredths)))
      expect (fitted.pixels_per_mile - chosen.pixels_per_mile).abs() < 1e-6
      expect fitted.ring_miles == chosen.ring_miles
    }
  }
}

test "with a range, vectors show the longest round time in which nobody runs over half of it" {
  times = [1, 2, 5, 10, 20, 30, 60, 120, 180, 360, 600, 720, 1200, 1800, 3600]
  for hundredths in 25..=600 {
    for knots in 0..=60 {
      // In whole numbers, so that a run of exactly half is judged without rounding.
      longest = times.last_where(seconds => knots * seconds <= 18 * hundredths) else 1
      expect scale_for(hundredths, F64(knots), 0.0).vector_seconds == longest
      expect scale_for(hundredths, 0.0, F64(knots)).vector_seconds == longest
    }
  }
}

expect scale_for(25, 0.0, 1000.0).vector_seconds == 1  // Even a second is too long here.
expect scale_for(9600, 48.0, 48.1).vector_seconds == 1800

test "a target exactly at the range is shown on every bearing, and one a little beyond isn't" {
  range: Range = each(0.25, 1.1, 3, 96)
  place = each("east 0, north 0", "east 1.7, north -0.3", "east 10700, north -10700")
  var text = "own A: {place}, heading 0, course 0, speed 0\n"
  for tenths in 0..3600 {
    for miles in ["{range}", "{range}00001"] {
      text.add(
        "target B: bearing {tenths / 10}.{tenths % 10}, range {miles}, heading 0, course 0, speed 0\n"
      )
    }
  }

  situation = scene_file.parse(text)
  chosen = choose(situation, range)
  for index, target in situation.targets {
    expect chosen.shows(situation.own.range_to(target)) == (index % 2 == 0)
  }
}

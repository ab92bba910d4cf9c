// Fits a scene into a round plot. Both plots of a scene use the same scale.
import ./scene { Scene }

pub const plot_radius = 300.0

// How far from the middle the farthest target is drawn, which leaves room for her sectors.
const target_radius = 240.0

pub data Scale { pixels_per_mile: F64, ring_miles: RingMiles }

// The smallest interval is a fifth of `scene.least_range`, roughly.
pub type RingMiles = Decimal(4)

pub fn fit(situation: Scene) -> Scale {
  // With no targets, any scale would do.
  farthest = situation.targets.map(target => situation.own.range_to(target)).max() else 1.0
  pixels_per_mile = target_radius / farthest
  Scale { pixels_per_mile, ring_miles: ring_interval(plot_radius / pixels_per_mile) }
}

// Returns the least of 1, 2 or 5 times a power of ten that gives fewer than six rings.
fn ring_interval(radius_miles: F64) -> RingMiles {
  var power = RingMiles.units(1)
  loop {
    for factor in [1, 2, 5] {
      if F64(power * factor) * 6.0 > radius_miles { return power * factor }
    }

    power = power * 10
  }
}

expect ring_interval(2.9) == 0.5
expect ring_interval(3.1) == 1
expect ring_interval(40_000.0) == 10_000

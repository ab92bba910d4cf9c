// The allowances for rounding in floats.
//
// A scene is written in decimals, and an instructor often puts a vessel exactly on an edge, such as
// the rim or halfway between two figures. Floats leave her a hair to either side, depending on her
// bearing. Each allowance moves one edge, so that she always falls on the side that the rule gives.
//
// So each has to be larger than the error, and much smaller than anything that a reader can see. A
// position may be 10,800 miles from the origin, where floats are 2e-12 miles apart. A speed may be
// 1,000 knots, where they're 1e-13 knots apart.

// In miles. A target or a vector's tip that's exactly on the rim is inside it, and a ring that's
// exactly on the rim is counted. This is 500 times a position's error, and 0.002 mm.
pub const rim_miles = 1e-9

// In pixels. A ring that's this near the rim is on it, so it isn't drawn. This is the least step
// that the SVG's numbers have.
pub const ring_pixels = 0.01

// As a fraction of a range. A vector that runs exactly as far as it may, which is 60% of the
// farthest target's range or half of `--range`, isn't too long. It's a fraction since those limits
// are. That's more than a position's error for any range over a few metres.
pub const run_fraction = 1e-9

// In miles. A range that's exactly halfway between two figures rounds up, and one of exactly 0.1
// has two decimals. This is over ten times a position's error, but under one step in the tenth
// decimal, so ranges that are written to ten decimals are told apart. It isn't a round number, or
// another range that someone could write would be lifted onto the edge.
pub const range_figure_miles = 1e-10 / 3.0

// In knots. A range that changes by exactly 0.05 knots isn't steady, whatever the two speeds are.
// This is 10,000 times a speed's error.
pub const range_rate_knots = 1e-9

// A CPA or a TCPA that's exactly halfway, such as 3.75 minutes, rounds up. These are the largest,
// since both figures come from dividing by the relative speed, which magnifies an error. At the
// slowest closing speed, a position's error is worth 2e-9 minutes.
pub const cpa_miles = 1e-8
pub const tcpa_minutes = 1e-8

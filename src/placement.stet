// Finds the clearest place for each tag, on a map of what's drawn in the plot.
import random
import ./clutter { Clutter, Inks, Rectangle }
import ./scale { plot_radius }
import ./svg { Point }

// How far a tag may be from her vessel, in pixels. Each pixel costs as much as `cost_per_pixel`.
const gaps: [Int] = [20, 32, 46, 58, 72, 90, 115, 145, 180, 220, 265, 320, 380]
const cost_per_pixel = 2

// For each step that a leader takes over another vessel's hull, or too near it.
const cost_over_others_hull = 400

// A longer leader is hard to follow, so it's only used to avoid a fault.
const longest_usual_gap = 145

// The tenths of a degree between the directions that a tag tries, at first and then in later tries.
const usual_turn = 150
const fine_turn = 50

// Later tries place no more than this many tags in all, so they don't slow a large scene.
const spare_placements = 100

// A tag that covers any of these hides something.
const never_to_cover = Inks.of([:tip, :barbs, :hull, :off_plot, :tag])

// What can make a tag mislead a reader.
data Faults {
  is_on_others_sectors: Bool = false,
  leader_meets_tag: Bool = false,  // her leader meets another tag, or her tag another leader
  leader_meets_hull: Bool = false,
  hides_something: Bool = false,
}

// Each fault is worse than all those above it together. A tag that hides something is as bad as it
// can be, whatever else is wrong with it.
fn Faults.severity(self) -> Int {
  if @hides_something { return 8 }
  var severity = 0
  if @is_on_others_sectors { severity += 1 }
  if @leader_meets_tag { severity += 2 }
  if @leader_meets_hull { severity += 4 }
  severity
}

// What's wrong with a spot for a tag. Less is better, and each field only settles a tie in those
// before it.
data Drawbacks { severity: Int, has_long_leader: Bool, cost: Int }

Drawbacks is Ordered

// A tag of this size, with a leader to `anchor`. Its index among those wanted is its vessel's on
// the map.
pub data Wanted { anchor: Point, size: Point }

// `severity` is that of the tag's faults, so it's 0 if there are none.
data Placed { middle: Point, severity: Int }

// Returns the middle of each tag. They choose in turn, and one can take the only room that another
// has. So if any has a fault, they try again in other orders, and the best try is kept. The seed is
// fixed, so that a scene always gives the same sheet.
pub fn arrange(drawn: Clutter, wanted: [Wanted]) -> List<Point> {
  var order = List.filled_by(wanted.size, vessel => vessel), rng = random.new(0)
  var best = place_all(drawn, wanted, order, usual_turn)
  for _ in 0..spare_placements / wanted.size {
    if total_severity(best) == 0 { break }
    rng.shuffle(edit order)
    order.sort_by(vessel => best[vessel].severity == 0)  // Those with a fault go first.

    // Two tags can each block the other's leader, whichever goes first. So some leaders' paths are
    // made dear from the start. They aren't marked as leaders, since it's no fault to cover a path
    // that may not be used.
    var room = copy drawn
    for vessel, placed in best {
      if rng.below(2) == 0 {
        room.add_line(wanted[vessel].anchor, placed.middle, :kept_path)
      }
    }

    attempt = place_all(room, wanted, order, fine_turn)
    if total_severity(attempt) < total_severity(best) { best = attempt }
  }

  best.map(placed => placed.middle)
}

fn total_severity(tags: [Placed]) -> Int { tags.sum(placed => placed.severity) }

fn place_all(take room: Clutter, wanted: [Wanted], order: [Int], turn: Int) -> List<Placed> {
  var placed = List.filled(wanted.size, Placed { middle: svg.origin, severity: 0 })
  for vessel in order {
    placed[vessel] = place(edit room, vessel, wanted[vessel], turn)
  }

  placed
}

// Finds the best spot for a tag, and marks it as taken. If the plot is full, the tag goes where it
// hides the least.
fn place(edit room: Clutter, vessel: Int, wanted: Wanted, turn: Int) -> Placed {
  Wanted { anchor, size } = wanted
  var best: (Rectangle, Drawbacks)? = none
  for direction in 0..3600 by turn {
    var leader = Leader { vessel, anchor, outward: svg.polar(direction, 1.0) }
    for gap in gaps {
      spot = beside(anchor, leader.outward, F64(gap), size)
      if spot.middle.length() > plot_radius { continue }
      leader.extend(room, gap)

      // A leader only gets worse as it gets longer.
      if best is some((_, least)) and leader.drawbacks() >= least { break }
      drawbacks = drawbacks_of(room, spot, leader)
      if best is some((_, least)) and drawbacks >= least { continue }
      best = (spot, drawbacks)
    }
  }

  (spot, drawbacks) = best else panic("there's a spot toward the middle")
  room.add_tag(spot)
  room.add_leader(anchor, spot.middle)
  Placed { middle: spot.middle, severity: drawbacks.severity }
}

// Returns a rectangle whose edge is about `gap` from `anchor`, along the unit vector `outward`.
fn beside(anchor: Point, outward: Point, gap: F64, size: Point) -> Rectangle {
  to_edge = 0.5 / outward.over(size).max_abs_component()
  Rectangle { middle: anchor + outward * (gap + to_edge), size }
}

// Adds a spot's own drawbacks to those of the leader that reaches it.
fn drawbacks_of(room: Clutter, spot: Rectangle, leader: Leader) -> Drawbacks {
  covered = room.under_tag(spot)
  var faults = leader.faults
  if covered.inks.has_any(never_to_cover) {
    faults.hides_something = true  // No other fault then counts, so none is looked for.
  } else {
    if covered.inks.has(:leader) { faults.leader_meets_tag = true }
    faults.is_on_others_sectors = room.has_others_sectors(spot, leader.vessel)
  }

  so_far = leader.drawbacks()
  Drawbacks { ..so_far, severity: faults.severity(), cost: so_far.cost + covered.cost }
}

// A leader that's being tried, and what it has passed over so far.
data Leader {
  vessel: Int,
  anchor: Point,
  outward: Point,
  length: Int = 5,  // This much is under her hull, whichever way it goes.
  cost: Int = 0,
  faults: Faults = Faults {},
}

fn Leader.extend(edit self, room: Clutter, length: Int) {
  while @length < length {
    @length = min(@length + 3, length)
    crossed = room.under_leader(@anchor + @outward * F64(@length), @vessel)
    @cost += crossed.cost
    if crossed.is_near_tag { @faults.leader_meets_tag = true }
    if crossed.is_near_others_hull {
      @faults.leader_meets_hull = true
      @cost += cost_over_others_hull
    }
  }
}

fn Leader.drawbacks(self) -> Drawbacks {
  Drawbacks {
    severity: @faults.severity(),
    has_long_leader: @length > longest_usual_gap,
    cost: @cost + @length * cost_per_pixel,
  }
}

// Keeps a coarse map of what's drawn in a plot, to find the clearest place for each tag.
import random
import vectors { vec2 }
import ./scale { plot_radius }
import ./svg { Point }

const cell_size = 5.0
const cells_across = 240  // This reaches well past the plot, so no tag can be off the map.

// No point is farther than this from the middle of its cell.
const cell_reach = 3.6

// What a cell of the map can have in it, and what it costs for a tag to cover that cell, or for a
// leader to take one step over it. A cell costs as much as its dearest ink. Costs only choose
// between spots whose faults are as bad, so tuning one never changes what counts as a fault.
pub table Ink | tag_cost: u16 | leader_cost: u16 {
  fringe      | 5             | 2  // around a target's sectors, where her bands stand out
  guide       | 10            | 5  // a thin line, or a target's sectors
  spoke       | 30            | 15  // a line through her sectors
  vector      | 60            | 30  // a shaft, or a line to a closest approach
  tip         | 400           | 30  // around the end of either
  barbs       | 400           | 300  // A leader that runs into an arrowhead's seems to end there.
  hull        | 400           | 0  // Every leader starts on one. Another vessel's is charged separately.
  off_plot    | 1000          | 0
  tag         | 100           | 50
  near_tag    | 0             | 0  // a tag, and the clearance around it
  leader      | 80            | 40
  kept_path   | 60            | 30  // a way that's being kept open for a leader
}

// A set of inks. It has a bit for each, since the search reads millions of cells.
data Inks { bits: u16 = 0 }

fn Inks.of(inks: [Ink]) -> Inks {
  var found = Inks {}
  for ink in inks { found.bits |= u16(1) << Int(ink) }
  found
}

fn Inks.union(self, other: Inks) -> Inks { Inks { bits: @bits | other.bits } }
fn Inks.has_any(self, other: Inks) -> Bool { @bits & other.bits != 0 }
fn Inks.has(self, ink: Ink) -> Bool { @has_any(Inks.of([ink])) }

// It's a fault for a tag to cover any of these, whatever they cost.
const never_to_cover = Inks.of([:tip, :barbs, :hull, :off_plot, :tag])

// For each step that a leader takes over another vessel's hull, or too near it.
const cost_over_others_hull = 400

// What can make a tag mislead a reader.
data Faults {
  is_on_others_sectors: Bool = false,
  leader_meets_tag: Bool = false,  // her leader meets another tag, or her tag another leader
  leader_meets_hull: Bool = false,
  hides_something: Bool = false,
}

// Each fault is worse than all those above it together. A tag that hides something is as bad as it
// can be, whatever else is wrong with it.
fn Faults.severity(self) -> Int {
  if @hides_something { return 8 }
  var severity = 0
  if @is_on_others_sectors { severity += 1 }
  if @leader_meets_tag { severity += 2 }
  if @leader_meets_hull { severity += 4 }
  severity
}

// How far a tag may be from her vessel, in pixels. Each pixel costs as much as `cost_per_pixel`.
const gaps: [Int] = [20, 32, 46, 58, 72, 90, 115, 145, 180, 220, 265, 320, 380]
const cost_per_pixel = 2

// A longer leader is hard to follow, so it's only used to avoid a fault.
const longest_usual_gap = 145

// How far a leader keeps from a hull or a tag that isn't its own.
const clearance = 2.0

// The tenths of a degree between the directions that a tag tries, at first and then in later tries.
const usual_turn = 150
const fine_turn = 50

// Later tries place no more than this many tags in all, so they don't slow a large scene.
const spare_placements = 100

data Rectangle { middle: Point, size: Point }

// Whose marks are in a cell. A vessel is known by the position of her tag among those wanted.
type Owner = nobody | only(Int) | several

fn Owner.add(edit self, vessel: Int) {
  self = if @is_other_than(vessel) { :several } else { :only(vessel) }
}

fn Owner.is_other_than(self, vessel: Int) -> Bool { self != :nobody and self != :only(vessel) }

pub type Clutter {
  inks: List<Inks>,
  tag_costs: List<u16>,
  leader_costs: List<u16>,
  hulls: List<Owner>,
  sectors: List<Owner>,
}

pub fn Clutter.new() -> Clutter {
  cells = cells_across * cells_across
  var empty = Clutter {
    inks: List.filled(cells, Inks {}),
    tag_costs: List.filled(cells, u16(0)),
    leader_costs: List.filled(cells, u16(0)),
    hulls: List.filled(cells, Owner.nobody),
    sectors: List.filled(cells, Owner.nobody),
  }

  for index in 0..cells {
    at = cell_middle(index % cells_across, index / cells_across)
    if at.length() > plot_radius - 8.0 { empty.mark(index, :off_plot) }
  }

  empty
}

pub fn Clutter.add_disc(edit self, middle: Point, radius: F64, ink: Ink) {
  each_cell_within(middle, radius, index => @mark(index, ink))
}

pub fn Clutter.add_line(edit self, from: Point, to: Point, ink: Ink, reach: F64 = cell_size) {
  each_step(from, to, at => @add_disc(at, reach, ink))
}

// Notes whose hull is within `reach` of this keel, so that no other's leader crosses it.
pub fn Clutter.add_hull(edit self, vessel: Int, stern: Point, bow: Point, reach: F64) {
  each_step(stern, bow, at => {
    each_cell_within(at, reach + clearance + cell_reach, index => @hulls[index].add(vessel))
  })
}

// Notes whose sectors these are, so that no other's tag lies on them.
pub fn Clutter.add_sectors(edit self, vessel: Int, middle: Point, radius: F64) {
  each_cell_within(middle, radius + cell_reach, index => {
    @mark(index, :fringe)
    @sectors[index].add(vessel)
  })
}

// A tag of this size, with a leader to `anchor`.
pub data Wanted { anchor: Point, size: Point }

// `severity` is that of the tag's faults, so it's 0 if she has none.
data Placed { middle: Point, severity: Int }

// Returns the middle of each tag. They choose in turn, and one can take the only room that another
// has. So if any has a fault, they try again in other orders, and the best try is kept. The seed is
// fixed, so that a scene always gives the same sheet.
pub fn Clutter.arrange(self, wanted: [Wanted]) -> List<Point> {
  var order = List.filled_by(wanted.size, vessel => vessel), rng = random.new(0)
  var best = place_all(self, wanted, order, usual_turn)
  for _ in 0..spare_placements / wanted.size {
    if total_severity(best) == 0 { break }
    rng.shuffle(edit order)
    order.sort_by(vessel => best[vessel].severity == 0)  // Those with a fault go first.

    // Two tags can each block the other's leader, whichever goes first. So some leaders' paths are
    // made dear from the start. They aren't marked as leaders, since it's no fault to cover a path
    // that may not be used.
    var room = copy self
    for vessel, placed in best {
      if rng.below(2) == 0 {
        room.add_line(wanted[vessel].anchor, placed.middle, :kept_path)
      }
    }

    attempt = place_all(room, wanted, order, fine_turn)
    if total_severity(attempt) < total_severity(best) { best = attempt }
  }

  best.map(placed => placed.middle)
}

fn total_severity(tags: [Placed]) -> Int { tags.sum(placed => placed.severity) }

fn place_all(take room: Clutter, wanted: [Wanted], order: [Int], turn: Int) -> List<Placed> {
  var placed = List.filled(wanted.size, Placed { middle: svg.origin, severity: 0 })
  for vessel in order { placed[vessel] = room.place(vessel, wanted[vessel], turn) }
  placed
}

// What's wrong with a spot for a tag. Less is better, and each field only settles a tie in those
// before it.
data Drawbacks { severity: Int, has_long_leader: Bool, cost: Int }

Drawbacks is Ordered

// Finds the best spot for a tag, and marks it as taken. If the plot is full, the tag goes where it
// hides the least.
fn Clutter.place(edit self, vessel: Int, wanted: Wanted, turn: Int) -> Placed {
  Wanted { anchor, size } = wanted
  var best: (Rectangle, Drawbacks)? = none
  for direction in 0..3600 by turn {
    var leader = Leader { vessel, anchor, outward: svg.polar(direction, 1.0) }
    for gap in gaps {
      spot = beside(anchor, leader.outward, F64(gap), size)
      if spot.middle.length() > plot_radius { continue }
      leader.extend(self, gap)

      // A leader only gets worse as it gets longer.
      if best is some((_, least)) and leader.drawbacks() >= least { break }
      drawbacks = @drawbacks(spot, leader)
      if best is some((_, least)) and drawbacks >= least { continue }
      best = (spot, drawbacks)
    }
  }

  (spot, drawbacks) = best else panic("there's a spot toward the middle")
  each_cell(spot, (index, _) => @mark(index, :tag))
  border = vec2(clearance, clearance) * 2.0
  each_cell(Rectangle { ..spot, size: size + border }, (index, _) => @mark(index, :near_tag))
  @add_line(anchor, spot.middle, :leader, reach: clearance + cell_size)
  Placed { middle: spot.middle, severity: drawbacks.severity }
}

fn Clutter.drawbacks(self, spot: Rectangle, leader: Leader) -> Drawbacks {
  (total, covered) = @cost_under(spot)
  var faults = leader.faults
  if covered.has_any(never_to_cover) {
    faults.hides_something = true
  } else {
    if covered.has(:leader) { faults.leader_meets_tag = true }
    faults.is_on_others_sectors = @is_on_others_sectors(spot, leader.vessel)
  }

  so_far = leader.drawbacks()
  Drawbacks { ..so_far, severity: faults.severity(), cost: so_far.cost + total }
}

// A leader that's being tried, and what it has passed over so far.
data Leader {
  vessel: Int,
  anchor: Point,
  outward: Point,
  length: Int = 5,  // This much is under her hull, whichever way it goes.
  cost: Int = 0,
  faults: Faults = Faults {},
}

fn Leader.extend(edit self, room: Clutter, length: Int) {
  while @length < length {
    @length = min(@length + 3, length)
    at = @anchor + @outward * F64(@length)
    index = cell_of(at.y) * cells_across + cell_of(at.x)
    @cost += room.leader_costs[index]
    if room.inks[index].has(:near_tag) { @faults.leader_meets_tag = true }
    if room.hulls[index].is_other_than(@vessel) {
      @faults.leader_meets_hull = true
      @cost += cost_over_others_hull
    }
  }
}

fn Leader.drawbacks(self) -> Drawbacks {
  Drawbacks {
    severity: @faults.severity(),
    has_long_leader: @length > longest_usual_gap,
    cost: @cost + @length * cost_per_pixel,
  }
}

fn Clutter.is_on_others_sectors(self, spot: Rectangle, vessel: Int) -> Bool {
  var is_on = false
  each_cell(spot, (index, _) => { is_on = is_on or @sectors[index].is_other_than(vessel) })
  is_on
}

// Returns a rectangle whose edge is about `gap` from `anchor`, along the unit vector `outward`.
fn beside(anchor: Point, outward: Point, gap: F64, size: Point) -> Rectangle {
  to_edge = 0.5 / outward.over(size).max_abs_component()
  Rectangle { middle: anchor + outward * (gap + to_edge), size }
}

fn Clutter.mark(edit self, index: Int, ink: Ink) {
  @inks[index] = @inks[index].union(Inks.of([ink]))
  @tag_costs[index] = max(@tag_costs[index], ink.tag_cost)
  @leader_costs[index] = max(@leader_costs[index], ink.leader_cost)
}

// Returns the cost of all the cells, and what's in them.
fn Clutter.cost_under(self, spot: Rectangle) -> (Int, Inks) {
  var total = 0, covered = Inks {}
  each_cell(spot, (index, _) => {
    total += @tag_costs[index]
    covered = covered.union(@inks[index])
  })

  (total, covered)
}

// Visits points along a line, from end to end, no more than a cell apart.
fn each_step(from: Point, to: Point, visit: fn(Point)) {
  steps = whole((to - from).length() / cell_size) + 1
  for step in 0..=steps { visit(from.mix(to, F64(step) / F64(steps))) }
}

// Visits the index of each cell whose middle is in the disc.
fn each_cell_within(middle: Point, radius: F64, visit: fn(Int)) {
  each_cell(Rectangle { middle, size: vec2(radius, radius) * 2.0 }, (index, at) => {
    if (at - middle).length() <= radius { visit(index) }
  })
}

// Visits each cell that the rectangle touches, with its index and its middle.
fn each_cell(area: Rectangle, visit: fn(Int, Point)) {
  (low, high) = (area.middle - area.size * 0.5, area.middle + area.size * 0.5)
  for row in cell_of(low.y)..=cell_of(high.y) {
    for column in cell_of(low.x)..=cell_of(high.x) {
      visit(row * cells_across + column, cell_middle(column, row))
    }
  }
}

fn cell_of(pixels: F64) -> Int {
  (pixels / cell_size + F64(cells_across / 2)).floor().to_int(0, cells_across - 1)
    else panic("everything is on the map")
}

fn cell_middle(column: Int, row: Int) -> Point {
  vec2(F64(column - cells_across / 2) + 0.5, F64(row - cells_across / 2) + 0.5) * cell_size
}

fn whole(x: F64) -> Int {
  x.floor().to_int() else panic("a length in the plot is finite")
}

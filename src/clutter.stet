// A coarse map of what's drawn in a plot. placement.stet searches it for a place for each tag.
import vectors { vec2 }
import ./scale { plot_radius }
import ./svg { Point }

const cell_size = 5.0
const cells_across = 240  // This reaches well past the plot, so no tag can be off the map.

// No point is farther than this from the middle of its cell.
const cell_reach = 3.6

// What a cell of the map can have in it, and what it costs for a tag to cover that cell, or for a
// leader to take one step over it. A cell costs as much as its dearest ink. No cost has a say in
// what counts as a fault, so they can be tuned freely.
//
// A hull is free for a leader, since each starts on her own. placement.stet charges for another's.
pub table Ink | tag_cost: u16 | leader_cost: u16 {
  fringe      | 5             | 2    // around a target's sectors, where her bands stand out
  guide       | 10            | 5    // a thin line, or a target's sectors
  spoke       | 30            | 15   // a line through her sectors
  vector      | 60            | 30   // a shaft, or a line to a closest approach
  tip         | 400           | 30   // around the end of either
  barbs       | 400           | 300  // an arrowhead's, where a leader would seem to end
  hull        | 400           | 0
  off_plot    | 1000          | 0
  tag         | 100           | 50
  near_tag    | 0             | 0  // a tag, and the clearance around it
  leader      | 80            | 40
  kept_path   | 60            | 30  // a way that's being kept open for a leader
}

// A set of inks. It has a bit for each, since the search reads millions of cells.
pub type Inks { bits: u16 = 0 }

pub fn Inks.of(inks: [Ink]) -> Inks {
  var found = Inks {}
  for ink in inks { found.bits |= u16(1) << Int(ink) }
  found
}

fn Inks.union(self, other: Inks) -> Inks { Inks { bits: @bits | other.bits } }
pub fn Inks.has_any(self, other: Inks) -> Bool { @bits & other.bits != 0 }
pub fn Inks.has(self, ink: Ink) -> Bool { @has_any(Inks.of([ink])) }

// How far a leader keeps from a hull or a tag that isn't its own.
const clearance = 2.0

pub data Rectangle { middle: Point, size: Point }

// Whose marks are in a cell. A vessel is known by her index among those that are plotted.
type Owner = nobody | only(Int) | several

fn Owner.add(edit self, vessel: Int) {
  self = if @is_other_than(vessel) { :several } else { :only(vessel) }
}

fn Owner.is_other_than(self, vessel: Int) -> Bool {
  match self {
    :nobody => false
    :only(owner) => owner != vessel
    :several => true
  }
}

pub type Clutter {
  inks: List<Inks>,
  tag_costs: List<u16>,
  leader_costs: List<u16>,
  hulls: List<Owner>,
  sectors: List<Owner>,
}

pub fn Clutter.new() -> Clutter {
  cells = cells_across * cells_across
  var empty = Clutter {
    inks: List.filled(cells, Inks {}),
    tag_costs: List.filled(cells, u16(0)),
    leader_costs: List.filled(cells, u16(0)),
    hulls: List.filled(cells, Owner.nobody),
    sectors: List.filled(cells, Owner.nobody),
  }

  for index in 0..cells {
    at = cell_middle(index % cells_across, index / cells_across)
    if at.length() > plot_radius - 8.0 { empty.mark(index, :off_plot) }
  }

  empty
}

pub fn Clutter.add_disc(edit self, middle: Point, radius: F64, ink: Ink) {
  each_cell_within(middle, radius, index => @mark(index, ink))
}

pub fn Clutter.add_line(edit self, from: Point, to: Point, ink: Ink, reach: F64 = cell_size) {
  each_step(from, to, at => @add_disc(at, reach, ink))
}

// Notes whose hull is within `reach` of this keel, so that no other's leader crosses it.
pub fn Clutter.add_hull(edit self, vessel: Int, stern: Point, bow: Point, reach: F64) {
  each_step(stern, bow, at => {
    each_cell_within(at, reach + clearance + cell_reach, index => @hulls[index].add(vessel))
  })
}

// Notes whose sectors these are, so that no other's tag lies on them.
pub fn Clutter.add_sectors(edit self, vessel: Int, middle: Point, radius: F64) {
  each_cell_within(middle, radius + cell_reach, index => {
    @mark(index, :fringe)
    @sectors[index].add(vessel)
  })
}

pub fn Clutter.add_tag(edit self, card: Rectangle) {
  each_cell(card, (index, _) => @mark(index, :tag))
  border = vec2(clearance, clearance) * 2.0
  each_cell(Rectangle { ..card, size: card.size + border }, (index, _) => @mark(index, :near_tag))
}

pub fn Clutter.add_leader(edit self, from: Point, to: Point) {
  @add_line(from, to, :leader, reach: clearance + cell_size)
}

// What a tag would cover, and the cost of all those cells.
pub data Covered { inks: Inks, cost: Int }

pub fn Clutter.under_tag(self, card: Rectangle) -> Covered {
  var inks = Inks {}, cost = 0
  each_cell(card, (index, _) => {
    inks = inks.union(@inks[index])
    cost += @tag_costs[index]
  })

  Covered { inks, cost }
}

pub fn Clutter.has_others_sectors(self, card: Rectangle, vessel: Int) -> Bool {
  var is_on = false
  each_cell(card, (index, _) => { is_on = is_on or @sectors[index].is_other_than(vessel) })
  is_on
}

// What one step of a vessel's leader would pass over, and the cost of that cell.
pub data Crossed { is_near_tag: Bool, is_near_others_hull: Bool, cost: Int }

pub fn Clutter.under_leader(self, at: Point, vessel: Int) -> Crossed {
  index = cell_of(at.y) * cells_across + cell_of(at.x)
  Crossed {
    is_near_tag: @inks[index].has(:near_tag),
    is_near_others_hull: @hulls[index].is_other_than(vessel),
    cost: @leader_costs[index],
  }
}

fn Clutter.mark(edit self, index: Int, ink: Ink) {
  @inks[index] = @inks[index].union(Inks.of([ink]))
  @tag_costs[index] = max(@tag_costs[index], ink.tag_cost)
  @leader_costs[index] = max(@leader_costs[index], ink.leader_cost)
}

// Visits points along a line, from end to end, no more than a cell apart.
fn each_step(from: Point, to: Point, visit: fn(Point)) {
  steps = whole((to - from).length() / cell_size) + 1
  for step in 0..=steps { visit(from.mix(to, F64(step) / F64(steps))) }
}

// Visits the index of each cell whose middle is in the disc.
fn each_cell_within(middle: Point, radius: F64, visit: fn(Int)) {
  each_cell(Rectangle { middle, size: vec2(radius, radius) * 2.0 }, (index, at) => {
    if (at - middle).length() <= radius { visit(index) }
  })
}

// Visits each cell that the rectangle touches, with its index and its middle.
fn each_cell(area: Rectangle, visit: fn(Int, Point)) {
  (low, high) = (area.middle - area.size * 0.5, area.middle + area.size * 0.5)
  for row in cell_of(low.y)..=cell_of(high.y) {
    for column in cell_of(low.x)..=cell_of(high.x) {
      visit(row * cells_across + column, cell_middle(column, row))
    }
  }
}

fn cell_of(pixels: F64) -> Int {
  (pixels / cell_size + F64(cells_across / 2)).floor().to_int(0, cells_across - 1)
    else panic("everything is on the map")
}

fn cell_middle(column: Int, row: Int) -> Point {
  vec2(F64(column - cells_across / 2) + 0.5, F64(row - cells_across / 2) + 0.5) * cell_size
}

fn whole(x: F64) -> Int {
  x.floor().to_int() else panic("a length in the plot is finite")
}

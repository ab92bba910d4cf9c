// Keeps a coarse map of what's drawn in a plot, to find the clearest place for each tag.
import vectors { vec2 }
import ./scale { plot_radius }
import ./svg { Point }

const cell_size = 5.0
const cells_across = 240  // This reaches well past the plot, so no tag can be off the map.

// What it costs for a tag to cover one cell of something. A guide is a thin line or a target's
// sectors, and the fringe is around those, where her bands stand out. A tip is the end of a
// vector, or of a line to a closest approach.
pub table Ink | cost: Int {
  fringe      | 5
  guide       | 10
  vector      | 60
  tag         | 100
  tip         | 400
  hull        | 400
  off_plot    | 1000
}

// How far a tag may be from her vessel, in pixels. Each pixel costs as much as `cost_per_pixel`.
const gaps: [Int] = [20, 32, 46, 58, 72, 90, 115, 145, 180, 220, 265]
const cost_per_pixel = 2

// A longer leader is hard to follow, so it's only used to keep a tag off something that must show.
const longest_usual_gap = 145

pub data Rectangle { middle: Point, size: Point }

pub type Clutter { costs: List<Int> }

pub fn Clutter.new() -> Clutter {
  costs = List.filled_by(cells_across * cells_across, index => {
    at = cell_middle(index % cells_across, index / cells_across)
    if at.length() > plot_radius - 8.0 { Ink.off_plot.cost } else { 0 }
  })

  Clutter { costs }
}

pub fn Clutter.add_disc(edit self, middle: Point, radius: F64, ink: Ink) {
  // A vector can run past the rim, and off the map. Nothing costs more than being off the plot.
  if middle.length() - radius > plot_radius { return }
  each_cell(Rectangle { middle, size: vec2(radius, radius) * 2.0 }, (index, at) => {
    if (at - middle).length() <= radius { @mark(index, ink) }
  })
}

pub fn Clutter.add_line(edit self, from: Point, to: Point, ink: Ink) {
  steps = whole((to - from).length() / cell_size) + 1
  for step in 0..=steps {
    @add_disc(from.mix(to, F64(step) / F64(steps)), cell_size, ink)
  }
}

// Finds room for a tag near `anchor`, and marks it as taken. It keeps off tags, tips and hulls, and
// inside the plot, if it can. If the plot is full, the tag goes where it hides the least.
pub fn Clutter.place(edit self, anchor: Point, size: Point) -> Rectangle {
  var candidates = List<(Rectangle, (Bool, Bool, Int))>()
  for gap in gaps {
    for direction in 0..3600 by 150 {
      spot = beside(anchor, svg.polar(direction, 1.0), F64(gap), size)
      if spot.middle.length() > plot_radius { continue }
      (total, worst) = @cost_under(spot)
      candidates.push(
        (spot, (worst >= Ink.tag.cost, gap > longest_usual_gap, total + gap * cost_per_pixel))
      )
    }
  }

  (best, _) =
    candidates.min_by(((_, drawbacks)) => drawbacks) else panic("there's a spot toward the middle")
  each_cell(best, (index, _) => @mark(index, :tag))
  @add_line(anchor, best.middle, :guide)
  best
}

// Returns a rectangle whose edge is about `gap` from `anchor`, along the unit vector `outward`.
fn beside(anchor: Point, outward: Point, gap: F64, size: Point) -> Rectangle {
  to_edge = 0.5 / outward.over(size).max_abs_component()
  Rectangle { middle: anchor + outward * (gap + to_edge), size }
}

fn Clutter.mark(edit self, index: Int, ink: Ink) { @costs[index] = max(@costs[index], ink.cost) }

// Returns the cost of all the cells, and of the dearest.
fn Clutter.cost_under(self, spot: Rectangle) -> (Int, Int) {
  var total = 0, worst = 0
  each_cell(spot, (index, _) => {
    total += @costs[index]
    worst = max(worst, @costs[index])
  })

  (total, worst)
}

// Visits each cell that the rectangle touches, with its index and its middle.
fn each_cell(area: Rectangle, visit: fn(Int, Point)) {
  (low, high) = (area.middle - area.size * 0.5, area.middle + area.size * 0.5)
  for row in cell_of(low.y)..=cell_of(high.y) {
    for column in cell_of(low.x)..=cell_of(high.x) {
      visit(row * cells_across + column, cell_middle(column, row))
    }
  }
}

fn cell_of(pixels: F64) -> Int {
  (pixels / cell_size + F64(cells_across / 2)).floor().to_int(0, cells_across - 1)
    else panic("everything is on the map")
}

fn cell_middle(column: Int, row: Int) -> Point {
  vec2(F64(column - cells_across / 2) + 0.5, F64(row - cells_across / 2) + 0.5) * cell_size
}

fn whole(x: F64) -> Int {
  x.floor().to_int() else panic("a length in the plot is finite")
}

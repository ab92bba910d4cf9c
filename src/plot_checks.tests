// What has to be true of the marks in a plot, measured against the scene. A new check of a mark
// goes here, and a new scene to try it on goes in plot.tests. The tags have tag_checks.tests.
import vectors { vec2 }
import ./drawn { Shape, all, only }
import ./geometry { are_apart, direction, same_angle }
import ./model
import ./panels { Panel, degrees, is_at, is_line }
import ./samples { Sample }
import ./scale
import ./scene { Vessel }
import ./tag_checks

// These hold for any scene of a few vessels.
pub fn expect_true_plots(sample: Sample) {
  shapes = sample.shapes()
  both = panels.read_both(sample, shapes)
  expect_same_distances(both[0], both[1])
  for panel in both {
    panel.expect_rings()
    panel.expect_hulls()
    panel.expect_sectors()
    panel.expect_lines_of_sight()
    panel.expect_vectors()
    panel.expect_risks()
    panel.expect_arrowheads_uncovered()
    if sample.range is none { panel.expect_scene_fills_the_plot() }
    panel.expect_cut_at_the_rim()
    panel.expect_compass()
    tag_checks.expect_true_tags(panel)
  }

  // The legend explains a hollow arrowhead just if there is one.
  expect all(shapes, "key/entry/track/hollow_head").size
    == min(all(shapes, "north-up/cut/hollow_head").size, 1)

  heading = model.in_degrees(sample.situation.own.heading)
  expect only(shapes, "north-up/caption").words == "North up"
  expect only(shapes, "bow-up/caption").words == "Own ship's frame: bow up, heading {heading}"
}

// This holds however crowded the plot is.
pub fn expect_true_vectors(sample: Sample) {
  for panel in panels.both(sample) { panel.expect_vectors() }
}

// Turning the scene leaves every two hulls as far apart as they were.
fn expect_same_distances(north_up: Panel, bow_up: Panel) {
  (before, after) = (north_up.aboard("hull"), bow_up.aboard("hull"))
  for i in 0..before.size {
    for j in 0..i {
      apart = (before[i].origin - before[j].origin).length()
      expect ((after[i].origin - after[j].origin).length() - apart).abs() < 0.03
    }
  }
}

fn Panel.expect_rings(self) {
  expect @radius == scale.plot_radius
  rings = all(@shapes, "ring")
  step = rings[0].number("r")
  expect rings.size <= 5 and F64(rings.size + 1) * step > @radius - 0.05
  for index, ring in rings {
    // The rim stands for a ring that would be on it.
    expect ring.origin == @middle and ring.number("r") < @radius
    expect (ring.number("r") - F64(index + 1) * step).abs() < 0.05
  }
}

fn Panel.expect_hulls(self) {
  hulls = @aboard("hull")
  expect hulls.size == @vessels().size
  for index, vessel in @vessels() {
    at = @place_of(vessel)
    expect is_at(hulls[index].origin, at)
    expect same_angle(hulls[index].turn, degrees(vessel.heading) - @up)

    // She comes to a point at the bow, and is square at the stern.
    ahead = @step(degrees(vessel.heading), 1.0)
    outline =
      hulls[index].corners().map(corner => corner - at).sorted_by(corner => corner.dot(ahead))
    (bow, quarters) = (outline[outline.size - 1], outline[..2])
    expect bow.dot(ahead) > 10.0 and bow.cross(ahead).abs() < 0.06
    expect quarters.all(corner => corner.dot(ahead) < -5.0 and corner.cross(ahead).abs() > 3.0)
  }
}

fn Panel.expect_sectors(self) {
  band = F64(@sample.margins.band)
  lights = [(0.0, 112.5), (247.5, 360.0), (112.5, 247.5)]
  @expect_arcs("green", [lights[0]], is_slice: true)
  @expect_arcs("red", [lights[1]], is_slice: true)
  @expect_arcs("stern", [lights[2]], is_slice: true)
  @expect_arcs("rim", lights, is_slice: false)
  @expect_arcs("masthead", [(-112.5, 112.5)], is_slice: false)
  @expect_arcs("band", [(112.5 - band, 112.5 + band), (247.5 - band, 247.5 + band)], is_slice: true)
  @expect_spokes("cutoff", [112.5, 247.5])
  @expect_spokes("heading", [0.0])
}

// Own ship's sectors have to reach every target, to show which one she's in. A target's have to
// stand clear of her hull.
fn Panel.least_reach(self, vessel_index: Int) -> F64 {
  if vessel_index == 0 { 0.96 * @radius } else { 30.0 }
}

// Each vessel has just these arcs around her, in degrees clockwise from her bow, except that a
// sailing vessel has no masthead light.
fn Panel.expect_arcs(self, class: Str, arcs: [(F64, F64)], is_slice: Bool) {
  var found = @aboard(class).reversed()
  for index, vessel in @vessels() {
    if class == "masthead" and vessel.kind == :sailing { continue }
    (at, bow) = (@place_of(vessel), degrees(vessel.heading))
    for (from, to) in arcs {
      shape = found.pop() else panic("a {class} arc is missing")
      (radius, corners) = (shape.arc_radius(), shape.corners())
      expect shape.spans(bow - @up + from, bow - @up + to)
      expect @least_reach(index) <= radius <= @radius
      expect is_at(corners[0], at + @step(bow + from, radius))
      expect is_at(corners[1], at + @step(bow + to, radius))
      expect if is_slice { corners.size == 3 and is_at(corners[2], at) } else { corners.size == 2 }
    }
  }

  expect found.is_empty()
}

// Each vessel has just these lines out from her, in degrees clockwise from her bow.
fn Panel.expect_spokes(self, class: Str, angles: [F64]) {
  found = @aboard(class)
  expect found.size == @vessels().size * angles.size
  for index, vessel in @vessels() {
    at = @place_of(vessel)
    for nth, angle in angles {
      line = found[index * angles.size + nth]
      length = (line.corners()[1] - at).length()
      expect same_angle(direction(line.points()[1]), degrees(vessel.heading) + angle - @up)
      expect length >= @least_reach(index)
      expect is_line(line, at, at + @step(degrees(vessel.heading) + angle, length))
    }
  }
}

fn Panel.expect_lines_of_sight(self) {
  lines = all(@shapes, "sight")
  expect lines.size == @targets().size
  for index, target in @targets() { expect is_line(lines[index], @middle, @place_of(target)) }
}

fn Panel.expect_vectors(self) {
  tracks = drawn.groups(@shapes, "track")
  expect tracks.size == 2 * @vessels().size  // all the shafts, and then all the heads
  var cut_heads = drawn.groups(@shapes, "cut").reversed()
  for index, vessel in @vessels() {
    track = tracks[index] + tracks[@vessels().size + index]
    if @runs_past_the_rim(vessel) {
      @expect_cut_vector(vessel, track, cut_heads.pop() else panic("a hollow head is missing"))
      continue
    }

    (at, wanted_tip) = (@place_of(vessel), @tip_of(vessel))
    if vessel.speed == 0.0 { expect track.is_empty() }
    if track.is_empty() {
      expect is_at(wanted_tip, at)
      continue
    }

    (shaft, head) = (only(track, "shaft"), only(track, "arrowhead"))
    [tip, left, right] = head.corners() else panic("an arrowhead is a triangle")
    neck = (left + right) * 0.5
    expect is_at(tip, wanted_tip) and is_line(shaft, at, neck)
    expect head.origin == @aboard("hull")[index].origin
    if @sample.range is none { expect (tip - @middle).length() < @radius }

    // The head points along her course. It's large enough to see, but no longer than the vector.
    (length, head_length) = ((tip - at).length(), (tip - neck).length())
    course = degrees(vessel.course)
    expect min(length, 8.0) - 0.06 < head_length < length + 0.06
    expect is_at(tip - neck, @step(course, head_length))
    expect (left - right).dot(@step(course, 1.0)).abs() < 0.06
    expect (left - right).length() > 0.5 * head_length - 0.06

    expect all(track, "edge").map(edge => edge.corners()) == [shaft.corners(), head.corners()]
  }

  expect cut_heads.is_empty()
}

fn Panel.runs_past_the_rim(self, vessel: Vessel) -> Bool {
  own = @sample.situation.own
  model.runs_past(Vessel { ..own, speed: 0.0 }, vessel, 60.0 * @vector_hours, @sample.range)
}

// It ends where her course leaves the plot, in a hollow head of full size, and has no solid one.
fn Panel.expect_cut_vector(self, vessel: Vessel, track: [Shape], cut: [Shape]) {
  (at, along) = (@place_of(vessel), @step(degrees(vessel.course), 1.0))
  head = only(cut, "hollow_head")
  [tip, left, right] = head.corners() else panic("an arrowhead is a triangle")
  expect ((tip - @middle).length() - @radius).abs() < 0.06
  expect (tip - at).cross(along).abs() < 0.06 and (tip - at).dot(along) > -0.06
  expect (tip - @middle).dot(along) > -0.06

  neck = left.mix(right, 0.5)
  head_length = (tip - neck).length()
  expect head_length > 10.0 and is_at(tip - neck, along * head_length)
  expect (left - right).dot(along).abs() < 0.06 and (left - right).length() > 0.5 * head_length
  expect head.tag.get("fill") == "none" and only(cut, "edge").corners() == head.corners()
  expect all(track, "arrowhead").is_empty()

  // The shaft stops at the head, so there's none if the head reaches back to her.
  room = (neck - at).dot(along)
  if track.is_empty() {
    expect room < 0.06
  } else {
    expect room > -0.06 and is_line(only(track, "shaft"), at, neck)
  }
}

// Just the targets with a risk are ringed, and have a line to their closest approach.
fn Panel.expect_risks(self) {
  own = @sample.situation.own
  risks = @targets().filter(target => @duty_of(target) is not none)
  (rings, lines, ends) =
    (all(@shapes, "target/risk"), all(@shapes, "approach"), all(@shapes, "closest"))
  expect rings.size == risks.size and lines.size == risks.size and ends.size == risks.size
  for index, target in risks {
    (at, ring) = (@place_of(target), rings[index])
    expect is_at(ring.middle(), at) and ring.number("stroke-width") >= 4.0
    expect ring.number("r") > 42.0
    if @sample.range is none { expect ring.number("r") < @radius - (at - @middle).length() }

    miles = model.offset_after(own, target, model.closest_approach(own, target).1)
    closest = @middle + (@step(90.0, miles.x) + @step(0.0, miles.y)) * @pixels_per_mile
    expect is_line(lines[index], at, closest) and is_at(ends[index].middle(), closest)
    expect all(@shapes, "tag/card").all(card => are_apart(card.outline(), [closest]))
  }
}

// Wherever a vector ends, no vessel's hull and no tag is painted over the middle of its head. No
// tag touches a hollow one.
fn Panel.expect_arrowheads_uncovered(self) {
  for index, head in @shapes {
    if head.path is not "track/arrowhead" | "cut/hollow_head" { continue }
    [tip, left, right] = head.corners() else panic("an arrowhead is a triangle")
    middle = (tip + left + right) / 3.0
    for later in @shapes[index..] {
      if later.path is "own/hull" | "target/hull" | "tag/card" {
        expect are_apart(later.outline(), [middle])
      }
    }

    if head.path == "cut/hollow_head" {
      expect all(@shapes, "tag/card").all(card => are_apart(card.outline(), head.outline()))
    }
  }
}

// Each target's sectors fit, as does each vector, and the scale isn't much smaller than that needs.
fn Panel.expect_scene_fills_the_plot(self) {
  reaches = @vessels().flat_map(vessel => [
    (@place_of(vessel) - @middle).length() + 55.0,
    (@tip_of(vessel) - @middle).length(),
  ])
  expect reaches.all(reach => reach < @radius)
  expect @vessels().size == 1 or reaches.any(reach => reach > 0.9 * @radius)
}

// With a range, each mark stops at the rim, but for the hulls, the hollow arrowheads, the tags and
// what's around the plot. Without one, nothing is cut.
fn Panel.expect_cut_at_the_rim(self) {
  rim = drawn.Disc { middle: @middle, radius: @radius }
  for shape in @shapes.filter(shape => shape.tag.name != "g") {
    is_whole = @sample.range is none
      or shape.path.starts_with("tag/")
      or shape.path.starts_with("cut/")
      or shape.path is "own/hull" | "target/hull" | "leader" | "edge" | "circle" | "ring"
      or shape.path is "caption" | "tick" | "north" | "degrees"
    expect shape.clip == if is_whole { none } else { some(rim) }
  }

  for leader in all(@shapes, "leader") {
    expect leader.corners().all(corner => (corner - @middle).length() < @radius + 0.06)
  }
}

fn Panel.expect_compass(self) {
  ticks = all(@shapes, "tick")
  expect ticks.size == 72
  for index, tick in ticks {
    (bearing, reach) = (F64(index * 5), (tick.corners()[1] - @middle).length())
    expect reach > @radius + 2.0
    expect is_line(tick, @middle + @step(bearing, @radius), @middle + @step(bearing, reach))
  }

  figures = all(@shapes, "north") + all(@shapes, "degrees")
  expect figures.map(figure => figure.words).join(" ")
    == "N 030 060 090 120 150 180 210 240 270 300 330"
  for index, figure in figures {
    // The middle of a figure is about a third of its size above its baseline.
    middle = figure.place() - vec2(0.0, 0.35 * figure.number("font-size"))
    expect figure.tag.get("text-anchor") == "middle"
    expect is_at(middle, @middle + @step(F64(index * 30), @radius + 24.0))
  }
}

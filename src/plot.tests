// Measures the marks in both plots against the scene.
import random
import ./approach { Limits }
import ./drawn { Shape, all, only }
import ./encounter { Margins }
import ./geometry { are_apart, gap_between }
import ./model
import ./panels { Panel, degrees, is_at, is_line }
import ./samples { Sample }
import ./scale { Range }

test "both plots are true to the example, and to awkward scenes" {
  expect_true_plots(samples.named(each(samples.Name.all)))
}

test "both plots are true to scattered vessels" (seed: u64) {
  expect_true_plots(samples.scattered(seed))
}

test "both plots are true to converging vessels" (seed: u64) {
  expect_true_plots(samples.converging(seed))
}

test "both plots are true to any vessels" (
  own: Vessel,
  a: Vessel,
  b: Vessel,
  margins: Margins,
  limits: Limits,
) {
  expect_true_plots(Sample { situation: samples.scene_of(own, [a, b]), margins, limits })
}

test "with a range, both plots are true to the example, and to awkward scenes" {
  range: Range = each(0.25, 2.3, 96)
  expect_true_plots(samples.named(each(samples.Name.all), range))
}

test "with a range, both plots are true to vessels inside the rim, on it and beyond" (seed: u64) {
  sample = each(samples.scattered(seed), samples.converging(seed))
  expect_true_plots(samples.around_the_rim(sample, seed))
}

test "with a range, both plots are true to any vessels" (
  own: Vessel,
  a: Vessel,
  b: Vessel,
  margins: Margins,
  limits: Limits,
  range: Range,
) {
  expect_true_plots(Sample { situation: samples.scene_of(own, [a, b]), margins, limits, range })
}

test "both plots are true to a target on any bearing, when a ring falls on the rim" {
  (range, bearing) = (each("0.24", "0.4", "2.4", "4"), 10 * each(0..9))
  expect_true_plots(samples.parse("""
    own A: east 1.7, north -0.3, heading 0, course 0, speed 0
    target B: bearing {bearing}, range {range}, heading 0, course 0, speed 0
    """))
}

test "a vector that runs far past the rim is drawn, whichever way it points" {
  own = Vessel { name: "A", east: 0.0, north: 0.0, heading: 450, course: 0, speed: 1000.0 }
  (east, north, course) =
    each((0.0, 0.25, 0), (0.25, 0.0, 900), (0.0, -0.25, 1800), (-0.25, 0.0, 2700))
  situation = samples.scene_of(own, [Vessel { ..own, east, north, course }])
  expect_true_plots(Sample { situation, range: 0.25 })
}

test "a vessel that's running out over the rim doesn't look stopped" {
  text = """
    own Osprey: east 0, north 0, heading 000, course 000, speed 10
    target Tern: bearing 090, range 3, heading 090, course 090, speed 15
    target Skua: bearing 270, range 3, heading 270, course 270, speed 0
    target Gannet: bearing 180, range 2.8, heading 160, course 190, speed 12
    """
  sample = samples.parse(text, range: 3)
  for panel in panels.both(sample) {
    [tern, gannet] = all(panel.shapes, "cut/hollow_head") else panic("two heads are hollow")
    for (head, course) in [(tern, 90.0), (gannet, 190.0)] {
      [tip, left, right] = head.corners() else panic("an arrowhead is a triangle")
      expect (geometry.direction(tip - left.mix(right, 0.5)) - course).to_radians().cos() > 0.9999
    }

    expect only(panel.shapes, "track/arrowhead").origin == panel.middle
  }

  expect_true_plots(sample)
}

test "on any course, a vessel on the rim or near it has the arrowhead that she should" (seed: u64) {
  var rng = random.new(seed)
  var text = "own A: east 70, north -40, heading {rng.below(360)}, course 0, speed 10\n"
  for range in ["3", "2.99", "2"] {
    // In the six minutes that are shown, 10 knots takes the last one just to the rim.
    (bearing, turn) = (rng.below(360), [0, 90, 270, 180, rng.below(360)][rng.below(5)])
    speed = ["0", "0.01", "10", "10.01", "15"][rng.below(5)]
    motion = "heading {rng.below(360)}, course {(bearing + turn) % 360}, speed {speed}"
    text.add("target B: bearing {bearing}, range {range}, {motion}\n")
  }

  expect_true_plots(samples.parse(text, range: 3))
}

test "a leader goes past her hollow arrowhead to reach her hull" {
  bearing = 17 * each(0..=21)
  text = """
    own A: east 0, north 0, heading 130, course 130, speed 10
    target B: bearing {bearing}, range 3, heading {bearing}, course {bearing}, speed 15
    """
  sample = samples.parse(text, range: 3)
  for panel in panels.both(sample) {
    [hull, card] = all(panel.shapes, "leader")[1].corners() else panic("a leader is one line")
    past_her_side = hull + (card - hull).normalize_or_zero() * 8.0
    expect gap_between([past_her_side, card], only(panel.shapes, "cut/hollow_head").corners()) > 1.0
  }
}

test "a tag points at her own vessel, and not at the one beside her" {
  expect_clear_tags(samples.parse("""
    own Osprey: east 0, north 0, heading 000, course 000, speed 10
    target Tern: bearing 210, range 2, heading 000, course 000, speed 15
    target Skua: bearing 220, range 2, heading 340, course 340, speed 20
    """))
}

test "three tags that are bunched at the rim don't change places" {
  sample = samples.parse("""
    own Osprey: east 0, north 0, heading 295, course 295, speed 10
    target Tern: bearing 150, range 2.5, heading 300, course 300, speed 13
    target Skua: bearing 140, range 2.5, heading 100, course 100, speed 8
    target Gannet: bearing 140, range 3, heading 345, course 345, speed 13
    """)
  expect_clear_tags(Sample { ..sample, range: 3 })
}

test "a wide tag keeps off her neighbor's sectors and leader" {
  expect_clear_tags(samples.parse("""
    own Osprey: east 0, north 0, heading 210, course 210, speed 16
    target Pride of Canterbury: bearing 130, range 0.5, heading 305, course 305, speed 14
    target Maersk Edinburgh: bearing 165, range 0.5, heading 020, course 020, speed 17
    """))
}

test "every tag is clear of the other vessels, even if the targets are bunched" (seed: u64) {
  sample = samples.bunched(each(samples.scattered(seed), samples.converging(seed)), seed)
  expect_clear_tags(Sample { ..sample, range: each(none, some(3)) })
}

test "a tag keeps off the back of an arrowhead, as well as its tip" {
  expect_true_plots(Sample { ..samples.bunched(samples.scattered(80), 80), range: 3 })
}

test "every tag in the example is clear of the other vessels" {
  expect_clear_tags(samples.named(:tideway, range: each(none, some(3), some(6))))
}

test "every leader ends at her own hull, and hollow heads show, even if the plot is crowded" {
  var text = "own A: east 0, north 0, heading 20, course 30, speed 9\n"
  for index in 0..30 {
    place = "bearing {index * 137 % 90}, range {1 + index % 3}"
    text.add("target B: {place}, heading {index * 12}, course {index * 7}, speed 12\n")
  }

  sample = samples.parse(text, range: each(none, some(3)))
  for panel in panels.both(sample) {
    panel.expect_leaders_end_at_hulls()
    panel.expect_vectors()
    if sample.range is none { continue }
    first = panel.shapes.find_where(shape => shape.path == "cut") else panic("a vector is cut")
    expect panel.shapes[first..].all(shape => shape.path.starts_with("cut"))
  }
}

fn expect_clear_tags(sample: Sample) {
  for panel in panels.both(sample) {
    panel.expect_tags_clear()
    panel.expect_leaders_end_at_hulls()
  }
}

fn expect_true_plots(sample: Sample) {
  shapes = sample.shapes()
  for panel in panels.read_both(sample, shapes) {
    panel.expect_rings()
    panel.expect_hulls()
    panel.expect_sectors()
    panel.expect_lines_of_sight()
    panel.expect_vectors()
    panel.expect_risks()
    panel.expect_arrowheads_uncovered()
    if sample.range is none { panel.expect_scene_fills_the_plot() }
    panel.expect_cut_at_the_rim()
    panel.expect_tags()
    panel.expect_leaders_end_at_hulls()
    if panel.has_room() { panel.expect_tags_clear() }
    panel.expect_compass()
  }

  // The key explains a hollow arrowhead just if there is one.
  expect all(shapes, "key/entry/track/hollow_head").size
    == min(all(shapes, "north-up/cut/hollow_head").size, 1)

  heading = model.in_degrees(sample.situation.own.heading)
  expect only(shapes, "north-up/caption").words == "North up"
  expect only(shapes, "bow-up/caption").words == "Own ship's frame: bow up, heading {heading}"
}

fn Panel.expect_rings(self) {
  rings = all(@shapes, "ring")
  step = rings[0].number("r")
  expect rings.size <= 5 and F64(rings.size + 1) * step > @radius - 0.05
  for index, ring in rings {
    // The rim stands for a ring that would be on it.
    expect ring.origin == @middle and ring.number("r") < @radius
    expect (ring.number("r") - F64(index + 1) * step).abs() < 0.05
  }
}

fn Panel.expect_hulls(self) {
  hulls = @aboard("hull")
  expect hulls.size == @vessels().size
  for index, vessel in @vessels() {
    at = @place_of(vessel)
    expect is_at(hulls[index].origin, at)

    // She comes to a point at the bow, and is square at the stern.
    ahead = @step(degrees(vessel.heading), 1.0)
    outline =
      hulls[index].corners().map(corner => corner - at).sorted_by(corner => corner.dot(ahead))
    (bow, quarters) = (outline[outline.size - 1], outline[..2])
    expect bow.dot(ahead) > 10.0 and bow.cross(ahead).abs() < 0.06
    expect quarters.all(corner => corner.dot(ahead) < -5.0 and corner.cross(ahead).abs() > 3.0)
  }
}

fn Panel.expect_sectors(self) {
  band = F64(@sample.margins.band)
  lights = [(0.0, 112.5), (247.5, 360.0), (112.5, 247.5)]
  @expect_arcs("green", [lights[0]], is_slice: true)
  @expect_arcs("red", [lights[1]], is_slice: true)
  @expect_arcs("stern", [lights[2]], is_slice: true)
  @expect_arcs("rim", lights, is_slice: false)
  @expect_arcs("masthead", [(-112.5, 112.5)], is_slice: false)
  @expect_arcs("band", [(112.5 - band, 112.5 + band), (247.5 - band, 247.5 + band)], is_slice: true)
  @expect_spokes("cutoff", [112.5, 247.5])
  @expect_spokes("heading", [0.0])
}

// Own ship's sectors have to reach every target, to show which one she's in. A target's have to
// stand clear of her hull.
fn Panel.least_reach(self, vessel_index: Int) -> F64 {
  if vessel_index == 0 { 0.96 * @radius } else { 30.0 }
}

// Each vessel has just these arcs around her, in degrees clockwise from her bow, except that a
// sailing vessel has no masthead light.
fn Panel.expect_arcs(self, class: Str, arcs: [(F64, F64)], is_slice: Bool) {
  var found = @aboard(class).reversed()
  for index, vessel in @vessels() {
    if class == "masthead" and vessel.kind == :sailing { continue }
    (at, bow) = (@place_of(vessel), degrees(vessel.heading))
    for (from, to) in arcs {
      shape = found.pop() else panic("a {class} arc is missing")
      (radius, corners) = (shape.arc_radius(), shape.corners())
      expect shape.spans(bow - @up + from, bow - @up + to)
      expect @least_reach(index) <= radius <= @radius
      expect is_at(corners[0], at + @step(bow + from, radius))
      expect is_at(corners[1], at + @step(bow + to, radius))
      expect if is_slice { corners.size == 3 and is_at(corners[2], at) } else { corners.size == 2 }
    }
  }

  expect found.is_empty()
}

// Each vessel has just these lines out from her, in degrees clockwise from her bow.
fn Panel.expect_spokes(self, class: Str, angles: [F64]) {
  found = @aboard(class)
  expect found.size == @vessels().size * angles.size
  for index, vessel in @vessels() {
    at = @place_of(vessel)
    for nth, angle in angles {
      line = found[index * angles.size + nth]
      length = (line.corners()[1] - at).length()
      expect length >= @least_reach(index)
      expect is_line(line, at, at + @step(degrees(vessel.heading) + angle, length))
    }
  }
}

fn Panel.expect_lines_of_sight(self) {
  lines = all(@shapes, "sight")
  expect lines.size == @targets().size
  for index, target in @targets() { expect is_line(lines[index], @middle, @place_of(target)) }
}

fn Panel.expect_vectors(self) {
  tracks = drawn.groups(@shapes, "track")
  expect tracks.size == 2 * @vessels().size  // all the shafts, and then all the heads
  var cut_heads = drawn.groups(@shapes, "cut").reversed()
  for index, vessel in @vessels() {
    track = tracks[index] + tracks[@vessels().size + index]
    if @runs_past_the_rim(vessel) {
      @expect_cut_vector(vessel, track, cut_heads.pop() else panic("a hollow head is missing"))
      continue
    }

    (at, wanted_tip) = (@place_of(vessel), @tip_of(vessel))
    if vessel.speed == 0.0 { expect track.is_empty() }
    if track.is_empty() {
      expect is_at(wanted_tip, at)
      continue
    }

    (shaft, head) = (only(track, "shaft"), only(track, "arrowhead"))
    [tip, left, right] = head.corners() else panic("an arrowhead is a triangle")
    neck = (left + right) * 0.5
    expect is_at(tip, wanted_tip) and is_line(shaft, at, neck)

    // The head points along her course. It's large enough to see, but no longer than the vector.
    (length, head_length) = ((tip - at).length(), (tip - neck).length())
    course = degrees(vessel.course)
    expect min(length, 8.0) - 0.06 < head_length < length + 0.06
    expect is_at(tip - neck, @step(course, head_length))
    expect (left - right).dot(@step(course, 1.0)).abs() < 0.06
    expect (left - right).length() > 0.5 * head_length - 0.06

    expect all(track, "edge").map(edge => edge.corners()) == [shaft.corners(), head.corners()]
  }

  expect cut_heads.is_empty()
}

fn Panel.runs_past_the_rim(self, vessel: Vessel) -> Bool {
  own = @sample.situation.own
  model.runs_past(Vessel { ..own, speed: 0.0 }, vessel, 60.0 * @vector_hours, @sample.range)
}

// It ends where her course leaves the plot, in a hollow head of full size, and has no solid one.
fn Panel.expect_cut_vector(self, vessel: Vessel, track: [Shape], cut: [Shape]) {
  (at, along) = (@place_of(vessel), @step(degrees(vessel.course), 1.0))
  head = only(cut, "hollow_head")
  [tip, left, right] = head.corners() else panic("an arrowhead is a triangle")
  expect ((tip - @middle).length() - @radius).abs() < 0.06
  expect (tip - at).cross(along).abs() < 0.06 and (tip - at).dot(along) > -0.06
  expect (tip - @middle).dot(along) > -0.06

  neck = left.mix(right, 0.5)
  head_length = (tip - neck).length()
  expect head_length > 10.0 and is_at(tip - neck, along * head_length)
  expect (left - right).dot(along).abs() < 0.06 and (left - right).length() > 0.5 * head_length
  expect head.tag.get("fill") == "none" and only(cut, "edge").corners() == head.corners()
  expect all(track, "arrowhead").is_empty()

  // The shaft stops at the head, so there's none if the head reaches back to her.
  room = (neck - at).dot(along)
  if track.is_empty() {
    expect room < 0.06
  } else {
    expect room > -0.06 and is_line(only(track, "shaft"), at, neck)
  }
}

// Just the targets with a risk are ringed, and have a line to their closest approach.
fn Panel.expect_risks(self) {
  own = @sample.situation.own
  risks = @targets().filter(target => @duty_of(target) is not none)
  (rings, lines, ends) =
    (all(@shapes, "target/risk"), all(@shapes, "approach"), all(@shapes, "closest"))
  expect rings.size == risks.size and lines.size == risks.size and ends.size == risks.size
  for index, target in risks {
    (at, ring) = (@place_of(target), rings[index])
    expect is_at(ring.middle(), at) and ring.number("stroke-width") >= 4.0
    expect ring.number("r") > 42.0
    if @sample.range is none { expect ring.number("r") < @radius - (at - @middle).length() }

    miles = model.offset_after(own, target, model.closest_approach(own, target).1)
    closest = @middle + (@step(90.0, miles.x) + @step(0.0, miles.y)) * @pixels_per_mile
    expect is_line(lines[index], at, closest) and is_at(ends[index].middle(), closest)
    expect all(@shapes, "tag/card").all(card => are_apart(card.outline(), [closest]))
  }
}

// Wherever a vector ends, no vessel's hull and no tag is painted over the middle of its head. No
// tag touches a hollow one.
fn Panel.expect_arrowheads_uncovered(self) {
  for index, head in @shapes {
    if head.path is not "track/arrowhead" | "cut/hollow_head" { continue }
    [tip, left, right] = head.corners() else panic("an arrowhead is a triangle")
    middle = (tip + left + right) / 3.0
    for later in @shapes[index..] {
      if later.path is "own/hull" | "target/hull" | "tag/card" {
        expect are_apart(later.outline(), [middle])
      }
    }

    if head.path == "cut/hollow_head" {
      expect all(@shapes, "tag/card").all(card => are_apart(card.outline(), head.outline()))
    }
  }
}

// Each target's sectors fit, as does each vector, and the scale isn't much smaller than that needs.
fn Panel.expect_scene_fills_the_plot(self) {
  reaches = @vessels().flat_map(vessel => [
    (@place_of(vessel) - @middle).length() + 55.0,
    (@tip_of(vessel) - @middle).length(),
  ])
  expect reaches.all(reach => reach < @radius)
  expect @vessels().size == 1 or reaches.any(reach => reach > 0.9 * @radius)
}

// With a range, each mark stops at the rim, but for the hulls, the hollow arrowheads, the tags and
// what's around the plot. Without one, nothing is cut.
fn Panel.expect_cut_at_the_rim(self) {
  rim = drawn.Disc { middle: @middle, radius: @radius }
  for shape in @shapes.filter(shape => shape.tag.name != "g") {
    is_whole = @sample.range is none
      or shape.path.starts_with("tag/")
      or shape.path.starts_with("cut/")
      or shape.path is "own/hull" | "target/hull" | "leader" | "edge" | "circle" | "ring"
      or shape.path is "caption" | "tick" | "north" | "degrees"
    expect shape.clip == if is_whole { none } else { some(rim) }
  }

  for leader in all(@shapes, "leader") {
    expect leader.corners().all(corner => (corner - @middle).length() < @radius + 0.06)
  }
}

fn Panel.expect_tags(self) {
  (tags, leaders) = (drawn.groups(@shapes, "tag"), all(@shapes, "leader"))
  expect tags.size == @vessels().size and leaders.size == tags.size
  for index, vessel in @vessels() {
    (card, leader) = (only(tags[index], "card"), leaders[index])
    (name, label) = (only(tags[index], "name"), only(tags[index], "label"))
    if index == 0 {
      expect label.words == "own ship"
    } else {
      expect name.words.starts_with("{@numbers()[index - 1]}. ")
      expect label.words == model.meeting(@sample.situation.own, vessel).label(@sample.margins)
    }

    expect_duty(tags[index], if index == 0 { none } else { @duty_of(vessel)?.0 })

    // The words are on the card, and the card is on the plot.
    (size, middle) = (card.rectangle().size(), card.rectangle().middle())
    expect (middle - @middle).length() < @radius
    expect card.holds(label) and name.place().y + 10.0 < label.place().y
    for words in [name, label] {
      expect words.turn == 0.0 and words.tag.get("text-anchor") == "middle"
      expect (words.place().x - middle.x).abs() < 0.06
      expect (words.place().y - middle.y).abs() < size.y / 2.0
    }

    color = @aboard("hull")[index].tag.get("fill")
    expect card.tag.get("fill") == color and leader.tag.get("stroke") == color
  }
}

// Each leader runs straight from the middle of her own hull to the middle of her card.
fn Panel.expect_leaders_end_at_hulls(self) {
  (leaders, cards) = (all(@shapes, "leader"), all(@shapes, "tag/card"))
  for index, vessel in @vessels() {
    expect is_line(leaders[index], @place_of(vessel), cards[index].rectangle().middle())
  }
}

// Whether there are three targets at most, and no two hulls are within about a beam of each other.
fn Panel.has_room(self) -> Bool {
  places = @vessels().map(vessel => @place_of(vessel))
  places.size <= 4 and places.all(a => places.count(b => (a - b).length() < 36.0) == 1)
}

// No tag or leader touches another vessel's hull or tag, and no tag lies on another target's
// sectors or bands.
fn Panel.expect_tags_clear(self) {
  (hulls, leaders) = (@aboard("hull"), all(@shapes, "leader"))
  cards = all(@shapes, "tag/card")
  for index, card in cards {
    leader = leaders[index].corners()
    for other, hull in hulls {
      if other == index { continue }
      expect gap_between(leader, hull.outline()) > 1.0
      expect gap_between(leader, cards[other].outline()) > 1.0
      expect are_apart(card.outline(), hull.outline())
      expect are_apart(card.outline(), cards[other].outline())
      if other == 0 { continue }
      expect card.rectangle().distance_to(hull.origin) > all(@shapes, "target/band")[0].arc_radius()
    }
  }
}

// A tag says who gives way just if there's a risk, on a strip below the label.
fn expect_duty(parts: [Shape], party: Str?) {
  lines = all(parts, "duty/words")
  expect lines.map(line => line.words).join(" ") == model.in_words(party else "-")
  var above = only(parts, "label").place().y
  for line in lines {
    strip = only(parts, "duty/card")
    expect only(parts, "card").holds(line) and strip.holds(line)
    expect strip.place().y > only(parts, "label").place().y + 3.0
    expect line.place().y >= above + line.number("font-size")
    above = line.place().y
  }
}

fn Panel.expect_compass(self) {
  ticks = all(@shapes, "tick")
  expect ticks.size == 72
  for index, tick in ticks {
    (direction, reach) = (F64(index * 5), (tick.corners()[1] - @middle).length())
    expect reach > @radius + 2.0
    expect is_line(tick, @middle + @step(direction, @radius), @middle + @step(direction, reach))
  }

  figures = all(@shapes, "north") + all(@shapes, "degrees")
  expect figures.map(figure => figure.words).join(" ")
    == "N 030 060 090 120 150 180 210 240 270 300 330"
  for index, figure in figures {
    // The middle of a figure is about a third of its size above its baseline.
    middle = figure.place() - vec2(0.0, 0.35 * figure.number("font-size"))
    expect figure.tag.get("text-anchor") == "middle"
    expect (middle - @middle - @step(F64(index * 30), @radius + 24.0)).length() < 1.0
  }
}

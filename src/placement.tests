// How one spot is judged. Where the tags end up on a whole sheet is tested in tag.tests.
import vectors { vec2 }
import ./clutter { Ink }

// Judges a tag for vessel 0, who is in the middle, 100 pixels to her right.
fn severity_in(room: Clutter) -> Int {
  var leader = Leader { vessel: 0, anchor: svg.origin, outward: vec2(1.0, 0.0) }
  leader.extend(room, 100)
  drawbacks_of(room, beside(svg.origin, leader.outward, 100.0, vec2(80.0, 40.0)), leader).severity
}

const under_the_tag: Point = vec2(150.0, 0.0)
const under_the_leader: Point = vec2(50.0, 0.0)

test "only some inks are a fault to cover" {
  ink = each(Ink.all)
  var room = Clutter()
  room.add_disc(under_the_tag, 5.0, ink)
  expect severity_in(room) == match ink {
    :tip | :barbs | :hull | :off_plot | :tag => 8
    :leader => 2
    :fringe | :guide | :spoke | :vector | :near_tag | :kept_path => 0
  }
}

test "a hull or sectors are only in the way if they're another vessel's, and faults add up" {
  (vessel, is_another) = each((0, false), (1, true))
  var room = Clutter()
  room.add_sectors(vessel, under_the_tag, 10.0)
  expect severity_in(room) == if is_another { 1 } else { 0 }
  room.add_hull(vessel, under_the_leader, under_the_leader, 6.0)
  expect severity_in(room) == if is_another { 5 } else { 0 }
  room.add_tag(Rectangle { middle: under_the_leader, size: vec2(10.0, 10.0) })
  expect severity_in(room) == if is_another { 7 } else { 2 }
  room.add_disc(under_the_tag, 5.0, :tip)
  expect severity_in(room) == 8
}

// What has to be true of the tags in a plot: what they say, and where they are. A new check of a
// tag goes here, and a new scene to try it on goes in tag.tests.
import ./drawn { Shape, all, only }
import ./geometry { are_apart, gap_between }
import ./model
import ./panels { Panel, is_line }
import ./samples { Sample }

// These hold for any scene of a few vessels.
pub fn expect_true_tags(panel: Panel) {
  panel.expect_tags()
  panel.expect_leaders_end_at_hulls()
  if panel.has_room() { panel.expect_tags_clear() }
}

// This holds however crowded the plot is.
pub fn expect_true_leaders(sample: Sample) {
  for panel in panels.both(sample) { panel.expect_leaders_end_at_hulls() }
}

// This holds for a few vessels, even if their hulls touch.
pub fn expect_tags_hide_nothing(sample: Sample) {
  for panel in panels.both(sample) { panel.expect_cards_apart() }
}

// These hold for a scene that leaves the tags room.
pub fn expect_clear_tags(sample: Sample) {
  for panel in panels.both(sample) {
    panel.expect_tags_clear()
    panel.expect_leaders_end_at_hulls()
  }
}

fn Panel.expect_tags(self) {
  (tags, leaders) = (drawn.groups(@shapes, "tag"), all(@shapes, "leader"))
  expect tags.size == @vessels().size and leaders.size == tags.size
  for index, vessel in @vessels() {
    (card, leader) = (only(tags[index], "card"), leaders[index])
    (name, label) = (only(tags[index], "name"), only(tags[index], "label"))
    if index == 0 {
      expect label.words == "own ship"
    } else {
      expect name.words.starts_with("{@numbers()[index - 1]}. ")
      expect label.words == model.meeting(@sample.situation.own, vessel).label(@sample.margins)
    }

    expect_duty(tags[index], if index == 0 { none } else { @duty_of(vessel)?.0 })

    // The words are on the card, and the card is on the plot.
    (size, middle) = (card.rectangle().size(), card.rectangle().middle())
    expect (middle - @middle).length() < @radius
    expect card.holds(label) and name.place().y + 10.0 < label.place().y
    for words in [name, label] {
      expect words.turn == 0.0 and words.tag.get("text-anchor") == "middle"
      expect (words.place().x - middle.x).abs() < 0.06
      expect (words.place().y - middle.y).abs() < size.y / 2.0
    }

    color = @aboard("hull")[index].tag.get("fill")
    expect card.tag.get("fill") == color and leader.tag.get("stroke") == color
  }
}

// A tag says who gives way just if there's a risk, on a strip below the label.
fn expect_duty(parts: [Shape], party: Str?) {
  lines = all(parts, "duty/words")
  expect lines.map(line => line.words).join(" ") == model.in_words(party else "-")
  var above = only(parts, "label").place().y
  for line in lines {
    strip = only(parts, "duty/card")
    expect only(parts, "card").holds(line) and strip.holds(line)
    expect strip.place().y > only(parts, "label").place().y + 3.0
    expect line.place().y >= above + line.number("font-size")
    above = line.place().y
  }
}

// Each leader runs straight from the middle of her own hull to the middle of her card.
fn Panel.expect_leaders_end_at_hulls(self) {
  (leaders, cards) = (all(@shapes, "leader"), all(@shapes, "tag/card"))
  for index, vessel in @vessels() {
    expect is_line(leaders[index], @place_of(vessel), cards[index].rectangle().middle())
  }
}

// Whether there are three targets at most, and no two hulls are within about a beam of each other.
fn Panel.has_room(self) -> Bool {
  places = @vessels().map(vessel => @place_of(vessel))
  places.size <= 4 and places.all(a => places.count(b => (a - b).length() < 36.0) == 1)
}

// No tag touches another, or any hull.
fn Panel.expect_cards_apart(self) {
  cards = all(@shapes, "tag/card")
  for index, card in cards {
    for other in @aboard("hull") + cards[..index] {
      expect are_apart(card.outline(), other.outline())
    }
  }
}

// As well as that, no leader touches another vessel's hull or tag, and no tag lies on another
// target's sectors or bands.
fn Panel.expect_tags_clear(self) {
  @expect_cards_apart()
  (hulls, leaders) = (@aboard("hull"), all(@shapes, "leader"))
  cards = all(@shapes, "tag/card")
  for index, card in cards {
    leader = leaders[index].corners()
    for other, hull in hulls {
      if other == index { continue }
      expect gap_between(leader, hull.outline()) > 1.0
      expect gap_between(leader, cards[other].outline()) > 1.0
      if other == 0 { continue }
      expect card.rectangle().distance_to(hull.origin) > all(@shapes, "target/band")[0].arc_radius()
    }
  }
}

// Scenes to try the tags on. What's checked is in tag_checks.tests.
import ./approach { Limits }
import ./drawn { all, only }
import ./encounter { Margins }
import ./geometry { Rectangle, are_apart, gap_between }
import ./panels
import ./plot_checks { expect_true_plots }
import ./samples { Sample }
import ./tag_checks { expect_clear_tags, expect_tags_hide_nothing, expect_true_leaders }

test "each vessel in the example has one tag in each plot, with her name and her label" {
  for panel in panels.both(samples.named(:tideway)) {
    expect drawn.words(panel.shapes, "tag/name")
      == ["Osprey", "1. Tern", "2. Gannet", "3. Skua", "4. Petrel", "5. Puffin"]
    expect drawn.words(panel.shapes, "tag/label")
      == ["own ship", "head-on", "crossing", "doubtful", "overtaking", "doubtful"]
  }
}

test "a name can't add markup, or run out of the plot" {
  text = samples.two_vessels.replace("Osprey", "<g>&'\u{1}").replace("Tern", "W".repeat(500))
  expect drawn.words(samples.parse(text).shapes(), "bow-up/tag/name")
    == ["<g>&'\u{fffd}", "1. WWWWWWW…"]
}

test "every tag in the example is clear of the other vessels" {
  expect_clear_tags(samples.named(:tideway, range: each(none, some(3), some(6))))
}

test "in the example, tags stand back from the hulls, and keep off the vectors" {
  reach = vec2(14.0, 14.0)
  for panel in panels.both(samples.named(:tideway)) {
    squares = panel.aboard("hull").map(hull => {
      Rectangle { low: hull.origin - reach, high: hull.origin + reach }.corners()
    })

    tracks = all(panel.shapes, "track/arrowhead").map(head => [head.origin, head.corners()[0]])
    for card in all(panel.shapes, "tag/card") {
      expect squares.all(square => are_apart(card.outline(), square))
      expect tracks.all(track => are_apart(card.outline(), track))
    }
  }
}

test "four vessels don't crowd a plot, so no tag hides another or a hull" (seed: u64) {
  expect_tags_hide_nothing(each(samples.scattered(seed), samples.converging(seed)))
}

test "with a range, no tag hides another or a hull, though vessels are on the rim" (seed: u64) {
  sample = each(samples.scattered(seed), samples.converging(seed))
  expect_tags_hide_nothing(samples.around_the_rim(sample, seed))
}

test "three of the largest tags find room, even if their vessels are bunched" {
  sample = samples.parse("""
    own Own: east 0, north 0, heading 214, course 79, speed 15, kind sailing
    target Tern: bearing 121, range 1.5, heading 301, course 307, speed 19, kind sailing
    target Skua: bearing 95, range 2.2, heading 275, course 291, speed 29, kind sailing
    target Auk: bearing 118, range 2.2, heading 298, course 326, speed 30, kind sailing
    """)
  expect_tags_hide_nothing(Sample { ..sample, limits: samples.widest_limits })
}

test "a leader goes past her hollow arrowhead to reach her hull" {
  bearing = 17 * each(0..=21)
  text = """
    own A: east 0, north 0, heading 130, course 130, speed 10
    target B: bearing {bearing}, range 3, heading {bearing}, course {bearing}, speed 15
    """
  sample = samples.parse(text, range: 3)
  for panel in panels.both(sample) {
    [hull, card] = all(panel.shapes, "leader")[1].corners() else panic("a leader is one line")
    past_her_side = hull + (card - hull).normalize_or_zero() * 8.0
    expect gap_between([past_her_side, card], only(panel.shapes, "cut/hollow_head").corners()) > 1.0
  }
}

test "a tag points at her own vessel, and not at the one beside her" {
  expect_clear_tags(samples.parse("""
    own Osprey: east 0, north 0, heading 000, course 000, speed 10
    target Tern: bearing 210, range 2, heading 000, course 000, speed 15
    target Skua: bearing 220, range 2, heading 340, course 340, speed 20
    """))
}

test "three tags that are bunched at the rim don't change places" {
  sample = samples.parse("""
    own Osprey: east 0, north 0, heading 295, course 295, speed 10
    target Tern: bearing 150, range 2.5, heading 300, course 300, speed 13
    target Skua: bearing 140, range 2.5, heading 100, course 100, speed 8
    target Gannet: bearing 140, range 3, heading 345, course 345, speed 13
    """)
  expect_clear_tags(Sample { ..sample, range: 3 })
}

test "a wide tag keeps off her neighbor's sectors and leader" {
  expect_clear_tags(samples.parse("""
    own Osprey: east 0, north 0, heading 210, course 210, speed 16
    target Pride of Canterbury: bearing 130, range 0.5, heading 305, course 305, speed 14
    target Maersk Edinburgh: bearing 165, range 0.5, heading 020, course 020, speed 17
    """))
}

test "every tag is clear of the other vessels, even if the targets are bunched" (seed: u64) {
  sample = samples.bunched(each(samples.scattered(seed), samples.converging(seed)), seed)
  expect_clear_tags(Sample { ..sample, range: each(none, some(3)) })
}

test "a tag keeps off the back of an arrowhead, as well as its tip" {
  text = """
    own Own: east 0, north 0, heading 127.7, course 170.1, speed 22.86, kind sailing
    target Pride of Canterbury: east 0.723, north -2.572, heading 20.7, course 313.2, speed 9.29, kind fishing
    target Pride of Canterbury: east 0.826, north -1.763, heading 215.8, course 240.5, speed 25.99
    target Pride of Canterbury: east -0.187, north -2.787, heading 129.9, course 319.7, speed 18.88, kind restricted
    """
  expect_true_plots(Sample {
    ..samples.parse(text, range: 3),
    margins: Margins { band: 4.1, head_on: 11 },
    limits: Limits { cpa: 11.12, tcpa: 66 },
  })
}

test "every leader ends at her own hull, even if the plot is crowded" {
  expect_true_leaders(samples.crowded(range: each(none, some(3))))
}

test "a crowded plot has every tag, and none is on top of a vessel" {
  var text = "own A: east 0, north 0, heading 20, course 30, speed 0\n"
  for index in 0..30 {
    place = "bearing {index * 137 % 360}, range {5 + index}"
    text.add("target B: {place}, heading 0, course 0, speed 0\n")
  }

  for panel in panels.both(samples.parse(text)) {
    cards = all(panel.shapes, "tag/card")
    expect cards.size == 31
    for hull in panel.aboard("hull") {
      expect cards.all(card => are_apart(card.outline(), [hull.origin]))
    }
  }
}

// Scenes that make it hard to place the tags. What's checked is in tag_checks.tests.
import ./drawn { all, only }
import ./geometry { gap_between }
import ./panels
import ./plot_checks { expect_true_plots }
import ./samples { Sample }
import ./tag_checks { expect_clear_tags, expect_true_leaders }

test "a leader goes past her hollow arrowhead to reach her hull" {
  bearing = 17 * each(0..=21)
  text = """
    own A: east 0, north 0, heading 130, course 130, speed 10
    target B: bearing {bearing}, range 3, heading {bearing}, course {bearing}, speed 15
    """
  sample = samples.parse(text, range: 3)
  for panel in panels.both(sample) {
    [hull, card] = all(panel.shapes, "leader")[1].corners() else panic("a leader is one line")
    past_her_side = hull + (card - hull).normalize_or_zero() * 8.0
    expect gap_between([past_her_side, card], only(panel.shapes, "cut/hollow_head").corners()) > 1.0
  }
}

test "a tag points at her own vessel, and not at the one beside her" {
  expect_clear_tags(samples.parse("""
    own Osprey: east 0, north 0, heading 000, course 000, speed 10
    target Tern: bearing 210, range 2, heading 000, course 000, speed 15
    target Skua: bearing 220, range 2, heading 340, course 340, speed 20
    """))
}

test "three tags that are bunched at the rim don't change places" {
  sample = samples.parse("""
    own Osprey: east 0, north 0, heading 295, course 295, speed 10
    target Tern: bearing 150, range 2.5, heading 300, course 300, speed 13
    target Skua: bearing 140, range 2.5, heading 100, course 100, speed 8
    target Gannet: bearing 140, range 3, heading 345, course 345, speed 13
    """)
  expect_clear_tags(Sample { ..sample, range: 3 })
}

test "a wide tag keeps off her neighbor's sectors and leader" {
  expect_clear_tags(samples.parse("""
    own Osprey: east 0, north 0, heading 210, course 210, speed 16
    target Pride of Canterbury: bearing 130, range 0.5, heading 305, course 305, speed 14
    target Maersk Edinburgh: bearing 165, range 0.5, heading 020, course 020, speed 17
    """))
}

test "every tag is clear of the other vessels, even if the targets are bunched" (seed: u64) {
  sample = samples.bunched(each(samples.scattered(seed), samples.converging(seed)), seed)
  expect_clear_tags(Sample { ..sample, range: each(none, some(3)) })
}

test "a tag keeps off the back of an arrowhead, as well as its tip" {
  expect_true_plots(Sample { ..samples.bunched(samples.scattered(80), 80), range: 3 })
}

test "every tag in the example is clear of the other vessels" {
  expect_clear_tags(samples.named(:tideway, range: each(none, some(3), some(6))))
}

test "every leader ends at her own hull, even if the plot is crowded" {
  expect_true_leaders(samples.crowded(range: each(none, some(3))))
}

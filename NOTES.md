# Notes

## Rules that must always hold
1. Every relative bearing is a whole number of tenths of a degree from 0 to 3599, measured clockwise
   from the bow.
2. Each target gets exactly one label: overtaking, crossing, head-on or doubtful. It goes by
   positions, headings and the two margins alone, so no course, speed, kind or limit changes it.
3. A target in the doubtful band is never labelled crossing, and the band that's shaded is the band
   that the labels go by.
4. Sectors follow the heading and never the track. Motion follows the track and never the heading.
5. Turning a scene into own ship's frame leaves every distance between vessels unchanged.
6. A mistake in a scene is reported, and never drawn as if it were something else.
7. A vessel that's overtaking with a risk of collision, or must assume that she is, always gives
   way, whatever her kind.
8. No heading or kind changes a closest approach, or whether there's a risk.
9. The tags, the sheet's table and the answer key always agree.
10. With `--range`, both plots have the scale that it sets, whatever is in the scene.
11. Every tag's leader ends at its own vessel's hull.
12. `--out` never replaces a file that reads as a scene.
13. Targets at the same distance get the same range figure, on any bearing. Distances are told apart
    to ten decimals.

## Other rules
### Scenes and options
- A vessel's kind is in small letters, and is given once at most. Only what follows the last colon
  gives it, so `Sloop, kind sailing` before that colon is a name.
- A name may have colons and commas, but not one that's followed by a field and its number, as in
  `Tern: east 2` or `Ferry, speed 20`. Nor may a name or a title give numbers for five different
  fields, whatever their case or punctuation. Both are refused, since they're what two lines look
  like when they've run together. `kind` takes no number, so it doesn't count for either.
- A line ends with LF, CR LF, CR or another of Unicode's line breaks: VT, FF, NEL, U+2028 or U+2029.
- Positions and ranges go up to 10,800 nautical miles, and speeds up to 1,000 knots. The sea is flat.
- Targets may be on top of each other. They're numbered in the order they're listed.
- `--cpa`, `--range` and `--band` go by their values, so 0.250 is taken as 0.25.

### Labels and figures
- The doubtful band and the arc for head-on include their edges. For a doubtful target, the sheet's
  table says who has to assume overtaking.
- A vessel that's dropping astern is labelled overtaking, as are two that have passed, and the table
  says that the range is opening.
- A true bearing is rounded to the nearest tenth of a degree before a label, or who gives way, is
  judged by it. A vessel is drawn at her exact position.
- A range has two decimals, or three if it's under 0.1, so 0.0996 is 0.100.
- A range, a CPA or a TCPA that's exactly halfway rounds up. So a range of 0.0625 is 0.063, a TCPA of
  3.75 is 3.8, and a CPA of 1.005 is 1.01, which is no risk at the default limit.
- The control characters that the answer key turns into spaces are U+0000 to U+001F, and U+007F to
  U+009F.

### The sheet
- Both plots are centered on own ship, and have one scale. Without `--range`, it fits every vessel
  and vector. Hulls and targets' sectors aren't to scale. A target at under about a twentieth of the
  way to the rim is partly or wholly under own ship's hull, though her sectors, tag and row show.
- Range rings are 1, 2 or 5 times a power of ten miles apart: the least that makes fewer than six,
  counting one on the rim. That goes by the plot's reach alone, whether it's fitted or chosen. Plots
  that reach 0.3, 0.6 and 1.2 miles have rings 0.1, 0.2 and 0.5 apart.
- A vector is a ground track in both plots. In own ship's frame it's turned with the rest of the
  scene, and isn't relative to her. A line to a closest approach is relative to her in both plots,
  and ends at the exact place, not the rounded CPA.
- Without `--range`, vectors show the longest of a few round times, from a second to an hour, that
  keeps each within 60% of the farthest target's range. If none does, they show a second. With no
  targets, the farthest range is taken as a mile.
- A stopped vessel has no vector, and one that's very slow beside the fastest has only a speck. A
  solid arrowhead is drawn over any hull, so a slow vessel's shows, though it's no longer than her
  vector.
- A name or a title that doesn't fit is cut short.
- A tag that has no clear place gives things up in this order: keeping off other targets' sectors
  and bands, keeping leaders and tags apart, keeping its leader off other hulls, and last, covering
  no hull, tag or end of a line. It goes far from its vessel only for one of those. Leaders may
  cross each other, and any sector or line.

### With `--range`
- Whether a target is shown, and whether a vector runs past the rim, go by the exact distance, give
  or take a billionth of a mile. So a target at 3.004 is beyond a range of 3, though the table says
  3.00, and a vector whose tip is exactly on the rim has a solid head.
- A target beyond the range has no mark in either plot, even if her sectors, her vector or her line
  to a closest approach would reach into it. Her speed counts for the vectors' time.
- Hulls and tags at the rim stay on the page. There's less room there, so a few large tags that are
  bunched can overlap.
- A hollow arrowhead has its tip on the rim, and its full size however slow she is. It's drawn over
  everything, so on the rim it covers part of her hull, and has no shaft.

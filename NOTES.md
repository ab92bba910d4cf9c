# Notes

## Rules that must always hold
1. Every relative bearing is a whole number of tenths of a degree from 0 to 3599, measured clockwise
   from the bow.
2. Each target gets exactly one label: overtaking, crossing, head-on or doubtful.
3. A target in the doubtful band is never labelled crossing.
4. The band that's shaded is the band that the labels go by.
5. Sectors follow the heading and never the track. Motion follows the track and never the heading.
6. Turning a scene into own ship's frame leaves every distance between vessels unchanged.
7. A mistake in a scene is reported, and never drawn as if it were something else.
8. A vessel that's overtaking with a risk of collision, or must assume that she is, always gives
   way, whatever her kind.
9. No heading or kind changes a closest approach, or whether there's a risk.
10. No kind or limit changes a label.
11. The tags, the sheet's table and the answer key always agree.
12. With `--range`, both plots have the scale that it sets, whatever is in the scene.
13. Every tag's leader ends at its own vessel's hull.
14. `--out` never replaces a file that reads as a scene.
15. Targets at the same distance get the same range figure, on any bearing.

## Other rules
### Labels
- The doubtful band is 5° on each side of the line 22.5° abaft the beam, edges included, since Annex
  I of the collision rules lets a light show up to 5° past its sector. `--band` changes it.
- Both vessels' bands count. A target is doubtful if she's in own ship's, or own ship is in hers.
- A target in the band is doubtful, even in the half of it that's abaft the line. The sheet's table
  says who has to assume overtaking.
- Head-on means that each has the other within 6° of her bow, edges included. `--head-on` changes it.
- Labels go by positions and headings alone. A vessel that's dropping astern is still labelled
  overtaking, as are two that have passed, and the table says that the range is opening.
- A true bearing is rounded to the nearest tenth of a degree before anything is judged by it. A
  vessel is drawn at her exact position.

### Risk, and who gives way
- Only a closing target has a CPA and a TCPA. A range that changes by less than 0.05 knots is steady,
  so such a target is never a risk, however near she is.
- A CPA or a TCPA that's exactly halfway rounds up, so 3.75 minutes is 3.8. A CPA of exactly 1.005 is
  1.01, which is no risk at the default limit.
- A risk goes by the rounded CPA and TCPA, limits included. Without one, nobody gives way.
- `--cpa` and `--range` go by their values, as `--band` does, so 0.250 is taken as 0.25.
- Who gives way goes by the label, the two kinds and the two rounded angles. The first that fits of
  Rules 13, 18, 12, 14, 15 and 8 decides.

### Scenes
- A vessel's kind is power, sailing, fishing or restricted, in small letters, and is given once at
  most. She's a power vessel if it's left out.
- A target within a metre of own ship is refused, since she has no useful bearing. Targets may be on
  top of each other.
- A line ends with LF, CR LF, CR or another of Unicode's line breaks: VT, FF, NEL, U+2028 or U+2029.
- A name may have colons and commas, but not one that's followed by a field and its number, as in
  `Tern: east 2` or `Ferry, speed 20`. That's refused, since it's what two lines look like when
  they've run together.
- For the same reason, a title or a name is refused if it gives numbers for five different fields,
  whatever their case or punctuation. `kind` takes no number, so it doesn't count for either rule.
- `Sloop, kind sailing` is a name, since it has no number. Only what follows the last colon gives a
  vessel's kind, so she's a power vessel.
- A comment may end in a vessel, so that one can be commented out. A target whose line has run into a
  comment is then left out, with no message.
- Positions and ranges go up to 10,800 nautical miles, and speeds up to 1,000 knots. The sea is flat.

### The sheet and the answer key
- Both plots are centered on own ship, and have one scale. Without `--range`, it fits every vessel
  and vector. Hulls and targets' sectors aren't to scale. A target at under about a twentieth of the
  way to the rim is partly or wholly under own ship's hull, though her sectors, tag and row still
  show. A vessel that's very slow beside the fastest has only a speck for a vector.
- Range rings are 1, 2 or 5 times a power of ten miles apart: the least that makes fewer than six,
  counting one on the rim. That goes by the plot's reach alone, whether it's fitted or chosen. Plots
  that reach 0.3, 0.6 and 1.2 miles have rings 0.1, 0.2 and 0.5 apart.
- A vector is a ground track in both plots. In own ship's frame it's turned with the rest of the
  scene, and isn't relative to her.
- Only a target with a risk has a line to her closest approach. It's relative to own ship in both
  plots, and ends at the exact place, not the rounded CPA.
- A sailing vessel has no masthead light, even if she's own ship. The other kinds all have one.
- Vectors show the longest of a few round times, from a second to an hour, that keeps each within 60%
  of the farthest target's range, or within half of `--range` if that's given. If none does, they
  show a second. With no targets, the farthest range is taken as a mile. A stopped vessel has no
  vector. A solid arrowhead is drawn over any hull, so a slow vessel's still shows, though it's no
  longer than her vector.
- A range has two decimals, or three if it's under 0.1, so 0.0996 is 0.100. One that's exactly halfway
  rounds up, so 1.005 is 1.01 and 0.0625 is 0.063. Distances are told apart to ten decimals.
- Targets are numbered in the order they're listed. A name or a title that doesn't fit on the sheet
  is cut short.
- The control characters that the answer key turns into spaces are U+0000 to U+001F, and U+007F to
  U+009F.
- A tag that has no clear place gives things up in this order: keeping off other targets' sectors
  and bands, keeping leaders and tags apart, keeping its leader off other hulls, and last, covering
  no hull, tag or end of a line. It goes far from its vessel only for one of those. Leaders may
  cross each other, and any sector or line.
- `--out` replaces its file whole or not at all.

### With `--range`
- A target is shown if she's at the range or nearer. That goes by her exact distance, give or take a
  billionth of a mile, so one at 3.004 is beyond a range of 3, though the table says 3.00.
- A target beyond the range has no mark in either plot, even if her sectors, her vector or her line
  to a closest approach would reach into it. Her speed still counts for the vectors' time. She
  keeps her number, her row in the sheet's table and her line in the answer key.
- Sectors, risk rings, vectors and lines are cut off at the rim. Hulls and tags stay whole, and on
  the page. There's less room at the rim, so a few large tags that are bunched there can overlap.
- A hollow arrowhead has its tip on the rim, and its full size however slow she is. It's drawn over
  everything, so on the rim it covers part of her hull, and has no shaft. A vector whose tip is
  exactly on the rim, give or take a billionth of a mile, keeps its solid head.
- The note under the title states the range, and how many targets are beyond it, if any are.

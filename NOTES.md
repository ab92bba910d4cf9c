# Notes

## Open questions about the spec
- **How wide is the doubtful band?** The spec says only "near 22.5 degrees abaft the beam". It's 5°
  on each side of that line, edges included, since Annex I of the collision rules lets a light show
  up to 5° past its sector. `--band` changes it.
- **Whose band?** Both. A target is doubtful if she's in own ship's band, and also if own ship is in
  hers, since then it's own ship that can't be sure whether she's overtaking.
- **Is a target in the band "doubtful" or "overtaking"?** Doubtful, even in the half of the band
  that's abaft the line. The table under the plots says who has to assume overtaking.
- **How nearly ahead is head-on?** Each vessel has the other within 6° of her bow, edges included.
  `--head-on` changes it.
- **What about a target that isn't coming closer?** The spec has four labels, and gives every target
  one. So labels go by positions and headings alone, and a vessel that's dropping astern is still
  labelled overtaking. The table under the plots says that the range is opening. That includes two
  vessels that have passed, and are each in the other's stern sector. A fifth label would suit them.
- **Is motion in own ship's frame relative to her?** No. It's still each vessel's ground track,
  turned with the rest of the scene.
- **What if one target is far nearer than another?** One scale fits them all. A target at under
  about a twentieth of the farthest range is partly or wholly under own ship's hull, though her
  sectors, tag and row still show. A vessel that's very slow beside the fastest has only a speck for
  a vector. An option to set the range would let the instructor choose.
- **Should a comment that ends in a vessel be refused?** It isn't, so that a vessel can be commented
  out. A target whose line has run into a comment is then left out, with no message.

## Rules that must always hold
1. Every relative bearing is a whole number of tenths of a degree from 0 to 3599, measured clockwise
   from the bow.
2. Each target gets exactly one label: overtaking, crossing, head-on or doubtful.
3. A target in the doubtful band is never labelled crossing.
4. The band that's shaded is the band that the labels go by.
5. Sectors follow the heading and never the track. Motion follows the track and never the heading.
6. Turning a scene into own ship's frame leaves every distance between vessels unchanged.
7. A mistake in a scene is reported, and never drawn as if it were something else.

## Other rules
- A true bearing is rounded to the nearest tenth of a degree before anything is judged by it. A
  vessel is drawn at her exact position.
- A target within a metre of own ship is refused, since she has no useful bearing. Targets may be on
  top of each other.
- A line ends with LF, CR LF, CR or another of Unicode's line breaks: VT, FF, NEL, U+2028 or U+2029.
- A name may have colons and commas, but not one that's followed by a field and its number, as in
  `Tern: east 2`. That's refused, since it's what two lines look like when they've run together.
- For the same reason, a title or a name is refused if it gives numbers for five different fields,
  whatever their case or punctuation.
- Positions and ranges go up to 10,800 nautical miles, and speeds up to 1,000 knots. The sea is flat.
- Both plots are centered on own ship, and have one scale, which fits every vessel and vector. Hulls
  and targets' sectors aren't to scale.
- Vectors show the longest of a few round times, from a second to an hour, that keeps each within 60%
  of the farthest target's range. If none does, they show a second. With no targets, that range is
  taken as a mile. A stopped vessel has no vector. An arrowhead is drawn over any hull, so a slow
  vessel's still shows, though it's no longer than her vector.
- A range that changes by less than 0.05 knots is steady.
- Targets are numbered in the order they're listed. A name or a title that doesn't fit is cut short.
- Tags overlap only when the plot is crowded. The table always lists every target.
- `--out` replaces its file whole or not at all, and refuses to replace a file that holds the
  scene, even if the scene came on standard input.

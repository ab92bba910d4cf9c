# Reviews

## 2027-01-07, at dc6d225

Two small bugs. I found no wrong label, risk, duty or position, and no panic.

### What I tried
- 200,000 answer key lines against a separate model in 50-digit arithmetic, with every kind, the
  edges of each margin and limit, and far origins. Only the range column differed (bug 1).
- 9,000 sheets of up to five vessels, with and without `--range`, some with extreme speeds and
  ranges. I measured hulls, vectors, the rings' radius, tags and the note, and looked at two other
  sheets in Chromium. A sheet of 10,000 targets takes a second.
- Odd numbers in scenes and in `--range`. Names and titles with markup, control characters, emoji,
  Hebrew or 100,000 letters. A scene given twice, cut short, empty or in UTF-16.
- `--out` through hard, symbolic and dangling links, to a pipe and onto the scene. Standard output
  that's full or closed. The program piped into itself.

### Bugs
Both scenes begin with this line:

    own Osprey: east 0, north 0, heading 000, course 000, speed 10

**1. Targets at the same range are given different ranges,** in the answer key and the sheet's table.

    target A: bearing 000, range 0.375, heading 180, course 180, speed 10
    target B: bearing 010, range 0.375, heading 180, course 180, speed 10
    target C: bearing 000, range 0.1, heading 180, course 180, speed 10
    target D: bearing 010, range 0.1, heading 180, course 180, speed 10

- Right: A and B have one figure, as do C and D, since a bearing doesn't change a range. For A and B
  that's 0.38, as a halfway CPA rounds up.
- Seen with `--table`: `0.38`, `0.37`, `0.10` and `0.100`. Of the 360 whole bearings, 64 give 0.37.
  A range of 0.125 is 0.12 on 88 of them, and 0.13 on the rest.

**2. A fitted plot's ring spacing changes with the target's bearing.** Give no options.

    target T: bearing 010, range 2.4, heading 000, course 000, speed 0

- Right: rings 1 NM apart. The plot reaches 3 miles, and NOTES.md asks for the least spacing "that
  makes fewer than six, counting one on the rim". Bearings 000 and 045 give that, as does `--range 3`.
- Seen: rings 0.5 NM apart, which makes six. A range of 4.8 likewise gives 1 NM on 010, and 2 NM on
  000. The note states the spacing that's drawn, so no distance is misread.
- NOTES.md's open question admits this for plots that reach 0.3, 0.6 or 1.2, but not for 3 or 6. The
  last ticket asked that sheets without `--range` stay as they were, and a fix would change these.

### For the owner to decide
I tried these gaps, most of which README.md or NOTES.md names. Each could mislead a class.
- **A risk beyond `--range` has no mark in the plots.** With `--range 3`, a head-on target at 3.004
  is 6 minutes from collision. The note counts her, but doesn't say that she's a risk. Her row says
  3.00 NM, and doesn't say that she's the one left out.
- **A range that changes by under 0.05 knots is never a risk, however near.** Own ship is as above,
  and a target at `bearing 000, range 0.02, heading 000, course 000, speed 9.96` is hit in 30
  minutes. She's "steady", with no CPA, and nobody gives way.
- **A vessel can be lost with no message.** `target Tern target Skua: …` is one vessel. A target
  whose line has run into a comment is dropped, as is `title Lesson target Tern: bearing 000, range 4`.
- **A scene that's cut short can still be read.** If the example ends one digit early in Skua's
  line, her speed is 1 and not 16, and her risk is gone.
- **`--out` only protects an exact copy of the scene.** `grep -v Tern s.txt | tmp/main --out s.txt
  --table` replaces s.txt with the answer key, and exits with 0. Any other scene's file is replaced too.

## 2027-01-07, at b963bb1

One bug: a tag can point at the wrong vessel. The review above checked the figures, so I looked at
whether the picture can be read. I didn't try its findings again, and the code hasn't changed since.

### What I tried
- 32,000 sheets of one to five targets, most of them bunched, with and without `--range 3`. I
  measured where each tag's leader ends and what covers it, and looked at eight sheets in Chromium.
- Text as Chromium sets it, with long names in Latin, Greek, Cyrillic and Arabic, beside very long
  figures. Only a name made of the digraph Ǆ overflowed, which I don't count.
- A title with every Unicode character but the line breaks. The SVG is still well formed.
- Odd and repeated options, names that resemble fields, and a sheet inside a web page.
- Eight runs at once onto one `--out` file, and a write that fails partway. The file is whole, or is
  left as it was. A sheet of 50,000 targets takes 11 seconds.

### Bugs
**1. A tag can point at another vessel, and so give her the wrong name, label or duty.** The sheet's
table and the answer key are right. Give no options.

    own Osprey: east 0, north 0, heading 000, course 000, speed 10
    target Tern: bearing 210, range 2, heading 000, course 000, speed 15
    target Skua: bearing 220, range 2, heading 340, course 340, speed 20

- Right: a reader can tell that the tag "2. Skua" belongs to the hull on 220. SPEC.md asks for clear
  pictures that label each target, and a hull has no name or number but her tag's.
- Seen: in both plots, Skua's leader ends on Tern's hull, 5 pixels from its middle and 38 from
  Skua's. So both tags point at Tern, one with "target gives way" and one without, and none at Skua.
  The two hulls are the same color, and most of the plot is empty.

With `--range 3`, these tags seem to have changed places:

    own Osprey: east 0, north 0, heading 295, course 295, speed 10
    target Tern: bearing 150, range 2.5, heading 300, course 300, speed 13
    target Skua: bearing 140, range 2.5, heading 100, course 100, speed 8
    target Gannet: bearing 140, range 3, heading 345, course 345, speed 13

- Right: "target gives way" points at Tern, who is the only risk, in both plots.
- Seen: in the bow-up plot it points at Skua, whose range is opening. In the north-up plot, Skua's
  tag points at Tern.

A leader can also end under another tag. Give no options.

    own Osprey: east 0, north 0, heading 210, course 210, speed 16
    target Pride of Canterbury: bearing 130, range 0.5, heading 305, course 305, speed 14
    target Maersk Edinburgh: bearing 165, range 0.5, heading 020, course 020, speed 17

- Right: the vessel on 165 is seen to have "both give way".
- Seen: in the north-up plot, the other's tag, "target gives way", lies on her sectors beside her
  hull. Her own tag is farther off, and its leader goes under that one and doesn't come out.

In 130 of 7,157 sheets with three to five targets, a leader ended within 14 pixels of the middle of
another target, whose label or duty differed. With two targets, it was 9 of 20,000. The last ticket
asked that sheets without `--range` stay as they were, and a fix would move some of their tags.

### For the owner to decide
- **With `--range`, a fast vessel near the rim can look stopped.** With `--range 3`, a target at
  `bearing 090, range 2.8, heading 090, course 090, speed 15` has a stub of a few pixels and no
  arrowhead. At range 3 she has no vector, just like a stopped one. The ticket asks for the cut, and
  the table gives her speed, but nothing in the plots says that a vector was cut.
- **Sheets that are pasted into one web page can lose the cut at the rim.** If the first `--range`
  sheet is hidden by `display: none`, as a slide may be, Chromium draws the next one's sectors and
  vectors past the rim, over the compass figures. A sheet that's opened by itself is right.

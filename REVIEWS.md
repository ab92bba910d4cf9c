# Reviews

## 2027-01-07, at dc6d225

Two small bugs. I found no wrong label, risk, duty or position, and no panic.

### What I tried
- 200,000 answer key lines against a separate model in 50-digit arithmetic, with every kind, the
  edges of each margin and limit, and far origins. Only the range column differed (bug 1).
- 9,000 sheets of up to five vessels, with and without `--range`, some with extreme speeds and
  ranges. I measured hulls, vectors, the rings' radius, tags and the note, and looked at two other
  sheets in Chromium. A sheet of 10,000 targets takes a second.
- Odd numbers in scenes and in `--range`. Names and titles with markup, control characters, emoji,
  Hebrew or 100,000 letters. A scene given twice, cut short, empty or in UTF-16.
- `--out` through hard, symbolic and dangling links, to a pipe and onto the scene. Standard output
  that's full or closed. The program piped into itself.

### Bugs
Both scenes begin with this line:

    own Osprey: east 0, north 0, heading 000, course 000, speed 10

**1. Targets at the same range are given different ranges,** in the answer key and the sheet's table.

    target A: bearing 000, range 0.375, heading 180, course 180, speed 10
    target B: bearing 010, range 0.375, heading 180, course 180, speed 10
    target C: bearing 000, range 0.1, heading 180, course 180, speed 10
    target D: bearing 010, range 0.1, heading 180, course 180, speed 10

- Right: A and B have one figure, as do C and D, since a bearing doesn't change a range. For A and B
  that's 0.38, as a halfway CPA rounds up.
- Seen with `--table`: `0.38`, `0.37`, `0.10` and `0.100`. Of the 360 whole bearings, 64 give 0.37.
  A range of 0.125 is 0.12 on 88 of them, and 0.13 on the rest.

**2. A fitted plot's ring spacing changes with the target's bearing.** Give no options.

    target T: bearing 010, range 2.4, heading 000, course 000, speed 0

- Right: rings 1 NM apart. The plot reaches 3 miles, and NOTES.md asks for the least spacing "that
  makes fewer than six, counting one on the rim". Bearings 000 and 045 give that, as does `--range 3`.
- Seen: rings 0.5 NM apart, which makes six. A range of 4.8 likewise gives 1 NM on 010, and 2 NM on
  000. The note states the spacing that's drawn, so no distance is misread.
- NOTES.md's open question admits this for plots that reach 0.3, 0.6 or 1.2, but not for 3 or 6. The
  last ticket asked that sheets without `--range` stay as they were, and a fix would change these.

### For the owner to decide
I tried these gaps, most of which README.md or NOTES.md names. Each could mislead a class.
- **A risk beyond `--range` has no mark in the plots.** With `--range 3`, a head-on target at 3.004
  is 6 minutes from collision. The note counts her, but doesn't say that she's a risk. Her row says
  3.00 NM, and doesn't say that she's the one left out.
- **A range that changes by under 0.05 knots is never a risk, however near.** Own ship is as above,
  and a target at `bearing 000, range 0.02, heading 000, course 000, speed 9.96` is hit in 30
  minutes. She's "steady", with no CPA, and nobody gives way.
- **A vessel can be lost with no message.** `target Tern target Skua: …` is one vessel. A target
  whose line has run into a comment is dropped, as is `title Lesson target Tern: bearing 000, range 4`.
- **A scene that's cut short can still be read.** If the example ends one digit early in Skua's
  line, her speed is 1 and not 16, and her risk is gone.
- **`--out` only protects an exact copy of the scene.** `grep -v Tern s.txt | tmp/main --out s.txt
  --table` replaces s.txt with the answer key, and exits with 0. Any other scene's file is replaced too.

# Reviews

## 2027-01-08, at b6136a2

### What was tried
- 6,000 random campuses, with about 340,000 walks that read only the written lists: by number and by
  name, step-free or not. With the missing text up, everyone arrived, without a circle or unwanted
  steps. No sign was over its limits. Checking the signs without that text found bug 2.
- `by-number` towers of 2 to 250 floors, with many ways of numbering rooms and naming floors.
- Names with markup, emoji, other scripts or look-alikes, forgotten names, and 999,999 rooms.
- A map that's cut short, doubled, piped, linked or in the output folder, and six runs at once.
  Nothing panicked, and no map was overwritten. faces.html wasn't seen in a browser.

### Bugs, worst first

**1. Rooms on floors -1 and -2 lose their floor, though their numbers don't show it.**

    building Tower
    floor -2
    places p q
    corridor p west 20 q
      rooms 1-4
    floor -1
    places r s
    corridor r west 20 s
      rooms 5-9
    floor 1
    places lobby
    elevator p east r east lobby east by-number
    entrance lobby from south
    sign L at lobby facing south

- Right: "→ 1–4 · elevator to floor -2" and "→ 5–9 · elevator to floor -1", as on floors 2 and 3.
  README.md keeps the floor for "a number that doesn't show its floor, such as 7", and rule 2 says
  that a sign tells me where to go. README.md only excepts floors "with a name such as Ground", and
  these have numbers. (NOTES.md's "digits alone" doesn't mention a minus sign.)
- Seen: L says "→ 1–9 · elevator", with no gap and exit code 0. Nobody can tell where to get off.

**2. A range leads to an inner room's steps, while its step-free line is missing.**

    building Hall
    floor 1
    places a b c d
    entrance a from south
    corridor a east 10 b
      rooms 101-105
    door b north c steps
      room 103.1
    corridor a north 10 d
    corridor d east 10 c ramp
    sign A at a facing south width 7
    sign B at b facing west
    sign D at d facing south

- Right: no usual line on A takes in 103.1. NOTES.md holds back the usual line if the step-free one
  doesn't fit, and it splits ranges because 101–105 can be read as including 103.1. With 103AB in
  place of 103.1, the range is held back.
- Seen: "→ 103.1" is held back, but A says "→ 101–105". A wheelchair user who follows that to 103.1
  meets "← 103.1 · steps" at B, though the ramp was straight on. A is reported as too small, and
  install.csv says to install it.

**3. Dotted numbers are out of order from floor 10 up.** Take the ticket's 12-floor tower, with rooms
`1.01-1.09` to `12.01-12.09`.
- Right: floors 2 to 12 in order, as for 201 to 1209, since a visitor scans a sign for their number.
- Seen: L starts "→ 10.01–10.09, 11.01–11.09 · elevator", "→ 12.01–12.09, 2.01–2.09 · elevator".
  Without `by-number`, its lines are for floors 10, 11, 12, 2, 3 and 4.

**4. Two small differences from what's written.** Both err on the safe side.
- README.md gives a sign's width "in characters after the arrow". "♿ 103.1" has 7, so it should fit
  A in bug 2, but it needs `width 8`.
- NOTES.md calls an unsigned bend a bend "unless anyone has to turn around there". With
  `corridor a north 5 b` and `corridor b east 5 c steps`, gaps.csv calls b a junction. A test expects
  this.

### For the owner to decide
Each of these was tried, and follows README.md or NOTES.md, or isn't covered by them.
- **Should numbers on a named floor be trusted?** With floors L1 to L3, 305 on L2 is inside
  "→ 201–309 · elevator", so its visitors get off at L3. With B01–B09 on B1 and B11–B19 on B2, the
  line is "B01–B19 · elevator". Both exit with 0.
- **Does 12 show floor 1 in a 12-floor tower?** Rooms 12A to 12C on floor 1 are signed as
  "→ 12A–12C, 301–1209 · elevator", and their visitors may well ride to floor 12.
- **Should `by-number` ever cost a line?** Take seven floors with one building-wide room each, and a
  lobby sign of 6 lines and width 50. It has no gap without the word, and has one with it. So does a
  one-line sign for "201–204, Cafe · elevator to floor 2". See NOTES.md's first open question.
- **Should more towers get one line?** Rooms 11–19, 21–29 and so on share nothing if there's a floor
  0, though README.md says that 35 shows floor 3. Nor do 2A, 3A and so on. Dotted numbers share but
  don't fold, so 12 floors take six lines.
- **Should a sign say when its rooms aren't the only ones with those numbers or names?** Elm is
  straight on through Oak, and both have 101–105 and a Reception. A one-line sign in Oak says only
  "→ 101–105, Reception", with exit code 0. Elm's visitors have to know that they're still in Oak.
- **Is a mixed folder acceptable after a failed write?** If gaps.csv can't be replaced, the run exits
  with 3, but the faces and install.csv are already new.
- **Are tall towers fast enough?** README.md gives a second for 4,000 rooms with a door each. They
  took 13 s on 50 floors with 8 stairs and elevators, and 34 s on 100 floors with 12.

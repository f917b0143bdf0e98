# Reviews

The bugs that these two found have since been dealt with, and NOTES.md answers their questions.

## 2027-01-08, at b6136a2

### What was tried
- 6,000 random campuses, with about 340,000 walks that read only the written lists: by number and by
  name, step-free or not. With the missing text up, everyone arrived, without a circle or unwanted
  steps. No sign was over its limits. Checking the signs without that text found bug 2.
- `by-number` towers of 2 to 250 floors, with many ways of numbering rooms and naming floors.
- Names with markup, emoji, other scripts or look-alikes, forgotten names, and 999,999 rooms.
- A map that's cut short, doubled, piped, linked or in the output folder, and six runs at once.
  Nothing panicked, and no map was overwritten. faces.html wasn't seen in a browser.

### Bugs, worst first

**1. Rooms on floors -1 and -2 lose their floor, though their numbers don't show it.**

    building Tower
    floor -2
    places p q
    corridor p west 20 q
      rooms 1-4
    floor -1
    places r s
    corridor r west 20 s
      rooms 5-9
    floor 1
    places lobby
    elevator p east r east lobby east by-number
    entrance lobby from south
    sign L at lobby facing south

- Right: "→ 1–4 · elevator to floor -2" and "→ 5–9 · elevator to floor -1", as on floors 2 and 3.
  README.md keeps the floor for "a number that doesn't show its floor, such as 7", and rule 2 says
  that a sign tells me where to go. README.md only excepts floors "with a name such as Ground", and
  these have numbers. (NOTES.md's "digits alone" doesn't mention a minus sign.)
- Seen: L says "→ 1–9 · elevator", with no gap and exit code 0. Nobody can tell where to get off.

**2. A range leads to an inner room's steps, while its step-free line is missing.**

    building Hall
    floor 1
    places a b c d
    entrance a from south
    corridor a east 10 b
      rooms 101-105
    door b north c steps
      room 103.1
    corridor a north 10 d
    corridor d east 10 c ramp
    sign A at a facing south width 7
    sign B at b facing west
    sign D at d facing south

- Right: no usual line on A takes in 103.1. NOTES.md holds back the usual line if the step-free one
  doesn't fit, and it splits ranges because 101–105 can be read as including 103.1. With 103AB in
  place of 103.1, the range is held back.
- Seen: "→ 103.1" is held back, but A says "→ 101–105". A wheelchair user who follows that to 103.1
  meets "← 103.1 · steps" at B, though the ramp was straight on. A is reported as too small, and
  install.csv says to install it.

**3. Dotted numbers are out of order from floor 10 up.** Take the ticket's 12-floor tower, with rooms
`1.01-1.09` to `12.01-12.09`.
- Right: floors 2 to 12 in order, as for 201 to 1209, since a visitor scans a sign for their number.
- Seen: L starts "→ 10.01–10.09, 11.01–11.09 · elevator", "→ 12.01–12.09, 2.01–2.09 · elevator".
  Without `by-number`, its lines are for floors 10, 11, 12, 2, 3 and 4.

**4. Two small differences from what's written.** Both err on the safe side.
- README.md gives a sign's width "in characters after the arrow". "♿ 103.1" has 7, so it should fit
  A in bug 2, but it needs `width 8`.
- NOTES.md calls an unsigned bend a bend "unless anyone has to turn around there". With
  `corridor a north 5 b` and `corridor b east 5 c steps`, gaps.csv calls b a junction. A test expects
  this.

### For the owner to decide
Each of these was tried, and follows README.md or NOTES.md, or isn't covered by them.
- **Should numbers on a named floor be trusted?** With floors L1 to L3, 305 on L2 is inside
  "→ 201–309 · elevator", so its visitors get off at L3. With B01–B09 on B1 and B11–B19 on B2, the
  line is "B01–B19 · elevator". Both exit with 0.
- **Does 12 show floor 1 in a 12-floor tower?** Rooms 12A to 12C on floor 1 are signed as
  "→ 12A–12C, 301–1209 · elevator", and their visitors may well ride to floor 12.
- **Should `by-number` ever cost a line?** Take seven floors with one building-wide room each, and a
  lobby sign of 6 lines and width 50. It has no gap without the word, and has one with it. So does a
  one-line sign for "201–204, Cafe · elevator to floor 2". See NOTES.md's first open question.
- **Should more towers get one line?** Rooms 11–19, 21–29 and so on share nothing if there's a floor
  0, though README.md says that 35 shows floor 3. Nor do 2A, 3A and so on. Dotted numbers share but
  don't fold, so 12 floors take six lines.
- **Should a sign say when its rooms aren't the only ones with those numbers or names?** Elm is
  straight on through Oak, and both have 101–105 and a Reception. A one-line sign in Oak says only
  "→ 101–105, Reception", with exit code 0. Elm's visitors have to know that they're still in Oak.
- **Is a mixed folder acceptable after a failed write?** If gaps.csv can't be replaced, the run exits
  with 3, but the faces and install.csv are already new.
- **Are tall towers fast enough?** README.md gives a second for 4,000 rooms with a door each. They
  took 13 s on 50 floors with 8 stairs and elevators, and 34 s on 100 floors with 12.

## 2027-01-08, a second review, at 562728f

This one looked where the first didn't. The code is the same, so the bugs above are still open.

### What was tried
- Whether routes make sense, and not just arrive, where a floor or a building is in two parts.
- 4,000 random campuses, each with six sets of signs. A wider, taller or extra sign never made a gap,
  and taking away those marked "not needed" changed nothing else. Every drawing parsed, and had
  install.csv's words. Looking for numbers that should have folded found bug 2.
- Up to 20,000 rooms with odd and even sides, inner rooms, lettered wings, bridges, names and 102
  entrances. The slowest took 12 s and 370 MB.
- A full disk, a failed sync and a kill, injected between and during the saves. The faces,
  install.csv and gaps.csv were each wholly old or new. Errors exited with 3, and the next run left
  no stray file.
- CRLF, CR and UTF-16 maps, and names such as 001 that a spreadsheet would change.
- faces.html still wasn't seen in a browser, since none was at hand.

### Bugs, worst first

**1. Visitors are sent up to their floor, down again, and up again.**

    building Hall
    floor 1
    places west1 mid1 east1
    corridor west1 east 60 mid1
    corridor mid1 east 10 east1
    floor 2
    places west2 mid2 east2 end2
    corridor west2 east 60 mid2
    corridor mid2 east 10 east2 staff
    corridor east2 east 20 end2
      rooms 201-205
    elevator west1 north west2 north
    elevator mid1 north mid2 north
    elevator east1 north east2 north
    entrance west1 from west
    sign A at west1 facing west
    sign B at west2 facing north
    sign C at mid2 facing west
    sign D at mid1 facing north
    sign E at east1 facing west
    sign F at east2 facing north

- Right: A says "↑ 201–205", for 70 m and one ride, which count as 92 m. NOTES.md asks for the least
  walking to reach the room's floor. It allows a longer walk once there, but reaching a part of the
  floor that has to be left again gains nothing, and to a visitor it feels like a circle.
- Seen: A says "← 201–205 · elevator to floor 2", C says "← 201–205 · elevator to floor 1", and E
  says "← 201–205 · elevator to floor 2". That's the same 70 m with three rides, or 136 m, and six
  signs where three would do. The exit code is 0.
- With `steps` in place of `staff`, only wheelchair users get the three rides.
- Buildings have it too. Take a path past three doors, 30 m and 10 m apart, where a corridor joins the
  first two and only the third leads to the rooms. "← Hall" sends visitors in by the first and out
  by the second, where the missing text is "← Hall" again.

**2. A ♿ line isn't folded into a range or a building's name, which can make a false gap.**

    building Hall
    floor 1
    places a b c
    places p q r s
    entrance a from south
    corridor a north 10 b
    corridor b north 20 c
    corridor c east 10 s
    corridor s east 10 q
    corridor a east 20 p steps
    corridor b east 10 r steps
    corridor p north 30 q
      rooms 102 104 106 108
    corridor r north 20 s
      rooms 101 103 105 107
    sign B at b facing south lines 3 width 18

- Right: B says "↑ ♿ 101–108", "→ 101, 103 · steps" and "→ 105, 107 · steps", and b is no gap. All
  eight rooms have the same arrow and mark, and SPEC.md folds numbers into ranges.
- Seen: B says "↑ ♿ 101, 103, 105", "↑ ♿ 107, 102, 104" and "→ 101, 103 · steps". gaps.csv calls it
  too small, with "→ 105, 107 · steps" missing.
- Now put a, b and c outdoors, replace `s east 10 q` by `c northeast 25 q`, and give B the default
  size. "↑ ♿ Hall" would do, and README.md says that a building's name is used wherever it can be.
  B spends three lines on it, starting "↑ ♿ Hall: 101, Hall: 103, Hall: 105".

**3. A zero before a dotted number lets a range take in a room that lies another way.** Put
`rooms 1.01-1.04 1.06-1.09` to the right of a sign, and `room 01.05` to its left. It takes a map that
writes its numbers in both ways, so it should be rare.
- Right: "→ 1.01–1.04, 1.06–1.09", by rule 3, since NOTES.md makes 7 and 007 the same room. For the
  same reason, 01.09 should be refused beside 1.09.
- Seen: "→ 1.01–1.09" and "← 01.05", with exit code 0. Adding 01.09 on the left is accepted too.

### For the owner to decide
Each of these was tried, and follows README.md or NOTES.md, or isn't covered by them.
- **Should directions that can't all be true be refused?** In the example, mistype
  `corridor gate east 30 ramp-foot` as `west`, and add the sign that gaps.csv asks for. P1's ♿ arrow
  then points away from the ramp, with exit code 0, though c-lobby is now both east and west of the gate.
- **Should a room's name be allowed to be a number?** `room 102 104`, a slip for `rooms`, loses 104.
  With 103, 105 and 107 the other way, the sign says "→ 104 (102)" and "← 103–107", with exit code 0.
- **Should a plain name be allowed to be a building's?** With `room 106 Library` to the right and the
  building Library straight on, a one-line sign says only "→ 101–106, Library (106)", with exit code 0.
- **Should a sign that's made to fit a gap's text close the gap?** A has one line of width 6, says
  "→ Cafe", and lacks "→ 101–105, Auditorium". Add B after it, with one line of width 19. Now A is blank,
  B says "→ 101–105, Cafe", and Auditorium is still missing. 117 of 14,213 random gaps stayed open so.
- **Should signs be marked "install" while a gap makes them a circle?** Someone who keeps straight on
  at an unsigned turn, into a one-way corridor, can join another entrance's route. Its signs lead them
  round to the same turn, again and again. The gap is reported, but only NOTES.md says to close it first.
- **Should lettered wings fold?** With 101E to 105E one way and 101W to 105W the other, every room is
  listed by itself, so 22 rooms to a wing are too many for a default sign.

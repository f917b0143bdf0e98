# Notes

## Open questions
None. The owner has settled the earlier ones, and the remaining ones in REVIEWS.md, as built. The rules below and README.md's timings give the answers.

## Rules that must always hold
1. Following the arrows never leads me in a circle.
2. At every turn on my way, a sign tells me where to go, or that spot is on the list of gaps.
3. A range on a sign never includes a room that lies another way. A building's name never includes a room that I could reach and that lies another way.
4. A route that's marked step-free never takes me to stairs or steps, and its line never includes a room that I can reach only by them.
5. No sign has more lines, or longer ones, than it has room for.
6. An arrow points the right way as I see it when I face the sign.
7. Once I've reached the place behind my room's door, no sign sends me on.
8. Knowing only a campus-wide name, or a building-wide one and its building, I get there from any entrance that has a route, without reading a number. Every turn tells me where to go, or is on the list of gaps.
9. If it has a step-free route, following its name and the step-free mark never takes me to stairs or steps.
10. A line leaves out my floor only if my room's number shows it.
11. No range shows me my room's usual way while its required step-free line is missing.

Rules 1 to 7 hold for the names in rules 8 and 9 as they do for numbers.

## Other rules
A *wide* name is a building-wide or campus-wide one, and any other room's name is *plain*. A destination is a room with a wide name and no number.

- A route takes the least walking to reach the room's building, then its floor, then its corridor or the place behind its door. It may be longer than the shortest walk. A later part counts only once no earlier one is left, so two doors that are equally near are a tie, wherever the room is. A tie goes to the passage that's first in the map.
- A route has reached the building, or the floor, only when it enters it for the last time, and all walking before that counts toward reaching it. So it still cuts through where that's shorter. The room's own corridor counts as on its floor, even if it leads outside or to another one. Step-free routes follow the same rule.
- A door counts as 1 m, stairs as 20 m and 10 m a landing, and an elevator as 20 m and 2 m a landing.
- Signs lead to a room's corridor, or the place behind its door. The room's own door plate does the rest.
- A bend is a turn. Without a sign it's a gap, which the list calls a bend unless anyone has to turn around there. A bend with steps is a junction.
- Straight on needs no sign, though signs confirm it where they have room.
- A sign is read only by people who arrive from the side that it faces.
- Nothing is promised past a gap until its missing text is up, so close the gaps before installing. install.csv still says "install", even if a gap could lead someone round to it again.
- A passage without `steps` is step-free, even from outdoors or another building to an upper floor.
- Stairs and elevators always need a sign, which names the floor unless the next rule applies. Their landings are on different floors of one building, so outdoor stairs are a corridor with `steps`.
- At a `by-number` elevator, the numbers that show where to get off share "· elevator", and fold across floors. That line gets its space when the first of its floors would have. Everything else keeps "· elevator to floor 3": wide names, other buildings and their rooms, rooms whose route leaves the elevator on another floor than their own, and numbers that don't show their floor, such as 7 or 305 on floor 2. "Everest (205)" keeps it too, so `by-number` can cost a line.
- A number shows the first of these that's a floor of its building: B1, B or 1 for B105; 12 or 1 for 1204; 0 or 3 for 35; G or 0 for G05; A2, A or 2 for A2.14; and 3 for 305.1. So 12A shows floor 1 even if there's a floor 12, but not if there's a floor 0. If none is a floor, it shows no floor. Nor does it if two floors have that number, as 2 and 02 do.
- For those readings, a floor named "L2" or "Level 2", in any case and with any leading zeros, also counts as 2, unless another floor of its building would too. No other name does, not even "Level2" or "Floor 2", so G05 on "Ground" keeps its floor.
- `by-number` only counts as the last word of its line, so a place can still have that name.
- A sign lists only the rooms whose routes from an entrance pass it. It doesn't say if another building has the same numbers or names.
- Space goes first to step-free lines that are needed, then to turns, then to straight on, and last to plain names. In each of the first three, wide names come just after the numbers and buildings. Signs at one place that face the same way share the lines. Each item takes the first space that fits, so a gap can be reported that another arrangement would avoid. List the narrower sign first. A second sign that just fits a gap's text may not close it.
- Where the step-free and usual routes part, both lines are required, even if one is straight on. If the step-free one doesn't fit, the usual one is held back too, and so is any usual range that passes over the room, as 101–105 does 103.1. That range is missing text only if it was required.
- Rooms that may share a line fold together, whether they're required there or only confirmed. A range or a building's name gets its space when its first required room would have. If such a ♿ item doesn't fit, its required rooms are tried by themselves, and missing text has only those. They're all listed by themselves if that leaves fewer items missing, so a confirmed room never makes a gap. A usual range that's straight on at a fork is required whole.
- A wide name is required wherever its room's number would be, with the same arrow, mark and steps, and always with its floor at stairs or an elevator. Straight on, it's confirmed where there's space.
- If a required step-free name doesn't fit, that name is held back from the usual line, and for a building-wide one so is its building's name alone. A campus-wide one doesn't hold back its building's name. The usual numbers still go up if the step-free ones did. "Everest (205)" is also held back whenever 205 is.
- A room with a wide name that's outside any range is written once, with its name, on a sign or in a gap. If only its number fits, that goes up, and a required name is a gap.
- A building-wide name is only left out where its building's name alone has that arrow and mark, on a sign or in a gap. Like a number, one with no building before it is in the reader's building.
- A destination counts toward its building's name, is in no range and splits none. Destinations come after their building's numbers, in the map's order. In unreachable.csv even a campus-wide one follows its building, and a numbered room has only its number.
- An unmarked line doesn't promise a step-free route. For a room that has none, it still leads to the stairs.
- Rooms that aren't all that their building's name stands for are written as "Maple Hall: 101–120". On each line, the reader's own building's rooms come first, then other buildings' campus-wide names, and then any building's name.
- A range has at least three rooms, and may pass over numbers that no room has. It stays within one prefix, and doesn't mix the reader's floor with others. So 2.01 and 3.01 aren't in one range, and 101E to 105E don't fold if 101W to 105W lie another way.
- 101–105 is split if 103.1 or 103A1 lies another way, as 1–9 is for 2.14. If they lie the same way, they're listed as well.
- A plain name is shown only on its own floor, and only if every required line fits. Each name that has no space is left off by itself, and the room keeps its number.
- ♿ counts as two characters of a sign's width.
- Text is never shortened. An item that's wider than the sign is left off, and is a gap if it was required.
- A room number is letters, digits and dots, whose last run of digits has at most six. It's printed in capitals, with the zeros that the map gives. In `rooms 01.08-1.10`, they all get the first one's.
- Every run of digits counts by its value, in ranges, in order and in telling rooms apart. So 7 and 007 are the same room, as 1.09 and 01.09 are, and 2.01 comes before 10.01.
- A corridor is 1 to 1,000,000 whole meters long.
- A building's name or a wide name can't be a room number or a range, or have a comma or a colon. Naming a building or a floor again, in any case, returns to it.
- A room or a destination called `building-wide` or `campus-wide` is refused as having no name, even in quotes. Like every keyword, those are in lower case.
- Ignoring case, a wide name can't be any building's name, or that of another room in its building. A campus-wide one can't be shared anywhere. A clash is refused at the later line.
- The name of a building, a floor or a room can't have ♿ in it. Otherwise a plain name is printed as it's given, before its number. A backslash escapes nothing, so a name can't have both ' and ", though it can have curly ones.
- Other look-alikes are accepted: a plain name such as "4–6", "Labs 1, 5" or a building's, a destination called "Everest (205)", 🦽 in a name, and a building called "4—7" with a long dash. `room 102 104` is one room, called 104.
- Directions aren't checked against each other, so a map can put a place both east and west of another.
- Only a map's first mistake is reported, and then nothing is written.
- Each run replaces all five files, one at a time. A run that fails or is cut short can leave some old and some new, so run it again.

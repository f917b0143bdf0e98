# Notes

## Open questions
There are none.

## Rules that must always hold
1. Following the arrows never leads me in a circle.
2. At every turn on my way, a sign tells me where to go, or that spot is on the list of gaps.
3. A range on a sign never includes a room that lies another way. A building's name never includes a room that I could reach and that lies another way.
4. A route that's marked step-free never takes me to stairs or steps, and its line never includes a room that I can reach only by them.
5. No sign has more lines, or longer ones, than it has room for.
6. An arrow points the right way as I see it when I face the sign.
7. Once I've reached the place behind my room's door, no sign sends me on.
8. Knowing only a campus-wide name, or a building-wide one and its building, I get there from any entrance that has a route, without reading a number. Every turn tells me where to go, or is on the list of gaps.
9. If it has a step-free route, following its name and the step-free mark never takes me to stairs or steps.
10. A line leaves out my floor only if my room's number shows it.
11. No range shows me my room's usual way while its required step-free line is missing.

Rules 1 to 7 hold for the names in rules 8 and 9 as they do for numbers.

## Other rules
These add to README.md, and use its terms.

### Routes
- A route takes the least walking to reach the room's building, then its floor, then its corridor or the place behind its door, so it may be longer than the shortest walk. A later part counts only once no earlier one is left, so two doors that are equally near are a tie, wherever the room is. A tie goes to the passage that's first in the map. Step-free routes are chosen in the same way.
- A route has reached the building, or the floor, only when it enters it for the last time. All walking before that counts toward reaching it, so it cuts through where that's shorter. The room's own corridor counts as on its floor, even if it leads outside or to another one.
- A door counts as 1 m, stairs as 20 m and 10 m a landing, and an elevator as 20 m and 2 m a landing.

### Which lines are required
- A line is required at every turn, even a bend, and at all stairs and elevators. Where the step-free and usual routes part, both lines are required, even if one is straight on, and a usual range that's straight on there is required whole. Elsewhere, straight on is only confirmed where there's space.
- A sign lists only the rooms whose routes from an entrance pass it. It doesn't say if another building has the same numbers or names.
- An unmarked line doesn't promise a step-free route. For a room that has none, it leads to the stairs.
- A wide name has the same arrow, mark and steps as its room's number would. A building-wide one is only left out where its building's name alone has that arrow and mark, on a sign or in a gap. Like a number, one with no building before it is in the reader's building.
- gaps.csv calls a spot with no sign a bend if it has one way on, unless that has steps, stairs or an elevator, or anyone has to turn around there. Otherwise it's a junction.
- Nothing is promised past a gap until its missing text is up. install.csv says "install" even if a gap could lead someone round to that sign again.

### Sharing out the space
- Space goes first to required step-free lines, then to other required lines, then to those that confirm straight on, and last to plain names. In each of the first three, wide names come just after the numbers and buildings.
- Signs at one place that face the same way share the lines. Each item takes the first space that fits, so a gap can be reported that another arrangement would avoid, and a second sign that just fits a gap's text may not close it. It helps to list the narrower sign first.
- Text is never shortened. An item that's wider than the sign is left off, and is a gap if it was required.
- If a required step-free item doesn't fit, every unmarked item that its readers could follow is *held back* from the sign, and is missing text only if it was required. What's held back depends on what didn't fit:
  - For a number, a range or a building's name, it's whatever has one of those rooms, even "Everest (205)" or a range that only passes over the room, as 101–105 does 103.1. A campus-wide name outside its building isn't held back by these.
  - For a wide name, it's that name, and for a building-wide one also its building's name alone. The usual numbers go up if the step-free ones did.
- Rooms that may share a line fold together into ranges, whether they're required there or only confirmed. A range or a building's name gets its space when its first required room would have. If such a ♿ item doesn't fit, its required rooms are tried by themselves, and missing text has only those. They're all listed by themselves if that leaves fewer items missing, so a confirmed room never makes a gap.
- A room with a wide name that's outside any range is written once, with its name, on a sign or in a gap. If only its number fits, that goes up, and a required name is a gap.
- Plain names are shown only if every required line fits. Each one that has no space is left off by itself, and the room keeps its number.

### Floors at a `by-number` elevator
- A number is on the shared line if the one floor that it shows is its room's, and its route gets off there. That line folds across floors, and gets its space when the first of its floors would have. What keeps its floor needs a line of its own, so `by-number` can cost a line. The floor that a number shows is found in three steps:
  - Its readings, in order, are B1, B and 1 for B105; 12 and 1 for 1204; 0 and 3 for 35; G and 0 for G05; A2, A and 2 for A2.14; and 3 for 305.1.
  - A reading means the floors of its building that have that name or number, or else the only one that's named like "L2" or "Level 2", with any leading zeros. "Level2" isn't such a name.
  - The first reading that means any floor decides. So 12A shows floor 1 even if there's a floor 12, but not if there's a floor 0. The number shows no floor if no reading means one, or if that reading means two, such as 2 and 02.

### Ranges and wording
- A range has at least three rooms, and may pass over numbers that no room has. It stays within one prefix, and doesn't mix the reader's floor with others. So 2.01 and 3.01 aren't in one range, and 101E to 105E don't fold if 101W to 105W lie another way.
- 101–105 is split if 103.1 or 103A1 lies another way, as 1–9 is for 2.14. If they lie the same way, they're listed as well.
- On each line, the reader's own building's rooms come first, then other buildings' campus-wide names, and then whatever starts with a building's name.
- A destination counts toward its building's name, is in no range and splits none. Destinations come after their building's numbers, in the map's order. In unreachable.csv even a campus-wide one follows its building, and a numbered room has only its number.

### Reading the map
- A room number is letters, digits and dots, whose last run of digits has at most six. It's printed in capitals, with the zeros that the map gives. In `rooms 01.08-1.10`, they all get the first one's.
- Every run of digits counts by its value, in ranges, in order and in telling rooms apart. So 7 and 007 are the same room, as 1.09 and 01.09 are, and 2.01 comes before 10.01.
- A corridor is 1 to 1,000,000 whole meters long.
- The landings of stairs or an elevator are on different floors of one building, so outdoor stairs are a corridor with `steps`.
- Directions aren't checked against each other, so a map can put a place both east and west of another.
- Keywords are in lower case. `by-number` only counts as the last word of its line, so a place can have that name. A room or a destination called `building-wide` or `campus-wide` is refused as having no name, even in quotes.
- Naming a building or a floor again, in any case, returns to it.
- Ignoring case, a wide name can't be any building's name, or that of another room in its building, and a campus-wide one can't be any other room's. A clash is refused at the later line.
- A building's name or a wide name can't be a room number or a range, or have a comma or a colon. The name of a building, a floor or a room can't have ♿ in it. Any other look-alike is accepted: a plain name such as "4–6", "Labs 1, 5" or a building's, a destination called "Everest (205)", 🦽 in a name, and a building called "4—7" with a long dash. `room 102 104` is one room, called 104.
- A plain name is printed as it's given, before its number. A backslash escapes nothing, so a name can't have both ' and ", though it can have curly ones.

### Running the command
- Only a map's first mistake is reported, and then nothing is written.
- A run is refused, with nothing written, if one of the five files would replace the map.
- Each run replaces all five files, one at a time. A run that fails or is cut short can leave some old and some new, so run it again.

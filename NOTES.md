# Notes

## Open questions
None.

## Rules that must always hold
1. Following the arrows never leads me in a circle.
2. At every turn on my way, a sign tells me where to go, or that spot is on the list of gaps.
3. A range on a sign never includes a room that lies another way. A building's name never includes a room that I could reach and that lies another way.
4. A route that's marked step-free never takes me to stairs or steps, and its line never includes a room that I can reach only by them.
5. No sign has more lines, or longer ones, than it has room for.
6. An arrow points the right way as I see it when I face the sign.
7. Once I've reached the place behind my room's door, no sign sends me on.

## Other rules
- A route takes the least walking to reach the room's building, then its floor, then its corridor or the place behind its door. It may be longer than the shortest walk. A later part counts only once no earlier one is left, so two doors that are equally near are a tie, wherever the room is. A tie goes to the passage that's first in the map.
- A door counts as 1 m, stairs as 20 m and 10 m a landing, and an elevator as 20 m and 2 m a landing.
- Signs lead to a room's corridor, or the place behind its door. The room's own door plate does the rest.
- A bend is a turn. Without a sign it's a gap, which the list calls a bend unless anyone has to turn around there.
- Straight on needs no sign, though signs confirm it where they have room.
- A sign is read only by people who arrive from the side that it faces.
- Nothing is promised past a gap until its missing text is up, so close the gaps before installing.
- A passage without `steps` is step-free, even from outdoors or another building to an upper floor.
- Stairs and elevators always need a sign, which names the floor. Their landings are on different floors of one building, so outdoor stairs are a corridor with `steps`.
- A sign lists only the rooms whose routes from an entrance pass it.
- Space goes first to step-free lines that are needed, then to turns, then to straight on, and last to rooms' names. Signs at one place that face the same way share the lines. Each destination takes the first space that fits, so a gap can be reported that another arrangement would avoid. List the narrower sign first.
- Where the step-free and usual routes part, both lines are required, even if one is straight on. If the step-free one doesn't fit, the usual one is held back too.
- An unmarked line doesn't promise a step-free route. For a room that has none, it still leads to the stairs.
- Rooms that aren't all that their building's name stands for are written as "Maple Hall: 101–120". On each line, the reader's own building's rooms come before any building's name.
- A range has at least three rooms, and may pass over numbers that no room has. It stays within one prefix, and doesn't mix the reader's floor with others.
- 101–105 is split if 103.1 or 103A1 lies another way, as 1–9 is for 2.14. If they lie the same way, they're listed as well.
- A room's name is shown only on its own floor, and only if every required line fits. Each name that has no space is left off by itself, and the room keeps its number.
- Text is never shortened. A destination that's wider than the sign is left off, and is a gap if it was required.
- A room number is letters, digits and dots, whose last run of digits has at most six. It's printed in capitals, and 7 and 007 are the same room. A corridor is 1 to 1,000,000 whole meters long.
- A building's name can't be a room number or a range, or have a comma or a colon. Naming a building or a floor again, in any case, returns to it.
- The name of a building, a floor or a room can't have ♿ in it. Otherwise a room's name is printed as it's given, before its number. A backslash escapes nothing, so a name can't have both ' and ", though it can have curly ones.
- Other look-alikes are accepted: a room named "4–6" or "Labs 1, 5", 🦽 in a name, and a building called "4—7" with a long dash.
- Only a map's first mistake is reported, and then nothing is written.
- Each run replaces all five files, one at a time. After a run that was cut short, run it again.

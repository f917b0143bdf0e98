# Notes

## Open questions
- **Is a plain bend a turn?** The spec wants guidance "at every turn", but lists "junctions" that need a sign. A bend with one way on counts as a turn here, and is reported if it has no sign. The list calls it a bend, so that it can be left till last, unless anyone has to turn around there.
- **Does walking straight on need a sign?** Not here: a visitor keeps straight on until a sign says otherwise. Signs still confirm it where they have room.
- **Who reads a sign?** Only people who arrive from the side that it faces. Nobody is expected to turn around or look sideways to find one.
- **What happens past a gap?** Rules 1 and 4 cover a visitor up to a reported gap, and again once its missing text is up. Someone who guesses there can go anywhere, so close the gaps before installing.
- **Is 103.1 part of 103?** It may be, or the dot may follow a floor, as in 2.14. So both readings are safe: 101–105 is split if 103.1 or 103A1 lies another way, and they're listed as well if they don't. That takes more space, as where rooms 1–9 are split for 2.14.
- **Which side of a door are its rooms on?** The map doesn't say, so they count as found by going through the door either way. If the far side has another way in, people who come that way are sent out through the door, and if it has steps, the rooms are listed as having no step-free route. For such a room, list it along a short corridor on the far side.
- **Should a room's name be refused if it looks like other rooms?** Not here, since "Labs 1, 5" may be its real name. But "← 4–6 (102)" could send room 5's visitors left. Likewise, only ♿ is refused as a look-alike of the step-free mark, and not 🦽, and a building can be called "4—7" with a long dash.
- **Should a staff room stop its building from being named from afar?** It does here, since the name means all of its rooms. One room that has no route turns "Maple Hall" into "Maple Hall: 101–104, Maple Hall: 106–110".
- **Should a path from outdoors, or from another building, to an upper floor need `steps` or `ramp`?** Not here, since the map doesn't say which floors are level with it. If `steps` is forgotten, the path counts as step-free.

## Rules that must always hold
1. Following the arrows never leads me in a circle.
2. At every turn on my way, a sign tells me where to go, or that spot is on the list of gaps.
3. A range or a building's name on a sign never includes a room that lies another way.
4. A route that's marked step-free never takes me to stairs or steps.
5. No sign has more lines, or longer ones, than it has room for.
6. An arrow points the right way as I see it when I face the sign.

## Other rules
- A route takes the least walking to reach the room's building, then its floor, then its corridor. It may be longer than the shortest walk. A later part counts only once no earlier one is left, so two doors that are equally near are a tie, wherever the room is. A tie goes to the passage that's first in the map.
- A door counts as 1 m, stairs as 20 m and 10 m a landing, and an elevator as 20 m and 2 m a landing.
- Signs lead to a room's corridor. The room's own door plate does the rest.
- Stairs and elevators always need a sign, which names the floor. Their landings are on different floors of one building, so outdoor stairs are a corridor with `steps`.
- A sign lists only the rooms whose routes from an entrance pass it.
- Space goes first to step-free lines that are needed, then to turns, then to straight on, and last to rooms' names. Signs at one place that face the same way share the lines. Each destination takes the first space that fits, so a gap can be reported that another arrangement would avoid. List the narrower sign first.
- Where the step-free and usual routes part, both lines are required, even if one is straight on. If the step-free one doesn't fit, the usual one is held back too.
- An unmarked line doesn't promise a step-free route. For a room that has none, it still leads to the stairs.
- A building's name alone means all of its rooms. Otherwise they're written as "Maple Hall: 101–120". On each line, the reader's own building's rooms come before any building's name.
- A range has at least three rooms, and may pass over numbers that no room has. It stays within one prefix, and doesn't mix the reader's floor with others.
- A room's name is shown only on its own floor, and only if every required line fits. Each name that has no space is left off by itself, and the room keeps its number.
- Text is never shortened. A destination that's wider than the sign is left off, and is a gap if it was required.
- A room number is letters, digits and dots, whose last run of digits has at most six. It's printed in capitals, and 7 and 007 are the same room. A corridor is 1 to 1,000,000 whole meters long.
- A building's name can't be a room number or a range, or have a comma or a colon. Naming a building or a floor again, in any case, returns to it.
- The name of a building, a floor or a room can't have ♿ in it. Otherwise a room's name is printed as it's given, before its number. A backslash escapes nothing, so a name can't have both ' and ", though it can have curly ones.
- Only a map's first mistake is reported, and then nothing is written.
- Each run replaces all five files, one at a time. After a run that was cut short, run it again.

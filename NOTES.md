# Notes

## Open questions
- **Is a plain bend a turn?** The spec wants guidance "at every turn", but lists "junctions" that need a sign. A bend with one way on counts as a turn here, and is reported if it has no sign. The list calls it a bend, so that it can be left till last.
- **Does walking straight on need a sign?** Not here: a visitor keeps straight on until a sign says otherwise. Signs still confirm it where they have room.
- **Who reads a sign?** Only people who arrive from the side that it faces. Nobody is expected to turn around or look sideways to find one.

## Rules that must always hold
1. Following the arrows never leads me in a circle.
2. At every turn on my way, a sign tells me where to go, or that spot is on the list of gaps.
3. A range or a building's name on a sign never includes a room that lies another way.
4. A route that's marked step-free never takes me to stairs or steps.
5. No sign has more lines, or longer ones, than it has room for.
6. An arrow points the right way as I see it when I face the sign.

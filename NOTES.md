# Notes

## Open questions
- Is a gutter's outflow runoff? It's taken to be, since it's what ran off the roof. So a gutter that's placed in a sheltered cell wets that cell.
- May a change need no dampness? The spec speaks of "a change that needs dampness", so it may: a change with `dampness: 0` happens on dry cells too.

## Rules that must always hold
1. No unit of a substance appears or vanishes. Each is at its source, deposited, converted by a rule that I listed, or carried off the wall.
2. A sheltered cell gets wet only from runoff, and never from rain.
3. A change that needs dampness never happens on a cell that stayed dry.
4. Water never runs uphill, so a streak is never blamed on a bolt or gutter that's below it.
5. The same wall, weather and seed give the same maps at the same age, however I got to that age.

# Notes

## Open questions
- Is a gutter's outflow runoff? It's taken to be, since it's what ran off the roof. So a gutter that's placed in a sheltered cell wets that cell.
- May a change need no dampness? The spec speaks of "a change that needs dampness", so it may: a change with `dampness: 0` happens on dry cells too.
- Is a cell damp while water runs over it? It's taken not to be, since only water that soaks in counts. So an iron bolt with `soaks: 0` never rusts, however many drops cross it, and nothing warns of that. The alternative is to count a day's passing drops as dampness.
- Should a smooth slope be damp like a corner? It is, since drying is slowed by any cell within `lee_reach` that stands `ledge_depth` further out, step or no step. That keeps a rounded corner damp, but a plane that tilts by 2 mm a cell grew five times the moss of an upright one. The alternative is to count only a step between neighbors, as drops do.
- Should the same `Weather` bring the same rainy days to every wall? It doesn't, since one stream of chance serves the weather and the drops. So adding one source changes the rainy days and the detail of every streak, and two walls of a building can't share their weather. The alternative is a stream of its own for the rain.
- Should drops follow a sloping ledge, such as a gable or an arch? They follow a level one for several cells, but don't know which way is down on a sloping one. On a 45° ledge, three in five cross within a cell of where they met it. The alternative is to have them slide downhill.

## Rules that must always hold
1. No unit of a substance appears or vanishes. Each is at its source, deposited, converted by a rule that I listed, or carried off the wall.
2. A sheltered cell gets wet only from runoff, and never from rain.
3. A change that needs dampness never happens on a cell that stayed dry.
4. Water never runs uphill, so a streak is never blamed on a bolt or gutter that's below it.
5. The same wall, weather and seed give the same maps at the same age, however I got to that age.
6. A unit keeps its source as it moves and changes, so a streak is blamed on the sources whose units are in it.

## Other rules
- A day goes in this order: the wall dries, rain may fall, the gutters spill if it did, and then the changes happen.
- A day's drying is rounded up to a whole unit. So a damp cell loses at least one a day, unless `dries` is 0.
- Changes happen in the table's order, each on what the earlier ones left. So a unit can go through two in a day.
- What a change makes counts as deposited, even on its source's own cell. So does a unit that's carried and put back.
- Sources are finite, and nothing is added as the wall ages. Together they may hold up to 2^56 units.
- A drop leaves the same share of its load as it loses of its water, and all of it where it dries, even with no `settles` rule.
- A drop picks nothing up from the cell where it dries, but its gutter is still named for that cell.
- `up_to` limits a drop's load of one substance, from all sources together. Each source fills the room by its share of what's on the cell.
- Raindrops land at random, so a cell may get several in a day, or none even with `rainfall: 1`. They fall a column at a time, from the left.
- A gutter's drops are spread evenly over its area.
- A drop leaves the wall at the bottom, or by a drip that nothing catches. It never leaves by a side.
- Shelter is only where the user puts it. An overhang doesn't keep the rain off by itself.
- A material that soaks up or holds no water is never damp.
- Of two sources with equal amounts, the one that was added first is named.
- A table is refused if it repeats a name, has two rules with the same job on the same material, or changes a substance into itself.

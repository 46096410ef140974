# Notes

## Open questions
None.

## Rules that must always hold
1. No unit of a substance appears or vanishes. At every age, each one that has arrived is at its source, deposited, converted by a rule that I listed, or carried off the wall.
2. A sheltered cell gets wet only from runoff, and never from rain.
3. A change that needs dampness never happens on a cell that stayed dry.
4. Water never runs uphill, on any ledge, so a streak is never blamed on a bolt or gutter that's below it. Nor does it slide toward the higher end of a straight ledge that slopes within README.md's range, whether its edges are square, rounded or softened. README.md says where a height map leaves the slope unclear.
5. The same wall, weather and seed give the same maps at the same age, however I got to that age. A cleaning by hand counts as part of that wall's history, at the age when I made it.
6. A unit keeps its source as it moves and changes, so a streak is blamed on the sources whose units are in it.
7. Changing only the substances, rules, sources, fallout or cleanings, dated or by hand, never changes where the water goes.
8. Which days are rainy depends on the seed and `rainy_days` alone, whatever the wall.
9. The future never changes the past. If I add anything dated N, or starting at N, to a finished wall, after all its other entries, or clean it by hand at age N, every answer at an age before N stays exactly the same.

## Other rules
- **The order of a day.** Fallout lands, the wall dries, and rain may fall. If it did, the gutters spill, in the order that they were added. Then the changes happen in the table's order, each on what the earlier ones left, so a unit can go through two in a day. The new age's cleanings and sources follow, as README.md says.
- **Rain.** Raindrops land at random, so a cell may get several in a day, or none even with `rainfall: 1`. They fall a column at a time, in an order that's drawn afresh each day. Shelter is only where the user puts it, so an overhang doesn't keep the rain off by itself.
- **Gutters.** A gutter's drops are spread evenly over its area. They're runoff, even under shelter.
- **A drop's load.** A drop leaves the same share of its load as it loses of its water, even with no `settles` rule. `up_to` limits its load of one substance, from all sources together.
- **A drop's end.** A drop picks nothing up from the cell where it dries, but it touches that cell, and its gutter is named for it. One that doesn't dry leaves the wall at the bottom, or by a drip that nothing catches, and never by a side.
- **Drips.** A drip is caught by the first cell below it that's less than a ledge's depth behind it. If the relief comes out at every row from a ledge's step down to that cell, as on a rounded or weathered sill, the drip goes on from just above the highest such step. Otherwise it goes on from that cell.
- **Slopes.** Treads only make a slope if they touch, at least at a corner, though their depths may differ. So a line of separate studs doesn't lead water. A flat peak, or the flat bottom of a V, is a level ledge, and a drop may slide across it before it leaves.
- **Drying.** A day's drying is rounded up to a whole unit, so a damp cell loses at least one a day, unless `dries` is 0.
- **Ledges on several sides** of a cell multiply their effects on its drying. What counts is the nearest one on each of its four sides, in its row or column, or else the nearest in each of two opposite quarters of the wall around it, whichever slows it most. So two bolts that are both below a cell, and not in line with it, count as the nearer one.
- **Changes.** A change with `dampness: 0` happens on dry cells too.
- **Deposits.** What a change makes counts as deposited, even on its source's own cell. So does a unit that's carried and put back.
- **Cleanings.** A cleaning rounds each source's units on a cell separately, as a change does, and those at the source apart from those deposited. It makes no room under the limit of 2^56 units. If I go back and clean by hand, those that I made at later ages still happen, each on what's there by then.
- **Ties.** Of two sources with equal amounts, the one that was added first is named, whatever its date. A gutter and a source with the same name count as added when the first of them was.
- **Refused calls.** An entry or a cleaning by hand is refused for its dates first, then for its area, and then for its substance. Fallout with no end given is refused if it starts at age 1,000,000 or later, since that's its end.
- **Refused tables.** A table is refused if it repeats a name, has two rules with the same job on the same material, or changes a substance into itself.

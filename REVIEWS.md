# Reviews

## 2027-01-09, at a7d7eb4
I found two bugs. Neither loses a unit, and neither is in cleaning by hand.

### Bugs
**1. With many sources, asking where each cell's stain came from takes minutes.**
- Input: a flat wall of 1024 by 1024, with default materials, seed 1 and the one rule `Rule.changes("salt", "bloom", 0.01)`. Each 8 by 4 brick is a source of 1,000 salt, with its own name. At age 30, call `source_of(Area { x, y }, "bloom")` on every cell, as for a picture colored by source. Then do so with `gutters_over`.
- Right answer: each pass takes about a second or less. No cell has more than one source on it, and the wall has no gutter. README.md offers both this size and a source for each brick. It says that time keeps in step with the cells and the sources, and warns only of streaks that overlap.
- What it did: the two passes took 137 s, where ageing the wall took 3 s. Four times the wall takes about 13 to 18 times as long.

| Wall | Sources | `age_to(30)` | `source_of`, each cell | `gutters_over`, each cell |
|-|-|-|-|-|
| 256 by 256 | 2,048 | 0.1 s | 0.3 s | 0.2 s |
| 512 by 512 | 8,192 | 0.7 s | 5.3 s | 4.2 s |
| 1024 by 1024 | 32,768 | 2.9 s | 67 s | 70 s |
| The same, with one name for all the bricks | 1 | 2.9 s | 0.1 s | 0.04 s |

**2. A future entry changes the past, if its line comes before the others.** This one is minor.
- Input: README.md's first example, with `wall.add_fallout("the foundry", whole, "iron", 2, until: 300)` after the bolt. Then add `wall.add_fallout("the foundry", whole, "iron", 2, from: 1000)` above the bolt's `add_source`, and compare at age 365.
- Right answer: the same maps. README.md says that entries may come in any order, and that "adding one never changes an answer at an age before its date".
- What it did: the rust differs on 3,949 of the 4,800 cells. At (30, 28) it goes from 835 to 834, and in all from 1,229,708 to 1,229,753. With the new line last, nothing differs.
- It can change who's blamed too. To the first example, add "a" and then "b", each with 50,000 iron on the 3 by 3 area at (29, 24). With a second "b" dated 1000 above them, the totals of "a" and "b" at age 365 are swapped (330,636 and 330,553), and `source_of` changes on 1,065 cells.
- Rule 9 in NOTES.md only speaks of adding to a finished wall, and that held. So the owner may prefer to narrow README.md's sentence.

### For the owner to decide
- **A cleaning by hand can't be undone,** which is the open question in NOTES.md. I cleaned all the rust from the first example at age 365, went back to 0 and returned, and there was still none. A new `Weathering` of `weathering.wall` had all 177,748 units again, so it loses the good strokes along with the bad one. No call lists them.
- **A cleaning changes the later rounding of everything else.** I gave the first example 100 soot on its top left cell, with no rule for soot, and cleaned half of it at age 365. At age 730 the rust differed from the uncleaned wall's on 859 cells, of about 1,000 stained, by up to 9 units in 253. The water was the same. So comparing a trial copy with the original shows specks far from the brush. The order of two strokes that don't overlap changes their rounding too.
- **A share of 1.01 ends the program,** where a bad area or substance is refused. README.md says so, but a brush's share may come straight from its user.

### What I tried
All of it was from a separate program that added the package with `stet add`.
- README.md's three examples, and the demo at 730 days, whose picture looks right. It took 26 s here, where README.md says 13.
- 20,000 random walls, with extreme reliefs, materials and weather, histories, and routes that go back and forth in age and clean by hand. Each cleaning took its share, within rounding, from just its own cells and substance, and the budget showed it. Each route matched a straight run, and its water matched a wall that was never cleaned.
- Cleaning a cell of 2^56 units, empty and odd names, and areas that are empty, negative or at an Int's limits.
- Eleven slopes from 1 in 4 to 2 in 1, both ways, as thin bands, bands of uneven depth, and the tops and bottoms of recesses. No drop slid toward the higher end.
- Walls of a million cells, as a square, a row and a column. 100,000 one-cell strokes took under 0.02 s, and cleaning all of one took under 0.06 s.

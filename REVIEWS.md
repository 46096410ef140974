# Reviews
Bugs 1, 3, 4 and 5 and the lean in heavy rain have since been fixed. The owner has kept as built bug 2, the first review's three questions, and that an edit may change streaks elsewhere.

## 2027-01-09, at a7d7eb4
I found two bugs. Neither loses a unit, and neither is in cleaning by hand.

### Bugs
**1. With many sources, asking where each cell's stain came from takes minutes.**
- Input: a flat wall of 1024 by 1024, with default materials, seed 1 and the one rule `Rule.changes("salt", "bloom", 0.01)`. Each 8 by 4 brick is a source of 1,000 salt, with its own name. At age 30, call `source_of(Area { x, y }, "bloom")` on every cell, as for a picture colored by source. Then do so with `gutters_over`.
- Right answer: each pass takes about a second or less. No cell has more than one source on it, and the wall has no gutter. README.md offers both this size and a source for each brick. It says that time keeps in step with the cells and the sources, and warns only of streaks that overlap.
- What it did: the two passes took 137 s, where ageing the wall took 3 s. Four times the wall takes about 13 to 18 times as long.

| Wall | Sources | `age_to(30)` | `source_of`, each cell | `gutters_over`, each cell |
|-|-|-|-|-|
| 256 by 256 | 2,048 | 0.1 s | 0.3 s | 0.2 s |
| 512 by 512 | 8,192 | 0.7 s | 5.3 s | 4.2 s |
| 1024 by 1024 | 32,768 | 2.9 s | 67 s | 70 s |
| The same, with one name for all the bricks | 1 | 2.9 s | 0.1 s | 0.04 s |

**2. A future entry changes the past, if its line comes before the others.** This one is minor.
- Input: README.md's first example, with `wall.add_fallout("the foundry", whole, "iron", 2, until: 300)` after the bolt. Then add `wall.add_fallout("the foundry", whole, "iron", 2, from: 1000)` above the bolt's `add_source`, and compare at age 365.
- Right answer: the same maps. README.md says that entries may come in any order, and that "adding one never changes an answer at an age before its date".
- What it did: the rust differs on 3,949 of the 4,800 cells. At (30, 28) it goes from 835 to 834, and in all from 1,229,708 to 1,229,753. With the new line last, nothing differs.
- It can change who's blamed too. To the first example, add "a" and then "b", each with 50,000 iron on the 3 by 3 area at (29, 24). With a second "b" dated 1000 above them, the totals of "a" and "b" at age 365 are swapped (330,636 and 330,553), and `source_of` changes on 1,065 cells.
- Rule 9 in NOTES.md only speaks of adding to a finished wall, and that held. So the owner may prefer to narrow README.md's sentence.

### For the owner to decide
- **A cleaning by hand can't be undone,** which is the open question in NOTES.md. I cleaned all the rust from the first example at age 365, went back to 0 and returned, and there was still none. A new `Weathering` of `weathering.wall` had all 177,748 units again, so it loses the good strokes along with the bad one. No call lists them.
- **A cleaning changes the later rounding of everything else.** I gave the first example 100 soot on its top left cell, with no rule for soot, and cleaned half of it at age 365. At age 730 the rust differed from the uncleaned wall's on 859 cells, of about 1,000 stained, by up to 9 units in 253. The water was the same. So comparing a trial copy with the original shows specks far from the brush. The order of two strokes that don't overlap changes their rounding too.
- **A share of 1.01 ends the program,** where a bad area or substance is refused. README.md says so, but a brush's share may come straight from its user.

### What I tried
All of it was from a separate program that added the package with `stet add`.
- README.md's three examples, and the demo at 730 days, whose picture looks right. It took 26 s here, where README.md says 13.
- 20,000 random walls, with extreme reliefs, materials and weather, histories, and routes that go back and forth in age and clean by hand. Each cleaning took its share, within rounding, from just its own cells and substance, and the budget showed it. Each route matched a straight run, and its water matched a wall that was never cleaned.
- Cleaning a cell of 2^56 units, empty and odd names, and areas that are empty, negative or at an Int's limits.
- Eleven slopes from 1 in 4 to 2 in 1, both ways, as thin bands, bands of uneven depth, and the tops and bottoms of recesses. No drop slid toward the higher end.
- Walls of a million cells, as a square, a row and a column. 100,000 one-cell strokes took under 0.02 s, and cleaning all of one took under 0.06 s.

## 2027-01-09, at b3c13ff
I looked where the review above didn't: at whether the water's paths and the damp are what README.md describes, and at the size of the table. I found three bugs. None loses a unit. The code hasn't changed since that review, so its two are still open.

### Bugs
Bugs 3 and 4 use one material with `soaks: 0, roughness: 0.0`, and weather with `rainy_days: 1.0`. Their counts are from `wetting()` at age 1, added up over seeds 0 to 99.

**3. A rounded ledge that slopes sends drops toward its higher end.**
- Input: a wall of 121 by 200, with a half-round molding that falls one row in three columns to the right, given as a height map. For each cell let `d = (y - 100) - (x - 60) / 3.0`. Where `|d| < 6`, the relief is `50 * sqrt(1 - d * d / 36)`, rounded. One gutter spills 100 drops from a cell in column 60. The weather has `rainfall: 0.0, cling: 1.0`. Count the runoff in the bottom row.
- Right answer: no drop ends left of column 60. README.md invites height maps, and says that on a ledge which slopes from one row in four columns to two rows in one, a drop "goes toward the lower end", on top or under the lip.
- What it did: under the lip, more drops went toward the higher end than the lower. So a streak shows on the wrong side of its bolt or gutter.

| Molding | Gutter | Toward the higher end | Toward the lower end |
|-|-|-|-|
| Half-round | On it, at (60, 100) | 5,421 | 3,729 |
| Half-round | Above it, at (60, 90) | 2,292 | 7,441 |
| Square: 50 on the same cells | On it | 0 | 8,020 |
| Square | Above it | 0 | 9,769 |

It's much the same mirrored, at slopes of 1 in 4 and 2 in 5, and with the default material and `cling`. At 1 in 2 and 1 in 1 this molding is right. A square band with softened edges goes wrong too: with a relief of `20 * clamp(6.5 - |d|, 0, 1)` at 1 in 4, half the drops from above it went toward the higher end.

**4. A drip that lands on a ledge never slides along it.**
- Input: a wall of 61 by 120, all sheltered. In each column x, a band of relief 50 covers the six rows from `30 + x`. A stud of relief 20 covers the top five cells of column 30. A gutter at (30, 0) spills 1,000 drops, and `cling` is 0, so they all drip from the stud onto the band. Count the runoff on the band's top cell in each column.
- Right answer: most cross the band to the right of column 30. README.md says that "a drop slides along the top of a ledge", toward its lower end, and makes no exception for a drip. Without the stud, and with the default `cling`, 88% do.
- What it did: all 100,000 crossed in column 30. With the stud and the default `cling`, 29% did, against 12% with no stud. A level band does the same. So a sloping sill or hood doesn't lead away what drips on it.

**5. A cell at the corner of something that stands out dries as fast as the open wall.** This one is minor.
- Input: a wall of 61 by 61, of the default material, with a 3 by 3 bolt of relief 10 at (29, 29). Soak it with `add_leak("soak", whole, 500_000, until: 1)`, in weather with `rainy_days: 1.0, rainfall: 0.0`. Each cell below holds 200 at age 1. Look at age 6.
- Right answer: (32, 32), which touches the bolt's corner, is damper than the open wall. README.md says that "a cell dries more slowly if one nearby stands further out".
- What it did: (32, 32) has 32, the same as (5, 5). Beside it, (32, 31) has 135, and (40, 31), nine cells from the bolt, has 69. So the damp around a bolt is a plus sign. The moss has that shape when averaged over 50 seeds, though it was hard to see in one picture.

### For the owner to decide
- **Editing a dry corner changes every streak.** In README.md's first example, I made the 10 by 3 area at (0, 0) a material with `roughness: 0.0`. It's sheltered, and no water reaches it. The rust on the wall at age 365 fell from 177,748 to 89,135, a larger change than seed 2 makes. A gutter of one drop at (0, 79), far below the bolt, took (30, 28) from 530 to 103. No rule forbids this, but a user can't touch up a wall and keep the streaks that they liked.
- **In heavy rain, stains lean left.** NOTES.md says that rain falls a column at a time, from the left. I used the first example's table on a flat, open wall of 61 by 80, with its iron in the middle columns. With `rainfall: 1.0`, the left had more rust at age 30 for 296 of 400 seeds. With as many drops from a gutter over the whole wall, it was 205. With dissolving and settling both at 0.5, it was 199 of 200 at age 60. I saw no lean at the default rainfall.
- **Time grows with nearly the square of the substances on a cell,** which README.md doesn't mention. I coated a 128 by 128 wall with each substance, and gave each a rule of each kind. A hundred days took 0.2 s with 2 substances, 1.3 s with 8, 14 s with 32 and 49 s with 64.
- **README.md's way to read one cell is slow in a loop.** `layer("soot").deposited[wall.index_of(x, y)]` on every cell of a 256 by 256 wall took 27 s, where ageing it a year took 1 s. README.md doesn't say to keep the layer.

### What I tried
All but the demo was from a separate program that added the package with `stet add`. Besides the above, these found nothing:
- Square bands at seven slopes from 1 in 4 to 2 in 1, with sharp edges. No drop went toward the higher end.
- The rainy days of nine seeds, including negative ones and an Int's limits, over 10,000 days. None echoed another, even shifted by a few days.
- A chain of two slow changes on piles of 3 units, with one rule turned off on one material. After 1,000 days it was within 1% of the worked answer.
- Large inputs: 8,192 materials with their own rules (8 s to check the table), 8,192 named gutters (6 s for 100 days at 1024 by 1024), the longest `lee_reach` (9 s to start at that size), and a fallout entry for each of 65,536 cells (2 s for a year).
- The demo at age 0, with bad arguments and with paths that can't be written. Its PNG's checksums are right. Two years took 25 s again, beside two other jobs, where README.md says 13.

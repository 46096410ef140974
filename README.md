# stains

This Stet package ages a wall. Drops of water run down it, and they dissolve, carry and deposit your substances, leaving rust streaks, washed patches and moss in damp corners.

You supply the wall's relief, its materials, its sheltered areas and a table of rules. You get a map of each substance at any age, which you can paint as you like. You can also ask which bolt or gutter a streak came from.

## Age a wall
Add the package to a Stet project with `stet add PATH/TO/THIS/FOLDER local/stains`. This program puts an iron bolt in a concrete wall, leaves it out in the weather for a year, and looks at one cell below the bolt:

```stet
import local/stains { Area, Chemistry, Material, Rule, Wall, Weather, Weathering }

fn main() {
  chemistry = Chemistry(["iron", "rust"], [Material { name: "concrete" }], [
    Rule.changes("iron", "rust", 0.01),  // 1% on each damp day.
    Rule.dissolves("rust", 0.05),  // 5% into each drop that passes.
    Rule.settles("rust", 0.1),  // 10% of a drop's load onto each cell.
  ])

  var wall = Wall(chemistry, 60, 80, "concrete")
  wall.shelter(Area { x: 0, y: 0, width: 60, height: 5 })
  bolt = Area { x: 29, y: 20, width: 3, height: 3 }
  wall.set_relief(bolt, 10)
  wall.add_source("the old bolt", bolt, "iron", 50_000)

  var weathering = Weathering(wall, Weather { seed: 1 })
  weathering.age_to(365)

  rust = weathering.layer("rust").deposited[wall.index_of(30, 28)]
  source = weathering.source_of(Area { x: 30, y: 28 }, "rust") else "nowhere"
  Console.print("{rust} units of rust, from {source}")
}
```

It prints:

```text
202 units of rust, from the old bolt
```

A `Chemistry` is the table of substances, materials and rules. A `Wall` describes the surface and all that's put on it. A `Weathering` is that wall at some age, in days, and `age_to` moves it forward or back.

A wall is a grid of cells, with `y` counting down from the top. An `Area` is a rectangle of them, and is one cell unless you give it a size. A substance is counted in whole units. Its `layer` has two maps, of the units that are still at their source and of those that are deposited. Each map runs row by row, and `index_of` finds a cell in it.

For a picture, run the demo from this folder. It draws a facade with bolts, a window and a copper plaque, which starts clean and gathers soot. Its gutter leaks from day 30 until it's mended on day 540, and a patch is cleaned on day 640. To start your own wall, copy demo/facade.stet.

    stet build demo/main.stet -o tmp/demo
    tmp/demo 730 tmp/facade.png

## Trace a streak
Each unit keeps the name of its source, so rust is traced to the iron that it was made from. `source_of` names the main source of a deposit, and `origins` lists them all, largest first. These lines go at the end of `main` in the first example:

```stet
  below_bolt = Area { x: 25, y: 23, width: 10, height: 30 }
  for origin in weathering.origins(below_bolt, "rust") {
    Console.print("{origin.amount} units came from {origin.source}")
  }
```

They print `39274 units came from the old bolt`. A streak that was washed clean, or moss that a leak keeps damp, comes from water and not from a deposit. For those, `gutters_over` lists the gutters whose water has crossed an area.

## A history
Describe all that will happen along with the wall, and then look at any age. These lines go before `Weathering(wall, …)` in the first example:

```stet
  whole = Area { x: 0, y: 0, width: 60, height: 80 }
  wall.add_fallout("the foundry", whole, "iron", 2, until: 300)  // On each cell, every day.
  wall.add_leak("the downpipe", Area { x: 30, y: 2 }, 5, from: 100, until: 200)

  // The bolt is replaced in a day, and most of the rust is scrubbed off.
  wall.add_cleaning(bolt, "iron", 1.0, at: 250)
  wall.add_source("the new bolt", bolt, "iron", 50_000, at: 250)
  wall.add_cleaning(whole, "rust", 0.9, at: 250)
```

The program then prints `180 units of rust, from the foundry`. Each of these calls adds an entry to the wall. Entries may come in any order of date, and may overlap. Those with one name are one source.

## Cleaning by hand
To see a cleaning at once, clean the aged wall that you have. These lines go after `weathering.age_to(365)` in the first example:

```stet
  streak = Area { x: 25, y: 23, width: 10, height: 30 }
  weathering.clean(streak, "rust", 0.9)  // The maps show it now, and the age is still 365.
  weathering.age_to(730)  // The streak grows back.
```

The program then prints `279 units of rust, from the old bolt`. Going back doesn't undo a cleaning. Earlier ages look as they did, and it happens again when the wall reaches its age. To try one that you may not keep, clean a copy: `var trial = copy weathering`.

## Limits that you'll meet
- Only an entry that's added after all the others is sure to leave the ages before its date alone. One that's added before them can change those ages.
- An edit anywhere, or a cleaning, may shift chance and rounding all over the wall. Repainting one dry corner took over a third off the first example's rust.
- Time grows with nearly the square of the substances on a cell. With 32, a wall took ten times as long as with 8.
- `layer` builds whole maps at each call. If you read many cells, call it once and keep the layer.
- The physics is meant to look right, and isn't measured from real walls.

## What's proved
These hold for every wall, history, table, weather and age, however the wall has been cleaned by hand. It isn't proved that a call finishes, or that it doesn't panic. Indexes and sums that aren't proved safe are checked at run time.

- **No unit appears or vanishes.** For each substance, what was supplied or made equals what's at its source, deposited, converted or carried off. Only your rules convert anything, unit for unit.
- **The budget agrees with your sources and with the maps.** What it calls supplied is just what your sources and fallout have brought by that age. What it calls at source and deposited are the sums of `layer`'s two maps. A unit only counts as at its source on a cell where that source has put that substance.
- **A unit keeps its source** when it's dissolved, deposited or changed. Each source's units, on the wall or carried off, always add up to what it has supplied so far.
- **A stain is blamed on the sources whose units are in it.** `origins` lists each of them once, with its units, largest first, and they add up to what `layer` shows as deposited in that area. `source_of` names one with the most units, and gives none only when there's no deposit.
- **Nothing below an area is blamed for it.** A source or a gutter is only named if some part of it has started, and is in the area's lowest row or higher. Each step of a drop is level or downward, on any ledge.
- **A drip never lands one row past a ledge's top,** where it would miss its chance to slide. That it does slide is only tested.
- **Rain never lands on a cell that you sheltered.** A cell holds water only if rain or runoff has reached it. Runoff never gets higher than the highest open cell, or the highest gutter that has started. A leak never spills outside its dates.
- **A change happens only on a cell that's as damp as its rule asks.** For `dampness: 1`, a drop's touch that day is enough. So a change that needs dampness never happens on a cell that stayed dry. Such a cell has no deposit, except of a substance that a rule makes with `dampness: 0`.
- **An age looks the same however you reached it,** for the same wall and weather. The cleanings by hand up to that age have to be the same too, and in the same order at each age, even if they don't overlap. Cleaning by hand never changes an earlier age.
- **`clean` leaves the age and the wetting as they were.** It's refused if its substance is unknown or its area isn't inside the wall, and for no other reason. A refusal changes nothing.

## What's only tested
The proofs say where water and units can't go. They'd still hold if no rain fell, nothing moved and nothing was cleaned. They'd also hold if a drop or a cleaning carried off too much, or if a good table or source were refused. So the rest is left to tests.

- **How much moves.** The rates, `up_to`, which rule applies on which material, soaking and drying are compared with a plain model (tests/model.tests), on small, flat walls that only gutters wet. Other tests check that a change does happen on every cell that's wet enough.
- **What a drop carries.** It takes from each source by its share of the cell, even when it's nearly full. It leaves its load where it dries, and carries it off only where it leaves the wall. A cell that stayed dry loses nothing to drops.
- **Dates and cleanings.** An entry that's added after all the others never changes an earlier age. A leak does spill on its rainy days, fallout is spread evenly over its area, and a day's steps come in order. A cleaning takes its share from its own area and substance, at its own age. One by hand takes just what a dated one would, and comes after its age's sources. All but the first of these are compared with the model too.
- **The rain.** As much falls as the weather says, and it favors neither side, however heavy it is. The rainy days depend only on `seed` and `rainy_days`, and each seed gives its own weather. Substances, rules, sources, fallout and cleanings of either kind don't affect where the water goes.
- **Paths around ledges.** For seven profiles of ledge, drops slide toward the lower end of a slope and never toward the higher. They leave a slope as often as they leave a level ledge. A drip doesn't wet the cells that it falls past, and slides as any drop does once it's caught. What catches it, and all the other paths, are only tested too.
- **Damp corners.** Whatever stands out slows the drying of every cell in reach, and of no other. The amount is checked beside a bolt, a straight ledge and a corner.
- **Gutters and ties.** A gutter spills from all of its area. `gutters_over` names every gutter whose water crossed an area and no other, with the right counts. A tie goes to the first source or gutter.
- **What you set and read.** Relief and materials are recorded as you set them, and no cell is sheltered unless you said so. `layers()` has the same maps as `layer`.
- **Speed.** The scripts in test/ check that time keeps in step with the cells, the days, the drops, the sources and the dated entries. Ten thousand entries don't slow the days before or after them, and `clean` is quick on an old, a large or a much cleaned wall. Tracing each cell of a wall of 32,768 sources is quicker than ageing it 30 days.

## Calls
| To describe a wall | |
|-|-|
| `Chemistry(substances, materials, rules)` | The table. A `Material` says how much water it soaks up and holds, how fast it dries and how rough it is. |
| `Rule.dissolves`, `.settles`, `.changes` | Each has a rate from 0 to 1, and may be limited to one material with `on:`. `up_to:` limits what a drop can carry, and `dampness:` is the water that a change needs to have soaked in. For the default of 1, it's enough that a drop has touched the cell that day, so bare metal rusts. |
| `set_relief`, `set_material`, `shelter` | Shape an area. For a height map, call `set_relief` on each cell. |
| `add_source(name, area, substance, units, at: 0)` | Puts units on each cell, as a bolt or as a coat of soot. |
| `add_fallout(name, area, substance, units, from: 0, until: 1_000_000)` | Puts units on each cell first thing every day, rain or not, even under shelter. It wets nothing, and its units are at their source until they're moved or changed. |
| `add_gutter(name, area, drops)` | Spills runoff on each rainy day. |
| `add_leak(name, area, drops, from:, until:)` | A gutter with dates. Without them it starts at 0 and is never mended. Once mended, it's still named for where its water ran. |
| `add_cleaning(area, substance, share, at)` | Removes a share, from 0 to 1, of every source's units on each cell, at their source or deposited. They count as carried off. It wets nothing, and deposits nothing. |

| To use a `Weathering` | |
|-|-|
| `age_to(days)` | Moves to any age. Going back replays from the start, with your cleanings by hand. |
| `clean(area, substance, share)` | Cleans as `add_cleaning` does, but now. A refusal changes nothing, and an area with no cells is accepted. |
| `layers()`, `layer(substance)` | The units on each cell: those still at their source, and those deposited. |
| `source_of(area, substance)`, `origins(…)` | The main source of a deposit, or all its sources. Rust is traced to the iron that it was made from. |
| `gutters_over(area)` | The gutters whose water has run there, for a washed or mossy streak. |
| `budget(substance)` | Where all the units are. What's supplied is what has arrived by this age. |
| `wetting()` | Each cell's raindrops, runoff and present dampness, which is only what has soaked in. |

A name that isn't in the table fails with a `TableError`, an area that isn't inside the wall with a `WallError`, and an end that isn't after its start with a `DateError`. A wall takes up to 2^56 units, counting all that will ever arrive. A refusal leaves it as it was. A rate, a share, a date or a wall's size that's outside its range isn't refused, but panics.

## The weather
Each setting of `Weather { … }` has a default. Walls with the same `seed` and `rainy_days` have rain on the same days. Substances, rules, sources, fallout and cleanings never affect where the water goes.

| Setting | Default | What it is |
|-|-|-|
| `seed` | 0 | It picks the rainy days, the drops' paths and the wall's fine grain. |
| `rainy_days` | 0.3 | This is the chance of rain on each day. |
| `rainfall` | 0.02 | This many drops land on an open cell on a rainy day, on average. It's at most 1. |
| `drop_size` | 600 | The largest drops hold this much water. A drop loses at least one unit on each cell that it crosses. |
| `size_spread` | 0.5 | Drops are smaller by up to this share, so that they don't dry in a line. |
| `ledge_depth` | 8 | A step in the relief of this many millimeters is a ledge. |
| `lee_reach` | 16 | A ledge slows the drying of cells that are up to this many cells away. |
| `cling` | 0.8 | This is the chance that a drop curls back under a ledge, and doesn't drip. |

## Fine points
### Dates and cleanings
Dates are ages, in days. What happens `at` an age shows in the maps at that age. What lasts `from` 100 `until` 200 acts on the 100 days that take the wall from the one age to the other, so it first shows at 101. At one age, that day's changes finish first, then come the cleanings in the order that you gave them, and then the sources are put in. So a cleaning at age 0 does nothing.

A cleaning by hand takes what a dated cleaning takes, from all that the maps show now. So it works at age 0, and on a source that was put in at this very age. Clean as often as you like, and whatever is dated later still happens. The cleaning belongs to that `Weathering`, and isn't added to any `Wall`, even `weathering.wall`.

### Damp corners
Relief is measured from the wall's own plane. A cell dries more slowly if one nearby, in any direction, stands further out by `ledge_depth`, whether by a step or smoothly. So take any tilt out of a height map, or it makes the whole wall damper. Distance is columns apart plus rows apart, so a cell that touches at a corner is 2 away, and the damp around a bolt is a diamond. A ledge at 1 keeps off three quarters of the air. That falls evenly with distance, and is nothing beyond `lee_reach`.

### Ledges and slopes
A drop slides along the top of a ledge, or under its lip, until it goes over or lets go. So does a drip that a ledge catches. On a level ledge it goes either way. On one that slopes, from one row in four columns to two rows in one column, it goes toward the lower end, and is as likely to leave at each column as on a level one. It takes either side of a peak, and leaves at the bottom of a V.

That holds for square, rounded and softened edges. A drop slides wherever the relief changes by `ledge_depth` from one row to the next, and the slope is read from the contour line there. If that's a lone tread, as it may be near a sharp crest, the contours at the edge's foot and brow are tried, up to four rows away. If they are too, the tread is level.

So a slope is only sure to be seen on a ledge or groove that's four rows across or more, or two if it's square. A thinner bead, the sharp crease between two beads, or a sharp crest that the wall's top row cuts through, can come out as separate studs or pits, where drops go either way. Noise in a height map bends the contours, and drops follow the bends.

Outside that range of slopes, each tread is a level ledge of its own: one that's more than four columns wide, or has steps of more than two rows at both ends. A drop picks a side afresh on each, and leaves if it meets the step above. So a gentler or steeper ledge leads few drops far, and nor does the steep foot of a round arch.

### Time and memory
Time grows with the cells and the days. Each source is followed separately, so it also grows with how many of their streaks overlap. These times are rough, and all but the demo's are for the default weather.

| Job | Time |
|-|-|
| A year on a wall of 256 by 256 | 1 second, or 2 with a thousand bolts |
| A year on that wall, with a source for each of 2,048 bricks | 40 seconds |
| A year on a wall of 1024 by 1024 | 30 seconds and 220 MB, or twice both with a thousand bolts |
| Two years of the demo | 13 seconds |
| A thousand calls of `clean`, on 8 by 8 cells each | 1 millisecond |
| Tracing every cell of a 1024 by 1024 wall of bricks | 0.1 seconds |

A dated entry costs nothing on the days when it doesn't act, though any units that it left on the wall are still followed. The time to clean or trace an area depends on that area and what's on it. It doesn't depend on the wall's age, or on its other sources and gutters.

NOTES.md has the remaining rules, such as the order of a day, what catches a drip, and rounding.

## Working on the package
The code is in parts/, and `pass_a_day` in parts/weathering.stet is the place to start, since it lists a day's steps. The tests in tests/ are filed by subject, see only what a user does, and share tests/helpers.tests. To check a change, run `stet prove --thorough` and then `stet test --thorough --scripts`.

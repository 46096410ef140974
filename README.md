# stains

Ages a wall with drips that dissolve, carry and deposit your substances, leaving rust streaks, washed patches and moss in damp corners. You supply the relief, the materials, the sheltered areas and a table of rules. You get a map of each substance at any age, and can ask which bolt or gutter a streak came from.

Add it to a Stet project with `stet add PATH/TO/THIS/FOLDER local/stains`, and then:

```stet
import local/stains { Area, Chemistry, Material, Rule, Wall, Weather, Weathering }

fn main() {
  chemistry = Chemistry(["iron", "rust"], [Material { name: "concrete" }], [
    Rule.changes("iron", "rust", 0.01),  // 1% on each damp day.
    Rule.dissolves("rust", 0.05),  // 5% into each drop that passes.
    Rule.settles("rust", 0.1),  // 10% of a drop's load onto each cell.
  ])

  var wall = Wall(chemistry, 60, 80, "concrete")
  wall.shelter(Area { x: 0, y: 0, width: 60, height: 5 })
  bolt = Area { x: 29, y: 20, width: 3, height: 3 }
  wall.set_relief(bolt, 10)
  wall.add_source("the old bolt", bolt, "iron", 50_000)

  var weathering = Weathering(wall, Weather { seed: 1 })
  weathering.age_to(365)

  rust = weathering.layer("rust").deposited[wall.index_of(30, 28)]
  source = weathering.source_of(Area { x: 30, y: 28 }, "rust") else "nowhere"
  Console.print("{rust} units of rust, from {source}")
}
```

The demo draws a facade with bolts, a window and a copper plaque. It starts clean and gathers soot. Its gutter leaks from day 30 until it's mended on day 540, and a patch is cleaned on day 640. Two years take about 13 seconds. To start your own wall, copy demo/facade.stet.

    stet build demo/main.stet -o tmp/demo
    tmp/demo 730 tmp/facade.png

## A history
Describe all that will happen along with the wall, and then look at any age. These lines go before `Weathering(wall, …)` above:

```stet
  whole = Area { x: 0, y: 0, width: 60, height: 80 }
  wall.add_fallout("the foundry", whole, "iron", 2, until: 300)  // On each cell, every day.
  wall.add_leak("the downpipe", Area { x: 30, y: 2 }, 5, from: 100, until: 200)

  // The bolt is replaced in a day, and most of the rust is scrubbed off.
  wall.add_cleaning(bolt, "iron", 1.0, at: 250)
  wall.add_source("the new bolt", bolt, "iron", 50_000, at: 250)
  wall.add_cleaning(whole, "rust", 0.9, at: 250)
```

Dates are ages, in days. What happens `at` an age shows in the maps at that age. What lasts `from` 100 `until` 200 acts on the 100 days that take the wall from the one age to the other, so it first shows at 101. At one age, that day's changes finish first, then come the cleanings in the order that you gave them, and then the sources are put in. So a cleaning at age 0 does nothing.

Entries may come in any order of date, and may overlap. Those with one name are one source. Adding one after all the others never changes an answer at an age before its date.

## Cleaning by hand
To see a cleaning at once, clean the aged wall that you have. These lines go after `weathering.age_to(365)` in the first example:

```stet
  streak = Area { x: 25, y: 23, width: 10, height: 30 }
  weathering.clean(streak, "rust", 0.9)  // The maps show it now, and the age is still 365.
  weathering.age_to(730)  // The streak grows back.
```

It takes what a dated cleaning takes, from all that the maps show now. So it works at age 0, and on a source that was put in at this very age. Clean as often as you like, and whatever is dated later still happens.

Going back doesn't undo it. Earlier ages look as they did, and it happens again when the wall reaches its age. It belongs to that `Weathering`, and isn't added to any `Wall`, even `weathering.wall`. To try one that you may not keep, clean a copy: `var trial = copy weathering`.

## Calls
A wall is a grid of cells, with `y` counting down from the top. Maps run row by row. An `Area` is a rectangle, and is one cell unless you give it a size. A name that isn't in the table fails with a `TableError`, an area that isn't inside the wall with a `WallError`, and an end that isn't after its start with a `DateError`. A wall takes up to 2^56 units, counting all that will ever arrive. A refusal leaves it as it was.

| To describe a wall | |
|-|-|
| `Chemistry(substances, materials, rules)` | The table. A `Material` says how much water it soaks up and holds, how fast it dries and how rough it is. |
| `Rule.dissolves`, `.settles`, `.changes` | Each has a rate from 0 to 1, and may be limited to one material with `on:`. `up_to:` limits what a drop can carry, and `dampness:` is the water that a change needs to have soaked in. For the default of 1, it's enough that a drop has touched the cell that day, so bare metal rusts. |
| `set_relief`, `set_material`, `shelter` | Shape an area. For a height map, call `set_relief` on each cell. |
| `add_source(name, area, substance, units, at: 0)` | Puts units on each cell, as a bolt or as a coat of soot. |
| `add_fallout(name, area, substance, units, from: 0, until: 1_000_000)` | Puts units on each cell first thing every day, rain or not, even under shelter. It wets nothing, and its units are at their source until they're moved or changed. |
| `add_gutter(name, area, drops)` | Spills runoff on each rainy day. |
| `add_leak(name, area, drops, from:, until:)` | A gutter with dates. Without them it starts at 0 and is never mended. Once mended, it's still named for where its water ran. |
| `add_cleaning(area, substance, share, at)` | Removes a share, from 0 to 1, of every source's units on each cell, at their source or deposited. They count as carried off. It wets nothing, and deposits nothing. |
| `Weather { … }` | The seed, the amount of rain, the drops' size and how they treat ledges. See parts/weather.stet. Walls with the same `seed` and `rainy_days` have rain on the same days. Substances, rules, sources, fallout and cleanings never affect where the water goes. |

Relief is measured from the wall's own plane. A cell dries more slowly if one nearby, in any direction, stands further out by `ledge_depth`, whether by a step or smoothly. So take any tilt out of a height map, or it makes the whole wall damper. Distance is columns apart plus rows apart, so a cell that touches at a corner is 2 away, and the damp around a bolt is a diamond. A ledge at 1 keeps off three quarters of the air. That falls evenly with distance, and is nothing beyond `lee_reach`.

A drop slides along the top of a ledge, or under its lip, until it goes over or lets go. So does a drip that a ledge catches. On a level ledge it goes either way. On one that slopes, from one row in four columns to two rows in one column, it goes toward the lower end, and is as likely to leave at each column as on a level one. It takes either side of a peak, and leaves at the bottom of a V.

That holds for square, rounded and softened edges. A drop slides wherever the relief changes by `ledge_depth` from one row to the next, and the slope is read from the contour line there. If that's a lone tread, as it may be near a sharp crest, the contours at the edge's foot and brow are tried, up to four rows away. If they are too, the tread is level. So a slope is only sure to be seen on a ledge or groove that's four rows across or more, or two if it's square. A thinner bead, the sharp crease between two beads, or a sharp crest that the wall's top row cuts through, can come out as separate studs or pits, where drops go either way. Noise in a height map bends the contours, and drops follow the bends.

Outside that range of slopes, each tread is a level ledge of its own: one that's more than four columns wide, or has steps of more than two rows at both ends. A drop picks a side afresh on each, and leaves if it meets the step above. So a gentler or steeper ledge leads few drops far, and nor does the steep foot of a round arch.

| To use a `Weathering` | |
|-|-|
| `age_to(days)` | Moves to any age. Going back replays from the start, with your cleanings by hand. |
| `clean(area, substance, share)` | Cleans as `add_cleaning` does, but now. A refusal changes nothing, and an area with no cells is accepted. |
| `layers()`, `layer(substance)` | The units on each cell: those still at their source, and those deposited. |
| `source_of(area, substance)`, `origins(…)` | The main source of a deposit, or all its sources. Rust is traced to the iron that it was made from. |
| `gutters_over(area)` | The gutters whose water has run there, for a washed or mossy streak. |
| `budget(substance)` | Where all the units are. What's supplied is what has arrived by this age. |
| `wetting()` | Each cell's raindrops, runoff and present dampness, which is only what has soaked in. |

Time grows with the cells and the days. With the default weather, a year took about a second on a 256 by 256 wall, and half a minute and 220 MB at 1024 by 1024. A thousand bolts doubled both. Each source is followed separately, so time also grows with how many of their streaks overlap: with a source for each of 2,048 bricks, the smaller wall took 40 seconds. A dated entry costs nothing on the days when it doesn't act, though any units that it left on the wall are still followed. The time that `clean` takes depends on its area and what's on it, and not on the age: a thousand cleanings of 8 by 8 cells took about a millisecond in all. Likewise, tracing an area depends on that area and what's on it, and not on the wall's other sources and gutters: every cell of a 1024 by 1024 wall of bricks took a tenth of a second in all.

## What's proved
These hold for every wall, history, table, weather and age, however the wall has been cleaned by hand. It isn't proved that a call finishes, or that it doesn't panic.
- **No unit appears or vanishes.** For each substance, what was supplied or made equals what's at its source, deposited, converted or carried off. Only your rules convert anything, unit for unit.
- **The budget agrees with your sources and with the maps.** What it calls supplied is just what your sources and fallout have brought by that age. What it calls at source and deposited are the sums of `layer`'s two maps. A unit only counts as at its source on a cell where that source has put that substance.
- **A unit keeps its source** when it's dissolved, deposited or changed. Each source's units, on the wall or carried off, always add up to what it has supplied so far.
- **A stain is blamed on the sources whose units are in it.** `origins` lists each of them once, with its units, largest first, and they add up to what `layer` shows as deposited in that area. `source_of` names one with the most units, and gives none only when there's no deposit.
- **Nothing below an area is blamed for it.** A source or a gutter is only named if some part of it has started, and is in the area's lowest row or higher. Each step of a drop is level or downward, on any ledge.
- **A drip never lands one row past a ledge's top,** where it would miss its chance to slide. That it does slide is only tested.
- **Rain never lands on a cell that you sheltered.** A cell holds water only if rain or runoff has reached it. Runoff never gets higher than the highest open cell, or the highest gutter that has started. A leak never spills outside its dates.
- **A change happens only on a cell that's as damp as its rule asks.** For `dampness: 1`, a drop's touch that day is enough. So a change that needs dampness never happens on a cell that stayed dry. Such a cell has no deposit, except of a substance that a rule makes with `dampness: 0`.
- **An age looks the same however you reached it,** for the same wall and weather. The cleanings by hand up to that age have to be the same too, and in the same order at each age, even if they don't overlap. Cleaning by hand never changes an earlier age.
- **`clean` leaves the age and the wetting as they were.** It's refused if its substance is unknown or its area isn't inside the wall, and for no other reason. A refusal changes nothing.

## What's only tested
The proofs say where water and units can't go. They'd still hold if no rain fell, nothing moved and nothing was cleaned. They'd also hold if a drop or a cleaning carried off too much, or if a good table or source were refused. So the rest is left to tests.
- How much moves: the rates, `up_to`, which rule applies on which material, soaking and drying. These are compared with a plain model (tests/model.tests), on small, flat walls that only gutters wet.
- That a dated entry never changes an earlier age, if it's added after all the others. One that's added before them can.
- That a cleaning takes its share, from its own area and at its own age, that a leak does spill on its rainy days, that fallout is spread evenly over its area, and the order of things within a day. These are compared with the model too.
- That a cleaning by hand takes just what a dated one would, from its own area and substance, and comes after its age's sources. It's compared with the model as well.
- That a change does happen on every cell that's wet enough, what catches a drip, that it then slides as any drop does, and that it doesn't wet the cells that it falls past.
- That a drop takes from each source by its share of the cell, even when it's nearly full, and that a cell which stayed dry loses nothing to drops.
- That a drop leaves its load where it dries, and carries it off only where it leaves the wall.
- That `gutters_over` names every gutter whose water crossed an area and no other, with the right counts, and that a gutter spills from all of its area.
- That the rainy days depend only on `seed` and `rainy_days`, that they differ between seeds, and that substances, rules, sources, fallout and cleanings, dated or by hand, don't affect where the water goes.
- That a tie goes to the first source or gutter, and that `layers()` has the same maps as `layer`.
- That relief and materials are recorded as you set them, and that no cell is sheltered unless you said so.
- That time keeps in step with the cells, the days, the drops, the sources and the dated entries (test/growth.stet), and that 10,000 entries don't slow the days before or after them (test/idle.stet). That tracing each cell of a wall of 32,768 sources is quicker than ageing it 30 days (test/tracing.stet).
- That `clean` is quick on an old, a large or a much cleaned wall (test/brush.stet).
- That drops slide toward the lower end of a slope and never toward the higher, for seven profiles of ledge, and leave it as often as they leave a level ledge.
- That whatever stands out slows the drying of every cell in reach and no other, and by how much beside a bolt, a straight ledge or a corner.
- That rain favors neither side, however heavy it is.
- The amount of rain, the seed's effect and the other paths around ledges. The physics is meant to look right, and isn't measured from real walls.

Indexes and sums that aren't proved safe are checked at run time. So are the ranges of a rate, a share, a date and a wall's size, and a number outside them panics.

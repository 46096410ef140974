import ./chemistry { Chemistry, Material }
import ./wall { Area, Wall }

// Two cells, with 1000 units of soot on the first.
fn sooty() -> Ledger {
  var wall = Wall(Chemistry(["soot"], [Material { name: "brick" }], []), 1, 2, "brick")
  wall.add_source("coat", Area { x: 0, y: 0 }, "soot", 1000)
  Ledger(wall)
}

test "a drop picks up its share, and leaves what dries and settles" (seed: Int) {
  var ledger = sooty(), rng = random.new(seed)
  contacts = [Contact { dissolves: 0.5, up_to: 1000, settles: 0.5 }]
  dissolve(edit ledger, 0, contacts, edit rng)
  expect ledger.load[0].units == 500

  // Half is left by drying, and half of the rest settles.
  settle(edit ledger, 1, contacts, 0.5, edit rng)
  expect ledger.cells[1][0].units == 375 and ledger.load[0].units == 125
}

test "a full drop picks up no more" {
  var ledger = sooty(), rng = random.new(1)
  for _ in 0..3 {
    dissolve(edit ledger, 0, [Contact { dissolves: 0.5, up_to: 600 }], edit rng)
  }

  expect ledger.load[0].units == 600
}

test "a share of less than a unit is right on average" {
  var rng = random.new(1), total = 0
  for _ in 0..10_000 { total += share(3, 0.1, edit rng) }
  expect 2850 < total < 3150
}

test "a rate of 0 moves nothing and a rate of 1 moves everything" (units: Size, seed: Int) {
  var rng = random.new(seed)
  expect share(units, 0.0, edit rng) == 0 and share(units, 1.0, edit rng) == units
}

test "a drop's limit is for each substance, and its sources share it" {
  var wall = Wall(Chemistry(["soot", "rust"], [Material { name: "brick" }], []), 1, 2, "brick")
  wall.add_source("coat", Area { x: 0, y: 0 }, "soot", 1000)
  wall.add_source("bolt", Area { x: 0, y: 0 }, "rust", 30)
  wall.add_source("nail", Area { x: 0, y: 0, height: 2 }, "rust", 30)
  wall.add_source("bar", Area { x: 0, y: 1 }, "rust", 30)
  var ledger = Ledger(wall), rng = random.new(1)
  contacts = [Contact { dissolves: 1.0, up_to: 600 }, Contact { dissolves: 1.0, up_to: 50 }]
  for cell in 0..2 {
    dissolve(edit ledger, cell, contacts, edit rng)
    expect ledger.load.filter(pile => pile.substance == 0).sum(pile => pile.units) == 600
    expect ledger.load.filter(pile => pile.substance == 1).sum(pile => pile.units) == 50
  }
}

type Few = Int where 1 <= it <= 12

// The model's billions would hide a rounding that always favors the same source.
test "each source fills a drop by its share of the cell, even a unit at a time" (
  amounts: [Few; 3],
  up_to: Few,
  seed: Int,
) {
  var wall = Wall(Chemistry(["rust"], [Material { name: "brick" }], []), 1, 1, "brick")
  for source, units in amounts {
    wall.add_source("{source}", Area { x: 0, y: 0 }, "rust", units)
  }

  drops = 1000
  full = min(up_to, amounts.sum())
  var rng = random.new(seed), taken = [0; 3]
  for _ in 0..drops {
    var ledger = Ledger(wall)
    dissolve(edit ledger, 0, [Contact { dissolves: 1.0, up_to }], edit rng)
    expect ledger.load.sum(pile => pile.units) == full
    for pile in ledger.load { taken[pile.source] += pile.units }
  }

  // Rounding each drop's share up or down by chance has a standard deviation of at most 16 here.
  for source, units in amounts {
    expect (taken[source] - drops * full * units / amounts.sum()).abs() < 110
  }
}

test "a drop is shared out exactly on a cell with as many units as a wall may have" (seed: Int) {
  var wall = Wall(Chemistry(["rust"], [Material { name: "brick" }], []), 1, 1, "brick")
  wall.add_source("bolt", Area { x: 0, y: 0 }, "rust", 3 << 54)
  wall.add_source("nail", Area { x: 0, y: 0 }, "rust", 1 << 54)
  var ledger = Ledger(wall), rng = random.new(seed)
  quarter = (1 << 54) - 1
  dissolve(edit ledger, 0, [Contact { dissolves: 1.0, up_to: 4 * quarter }], edit rng)
  expect ledger.load.map(pile => Int(pile.units)) == [3 * quarter, quarter]
}

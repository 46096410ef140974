import ./chemistry { Chemistry, Material }
import ./wall { Area }

// Two cells. The first has 10 units of rust from each of two sources.
fn two_bolts() -> Ledger {
  var wall = Wall(Chemistry(["soot", "rust"], [Material { name: "brick" }], []), 1, 2, "brick")
  for name in ["bolt", "nail"] { wall.add_source(name, Area { x: 0, y: 0 }, "rust", 10) }
  Ledger(wall)
}

fn rust(source: Size, units: Size) -> Pile { Pile { source, substance: 1, units } }

test "units keep their source as they move" {
  var ledger = two_bolts()
  ledger.pick_up(0, 0, 4)
  ledger.pick_up(0, 1, 5)
  ledger.deposit(1, 1, 2)
  expect ledger.cells[1] == [rust(1, 2)]

  ledger.deposit_all(1)
  expect ledger.cells[0].map(pile => pile.units) == [6, 5]
  expect ledger.cells[1] == [rust(0, 4), rust(1, 5)]
  expect ledger.supplied == [0, 20] and ledger.carried_off == [0, 0]
}

test "a unit that's put back where it began counts as deposited" {
  var ledger = two_bolts()
  ledger.pick_up(0, 0, 4)
  ledger.deposit_all(0)
  expect ledger.cells[0][0] == Pile { ..rust(0, 6), is_at_source: true }
  expect ledger.cells[0][1] == rust(0, 4)
}

test "what a drop carries off is counted" {
  var ledger = two_bolts()
  ledger.pick_up(0, 0, 4)
  ledger.pick_up(0, 1, 5)
  ledger.carry_off()
  expect ledger.carried_off == [0, 9] and ledger.load.is_empty()
}

test "a sweep forgets just the empty piles" {
  var ledger = two_bolts()
  ledger.pick_up(0, 0, 10)
  ledger.pick_up(0, 1, 9)
  ledger.deposit_all(1)
  ledger.sweep()
  expect ledger.cells == [[Pile { ..rust(1, 1), is_at_source: true }], [rust(0, 10), rust(1, 9)]]
}

type Bolt = Int where 0 <= it < 40

test "a cell has one pile for each label, in order of source, however many there are" (
  order: List<Bolt>,
) {
  var wall = Wall(Chemistry(["soot", "rust"], [Material { name: "brick" }], []), 1, 2, "brick")
  for bolt in 0..40 {
    wall.add_source("{bolt}", Area { x: 0, y: 0 }, "rust", 1 << 40)
  }

  var ledger = Ledger(wall)
  for bolt in order + List.filled_by(40, at => Bolt(39 - at)) + order {
    ledger.pick_up(0, bolt, 1)
    ledger.deposit_all(1)
  }

  expect ledger.cells[1]
    == List.filled_by(40, bolt => rust(bolt, 1 + 2 * order.count(each => each == bolt)))
}

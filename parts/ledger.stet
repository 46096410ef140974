// Keeps track of where every unit is. Other modules decide how much should move, and only this one
// can move it, so no slip in the physics can make or lose a unit.
import ./chemistry { Change }
import ./wall { Supply, Wall, last_age }
import ./water { Water }

// Units of one substance that came from one source. They keep that label wherever they go.
pub data Pile { source: Size, substance: Size, units: Size, is_at_source: Bool = false }

// One substance's maps. Each has a number of units for every cell, row by row from the top.
pub data Layer {
  at_source: List<Int>,  // What hasn't been touched yet.
  deposited: List<Int>,
}

// Where all the units of one substance are. Rules that undo each other can convert a unit any
// number of times, so `made` and `converted` are wider than the rest.
pub data Budget {
  supplied: Int,  // What has arrived from sources so far.
  made: i128,     // What rules have made from other substances.
  at_source: Int,
  deposited: Int,
  converted: i128,   // What rules have turned into other substances.
  carried_off: Int,  // By drops or by cleanings.
}

pub spec fn Budget.is_balanced(self) -> Bool {
  @supplied + @made == @at_source + @deposited + @converted + @carried_off
}

// A listed rule, and the units that it has converted.
pub data Conversion { change: Change, units: i128 = 0 }

// The units that have arrived from one of the wall's supplies.
pub spec data Receipt { source: Int, substance: Int, units: Int }

pub type Ledger {
  pub readonly cells: List<List<Pile>>,
  pub readonly load: List<Pile>,         // What's in the running drop, or on a cleaner's brush.
  pub readonly supplied: List<Size>,     // By substance.
  pub readonly carried_off: List<Size>,  // By substance.
  pub readonly conversions: List<Conversion>,
  pub readonly wall: ProofOnly<Wall>,
  pub readonly age: ProofOnly<Size> = proof_only(0),    // Once the day that's under way is over.
  pub readonly receipts: ProofOnly<List<Receipt>>,      // One for each of the wall's supplies.
  washed_away: ProofOnly<List<Pile>> = proof_only([]),  // What's been carried off, with its labels.
}
  claim @cells.size == @wall.cells.size
  claim @carried_off.size == @supplied.size
  claim every substance in 0..@supplied.size {
    @supplied[substance] + made(@conversions, substance)
      == on_wall(@cells, substance)
        + units_in(@load, substance)
        + converted(@conversions, substance)
        + @carried_off[substance]
  }
  claim @receipts.size == @wall.supplies.size
  claim every at, supply in @wall.supplies {
    @receipts[at].source == supply.source and @receipts[at].substance == supply.substance
  }
  claim every substance, units in @supplied { units == received_of(@receipts, substance) }
  // A source has all the units that it has supplied, whatever they've turned into, and no others.
  claim every source: Int {
    received_from(@receipts, source)
      == on_wall_from(@cells, source) + units_from(@load, source) + units_from(@washed_away, source)
  }
  claim every substance, units in @carried_off { units == units_in(@washed_away, substance) }
  // Nothing is ever higher up than its source.
  claim every cell, piles in @cells { are_from_above(piles, @wall, @wall.row_of(cell), @age) }
  // What counts as at its source is on a cell where that source put that substance.
  claim every cell, piles in @cells { are_in_place(piles, @wall, cell, @age) }
  claim every pile in @load { not pile.is_at_source }
  claim every method { identical(@wall, old @wall) }
  claim every method except [start_day] { @age == old @age }
  claim every method except [receive] { @supplied == old @supplied and @receipts == old @receipts }
  claim every method {
    @conversions.size == old @conversions.size
      and every at, each in @conversions { identical(each.change, (old @conversions)[at].change) }
  }

pub spec fn Ledger.converts_by(self, changes: [Change]) -> Bool {
  @conversions.size == changes.size
    and every at, change in changes { identical(@conversions[at].change, change) }
}

// Says that each supply has put in just what it should have by an age.
pub spec fn Ledger.is_supplied_to(self, age: Int) -> Bool {
  every at, supply in @wall.supplies { @receipts[at].units == supply.arrived_by(age) }
}

spec fn received_of(receipts: [Receipt], substance: Int) -> Int {
  receipts.sum(receipt => if receipt.substance == substance { receipt.units } else { 0 })
}

spec fn received_from(receipts: [Receipt], source: Int) -> Int {
  receipts.sum(receipt => if receipt.source == source { receipt.units } else { 0 })
}

spec fn are_from_above(piles: [Pile], wall: Wall, row: Int, age: Int) -> Bool {
  every pile in piles { wall.has_supply_above(pile.source, row, age) }
}

spec fn are_in_place(piles: [Pile], wall: Wall, cell: Int, age: Int) -> Bool {
  every pile in piles {
    if pile.is_at_source { wall.has_supply_on(cell, pile.source, pile.substance, age) }
  }
}

// Says that any deposit here is of a substance that the table can make without water.
pub spec fn needs_no_water(piles: [Pile], wall: Wall) -> Bool {
  every pile in piles {
    pile.is_at_source or wall.chemistry.makes_when_dry(pile.substance)
  }
}

// Says that the drop's load wouldn't have to go uphill to be on this cell.
pub spec fn Ledger.can_reach(self, cell: Int) -> Bool {
  are_from_above(@load, @wall, @wall.row_of(cell), @age)
}

pub spec fn Ledger.piles_on(self, cell: Int) -> [Pile] {
  if 0 <= cell < @cells.size { @cells[cell] } else { [] }
}

pub spec fn Ledger.deposited_from(self, source: Int, cells: [Size], substance: Int) -> Int {
  cells.sum(cell => deposits_from(@piles_on(cell), source, substance))
}

pub spec fn made(conversions: [Conversion], substance: Int) -> Int {
  conversions.sum(each => if each.change.into == substance { each.units } else { 0 })
}

pub spec fn converted(conversions: [Conversion], substance: Int) -> Int {
  conversions.sum(each => if each.change.from == substance { each.units } else { 0 })
}

pub spec fn units_in(piles: [Pile], substance: Int) -> Int {
  piles.sum(pile => if pile.substance == substance { pile.units } else { 0 })
}

pub spec fn on_wall(cells: [List<Pile>], substance: Int) -> Int {
  cells.sum(piles => units_in(piles, substance))
}

spec fn units_from(piles: [Pile], source: Int) -> Int {
  piles.sum(pile => if pile.source == source { pile.units } else { 0 })
}

spec fn on_wall_from(cells: [List<Pile>], source: Int) -> Int {
  cells.sum(piles => units_from(piles, source))
}

pub spec fn deposits_in(piles: [Pile], substance: Int) -> Int {
  piles.sum(pile => if pile.substance == substance and not pile.is_at_source {
    pile.units
  } else {
    0
  })
}

spec fn deposits_from(piles: [Pile], source: Int, substance: Int) -> Int {
  piles.sum(
    pile => if pile.source == source and pile.substance == substance and not pile.is_at_source {
      pile.units
    } else {
      0
    }
  )
}

spec fn labeled(piles: [Pile], source: Int, substance: Int) -> Int {
  piles.sum(pile => if pile.source == source and pile.substance == substance {
    pile.units
  } else {
    0
  })
}

// Says that two lists have the same units of each substance from each source.
spec fn holds_same(one: [Pile], other: [Pile]) -> Bool {
  every source: Int {
    every substance: Int {
      labeled(one, source, substance) == labeled(other, source, substance)
    }
  }
}

spec fn are_untouched(cells: [List<Pile>]) -> Bool {
  every piles in cells { piles.all(pile => pile.is_at_source) }
}

// Says that each cell's deposits are ones that it already had.
spec fn adds_no_deposit(before: [List<Pile>], after: [List<Pile>]) -> Bool {
  after.size == before.size and every cell, piles in after {
    every pile in piles { pile.is_at_source or before[cell].has(pile) }
  }
}

spec fn receipt_for(supply: Supply, units: Int) -> Receipt {
  Receipt { source: supply.source, substance: supply.substance, units }
}

// Starts with the sources of age 0, and every unit at its source.
pub fn Ledger.new(wall: Wall) -> Ledger {
  claim are_untouched(result.cells) and result.is_supplied_to(0) and result.age == 0
  claim result.load.is_empty() and identical(result.wall, wall)
  claim result.converts_by(wall.chemistry.changes)

  zeros = List.filled(wall.chemistry.substances.size, Size(0))
  var ledger = Ledger {
    cells: List.filled(wall.cells.size, List<Pile>()),
    load: [],
    supplied: zeros,
    carried_off: zeros,
    conversions: wall.chemistry.changes.map(change => Conversion { change }),
    wall: proof_only(wall),
    receipts: proof_only(wall.supplies.map(supply => receipt_for(supply, 0))),
  }

  for entry, supply in wall.supplies {
    invariant identical(ledger.wall, wall) and ledger.age == 0 and are_untouched(ledger.cells)
    invariant every at, each in wall.supplies {
      ledger.receipts[at].units == if at < entry { each.arrived_by(0) } else { 0 }
    }

    if supply.timing is :once(0) { ledger.receive(wall, entry) }
  }

  ledger
}

// Only proofs need to know the day, so that they can leave out the sources that are still to come.
pub fn Ledger.start_day(edit self, day: Size) {
  proved require day == @age and day < last_age

  claim @age == day + 1

  @age = proof_only(day + 1)
}

// Puts a batch of one of the wall's supplies on its cells. Nothing else adds any units.
pub fn Ledger.receive(edit self, wall: Wall, entry: Size) {
  proved require identical(wall, @wall) and entry < wall.supplies.size
  proved require wall.supplies[entry].timing.has_begun_by(@age)

  claim adds_no_deposit(old @cells, @cells)
  claim @receipts == (old @receipts).with_item_at(
    entry,
    receipt_for(wall.supplies[entry], (old @receipts)[entry].units + wall.supplies[entry].batch()),
  )

  supply = wall.supplies[entry]
  pile = Pile {
    source: supply.source,
    substance: supply.substance,
    units: supply.units,
    is_at_source: true,
  }

  cells = wall.cells_in(supply.area)
  for done, cell in cells {
    invariant every substance: Int {
      on_wall(@cells, substance) - on_wall(old @cells, substance)
        == if pile.substance == substance { pile.units * done } else { 0 }
    }

    invariant every source: Int {
      on_wall_from(@cells, source) - on_wall_from(old @cells, source)
        == if pile.source == source { pile.units * done } else { 0 }
    }

    invariant @cells.size == old @cells.size
    invariant every at, piles in @cells { are_from_above(piles, wall, wall.row_of(at), @age) }
    invariant every at, piles in @cells { are_in_place(piles, wall, at, @age) }
    invariant adds_no_deposit(old @cells, @cells)

    add(edit @cells[cell], pile)
  }

  @supplied[pile.substance] += pile.units * cells.size
  @receipts = proof_only(
    @receipts.with_item_at(entry, receipt_for(supply, @receipts[entry].units + supply.batch()))
  )
}

// Moves units from one of a cell's piles into the load, for a drop or a cleaning.
pub fn Ledger.pick_up(edit self, cell: Size, pile: Size, units: Size) {
  spec moved = [Pile { ..old @cells[cell][pile], units }]

  claim holds_same(@cells[cell] + moved, old @cells[cell]) and holds_same(@load, old @load + moved)
  claim @cells == (old @cells).with_item_at(cell, @cells[cell])
  claim if (old self).can_reach(cell) { @can_reach(cell) }

  add(edit @load, split_off(edit @cells[cell], pile, units))
}

// Moves units from one of the drop's piles onto a cell.
pub fn Ledger.deposit(edit self, cell: Size, pile: Size, units: Size) {
  proved require @can_reach(cell)

  spec moved = [Pile { ..old @load[pile], units }]

  claim holds_same(@load + moved, old @load) and holds_same(@cells[cell], old @cells[cell] + moved)
  claim @cells == (old @cells).with_item_at(cell, @cells[cell])
  claim @can_reach(cell)

  add(edit @cells[cell], split_off(edit @load, pile, units))
}

// Leaves all of the drop's load on the cell where it dried.
pub fn Ledger.deposit_all(edit self, cell: Size) {
  proved require @can_reach(cell)

  claim @load.is_empty() and @carried_off == old @carried_off
  claim if (old @load).is_empty() { @cells == old @cells }
  claim every at, piles in @cells {
    if at == cell {
      holds_same(piles, (old @cells)[at] + old @load)
    } else {
      piles == (old @cells)[at]
    }
  }

  while @load.pop() is some(pile) {
    invariant @cells.size == old @cells.size
    invariant @can_reach(cell)
    invariant if (old @load).is_empty() { @load.is_empty() and @cells == old @cells }
    invariant if cell < @cells.size {
      holds_same(@cells[cell] + @load, (old @cells)[cell] + old @load)
    }

    add(edit @cells[cell], pile)
  }
}

// Records that the load has left the wall.
pub fn Ledger.carry_off(edit self) {
  claim @load.is_empty() and @cells == old @cells

  while @load.pop() is some(pile) {
    @carried_off[pile.substance] += pile.units
    @washed_away = proof_only(@washed_away + [pile])
  }
}

// Forgets the piles that have no units left. Each would cost time on every later day, and a long
// history can leave thousands on a cell.
pub fn Ledger.sweep(edit self) {
  claim @cells == (old @cells).map(piles => piles.filter(pile => pile.units > 0))

  for edit piles in @cells { piles.retain(pile => pile.units > 0) }
}

// Converts units of one of a cell's piles by a listed rule. Nothing else changes a unit's
// substance, so this is where every caller has to show that the cell is damp enough.
pub fn Ledger.convert(edit self, cell: Size, pile: Size, rule: Size, units: Size, water: Water) {
  proved require rule < @conversions.size and cell < water.cells.size
  proved require water.cells[cell].dampness >= @conversions[rule].change.dampness
    or (@conversions[rule].change.dampness == 1 and water.touched_today[cell])
  proved require if water.cells[cell].has_stayed_dry() { @conversions[rule].change.dampness == 0 }
  require @cells[cell][pile].substance == @conversions[rule].change.from

  spec used = Pile { ..old @cells[cell][pile], units }
  spec product = Pile { ..used, substance: old @conversions[rule].change.into }

  // What's made has the source of what it was made from.
  claim holds_same(@cells[cell] + [used], old @cells[cell] + [product])
  claim @cells == (old @cells).with_item_at(cell, @cells[cell])
  claim @load == old @load and @conversions[rule].units == old @conversions[rule].units + units

  taken = split_off(edit @cells[cell], pile, units)
  add(edit @cells[cell], Pile { ..taken, substance: @conversions[rule].change.into })
  @conversions[rule].units += units
}

pub fn Ledger.layer(self, substance: Size) -> Layer {
  claim result.at_source.sum() + result.deposited.sum() == on_wall(@cells, substance)
  claim result.deposited == @cells.map(piles => deposits_in(piles, substance))
  claim result.at_source
    == @cells.map(piles => units_in(piles, substance) - deposits_in(piles, substance))

  var layer = Layer { at_source: [], deposited: [] }
  for cell, piles in @cells {
    invariant layer.at_source.sum() + layer.deposited.sum() == on_wall(@cells[..cell], substance)

    var at_source = 0, deposited = 0
    for at, pile in piles {
      invariant at_source + deposited == units_in(piles[..at], substance)
      invariant deposited == deposits_in(piles[..at], substance)

      if pile.substance != substance { continue }
      if pile.is_at_source { at_source += pile.units } else { deposited += pile.units }
    }

    layer.at_source.push(at_source)
    layer.deposited.push(deposited)
  }

  layer
}

// What's on the wall is counted from the maps, so the balance is about what the user sees.
pub fn Ledger.budget(self, substance: Size) -> Budget {
  claim if @load.is_empty() { result.is_balanced() }

  layer = @layer(substance)
  Budget {
    supplied: @supplied[substance],
    made: @conversions.sum(each => if each.change.into == substance { each.units } else { 0 }),
    at_source: layer.at_source.sum(),
    deposited: layer.deposited.sum(),
    converted: @conversions.sum(each => if each.change.from == substance { each.units } else { 0 }),
    carried_off: @carried_off[substance],
  }
}

// Returns, by source, the units of a substance that are deposited on some cells. It only has the
// sources that those cells do, so the wall's others cost nothing.
pub fn Ledger.deposits_by_source(self, cells: [Size], substance: Size) -> Map<Size, Int> {
  proved require every cell in cells { cell < @cells.size }

  claim every source: Size {
    (result.get(source) else 0) == @deposited_from(source, cells, substance)
  }

  claim result.values().sum() == cells.sum(cell => deposits_in(@piles_on(cell), substance))
  claim every source, units in result {
    units > 0 and any cell in cells { @wall.has_supply_above(source, @wall.row_of(cell), @age) }
  }

  var amounts = Map<Size, Int>()
  for cell in cells {
    spec before = amounts
    for at, pile in @cells[cell] {
      invariant every source: Size {
        (amounts.get(source) else 0)
          == (before.get(source) else 0) + deposits_from(@cells[cell][..at], source, substance)
      }

      invariant amounts.values().sum()
        == before.values().sum() + deposits_in(@cells[cell][..at], substance)

      if pile.substance == substance and not pile.is_at_source and pile.units > 0 {
        amounts.get_or_insert(pile.source, 0) += pile.units
      }
    }
  }

  amounts
}

fn split_off(edit piles: List<Pile>, at: Size, units: Size) -> Pile {
  claim every substance: Int {
    units_in(piles, substance) + units_in([result], substance) == units_in(old piles, substance)
  }

  claim every source: Int {
    units_from(piles, source) + units_from([result], source) == units_from(old piles, source)
  }

  claim holds_same(piles + [result], old piles)

  piles[at].units -= units
  Pile { ..piles[at], units, is_at_source: false }
}

// Merges a pile into the one with the same label. Piles are kept in order of source, so that one is
// quick to find among many, and a new one goes after the others from its source.
inline fn add(edit piles: List<Pile>, pile: Pile) {
  claim every substance: Int {
    units_in(piles, substance) == units_in(old piles, substance) + units_in([pile], substance)
  }

  claim every source: Int {
    units_from(piles, source) == units_from(old piles, source) + units_from([pile], source)
  }

  claim holds_same(piles, old piles + [pile])

  if pile.units == 0 { return }
  at = place_for(piles, pile)
  if at < piles.size and piles[at].has_label_of(pile) {
    piles[at].units += pile.units
  } else {
    piles.insert(at, pile)
  }
}

// Returns the position of the pile with the same label, or else where a new one should go.
inline fn place_for(piles: [Pile], pile: Pile) -> Size {
  claim result <= piles.size

  // Most lists are short, and then it's faster to start at the front than to search.
  var at = 0
  if piles.size >= 16 {
    at = piles.partition_point(other => other.source < pile.source)
  }

  while at < piles.size and piles[at].source <= pile.source and not piles[at].has_label_of(pile) {
    at += 1
  }

  at
}

fn Pile.has_label_of(self, other: Pile) -> Bool {
  @source == other.source and @substance == other.substance and @is_at_source == other.is_at_source
}

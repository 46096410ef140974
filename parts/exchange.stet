// Applies the table's rates: decides how many units move, and has the ledger move them.
import random { Rng }
import ./chemistry { Contact }
import ./ledger { Ledger, Pile, needs_no_water }
import ./water { Water }

pub spec fn changes_only(cell: Int, before: Ledger, after: Ledger) -> Bool {
  after.cells.size == before.cells.size
    and every at, piles in after.cells { at == cell or piles == before.cells[at] }
}

// Leaves some of the drop's load on a cell. `dried` is the share of its water that it lost there.
pub fn settle(edit ledger: Ledger, cell: Size, contacts: [Contact], dried: F64, edit rng: Rng) {
  proved require ledger.can_reach(cell)

  claim ledger.can_reach(cell)
  claim changes_only(cell, old ledger, ledger)

  for at in 0..ledger.load.size {
    pile = ledger.load[at]
    kept = (1.0 - dried) * (1.0 - contacts[pile.substance].settles)
    units = share(pile.units, 1.0 - kept, edit rng)
    if units > 0 { ledger.deposit(cell, at, units) }
  }
}

// Has the drop pick up what it can from a cell.
pub fn dissolve(edit ledger: Ledger, cell: Size, contacts: [Contact], edit rng: Rng) {
  claim if (old ledger).can_reach(cell) { ledger.can_reach(cell) }
  claim changes_only(cell, old ledger, ledger)

  for substance, contact in contacts {
    if contact.dissolves == 0.0 { continue }
    present = units_of(ledger.cells[cell], substance)
    if present == 0 { continue }

    room = contact.up_to - units_of(ledger.load, substance)
    units = min(share(present, contact.dissolves, edit rng), room)
    if units <= 0 { continue }

    // Each pile gives its share of those units. What rounding leaves over is passed on to the next
    // pile, and starts at random, so that the shares add up and the piles' order favors none.
    var carry = i128(rng.below(present))
    for at in 0..ledger.cells[cell].size {
      pile = ledger.cells[cell][at]
      if pile.substance != substance { continue }
      owed = i128(units) * pile.units + carry
      given = Size(owed / present)
      carry = owed % present
      if given > 0 { ledger.pick_up(cell, at, given) }
    }
  }
}

fn units_of(piles: [Pile], substance: Size) -> Size {
  piles.sum(pile => if pile.substance == substance { pile.units } else { 0 })
}

// Gives a cell a day of the changes that `rules` lists, in order.
pub fn react(edit ledger: Ledger, cell: Size, rules: [Size], water: Water, edit rng: Rng) {
  proved require ledger.converts_by(ledger.wall.chemistry.changes)

  claim ledger.load == old ledger.load
  claim changes_only(cell, old ledger, ledger)
  claim if cell < ledger.cells.size
      and cell < water.cells.size
      and water.cells[cell].has_stayed_dry()
      and needs_no_water(old ledger.cells[cell], ledger.wall) {
    needs_no_water(ledger.cells[cell], ledger.wall)
  }

  for rule in rules {
    change = ledger.conversions[rule].change
    if not water.is_wet_enough(cell, change.dampness) { continue }

    // What's made may be a new pile, which goes in after the one that it was made from.
    var at = 0
    while at < ledger.cells[cell].size {
      pile = ledger.cells[cell][at]
      if pile.substance == change.from {
        units = share(pile.units, change.rate, edit rng)
        if units > 0 { ledger.convert(cell, at, rule, units, water) }
      }

      at += 1
    }
  }
}

// Takes a share of each pile of a substance off a cell, and off the wall.
pub fn clean(edit ledger: Ledger, cell: Size, substance: Size, rate: F64, edit rng: Rng) {
  claim ledger.load.is_empty()
  claim changes_only(cell, old ledger, ledger)
  claim if cell < ledger.cells.size and needs_no_water(old ledger.cells[cell], ledger.wall) {
    needs_no_water(ledger.cells[cell], ledger.wall)
  }

  for at in 0..ledger.cells[cell].size {
    pile = ledger.cells[cell][at]
    if pile.substance != substance { continue }
    units = share(pile.units, rate, edit rng)
    if units > 0 { ledger.pick_up(cell, at, units) }
  }

  ledger.carry_off()
}

// Returns a whole number of units that's right on average. Always rounding down would freeze small
// piles and slow rules.
pub fn share(units: Size, rate: F64, edit rng: Rng) -> Size {
  if units == 0 or rate == 0.0 { return 0 }
  if rate == 1.0 { return units }

  // Past 2^53, a float can round up to more than there is.
  (F64(units) * rate + rng.float()).to_int_clamped(0, units)
}

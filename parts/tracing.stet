// Names the bolt or gutter that a streak came from.
part of weathering

// How much one source has contributed to an area.
pub data Origin { source: Text, amount: Int }

// Names the source of most of a substance that's deposited in an area, or none if there isn't any.
pub fn Weathering.source_of(self, area: Area, substance: Str) -> Text?
    fails WallError | TableError {
  claim succeeds == (@wall.holds(area) and @wall.chemistry.substances.has(substance))
  claim if succeeds {
    @names_largest(
      result,
      @deposits(@wall.cells_in(area), @wall.chemistry.find_substance(substance)),
    )
  }

  claim if succeeds and result is some(name) { @is_supply_above(name, area) }

  @origins(area, substance).first()?.source
}

// Lists the sources of a substance that's deposited in an area, with their units, largest first.
// Rust is traced to the bolt whose iron it was made from.
pub fn Weathering.origins(self, area: Area, substance: Str) -> List<Origin>
    fails WallError | TableError {
  claim succeeds == (@wall.holds(area) and @wall.chemistry.substances.has(substance))
  claim if succeeds {
    @ranks(result, @deposits(@wall.cells_in(area), @wall.chemistry.find_substance(substance)))
  }

  // Each unit in the map is blamed on one source, which is never below the area.
  claim if succeeds {
    result.sum(origin => origin.amount)
      == total_on(@wall.cells_in(area), @layer(substance).deposited)
  }

  claim if succeeds {
    every origin in result { @is_supply_above(origin.source, area) }
  }

  @wall.check_inside(area)
  wanted = @wall.chemistry.find_substance(substance)
  cells = @wall.cells_in(area)
  spec map = @scene.ledger.cells.map(piles => deposits_in(piles, wanted))
  amounts = @scene.ledger.deposits_by_source(cells, wanted)
  prove amounts.values().sum() == total_on(cells, map)
  prove @by_position(amounts) == @deposits(cells, wanted)
  @ranked(amounts)
}

// Lists the gutters whose water has crossed an area, wettest first. A drop counts once for each
// cell that it touched. This traces a streak that was washed clean, or moss that a leak keeps damp.
pub fn Weathering.gutters_over(self, area: Area) -> List<Origin> fails WallError {
  claim succeeds == @wall.holds(area)
  claim if succeeds {
    every origin in result { @is_gutter_above(origin.source, area) }
  }

  @wall.check_inside(area)
  var amounts = Map<Size, Int>()
  for at in @wall.cells_in(area) {
    by_source = @scene.gutter_crossings.get(at) else continue
    for source, drops in by_source {
      invariant every each, amount in amounts {
        amount > 0 and @wall.has_gutter_above(each, area.y + area.height - 1, @age)
      }

      amounts.get_or_insert(source, 0) += drops
    }
  }

  @ranked(amounts)
}

// Puts the largest first. A tie goes to the source that was added first.
fn Weathering.ranked(self, amounts: Map<Size, Int>) -> List<Origin> {
  proved require every source, amount in amounts { source < @wall.source_names.size and amount > 0 }

  claim @ranks(result, @by_position(amounts))
  claim result.sum(origin => origin.amount) == amounts.values().sum()

  var entries = amounts.entry_list()
  entries.sort_by(entry => (-entry.value, entry.key))
  entries.map(entry => Origin { source: @wall.source_names[entry.key], amount: entry.value })
}

// An amount for each of the wall's sources.
spec fn Weathering.by_position(self, amounts: Map<Size, Int>) -> [Int] {
  range_list(0, @wall.source_names.size)
    .map(source => if Size.of(source) is some(key) { amounts.get(key) else 0 } else { 0 })
}

// For each source, its units of a substance that are deposited on some cells.
spec fn Weathering.deposits(self, cells: [Size], substance: Int) -> [Int] {
  range_list(0, @wall.source_names.size)
    .map(source => @scene.ledger.deposited_from(source, cells, substance))
}

spec fn total_on(cells: [Size], map: [Int]) -> Int { cells.sum(at => map.get(at) else 0) }

spec fn Weathering.credits(self, origin: Origin, source: Int, amount: Int) -> Bool {
  @wall.source_names.get(source) == origin.source and origin.amount == amount
}

// Says that the origins are the sources that have any amount, each once and with its own amount.
spec fn Weathering.lists(self, origins: [Origin], amounts: [Int]) -> Bool {
  origins.all_distinct(origin => origin.source)
    and every origin in origins {
      any source, amount in amounts { amount > 0 and @credits(origin, source, amount) }
    }
    and every source, amount in amounts {
      if amount > 0 {
        any origin in origins { @credits(origin, source, amount) }
      }
    }
}

spec fn Weathering.ranks(self, origins: [Origin], amounts: [Int]) -> Bool {
  @lists(origins, amounts) and every at, origin in origins {
    every earlier in 0..at { origins[earlier].amount >= origin.amount }
  }
}

spec fn Weathering.names_largest(self, name: Text?, amounts: [Int]) -> Bool {
  if name is none {
    return every amount in amounts { amount <= 0 }
  }

  any source, most in amounts {
    @wall.source_names.get(source) == name
      and most > 0
      and every amount in amounts { amount <= most }
  }
}

spec fn Weathering.is_supply_above(self, name: Str, area: Area) -> Bool {
  any source, each in @wall.source_names {
    each == name and @wall.has_supply_above(source, area.y + area.height - 1, @age)
  }
}

spec fn Weathering.is_gutter_above(self, name: Str, area: Area) -> Bool {
  any source, each in @wall.source_names {
    each == name and @wall.has_gutter_above(source, area.y + area.height - 1, @age)
  }
}

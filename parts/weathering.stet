// Ages a wall, a day at a time.
part replay

import random { Rng }
import ./chemistry { TableError }
import ./exchange
import ./ledger { Budget, Layer, Ledger, deposits_in, needs_no_water }
import ./terrain { Spot, Terrain }
import ./wall { Area, Wall, WallError }
import ./water { Arrival, Water, Wetting }
import ./weather { Weather }

// How much one source has contributed to an area.
pub data Origin { source: Text, amount: Int }

// A wall at some age. It has its own copy of the Wall, so later edits to that don't affect it.
pub type Weathering {
  pub readonly age: Size,  // In days.
  pub readonly wall: Wall,
  weather: Weather,
  terrain: Terrain,
  water: Water,
  ledger: Ledger,
  // By cell and source, the drops from a gutter that have crossed it.
  spills: Map<(Size, Size), Int>,
  rng: Rng,
}
  // No drop is ever left part of the way down, with units that no map shows.
  claim @ledger.load.is_empty()
  claim @water.shelters_like(@wall)
  claim @ledger.converts_by(@wall.chemistry.changes)
  claim identical(@ledger.wall, @wall)
  claim is_fed_from_above(@water, @wall)
  claim is_clean_where_dry(@water, @ledger)
  claim @terrain.width == @wall.width
  claim every key, _ in @spills { @wall.has_gutter_above(key.1, @wall.row_of(key.0)) }
  claim every method {
    identical(@wall, old @wall) and identical(@weather, old @weather)
  }

// Says that water has only reached the rows that rain or a gutter could have run down to.
spec fn is_fed_from_above(water: Water, wall: Wall) -> Bool {
  every at, cell in water.cells {
    cell.has_stayed_dry() or wall.has_water_above(wall.row_of(at))
  }
}

spec fn is_clean_where_dry(water: Water, ledger: Ledger) -> Bool {
  water.cells.size == ledger.cells.size and every at, cell in water.cells {
    if cell.has_stayed_dry() { needs_no_water(ledger.cells[at], ledger.wall) }
  }
}

// For each source, its units of a substance that are deposited on some cells.
spec fn Weathering.deposits(self, cells: [Size], substance: Int) -> [Int] {
  range_list(0, @wall.source_names.size)
    .map(source => @ledger.deposited_from(source, cells, substance))
}

spec fn total_on(cells: [Size], map: [Int]) -> Int { cells.sum(at => map.get(at) else 0) }

spec fn Weathering.credits(self, origin: Origin, source: Int, amount: Int) -> Bool {
  @wall.source_names.get(source) == origin.source and origin.amount == amount
}

// Says that the origins are the sources that have any amount, each once and with its own amount.
spec fn Weathering.lists(self, origins: [Origin], amounts: [Int]) -> Bool {
  origins.size == amounts.count(amount => amount > 0)
    and every origin in origins {
      any source, amount in amounts { amount > 0 and @credits(origin, source, amount) }
    }
    and every source, amount in amounts {
      if amount > 0 {
        any origin in origins { @credits(origin, source, amount) }
      }
    }
}

spec fn Weathering.ranks(self, origins: [Origin], amounts: [Int]) -> Bool {
  @lists(origins, amounts) and every at, origin in origins {
    every earlier in 0..at { origins[earlier].amount >= origin.amount }
  }
}

spec fn Weathering.names_largest(self, name: Text?, amounts: [Int]) -> Bool {
  if name is none {
    return every amount in amounts { amount <= 0 }
  }

  any source, most in amounts {
    @wall.source_names.get(source) == name
      and most > 0
      and every amount in amounts { amount <= most }
  }
}

spec fn Weathering.is_supply_above(self, name: Str, area: Area) -> Bool {
  any source, each in @wall.source_names {
    each == name and @wall.has_supply_above(source, area.y + area.height - 1)
  }
}

spec fn Weathering.is_gutter_above(self, name: Str, area: Area) -> Bool {
  any source, each in @wall.source_names {
    each == name and @wall.has_gutter_above(source, area.y + area.height - 1)
  }
}

// Starts at age 0, with the wall dry and every unit at its source.
pub fn Weathering.new(take wall: Wall, weather: Weather = Weather {}) -> Weathering {
  claim identical(result.wall, wall) and identical(result.weather, weather) and result.age == 0

  var rng = random.new(weather.seed)
  terrain = Terrain(wall, weather, edit rng)
  water = Water(wall, weather)
  ledger = Ledger(wall)
  Weathering { age: 0, wall, weather, terrain, water, ledger, spills: Map(), rng }
}

// Makes the wall this many days old. Going back costs as much as starting again.
pub fn Weathering.age_to(edit self, days: Size) {
  claim @age == days
  claim if (old self).is_replay() { @is_replay() }

  if days < @age { self = Weathering(@wall, @weather) }
  while @age < days {
    invariant if (old self).is_replay() { @is_replay() }

    @pass_a_day()
  }
}

// Returns each substance's layer under its name, in the table's order.
pub fn Weathering.layers(self) -> Map<Text, Layer> {
  var layers = Map<Text, Layer>()
  for substance, name in @wall.chemistry.substances { layers[name] = @ledger.layer(substance) }
  layers
}

pub fn Weathering.layer(self, substance: Str) -> Layer fails TableError {
  // A cell that stayed dry has no stain, unless the table can make that substance without water.
  claim if succeeds
      and not @wall.chemistry.makes_when_dry(@wall.chemistry.find_substance(substance)) {
    every at, cell in @wetting() {
      if cell.has_stayed_dry() { result.deposited[at] == 0 }
    }
  }

  @ledger.layer(@wall.chemistry.find_substance(substance))
}

// Says where all the units of a substance are.
pub fn Weathering.budget(self, substance: Str) -> Budget fails TableError {
  claim succeeds == @wall.chemistry.substances.any(name => name == substance)
  claim if succeeds { result.is_balanced() }
  claim if succeeds {
    result.supplied == @wall.supplied_of(@wall.chemistry.find_substance(substance))
  }

  claim if succeeds {
    result.at_source == @layer(substance).at_source.sum()
      and result.deposited == @layer(substance).deposited.sum()
  }

  @ledger.budget(@wall.chemistry.find_substance(substance))
}

// Returns a map of what water has done to each cell, row by row from the top.
pub fn Weathering.wetting(self) -> [Wetting] {
  claim result.size == @wall.cells.size
  claim every at, cell in @wall.cells {
    if cell.is_sheltered { result[at].raindrops == 0 }
  }

  claim every cell in result {
    if cell.dampness > 0 { cell.raindrops > 0 or cell.runoff > 0 }
  }

  claim every at, cell in result {
    if cell.runoff > 0 { @wall.has_water_above(@wall.row_of(at)) }
  }

  @water.cells
}

// Names the source of most of a substance that's deposited in an area, or none if there isn't any.
pub fn Weathering.source_of(self, area: Area, substance: Str) -> Text?
    fails WallError | TableError {
  claim succeeds == (@wall.holds(area) and @wall.chemistry.substances.has(substance))
  claim if succeeds {
    @names_largest(
      result,
      @deposits(@wall.cells_in(area), @wall.chemistry.find_substance(substance)),
    )
  }

  claim if succeeds and result is some(name) { @is_supply_above(name, area) }

  @origins(area, substance).first()?.source
}

// Lists the sources of a substance that's deposited in an area, with their units, largest first.
// Rust is traced to the bolt whose iron it was made from.
pub fn Weathering.origins(self, area: Area, substance: Str) -> List<Origin>
    fails WallError | TableError {
  claim succeeds == (@wall.holds(area) and @wall.chemistry.substances.has(substance))
  claim if succeeds {
    @ranks(result, @deposits(@wall.cells_in(area), @wall.chemistry.find_substance(substance)))
  }

  // Each unit in the map is blamed on one source, which is never below the area.
  claim if succeeds {
    result.sum(origin => origin.amount)
      == total_on(@wall.cells_in(area), @layer(substance).deposited)
  }

  claim if succeeds {
    every origin in result { @is_supply_above(origin.source, area) }
  }

  @wall.check_inside(area)
  wanted = @wall.chemistry.find_substance(substance)
  cells = @wall.cells_in(area)
  spec map = @ledger.cells.map(piles => deposits_in(piles, wanted))
  proof sum_same(cells, at => deposits_in(@ledger.piles_on(at), wanted), at => map.get(at) else 0)
  prove total_on(cells, map) == cells.sum(at => deposits_in(@ledger.piles_on(at), wanted))
  @ranked(@ledger.deposits_by_source(cells, wanted, @wall.source_names.size))
}

// Lists the gutters whose water has crossed an area, wettest first. A drop counts once for each
// cell that it touched. This traces a streak that was washed clean, or moss that a leak keeps damp.
pub fn Weathering.gutters_over(self, area: Area) -> List<Origin> fails WallError {
  claim succeeds == @wall.holds(area)
  claim if succeeds {
    every origin in result { @is_gutter_above(origin.source, area) }
  }

  @wall.check_inside(area)
  sources = Set.of(@wall.gutters.map(gutter => gutter.source))
  var amounts = List.filled(@wall.source_names.size, 0)
  for at in @wall.cells_in(area) {
    invariant amounts.size == @wall.source_names.size
    invariant every source, amount in amounts {
      if amount > 0 { @wall.has_gutter_above(source, area.y + area.height - 1) }
    }

    for source in sources {
      invariant amounts.size == @wall.source_names.size
      invariant every each, amount in amounts {
        if amount > 0 { @wall.has_gutter_above(each, area.y + area.height - 1) }
      }

      amounts[source] += @spills.get((at, source)) else 0
    }
  }

  @ranked(amounts)
}

// The sort is stable, so a tie goes to the source that was added first.
fn Weathering.ranked(self, amounts: [Int]) -> List<Origin> {
  proved require amounts.size == @wall.source_names.size

  claim @ranks(result, amounts)
  claim if every amount in amounts { amount >= 0 } {
    result.sum(origin => origin.amount) == amounts.sum()
  }

  var origins = List<Origin>()
  for at, amount in amounts {
    invariant @lists(origins, amounts[..at])
    invariant if every each in amounts { each >= 0 } {
      origins.sum(origin => origin.amount) == amounts[..at].sum()
    }

    if amount > 0 {
      origins.push(Origin { source: @wall.source_names[at], amount })
    }
  }

  origins.sort_by(origin => -origin.amount)
  origins
}

fn Weathering.pass_a_day(edit self) {
  claim @age == old @age + 1

  @water.dry_for_a_day()
  if @rng.chance(@weather.rainy_days) {
    @rain()
    @spill_gutters()
  }

  for at in 0..@wall.cells.size {
    rules = @wall.chemistry.surfaces[@wall.cells[at].material].changes
    exchange.react(edit @ledger, at, rules, @water, edit @rng)
  }

  @age += 1
}

// Drops are aimed at the whole wall, and shelter stops those that it's in the way of. Going a
// column at a time keeps the cells that they cross in the processor's cache.
fn Weathering.rain(edit self) {
  for x in 0..@wall.width {
    drops = exchange.share(@wall.height, @weather.rainfall, edit @rng)
    for _ in 0..drops {
      at = @rng.below(@wall.height) * @wall.width + x
      if not @wall.cells[at].is_sheltered { @run_drop(at, none) }
    }
  }
}

fn Weathering.spill_gutters(edit self) {
  for gutter in copy @wall.gutters {
    for _ in 0..gutter.drops {
      x = gutter.area.x + @rng.below(gutter.area.width)
      y = gutter.area.y + @rng.below(gutter.area.height)
      @run_drop(y * @wall.width + x, gutter.source)
    }
  }
}

// Follows one drop until it dries or leaves the wall. If no gutter spilled it, it's a raindrop.
fn Weathering.run_drop(edit self, start: Size, gutter: Size?) {
  proved require if gutter is none {
    start < @wall.cells.size and not @wall.cells[start].is_sheltered
  }

  proved require if gutter is some(source) { @wall.has_gutter_above(source, @wall.row_of(start)) }

  var spot = Spot { x: start % @wall.width, y: start / @wall.width }
  var arrival: Arrival = if gutter is none { :rain } else { :runoff }
  var at = start, water = @weather.pick_drop_size(edit @rng)
  while water > 0 {
    decreases water
    invariant @wall.row_of(start) <= @wall.row_of(at) == spot.y
    invariant @ledger.can_reach(at)
    invariant water > 0 or @ledger.load.is_empty()
    invariant is_clean_where_dry(@water, @ledger)
    invariant is_fed_from_above(@water, @wall)
    invariant every key, _ in @spills { @wall.has_gutter_above(key.1, @wall.row_of(key.0)) }

    // Besides what soaks in, one unit is lost to the air.
    lost = @water.wet(at, arrival, water - 1) + 1
    if gutter is some(source) { @spills.increment((at, source)) }
    if lost == water { break }

    contacts = @wall.chemistry.surfaces[@wall.cells[at].material].contacts
    exchange.settle(edit @ledger, at, contacts, F64(lost) / F64(water), edit @rng)
    exchange.dissolve(edit @ledger, at, contacts, edit @rng)
    water -= lost

    spot = @terrain.next(spot, edit @rng) else {
      @ledger.carry_off()
      return
    }

    at = @terrain.index_of(spot)
    arrival = :runoff
  }

  @ledger.deposit_all(at)
}

// Ages a wall, a day at a time.
part replay, tracing

import random { Rng }
import ./chemistry { TableError }
import ./exchange
import ./ledger { Budget, Layer, Ledger, converted, deposits_in, made, needs_no_water }
import ./terrain { Spot, Terrain }
import ./wall { Area, Wall, WallError, supplied_of }
import ./water { Arrival, Water, Wetting }
import ./weather { Weather }

// A wall at some age. It has its own copy of the Wall, so later edits to that don't affect it.
pub type Weathering {
  pub readonly age: Size,  // In days.
  pub readonly wall: Wall,
  weather: Weather,
  terrain: Terrain,
  water: Water,
  ledger: Ledger,
  // By cell and source, the drops from a gutter that have crossed it.
  spills: Map<Size, Map<Size, Int>>,
  // These are apart so that substances, rules and sources can't affect where the water goes.
  flow_rng: Rng,      // For the wall's grain, and the drops' places, sizes and paths.
  rounding_rng: Rng,  // For rounding a share of a substance to whole units.
}
  // No drop is ever left part of the way down, with units that no map shows.
  claim @ledger.load.is_empty()
  claim @water.shelters_like(@wall)
  claim @ledger.converts_by(@wall.chemistry.changes)
  claim identical(@ledger.wall, @wall)
  claim is_fed_from_above(@water, @wall)
  claim is_clean_where_dry(@water, @ledger)
  claim @terrain.width == @wall.width
  claim is_spilled_from_above(@spills, @wall)
  claim every method {
    identical(@wall, old @wall) and identical(@weather, old @weather)
  }

// Says that water has only reached the rows that rain or a gutter could have run down to.
spec fn is_fed_from_above(water: Water, wall: Wall) -> Bool {
  every at, cell in water.cells {
    cell.has_stayed_dry() or wall.has_water_above(wall.row_of(at))
  }
}

spec fn is_spilled_from_above(spills: Map<Size, Map<Size, Int>>, wall: Wall) -> Bool {
  every at, by_source in spills {
    every source, _ in by_source { wall.has_gutter_above(source, wall.row_of(at)) }
  }
}

spec fn is_clean_where_dry(water: Water, ledger: Ledger) -> Bool {
  water.cells.size == ledger.cells.size and every at, cell in water.cells {
    if cell.has_stayed_dry() { needs_no_water(ledger.cells[at], ledger.wall) }
  }
}

// Starts at age 0, with the wall dry and every unit at its source.
pub fn Weathering.new(take wall: Wall, weather: Weather = Weather {}) -> Weathering {
  claim identical(result.wall, wall) and identical(result.weather, weather) and result.age == 0

  var flow_rng = weather.flow_rng()
  terrain = Terrain(wall, weather, edit flow_rng)
  water = Water(wall, weather)
  ledger = Ledger(wall)
  rounding_rng = weather.rounding_rng()
  Weathering {
    age: 0,
    wall,
    weather,
    terrain,
    water,
    ledger,
    spills: Map(),
    flow_rng,
    rounding_rng,
  }
}

// Makes the wall this many days old. Going back costs as much as starting again.
pub fn Weathering.age_to(edit self, days: Size) {
  claim @age == days
  claim if (old self).is_replay() { @is_replay() }

  if days < @age { self = Weathering(@wall, @weather) }
  while @age < days {
    invariant if (old self).is_replay() { @is_replay() }

    @pass_a_day()
  }
}

// Returns each substance's layer under its name, in the table's order.
pub fn Weathering.layers(self) -> Map<Text, Layer> {
  var layers = Map<Text, Layer>()
  for substance, name in @wall.chemistry.substances { layers[name] = @ledger.layer(substance) }
  layers
}

pub fn Weathering.layer(self, substance: Str) -> Layer fails TableError {
  // A cell that stayed dry has no stain, unless the table can make that substance without water.
  claim if succeeds
      and not @wall.chemistry.makes_when_dry(@wall.chemistry.find_substance(substance)) {
    every at, cell in @wetting() {
      if cell.has_stayed_dry() { result.deposited[at] == 0 }
    }
  }

  // Units are only shown as at their source where the user put that substance.
  claim if succeeds {
    every at, units in result.at_source {
      if units > 0 {
        @wall.is_supplied(at, @wall.chemistry.find_substance(substance))
      }
    }
  }

  @ledger.layer(@wall.chemistry.find_substance(substance))
}

// Says where all the units of a substance are.
pub fn Weathering.budget(self, substance: Str) -> Budget fails TableError {
  claim succeeds == @wall.chemistry.substances.any(name => name == substance)
  claim if succeeds { result.is_balanced() }
  claim if succeeds {
    result.supplied == supplied_of(@wall.supplies, @wall.chemistry.find_substance(substance))
  }

  claim if succeeds {
    result.at_source == @layer(substance).at_source.sum()
      and result.deposited == @layer(substance).deposited.sum()
  }

  // Only what a rule has changed counts as made or converted, so no loss can hide there.
  claim if succeeds {
    result.made == made(@ledger.conversions, @wall.chemistry.find_substance(substance))
      and result.converted
        == converted(@ledger.conversions, @wall.chemistry.find_substance(substance))
  }

  @ledger.budget(@wall.chemistry.find_substance(substance))
}

// Returns a map of what water has done to each cell, row by row from the top.
pub fn Weathering.wetting(self) -> [Wetting] {
  claim result.size == @wall.cells.size
  claim every at, cell in @wall.cells {
    if cell.is_sheltered { result[at].raindrops == 0 }
  }

  claim every cell in result {
    if cell.dampness > 0 { cell.raindrops > 0 or cell.runoff > 0 }
  }

  claim every at, cell in result {
    if cell.runoff > 0 { @wall.has_water_above(@wall.row_of(at)) }
  }

  @water.cells
}

fn Weathering.pass_a_day(edit self) {
  claim @age == old @age + 1

  // The cells that count as touched today are just those that have had a drop since yesterday.
  claim every at, cell in old @water.cells {
    @water.touched_today[at] == (@water.cells[at].drops() > cell.drops())
  }

  @water.dry_for_a_day()
  if @weather.is_rainy(@age) {
    @rain()
    @spill_gutters()
  }

  for at in 0..@wall.cells.size {
    // The changes see today's touches, and not yesterday's.
    invariant @water.at_dawn == old @water.cells

    rules = @wall.chemistry.surfaces[@wall.cells[at].material].changes
    exchange.react(edit @ledger, at, rules, @water, edit @rounding_rng)
  }

  @age += 1
}

// Drops are aimed at the whole wall, and shelter stops those that it's in the way of. Going a
// column at a time keeps the cells that they cross in the processor's cache.
fn Weathering.rain(edit self) {
  for x in 0..@wall.width {
    drops = exchange.share(@wall.height, @weather.rainfall, edit @flow_rng)
    for _ in 0..drops {
      at = @flow_rng.below(@wall.height) * @wall.width + x
      if not @wall.cells[at].is_sheltered { @run_drop(at, none) }
    }
  }
}

fn Weathering.spill_gutters(edit self) {
  for gutter in copy @wall.gutters {
    for _ in 0..gutter.drops {
      x = gutter.area.x + @flow_rng.below(gutter.area.width)
      y = gutter.area.y + @flow_rng.below(gutter.area.height)
      @run_drop(y * @wall.width + x, gutter.source)
    }
  }
}

// Follows one drop until it dries or leaves the wall. If no gutter spilled it, it's a raindrop.
fn Weathering.run_drop(edit self, start: Size, gutter: Size?) {
  proved require if gutter is none {
    start < @wall.cells.size and not @wall.cells[start].is_sheltered
  }

  proved require if gutter is some(source) { @wall.has_gutter_above(source, @wall.row_of(start)) }

  var spot = Spot { x: start % @wall.width, y: start / @wall.width }
  var arrival: Arrival = if gutter is none { :rain } else { :runoff }
  var at = start, water = @weather.pick_drop_size(edit @flow_rng)
  while water > 0 {
    decreases water
    invariant @wall.row_of(start) <= @wall.row_of(at) == spot.y
    invariant @ledger.can_reach(at)
    invariant water > 0 or @ledger.load.is_empty()
    invariant is_clean_where_dry(@water, @ledger)
    invariant is_fed_from_above(@water, @wall)
    invariant is_spilled_from_above(@spills, @wall)

    // Besides what soaks in, one unit is lost to the air.
    lost = @water.wet(at, arrival, water - 1) + 1
    if gutter is some(source) { @spills.get_or_insert(at, Map()).increment(source) }
    if lost == water { break }

    contacts = @wall.chemistry.surfaces[@wall.cells[at].material].contacts
    exchange.settle(edit @ledger, at, contacts, F64(lost) / F64(water), edit @rounding_rng)
    exchange.dissolve(edit @ledger, at, contacts, edit @rounding_rng)
    water -= lost

    spot = @terrain.next(spot, edit @flow_rng) else {
      @ledger.carry_off()
      return
    }

    at = @terrain.index_of(spot)
    arrival = :runoff
  }

  @ledger.deposit_all(at)
}

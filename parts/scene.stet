// The water and the substances on a wall, at any moment of a day.
import random { Rng }
import ./agenda { Agenda }
import ./chance
import ./exchange
import ./ledger { Ledger, needs_no_water }
import ./relief { Spot }
import ./terrain { Terrain }
import ./wall { Cleaning, Hour, Wall, last_age }
import ./water { Arrival, Water }
import ./weather { Weather }

// Empty piles are swept up this often, which is seldom enough to add no time to speak of.
const days_between_sweeps = 64

// Its claims hold between any two drops. Those that only hold once a day is over are Weathering's.
pub type Scene {
  pub readonly weather: Weather,
  terrain: Terrain,
  pub readonly water: Water,
  pub readonly ledger: Ledger,
  // By cell and source, the drops from a gutter that have crossed it.
  pub readonly gutter_crossings: Map<Size, Map<Size, Int>>,
  // These are apart so that substances, rules and sources can't affect where the water goes.
  flow_rng: Rng,      // For the wall's grain, and the drops' places, sizes and paths.
  rounding_rng: Rng,  // For rounding a share of a substance to whole units.
}
  // No drop is ever left part of the way down, with units that no map shows.
  claim @ledger.load.is_empty()
  claim @water.shelters_like(@ledger.wall)
  claim @ledger.converts_by(@ledger.wall.chemistry.changes)
  claim is_fed_from_above(@water, @ledger.wall, @ledger.age)
  claim is_clean_where_dry(@water, @ledger)
  claim @terrain.relief.width == @ledger.wall.width
  claim is_spilled_from_above(@gutter_crossings, @ledger.wall, @ledger.age)
  claim every method {
    identical(@ledger.wall, old @ledger.wall) and identical(@weather, old @weather)
  }
  claim every method except [start_day] { @ledger.age == old @ledger.age }
  claim every method except [receive] { @ledger.receipts == old @ledger.receipts }
  claim every method except [dry] { @water.at_dawn == old @water.at_dawn }

pub spec fn Scene.is_of(self, wall: Wall) -> Bool { identical(@ledger.wall, wall) }

// Says that water has only reached the rows that rain or a gutter could have run down to.
spec fn is_fed_from_above(water: Water, wall: Wall, age: Int) -> Bool {
  every at, cell in water.cells {
    cell.has_stayed_dry() or wall.has_water_above(wall.row_of(at), age)
  }
}

spec fn is_spilled_from_above(
  gutter_crossings: Map<Size, Map<Size, Int>>,
  wall: Wall,
  age: Int,
) -> Bool {
  every at, by_source in gutter_crossings {
    every source, drops in by_source {
      drops > 0 and wall.has_gutter_above(source, wall.row_of(at), age)
    }
  }
}

spec fn is_clean_where_dry(water: Water, ledger: Ledger) -> Bool {
  water.cells.size == ledger.cells.size and every at, cell in water.cells {
    if cell.has_stayed_dry() { needs_no_water(ledger.cells[at], ledger.wall) }
  }
}

pub fn Scene.new(wall: Wall, weather: Weather) -> Scene {
  claim result.is_of(wall) and identical(result.weather, weather) and result.ledger.age == 0

  var flow_rng = chance.flow_rng(weather)
  terrain = Terrain(wall, weather, edit flow_rng)
  water = Water(wall, weather)
  ledger = Ledger(wall)
  rounding_rng = chance.rounding_rng(weather)
  Scene { weather, terrain, water, ledger, gutter_crossings: Map(), flow_rng, rounding_rng }
}

pub fn Scene.start_day(edit self, day: Size) {
  proved require day == @ledger.age and day < last_age

  claim @ledger.age == day + 1

  @ledger.start_day(day)
}

// Puts in the supplies that arrive at this hour of the agenda's day.
pub fn Scene.receive(edit self, wall: Wall, supplies: Agenda, hour: Hour) {
  proved require @is_of(wall) and supplies.periods == wall.supplies.map(each => each.timing.days())
  proved require supplies.day + 1 == @ledger.age

  claim identical(self, Scene { ..old self, ledger: @ledger })
  claim every at, supply in wall.supplies {
    @ledger.receipts[at].units - (old @ledger.receipts)[at].units
      == if supply.timing.hour() == hour and supplies.periods[at].has(supplies.day) {
        supply.batch()
      } else {
        0
      }
  }

  for done, entry in supplies.due {
    invariant @is_of(wall)
      and @ledger.age == old @ledger.age
      and is_clean_where_dry(@water, @ledger)
    invariant every at, supply in wall.supplies {
      @ledger.receipts[at].units - (old @ledger.receipts)[at].units
        == if supply.timing.hour() == hour and supplies.due[..done].count_of(at) > 0 {
          supply.batch()
        } else {
          0
        }
    }

    if wall.supplies[entry].timing.hour() == hour { @ledger.receive(wall, entry) }
  }
}

pub fn Scene.clean(edit self, wall: Wall, cleaning: Cleaning) {
  proved require @is_of(wall) and wall.holds(cleaning.area)

  claim identical(self, Scene { ..old self, ledger: @ledger, rounding_rng: @rounding_rng })

  for at in wall.cells_in(cleaning.area) {
    exchange.clean(edit @ledger, at, cleaning.substance, cleaning.share, edit @rounding_rng)
  }
}

pub fn Scene.dry(edit self) {
  claim @water.at_dawn == old @water.cells

  @water.dry_for_a_day()
}

// Gives each cell a day of the table's changes.
pub fn Scene.react(edit self, wall: Wall) {
  proved require @is_of(wall)

  claim identical(@water, old @water)

  // Most cells are too dry for any change, and it's quicker to see that before finding their rules.
  least = wall.chemistry.changes.min_by(change => change.dampness)?.dampness else return
  for at in 0..wall.cells.size {
    if not @water.is_wet_enough(at, least) { continue }
    rules = wall.chemistry.surfaces[wall.cells[at].material].changes
    exchange.react(edit @ledger, at, rules, @water, edit @rounding_rng)
  }
}

pub fn Scene.sweep_if_due(edit self, day: Size) {
  if (day + 1) % days_between_sweeps == 0 { @ledger.sweep() }
}

// Drops are aimed at the whole wall, and shelter stops those that it's in the way of.
pub fn Scene.rain(edit self, wall: Wall) {
  proved require @is_of(wall)

  for x in chance.shuffled_columns(wall.width, edit @flow_rng) {
    drops = exchange.share(wall.height, @weather.rainfall, edit @flow_rng)
    for _ in 0..drops {
      at = @flow_rng.below(wall.height) * wall.width + x
      if not wall.cells[at].is_sheltered { @run_drop(wall, at, none) }
    }
  }
}

// Runs the drops of one of the wall's gutters.
pub fn Scene.spill(edit self, wall: Wall, entry: Size) {
  proved require @is_of(wall) and entry < wall.gutters.size
  proved require wall.gutters[entry].days.has(@ledger.age - 1)

  gutter = wall.gutters[entry]
  for _ in 0..gutter.drops {
    x = gutter.area.x + @flow_rng.below(gutter.area.width)
    y = gutter.area.y + @flow_rng.below(gutter.area.height)
    @run_drop(wall, y * wall.width + x, gutter.source)
  }
}

// Follows one drop until it dries or leaves the wall. If no gutter spilled it, it's a raindrop.
fn Scene.run_drop(edit self, wall: Wall, start: Size, gutter: Size?) {
  proved require @is_of(wall)
  proved require if gutter is none {
    start < wall.cells.size and not wall.cells[start].is_sheltered
  }

  proved require if gutter is some(source) {
    wall.has_gutter_above(source, wall.row_of(start), @ledger.age)
  }

  var spot = Spot { x: start % wall.width, y: start / wall.width }
  var arrival: Arrival = if gutter is none { :rain } else { :runoff }
  var at = start, water = chance.pick_drop_size(@weather, edit @flow_rng)
  while water > 0 {
    decreases water
    invariant wall.row_of(start) <= wall.row_of(at) == spot.y
    invariant @ledger.can_reach(at)
    invariant water > 0 or @ledger.load.is_empty()
    invariant is_clean_where_dry(@water, @ledger)
    invariant is_fed_from_above(@water, wall, @ledger.age)
    invariant is_spilled_from_above(@gutter_crossings, wall, @ledger.age)

    // Besides what soaks in, one unit is lost to the air.
    lost = @water.wet(at, arrival, water - 1) + 1
    if gutter is some(source) { @gutter_crossings.get_or_insert(at, Map()).increment(source) }
    if lost == water { break }

    contacts = wall.chemistry.surfaces[wall.cells[at].material].contacts
    exchange.settle(edit @ledger, at, contacts, F64(lost) / F64(water), edit @rounding_rng)
    exchange.dissolve(edit @ledger, at, contacts, edit @rounding_rng)
    water -= lost

    spot = @terrain.next(spot, edit @flow_rng) else {
      @ledger.carry_off()
      return
    }

    at = @terrain.relief.index_of(spot)
    arrival = :runoff
  }

  @ledger.deposit_all(at)
}

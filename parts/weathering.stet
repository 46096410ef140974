// Ages a wall, a day at a time.
part replay, tracing

import ./agenda { Agenda, day_before }
import ./chance { is_rainy }
import ./chemistry { Fraction, TableError }
import ./ledger { Budget, Layer, converted, deposits_in, made }
import ./scene { Scene }
import ./wall { Area, Cleaning, Wall, WallError, last_age, supplied_of }
import ./water { Wetting }
import ./weather { Weather }

// A stroke is a cleaning by hand, which is one call of `clean`. Each is kept under the age when it
// was made, so that going back doesn't change the wall's past.
type StrokesByAge = Map<Size, List<Cleaning>>

// A wall at some age. It has its own copy of the Wall, so later edits to that don't affect it.
pub type Weathering {
  pub readonly age: Size,  // In days.
  pub readonly wall: Wall,
  scene: Scene,
  // Each agenda says which of the wall's entries of that kind act on a day.
  supply_agenda: Agenda,
  gutter_agenda: Agenda,
  cleaning_agenda: Agenda,
  strokes_by_age: StrokesByAge = Map(),
}
  claim @scene.is_of(@wall)
  claim @scene.ledger.age == @age and @scene.ledger.is_supplied_to(@age)
  claim @supply_agenda.periods == @wall.supplies.map(supply => supply.timing.days())
  claim @gutter_agenda.periods == @wall.gutters.map(gutter => gutter.days)
  claim @cleaning_agenda.periods == @wall.cleanings.map(dated => day_before(dated.at))
  claim are_inside(@strokes_by_age, @wall)
  claim every method {
    identical(@wall, old @wall) and identical(@scene.weather, old @scene.weather)
  }

spec fn are_inside(strokes: StrokesByAge, wall: Wall) -> Bool {
  every _, cleanings in strokes {
    every cleaning in cleanings { wall.holds(cleaning.area) }
  }
}

// Starts at age 0, with the wall dry and every unit at its source.
pub fn Weathering.new(take wall: Wall, weather: Weather = Weather {}) -> Weathering {
  claim identical(result.wall, wall)
    and identical(result.scene.weather, weather)
    and result.age == 0

  scene = Scene(wall, weather)
  supply_agenda = Agenda(wall.supplies.map(supply => supply.timing.days()))
  gutter_agenda = Agenda(wall.gutters.map(gutter => gutter.days))
  cleaning_agenda = Agenda(wall.cleanings.map(dated => day_before(dated.at)))
  Weathering { age: 0, wall, scene, supply_agenda, gutter_agenda, cleaning_agenda }
}

// Makes the wall this many days old. Going back costs as much as starting again. It undoes no call
// of `clean`, so each happens again when the wall reaches the age that it was made at.
pub fn Weathering.age_to(edit self, days: Size) {
  claim @age == days and identical(@strokes_by_age, old @strokes_by_age)
  claim if (old self).is_replay() { @is_replay() }

  // Setting these aside keeps them through a new start, and shows that no day depends on them.
  strokes = replace(edit @strokes_by_age, Map())
  prove if (old self).is_replay() { @is_replay_with(strokes) }
  if days < @age {
    self = Weathering(@wall, @scene.weather)
    prove first_day(@wall, @scene.weather) is some(first) and identical(first, self)
    @repeat_strokes(strokes)
    prove @is_replay_with(strokes)
  }

  while @age < days {
    invariant identical(@strokes_by_age, Map())
    invariant if (old self).is_replay() { @is_replay_with(strokes) }

    @pass_a_day()
    @repeat_strokes(strokes)
  }

  @strokes_by_age = strokes
}

// Removes a share of a substance from each cell of an area, now. It works on all that the maps
// show, so unlike a dated cleaning, it comes after this age's sources.
pub fn Weathering.clean(edit self, area: Area, substance: Str, share: Fraction)
    fails WallError | TableError {
  claim succeeds == (@wall.holds(area) and @wall.chemistry.substances.has(substance))
  claim if fails { identical(self, old self) }
  claim @age == old @age and @wetting() == (old self).wetting()
  claim if (old self).is_replay() { @is_replay() }

  // It's recorded after the others of this age, and no other age's strokes change.
  claim if succeeds {
    every age: Size {
      strokes_at(@strokes_by_age, age)
        == strokes_at(old @strokes_by_age, age)
          + if age == @age {
            [Cleaning { substance: @wall.chemistry.find_substance(substance), area, share }]
          } else {
            []
          }
    }
  }

  cleaning = @wall.checked_cleaning(area, substance, share)
  @scene.clean(@wall, cleaning)
  @strokes_by_age.get_or_insert(@age, []).push(cleaning)
  proof later_ones_are_ignored(
    @wall,
    @scene.weather,
    old @strokes_by_age,
    @strokes_by_age,
    @age - 1,
  )
}

// Returns each substance's layer under its name, in the table's order.
pub fn Weathering.layers(self) -> Map<Text, Layer> {
  var layers = Map<Text, Layer>()
  for substance, name in @wall.chemistry.substances {
    layers[name] = @scene.ledger.layer(substance)
  }

  layers
}

pub fn Weathering.layer(self, substance: Str) -> Layer fails TableError {
  claim succeeds == @wall.chemistry.substances.has(substance)

  // A cell that stayed dry has no stain, unless the table can make that substance without water.
  claim if succeeds
      and not @wall.chemistry.makes_when_dry(@wall.chemistry.find_substance(substance)) {
    every at, cell in @wetting() {
      if cell.has_stayed_dry() { result.deposited[at] == 0 }
    }
  }

  // Units are only shown as at their source where the user put that substance.
  claim if succeeds {
    every at, units in result.at_source {
      if units > 0 {
        @wall.is_supplied(at, @wall.chemistry.find_substance(substance), @age)
      }
    }
  }

  @scene.ledger.layer(@wall.chemistry.find_substance(substance))
}

// Says where all the units of a substance are.
pub fn Weathering.budget(self, substance: Str) -> Budget fails TableError {
  claim succeeds == @wall.chemistry.substances.any(name => name == substance)
  claim if succeeds { result.is_balanced() }
  claim if succeeds {
    result.supplied == supplied_of(@wall.supplies, @wall.chemistry.find_substance(substance), @age)
  }

  claim if succeeds {
    result.at_source == @layer(substance).at_source.sum()
      and result.deposited == @layer(substance).deposited.sum()
  }

  // Only what a rule has changed counts as made or converted, so no loss can hide there.
  claim if succeeds {
    result.made == made(@scene.ledger.conversions, @wall.chemistry.find_substance(substance))
      and result.converted
        == converted(@scene.ledger.conversions, @wall.chemistry.find_substance(substance))
  }

  @scene.ledger.budget(@wall.chemistry.find_substance(substance))
}

// Returns a map of what water has done to each cell, row by row from the top.
pub fn Weathering.wetting(self) -> [Wetting] {
  claim result.size == @wall.cells.size
  claim every at, cell in @wall.cells {
    if cell.is_sheltered { result[at].raindrops == 0 }
  }

  claim every cell in result {
    if cell.dampness > 0 { cell.raindrops > 0 or cell.runoff > 0 }
  }

  claim every at, cell in result {
    if cell.runoff > 0 { @wall.has_water_above(@wall.row_of(at), @age) }
  }

  @scene.water.cells
}

// Takes the wall through all of a day's steps, in order, except for the new age's strokes.
fn Weathering.pass_a_day(edit self) {
  require @age < last_age

  claim @age == old @age + 1

  // The cells that count as touched today are just those that have had a drop since yesterday.
  claim every at, cell in old @scene.water.cells {
    @scene.water.touched_today[at] == (@scene.water.cells[at].drops() > cell.drops())
  }

  day = @age
  @scene.start_day(day)
  @supply_agenda.turn_to(day)
  @scene.receive(@wall, @supply_agenda, :dawn)
  @scene.dry()

  // The gutters' agenda skips the dry days, so that gutters cost nothing on them.
  if is_rainy(@scene.weather, day) {
    @scene.rain(@wall)
    @gutter_agenda.turn_to(day)
    for entry in @gutter_agenda.due { @scene.spill(@wall, entry) }
  }

  // The changes see today's touches, and not yesterday's.
  prove @scene.water.at_dawn == old @scene.water.cells
  @scene.react(@wall)
  @scene.sweep_if_due(day)

  @cleaning_agenda.turn_to(day)
  for entry in @cleaning_agenda.due { @scene.clean(@wall, @wall.cleanings[entry].cleaning) }
  @scene.receive(@wall, @supply_agenda, :dusk)
  @age += 1
}

// Repeats the strokes that were made when the wall was this old before.
fn Weathering.repeat_strokes(edit self, strokes: StrokesByAge) {
  proved require are_inside(strokes, @wall)

  claim identical(self, Weathering { ..old self, scene: @scene })
  claim (old self).after(strokes_at(strokes, @age)) is some(cleaned) and identical(cleaned, self)

  cleanings = strokes.get(@age) else return
  for done, cleaning in cleanings {
    invariant (old self).after(cleanings[..done]) is some(cleaned) and identical(cleaned, self)

    @scene.clean(@wall, cleaning)
  }
}

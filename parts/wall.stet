// A wall as the user describes it, with all that will ever be done to it.
import ./agenda { Period, day_before }
import ./chemistry { Chemistry, Fraction, TableError }

// A list can't hold more cells than the square of this.
pub type Length = Int where 1 <= it <= 1 << 24

// A rectangle of cells. `x` counts from the left and `y` from the top, so water runs to higher `y`.
pub data Area { x: Int, y: Int, width: Int = 1, height: Int = 1 }

pub type WallError = outside_wall(Area) | too_many_units | empty_gutter

WallError is Shown {
  fn text(self) -> Text {
    match self {
      :outside_wall(area) => {
        "the {area.width} by {area.height} area at ({area.x}, {area.y}) isn't inside the wall"
      }
      :too_many_units => "the wall's sources would hold more than 2^56 units in all"
      :empty_gutter => "a gutter needs at least one cell to spill from"
    }
  }
}

// This isn't a case of WallError, since one more would break each program that matches on those.
pub type DateError = empty_period(Size, Size)

DateError is Shown {
  fn text(self) -> Text {
    :empty_period(from, until) = self
    "the end, at age {until}, isn't after the start, at age {from}"
  }
}

pub data Cell { relief: i16 = 0, material: Size, is_sheltered: Bool = false }

// The units that a source puts on each cell of an area, each time that it arrives.
pub data Supply { source: Size, substance: Size, area: Area, units: Size, timing: Timing }

// A source is put in once, at an age. Fallout lands on each day of a period.
pub type Timing = once(Size) | daily(Period)

pub type Hour = dawn | dusk

pub fn Timing.hour(self) -> Hour {
  match self {
    :once(_) => :dusk
    :daily(_) => :dawn
  }
}

pub spec fn Timing.has_begun_by(self, age: Int) -> Bool {
  match self {
    :once(at) => at <= age
    :daily(period) => period.from < age
  }
}

pub fn Timing.days(self) -> Period {
  match self {
    :once(age) => day_before(age)
    :daily(period) => period
  }
}

// The units that arrive at one time, on all the cells together.
pub spec fn Supply.batch(self) -> Int { @units * (@area.width * @area.height) }

pub spec fn Supply.arrived_by(self, age: Int) -> Int {
  match @timing {
    :once(at) => if at <= age { @batch() } else { 0 }
    :daily(period) => @batch() * max(0, min(age, period.until) - period.from)
  }
}

// The units of a substance that have arrived by an age, from all sources.
pub spec fn supplied_of(supplies: [Supply], substance: Int, age: Int) -> Int {
  supplies.sum(supply => if supply.substance == substance { supply.arrived_by(age) } else { 0 })
}

pub data Gutter { source: Size, area: Area, drops: Size, days: Period }

pub data Cleaning { substance: Size, area: Area, share: Fraction }

pub data DatedCleaning { cleaning: Cleaning, at: Size }

// No wall can be older than this.
pub const last_age: Size = 1 << 56

// The most units that a wall's sources may bring in all. WallError's message gives this number.
const most_units: Size = 1 << 56

pub type Wall {
  pub readonly width: Length,
  pub readonly height: Length,
  internal readonly chemistry: Chemistry,
  internal readonly cells: List<Cell>,  // Row by row, from the top.
  internal readonly source_names: List<Text> = [],
  internal readonly supplies: List<Supply> = [],
  internal readonly gutters: List<Gutter> = [],
  internal readonly cleanings: List<DatedCleaning> = [],
  source_by_name: Map<Text, Size> = Map(),
  total_units: Size = 0,
}
  claim @cells.size == @width * @height
  claim every cell in @cells { cell.material < @chemistry.surfaces.size }
  claim every supply in @supplies {
    @holds(supply.area)
      and supply.source < @source_names.size
      and supply.substance < @chemistry.substances.size
  }
  claim every gutter in @gutters {
    @holds(gutter.area)
      and gutter.source < @source_names.size
      and gutter.area.width > 0
      and gutter.area.height > 0
  }
  claim every dated in @cleanings {
    @holds(dated.cleaning.area) and dated.cleaning.substance < @chemistry.substances.size
  }
  claim every at, name in @source_names {
    every earlier in 0..at { @source_names[earlier] != name }
  }
  claim every source, name in @source_names { @source_by_name.get(name) == source }
  claim every name, source in @source_by_name { @source_names.get(source) == name }
  claim every method {
    @width == old @width and @height == old @height and identical(@chemistry, old @chemistry)
  }
  // No later call takes away a shelter, a source, a gutter or a cleaning, or renames one.
  claim every method {
    every at, cell in old @cells {
      if cell.is_sheltered { @cells[at].is_sheltered }
    }
  }
  claim every method {
    (old @supplies).is_prefix_of(@supplies)
      and (old @gutters).is_prefix_of(@gutters)
      and (old @cleanings).is_prefix_of(@cleanings)
      and (old @source_names).is_prefix_of(@source_names)
  }

internal spec fn Wall.holds(self, area: Area) -> Bool {
  0 <= area.x <= area.x + area.width <= @width and 0 <= area.y <= area.y + area.height <= @height
}

internal spec fn Wall.row_of(self, at: Int) -> Int { at / @width }

// Says whether a position in a map is one of an area's cells.
internal spec fn Wall.covers(self, area: Area, at: Int) -> Bool {
  area.x <= at % @width < area.x + area.width and area.y <= at / @width < area.y + area.height
}

// These five leave out the supplies and gutters that haven't begun by an age.
internal spec fn Wall.has_supply_on(self, at: Int, source: Int, substance: Int, age: Int) -> Bool {
  any supply in @supplies {
    supply.source == source
      and supply.substance == substance
      and @covers(supply.area, at)
      and supply.timing.has_begun_by(age)
  }
}

internal spec fn Wall.is_supplied(self, at: Int, substance: Int, age: Int) -> Bool {
  any supply in @supplies {
    supply.substance == substance and @covers(supply.area, at) and supply.timing.has_begun_by(age)
  }
}

// Says whether some of a source's units have arrived in this row or a higher one.
internal spec fn Wall.has_supply_above(self, source: Int, row: Int, age: Int) -> Bool {
  any supply in @supplies {
    supply.source == source
      and supply.batch() > 0
      and supply.area.y <= row
      and supply.timing.has_begun_by(age)
  }
}

internal spec fn Wall.has_gutter_above(self, source: Int, row: Int, age: Int) -> Bool {
  any gutter in @gutters {
    gutter.source == source and gutter.drops > 0 and gutter.area.y <= row and gutter.days.from < age
  }
}

// Says whether there's an open cell or a gutter in this row or a higher one.
internal spec fn Wall.has_water_above(self, row: Int, age: Int) -> Bool {
  (any at, cell in @cells { not cell.is_sheltered and @row_of(at) <= row })
    or any gutter in @gutters {
      gutter.drops > 0 and gutter.area.y <= row and gutter.days.from < age
    }
}

// Makes a flat wall of one material, with no shelter and nothing on it.
pub fn Wall.new(take chemistry: Chemistry, width: Length, height: Length, material: Str) -> Wall
    fails TableError {
  claim if succeeds {
    result.width == width and result.height == height and identical(result.chemistry, chemistry)
  }

  claim if succeeds {
    result.supplies.is_empty() and result.gutters.is_empty() and result.cleanings.is_empty()
  }

  cells = List.filled(width * height, Cell { material: chemistry.find_material(material) })
  Wall { width, height, chemistry, cells }
}

// Sets how far an area sticks out, in millimeters. A recess is negative.
pub fn Wall.set_relief(edit self, area: Area, relief: i16) fails WallError {
  @check_inside(area)
  for at in @cells_in(area) { @cells[at].relief = relief }
}

pub fn Wall.set_material(edit self, area: Area, material: Str) fails WallError | TableError {
  @check_inside(area)
  found = @chemistry.find_material(material)
  for at in @cells_in(area) { @cells[at].material = found }
}

// Keeps the rain off an area. Runoff can still reach it.
pub fn Wall.shelter(edit self, area: Area) fails WallError {
  claim succeeds == @holds(area)
  claim every at, cell in @cells {
    cell.is_sheltered == ((old @cells)[at].is_sheltered or (succeeds and @covers(area, at)))
  }

  @check_inside(area)
  for at in @cells_in(area) { @cells[at].is_sheltered = true }
}

// Puts `units` of a substance on each cell of an area, such as the iron in a bolt or a coat of
// soot. Calls with the same name add to one source, so it can have any shape and several
// substances. The units are put in at age `at`, after all else that happens at that age.
pub fn Wall.add_source(edit self, name: Str, area: Area, substance: Str, units: Size, at: Size = 0)
    fails WallError | TableError {
  claim if fails { identical(self, old self) }
  claim if succeeds {
    @has_added_supply(old @supplies, name, area, substance, units, :once(at))
  }

  @add_supply(name, area, substance, units, :once(at))
}

// Puts `units` of a substance on each cell of an area on every day from one age until another, as
// soot or spores arrive. They land first thing in the day, even under shelter, and wet nothing.
pub fn Wall.add_fallout(
  edit self,
  name: Str,
  area: Area,
  substance: Str,
  units: Size,
  from: Size = 0,
  until: Size = 1_000_000,
) fails WallError | TableError | DateError {
  claim if fails { identical(self, old self) }
  claim if succeeds {
    from < until and @has_added_supply(old @supplies, name, area, substance, units, :daily(Period {
      from,
      until,
    }))
  }

  @add_supply(name, area, substance, units, :daily(checked_period(from, until)))
}

// Says that the wall has one more supply than those it had, and that it's this one.
spec fn Wall.has_added_supply(
  self,
  earlier: [Supply],
  name: Str,
  area: Area,
  substance: Str,
  units: Int,
  timing: Timing,
) -> Bool {
  @supplies.last() is some(added)
    and @supplies == earlier + [added]
    and @source_names.get(added.source) == name
    and @chemistry.substances.get(added.substance) == substance
    and added.area == area
    and added.units == units
    and added.timing == timing
}

fn Wall.add_supply(edit self, name: Str, area: Area, substance: Str, units: Size, timing: Timing) {
  @check_inside(area)
  found = @chemistry.find_substance(substance)
  batches = match timing {
    :once(_) => 1
    :daily(period) => period.until - period.from
  }

  // A batch is tested by itself first, since all of them together could overflow even an i128.
  room = most_units - @total_units
  batch = i128(units) * (area.width * area.height)
  if batch > room or batch * batches > room { fail WallError.too_many_units }

  @total_units += Size(batch * batches)
  source = @source_named(name)
  @supplies.push(Supply { source, substance: found, area, units, timing })
}

// Spills this many drops of runoff from an area on each rainy day, even under shelter. To have the
// gutter shed silt too, add a source with the same name.
pub fn Wall.add_gutter(edit self, name: Str, area: Area, drops: Size) fails WallError {
  claim if fails { identical(self, old self) }
  claim if succeeds {
    @has_added_gutter(old @gutters, name, area, drops, Period { from: 0, until: last_age })
  }

  @add_spill(name, area, drops, Period { from: 0, until: last_age })
}

// Adds a gutter that spills only from one age until another, when it's mended. It has a call of its
// own so that programs which use `add_gutter` don't have to handle a DateError.
pub fn Wall.add_leak(
  edit self,
  name: Str,
  area: Area,
  drops: Size,
  from: Size = 0,
  until: Size = last_age,
) fails WallError | DateError {
  claim if fails { identical(self, old self) }
  claim if succeeds {
    from < until and @has_added_gutter(old @gutters, name, area, drops, Period { from, until })
  }

  @add_spill(name, area, drops, checked_period(from, until))
}

spec fn Wall.has_added_gutter(
  self,
  earlier: [Gutter],
  name: Str,
  area: Area,
  drops: Int,
  days: Period,
) -> Bool {
  @gutters.last() is some(added)
    and @gutters == earlier + [added]
    and @source_names.get(added.source) == name
    and added.area == area
    and added.drops == drops
    and added.days == days
}

fn Wall.add_spill(edit self, name: Str, area: Area, drops: Size, days: Period) {
  @check_inside(area)
  if area.width == 0 or area.height == 0 { fail WallError.empty_gutter }

  source = @source_named(name)
  @gutters.push(Gutter { source, area, drops, days })
}

// Removes a share of a substance from each cell of an area, at an age. That's after the changes of
// the day before, and before that age's sources are put in.
pub fn Wall.add_cleaning(edit self, area: Area, substance: Str, share: Fraction, at: Size)
    fails WallError | TableError {
  claim succeeds == (@holds(area) and @chemistry.substances.has(substance))
  claim if fails { identical(self, old self) }

  @cleanings.push(DatedCleaning { cleaning: @checked_cleaning(area, substance, share), at })
}

internal fn Wall.checked_cleaning(self, area: Area, substance: Str, share: Fraction) -> Cleaning {
  @check_inside(area)
  Cleaning { substance: @chemistry.find_substance(substance), area, share }
}

pub fn Wall.relief_at(self, x: Int, y: Int) -> i16 fails WallError {
  @cells[@index_of(x, y)].relief
}

pub fn Wall.material_at(self, x: Int, y: Int) -> Str fails WallError {
  @chemistry.surfaces[@cells[@index_of(x, y)].material].material.name
}

// Returns where a cell is in a map.
pub fn Wall.index_of(self, x: Int, y: Int) -> Size fails WallError {
  claim succeeds == (0 <= x < @width and 0 <= y < @height)
  claim if succeeds { result % @width == x and result / @width == y }

  @check_inside(Area { x, y })
  y * @width + x
}

internal fn Wall.cells_in(self, area: Area) -> List<Size> {
  proved require @holds(area)

  claim result.size == area.width * area.height
  claim every at in result { at < @cells.size and @covers(area, at) }
  claim every at in 0..@cells.size { result.has(at) == @covers(area, at) }
  claim every i in 1..result.size { result[i - 1] < result[i] }

  var found = List<Size>()
  for y in area.y..area.y + area.height {
    // Each row that's done has given all of its cells.
    invariant found.size == area.width * (y - area.y)

    for x in area.x..area.x + area.width {
      invariant every at in found { at < y * @width + x and @covers(area, at) }
      invariant every at in 0..y * @width + x {
        if @covers(area, at) { found.has(at) }
      }

      found.push(y * @width + x)
    }
  }

  found
}

internal fn Wall.check_inside(self, area: Area) {
  claim succeeds == @holds(area)

  if not fits(area.x, area.width, @width) or not fits(area.y, area.height, @height) {
    fail WallError.outside_wall(area)
  }
}

fn checked_period(from: Size, until: Size) -> Period {
  if until <= from { fail DateError.empty_period(from, until) }
  Period { from, until }
}

fn fits(start: Int, length: Int, limit: Length) -> Bool {
  0 <= start <= limit and 0 <= length <= limit - start
}

fn Wall.source_named(edit self, name: Str) -> Size {
  if @source_by_name.get(name) is some(source) { return source }
  @source_by_name[name] = @source_names.size
  @source_names.push(name)
  @source_names.size - 1
}

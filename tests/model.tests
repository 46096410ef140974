// Compares the package with a plain model, which is written from README.md and NOTES.md and uses
// none of the package's code. The wall is flat and smooth, and only gutters wet it, so each drop's
// path is known. The model moves exact shares where the package moves whole units.
import stains { Area, Chemistry, Material, Rule, Wall, Weather, Weathering }

const width = 2
const height = 4
const cell_count = width * height
const billion = 1_000_000_000

type Substance = iron | rust | moss
type Surface = brick | steel
type Source = bolt | nail | leak
type Cell = Int where 0 <= it < cell_count
type Eighths = Int where 0 <= it <= 8  // These are exact as floats.
type Few = Int where 1 <= it <= 4
type Little = Int where 0 <= it <= 12
type Age = Int where 0 <= it <= 4

type Job = dissolves | settles | changes(Substance)

data Row {
  substance: Substance,
  job: Job,
  on: Surface?,
  rate: Eighths,
  limit: Few?,  // In billions.
  dampness: Little,
}

data Stuff { soaks: Little, holds: Little, dries: Eighths }
data Supply { source: Source, cell: Cell, substance: Substance, billions: Few }
data Gutter { source: Source, cell: Cell, drops: Few }
data Cleaning { cell: Cell, substance: Substance, share: Eighths, at: Age }
data Dates { from: Age, days: Few }

data Plan {
  rows: [Row; 12],
  stuffs: [Stuff; 2],
  surfaces: [Surface; cell_count],
  supplies: [Supply; 10],
  gutters: [Gutter; 3],
  later: [(Supply, Age); 3],
  fallout: [(Supply, Dates); 3],
  leaks: [(Gutter, Dates); 3],
  cleanings: [Cleaning; 6],
  by_hand: [Cleaning; 4],
  drop_size: Little,
  seed: Int,
}

fn area_of(cell: Int) -> Area { Area { x: cell % width, y: cell / width } }

fn Dates.until(self) -> Size { @from + @days }

// Says whether they include the day that starts at an age.
fn Dates.have(self, age: Int) -> Bool { @from <= age < @until() }

fn Row.share(self) -> F64 { F64(@rate) / 8.0 }

fn Row.does(self, substance: Substance, job: Job, on: Surface?) -> Bool {
  @substance == substance and @job == job and @on == on
}

// Leaves out the rows that a table may not have.
fn Plan.table(self) -> List<Row> {
  var rows = List<Row>()
  for row in @rows {
    is_repeat = rows.any(earlier => earlier.does(row.substance, row.job, row.on))
    if not is_repeat and row.job != :changes(row.substance) { rows.push(row) }
  }

  rows
}

fn Row.rule(self) -> Rule {
  name = @substance.name
  on = @on?.name
  match (@job, @limit) {
    (:dissolves, some(limit)) => Rule.dissolves(name, @share(), limit * billion, on)
    (:dissolves, none) => Rule.dissolves(name, @share(), on: on)
    (:settles, _) => Rule.settles(name, @share(), on)
    (:changes(into), _) => Rule.changes(name, into.name, @share(), u16(@dampness), on)
  }
}

fn Stuff.material(self, name: Str) -> Material {
  Material {
    name,
    soaks: u16(@soaks),
    holds: u16(@holds),
    dries: F64(@dries) / 8.0,
    roughness: 0.0,
  }
}

fn Plan.weathering(self) -> Weathering {
  materials = Surface.all.map(surface => @stuffs[Int(surface)].material(surface.name))
  chemistry = Chemistry(["iron", "rust", "moss"], materials, @table().map(row => row.rule()))
  var wall = Wall(chemistry, width, height, "brick")
  for cell, surface in @surfaces { wall.set_material(area_of(cell), surface.name) }
  for each in @supplies {
    wall.add_source(
      each.source.name,
      area_of(each.cell),
      each.substance.name,
      each.billions * billion,
    )
  }

  for (each, at) in @later {
    units = each.billions * billion
    wall.add_source(each.source.name, area_of(each.cell), each.substance.name, units, at)
  }

  for (each, dates) in @fallout {
    (name, area, units) = (each.source.name, area_of(each.cell), each.billions * billion)
    wall.add_fallout(name, area, each.substance.name, units, dates.from, dates.until())
  }

  for each in @gutters {
    wall.add_gutter(each.source.name, area_of(each.cell), each.drops)
  }

  for (each, dates) in @leaks {
    wall.add_leak(each.source.name, area_of(each.cell), each.drops, dates.from, dates.until())
  }

  for each in @cleanings {
    wall.add_cleaning(area_of(each.cell), each.substance.name, F64(each.share) / 8.0, each.at)
  }

  drop_size = u16(3 * @drop_size)
  Weathering(wall, Weather {
    seed: @seed,
    rainy_days: 1.0,
    rainfall: 0.0,
    drop_size,
    size_spread: 0.0,
  })
}

type Place = untouched(Int) | deposited(Int) | in_drop | carried_off

data Lot { place: Place, source: Source, substance: Substance }

type Model {
  plan: Plan,
  rows: List<Row>,
  amounts: Map<Lot, F64> = Map(),
  dampness: [Int; cell_count] = [0; cell_count],
  crossings: List<(Int, Source)> = [],
  moves: Int = 0,
  age: Int = 0,
  supplied: [Int; 3] = [0; 3],  // By substance.
}

fn Model.new(plan: Plan) -> Model {
  var model = Model { plan, rows: plan.table() }
  model.reach_age()
  for each in plan.supplies { model.put(each) }
  model.clean(plan.by_hand)
  model
}

fn Model.put(edit self, supply: Supply) {
  lot = Lot { place: :untouched(supply.cell), source: supply.source, substance: supply.substance }
  @amounts.get_or_insert(lot, 0.0) += F64(supply.billions * billion)
  @supplied[Int(supply.substance)] += supply.billions * billion
}

// Makes those of the cleanings that belong to this age.
fn Model.clean(edit self, cleanings: [Cleaning]) {
  for each in cleanings {
    if each.at != @age { continue }
    for place in [Place.untouched(each.cell), :deposited(each.cell)] {
      @move(F64(each.share) / 8.0, (place, each.substance), (:carried_off, each.substance))
    }
  }
}

fn Model.reach_age(edit self) {
  @clean(@plan.cleanings)
  for (supply, at) in copy @plan.later {
    if at == @age { @put(supply) }
  }
}

fn Model.amount(self, place: Place, source: Source, substance: Substance) -> F64 {
  @amounts.get(Lot { place, source, substance }) else 0.0
}

fn Model.total(self, place: Place, substance: Substance) -> F64 {
  var total = 0.0
  for source in Source.all { total += @amount(place, source, substance) }
  total
}

fn Model.on_cell(self, cell: Int, substance: Substance) -> F64 {
  @total(:untouched(cell), substance) + @total(:deposited(cell), substance)
}

// Moves the same share of each source's units.
fn Model.move(edit self, share: F64, from: (Place, Substance), to: (Place, Substance)) {
  for source in Source.all {
    moved = share * @amount(from.0, source, from.1)
    if moved == 0.0 { continue }
    @amounts.get_or_insert(Lot { place: from.0, source, substance: from.1 }, 0.0) -= moved
    @amounts.get_or_insert(Lot { place: to.0, source, substance: to.1 }, 0.0) += moved
    @moves += 1
  }
}

fn Model.row_for(self, cell: Int, substance: Substance, job: Job) -> Row? {
  @rows.first_where(row => row.does(substance, job, @plan.surfaces[cell]))
    else @rows.first_where(row => row.does(substance, job, none))
}

fn Model.stuff(self, cell: Int) -> Stuff { @plan.stuffs[Int(@plan.surfaces[cell])] }

fn Model.pass_a_day(edit self) {
  for (supply, dates) in copy @plan.fallout {
    if dates.have(@age) { @put(supply) }
  }

  for cell in 0..cell_count {
    @dampness[cell] -= (@dampness[cell] * @stuff(cell).dries).ceil_div(8)
  }

  earlier = @crossings.size
  for gutter in copy @plan.gutters {
    for _ in 0..gutter.drops { @run_drop(gutter) }
  }

  for (gutter, dates) in copy @plan.leaks {
    if not dates.have(@age) { continue }
    for _ in 0..gutter.drops { @run_drop(gutter) }
  }

  for cell in 0..cell_count {
    was_touched = @crossings[earlier..].any(((at, _)) => at == cell)
    for row in copy @rows {
      :changes(into) = row.job else continue
      is_wet_enough = @dampness[cell] >= row.dampness or (was_touched and row.dampness == 1)
      if @row_for(cell, row.substance, row.job) != row or not is_wet_enough { continue }

      for place in [Place.untouched(cell), :deposited(cell)] {
        @move(row.share(), (place, row.substance), (:deposited(cell), into))
      }
    }
  }

  @age += 1
  @reach_age()
  @clean(@plan.by_hand)
}

fn Model.run_drop(edit self, gutter: Gutter) {
  var water = 3 * @plan.drop_size
  for cell in gutter.cell..cell_count by width {
    if water == 0 { break }
    @crossings.push((cell, gutter.source))
    soaked = min(water - 1, min(@stuff(cell).soaks, @stuff(cell).holds - @dampness[cell]))
    @dampness[cell] += soaked
    dried = F64(soaked + 1) / F64(water)
    water -= soaked + 1
    for substance in Substance.all {
      settles = @row_for(cell, substance, :settles)?.share() else 0.0
      for share in [dried, settles] {
        @move(share, (:in_drop, substance), (:deposited(cell), substance))
      }

      if water > 0 { @dissolve(cell, substance) }
    }
  }

  for substance in Substance.all { @move(1.0, (:in_drop, substance), (:carried_off, substance)) }
}

fn Model.dissolve(edit self, cell: Int, substance: Substance) {
  row = @row_for(cell, substance, :dissolves) else return
  var share = row.share()
  if row.limit is some(limit) {
    room = max(0.0, F64(limit * billion) - @total(:in_drop, substance))
    if share * @on_cell(cell, substance) > room { share = room / @on_cell(cell, substance) }
  }

  for place in [Place.untouched(cell), :deposited(cell)] {
    @move(share, (place, substance), (:in_drop, substance))
  }
}

// Each move is rounded by less than a unit, at both of its ends. That's thousands among billions.
fn Model.is_near(self, units: Int, exact: F64) -> Bool {
  (F64(units) - exact).abs() <= F64(2 * @moves)
}

fn amount_from(origins: [stains.Origin], source: Source) -> Int {
  origins.sum(origin => if origin.source == source.name { origin.amount } else { 0 })
}

test "the water, the maps and the sources agree with a plain model" (plan: Plan, days: Few) {
  var weathering = plan.weathering(), model = Model(plan)
  for each in plan.by_hand {
    weathering.age_to(each.at)
    weathering.clean(area_of(each.cell), each.substance.name, F64(each.share) / 8.0)
  }

  weathering.age_to(days)
  for _ in 0..days { model.pass_a_day() }

  for cell, wetting in weathering.wetting() {
    expect Int(wetting.dampness) == model.dampness[cell] and wetting.raindrops == 0
    expect wetting.runoff == model.crossings.count(((at, _)) => at == cell)
    for source in Source.all {
      expect amount_from(weathering.gutters_over(area_of(cell)), source)
        == model.crossings.count(each => each == (cell, source))
    }
  }

  layers = weathering.layers()
  for substance in Substance.all {
    budget = weathering.budget(substance.name)
    expect budget.supplied == model.supplied[Int(substance)]
    expect model.is_near(budget.carried_off, model.total(:carried_off, substance))

    layer = layers[substance.name]
    for cell in 0..cell_count {
      expect model.is_near(
        layer.at_source[cell] + layer.deposited[cell],
        model.on_cell(cell, substance),
      )
      expect model.is_near(layer.deposited[cell], model.total(:deposited(cell), substance))
      origins = weathering.origins(area_of(cell), substance.name)
      for source in Source.all {
        expect model.is_near(
          amount_from(origins, source),
          model.amount(:deposited(cell), source, substance),
        )
      }
    }
  }
}

// Tries the rules in NOTES.md on generated walls, tables and weather. The expected values are
// worked out from the plan of the wall, with none of the package's code.
import stains { Area, Chemistry, Fraction, Material, Rule, Wall, Weather, Weathering }
import ./helpers

const width = 5
const height = 6
const whole = Area { x: 0, y: 0, width, height }

type Substance = iron | rust | moss
type Surface = brick | steel
type Column = Int where 0 <= it < width
type Row = Int where 0 <= it < height
type Days = Int where 0 <= it <= 12
type Drops = Int where 0 <= it <= 4
type Units = Int where 0 <= it <= 1 << 44
type DailyUnits = Int where 0 <= it <= 1 << 40
type Lasting = Int where 1 <= it <= 12

// Two opposite corners, in any order.
data Patch { a: (Column, Row), b: (Column, Row) }

data Behavior {
  dissolves: Fraction,
  up_to: Size,
  settles: Fraction,
  changes: Fraction,
  dampness: u8,
}

type Step =
  | relief(Patch, i16)
  | material(Patch, Surface)
  | shelter(Patch)
  | source(Patch, Substance, Units)
  | gutter(Patch, Drops)

type Event =
  | source(Substance, Units)
  | fallout(Substance, DailyUnits, Lasting)
  | leak(Drops, Lasting)
  | cleaning(Substance, Fraction)

data Entry { date: Days, patch: Patch, event: Event }

data Plan {
  iron: Behavior,
  rust: Behavior,
  materials: [Material; 2],
  steps: List<Step>,
  history: List<Entry>,
  weather: Weather,
} where is_within_limit(steps, history)

// A wall refuses more than 2^56 units. This leaves room for a test to add one entry of its own.
fn is_within_limit(steps: [Step], history: [Entry]) -> Bool {
  var total: i128 = 0
  for step in steps {
    if step is :source(patch, _, units) { total += units * patch.cells() }
  }

  for entry in history {
    if entry.event is :source(_, units) { total += units * entry.patch.cells() }
    if entry.event is :fallout(_, units, days) { total += units * days * entry.patch.cells() }
  }

  total + (1 << 44) * width * height <= 1 << 56
}

fn Patch.cells(self) -> Int { @area().width * @area().height }

fn Patch.area(self) -> Area {
  Area {
    x: min(@a.0, @b.0),
    y: min(@a.1, @b.1),
    width: (@a.0 - @b.0).abs() + 1,
    height: (@a.1 - @b.1).abs() + 1,
  }
}

fn Patch.covers(self, at: Int) -> Bool {
  area = @area()
  area.x <= at % width < area.x + area.width and area.y <= at / width < area.y + area.height
}

// Iron turns into rust, and rust into moss, which stays where it's made. Each step's position is
// its source's name, and the history's entries are numbered after the steps.
fn Plan.wall(self) -> Wall {
  var rules = List<Rule>()
  for (from, into, behavior) in [("iron", "rust", @iron), ("rust", "moss", @rust)] {
    rules.push(Rule.dissolves(from, behavior.dissolves, behavior.up_to))
    rules.push(Rule.settles(from, behavior.settles))
    rules.push(Rule.changes(from, into, behavior.changes, behavior.dampness))
  }

  @wall_with(["iron", "rust", "moss"], rules)
}

// Leaves out the sources and the cleanings of any other substances.
fn Plan.wall_with(self, substances: List<Text>, rules: [Rule]) -> Wall {
  materials = [
    Material { ..@materials[0], name: "brick" },
    Material { ..@materials[1], name: "steel" },
  ]
  var wall = Wall(Chemistry(substances, materials, rules), width, height, "brick")
  for at, step in @steps {
    match step {
      :relief(patch, relief) => wall.set_relief(patch.area(), relief)
      :material(patch, surface) => wall.set_material(patch.area(), surface.name)
      :shelter(patch) => wall.shelter(patch.area())
      :source(patch, substance, units) => if substances.has(substance.name) {
        wall.add_source("{at}", patch.area(), substance.name, units)
      }
      :gutter(patch, drops) => wall.add_gutter("{at}", patch.area(), drops)
    }
  }

  for at, entry in @history {
    is_known = match entry.event {
      :source(each, _) | :fallout(each, _, _) | :cleaning(each, _) => substances.has(each.name)
      :leak(_, _) => true
    }

    if is_known { entry.add_to(edit wall, "{@steps.size + at}") }
  }

  wall
}

fn Entry.add_to(self, edit wall: Wall, name: Str) {
  area = @patch.area()
  match @event {
    :source(substance, units) => wall.add_source(name, area, substance.name, units, @date)
    :fallout(substance, units, days) => {
      wall.add_fallout(name, area, substance.name, units, @date, @date + days)
    }
    :leak(drops, days) => wall.add_leak(name, area, drops, @date, @date + days)
    :cleaning(substance, share) => wall.add_cleaning(area, substance.name, share, @date)
  }
}

// The steps, and then for each entry in the history, the source or gutter that it amounts to by an
// age, if any.
fn Plan.steps_by(self, age: Days) -> List<Step?> {
  @steps.map(step => some(step)) + @history.map(entry => match entry.event {
    :source(substance, units) if entry.date <= age =>
      some(Step.source(entry.patch, substance, units))
    :fallout(substance, units, days) if entry.date < age => {
      some(Step.source(entry.patch, substance, units * min(days, age - entry.date)))
    }
    :leak(drops, _) if entry.date < age => some(Step.gutter(entry.patch, drops))
    else => none
  })
}

fn Plan.was_cleaned(self, at: Int, wanted: Substance, age: Days) -> Bool {
  @history.any(entry => {
    entry.event is :cleaning(substance, _)
      and substance == wanted
      and 0 < entry.date <= age
      and entry.patch.covers(at)
  })
}

fn Plan.aged(self, days: Days) -> Weathering { helpers.aged(@wall(), days, @weather) }

fn Plan.is_sheltered(self, at: Int) -> Bool {
  @steps.any(step => step is :shelter(patch) and patch.covers(at))
}

fn Plan.units_on(self, at: Int, wanted: Substance, age: Days) -> Int {
  @steps_by(age).sum(step => match step {
    some(:source(patch, substance, units)) if substance == wanted and patch.covers(at) => Int(units)
    else => 0
  })
}

fn Plan.supplied(self, substance: Substance, age: Days) -> Int {
  List.filled_by(width * height, at => @units_on(at, substance, age)).sum()
}

test "no unit appears or vanishes" (plan: Plan, days: Days) {
  weathering = plan.aged(days)
  var made: i128 = 0
  for substance in Substance.all {
    budget = weathering.budget(substance.name)
    layer = weathering.layer(substance.name)
    expect budget.supplied == plan.supplied(substance, days) and budget.made == made
    expect budget.at_source == layer.at_source.sum() and budget.deposited == layer.deposited.sum()
    expect budget.supplied + made
      == budget.at_source + budget.deposited + budget.converted + budget.carried_off
    expect weathering.origins(whole, substance.name).sum(each => each.amount) == budget.deposited
    for at, units in layer.at_source { expect 0 <= units <= plan.units_on(at, substance, days) }
    made = budget.converted
  }

  // No drop carries moss, so only a cleaning can take it.
  was_cleaned = List.filled_by(width * height, at => plan.was_cleaned(at, :moss, days)).has(true)
  expect made == 0 and (was_cleaned or weathering.budget("moss").carried_off == 0)
}

test "a sheltered cell stays dry unless water can come from above or beside it" (
  plan: Plan,
  days: Days,
) {
  var is_fed = false
  wetting = plan.aged(days).wetting().map(cell => cell)
  for y in 0..height {
    for at in y * width..(y + 1) * width {
      has_gutter =
        plan.steps_by(days).any(step => step is some(:gutter(patch, _)) and patch.covers(at))
      if has_gutter or not plan.is_sheltered(at) { is_fed = true }
      if plan.is_sheltered(at) { expect wetting[at].raindrops == 0 }
    }

    if not is_fed {
      expect wetting[y * width..(y + 1) * width].all(cell => cell == stains.Wetting {})
    }
  }
}

test "a cell that stayed dry has all that it was given, if it wasn't cleaned and every change needs dampness" (
  drawn: Plan,
  days: Days,
) {
  var plan = drawn
  plan.iron.dampness = max(plan.iron.dampness, 1)
  plan.rust.dampness = max(plan.rust.dampness, 1)
  weathering = plan.aged(days)
  for substance in Substance.all {
    layer = weathering.layer(substance.name)
    for at, cell in weathering.wetting() {
      if not cell.has_stayed_dry() { continue }
      expect layer.deposited[at] == 0
      if not plan.was_cleaned(at, substance, days) {
        expect layer.at_source[at] == plan.units_on(at, substance, days)
      }
    }
  }
}

test "each day, a change happens on just the cells that are wet enough" (drawn: Plan, days: Days) {
  // The coat outlasts the test, and only the change can alter it.
  var plan = drawn
  plan.history.retain(
    entry => entry.event is not (:source(:iron, _) | :fallout(:iron, _, _) | :cleaning(:iron, _))
  )
  needed = each(u8(1), 2, drawn.iron.dampness)
  plan.iron = Behavior { ..drawn.iron, dissolves: 0.0, changes: 0.5, dampness: needed }
  var wall = plan.wall()
  wall.add_source("coat", whole, "iron", 1 << 20)

  var weathering = Weathering(wall, plan.weather)
  for day in 1..=days {
    before = copy weathering
    weathering.age_to(day)
    (had, has) = (before.layer("iron").at_source, weathering.layer("iron").at_source)
    for at, cell in weathering.wetting() {
      earlier = before.wetting()[at]
      was_touched = cell.raindrops > earlier.raindrops or cell.runoff > earlier.runoff
      expect (has[at] < had[at]) == (cell.dampness >= needed or (was_touched and needed == 1))
    }
  }
}

test "no source is blamed for a stain above it, or for more than it had" (plan: Plan, days: Days) {
  weathering = plan.aged(days)
  var blamed = Map<Text, Int>()
  for y in 0..height {
    row = Area { x: 0, y, width }
    for substance in Substance.all {
      for origin in weathering.origins(row, substance.name) {
        expect plan.step_of(origin, days) is some(:source(patch, _, _)) and patch.area().y <= y
        blamed.get_or_insert(origin.source, 0) += origin.amount
      }
    }

    for origin in weathering.gutters_over(row) {
      expect plan.step_of(origin, days) is some(:gutter(patch, _)) and patch.area().y <= y
    }
  }

  for at, step in plan.steps_by(days) {
    some(:source(patch, _, units)) = step else continue
    expect (blamed.get("{at}") else 0) <= units * patch.cells()
  }
}

test "with no rain, the gutters that are named account for all the runoff" (
  drawn: Plan,
  days: Days,
) {
  var plan = drawn
  plan.weather.rainfall = 0.0
  weathering = plan.aged(days)
  for at, cell in weathering.wetting() {
    named = weathering.gutters_over(Area { x: at % width, y: at / width })
    expect named.sum(origin => origin.amount) == cell.runoff
  }
}

// Adds up what's named for each cell of a patch. A plan's names are numbered as they're added.
fn ranking(patch: Patch, named_at: fn(Area) -> List<stains.Origin>) -> List<stains.Origin> {
  var totals = Map<Text, Int>()
  for at in 0..width * height {
    if not patch.covers(at) { continue }
    for origin in named_at(Area { x: at % width, y: at / width }) {
      totals.get_or_insert(origin.source, 0) += origin.amount
    }
  }

  totals
    .map((source, amount) => stains.Origin { source, amount })
    .sorted_by(origin => origin.source.to_int() else panic("a source is named by its position"))
    .sorted_by(origin => -origin.amount)
}

test "an area's sources and gutters are its cells', largest first and then in the order added" (
  plan: Plan,
  days: Days,
  patch: Patch,
) {
  weathering = plan.aged(days)
  expect weathering.gutters_over(patch.area())
    == ranking(patch, cell => weathering.gutters_over(cell))
  for substance in Substance.all {
    expect weathering.origins(patch.area(), substance.name)
      == ranking(patch, cell => weathering.origins(cell, substance.name))
  }
}

test "the water goes where it would with no substances, rules, sources or cleanings" (
  plan: Plan,
  days: Days,
) {
  var stained = Weathering(plan.wall(), plan.weather)
  var bare = Weathering(plan.wall_with([], []), plan.weather)
  for day in 0..=days {
    stained.age_to(day)
    bare.age_to(day)
    expect stained.wetting() == bare.wetting()
    for at in 0..width * height {
      cell = Area { x: at % width, y: at / width }
      expect stained.gutters_over(cell) == bare.gutters_over(cell)
    }
  }
}

// Adds a gauge, which is a gutter of one drop, and returns whether it spilled on each day.
fn rainy_days(take wall: Wall, weather: Weather, days: Days) -> List<Bool> {
  corner = Area { x: 0, y: 0 }
  wall.add_gutter("gauge", corner, 1)
  var weathering = Weathering(wall, weather), spilled = 0, rainy = List<Bool>()
  for day in 1..=days {
    weathering.age_to(day)
    gauge =
      weathering.gutters_over(corner).first_where(each => each.source == "gauge")?.amount else 0
    rainy.push(gauge > spilled)
    spilled = gauge
  }

  rainy
}

test "the rainy days depend on the seed and their chance alone" (plan: Plan, days: Days) {
  // The gauge can't count a drop that has no water.
  chance = each(0.5, plan.weather.rainy_days)
  weather = Weather {
    ..plan.weather,
    rainy_days: chance,
    drop_size: max(plan.weather.drop_size, 1),
  }

  tile = Wall(Chemistry([], [Material { name: "tile" }], []), 1, 1, "tile")
  expect rainy_days(plan.wall(), weather, days)
    == rainy_days(tile, Weather { seed: weather.seed, rainy_days: chance }, days)
}

fn Plan.step_of(self, origin: stains.Origin, age: Days) -> Step? {
  @steps_by(age)[origin.source.to_int() else panic("a source is named by its position")]
}

test "an age looks the same however it was reached" (plan: Plan, first: Days, second: Days) {
  var roundabout = plan.aged(first)
  roundabout.age_to(second)
  direct = plan.aged(second)
  expect roundabout.age == second
  expect_same_answers(roundabout, direct)
}

fn expect_same_answers(one: Weathering, other: Weathering) {
  expect one.layers() == other.layers() and one.wetting() == other.wetting()
  for substance in Substance.all {
    expect one.budget(substance.name) == other.budget(substance.name)
  }

  for area in [whole]
      + List.filled_by(width * height, at => Area { x: at % width, y: at / width }) {
    expect one.gutters_over(area) == other.gutters_over(area)
    for substance in Substance.all {
      expect one.origins(area, substance.name) == other.origins(area, substance.name)
    }
  }
}

test "the future never changes the past" (plan: Plan, future: Entry, name: u8) {
  // The entry has a new name, or that of one of the wall's own sources.
  var wall = plan.wall()
  var without = Weathering(wall, plan.weather)
  future.add_to(edit wall, "{Int(name) % (plan.steps.size + plan.history.size + 1)}")
  var changed = Weathering(wall, plan.weather)

  // What lasts from an age hasn't yet acted at that age.
  starts_after = future.event is :fallout(_, _, _) | :leak(_, _)
  for age in 0..future.date + Int(starts_after) {
    without.age_to(age)
    changed.age_to(age)
    expect_same_answers(without, changed)
  }
}

// A cleaning by hand.
data Stroke { age: Days, patch: Patch, substance: Substance, share: Fraction }

fn Stroke.make(self, edit weathering: Weathering) {
  weathering.age_to(@age)
  weathering.clean(@patch.area(), @substance.name, @share)
}

fn Plan.cleaned(self, strokes: [Stroke], days: Days) -> Weathering {
  var weathering = Weathering(@wall(), @weather)
  for stroke in strokes { stroke.make(edit weathering) }
  weathering.age_to(days)
  weathering
}

test "a cleaning by hand takes from just its own cells and substance, and that's carried off" (
  plan: Plan,
  stroke: Stroke,
) {
  (before, after) = (plan.aged(stroke.age), plan.cleaned([stroke], stroke.age))
  for substance in Substance.all {
    (had, has) = (before.layer(substance.name), after.layer(substance.name))
    var removed = 0
    for at in 0..width * height {
      is_cleaned = substance == stroke.substance and stroke.patch.covers(at)
      for (was, now) in [
        (had.at_source[at], has.at_source[at]),
        (had.deposited[at], has.deposited[at]),
      ] {
        expect if is_cleaned { 0 <= now <= was } else { now == was }
        removed += was - now
      }
    }

    budget = before.budget(substance.name)
    expect after.budget(substance.name) == stains.Budget {
      ..budget,
      at_source: has.at_source.sum(),
      deposited: has.deposited.sum(),
      carried_off: budget.carried_off + removed,
    }
  }
}

test "a cleaning by hand takes just what a dated one would, if no source is put in at its age" (
  drawn: Plan,
  drawn_stroke: Stroke,
) {
  stroke = Stroke { ..drawn_stroke, age: max(drawn_stroke.age, 1) }
  var plan = drawn
  plan.history.retain(entry => entry.date != stroke.age or entry.event is not :source(_, _))
  var wall = plan.wall()
  wall.add_cleaning(stroke.patch.area(), stroke.substance.name, stroke.share, stroke.age)
  var dated = Weathering(wall, plan.weather), by_hand = plan.cleaned([stroke], stroke.age)
  for age in [Size(stroke.age), stroke.age + 3] {
    dated.age_to(age)
    by_hand.age_to(age)
    expect_same_answers(dated, by_hand)
  }
}

test "cleanings by hand never change where the water goes" (
  plan: Plan,
  strokes: [Stroke; 3],
  days: Days,
) {
  (cleaned, untouched) = (plan.cleaned(strokes, days), plan.aged(days))
  expect cleaned.wetting() == untouched.wetting()
  expect cleaned.gutters_over(whole) == untouched.gutters_over(whole)
}

test "a wall that's cleaned by hand looks the same at an age, however it was reached" (
  plan: Plan,
  strokes: [Stroke; 4],
  days: Days,
) {
  // The direct route never goes back, and never gets to the cleanings of later ages.
  so_far = strokes.filter(stroke => stroke.age <= days).sorted_by(stroke => stroke.age)
  expect_same_answers(plan.cleaned(strokes, days), plan.cleaned(so_far, days))
}

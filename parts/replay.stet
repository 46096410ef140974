// Proves that an age looks the same however it was reached. Only proofs use these functions.
part of weathering

// Says that this is what a new wall becomes after `age` days, one after another, if it's cleaned by
// hand at the ages when this one was.
spec fn Weathering.is_replay(self) -> Bool {
  Weathering { ..self, strokes_by_age: Map() }.is_replay_with(@strokes_by_age)
}

spec fn Weathering.is_replay_with(self, strokes: StrokesByAge) -> Bool {
  replay(@wall, @scene.weather, strokes, @age) is some(replayed) and identical(replayed, self)
}

spec fn replay(wall: Wall, weather: Weather, strokes: StrokesByAge, days: Int) -> Weathering? {
  reached = try if days <= 0 {
    first_day(wall, weather)
  } else {
    (try replay(wall, weather, strokes, days - 1)).next_day()
  }

  reached.after(strokes_at(strokes, days))
}

spec fn strokes_at(strokes: StrokesByAge, age: Int) -> [Cleaning] {
  if Size.of(age) is some(key) and strokes.get(key) is some(cleanings) { cleanings } else { [] }
}

spec fn Weathering.after(self, cleanings: [Cleaning]) -> Weathering? {
  last = cleanings.last() else return self
  before = try @after(cleanings[..cleanings.size - 1])
  if before.wall.holds(last.area) { before.cleaned(last) } else { none }
}

// These three are optional because, to a proof, each is none if the call in it doesn't return.
fn first_day(wall: Wall, weather: Weather) -> Weathering? { Weathering(wall, weather) }

fn Weathering.next_day(self) -> Weathering? {
  var next = copy self
  next.pass_a_day()
  next
}

fn Weathering.cleaned(self, cleaning: Cleaning) -> Weathering? {
  proved require @wall.holds(cleaning.area)

  var next = copy self
  next.scene.clean(@wall, cleaning)
  next
}

spec fn agree_up_to(one: StrokesByAge, other: StrokesByAge, days: Int) -> Bool {
  every age in 0..=days { identical(strokes_at(one, age), strokes_at(other, age)) }
}

// A cleaning by hand never changes an earlier age.
proof fn later_ones_are_ignored(
  wall: Wall,
  weather: Weather,
  one: StrokesByAge,
  other: StrokesByAge,
  days: Int,
) {
  require agree_up_to(one, other, days)

  claim identical(replay(wall, weather, one, days), replay(wall, weather, other, days))

  if days > 0 { later_ones_are_ignored(wall, weather, one, other, days - 1) }
}

type Step = age_to(Size) | clean(Area, Text, Fraction)

// Ages a wall by way of any other ages, older or younger, and any cleanings by hand.
fn aged_by_way_of(wall: Wall, weather: Weather, steps: [Step], days: Size) -> Weathering {
  claim result.is_replay() and result.age == days
  claim identical(result.wall, wall) and identical(result.scene.weather, weather)
  claim if every step in steps { step is :age_to(_) } { identical(result.strokes_by_age, Map()) }

  var weathering = Weathering(wall, weather)
  for done, step in steps {
    // Each step leaves the wall as if it had come straight there.
    invariant weathering.is_replay()
    invariant if every each in steps[..done] { each is :age_to(_) } {
      identical(weathering.strokes_by_age, Map())
    }

    match step {
      :age_to(stop) => weathering.age_to(stop)
      :clean(area, substance, share) => weathering.clean(area, substance, share) catch _ {}
    }
  }

  weathering.age_to(days)
  weathering
}

// Two routes to an age give the same wall if they made the same cleanings up to that age.
pub proof fn route_is_ignored(
  wall: Wall,
  weather: Weather,
  route: [Step],
  other_route: [Step],
  days: Size,
) {
  claim if aged_by_way_of(wall, weather, route, days) returns one {
    if aged_by_way_of(wall, weather, other_route, days) returns other {
      if agree_up_to(one.strokes_by_age, other.strokes_by_age, days) {
        identical(Weathering { ..one, strokes_by_age: other.strokes_by_age }, other)
      }
    }
  }

  if aged_by_way_of(wall, weather, route, days) returns one
      and aged_by_way_of(wall, weather, other_route, days) returns other
      and agree_up_to(one.strokes_by_age, other.strokes_by_age, days) {
    later_ones_are_ignored(wall, weather, one.strokes_by_age, other.strokes_by_age, days)
  }
}

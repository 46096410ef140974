// Proves that an age looks the same however it was reached. Only proofs use these functions.
part of weathering

// Says that this is what a new wall becomes after `age` days, one after another.
spec fn Weathering.is_replay(self) -> Bool {
  replay(@wall, @scene.weather, @age) is some(replayed) and identical(replayed, self)
}

spec fn replay(wall: Wall, weather: Weather, days: Int) -> Weathering? {
  if days <= 0 { return first_day(wall, weather) }
  (try replay(wall, weather, days - 1)).next_day()
}

// These two are optional because, to a proof, each is none if the call in it doesn't return.
fn first_day(wall: Wall, weather: Weather) -> Weathering? { Weathering(wall, weather) }

fn Weathering.next_day(self) -> Weathering? {
  var next = copy self
  next.pass_a_day()
  next
}

// Ages a wall by way of any other ages, older or younger.
fn aged_by_way_of(wall: Wall, weather: Weather, stops: [Size], days: Size) -> Weathering {
  claim replay(wall, weather, days) is some(replayed) and identical(replayed, result)

  var weathering = Weathering(wall, weather)
  for stop in stops {
    // Each stop leaves the wall as if it had come straight there.
    invariant weathering.is_replay()

    weathering.age_to(stop)
  }

  weathering.age_to(days)
  weathering
}

pub proof fn route_is_ignored(wall: Wall, weather: Weather, stops: [Size], days: Size) {
  claim if aged_by_way_of(wall, weather, stops, days) returns roundabout {
    if aged_by_way_of(wall, weather, [], days) returns direct { identical(roundabout, direct) }
  }
}

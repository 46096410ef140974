test "after two months, each of the facade's rust streaks is traced to its own bolt" {
  set_time_limit(120s)
  var weathering = Weathering(facade.build(), weather)
  weathering.age_to(60)
  for at, bolt in facade.bolts {
    expect weathering.source_of(Area { ..bolt, y: bolt.y + 20 }, "rust") == "bolt {at + 1}"
  }

  expect picture.paint(weathering).size == 3 * facade.whole.width * facade.whole.height
}

test "the facade starts clean, and gathers soot" {
  set_time_limit(120s)
  var weathering = Weathering(facade.build(), weather)
  for substance in ["soot", "spores", "silt"] { expect weathering.budget(substance).supplied == 0 }

  weathering.age_to(3)
  expect weathering.layer("soot").at_source[0] == 6
}

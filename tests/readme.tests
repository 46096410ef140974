// Checks that README.md's examples print what it says.
import stains { Area, Origin, Weathering }
import ./helpers { aged, readme_bolt, readme_wall, readme_weather, readme_whole }

fn printed(weathering: Weathering) -> Text {
  rust = weathering.layer("rust").deposited[weathering.wall.index_of(30, 28)]
  source = weathering.source_of(Area { x: 30, y: 28 }, "rust") else "nowhere"
  "{rust} units of rust, from {source}"
}

test "the first example traces its streak to the old bolt" {
  set_time_limit(120s)
  expect printed(aged(readme_wall(), 365, readme_weather)) == "202 units of rust, from the old bolt"
}

test "with the lines that trace a streak, all its rust is the old bolt's" {
  set_time_limit(120s)
  below_bolt = Area { x: 25, y: 23, width: 10, height: 30 }
  expect aged(readme_wall(), 365, readme_weather).origins(below_bolt, "rust")
    == [Origin { source: "the old bolt", amount: 39_274 }]
}

test "with the lines of a history, the streak is mostly the foundry's" {
  set_time_limit(120s)
  var wall = readme_wall()
  wall.add_fallout("the foundry", readme_whole, "iron", 2, until: 300)
  wall.add_leak("the downpipe", Area { x: 30, y: 2 }, 5, from: 100, until: 200)
  wall.add_cleaning(readme_bolt, "iron", 1.0, at: 250)
  wall.add_source("the new bolt", readme_bolt, "iron", 50_000, at: 250)
  wall.add_cleaning(readme_whole, "rust", 0.9, at: 250)
  expect printed(aged(wall, 365, readme_weather)) == "180 units of rust, from the foundry"
}

test "with the lines of a cleaning by hand, the streak grows back" {
  set_time_limit(120s)
  var weathering = aged(readme_wall(), 365, readme_weather)
  weathering.clean(Area { x: 25, y: 23, width: 10, height: 30 }, "rust", 0.9)
  weathering.age_to(730)
  expect printed(weathering) == "279 units of rust, from the old bolt"
}

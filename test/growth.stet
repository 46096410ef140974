// Checks that time grows in step with a job's size. Each job is run once at a large size, and many
// times at a small one, so that both do the same work. It's a script because tests simulate time.
import stains { Area, Chemistry, Length, Material, Rule, Wall, Weather, Weathering }
import ./timing { best_of, seconds_for }

const pieces = 64

// If time grew with the square of the size, the large run would be up to `pieces` times slower.
const most_slowdown = 6.0

table Job | size: Int {
  width   | 16_384
  height  | 16_384
  days    | 65_536
  drops   | 65_536
  coats   | 4096
  sources | 65_536
  gutters | 4096
  history | 65_536
  names   | 32_768
}

fn bare_wall(width: Length, height: Length) -> Wall {
  rules = [
    Rule.changes("iron", "rust", 0.1),
    Rule.dissolves("rust", 0.1),
    Rule.settles("rust", 0.1),
  ]
  Wall(Chemistry(["iron", "rust"], [Material { name: "stone" }], rules), width, height, "stone")
}

fn whole(wall: Wall) -> Area { Area { x: 0, y: 0, width: wall.width, height: wall.height } }

fn rained_on(wall: Wall, days: Size) -> Weathering {
  var weathering = Weathering(wall, Weather { rainy_days: 1.0, rainfall: 0.5, drop_size: 100 })
  weathering.age_to(days)
  weathering
}

// Describes and reads the wall a cell at a time, as a program with a height map would.
fn age_and_read(take wall: Wall, drops: Size, days: Size) {
  cells =
    List.filled_by(wall.width * wall.height, at => Area { x: at % wall.width, y: at / wall.width })
  for at, cell in cells {
    wall.set_relief(cell, i16(at % 11))
    wall.add_source("coat", cell, "iron", 1000)
  }

  wall.add_gutter("leak", cells[0], drops)
  weathering = rained_on(wall, days)
  var traced = 0, crossings = 0
  for cell in cells {
    traced += weathering.origins(cell, "rust").sum(origin => origin.amount)
    crossings += weathering.gutters_over(cell).sum(origin => origin.amount)
  }

  if traced != weathering.budget("rust").deposited or crossings < drops * days {
    panic("all the rust and the leak's water should have been traced")
  }
}

fn Job.run(self, size: Length) {
  match self {
    :width => age_and_read(bare_wall(size, 4), 1, 4)
    :height => age_and_read(bare_wall(1, size), 1, 4)
    :days => age_and_read(bare_wall(2, 4), 1, size)
    :drops => age_and_read(bare_wall(2, 4), size, 4)
    :coats => {
      var wall = bare_wall(1, 8)
      for coat in 0..size { wall.add_source("{coat}", whole(wall), "iron", 1000) }
      require_all(rained_on(wall, 20).origins(whole(wall), "rust"), size)
    }
    :sources => {
      var wall = bare_wall(size, 1)
      for x in 0..size { wall.add_source("{x}", Area { x, y: 0 }, "rust", 1000) }
    }
    :gutters => {
      var wall = bare_wall(size, 8)
      for x in 0..size { wall.add_gutter("{x}", Area { x, y: 0 }, 1) }
      require_all(rained_on(wall, 1).gutters_over(whole(wall)), size)
    }
    :history => {
      // Something starts and ends on each day, and the latest is given first.
      var wall = bare_wall(1, 2)
      for day in reverse 0..size {
        wall.add_source("bolt", whole(wall), "iron", 1000, at: day)
        wall.add_fallout("air", whole(wall), "iron", 10, day, day + 3)
        wall.add_leak("leak", whole(wall), 1, day, day + 3)
        wall.add_cleaning(whole(wall), "rust", 0.5, at: day)
      }

      require_all(rained_on(wall, size).gutters_over(whole(wall)), 1)
    }
    :names => {
      // Each cell has its own entry of every kind, and gets every call that takes an area.
      var wall = bare_wall(size, 1)
      cells = List.filled_by(size, x => Area { x, y: 0 })
      for x, cell in cells {
        wall.add_source("bolt {x}", cell, "iron", 1000)
        wall.add_fallout("air {x}", cell, "iron", 1000)
        wall.add_gutter("gutter {x}", cell, 1)
        wall.add_leak("leak {x}", cell, 1)
        wall.add_cleaning(cell, "iron", 0.5, at: 1)
      }

      var weathering = rained_on(wall, 1)
      for cell in cells {
        require_all(weathering.origins(cell, "rust"), 2)
        require_all(weathering.gutters_over(cell), 2)
        if weathering.source_of(cell, "rust") is none { panic("a source should have been named") }
        weathering.clean(cell, "rust", 0.5)
      }
    }
  }
}

fn require_all(origins: [stains.Origin], count: Int) {
  if origins.size != count { panic("every source should have been named") }
}

fn Job.seconds(self, size: Length, runs: Int) -> F64 {
  seconds_for(() => {
    for _ in 0..runs { @run(size) }
  })
}

fn main() -> u8 {
  var status: u8 = 0
  for job in Job.all {
    slowdown = best_of(3, () => job.seconds(job.size, 1) / job.seconds(job.size / pieces, pieces))
    Console.print(
      "{job.name}: one large run took {slowdown.to_fixed(1)} times as long as the small ones"
    )
    if slowdown > most_slowdown { status = 1 }
  }

  status
}

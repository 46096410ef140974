// Ages a facade, draws it, and says where its stains came from.
import io
import stains { Area, Weather, Weathering }
import ./facade
import ./picture
import ./png_file

const weather = Weather { seed: 7, drop_size: 900, lee_reach: 40 }

fn main() -> u8 {
  [age, file] = Env.args() else return usage()
  days = age.to_int() else return usage()
  var weathering = Weathering(facade.build(), weather)
  weathering.age_to(Size.of(days) else return usage())

  wall = weathering.wall
  io.save("{file}", png_file.encode(wall.width, wall.height, picture.paint(weathering)))
  print_budgets(weathering)
  print_origins(weathering)
  0
}

fn usage() -> u8 {
  Log.line("usage: demo DAYS FILE.png")
  2
}

fn print_budgets(weathering: Weathering) {
  for name, _ in weathering.layers() {
    budget = weathering.budget(name)
    Console.print(
      "{name}: {budget.supplied} supplied + {budget.made} made = {budget.at_source} at source"
        + " + {budget.deposited} deposited + {budget.converted} converted"
        + " + {budget.carried_off} carried off"
    )
  }
}

fn print_origins(weathering: Weathering) {
  for bolt in facade.bolts {
    streak = Area { ..bolt, y: bolt.y + 40 }
    if weathering.source_of(streak, "rust") is some(source) {
      Console.print("The rust at ({streak.x}, {streak.y}) came from {source}.")
    }
  }

  foot = Area { x: 376, y: 200, width: 20 }
  if weathering.gutters_over(foot).first() is some(origin) {
    Console.print("The water at ({foot.x}, {foot.y}) came from {origin.source}.")
  }
}

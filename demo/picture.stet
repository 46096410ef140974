// Paints the layers over the wall's own colors. The package gives amounts, and colors are up to
// you.
import stains { Weathering }

data Color { red: F64, green: F64, blue: F64 }

fn color(red: F64, green: F64, blue: F64) -> Color { Color { red, green, blue } }

// `cover` is how many units hide about two thirds of what's under them.
data Pigment { substance: Text, color: Color, cover: F64 }

const pigments: List<Pigment> = [
  Pigment { substance: "iron", color: color(60, 55, 55), cover: 5000 },
  Pigment { substance: "copper", color: color(150, 90, 50), cover: 3000 },
  Pigment { substance: "soot", color: color(58, 52, 46), cover: 2000 },
  Pigment { substance: "silt", color: color(84, 66, 44), cover: 1500 },
  Pigment { substance: "verdigris", color: color(70, 155, 135), cover: 1200 },
  Pigment { substance: "rust", color: color(150, 66, 20), cover: 1200 },
  Pigment { substance: "moss", color: color(62, 92, 34), cover: 400 },
]

table bare_color(material: Str) -> Color {
  "stone" => color(196, 190, 178)
  "metal" => color(110, 105, 100)
  "glass" => color(58, 78, 96)
  else    => color(236, 226, 205)
}

// Returns red, green and blue for each cell.
pub fn paint(weathering: Weathering) -> List<u8> {
  wall = weathering.wall
  layers = pigments.map(pigment => weathering.layer(pigment.substance))
  var pixels = List<u8>()
  for y in 0..wall.height {
    for x in 0..wall.width {
      at = wall.index_of(x, y)
      var seen = bare_color(wall.material_at(x, y))
      for index, pigment in pigments {
        units = layers[index].at_source[at] + layers[index].deposited[at]
        seen = mix(pigment.color, seen, (-F64(units) / pigment.cover).exp())
      }

      lit = mix(color(0, 0, 0), seen, light(wall, x, y))
      for level in [lit.red, lit.green, lit.blue] { pixels.push(u8(level.to_int_clamped(0, 255))) }
    }
  }

  pixels
}

// The sun is high and to the left, so whatever sticks out casts a shadow down and to the right.
fn light(wall: stains.Wall, x: Int, y: Int) -> F64 {
  var level = 1.0
  for step in 1..=min(y, 10) {
    rise = Int(wall.relief_at(max(x - (step + 1) / 2, 0), y - step)) - wall.relief_at(x, y)
    if rise > 8 * step { level *= 0.93 }
  }

  if y > 0 and wall.relief_at(x, y) > wall.relief_at(x, y - 1) { level *= 1.15 }
  if x > 0 and wall.relief_at(x, y) > wall.relief_at(x - 1, y) { level *= 1.15 }
  level
}

fn mix(from: Color, to: Color, share: F64) -> Color {
  color(
    from.red + (to.red - from.red) * share,
    from.green + (to.green - from.green) * share,
    from.blue + (to.blue - from.blue) * share,
  )
}

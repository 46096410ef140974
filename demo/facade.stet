// The demo's wall: new plaster with a window, iron bolts and a copper plaque. It gathers soot, its
// gutter leaks until it's mended, and then a patch is cleaned.
import stains { Area, Chemistry, Material, Rule, Wall }

pub const whole = Area { x: 0, y: 0, width: 480, height: 320 }
pub const eaves = Area { x: 0, y: 0, width: 480, height: 14 }
pub const pier = Area { x: 396, y: 14, width: 36, height: 306 }
pub const plinth = Area { x: 0, y: 292, width: 480, height: 28 }
pub const window = Area { x: 160, y: 70, width: 96, height: 104 }
pub const sill = Area { x: 150, y: 174, width: 116, height: 9 }
pub const plaque = Area { x: 52, y: 160, width: 48, height: 28 }
pub const bolts: List<Area> = [bolt(40, 62), bolt(104, 62), bolt(298, 104)]
const leak = Area { x: 378, y: 10, width: 14, height: 2 }
const patch = Area { x: 130, y: 216, width: 150, height: 76 }

// These are ages, in days.
const leak_starts = 30
const leak_mended = 540
const patch_cleaned = 640

fn bolt(x: Int, y: Int) -> Area { Area { x, y, width: 7, height: 7 } }

fn chemistry() -> Chemistry {
  materials = [
    Material { name: "plaster", soaks: 3, dries: 0.5, roughness: 0.2 },
    Material { name: "stone", soaks: 3, dries: 0.5 },
    Material { name: "metal", soaks: 1, holds: 10, roughness: 0.1 },
    Material { name: "glass", soaks: 0, holds: 0, roughness: 0.1 },
  ]

  Chemistry(["iron", "copper", "spores", "soot", "silt", "verdigris", "rust", "moss"], materials, [
    Rule.changes("iron", "rust", 0.002),
    Rule.dissolves("rust", 0.02, on: "metal"),
    Rule.dissolves("rust", 0.0005),
    Rule.settles("rust", 0.012),
    Rule.changes("copper", "verdigris", 0.001),
    Rule.dissolves("verdigris", 0.01, on: "metal"),
    Rule.settles("verdigris", 0.025),
    Rule.dissolves("soot", 0.004),
    Rule.settles("soot", 0.002),
    Rule.dissolves("silt", 0.0005, up_to: 600, on: "stone"),
    Rule.settles("silt", 0.005),
    Rule.changes("spores", "moss", 0.004, dampness: 70),
  ])
}

pub fn build() -> Wall {
  var wall = Wall(chemistry(), whole.width, whole.height, "plaster")
  add_part(edit wall, pier, 40, "plaster")
  add_part(edit wall, eaves, 120, "stone")
  add_part(edit wall, plinth, 60, "stone")
  add_part(edit wall, window, -80, "glass")
  add_part(edit wall, sill, 50, "stone")
  add_part(edit wall, plaque, 12, "metal")
  wall.shelter(Area { ..eaves, height: 40 })
  wall.shelter(Area { ..window, height: 30 })
  wall.shelter(Area { ..sill, y: sill.y + sill.height, height: 26 })

  wall.add_fallout("town air", whole, "soot", 2)
  wall.add_fallout("wind", whole, "spores", 3)
  wall.add_source("plaque", plaque, "copper", 9000)
  for at, area in bolts {
    add_part(edit wall, area, 15, "metal")
    wall.add_source("bolt {at + 1}", area, "iron", 150_000)
  }

  wall.add_leak("gutter", leak, 70, from: leak_starts, until: leak_mended)
  wall.add_fallout("gutter", leak, "silt", 1500, from: leak_starts, until: leak_mended)
  for substance in ["soot", "spores", "moss"] {
    wall.add_cleaning(patch, substance, 0.95, at: patch_cleaned)
  }

  wall
}

fn add_part(edit wall: Wall, area: Area, relief: i16, material: Str) {
  wall.set_relief(area, relief)
  wall.set_material(area, material)
}

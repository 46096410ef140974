// A wall as the user describes it, before any rain has fallen on it.
import ./chemistry { Chemistry, TableError }

// A list can't hold more cells than the square of this.
pub type Length = Int where 1 <= it <= 1 << 24

// A rectangle of cells. `x` counts from the left and `y` from the top, so water runs to higher `y`.
pub data Area { x: Int, y: Int, width: Int = 1, height: Int = 1 }

pub type WallError = outside_wall(Area) | too_many_units | empty_gutter

WallError is Shown {
  fn text(self) -> Text {
    match self {
      :outside_wall(area) => {
        "the {area.width} by {area.height} area at ({area.x}, {area.y}) isn't inside the wall"
      }
      :too_many_units => "the wall's sources would hold more than 2^56 units in all"
      :empty_gutter => "a gutter needs at least one cell to spill from"
    }
  }
}

pub data Cell { relief: i16 = 0, material: Size, is_sheltered: Bool = false }

// The units that a source starts with on each cell of an area.
pub data Supply { source: Size, substance: Size, area: Area, units: Size }

pub data Gutter { source: Size, area: Area, drops: Size }

pub type Wall {
  pub readonly width: Length,
  pub readonly height: Length,
  internal chemistry: Chemistry,
  internal cells: List<Cell>,  // Row by row, from the top.
  internal source_names: List<Text> = [],
  internal supplies: List<Supply> = [],
  internal gutters: List<Gutter> = [],
  total_units: Size = 0,
}

// Makes a flat wall of one material, with no shelter and nothing on it.
pub fn Wall.new(take chemistry: Chemistry, width: Length, height: Length, material: Str) -> Wall
    fails TableError {
  cells = List.filled(width * height, Cell { material: chemistry.find_material(material) })
  Wall { width, height, chemistry, cells }
}

// Sets how far an area sticks out, in millimeters. A recess is negative.
pub fn Wall.set_relief(edit self, area: Area, relief: i16) fails WallError {
  @check_inside(area)
  for at in @cells_in(area) { @cells[at].relief = relief }
}

pub fn Wall.set_material(edit self, area: Area, material: Str) fails WallError | TableError {
  @check_inside(area)
  found = @chemistry.find_material(material)
  for at in @cells_in(area) { @cells[at].material = found }
}

// Keeps the rain off an area. Runoff can still reach it.
pub fn Wall.shelter(edit self, area: Area) fails WallError {
  @check_inside(area)
  for at in @cells_in(area) { @cells[at].is_sheltered = true }
}

// Puts `units` of a substance on each cell of an area, such as the iron in a bolt or a coat of
// soot. Calls with the same name add to one source, so it can have any shape and several
// substances.
pub fn Wall.add_source(edit self, name: Str, area: Area, substance: Str, units: Size)
    fails WallError | TableError {
  @check_inside(area)
  found = @chemistry.find_substance(substance)
  total = i128(@total_units) + i128(units) * (area.width * area.height)
  if total > 1 << 56 { fail WallError.too_many_units }

  @total_units = Size(total)
  source = @source_named(name)
  @supplies.push(Supply { source, substance: found, area, units })
}

// Spills this many drops of runoff from an area on each rainy day, even under shelter. To have the
// gutter shed silt too, add a source with the same name.
pub fn Wall.add_gutter(edit self, name: Str, area: Area, drops: Size) fails WallError {
  @check_inside(area)
  if area.width == 0 or area.height == 0 { fail WallError.empty_gutter }

  source = @source_named(name)
  @gutters.push(Gutter { source, area, drops })
}

pub fn Wall.relief_at(self, x: Int, y: Int) -> i16 fails WallError {
  @cells[@index_of(x, y)].relief
}

pub fn Wall.material_at(self, x: Int, y: Int) -> Str fails WallError {
  @chemistry.surfaces[@cells[@index_of(x, y)].material].material.name
}

// Returns where a cell is in a map.
pub fn Wall.index_of(self, x: Int, y: Int) -> Size fails WallError {
  @check_inside(Area { x, y })
  y * @width + x
}

internal fn Wall.cells_in(self, area: Area) -> List<Size> {
  var found = List<Size>()
  for y in area.y..area.y + area.height {
    for x in area.x..area.x + area.width { found.push(y * @width + x) }
  }

  found
}

internal fn Wall.check_inside(self, area: Area) {
  if not fits(area.x, area.width, @width) or not fits(area.y, area.height, @height) {
    fail WallError.outside_wall(area)
  }
}

fn fits(start: Int, length: Int, limit: Length) -> Bool {
  0 <= start <= limit and 0 <= length <= limit - start
}

fn Wall.source_named(edit self, name: Str) -> Size {
  if @source_names.find_where(each => each == name) is some(source) { return source }
  @source_names.push(name)
  @source_names.size - 1
}

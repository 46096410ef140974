// The shape of a wall: where its ledges are, and the contour lines that run along them. Nothing
// here depends on chance.
import ./wall { Length, Wall }
import ./weather { Depth }

// On a grid, a sloping ledge is a flight of steps. A contour only goes on from one tread to the
// next where the riser between them is at most this many rows high.
pub const tallest_riser = 2

// A cell, and how a drop is moving there. `heading` is -1 or 1 while the drop slides left or right
// along a ledge, and otherwise 0. `is_on_riser` says that it's partway down between two treads.
pub data Spot { x: Int, y: Int, heading: Int = 0, is_on_riser: Bool = false }
  where -1 <= heading <= 1

// A drop that goes straight down has stopped sliding.
pub fn Spot.below(self) -> Spot { Spot { x: @x, y: @y + 1 } }

// The two places where a drop slides: on top of a ledge, and at the lip of an overhang.
pub type Edge = top | lip

// A line along an edge, as on a map, where `across` reaches a level. Whatever a straight ledge's
// profile, each of its contours is a flight of steps with the ledge's own slope.
pub data Contour { edge: Edge, level: Int }

pub type Relief {
  pub readonly width: Length,
  pub readonly height: Length,
  pub readonly ledge_depth: Depth,
  cells: List<i16>,  // How far each sticks out, row by row.
}

pub fn Relief.new(wall: Wall, ledge_depth: Depth) -> Relief {
  cells = wall.cells.map(cell => cell.relief)
  Relief { width: wall.width, height: wall.height, ledge_depth, cells }
}

// These two are for claims, and are kept apart from `edge_at` so that they check it.
pub spec fn Relief.is_overhang(self, spot: Spot) -> Bool {
  @cells.get(spot.y * @width + spot.x) is some(lip)
    and @cells.get((spot.y + 1) * @width + spot.x) is some(under)
    and lip - under >= @ledge_depth
}

pub spec fn Relief.is_ledge_top(self, x: Int, y: Int) -> Bool {
  @cells.get(y * @width + x) is some(above)
    and @cells.get((y + 1) * @width + x) is some(ledge)
    and ledge - above >= @ledge_depth
}

pub fn Relief.index_of(self, spot: Spot) -> Size { spot.y * @width + spot.x }

pub fn Relief.at(self, spot: Spot) -> Int { @cells[@index_of(spot)] }

// How much further out the cell below a spot is.
pub fn Relief.step_below(self, spot: Spot) -> Int { @at(spot.below()) - @at(spot) }

// Returns the edge that a drop meets at the bottom of a cell, if the step there is a ledge.
pub fn Relief.edge_at(self, spot: Spot) -> Edge? {
  if spot.y == @height - 1 { return none }
  step = @step_below(spot)
  if step >= @ledge_depth { :top } else if step <= -@ledge_depth { :lip } else { none }
}

pub fn Relief.is_level_with(self, spot: Spot, other: Spot) -> Bool {
  0 <= other.x < @width and (@at(other) - @at(spot)).abs() < @ledge_depth
}

// The relief, with the sign that makes it grow as a drop goes down across this kind of edge.
pub fn Relief.across(self, spot: Spot, edge: Edge) -> Int {
  if edge == :top { @at(spot) } else { -@at(spot) }
}

// The contour that's a ledge's depth across an edge from a cell.
pub fn Relief.contour_at(self, spot: Spot, edge: Edge) -> Contour {
  Contour { edge, level: @across(spot, edge) + @ledge_depth }
}

// Says whether a contour runs along the bottom of a cell.
pub fn Relief.is_on(self, spot: Spot, contour: Contour) -> Bool {
  0 <= spot.x < @width
    and spot.y + 1 < @height
    and not @is_past(spot, contour)
    and @is_past(spot.below(), contour)
}

fn Relief.is_past(self, spot: Spot, contour: Contour) -> Bool {
  @across(spot, contour.edge) >= contour.level
}

// Returns where a contour is in the next column, if it's level or one step down.
pub fn Relief.onward(self, spot: Spot, heading: Int, contour: Contour) -> Spot? {
  x = spot.x + heading
  if not (0 <= x < @width) { return none }

  side = Spot { x, y: spot.y }
  if @is_on(side, contour) { return side }

  // Water can't squeeze between two raised cells that meet at a corner.
  if contour.edge == :top and @is_past(side, contour) { return none }
  for y in spot.y + 1..min(spot.y + 1 + tallest_riser, @height) {
    // The riser has to join the two treads, or they're separate ledges.
    lower = Spot { x, y }
    if @is_past(lower, contour) or not @is_past(Spot { x: spot.x, y }, contour) { break }
    if @is_on(lower, contour) { return lower }
  }

  none
}

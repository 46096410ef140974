// Decides where a drop goes next: down the face, along a ledge, or through the air.
import random { Rng }
import ./chemistry { Fraction }
import ./wall { Length, Wall }
import ./weather { Depth, Weather }

// Drops mostly follow the wall's grain and not their own luck. That gathers them into streaks.
const follows_grain = 0.7

// The chance that a drop on top of a ledge goes over its front, at each cell.
const spills = 0.12

// The share of an overhang's cells that drops collect at, and the chance that one lets go
// elsewhere.
const drip_points = 0.12
const lets_go = 0.08

// On a grid, a sloping ledge is a flight of steps. It counts as a slope where its treads are at
// most this many columns wide, and its risers at most this many rows high.
const widest_tread = 4
const tallest_riser = 2

// A rounded edge is spread over several rows, its flank. This many count on each side of a step.
const flank_rows = 4

// `heading` is -1 or 1 while the drop slides left or right along a ledge, and otherwise 0.
// `is_on_riser` says that it's partway down from one tread to the next.
pub data Spot { x: Int, y: Int, heading: Int = 0, is_on_riser: Bool = false }
  where -1 <= heading <= 1

// The two places where a drop slides: on top of a ledge, and at the lip of an overhang.
type Edge = top | lip

// A line along an edge, as on a map, where `across` reaches a level. Whatever a straight ledge's
// profile, each of its contours is a flight of steps with the ledge's own slope.
data Contour { edge: Edge, level: Int }

type Lean = i8 where -1 <= it <= 1

type Patch { relief: i16, lean: Lean, is_drip_point: Bool, roughness: F32 }

pub type Terrain {
  pub readonly width: Length,
  height: Length,
  patches: List<Patch>,
  downhills: List<Lean> = [],  // What `find_downhill` says of each cell.
  ledge_depth: Depth,
  cling: Fraction,
}

pub fn Terrain.new(wall: Wall, weather: Weather, edit rng: Rng) -> Terrain {
  var patches = List<Patch>()
  for cell in wall.cells {
    roughness = F32(wall.chemistry.surfaces[cell.material].material.roughness)
    lean = i8(stray(roughness, edit rng))
    patches.push(Patch {
      relief: cell.relief,
      lean,
      is_drip_point: rng.chance(drip_points),
      roughness,
    })
  }

  var terrain = Terrain {
    width: wall.width,
    height: wall.height,
    patches,
    ledge_depth: weather.ledge_depth,
    cling: weather.cling,
  }

  terrain.downhills = List.filled_by(wall.cells.size, at => {
    i8(terrain.find_downhill(Spot { x: at % wall.width, y: at / wall.width }))
  })

  terrain
}

pub fn Terrain.index_of(self, spot: Spot) -> Size { spot.y * @width + spot.x }

spec fn Terrain.is_overhang(self, spot: Spot) -> Bool {
  @patches.get(spot.y * @width + spot.x) is some(lip)
    and @patches.get((spot.y + 1) * @width + spot.x) is some(under)
    and lip.relief - under.relief >= @ledge_depth
}

spec fn Terrain.is_ledge_top(self, x: Int, y: Int) -> Bool {
  @patches.get(y * @width + x) is some(above)
    and @patches.get((y + 1) * @width + x) is some(ledge)
    and ledge.relief - above.relief >= @ledge_depth
}

// Returns the next cell that a drop touches, or none if it leaves the wall.
pub fn Terrain.next(self, spot: Spot, edit rng: Rng) -> Spot? {
  require 0 <= spot.x < @width, 0 <= spot.y < @height

  // A drop never climbs, and never steps off the side.
  claim if result is some(next) { 0 <= next.x < @width and spot.y <= next.y < @height }

  // It moves to a neighbor, or drips straight down from an overhang. So does one that leaves.
  claim if result is some(next) {
    (next.x != spot.x or next.y != spot.y)
      and (next.x - spot.x).abs() <= 1
      and (next.y <= spot.y + 1 or (next.x == spot.x and @is_overhang(spot)))
  }

  // No drip gets over a ledge's top without being on it, where it may slide.
  claim if result is some(next) and next.y > spot.y + 1 { not @is_ledge_top(next.x, next.y - 1) }

  // A sliding drop never turns back, so it can't swing to and fro at the bottom of a V.
  claim if result is some(next) and next.y == spot.y { next.heading == next.x - spot.x }
  claim if result is some(next) and spot.heading != 0 and next.heading != 0 {
    next.heading == spot.heading and next.x - spot.x != -spot.heading
  }

  claim if result is none { spot.y == @height - 1 or @is_overhang(spot) }

  below = Spot { x: spot.x, y: spot.y + 1 }
  if below.y == @height { return none }

  rise = @relief(below) - @relief(spot)
  if rise >= @ledge_depth {
    if rng.chance(spills) { below } else { @slide(spot, :top, edit rng) else below }
  } else if rise <= -@ledge_depth {
    @leave_overhang(spot, edit rng)
  } else if spot.is_on_riser {
    Spot { ..below, heading: spot.heading }
  } else {
    @run_down(spot, edit rng)
  }
}

fn Terrain.edge_at(self, spot: Spot) -> Edge? {
  if spot.y == @height - 1 { return none }
  rise = @relief(Spot { x: spot.x, y: spot.y + 1 }) - @relief(spot)
  if rise >= @ledge_depth { :top } else if rise <= -@ledge_depth { :lip } else { none }
}

inline fn Terrain.run_down(self, spot: Spot, edit rng: Rng) -> Spot {
  patch = @patches[@index_of(spot)]
  below = Spot { x: spot.x, y: spot.y + 1 }
  lean = if rng.chance(follows_grain) { Int(patch.lean) } else { stray(patch.roughness, edit rng) }
  aside = Spot { ..below, x: spot.x + lean }

  // It strays into a groove, but not out of one.
  if @is_level_with(spot, aside) and @relief(aside) <= @relief(below) { aside } else { below }
}

// A drop creeps along the lip, and then either curls back to the wall or drips.
fn Terrain.leave_overhang(self, spot: Spot, edit rng: Rng) -> Spot? {
  holds_on = not @patches[@index_of(spot)].is_drip_point and not rng.chance(lets_go)
  if holds_on and @slide(spot, :lip, edit rng) is some(side) { return side }
  if rng.chance(@cling) { Spot { x: spot.x, y: spot.y + 1 } } else { @landing(spot) }
}

// Returns where a drip goes on from. The first cell that sticks out far enough catches it.
fn Terrain.landing(self, spot: Spot) -> Spot? {
  for y in spot.y + 1..@height {
    under = Spot { x: spot.x, y }
    if @relief(spot) - @relief(under) < @ledge_depth { return @top_of(under, spot) }
  }

  none
}

// If the cell that caught a drip is on a ledge's top, returns where a drop running down from the
// lip would first meet that top. On a rounded ledge, that may be several rows up.
fn Terrain.top_of(self, catcher: Spot, lip: Spot) -> Spot {
  claim result == Spot { ..catcher, y: result.y }
  claim if lip.y < catcher.y { lip.y < result.y <= catcher.y }
  claim if result.y > lip.y + 1 { not @is_ledge_top(result.x, result.y - 1) }

  var top = copy catcher
  for y in reverse lip.y + 1..catcher.y {
    rise = @relief(Spot { x: catcher.x, y: y + 1 }) - @relief(Spot { x: catcher.x, y })
    if rise <= 0 { break }
    if rise >= @ledge_depth { top.y = y }
  }

  top
}

// Returns the next cell along a ledge, or none at a corner or where the ledge starts to climb.
inline fn Terrain.slide(self, spot: Spot, edge: Edge, edit rng: Rng) -> Spot? {
  downhill = @downhill(spot)
  var heading = spot.heading
  if heading == 0 {
    heading = if downhill == 0 { either_side(edit rng) } else { downhill }
  }

  if heading == -downhill { return none }

  // It follows the contour that's halfway across its step, or as near to that as its leeway allows.
  leeway = if downhill == 0 { @ledge_depth } else { @leeway_on_slope(spot) }
  half_step = (@relief(Spot { x: spot.x, y: spot.y + 1 }) - @relief(spot)).abs() / 2
  contour = Contour { edge, level: @across(spot, edge) + half_step.clamp(@ledge_depth, leeway) }

  // A step between two level ledges isn't a slope, so there the drop just runs off the end.
  if @onward(spot, heading, contour) is some(along) and (downhill != 0 or @downhill(along) != 0) {
    y = if along.y > spot.y { spot.y + 1 } else { spot.y }
    next = Spot { x: spot.x + heading, y, heading, is_on_riser: along.y > y }
    if (@relief(next) - @relief(spot)).abs() < leeway { return next }
  }

  side = Spot { x: spot.x + heading, y: spot.y, heading }
  if @is_level_with(spot, side) { side } else { none }
}

// A drop doesn't cross the side of a ledge. But where a rounded edge slopes, each column meets it
// at another part of its curve. So the relief may also change by as much as it does in one row.
fn Terrain.leeway_on_slope(self, spot: Spot) -> Int {
  above = Spot { x: spot.x, y: max(spot.y - 1, 0) }
  @ledge_depth + (@relief(spot) - @relief(above)).abs()
}

fn Terrain.downhill(self, spot: Spot) -> Int { @downhills[@index_of(spot)] }

// Returns -1 or 1 if a ledge slopes down to the left or the right here. It's 0 on a level ledge, at
// a peak, at the bottom of a V and on the open wall.
fn Terrain.find_downhill(self, spot: Spot) -> Int {
  edge = @edge_at(spot) else return 0
  own = Contour { edge, level: @across(spot, edge) + @ledge_depth }
  if @downhill_along(spot, own) is some(downhill) { return downhill }

  // Near a sharp crest or the back of a groove, a contour breaks into pieces that show no slope.
  // One at the other end of the flank is whole. The margin keeps it clear of the wall's texture.
  first = @flank_end(spot, edge, -1)
  last = @flank_end(Spot { x: spot.x, y: spot.y + 1 }, edge, 1)
  margin = @ledge_depth.ceil_div(2)
  for level in [@across(first, edge) + margin, @across(last, edge) + 1 - margin] {
    contour = Contour { edge, level }
    var start = copy first
    while not @is_on(start, contour) { start.y += 1 }
    if @downhill_along(start, contour) is some(downhill) { return downhill }
  }

  0
}

// Reads the slope from the tread that a spot is on, or returns none if that's short and joins no
// other.
fn Terrain.downhill_along(self, spot: Spot, contour: Contour) -> Int? {
  (left, right) = (@tread_end(spot, -1, contour), @tread_end(spot, 1, contour))
  if right.x - left.x >= widest_tread { return 0 }
  (to_left, to_right) = (@fall_beyond(left, -1, contour), @fall_beyond(right, 1, contour))
  if to_left == 0 and to_right == 0 { none } else { (to_right - to_left).sign() }
}

// Follows a ledge for as long as it's level, or far enough to know that it's too wide for a tread.
fn Terrain.tread_end(self, spot: Spot, heading: Int, contour: Contour) -> Spot {
  var end = spot
  for _ in 0..widest_tread {
    next = Spot { x: end.x + heading, y: end.y }
    if not @is_on(next, contour) { break }
    end = next
  }

  end
}

// Returns 1 if the ledge steps down from this end of a tread, -1 if it steps up, and otherwise 0.
fn Terrain.fall_beyond(self, end: Spot, heading: Int, contour: Contour) -> Int {
  if @onward(end, heading, contour) is not none { return 1 }
  for y in max(end.y - tallest_riser, 0)..end.y {
    upper = Spot { x: end.x + heading, y }
    if @is_on(upper, contour) and @onward(upper, -heading, contour)?.y == end.y { return -1 }
  }

  0
}

// Returns where a contour is in the next column, if it's level or one step down.
fn Terrain.onward(self, spot: Spot, heading: Int, contour: Contour) -> Spot? {
  x = spot.x + heading
  if not (0 <= x < @width) { return none }

  side = Spot { x, y: spot.y }
  if @is_on(side, contour) { return side }

  // Water can't squeeze between two raised cells that meet at a corner.
  if contour.edge == :top and @is_past(side, contour) { return none }
  for y in spot.y + 1..min(spot.y + 1 + tallest_riser, @height) {
    // The riser has to join the two treads, or they're separate ledges.
    lower = Spot { x, y }
    if @is_past(lower, contour) or not @is_past(Spot { x: spot.x, y }, contour) { break }
    if @is_on(lower, contour) { return lower }
  }

  none
}

// Follows an edge's flank up a column (-1) or down it (1), and stops if the relief turns back.
fn Terrain.flank_end(self, spot: Spot, edge: Edge, way: Int) -> Spot {
  var end = spot
  for _ in 0..flank_rows {
    next = Spot { x: spot.x, y: end.y + way }
    if not (0 <= next.y < @height) or (@across(next, edge) - @across(end, edge)) * way < 0 { break }
    end = next
  }

  end
}

// Says whether a contour runs along the bottom of a cell.
fn Terrain.is_on(self, spot: Spot, contour: Contour) -> Bool {
  below = Spot { x: spot.x, y: spot.y + 1 }
  0 <= spot.x < @width
    and below.y < @height
    and not @is_past(spot, contour)
    and @is_past(below, contour)
}

fn Terrain.is_past(self, spot: Spot, contour: Contour) -> Bool {
  @across(spot, contour.edge) >= contour.level
}

// The relief, with the sign that makes it grow as a drop goes down across this kind of edge.
fn Terrain.across(self, spot: Spot, edge: Edge) -> Int {
  if edge == :top { @relief(spot) } else { -@relief(spot) }
}

fn Terrain.is_level_with(self, spot: Spot, other: Spot) -> Bool {
  0 <= other.x < @width and (@relief(other) - @relief(spot)).abs() < @ledge_depth
}

fn Terrain.relief(self, spot: Spot) -> Int { @patches[@index_of(spot)].relief }

fn stray(roughness: F32, edit rng: Rng) -> Int {
  if rng.chance(roughness) { either_side(edit rng) } else { 0 }
}

fn either_side(edit rng: Rng) -> Int {
  if rng.chance(0.5) { -1 } else { 1 }
}

// Decides where a drop goes next: down the face, along a ledge, or through the air.
import random { Rng }
import ./chemistry { Fraction }
import ./wall { Length, Wall }
import ./weather { Depth, Weather }

// Drops mostly follow the wall's grain and not their own luck. That gathers them into streaks.
const follows_grain = 0.7

// The chance that a drop on top of a ledge goes over its front, at each cell.
const spills = 0.12

// The share of an overhang's cells that drops collect at, and the chance that one lets go
// elsewhere.
const drip_points = 0.12
const lets_go = 0.08

// On a grid, a sloping ledge is a flight of steps. It counts as a slope where its treads are at
// most this many columns wide, and its risers at most this many rows high.
const widest_tread = 4
const tallest_riser = 2

// `heading` is -1 or 1 while the drop slides left or right along a ledge, and otherwise 0.
// `is_on_riser` says that it's partway down from one tread to the next.
pub data Spot { x: Int, y: Int, heading: Int = 0, is_on_riser: Bool = false }
  where -1 <= heading <= 1

// The two places where a drop slides: on top of a ledge, and at the lip of an overhang.
type Edge = top | lip

type Lean = i8 where -1 <= it <= 1

type Patch { relief: i16, lean: Lean, is_drip_point: Bool, roughness: F32 }

pub type Terrain {
  pub readonly width: Length,
  height: Length,
  patches: List<Patch>,
  downhills: List<Lean> = [],  // What `find_downhill` says of each cell.
  ledge_depth: Depth,
  cling: Fraction,
}

pub fn Terrain.new(wall: Wall, weather: Weather, edit rng: Rng) -> Terrain {
  var patches = List<Patch>()
  for cell in wall.cells {
    roughness = F32(wall.chemistry.surfaces[cell.material].material.roughness)
    lean = i8(stray(roughness, edit rng))
    patches.push(Patch {
      relief: cell.relief,
      lean,
      is_drip_point: rng.chance(drip_points),
      roughness,
    })
  }

  var terrain = Terrain {
    width: wall.width,
    height: wall.height,
    patches,
    ledge_depth: weather.ledge_depth,
    cling: weather.cling,
  }

  terrain.downhills = List.filled_by(wall.cells.size, at => {
    i8(terrain.find_downhill(Spot { x: at % wall.width, y: at / wall.width }))
  })

  terrain
}

pub fn Terrain.index_of(self, spot: Spot) -> Size { spot.y * @width + spot.x }

spec fn Terrain.is_overhang(self, spot: Spot) -> Bool {
  @patches.get(spot.y * @width + spot.x) is some(lip)
    and @patches.get((spot.y + 1) * @width + spot.x) is some(under)
    and lip.relief - under.relief >= @ledge_depth
}

// Returns the next cell that a drop touches, or none if it leaves the wall.
pub fn Terrain.next(self, spot: Spot, edit rng: Rng) -> Spot? {
  require 0 <= spot.x < @width, 0 <= spot.y < @height

  // A drop never climbs, and never steps off the side.
  claim if result is some(next) { 0 <= next.x < @width and spot.y <= next.y < @height }

  // It moves to a neighbor, or drips straight down from an overhang. So does one that leaves.
  claim if result is some(next) {
    (next.x != spot.x or next.y != spot.y)
      and (next.x - spot.x).abs() <= 1
      and (next.y <= spot.y + 1 or (next.x == spot.x and @is_overhang(spot)))
  }

  // A sliding drop never turns back, so it can't swing to and fro at the bottom of a V.
  claim if result is some(next) and next.y == spot.y { next.heading == next.x - spot.x }
  claim if result is some(next) and spot.heading != 0 and next.heading != 0 {
    next.heading == spot.heading and next.x - spot.x != -spot.heading
  }

  claim if result is none { spot.y == @height - 1 or @is_overhang(spot) }

  below = Spot { x: spot.x, y: spot.y + 1 }
  if below.y == @height { return none }

  rise = @relief(below) - @relief(spot)
  if rise >= @ledge_depth {
    if rng.chance(spills) { below } else { @slide(spot, edit rng) else below }
  } else if rise <= -@ledge_depth {
    @leave_overhang(spot, edit rng)
  } else if spot.is_on_riser {
    Spot { ..below, heading: spot.heading }
  } else {
    @run_down(spot, edit rng)
  }
}

fn Terrain.edge_at(self, spot: Spot) -> Edge? {
  if spot.y == @height - 1 { return none }
  rise = @relief(Spot { x: spot.x, y: spot.y + 1 }) - @relief(spot)
  if rise >= @ledge_depth { :top } else if rise <= -@ledge_depth { :lip } else { none }
}

inline fn Terrain.run_down(self, spot: Spot, edit rng: Rng) -> Spot {
  patch = @patches[@index_of(spot)]
  below = Spot { x: spot.x, y: spot.y + 1 }
  lean = if rng.chance(follows_grain) { Int(patch.lean) } else { stray(patch.roughness, edit rng) }
  aside = Spot { ..below, x: spot.x + lean }

  // It strays into a groove, but not out of one.
  if @is_level_with(spot, aside) and @relief(aside) <= @relief(below) { aside } else { below }
}

// A drop creeps along the lip, and then either curls back to the wall or drips.
fn Terrain.leave_overhang(self, spot: Spot, edit rng: Rng) -> Spot? {
  holds_on = not @patches[@index_of(spot)].is_drip_point and not rng.chance(lets_go)
  if holds_on and @slide(spot, edit rng) is some(side) { return side }
  if rng.chance(@cling) { Spot { x: spot.x, y: spot.y + 1 } } else { @landing(spot) }
}

// Returns the first cell under a drip that sticks out far enough to catch it.
fn Terrain.landing(self, spot: Spot) -> Spot? {
  for y in spot.y + 1..@height {
    under = Spot { x: spot.x, y }
    if @relief(spot) - @relief(under) < @ledge_depth { return under }
  }

  none
}

// Returns the next cell along a ledge, or none at a corner or where the ledge starts to climb.
inline fn Terrain.slide(self, spot: Spot, edit rng: Rng) -> Spot? {
  downhill = @downhill(spot)
  var heading = spot.heading
  if heading == 0 {
    heading = if downhill == 0 { either_side(edit rng) } else { downhill }
  }

  if heading == -downhill { return none }

  // A step between two level ledges isn't a slope, so there the drop just runs off the end.
  diagonal = Spot { x: spot.x + heading, y: spot.y + 1, heading }
  if @is_level_with(spot, diagonal)
      and @onward(spot, heading) is some(lower)
      and lower.y > spot.y
      and (downhill != 0 or @downhill(lower) != 0) {
    return Spot { ..diagonal, is_on_riser: lower.y > diagonal.y }
  }

  side = Spot { x: spot.x + heading, y: spot.y, heading }
  if @is_level_with(spot, side) { side } else { none }
}

fn Terrain.downhill(self, spot: Spot) -> Int { @downhills[@index_of(spot)] }

// Returns -1 or 1 if a ledge slopes down to the left or the right here. It's 0 on a level ledge, at
// a peak, at the bottom of a V and on the open wall.
fn Terrain.find_downhill(self, spot: Spot) -> Int {
  if @edge_at(spot) is none { return 0 }
  (left, right) = (@tread_end(spot, -1), @tread_end(spot, 1))
  if right.x - left.x >= widest_tread { return 0 }
  (@fall_beyond(right, 1) - @fall_beyond(left, -1)).sign()
}

// Follows a ledge for as long as it's level, or far enough to know that it's too wide for a tread.
fn Terrain.tread_end(self, spot: Spot, heading: Int) -> Spot {
  var end = spot
  for _ in 0..widest_tread {
    next = @onward(end, heading) else break
    if next.y != end.y { break }
    end = next
  }

  end
}

// Returns 1 if the ledge steps down from this end of a tread, -1 if it steps up, and otherwise 0.
fn Terrain.fall_beyond(self, end: Spot, heading: Int) -> Int {
  if @onward(end, heading) is not none { return 1 }
  for y in max(end.y - tallest_riser, 0)..end.y {
    upper = Spot { x: end.x + heading, y }
    if @is_level_with(end, upper)
        and @edge_at(upper) == @edge_at(end)
        and @onward(upper, -heading)?.y == end.y {
      return -1
    }
  }

  0
}

// Returns where the same edge of a ledge is in the next column, if it's level or one step down.
fn Terrain.onward(self, spot: Spot, heading: Int) -> Spot? {
  x = spot.x + heading
  if not (0 <= x < @width) { return none }

  edge = @edge_at(spot)
  side = Spot { x, y: spot.y }
  if @is_level_with(spot, side) and @edge_at(side) == edge { return side }

  // Water can't squeeze between two raised cells that meet at a corner.
  if edge == :top and @relief(side) - @relief(spot) >= @ledge_depth { return none }
  for y in spot.y + 1..min(spot.y + 1 + tallest_riser, @height) {
    // The riser has to join the two treads, or they're separate ledges.
    lower = Spot { x, y }
    if not @is_level_with(spot, lower) or @is_level_with(spot, Spot { x: spot.x, y }) { break }
    if @edge_at(lower) is some(found) {
      return if found == edge { lower } else { none }
    }
  }

  none
}

fn Terrain.is_level_with(self, spot: Spot, other: Spot) -> Bool {
  0 <= other.x < @width and (@relief(other) - @relief(spot)).abs() < @ledge_depth
}

fn Terrain.relief(self, spot: Spot) -> Int { @patches[@index_of(spot)].relief }

fn stray(roughness: F32, edit rng: Rng) -> Int {
  if rng.chance(roughness) { either_side(edit rng) } else { 0 }
}

fn either_side(edit rng: Rng) -> Int {
  if rng.chance(0.5) { -1 } else { 1 }
}

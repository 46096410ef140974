// Decides where a drop goes next: down the face, along a ledge, or through the air.
import random { Rng }
import ./chemistry { Fraction }
import ./relief { Contour, Edge, Relief, Spot, tallest_riser }
import ./wall { Wall }
import ./weather { Weather }

// Drops mostly follow the wall's grain and not their own luck. That gathers them into streaks.
const follows_grain = 0.7

// The chance that a drop on top of a ledge goes over its front, at each cell.
const spills = 0.12

// The share of an overhang's cells that drops collect at, and the chance that one lets go
// elsewhere.
const drip_points = 0.12
const lets_go = 0.08

// On a grid, a sloping ledge is a flight of steps. It counts as a slope where its treads are at
// most this many columns wide.
const widest_tread = 4

// A rounded edge is spread over several rows, its flank. This many count on each side of a step.
const flank_rows = 4

type Lean = i8 where -1 <= it <= 1

type Patch { lean: Lean, is_drip_point: Bool, roughness: F32 }

pub type Terrain {
  pub readonly relief: Relief,
  patches: List<Patch>,
  downhills: List<Lean> = [],  // What `find_downhill` says of each cell.
  cling: Fraction,
}

pub fn Terrain.new(wall: Wall, weather: Weather, edit rng: Rng) -> Terrain {
  var patches = List<Patch>()
  for cell in wall.cells {
    roughness = F32(wall.chemistry.surfaces[cell.material].material.roughness)
    lean = i8(stray(roughness, edit rng))
    patches.push(Patch { lean, is_drip_point: rng.chance(drip_points), roughness })
  }

  var terrain = Terrain { relief: Relief(wall, weather.ledge_depth), patches, cling: weather.cling }
  terrain.downhills = List.filled_by(wall.cells.size, at => {
    i8(terrain.find_downhill(Spot { x: at % wall.width, y: at / wall.width }))
  })

  terrain
}

// Returns the next cell that a drop touches, or none if it leaves the wall.
pub fn Terrain.next(self, spot: Spot, edit rng: Rng) -> Spot? {
  require 0 <= spot.x < @relief.width, 0 <= spot.y < @relief.height

  // A drop never climbs, and never steps off the side.
  claim if result is some(next) {
    0 <= next.x < @relief.width and spot.y <= next.y < @relief.height
  }

  // It moves to a neighbor, or drips straight down from an overhang. So does one that leaves.
  claim if result is some(next) {
    (next.x != spot.x or next.y != spot.y)
      and (next.x - spot.x).abs() <= 1
      and (next.y <= spot.y + 1 or (next.x == spot.x and @relief.is_overhang(spot)))
  }

  // No drip gets over a ledge's top without being on it, where it may slide.
  claim if result is some(next) and next.y > spot.y + 1 {
    not @relief.is_ledge_top(next.x, next.y - 1)
  }

  // A sliding drop never turns back, so it can't swing to and fro at the bottom of a V.
  claim if result is some(next) and next.y == spot.y { next.heading == next.x - spot.x }
  claim if result is some(next) and spot.heading != 0 and next.heading != 0 {
    next.heading == spot.heading and next.x - spot.x != -spot.heading
  }

  claim if result is none { spot.y == @relief.height - 1 or @relief.is_overhang(spot) }

  if spot.y == @relief.height - 1 { return none }

  match @relief.edge_at(spot) {
    some(:top) => @meet_top(spot, edit rng)
    some(:lip) => @leave_overhang(spot, edit rng)
    none if spot.is_on_riser => Spot { ..spot.below(), heading: spot.heading }
    none => @run_down(spot, edit rng)
  }
}

inline fn Terrain.run_down(self, spot: Spot, edit rng: Rng) -> Spot {
  patch = @patches[@relief.index_of(spot)]
  below = spot.below()
  lean = if rng.chance(follows_grain) { Int(patch.lean) } else { stray(patch.roughness, edit rng) }
  aside = Spot { ..below, x: spot.x + lean }

  // It strays into a groove, but not out of one.
  if @relief.is_level_with(spot, aside) and @relief.at(aside) <= @relief.at(below) {
    aside
  } else {
    below
  }
}

// A drop slides along the top of a ledge, until it goes over the front or can get no further.
inline fn Terrain.meet_top(self, spot: Spot, edit rng: Rng) -> Spot {
  if rng.chance(spills) { spot.below() } else { @slide(spot, :top, edit rng) else spot.below() }
}

// A drop creeps along the lip, and then either curls back to the wall or drips.
fn Terrain.leave_overhang(self, spot: Spot, edit rng: Rng) -> Spot? {
  holds_on = not @patches[@relief.index_of(spot)].is_drip_point and not rng.chance(lets_go)
  if holds_on and @slide(spot, :lip, edit rng) is some(side) { return side }
  if rng.chance(@cling) { spot.below() } else { @landing(spot) }
}

// Returns where a drip goes on from. The first cell that sticks out far enough catches it.
fn Terrain.landing(self, spot: Spot) -> Spot? {
  for y in spot.y + 1..@relief.height {
    under = Spot { x: spot.x, y }
    if @relief.at(spot) - @relief.at(under) < @relief.ledge_depth { return @top_of(under, spot) }
  }

  none
}

// If the cell that caught a drip is on a ledge's top, returns where a drop running down from the
// lip would first meet that top. On a rounded ledge, that may be several rows up.
fn Terrain.top_of(self, catcher: Spot, lip: Spot) -> Spot {
  claim result == Spot { ..catcher, y: result.y }
  claim if lip.y < catcher.y { lip.y < result.y <= catcher.y }
  claim if result.y > lip.y + 1 { not @relief.is_ledge_top(result.x, result.y - 1) }

  var top = copy catcher
  for y in reverse lip.y + 1..catcher.y {
    above = Spot { x: catcher.x, y }
    if @relief.step_below(above) <= 0 { break }
    if @relief.edge_at(above) == :top { top.y = y }
  }

  top
}

// Returns the next cell along a ledge, or none at a corner or where the ledge starts to climb.
inline fn Terrain.slide(self, spot: Spot, edge: Edge, edit rng: Rng) -> Spot? {
  downhill = @downhill(spot)
  var heading = spot.heading
  if heading == 0 {
    heading = if downhill == 0 { either_side(edit rng) } else { downhill }
  }

  if heading == -downhill { return none }

  // It follows the contour that's halfway across its step, or as near to that as its leeway allows.
  leeway = if downhill == 0 { @relief.ledge_depth } else { @leeway_on_slope(spot) }
  half_step = @relief.step_below(spot).abs() / 2
  contour = Contour {
    edge,
    level: @relief.across(spot, edge) + half_step.clamp(@relief.ledge_depth, leeway),
  }

  // A step between two level ledges isn't a slope, so there the drop just runs off the end.
  if @relief.onward(spot, heading, contour) is some(along)
      and (downhill != 0 or @downhill(along) != 0) {
    y = if along.y > spot.y { spot.y + 1 } else { spot.y }
    next = Spot { x: spot.x + heading, y, heading, is_on_riser: along.y > y }
    if (@relief.at(next) - @relief.at(spot)).abs() < leeway { return next }
  }

  side = Spot { x: spot.x + heading, y: spot.y, heading }
  if @relief.is_level_with(spot, side) { side } else { none }
}

// A drop doesn't cross the side of a ledge. But where a rounded edge slopes, each column meets it
// at another part of its curve. So the relief may also change by as much as it does in one row.
fn Terrain.leeway_on_slope(self, spot: Spot) -> Int {
  above = Spot { x: spot.x, y: max(spot.y - 1, 0) }
  @relief.ledge_depth + (@relief.at(spot) - @relief.at(above)).abs()
}

fn Terrain.downhill(self, spot: Spot) -> Int { @downhills[@relief.index_of(spot)] }

// Returns -1 or 1 if a ledge slopes down to the left or the right here. It's 0 on a level ledge, at
// a peak, at the bottom of a V and on the open wall.
fn Terrain.find_downhill(self, spot: Spot) -> Int {
  edge = @relief.edge_at(spot) else return 0
  own = Contour { edge, level: @relief.across(spot, edge) + @relief.ledge_depth }
  if @downhill_along(spot, own) is some(downhill) { return downhill }

  // Near a sharp crest or the back of a groove, a contour breaks into pieces that show no slope.
  // One at the other end of the flank is whole. The margin keeps it clear of the wall's texture.
  first = @flank_end(spot, edge, -1)
  last = @flank_end(spot.below(), edge, 1)
  margin = @relief.ledge_depth.ceil_div(2)
  for level in [@relief.across(first, edge) + margin, @relief.across(last, edge) + 1 - margin] {
    contour = Contour { edge, level }
    var start = copy first
    while not @relief.is_on(start, contour) { start.y += 1 }
    if @downhill_along(start, contour) is some(downhill) { return downhill }
  }

  0
}

// Reads the slope from the tread that a spot is on, or returns none if that's short and joins no
// other.
fn Terrain.downhill_along(self, spot: Spot, contour: Contour) -> Int? {
  (left, right) = (@tread_end(spot, -1, contour), @tread_end(spot, 1, contour))
  if right.x - left.x >= widest_tread { return 0 }
  (to_left, to_right) = (@fall_beyond(left, -1, contour), @fall_beyond(right, 1, contour))
  if to_left == 0 and to_right == 0 { none } else { (to_right - to_left).sign() }
}

// Follows a ledge for as long as it's level, or far enough to know that it's too wide for a tread.
fn Terrain.tread_end(self, spot: Spot, heading: Int, contour: Contour) -> Spot {
  var end = spot
  for _ in 0..widest_tread {
    next = Spot { x: end.x + heading, y: end.y }
    if not @relief.is_on(next, contour) { break }
    end = next
  }

  end
}

// Returns 1 if the ledge steps down from this end of a tread, -1 if it steps up, and otherwise 0.
fn Terrain.fall_beyond(self, end: Spot, heading: Int, contour: Contour) -> Int {
  if @relief.onward(end, heading, contour) is not none { return 1 }
  for y in max(end.y - tallest_riser, 0)..end.y {
    upper = Spot { x: end.x + heading, y }
    if @relief.is_on(upper, contour) and @relief.onward(upper, -heading, contour)?.y == end.y {
      return -1
    }
  }

  0
}

// Follows an edge's flank up a column (-1) or down it (1), and stops if the relief turns back.
fn Terrain.flank_end(self, spot: Spot, edge: Edge, way: Int) -> Spot {
  var end = spot
  for _ in 0..flank_rows {
    next = Spot { x: spot.x, y: end.y + way }
    if not (0 <= next.y < @relief.height)
        or (@relief.across(next, edge) - @relief.across(end, edge)) * way < 0 {
      break
    }

    end = next
  }

  end
}

fn stray(roughness: F32, edit rng: Rng) -> Int {
  if rng.chance(roughness) { either_side(edit rng) } else { 0 }
}

fn either_side(edit rng: Rng) -> Int {
  if rng.chance(0.5) { -1 } else { 1 }
}

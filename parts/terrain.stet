// Decides where a drop goes next: down the face, along a ledge, or through the air.
import random { Rng }
import ./chemistry { Fraction }
import ./relief { Contour, Edge, Relief, Spot }
import ./slopes { Downhill, downhill_at }
import ./wall { Wall }
import ./weather { Weather }

// Drops mostly follow the wall's grain and not their own luck. That gathers them into streaks.
const follows_grain = 0.7

// The chance that a drop on top of a ledge goes over its front, at each cell.
const goes_over = 0.12

// The share of an overhang's cells that drops collect at, and the chance that one lets go
// elsewhere.
const drip_points = 0.12
const lets_go = 0.08

// Where the wall's fine grain leads a drop from a cell: left (-1), right (1) or straight down.
type Grain = i8 where -1 <= it <= 1

// What a drop needs to know of one cell. It has the edge so that most steps don't read the relief,
// which is a second place in memory. Reading both made a large wall 15% slower to age.
type Patch { edge: Edge?, downhill: Downhill, grain: Grain, is_drip_point: Bool, roughness: F32 }

pub type Terrain { pub readonly relief: Relief, patches: List<Patch>, cling: Fraction }

pub fn Terrain.new(wall: Wall, weather: Weather, edit rng: Rng) -> Terrain {
  relief = Relief(wall, weather.ledge_depth)
  patches = List.filled_by(wall.cells.size, at => {
    spot = Spot { x: at % wall.width, y: at / wall.width }
    edge = relief.edge_at(spot)
    downhill = if edge is some(ledge) { downhill_at(relief, spot, ledge) } else { 0 }
    roughness = F32(wall.chemistry.surfaces[wall.cells[at].material].material.roughness)
    grain = i8(stray(roughness, edit rng))
    Patch { edge, downhill, grain, is_drip_point: rng.chance(drip_points), roughness }
  })

  Terrain { relief, patches, cling: weather.cling }
}

// Returns the next cell that a drop touches, or none if it leaves the wall.
pub fn Terrain.next(self, spot: Spot, edit rng: Rng) -> Spot? {
  require 0 <= spot.x < @relief.width, 0 <= spot.y < @relief.height

  // A drop never climbs, and never steps off the side.
  claim if result is some(next) {
    0 <= next.x < @relief.width and spot.y <= next.y < @relief.height
  }

  // It moves to a neighbor, or drips straight down from an overhang. So does one that leaves.
  claim if result is some(next) {
    (next.x != spot.x or next.y != spot.y)
      and (next.x - spot.x).abs() <= 1
      and (next.y <= spot.y + 1 or (next.x == spot.x and @relief.is_overhang(spot)))
  }

  // No drip gets over a ledge's top without being on it, where it may slide.
  claim if result is some(next) and next.y > spot.y + 1 {
    not @relief.is_ledge_top(next.x, next.y - 1)
  }

  // A sliding drop never turns back, so it can't swing to and fro at the bottom of a V.
  claim if result is some(next) and next.y == spot.y { next.heading == next.x - spot.x }
  claim if result is some(next) and spot.heading != 0 and next.heading != 0 {
    next.heading == spot.heading and next.x - spot.x != -spot.heading
  }

  claim if result is none { spot.y == @relief.height - 1 or @relief.is_overhang(spot) }

  if spot.y == @relief.height - 1 { return none }

  match @patch(spot).edge {
    some(:top) => @meet_top(spot, edit rng)
    some(:lip) => @leave_overhang(spot, edit rng)
    none if spot.is_on_riser => Spot { ..spot.below(), heading: spot.heading }
    none => @run_down(spot, edit rng)
  }
}

inline fn Terrain.run_down(self, spot: Spot, edit rng: Rng) -> Spot {
  patch = @patch(spot)
  below = spot.below()
  way = if rng.chance(follows_grain) { Int(patch.grain) } else { stray(patch.roughness, edit rng) }
  if way == 0 { return below }

  // It strays into a groove, but not out of one.
  aside = Spot { ..below, x: spot.x + way }
  if @relief.is_level_with(spot, aside) and @relief.at(aside) <= @relief.at(below) {
    aside
  } else {
    below
  }
}

// A drop slides along the top of a ledge, until it goes over the front or can get no further.
inline fn Terrain.meet_top(self, spot: Spot, edit rng: Rng) -> Spot {
  if rng.chance(goes_over) { spot.below() } else { @slide(spot, :top, edit rng) else spot.below() }
}

// A drop creeps along the lip, and then either curls back to the wall or drips.
fn Terrain.leave_overhang(self, spot: Spot, edit rng: Rng) -> Spot? {
  holds_on = not @patch(spot).is_drip_point and not rng.chance(lets_go)
  if holds_on and @slide(spot, :lip, edit rng) is some(side) { return side }
  if rng.chance(@cling) { spot.below() } else { @landing(spot) }
}

// Returns where a drip goes on from. The first cell that sticks out far enough catches it.
fn Terrain.landing(self, spot: Spot) -> Spot? {
  for y in spot.y + 1..@relief.height {
    under = Spot { x: spot.x, y }
    if @relief.at(spot) - @relief.at(under) < @relief.ledge_depth { return @top_of(under, spot) }
  }

  none
}

// If the cell that caught a drip is on a ledge's top, returns where a drop running down from the
// lip would first meet that top. On a rounded ledge, that may be several rows up.
fn Terrain.top_of(self, catcher: Spot, lip: Spot) -> Spot {
  proved require catcher.y < @relief.height

  claim result == Spot { ..catcher, y: result.y }
  claim if lip.y < catcher.y { lip.y < result.y <= catcher.y }
  claim if result.y > lip.y + 1 { not @relief.is_ledge_top(result.x, result.y - 1) }

  var top = copy catcher
  for y in reverse lip.y + 1..catcher.y {
    above = Spot { x: catcher.x, y }
    if @relief.step_below(above) <= 0 { break }
    if @relief.edge_at(above) == :top { top.y = y }
  }

  top
}

// Returns the next cell along a ledge, or none at a corner or where the ledge starts to climb.
inline fn Terrain.slide(self, spot: Spot, edge: Edge, edit rng: Rng) -> Spot? {
  downhill = @downhill(spot)
  if downhill == 0 {
    heading = if spot.heading == 0 { either_side(edit rng) } else { spot.heading }
    @slide_on_level(spot, edge, heading)
  } else if spot.heading == -downhill {
    none
  } else {
    @slide_down_slope(spot, edge, downhill)
  }
}

// On a level ledge, a drop goes straight along its row. The one exception is at the ledge's end, if
// a slope goes on down from there. A step down to another level ledge isn't a slope.
inline fn Terrain.slide_on_level(self, spot: Spot, edge: Edge, heading: Int) -> Spot? {
  if @relief.onward(spot, heading, @relief.contour_at(spot, edge)) is some(tread)
      and tread.y > spot.y
      and @downhill(tread) != 0 {
    onto_slope = step_toward(tread, spot, heading)
    if @relief.is_level_with(spot, onto_slope) { return onto_slope }
  }

  @along_row(spot, heading)
}

// On a slope, a drop follows a contour from one tread to the next. That's the contour halfway
// across its step, or as near to that as its leeway allows. Where it can't, it runs off along its
// row.
inline fn Terrain.slide_down_slope(self, spot: Spot, edge: Edge, heading: Int) -> Spot? {
  leeway = @leeway_on_slope(spot)
  halfway = (@relief.step_below(spot).abs() / 2).clamp(@relief.ledge_depth, leeway)
  contour = Contour { edge, level: @relief.across(spot, edge) + halfway }
  if @relief.onward(spot, heading, contour) is some(tread) {
    next = step_toward(tread, spot, heading)
    if (@relief.at(next) - @relief.at(spot)).abs() < leeway { return next }
  }

  @along_row(spot, heading)
}

// Moves a drop into the next column, and no more than one row down, so it may stop on a riser.
fn step_toward(tread: Spot, from: Spot, heading: Int) -> Spot {
  y = if tread.y > from.y { from.y + 1 } else { from.y }
  Spot { x: from.x + heading, y, heading, is_on_riser: tread.y > y }
}

// Returns the cell beside a drop, unless the side of a ledge or of the wall is in the way.
inline fn Terrain.along_row(self, spot: Spot, heading: Int) -> Spot? {
  side = Spot { x: spot.x + heading, y: spot.y, heading }
  if @relief.is_level_with(spot, side) { side } else { none }
}

// A drop doesn't cross the side of a ledge. But where a rounded edge slopes, each column meets it
// at another part of its curve. So the relief may also change by as much as it does in one row.
fn Terrain.leeway_on_slope(self, spot: Spot) -> Int {
  above = Spot { x: spot.x, y: max(spot.y - 1, 0) }
  @relief.ledge_depth + (@relief.at(spot) - @relief.at(above)).abs()
}

fn Terrain.patch(self, spot: Spot) -> Patch { @patches[@relief.index_of(spot)] }

fn Terrain.downhill(self, spot: Spot) -> Int { @patch(spot).downhill }

fn stray(roughness: F32, edit rng: Rng) -> Int {
  if rng.chance(roughness) { either_side(edit rng) } else { 0 }
}

fn either_side(edit rng: Rng) -> Int {
  if rng.chance(0.5) { -1 } else { 1 }
}

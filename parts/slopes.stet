// Reads from a wall's contours which way each ledge slopes. That's done once, before any drop runs.
import ./relief { Contour, Edge, Relief, Spot, tallest_riser }

// A flight of steps counts as a slope where its treads are at most this many columns wide.
const widest_tread = 4

// A rounded edge is spread over several rows, its flank. This many count on each side of a step.
const flank_rows = 4

// It's -1 or 1 where a ledge slopes down to the left or the right. It's 0 on a level ledge, at a
// peak, at the bottom of a V and on the open wall.
pub type Downhill = i8 where -1 <= it <= 1

// Reads the slope of the edge that's at the bottom of a cell.
pub fn downhill_at(relief: Relief, spot: Spot, edge: Edge) -> Downhill {
  own = relief.contour_at(spot, edge)
  downhill_along(relief, spot, own) else downhill_of_flank(relief, spot, edge) else 0
}

// Near a sharp crest or the back of a groove, a contour breaks into pieces that show no slope. One
// at the other end of the flank is whole. The margin keeps it clear of the wall's texture.
fn downhill_of_flank(relief: Relief, spot: Spot, edge: Edge) -> Downhill? {
  first = flank_end(relief, spot, edge, -1)
  last = flank_end(relief, spot.below(), edge, 1)
  margin = relief.ledge_depth.ceil_div(2)
  for level in [relief.across(first, edge) + margin, relief.across(last, edge) + 1 - margin] {
    contour = Contour { edge, level }
    start = crossing(relief, first, last, contour)
    if downhill_along(relief, start, contour) is some(downhill) { return downhill }
  }

  none
}

// Finds where a contour crosses a flank. A flank includes its ledge's step, so it's at least as
// deep as the margin. Each level that's tried is therefore past its first cell, and not past its
// last.
fn crossing(relief: Relief, first: Spot, last: Spot, contour: Contour) -> Spot {
  for y in first.y..last.y {
    spot = Spot { x: first.x, y }
    if relief.is_on(spot, contour) { return spot }
  }

  panic("a contour whose level is between a flank's ends crosses it")
}

// Follows an edge's flank up a column (-1) or down it (1), and stops if the relief turns back.
fn flank_end(relief: Relief, spot: Spot, edge: Edge, way: Int) -> Spot {
  var end = spot
  for _ in 0..flank_rows {
    next = Spot { x: spot.x, y: end.y + way }
    if not (0 <= next.y < relief.height) { break }
    if (relief.across(next, edge) - relief.across(end, edge)) * way < 0 { break }
    end = next
  }

  end
}

// Reads the slope from the tread that a spot is on, or returns none if that's short and joins no
// other.
fn downhill_along(relief: Relief, spot: Spot, contour: Contour) -> Downhill? {
  left = tread_end(relief, spot, -1, contour)
  right = tread_end(relief, spot, 1, contour)
  if right.x - left.x >= widest_tread { return 0 }

  to_left = fall_beyond(relief, left, -1, contour)
  to_right = fall_beyond(relief, right, 1, contour)
  if to_left == 0 and to_right == 0 { none } else { i8((to_right - to_left).sign()) }
}

// Follows a ledge for as long as it's level, or far enough to know that it's too wide for a tread.
fn tread_end(relief: Relief, spot: Spot, heading: Int, contour: Contour) -> Spot {
  var end = spot
  for _ in 0..widest_tread {
    next = Spot { x: end.x + heading, y: end.y }
    if not relief.is_on(next, contour) { break }
    end = next
  }

  end
}

// Returns 1 if the ledge steps down from this end of a tread, -1 if it steps up, and otherwise 0.
fn fall_beyond(relief: Relief, end: Spot, heading: Int, contour: Contour) -> Int {
  if relief.onward(end, heading, contour) is not none { return 1 }
  for y in max(end.y - tallest_riser, 0)..end.y {
    upper = Spot { x: end.x + heading, y }
    if relief.is_on(upper, contour) and relief.onward(upper, -heading, contour)?.y == end.y {
      return -1
    }
  }

  0
}

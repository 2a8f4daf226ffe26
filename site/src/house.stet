// Cuts the outline of a house into level bands, each with its true share of the area. The roof's
// peak is at (0, 0), and y runs down.

const roof_height = 90.0
const roof_reach = 120.0
const wall_height = 130.0
const wall_reach = 100.0

const roof_area = roof_height * roof_reach
const area = roof_area + 2.0 * wall_reach * wall_height

pub type Point = (F64, F64)

// Returns the corners of the band between two shares of the area, from 0 at the peak to 1 at the
// ground.
pub fn band(from: F64, to: F64) -> List<Point> {
  (top, bottom) = (level(from), level(to))
  var right: List<Point> = [(reach_at(top), top)]
  if top < roof_height <= bottom {
    right.extend([(roof_reach, roof_height), (wall_reach, roof_height)])
  }

  right.push((reach_at(bottom), bottom))
  right + right.reversed().map(((x, y)) => (-x, y))
}

// Returns the y that has this share of the area above it.
fn level(share: F64) -> F64 {
  above = share * area
  if above < roof_area { return roof_height * (above / roof_area).sqrt() }
  roof_height + (above - roof_area) / (2.0 * wall_reach)
}

// Returns how far the house reaches to each side of its middle.
fn reach_at(y: F64) -> F64 {
  if y < roof_height { roof_reach * y / roof_height } else { wall_reach }
}

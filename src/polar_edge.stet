// On a flat map, a ring can have an edge along a pole. On the globe that's just the pole, so it has
// no longitudes of its own, and no short or long way around.
import ./sphere { Point, Pole }

pub fn is_along_pole(start: Point, end: Point) -> Bool {
  start.latitude.abs() == 90.0 and end.latitude == start.latitude
}

pub fn touches_both_poles(corners: [Point]) -> Bool {
  corners.any(corner => corner.latitude == 90.0) and corners.any(corner => corner.latitude == -90.0)
}

// Returns the pole that a ring follows, which means that it has an edge along that pole and doesn't
// touch the other. Such a ring never encloses the other pole, whichever way around the edge goes.
// No corner may be repeated, since that would look like an edge.
pub fn followed_pole(corners: [Point]) -> Pole? {
  for index, start in corners {
    if not is_along_pole(start, corners[(index + 1) % corners.size]) { continue }
    if touches_both_poles(corners) { return none }
    return if start.latitude > 0.0 { :north } else { :south }
  }

  none
}

// On a flat map, a ring can have an edge along a pole. On the globe that's just the pole, so it has
// no longitudes of its own, and no short or long way around.
import ./longitudes { Span }
import ./path { turns }
import ./sphere { Point, Pole }

pub fn is_along_pole(start: Point, end: Point) -> Bool {
  start.latitude.abs() == 90.0 and end.latitude == start.latitude
}

pub fn touches_both_poles(corners: [Point]) -> Bool {
  corners.any(corner => corner.latitude == 90.0) and corners.any(corner => corner.latitude == -90.0)
}

// Returns the pole that a ring follows, which means that it has an edge along that pole and doesn't
// touch the other. Such a ring never encloses the other pole, whichever way around the edge goes.
// No corner may be repeated, since that would look like an edge.
pub fn followed_pole(corners: [Point]) -> Pole? {
  for index, start in corners {
    if not is_along_pole(start, corners[(index + 1) % corners.size]) { continue }
    if touches_both_poles(corners) { return none }
    return if start.latitude > 0.0 { :north } else { :south }
  }

  none
}

// Returns the longitudes of a path's other edges. There's a span for each stretch between two edges
// along a pole, and they may overlap.
pub fn edge_longitudes(path: [Point]) -> List<Span> {
  var spans = split_at_poles(path)
  begins_mid_stretch = not is_along_pole(path[0], path[1])
    and not is_along_pole(path[path.size - 2], path[path.size - 1])
  if begins_mid_stretch and spans.size > 1 and spans.pop() is some(last) {
    // The last span and the first are the two halves of that stretch.
    shift = 360.0 * turns(path)
    spans[0] = spans[0].widened_to(last.west - shift).widened_to(last.east - shift)
  }

  spans
}

// Returns the spans in order, from where the path begins to where it ends.
fn split_at_poles(path: [Point]) -> List<Span> {
  var spans = List<Span>(), stretch: Span? = none
  for index in 1..path.size {
    (start, end) = (path[index - 1], path[index])
    if not is_along_pole(start, end) {
      so_far = stretch else Span { west: start.longitude, east: start.longitude }
      stretch = so_far.widened_to(end.longitude)
    } else if stretch.take() is some(span) {
      spans.push(span)
    }
  }

  if stretch is some(last) { spans.push(last) }
  spans
}

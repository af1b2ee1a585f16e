// On a flat map, a ring takes in a pole by running along a meridian to it and back, as a box around
// a polar cap does. On the globe that's no edge, since the ring's inside is on both sides of it.
import ./sphere { Point, Pole, follows_meridian, is_on_meridian }

// It runs along a meridian, from the pole to the latitude where it meets the ring's real edge.
pub data Seam { pole: Pole, longitude: F64, foot: F64 }

// The foot is on the real edge, so it doesn't count.
pub fn Seam.has(self, point: Point) -> Bool {
  point.latitude == @pole.latitude
    or (is_on_meridian(point, @longitude) and is_nearer(@pole, point.latitude, @foot))
}

// Returns what's left of a short piece of its ring without the seam, or none if that's nothing.
pub fn Seam.trim(self, start: Point, end: Point) -> (Point, Point)? {
  if @has(start) and @has(end) { return none }
  if not follows_meridian(start, end) { return (start, end) }
  (@stop_at_foot(start), @stop_at_foot(end))
}

fn Seam.stop_at_foot(self, point: Point) -> Point {
  if @has(point) { Point { ..point, latitude: @foot } } else { point }
}

fn is_nearer(pole: Pole, latitude: F64, other: F64) -> Bool {
  if pole == :north { latitude > other } else { latitude < other }
}

// Returns none unless the pole is inside the ring, and the ring only goes there along one meridian.
// `around` is the pole that the path goes around, if it does.
pub fn find(path: [Point], around: Pole?, pole: Pole) -> Seam? {
  claim if result is some(seam) {
    seam.pole == pole and any corner in path { corner.latitude == pole.latitude }
  }

  if not path.any(corner => corner.latitude == pole.latitude) { return none }

  var legs = List<Point>(), degrees_along_pole = 0.0
  for index in 1..path.size {
    (start, end) = (path[index - 1], path[index])
    if start.latitude == pole.latitude and end.latitude == pole.latitude {
      degrees_along_pole += end.longitude - start.longitude
    } else if start.latitude == pole.latitude or end.latitude == pole.latitude {
      if not follows_meridian(start, end) { return none }
      legs.push(start)
    }
  }

  // The pole is inside if the ring, without the seam, would go around it.
  is_inside = if degrees_along_pole.abs() > 180.0 { around is none } else { around == pole }
  longitude = (try legs.first()).longitude
  if not is_inside or not legs.all(point => is_on_meridian(point, longitude)) { return none }
  Seam { pole, longitude, foot: try find_foot(path, pole, longitude) }
}

// Returns the latitude nearest the pole, but not at it, where the path leaves the meridian.
fn find_foot(path: [Point], pole: Pole, longitude: F64) -> F64? {
  var latitudes = List<F64>()
  for index in 1..path.size {
    (start, end) = (path[index - 1], path[index])
    if follows_meridian(start, end) { continue }
    for corner in [start, end] {
      if corner.latitude != pole.latitude and is_on_meridian(corner, longitude) {
        latitudes.push(corner.latitude)
      }
    }
  }

  if pole == :north { latitudes.max() } else { latitudes.min() }
}

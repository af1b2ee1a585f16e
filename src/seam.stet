// On a flat map, a ring may run along a meridian where the globe has no edge, since the ring's
// inside is on both sides of the run. That's a seam, and there are two ways to get one:
// - A ring takes in a pole by running to it and back, as a box around a polar cap does.
// - A belt around the globe has two sides that are a whole turn apart, and so meet.
import ./polar_edge { is_along_pole }
import ./sphere { Point, Pole, follows_meridian, is_on_meridian, rounding_error }

// It lies between two latitudes, and doesn't include them. A polar seam, which takes in a pole, has
// no limit on that side, since rounding can put a point along an edge a hair past the pole.
pub data Seam { longitude: F64, south: F64, north: F64, pole: Pole? = none }

// Returns a path's seams. `around` is the pole that the path goes around, if it does.
//
// They're in order from south to north, by either limit. That holds although a cap's polar seam
// overlaps the seam where its sides meet, since those sides meet at least as far as its foot.
pub fn find(path: [Point], around: Pole?) -> List<Seam> {
  claim every seam in result {
    if seam.pole is some(pole) {
      any corner in path { corner.latitude == pole.latitude }
    }
  }

  var seams: List<Seam> = if around is none { where_sides_meet(path) } else { [] }
  if find_polar(path, around, :south) is some(seam) { seams.insert(0, seam) }
  if find_polar(path, around, :north) is some(seam) { seams.push(seam) }
  seams
}

// Returns the one of a ring's seams that takes in this pole, if any does.
pub fn taking_in(seams: [Seam], pole: Pole) -> Seam? {
  outermost = try if pole == :north { seams.last() } else { seams.first() }
  if outermost.pole == pole { outermost } else { none }
}

// Returns true if the point is on a polar seam, or anywhere along that seam's pole.
pub fn is_on_polar_seam(seams: [Seam], point: Point) -> Bool {
  is_on_seam_to(seams, :north, point) or is_on_seam_to(seams, :south, point)
}

fn is_on_seam_to(seams: [Seam], pole: Pole, point: Point) -> Bool {
  seam = taking_in(seams, pole) else return false
  point.latitude == pole.latitude
    or (is_on_meridian(point, seam.longitude) and seam.south < point.latitude < seam.north)
}

// Visits what's left of a short piece of a ring without its seams, in the piece's own direction.
pub fn for_each_part(seams: [Seam], start: Point, end: Point, visit: fn(Point, Point)) {
  if seams.is_empty() { return visit(start, end) }
  if is_along_pole(start, end) and is_on_polar_seam(seams, start) { return }
  if not follows_meridian(start, end) or not shares_meridian(seams, start) {
    return visit(start, end)
  }

  (south, north) = (min(start.latitude, end.latitude), max(start.latitude, end.latitude))
  var stops: List<F64> = [south]
  for seam in seams[seams.partition_point(seam => seam.north <= south)..] {
    if seam.south >= north { break }
    if is_on_meridian(start, seam.longitude) { stops.append([seam.south, seam.north]) }
  }

  stops.push(north)
  for part in stops.chunks(2) {
    if part[0] >= part[1] { continue }
    (low, high) = (Point { ..start, latitude: part[0] }, Point { ..start, latitude: part[1] })
    if start.latitude < end.latitude { visit(low, high) } else { visit(high, low) }
  }
}

// A ring's seams are all on one meridian, unless it has just a seam to each pole. So it's enough to
// try the first and the last.
fn shares_meridian(seams: [Seam], point: Point) -> Bool {
  is_on_meridian(point, seams[0].longitude)
    or is_on_meridian(point, seams[seams.size - 1].longitude)
}

// Returns the seam from the pole to its foot, where it meets the ring's real edge. There's none
// unless the pole is inside the ring, and the ring only goes there along one meridian.
fn find_polar(path: [Point], around: Pole?, pole: Pole) -> Seam? {
  claim if result is some(seam) {
    seam.pole == pole and any corner in path { corner.latitude == pole.latitude }
  }

  if not path.any(corner => corner.latitude == pole.latitude) { return none }

  var legs = List<Point>(), degrees_along_pole = 0.0
  for index in 1..path.size {
    (start, end) = (path[index - 1], path[index])
    if start.latitude == pole.latitude and end.latitude == pole.latitude {
      degrees_along_pole += end.longitude - start.longitude
    } else if start.latitude == pole.latitude or end.latitude == pole.latitude {
      if not follows_meridian(start, end) { return none }
      legs.push(start)
    }
  }

  // The pole is inside if the ring, without the seam, would go around it.
  is_inside = if degrees_along_pole.abs() > 180.0 { around is none } else { around == pole }
  longitude = (try legs.first()).longitude
  if not is_inside or not legs.all(point => is_on_meridian(point, longitude)) { return none }
  foot = try find_foot(path, pole, longitude)
  match pole {
    :north => Seam { longitude, south: foot, north: F64.infinity(), pole }
    :south => Seam { longitude, south: -F64.infinity(), north: foot, pole }
  }
}

// Returns the latitude nearest the pole, but not at it, where the path leaves the meridian.
fn find_foot(path: [Point], pole: Pole, longitude: F64) -> F64? {
  var latitudes = List<F64>()
  for index in 1..path.size {
    (start, end) = (path[index - 1], path[index])
    if follows_meridian(start, end) { continue }
    for corner in [start, end] {
      if corner.latitude != pole.latitude and is_on_meridian(corner, longitude) {
        latitudes.push(corner.latitude)
      }
    }
  }

  if pole == :north { latitudes.max() } else { latitudes.min() }
}

// Going north, the number of edges along the western and the eastern side changes by these steps.
data Change { latitude: F64, western: Int, eastern: Int }

// Returns each stretch of a meridian that both sides of a belt run along, from south to north. The
// path has to end at the longitude where it began.
fn where_sides_meet(path: [Point]) -> List<Seam> {
  claim every seam in result { seam.pole is none }

  var west = path[0].longitude, east = west
  for corner in path {
    west = min(west, corner.longitude)
    east = max(east, corner.longitude)
  }

  if (east - west - 360.0).abs() >= rounding_error { return [] }
  var changes = List<Change>()
  for index in 1..path.size {
    (start, end) = (path[index - 1], path[index])
    if not follows_meridian(start, end) or not is_on_meridian(start, west) { continue }
    (western, eastern) = if start.longitude < west + 180.0 { (1, 0) } else { (0, 1) }
    (south, north) = (min(start.latitude, end.latitude), max(start.latitude, end.latitude))
    changes.push(Change { latitude: south, western, eastern })
    changes.push(Change { latitude: north, western: -western, eastern: -eastern })
  }

  changes.sort_by(change => change.latitude)
  var seams = List<Seam>(), on_west = 0, on_east = 0
  for index in 1..changes.size {
    (change, north) = (changes[index - 1], changes[index].latitude)
    on_west += change.western
    on_east += change.eastern
    if on_west <= 0 or on_east <= 0 or north == change.latitude { continue }
    if edit seams.last() is some(last) and last.north == change.latitude {
      last.north = north
    } else {
      seams.push(Seam { longitude: west, south: change.latitude, north })
    }
  }

  seams
}

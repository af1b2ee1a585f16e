// Shapes that the tests share. They use textbook trigonometry, and none of the program's.
import random
import ./outline { Outline }
import ./region { Region }
import ./sphere { Point }

pub type AnyLongitude = Int where -180 <= it <= 180
pub type AnyLatitude = Int where -90 <= it <= 90

// These are for a box, which has room to its north and is under half a turn wide.
pub type South = Int where -90 <= it <= 89
pub type Height = Int where 1 <= it <= 180
pub type Width = Int where 1 <= it <= 179

pub fn at(longitude: F64, latitude: F64) -> Point { Point { longitude, latitude } }

// Returns a longitude as a file would have it, from -180 to 180.
pub fn as_written(longitude: F64) -> F64 {
  if longitude.abs() <= 180.0 { longitude } else { longitude - F64(360).copysign(longitude) }
}

pub fn box(west: F64, south: F64, east: F64, north: F64) -> List<Point> {
  (left, right) = (as_written(west), as_written(east))
  [at(left, south), at(right, south), at(right, north), at(left, north), at(left, south)]
}

// A box of whole degrees, for a test to generate. It stops at the north pole.
pub data Patch { west: AnyLongitude, south: South, width: Width, height: Height }

pub fn Patch.north(self) -> Int { min(@south + @height, 90) }

pub fn Patch.ring(self) -> List<Point> {
  box(F64(@west), F64(@south), F64(@west + @width), F64(@north()))
}

// A ring around the globe.
pub fn parallel(latitude: F64) -> List<Point> {
  List.filled_by(4, quarter => at(F64(quarter) * 90.0 - 135.0, latitude))
}

// Returns where you end up by traveling a distance from a point, on a bearing clockwise from north.
pub fn travel(start: Point, course: F64, distance: F64) -> Point {
  (latitude, heading) = (start.latitude.to_radians(), course.to_radians())
  arc = distance.to_radians()
  outward = latitude.cos() * arc.cos() - latitude.sin() * arc.sin() * heading.cos()
  up = latitude.sin() * arc.cos() + latitude.cos() * arc.sin() * heading.cos()
  eastward = arc.sin() * heading.sin()
  at(
    as_written(start.longitude + eastward.atan2(outward).to_degrees()),
    up.atan2(outward.hypot(eastward)).to_degrees(),
  )
}

pub fn circle(center: Point, radius: F64) -> List<Point> {
  List.filled_by(360, degree => travel(center, F64(degree) + 0.5, radius))
}

// The haversine formula.
pub fn distance(a: Point, b: Point) -> F64 {
  north = ((b.latitude - a.latitude).to_radians() / 2.0).sin().powi(2)
  east = ((b.longitude - a.longitude).to_radians() / 2.0).sin().powi(2)
  haversine = north + a.latitude.to_radians().cos() * b.latitude.to_radians().cos() * east
  2.0 * min(haversine, 1.0).sqrt().asin().to_degrees()
}

// Returns the direction that you set out in from one point to another, clockwise from north.
pub fn bearing(from: Point, to: Point) -> F64 {
  (start, end) = (from.latitude.to_radians(), to.latitude.to_radians())
  east = (to.longitude - from.longitude).to_radians()
  northward = start.cos() * end.sin() - start.sin() * end.cos() * east.cos()
  (east.sin() * end.cos()).atan2(northward).to_degrees()
}

// Returns the area between two parallels on the unit sphere, over this many degrees of longitude.
pub fn zone_area(south: F64, north: F64, width: F64 = 360.0) -> F64 {
  (middle, half) = ((south + north).to_radians() / 2.0, (north - south).to_radians() / 2.0)
  width.to_radians() * 2.0 * middle.cos() * half.sin()
}

// Returns the same ring in either direction, from any corner.
pub fn rewritten(ring: [Point], edit rng: random.Rng) -> List<Point> {
  first = rng.below(ring.size)
  turned = ring[first..] + ring[..first]
  if rng.below(2) == 0 { turned.reversed() } else { turned }
}

// Each ring is a polygon of its own.
pub fn region_of(rings: [List<Point>]) -> Region {
  Region(rings.map(outer => Outline { name: "a shape", outer }))
}

pub fn with_holes(outer: [Point], holes: [List<Point>]) -> Region {
  Region([Outline { name: "a shape", outer, holes }])
}

pub fn with_hole(outer: [Point], hole: [Point]) -> Region { with_holes(outer, [hole]) }

// Returns how far a point is from a center, and how far that is north, east, south and west.
pub fn offsets(center: Point, point: Point) -> List<F64> {
  // The haversine loses its digits on the far side of the globe, so that's measured from behind.
  behind = distance(at(center.longitude + 180.0, -center.latitude), point)
  length = if behind < 90.0 { 180.0 - behind } else { distance(center, point) }
  heading = bearing(center, point).to_radians()
  (north, east) = (length * heading.cos(), length * heading.sin())
  [length, north, east, -north, -east]
}

// Returns where a function is greatest between two fractions, by ever finer searches. If it may
// have several peaks, it needs enough steps to tell them apart.
pub fn zoom(from: F64, to: F64, height: fn(F64) -> F64, steps: Int = 6) -> F64 {
  var low = from, high = to
  while high - low > 1e-12 {
    tries = List.filled_by(steps + 1, step => low + (high - low) * F64(step) / F64(steps))
    best = tries.find_max_by(height) else panic("expected a try")
    low = tries[max(best - 1, 0)]
    high = tries[min(best + 1, steps)]
  }

  low
}

// Returns the greatest of each of those offsets along an edge. They turn fastest near its farthest
// point, so the tries crowd toward that.
pub fn search_offsets(center: Point, start: Point, end: Point) -> List<F64> {
  farthest = zoom(0.0, 1.0, fraction => offsets(center, start.toward(end, fraction))[0])
  var tries = List.filled_by(41, step => F64(step) / 40.0)
  for halvings in 6..36 {
    tries.append([farthest - F64(0.5).powi(halvings), farthest + F64(0.5).powi(halvings)])
  }

  tries = tries.filter(fraction => 0.0 <= fraction <= 1.0).sorted()
  found = tries.map(fraction => offsets(center, start.toward(end, fraction)))
  List.filled_by(5, which => {
    var greatest = 0.0
    for index, here in found {
      (before, after) = (max(index - 1, 0), min(index + 1, found.size - 1))
      if here[which] < max(found[before][which], found[after][which]) { continue }
      peak = zoom(tries[before], tries[after], at => offsets(center, start.toward(end, at))[which])
      greatest = max(greatest, offsets(center, start.toward(end, peak))[which])
    }

    greatest
  })
}

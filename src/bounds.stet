// The longitudes and latitudes that a region lies between.
import ./longitudes { Span }
import ./polygon { Polygon }
import ./region { Region }
import ./ring { Ring }
import ./sphere { Point, Pole, wrap_longitude }

pub data Bounds { longitudes: Span, south: F64, north: F64 }

// Apart from its polar seams, no corner of the ring is south of the first latitude or north of the
// second.
pub spec fn lies_between(ring: Ring, south: F64, north: F64) -> Bool {
  every point in ring.path {
    ring.is_on_polar_seam(point) or (not point.latitude < south and not point.latitude > north)
  }
}

// The pole is inside its ring, and no hole takes it out.
pub spec fn surrounds(polygon: Polygon, pole: Pole) -> Bool {
  polygon.outer.surrounds_pole(pole)
    and every hole in polygon.holes { not hole.surrounds_pole(pole) }
}

// A hole that takes out a pole is the polygon's edge on that side, as in a belt.
spec fn edge_lies_between(hole: Ring, south: F64, north: F64) -> Bool {
  every point in hole.path {
    if not hole.is_on_polar_seam(point) {
      not (hole.surrounds_pole(:south) and point.latitude < south)
        and not (hole.surrounds_pole(:north) and point.latitude > north)
    }
  }
}

pub spec fn polygon_lies_between(polygon: Polygon, south: F64, north: F64) -> Bool {
  lies_between(polygon.outer, south, north)
    and every hole in polygon.holes { edge_lies_between(hole, south, north) }
    and not (surrounds(polygon, :north) and north < 90.0)
    and not (surrounds(polygon, :south) and south > -90.0)
}

spec fn has_corner_at(ring: Ring, latitude: F64) -> Bool {
  any point in ring.path {
    not ring.is_on_polar_seam(point) and identical(point.latitude, latitude)
  }
}

// It goes as far as the latitude toward the pole. A hole can only be what stops it if that hole
// takes the pole out, as in a belt.
pub spec fn touches(polygon: Polygon, pole: Pole, latitude: F64) -> Bool {
  has_corner_at(polygon.outer, latitude)
    or any hole in polygon.holes { hole.surrounds_pole(pole) and has_corner_at(hole, latitude) }
    or (surrounds(polygon, pole) and latitude == pole.latitude)
}

pub fn Bounds.of(region: Region) -> Bounds {
  // The latitudes hold every polygon, and are no wider than that takes.
  claim every polygon in region.polygons {
    polygon_lies_between(polygon, result.south, result.north)
  }

  claim result.south == 90.0
    or any polygon in region.polygons { touches(polygon, :south, result.south) }
  claim result.north == -90.0
    or any polygon in region.polygons { touches(polygon, :north, result.north) }

  var south = 90.0, north = -90.0
  for at, polygon in region.polygons {
    invariant every done in region.polygons[..at] { polygon_lies_between(done, south, north) }

    (low, high) = latitudes_of(polygon)
    south = min(south, low)
    north = max(north, high)
  }

  spans = region.polygons.flat_map(polygon => polygon.outer.longitudes())
  Bounds { longitudes: longitudes.cover(spans), south, north }
}

pub fn latitudes_of(polygon: Polygon) -> (F64, F64) {
  claim polygon_lies_between(polygon, result.0, result.1)
  claim result.0 == 90.0 or touches(polygon, :south, result.0)
  claim result.1 == -90.0 or touches(polygon, :north, result.1)

  var (south, north) = corner_latitudes(polygon.outer)

  // A belt's hole is one of its edges. Any other hole adds nothing, even if it strays outside.
  for at, hole in polygon.holes {
    invariant lies_between(polygon.outer, south, north)
    invariant every done in polygon.holes[..at] { edge_lies_between(done, south, north) }

    (low, high) = corner_latitudes(hole)
    if hole.surrounds_pole(:south) { south = min(south, low) }
    if hole.surrounds_pole(:north) { north = max(north, high) }
  }

  if polygon.surrounds_pole(:south) { south = min(south, -90.0) }
  if polygon.surrounds_pole(:north) { north = max(north, 90.0) }
  (south, north)
}

fn corner_latitudes(ring: Ring) -> (F64, F64) {
  claim lies_between(ring, result.0, result.1)
  claim result.0 == 90.0 or has_corner_at(ring, result.0)
  claim result.1 == -90.0 or has_corner_at(ring, result.1)

  var south = 90.0, north = -90.0
  for point in ring.path {
    if ring.is_on_polar_seam(point) { continue }
    south = min(south, point.latitude)
    north = max(north, point.latitude)
  }

  (south, north)
}

pub fn Bounds.middle(self) -> Point {
  Point { longitude: wrap_longitude(@longitudes.at(0.5)), latitude: (@south + @north) / 2.0 }
}

pub fn Bounds.reaches_pole(self) -> Bool { @south == -90.0 or @north == 90.0 }

pub fn Bounds.crosses_equator(self) -> Bool { @south < 0.0 < @north }

pub fn Bounds.circles_globe(self) -> Bool { @longitudes == longitudes.whole_globe }

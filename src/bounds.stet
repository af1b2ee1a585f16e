// The longitudes and latitudes that a region lies between.
import ./longitudes { Span }
import ./polygon { Polygon }
import ./region { Region }
import ./sphere { Point, wrap_longitude }

pub data Bounds { longitudes: Span, south: F64, north: F64 }

// No point of the path is south of the first latitude, or north of the second.
pub spec fn lies_between(path: [Point], south: F64, north: F64) -> Bool {
  every point in path { not point.latitude < south and not point.latitude > north }
}

pub spec fn polygon_lies_between(polygon: Polygon, south: F64, north: F64) -> Bool {
  lies_between(polygon.outer.path, south, north)
    and every hole in polygon.holes { lies_between(hole.path, south, north) }
}

pub fn Bounds.of(region: Region) -> Bounds {
  claim every polygon in region.polygons {
    polygon_lies_between(polygon, result.south, result.north)
  }

  var south = 90.0, north = -90.0
  for at, polygon in region.polygons {
    invariant every done in region.polygons[..at] { polygon_lies_between(done, south, north) }

    widen(edit south, edit north, polygon.outer.path)

    // A belt's hole is one of its edges, so holes count too.
    for index, hole in polygon.holes {
      invariant every done in region.polygons[..at] { polygon_lies_between(done, south, north) }
      invariant lies_between(polygon.outer.path, south, north)
      invariant every done in polygon.holes[..index] { lies_between(done.path, south, north) }

      widen(edit south, edit north, hole.path)
    }

    if polygon.pole() is some(pole) {
      south = min(south, pole.latitude)
      north = max(north, pole.latitude)
    }
  }

  spans = region.polygons.map(polygon => polygon.outer.longitudes())
  Bounds { longitudes: longitudes.cover(spans), south, north }
}

fn widen(edit south: F64, edit north: F64, path: [Point]) {
  claim lies_between(path, south, north)
  claim south.is_nan() or south <= old south
  claim north.is_nan() or north >= old north

  for point in path {
    south = min(south, point.latitude)
    north = max(north, point.latitude)
  }
}

pub fn Bounds.middle(self) -> Point {
  Point { longitude: wrap_longitude(@longitudes.at(0.5)), latitude: (@south + @north) / 2.0 }
}

pub fn Bounds.reaches_pole(self) -> Bool { @south == -90.0 or @north == 90.0 }

pub fn Bounds.circles_globe(self) -> Bool { @longitudes == longitudes.whole_globe }

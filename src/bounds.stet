// The longitudes and latitudes that a region lies between.
import ./longitudes { Span }
import ./region { Region }
import ./sphere { Point, wrap_longitude }

pub data Bounds { longitudes: Span, south: F64, north: F64 }

pub fn Bounds.of(region: Region) -> Bounds {
  var south = 90.0, north = -90.0
  for polygon in region.polygons {
    // A belt's hole is one of its edges, so holes count too.
    for ring in [polygon.outer] + polygon.holes {
      for point in ring.path {
        south = min(south, point.latitude)
        north = max(north, point.latitude)
      }
    }

    if polygon.pole() is some(pole) {
      south = min(south, pole.latitude)
      north = max(north, pole.latitude)
    }
  }

  spans = region.polygons.map(polygon => polygon.outer.longitudes())
  Bounds { longitudes: longitudes.cover(spans), south, north }
}

pub fn Bounds.middle(self) -> Point {
  Point { longitude: wrap_longitude(@longitudes.at(0.5)), latitude: (@south + @north) / 2.0 }
}

pub fn Bounds.reaches_pole(self) -> Bool { @south == -90.0 or @north == 90.0 }

pub fn Bounds.circles_globe(self) -> Bool { @longitudes == longitudes.whole_globe }

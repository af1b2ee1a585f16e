// The latitudes that a polygon would lie between if some other point were the north pole.
//
// A place's height is the sine of that latitude. Inside a polygon it can only be greatest at the
// new pole, and least at that pole's antipode, so any other limit is on an edge.
import vectors { Vec3 }
import ./parabola { turning_point }
import ./polygon { Polygon }
import ./ring { Ring }
import ./sphere { Point, latitude_from_sine }

// Returns the southern and northern limits. A polygon is in one piece, so it has a place at each
// latitude between them.
pub fn latitudes_about(pole: Point, polygon: Polygon) -> (F64, F64) {
  outer = edge_heights(pole.to_vector(), polygon.outer)
  low = -greatest_height(pole.antipode(), polygon, -outer.low)
  (latitude_from_sine(low), latitude_from_sine(greatest_height(pole, polygon, outer.high)))
}

fn greatest_height(pole: Point, polygon: Polygon, on_outer_ring: F64) -> F64 {
  if not polygon.outer_ring_encloses(pole) { return on_outer_ring }
  if polygon.covers_point(pole) { return 1.0 }

  // The pole is in a hole, so the nearest ground is on that hole's edge. The outer ring could only
  // be higher by passing through the hole, as it does if the hole strays outside it, or lies across
  // a slanted cut, which isn't a seam.
  var greatest = -1.0
  for hole in polygon.holes {
    greatest = max(greatest, edge_heights(pole.to_vector(), hole).high)
  }

  greatest
}

data Heights { low: F64 = 1.0, high: F64 = -1.0 }

fn Heights.add(edit self, height: F64) {
  @low = min(@low, height)
  @high = max(@high, height)
}

fn edge_heights(axis: Vec3<F64>, ring: Ring) -> Heights {
  var heights = Heights {}
  ring.for_each_edge_piece((start, end) => {
    (first, last) = (height_of(axis, start), height_of(axis, end))
    heights.add(first)
    heights.add(last)

    // Along so short a piece, the height is within 5e-8 of a parabola. If that turns within the
    // piece, then that's where the edge does.
    if turning_point(first, height_of(axis, start.toward(end, 0.5)), last) is some(fraction) {
      heights.add(height_of(axis, start.toward(end, fraction)))
    }
  })

  heights
}

fn height_of(axis: Vec3<F64>, point: Point) -> F64 { axis.dot(point.to_vector()) }

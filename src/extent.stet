// How far a region reaches from its centroid. With the centroid rotated to the pole, a point's
// distance is its angle from the axis, and its direction is its angle around the axis, so the
// antimeridian and the real poles are places like any other.
import vectors { Vec3, vec3 }
import extra/space
import ./bounds { Bounds, polygon_lies_between }
import ./kinds { is_at_pole, is_polar_region }
import ./parabola { turning_point }
import ./polygon { Polygon }
import ./region { Region, centroid_of_mass, total_mass }
import ./ring { Ring }
import ./sphere { Point, rotation_to_pole }

// Within this many degrees of the center, the ends of an edge's short pieces come within half a
// kilometer of its reach. Beyond it, directions swing ever faster toward the antipode.
const far_side = 120.0

// A piece that's this many times its length from the antipode is nearly a parabola on the map.
const least_clearance = 32.0

// A place that's this close to the antipode, about a millimeter, is at it. On which side the two
// miss each other would depend on the centroid's rounding errors.
const antipode_radius = 1e-8

// These are degrees of arc. A direction's reach is the largest component that way of any point's
// distance, as you'd read it off an azimuthal equidistant map.
pub data Reach { farthest: F64, north: F64, east: F64, south: F64, west: F64 }

fn Reach.uniform(distance: F64) -> Reach {
  Reach { farthest: distance, north: distance, east: distance, south: distance, west: distance }
}

fn Reach.parts(self) -> [F64; 5] { [@farthest, @north, @east, @south, @west] }

fn Reach.union(self, other: Reach) -> Reach {
  Reach {
    farthest: max(@farthest, other.farthest),
    north: max(@north, other.north),
    east: max(@east, other.east),
    south: max(@south, other.south),
    west: max(@west, other.west),
  }
}

pub spec fn falls_short(reach: Reach, other: Reach) -> Bool {
  reach.farthest < other.farthest
    or reach.north < other.north
    or reach.east < other.east
    or reach.south < other.south
    or reach.west < other.west
}

// The reach goes as far as the polygon's outer ring does, in every direction. If that ring encloses
// the center's antipode, it goes as far as each hole does instead.
pub spec fn takes_in(reach: Reach, center: Point, polygon: Polygon) -> Bool {
  if polygon.outer_ring_encloses(center.antipode()) {
    every hole in polygon.holes { not falls_short(reach, ring_reach(center, hole)) }
  } else {
    not falls_short(reach, ring_reach(center, polygon.outer))
  }
}

pub data Extent {
  bounds: Bounds,
  center: Point,  // the centroid, or the middle of the bounds if there's none
  has_centroid: Bool,
  reach: Reach,
}

pub fn measure(region: Region) -> Extent {
  // Every polygon is measured: for the centroid, for the latitudes and for the reach.
  claim if centroid_of_mass(total_mass(region.polygons)) is some(centroid) {
    result.has_centroid and identical(result.center, centroid)
  } else {
    not result.has_centroid
  }

  claim every polygon in region.polygons {
    polygon_lies_between(polygon, result.bounds.south, result.bounds.north)
  }

  claim if covers_antipode(region, result.center) {
    result.reach == Reach.uniform(180.0)
  } else {
    every polygon in region.polygons { takes_in(result.reach, result.center, polygon) }
  }

  // A pole isn't missed, whichever polygon it's in.
  claim if is_polar_region(region, :north) or is_polar_region(region, :south) {
    is_at_pole(result.bounds)
  }

  bounds = Bounds.of(region)
  centroid = region.centroid()
  center = centroid else bounds.middle()
  Extent { bounds, center, has_centroid: centroid is not none, reach: reach_from(center, region) }
}

pub spec fn covers_antipode(region: Region, center: Point) -> Bool {
  any polygon in region.polygons { polygon.covers_point(center.antipode()) }
}

fn reach_from(center: Point, region: Region) -> Reach {
  claim if covers_antipode(region, center) {
    result == Reach.uniform(180.0)
  } else {
    every polygon in region.polygons { takes_in(result, center, polygon) }
  }

  // The farthest points are on the edges, unless the far side of the globe is inside the region.
  if region.polygons.any(polygon => polygon.covers_point(center.antipode())) {
    return Reach.uniform(180.0)
  }

  var reach = Reach.uniform(0.0)
  for at, polygon in region.polygons {
    invariant every done in region.polygons[..at] { takes_in(reach, center, done) }

    reach = reach.union(polygon_reach(center, polygon))
  }

  reach
}

fn polygon_reach(center: Point, polygon: Polygon) -> Reach {
  claim takes_in(result, center, polygon)

  if not polygon.outer_ring_encloses(center.antipode()) { return ring_reach(center, polygon.outer) }

  // The far side of the globe is in a hole, so on the map that hole's edge is around all the rest.
  // The outer ring could only reach farther by passing through the hole, where there's no ground.
  // It does so if the hole strays outside it, or lies across a slanted cut, which isn't a seam.
  var reach = Reach.uniform(0.0)
  for hole in polygon.holes { reach = reach.union(ring_reach(center, hole)) }

  reach
}

pub fn ring_reach(center: Point, ring: Ring) -> Reach {
  rotation = rotation_to_pole(center)
  var reach = Reach.uniform(0.0)
  ring.for_each_edge_piece((start, end) => {
    first = sight(rotation, start)
    reach = reach.union(first.reach)
    if first.reach.farthest <= far_side { return }
    last = sight(rotation, end)
    if last.reach.farthest > far_side { reach = reach.union(reach_between(rotation, first, last)) }
  })

  reach
}

// A place, where it's rotated to, and how far it is from the center.
data Sighting { point: Point, rotated: Vec3<F64>, reach: Reach }

fn sight(rotation: space.Quat<F64>, point: Point) -> Sighting {
  rotated = rotation.rotate(point.to_vector())
  distance = space.angle_between(rotated, vec3(0.0, 0.0, 1.0)).to_degrees()
  offset = rotated.xy().normalize_or_zero() * distance
  reach = if distance > 180.0 - antipode_radius {
    Reach.uniform(180.0)
  } else {
    Reach { farthest: distance, north: -offset.x, east: offset.y, south: offset.x, west: -offset.y }
  }

  Sighting { point, rotated, reach }
}

// Returns the reach of a piece of an edge, apart from its ends. It's halved about 30 times at most.
fn reach_between(rotation: space.Quat<F64>, first: Sighting, last: Sighting) -> Reach {
  middle = sight(rotation, first.point.toward(last.point, 0.5))
  var reach = middle.reach
  if reach.farthest == 180.0 { return reach }

  length = (last.rotated - first.rotated).length().to_degrees()
  if length * least_clearance > 180.0 - reach.farthest {
    return reach
      .union(reach_between(rotation, first, middle))
      .union(reach_between(rotation, middle, last))
  }

  (before, halfway, after) = (first.reach.parts(), middle.reach.parts(), last.reach.parts())
  for part in 0..5 {
    fraction = turning_point(before[part], halfway[part], after[part]) else continue
    reach = reach.union(sight(rotation, first.point.toward(last.point, fraction)).reach)
  }

  reach
}

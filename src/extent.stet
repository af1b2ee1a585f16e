// How far a region reaches from its centroid. With the centroid rotated to the pole, a point's
// distance is its angle from the axis, and its direction is its angle around the axis, so the
// antimeridian and the real poles are places like any other.
import vectors { vec3 }
import extra/space
import ./bounds { Bounds }
import ./region { Region }
import ./sphere { Point, rotation_to_pole }

// These are degrees of arc. A direction's reach is the largest component that way of any point's
// distance, as you'd read it off an azimuthal equidistant map.
pub data Reach { farthest: F64, north: F64, east: F64, south: F64, west: F64 }

fn Reach.uniform(distance: F64) -> Reach {
  Reach { farthest: distance, north: distance, east: distance, south: distance, west: distance }
}

pub data Extent {
  bounds: Bounds,
  center: Point,  // the centroid, or the middle of the bounds if there's none
  has_centroid: Bool,
  reach: Reach,
}

pub fn measure(region: Region) -> Extent {
  bounds = Bounds.of(region)
  centroid = region.centroid()
  center = centroid else bounds.middle()
  Extent { bounds, center, has_centroid: centroid is not none, reach: reach_from(center, region) }
}

fn reach_from(center: Point, region: Region) -> Reach {
  // The farthest points are on the edges, unless the far side of the globe is inside the region.
  if region.polygons.any(polygon => polygon.contains(center.antipode())) {
    return Reach.uniform(180.0)
  }

  rotation = rotation_to_pole(center)
  var reach = Reach.uniform(0.0)
  for polygon in region.polygons {
    for ring in [polygon.outer] + polygon.holes {
      ring.for_each_point(point => {
        rotated = rotation.rotate(point.to_vector())
        distance = space.angle_between(rotated, vec3(0.0, 0.0, 1.0)).to_degrees()
        offset = rotated.xy().normalize_or_zero() * distance
        reach = Reach {
          farthest: max(reach.farthest, distance),
          north: max(reach.north, -offset.x),
          east: max(reach.east, offset.y),
          south: max(reach.south, offset.x),
          west: max(reach.west, -offset.y),
        }
      })
    }
  }

  reach
}

// The kinds of region that the rules speak of, for claims. They have numbers of their own, and use
// none of the scoring code, so that a slip there can't change them too.
import ./bounds { Bounds }
import ./extent { Extent }
import ./region { Region }
import ./ring { Ring }
import ./sphere { Pole }

// A polygon surrounds the pole, or has a corner there that no hole takes out, and all stay on that
// side of the equator.
pub spec fn is_polar_region(region: Region, pole: Pole) -> Bool {
  any polygon in region.polygons {
    every hole in polygon.holes { not hole.surrounds_pole(pole) }
      and (polygon.outer.pole == pole
        or any point in polygon.outer.path { point.latitude == pole.latitude })
  }
    and every polygon in region.polygons {
      is_on_side(polygon.outer, pole) and every hole in polygon.holes { is_on_side(hole, pole) }
    }
}

spec fn is_on_side(ring: Ring, pole: Pole) -> Bool {
  (ring.pole is none or ring.pole == pole) and every point in ring.path {
    if pole == :north { 0.0 <= point.latitude <= 90.0 } else { -90.0 <= point.latitude <= 0.0 }
  }
}

// It reaches a pole, and stays on that side of the equator.
pub spec fn is_at_pole(bounds: Bounds) -> Bool {
  (bounds.north == 90.0 and 0.0 <= bounds.south <= 90.0)
    or (bounds.south == -90.0 and -90.0 <= bounds.north <= 0.0)
}

// It reaches a pole. This leaves out a middle that's a hair short of 15°, where the other edge
// would be within a billionth of a degree of 60°, since such a latitude is read as 60°.
pub spec fn touches_pole(extent: Extent) -> Bool {
  (south, north) = (extent.bounds.south, extent.bounds.north)
  is_measurable(extent)
    and (south == -90.0 or north == 90.0)
    and not (30.0 - 9e-10 < (south + north).abs() < 30.0)
}

pub spec fn is_on_both_sides(bounds: Bounds) -> Bool { bounds.south < 0.0 < bounds.north }

// It stays off the poles, and has a gap of more than a degree of longitude.
pub spec fn is_at_middle_latitudes(bounds: Bounds) -> Bool {
  (bounds.south + bounds.north).abs() >= 30.0
    and -90.0 < bounds.south
    and bounds.north < 90.0
    and bounds.longitudes.east - bounds.longitudes.west < 359.0
}

pub spec fn is_along_equator(bounds: Bounds) -> Bool {
  (bounds.south + bounds.north).abs() <= 29.99
}

// It reaches less than 1.6 times as far as it strays from its parallel or from its meridian.
pub spec fn is_round(extent: Extent) -> Bool {
  is_measurable(extent)
    and extent.reach.farthest <= 1.59 * half_height(extent)
    and extent.reach.farthest <= 1.59 * half_width(extent)
}

// It reaches more than 1.6 times as far as it strays from its parallel, and is wider than it's
// tall.
pub spec fn is_stretched_east_to_west(extent: Extent) -> Bool {
  is_measurable(extent)
    and extent.reach.farthest >= 1.61 * half_height(extent)
    and half_width(extent) >= 1.01 * half_height(extent)
}

spec fn half_height(extent: Extent) -> F64 { (extent.bounds.north - extent.bounds.south) / 2.0 }

spec fn half_width(extent: Extent) -> F64 { max(extent.reach.east, extent.reach.west) }

// It's on the globe, and strays at least a millionth of a degree, or 11 centimeters, each way.
pub spec fn is_measurable(extent: Extent) -> Bool {
  -90.0 <= extent.bounds.south <= 90.0
    and -90.0 <= extent.bounds.north <= 90.0
    and 1e-6 <= half_height(extent)
    and 1e-6 <= half_width(extent) <= 181.0
    and 1e-6 <= extent.reach.farthest <= 181.0
}

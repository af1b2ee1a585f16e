// The area and the centroid of what a path encloses.
import vectors { Vec3, vec3 }
import extra/space
import ./path { for_each_piece }
import ./sphere { Point }

// Two areas tie if they differ by less than this share, which allows for rounding.
const tied_share = 1e-9

// An area on the unit sphere, and the integral of the position over that area, which points at its
// centroid.
pub data Mass { area: F64 = 0.0, moment: Vec3<F64> = vec3(0.0, 0.0, 0.0) }

pub fn Mass.plus(self, other: Mass) -> Mass {
  Mass { area: @area + other.area, moment: @moment + other.moment }
}

pub fn Mass.times(self, factor: F64) -> Mass {
  Mass { area: @area * factor, moment: @moment * factor }
}

pub fn is_clearly_larger(area: F64, other: F64) -> Bool { area > other * (1.0 + tied_share) }

// Adds up the strips of meridian between a parallel and the path, which count as negative where the
// path runs west. What lies outside the ring cancels (Green's theorem).
pub fn mass_from_parallel(path: [Point], base_latitude: F64) -> Mass {
  gauss_offset = 0.5 / F64(3).sqrt()  // for two-point Gaussian quadrature
  var total = Mass {}
  for_each_piece(path, (start, end) => {
    weight = (end.longitude - start.longitude).to_radians() / 2.0
    for fraction in [0.5 - gauss_offset, 0.5 + gauss_offset] {
      total = total.plus(meridian_mass(base_latitude, start.toward(end, fraction)).times(weight))
    }
  })

  total
}

// Returns the mass of a meridian from a latitude up to a point, for each radian of its width. The
// differences of sines are written as products, which keep their digits in a tiny polygon.
fn meridian_mass(base_latitude: F64, top: Point) -> Mass {
  height_radians = (top.latitude - base_latitude).to_radians()
  middle_radians = (top.latitude + base_latitude).to_radians() / 2.0
  outward = (height_radians + (2.0 * middle_radians).cos() * height_radians.sin()) / 2.0
  northward = (2.0 * middle_radians).sin() * height_radians.sin() / 2.0
  Mass {
    area: 2.0 * middle_radians.cos() * (height_radians / 2.0).sin(),
    moment: Vec3.of(space.direction_from_degrees(top.longitude) * outward, northward),
  }
}

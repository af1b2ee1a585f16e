// How much a map stretches a region, on the sphere.
//
// Each of these maps is the same all the way around one axis of the globe. So its scale depends
// only on the latitude about that axis: it's least at one such latitude, and grows to each side.
import ./band
import ./bounds
import ./polygon { Polygon }
import ./projection { Offer, Parallels, Projection, Rounded, rounded }
import ./region { Region }
import ./sphere { Point }

// The most that a map's greatest scale may be, as a multiple of its least.
const widest_ratio = 20.0

// A map's least and greatest scale, in any direction, where 1 is true.
pub data Range { least: F64, greatest: F64 }

// Returns none if the scale varies more than twentyfold, or has no limit.
pub fn range(region: Region, offer: Offer) -> Range? {
  claim if result is some(found) { 0.0 < found.least and found.greatest <= 20.0 * found.least }

  // A conformal map's scale is the same in every direction. An equal-area map shrinks a place one
  // way as much as it stretches it the other.
  along = range_along_parallels(region, offer)
  greatest = max(along.greatest, 1.0 / along.least)
  found = if offer.projection.is_conformal() {
    along
  } else {
    Range { least: 1.0 / greatest, greatest }
  }

  if 0.0 < found.least and found.greatest <= widest_ratio * found.least { found } else { none }
}

// Each polygon is taken by itself, since the least scale may be in a gap between them.
fn range_along_parallels(region: Region, offer: Offer) -> Range {
  smallest_at = latitude_of_least_scale(offer.projection)
  var least = F64.infinity(), greatest = 0.0
  for polygon in region.polygons {
    (south, north) = latitudes_about_axis(offer, polygon)
    for latitude in [south, north, max(south, min(smallest_at, north))] {
      scale = scale_along(offer.projection, latitude)
      least = min(least, scale)
      greatest = max(greatest, scale)
    }
  }

  Range { least, greatest }
}

// Returns the polygon's limits about the map's axis, for the center as it's printed.
fn latitudes_about_axis(offer: Offer, polygon: Polygon) -> (F64, F64) {
  (longitude, latitude) =
    (float(rounded(offer.center.longitude)), float(rounded(offer.center.latitude)))
  match offer.projection {
    :lambert_azimuthal | :stereographic(_) =>
      band.latitudes_about(Point { longitude, latitude }, polygon)
    :albers(_) | :cylinder(_) | :lambert_conic(_) | :mercator(_) => bounds.latitudes_of(polygon)
    :transverse | :transverse_mercator(_) =>
      band.latitudes_about(Point { longitude: longitude + 90.0, latitude: 0.0 }, polygon)
  }
}

// Returns the scale along a parallel about the map's axis. The formulas are from Snyder's "Map
// Projections: A Working Manual".
fn scale_along(projection: Projection, latitude: F64) -> F64 {
  match projection {
    :lambert_azimuthal => 1.0 / cos((90.0 - latitude) / 2.0)
    :albers(parallels) => {
      (south, north) = degrees_of(parallels)
      excess = sine_difference(latitude, south) * sine_difference(latitude, north)
      (1.0 + excess / cos(latitude).powi(2)).sqrt()
    }
    :cylinder(scale) | :mercator(scale) | :transverse_mercator(scale) =>
      float(scale) / cos(latitude)
    :transverse => 1.0 / cos(latitude)
    :stereographic(scale) => float(scale) / cos((90.0 - latitude) / 2.0).powi(2)
    :lambert_conic(parallels) => {
      // Toward the cone's tip, the scale has no limit, but may grow too slowly to come out as huge.
      if latitude.abs() == 90.0 { return F64.infinity() }
      south = float(parallels.south)
      rise = isometric(latitude) - isometric(south)
      cos(south) / cos(latitude) * (-cone_constant(parallels) * rise).exp()
    }
  }
}

fn latitude_of_least_scale(projection: Projection) -> F64 {
  match projection {
    :lambert_azimuthal | :stereographic(_) => 90.0
    :albers(parallels) => {
      (south, north) = degrees_of(parallels)
      sin((south + north) / 2.0).atan2((cos(south) * cos(north)).sqrt()).to_degrees()
    }
    :lambert_conic(parallels) => sphere.latitude_from_sine(cone_constant(parallels))
    :cylinder(_) | :transverse | :mercator(_) | :transverse_mercator(_) => 0.0
  }
}

// Returns how far a conformal conic's meridians fan out, as a share of their angle on the globe.
fn cone_constant(parallels: Parallels) -> F64 {
  (south, north) = degrees_of(parallels)
  if south == north { return sin(south) }
  (cos(south) / cos(north)).ln() / (isometric(north) - isometric(south))
}

// Returns the isometric latitude, which is the distance from the equator on a Mercator map.
fn isometric(latitude: F64) -> F64 { latitude.to_radians().tan().asinh() }

fn degrees_of(parallels: Parallels) -> (F64, F64) {
  (float(parallels.south), float(parallels.north))
}

fn float(number: Rounded) -> F64 { F64(number.units) / 10_000.0 }

fn sin(degrees: F64) -> F64 { degrees.to_radians().sin() }

// Rounding keeps this a hair above 0 at a pole, so a scale with no limit comes out as a huge one.
fn cos(degrees: F64) -> F64 { degrees.to_radians().cos() }

// As a product, this keeps its digits near a pole.
fn sine_difference(a: F64, b: F64) -> F64 { 2.0 * cos((a + b) / 2.0) * sin((a - b) / 2.0) }

// How well each family suits a region. A projection is true at a point or along a line, and gets
// worse away from it. So its fit is 1 over how far the region strays from there.
import ./extent { Extent }
import ./ranking { Score, Scores }

// A region counts as round until it reaches this many times as far as it strays from a line. That
// takes in a square, whose corners are 1.41 times as far as its sides.
const roundness_allowance = 1.6

// A region is along the equator if its middle latitude is less than this.
const equatorial_limit = 15.0

// This much longitude counts as all of it, since files often stop just short of 180.
const all_around = 359.0

// A cylinder touches the globe along the equator, or along a meridian if it's transverse.
pub type Aspect = normal | transverse

// Each score is a percentage of the best fit. It's rounded down, so a near miss doesn't tie.
pub fn score(extent: Extent) -> Scores {
  if is_polar(extent) { return Scores { azimuthal: 100, conic: 0, cylindrical: 0 } }

  azimuthal = roundness_allowance / extent.reach.farthest
  conic = conic_fit(extent)
  cylindrical = max(normal_fit(extent), transverse_fit(extent))
  best = max(azimuthal, max(conic, cylindrical))
  Scores {
    azimuthal: percentage(azimuthal / best),
    conic: percentage(conic / best),
    cylindrical: percentage(cylindrical / best),
  }
}

pub fn best_aspect(extent: Extent) -> Aspect {
  if transverse_fit(extent) > normal_fit(extent) { :transverse } else { :normal }
}

fn percentage(share: F64) -> Score {
  // A whole percentage may have been computed as a hair less, and mustn't lose a point for it.
  percent = (100.0 * share + 1e-9).floor()
  percent.to_int(0, 100) else panic("a region has some length and some width")
}

// A cone or a cylinder would have to tear open a region that's at a pole or all around one. But one
// that's centered near the equator, such as the whole world, has no better choice.
fn is_polar(extent: Extent) -> Bool {
  is_all_around = extent.bounds.longitudes.width() >= all_around
  (extent.bounds.reaches_pole() or is_all_around) and remoteness(extent) >= 1.0
}

// Returns 0 on the equator, and 1 where middle latitudes begin.
fn remoteness(extent: Extent) -> F64 { extent.bounds.middle().latitude.abs() / equatorial_limit }

fn parallel_fit(extent: Extent) -> F64 { 2.0 / (extent.bounds.north - extent.bounds.south) }

// A cone and a cylinder both follow the parallels, and each fades out in the other's latitudes.
fn conic_fit(extent: Extent) -> F64 { parallel_fit(extent) * min(remoteness(extent), 1.0) }

fn normal_fit(extent: Extent) -> F64 { parallel_fit(extent) / max(remoteness(extent), 1.0) }

// A transverse map breaks down a quarter turn from its meridian, and is cut behind that.
fn transverse_fit(extent: Extent) -> F64 {
  span = extent.bounds.longitudes
  to_west_edge = (extent.center.longitude - span.west).floor_mod(360.0)
  if max(to_west_edge, span.width() - to_west_edge) >= 90.0 { return 0.0 }
  1.0 / max(extent.reach.east, extent.reach.west)
}

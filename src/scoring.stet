// How well each family suits a region. A projection is true at a point or along a line, and gets
// worse away from it. So its fit is 1 over how far the region strays from there.
part proofs/scoring

import ./extent { Extent }
import ./kinds
import ./ranking { Score, Scores, winner }

// A region counts as round until it reaches this many times as far as it strays from a line. That
// takes in a square, whose corners are 1.41 times as far as its sides.
const roundness_allowance = 1.6

// A region is along the equator if its middle latitude is less than this.
const equatorial_limit = 15.0

// This much longitude counts as all of it, since files often stop just short of 180.
const all_around = 359.0

// A cylinder touches the globe along the equator, or along a meridian if it's transverse.
pub type Aspect = normal | transverse

// Each score is a percentage of the best fit. It's rounded down, so a near miss doesn't tie.
pub fn score(extent: Extent) -> Scores {
  claim if kinds.is_at_pole(extent.bounds) or kinds.is_round(extent) { result.azimuthal == 100 }
  claim if kinds.is_stretched_east_to_west(extent) and kinds.is_at_middle_latitudes(extent.bounds) {
    result.conic == 100 and result.azimuthal < 100
  }

  claim if kinds.is_stretched_east_to_west(extent) and kinds.is_along_equator(extent.bounds) {
    result.cylindrical == 100 and result.azimuthal < 100 and result.conic < 100
  }

  // A cylinder is never ruled out for a long region that the equator runs through.
  claim if kinds.is_stretched_east_to_west(extent) and kinds.is_on_both_sides(extent.bounds) {
    result.cylindrical >= 33
  }

  // A region that has a pole in it never gets a conic.
  claim if kinds.touches_pole(extent) { winner(result) != :conic }

  if is_polar(extent) and not extent.bounds.crosses_equator() {
    return Scores { azimuthal: 100, conic: 0, cylindrical: 0 }
  }

  proof compare_fits(extent)
  cylindrical = max(normal_fit(extent), transverse_fit(extent))
  percentages(azimuthal_fit(extent), conic_fit(extent), cylindrical)
}

fn percentages(azimuthal: F64, conic: F64, cylindrical: F64) -> Scores {
  spec are_usual =
    is_usual(azimuthal) and is_usual(conic) and is_usual(cylindrical) and azimuthal >= 1e-3
  claim if are_usual and conic <= azimuthal and cylindrical <= azimuthal { result.azimuthal == 100 }
  claim if are_usual and is_clearly_less(azimuthal, conic) and cylindrical <= conic {
    result.conic == 100 and result.azimuthal < 100
  }

  claim if are_usual
      and is_clearly_less(azimuthal, cylindrical)
      and is_clearly_less(conic, cylindrical) {
    result.cylindrical == 100 and result.azimuthal < 100 and result.conic < 100
  }

  claim if are_usual and azimuthal <= 3.01 * cylindrical and conic <= 3.01 * cylindrical {
    result.cylindrical >= 33
  }

  claim if are_usual and conic == 0.0 { result.conic == 0 }
  claim if are_usual and is_clearly_less(conic, cylindrical) {
    result.conic < 100 and (result.azimuthal == 100 or result.cylindrical == 100)
  }

  best = max(azimuthal, max(conic, cylindrical))
  Scores {
    azimuthal: percentage(azimuthal, best),
    conic: percentage(conic, best),
    cylindrical: percentage(cylindrical, best),
  }
}

pub fn best_aspect(extent: Extent) -> Aspect {
  claim if kinds.is_stretched_east_to_west(extent) and kinds.is_along_equator(extent.bounds) {
    result == :normal
  }

  if transverse_fit(extent) > normal_fit(extent) { :transverse } else { :normal }
}

fn percentage(fit: F64, best: F64) -> Score {
  claim if is_usual(best) and best >= 1e-3 and fit == best { result == 100 }
  claim if is_usual(best) and best >= 1e-3 and is_clearly_less(fit, best) { result < 100 }
  claim if is_usual(best) and best >= 1e-3 and best <= 3.01 * fit { result >= 33 }
  claim if is_usual(best) and best >= 1e-3 and fit == 0.0 { result == 0 }

  // A whole percentage may have been computed as a hair less, and mustn't lose a point for it.
  percent = (100.0 * (fit / best) + 1e-9).floor()
  percent.to_int(0, 100) else panic("a region has some length and some width")
}

// A cone would have to tear open a region that's at a pole or all around one. So would a cylinder,
// but for one that crosses the equator, such as most of the world, that may be the best there is.
fn is_polar(extent: Extent) -> Bool {
  claim if kinds.is_at_pole(extent.bounds) { result }
  claim if kinds.is_at_middle_latitudes(extent.bounds) { not result }
  claim if kinds.is_along_equator(extent.bounds) { not result }

  is_all_around = extent.bounds.longitudes.width() >= all_around
  (extent.bounds.reaches_pole() or is_all_around) and remoteness(extent) >= 1.0
}

// Returns 0 on the equator, and 1 where middle latitudes begin.
fn remoteness(extent: Extent) -> F64 { extent.bounds.middle().latitude.abs() / equatorial_limit }

fn azimuthal_fit(extent: Extent) -> F64 { roundness_allowance / extent.reach.farthest }

fn parallel_fit(extent: Extent) -> F64 { 2.0 / (extent.bounds.north - extent.bounds.south) }

// A cone and a cylinder both follow the parallels, and each fades out in the other's latitudes.
fn conic_fit(extent: Extent) -> F64 {
  if is_polar(extent) { 0.0 } else { parallel_fit(extent) * min(remoteness(extent), 1.0) }
}

fn normal_fit(extent: Extent) -> F64 { parallel_fit(extent) / max(remoteness(extent), 1.0) }

// A transverse map breaks down a quarter turn from its meridian, and is cut behind that.
fn transverse_fit(extent: Extent) -> F64 {
  span = extent.bounds.longitudes
  to_west_edge = (extent.center.longitude - span.west).floor_mod(360.0)
  if max(to_west_edge, span.width() - to_west_edge) >= 90.0 { return 0.0 }
  1.0 / max(extent.reach.east, extent.reach.west)
}

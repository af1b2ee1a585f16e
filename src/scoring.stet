// How well each family suits a region. A projection is true at a point or along a line, and gets
// worse away from it. So its fit is 1 over how far the region strays from there.
part proofs/scoring

import ./extent { Extent }
import ./kinds
import ./ranking { Score, Scores, winner }

// A region counts as round until it reaches this many times as far as it strays from a line. That
// takes in a square, whose corners are 1.41 times as far as its sides.
const roundness_allowance = 1.6

// A region is along the equator if its middle latitude is less than this.
const equatorial_limit = 15.0

// This much longitude counts as all of it, since files often stop just short of 180.
const all_around = 359.0

// A cylinder touches the globe along the equator, or along a meridian if it's transverse.
pub type Aspect = normal | transverse

// The maps that can't show a region, and so have no fit. A cylinder's aspects are judged
// separately.
pub data RuledOut {
  azimuthal: Bool = false,
  conic: Bool = false,
  normal: Bool = false,
  transverse: Bool = false,
}

// Each score is a percentage of the best fit that's left, and there are none if no fit is. It's
// rounded down, so a near miss doesn't tie.
pub fn score(extent: Extent, ruled_out: RuledOut = RuledOut {}) -> Scores? {
  spec is_long = kinds.is_stretched_east_to_west(extent)
  claim if (kinds.is_at_pole(extent.bounds) or kinds.is_round(extent)) and not ruled_out.azimuthal {
    result is some(scores) and scores.azimuthal == 100
  }

  claim if is_long and kinds.is_at_middle_latitudes(extent.bounds) and not ruled_out.conic {
    result is some(scores) and scores.conic == 100 and scores.azimuthal < 100
  }

  claim if is_long and kinds.is_along_equator(extent.bounds) and not ruled_out.normal {
    result is some(scores)
      and scores.cylindrical == 100
      and scores.azimuthal < 100
      and scores.conic < 100
  }

  // A pole never rules out the cylinder for a long region that the equator runs through.
  claim if is_long and kinds.is_on_both_sides(extent.bounds) and not ruled_out.normal {
    result is some(scores) and scores.cylindrical >= 33
  }

  // A region that has a pole in it never gets a conic while a cylinder is left.
  claim if kinds.touches_pole(extent) and not ruled_out.normal and result is some(scores) {
    winner(scores) != :conic
  }

  // What a pole rules out stays ruled out, and a map that's ruled out scores nothing.
  claim if kinds.is_at_pole(extent.bounds) and ruled_out.azimuthal { result is none }
  claim if result is some(scores) {
    not (ruled_out.azimuthal and scores.azimuthal > 0)
      and not (ruled_out.conic and scores.conic > 0)
      and not (ruled_out.has(best_aspect(extent, ruled_out)) and scores.cylindrical > 0)
  }

  if is_polar(extent) and not extent.bounds.crosses_equator() {
    if ruled_out.azimuthal { return none }
    return Scores { azimuthal: 100, conic: 0, cylindrical: 0 }
  }

  proof compare_fits(extent)
  fits = fits_left(extent, ruled_out)
  percentages(fits.azimuthal, fits.conic, max(fits.normal, fits.transverse))
}

pub spec fn RuledOut.has(self, aspect: Aspect) -> Bool {
  if aspect == :normal { @normal } else { @transverse }
}

data Fits { azimuthal: F64, conic: F64, normal: F64, transverse: F64 }

fn fits_left(extent: Extent, ruled_out: RuledOut) -> Fits {
  Fits {
    azimuthal: if ruled_out.azimuthal { 0.0 } else { azimuthal_fit(extent) },
    conic: if ruled_out.conic { 0.0 } else { conic_fit(extent) },
    normal: if ruled_out.normal { 0.0 } else { normal_fit(extent) },
    transverse: if ruled_out.transverse { 0.0 } else { transverse_fit(extent) },
  }
}

// The best fit scores 100, one that's clearly less doesn't, and a third of the best scores 33.
spec fn follows_fits(scores: Scores, azimuthal: F64, conic: F64, cylindrical: F64) -> Bool {
  (if conic <= azimuthal and cylindrical <= azimuthal { scores.azimuthal == 100 })
    and (if is_clearly_less(azimuthal, conic) and cylindrical <= conic {
      scores.conic == 100 and scores.azimuthal < 100
    })
    and (if is_clearly_less(azimuthal, cylindrical) and is_clearly_less(conic, cylindrical) {
      scores.cylindrical == 100 and scores.azimuthal < 100 and scores.conic < 100
    })
    and (if is_clearly_less(conic, cylindrical) {
      scores.conic < 100 and (scores.azimuthal == 100 or scores.cylindrical == 100)
    })
    and (if is_at_least_a_third(cylindrical, max(azimuthal, conic)) { scores.cylindrical >= 33 })
}

fn percentages(azimuthal: F64, conic: F64, cylindrical: F64) -> Scores? {
  claim if are_usual(azimuthal, conic, cylindrical) {
    result is some(scores) and follows_fits(scores, azimuthal, conic, cylindrical)
  }

  claim if result is some(scores) {
    not (azimuthal == 0.0 and scores.azimuthal > 0)
      and not (conic == 0.0 and scores.conic > 0)
      and not (cylindrical == 0.0 and scores.cylindrical > 0)
  }

  best = max(azimuthal, max(conic, cylindrical))
  if best == 0.0 { return none }
  Scores {
    azimuthal: percentage(azimuthal, best),
    conic: percentage(conic, best),
    cylindrical: percentage(cylindrical, best),
  }
}

pub fn best_aspect(extent: Extent, ruled_out: RuledOut = RuledOut {}) -> Aspect {
  claim if kinds.is_stretched_east_to_west(extent)
      and kinds.is_along_equator(extent.bounds)
      and not ruled_out.normal {
    result == :normal
  }

  fits = fits_left(extent, ruled_out)
  if fits.transverse > fits.normal { :transverse } else { :normal }
}

fn percentage(fit: F64, best: F64) -> Score {
  claim if can_be_best(best) and fit == best { result == 100 }
  claim if can_be_best(best) and is_clearly_less(fit, best) { result < 100 }
  claim if can_be_best(best) and is_at_least_a_third(fit, best) { result >= 33 }
  claim if fit == 0.0 { result == 0 }

  if fit == 0.0 { return 0 }

  // A whole percentage may have been computed as a hair less, and mustn't lose a point for it.
  percent = (100.0 * (fit / best) + 1e-9).floor()
  percent.to_int(0, 100) else panic("a region has some length and some width")
}

// A cone would have to tear open a region that's at a pole or all around one. So would a cylinder,
// but for one that crosses the equator, such as most of the world, that may be the best there is.
fn is_polar(extent: Extent) -> Bool {
  claim if kinds.is_at_pole(extent.bounds) { result }
  claim if kinds.is_at_middle_latitudes(extent.bounds) { not result }
  claim if kinds.is_along_equator(extent.bounds) { not result }

  is_all_around = extent.bounds.longitudes.width() >= all_around
  (extent.bounds.reaches_pole() or is_all_around) and remoteness(extent) >= 1.0
}

// Returns 0 on the equator, and 1 where middle latitudes begin.
fn remoteness(extent: Extent) -> F64 { extent.bounds.middle().latitude.abs() / equatorial_limit }

fn azimuthal_fit(extent: Extent) -> F64 { roundness_allowance / extent.reach.farthest }

fn parallel_fit(extent: Extent) -> F64 { 2.0 / (extent.bounds.north - extent.bounds.south) }

// A cone and a cylinder both follow the parallels, and each fades out in the other's latitudes.
fn conic_fit(extent: Extent) -> F64 {
  if is_polar(extent) { 0.0 } else { parallel_fit(extent) * min(remoteness(extent), 1.0) }
}

fn normal_fit(extent: Extent) -> F64 { parallel_fit(extent) / max(remoteness(extent), 1.0) }

// A transverse map breaks down a quarter turn from its meridian, and is cut behind that.
fn transverse_fit(extent: Extent) -> F64 {
  span = extent.bounds.longitudes
  to_west_edge = (extent.center.longitude - span.west).floor_mod(360.0)
  if max(to_west_edge, span.width() - to_west_edge) >= 90.0 { return 0.0 }
  1.0 / max(extent.reach.east, extent.reach.west)
}

// The recommendation that keeps shapes. Each family offers a conformal map in place of its
// equal-area one, unless that can't show the whole region.
import ./distortion
import ./extent { Extent }
import ./kinds {
  is_along_equator, is_at_middle_latitudes, is_at_pole, is_round, is_stretched_east_to_west,
}
import ./projection { Offer, Offers, Projection, Recommendation, Rounded, rounded }
import ./ranking { Family }
import ./region { Region }
import ./scoring { RuledOut }

// It's conformal, its scale isn't printed as 0, and its measured range is within twentyfold.
pub spec fn shows_all(offer: Offer, region: Region) -> Bool {
  offer.projection.is_conformal()
    and not (offer.projection is :stereographic(scale)
        | :mercator(scale)
        | :transverse_mercator(scale)
      and scale == 0)
    and distortion.range(region, to_conformal(offer, 1)) is some(range)
    and 0.0 < range.least
    and range.greatest <= 20.0 * range.least
}

// Returns none if no conformal map is left.
pub fn recommend(region: Region, extent: Extent) -> Recommendation? {
  // Any map that's offered is conformal, and shows the whole region.
  claim every family: Family {
    if result is some(found) and found.offers.of(family) is some(offer) { shows_all(offer, region) }
  }

  // A region only misses the family that its shape or its pole calls for if that map is ruled out.
  claim if (is_at_pole(extent.bounds) or is_round(extent))
      and in_place_of(projection.azimuthal(extent), region) is not none {
    result is some(found) and found.pick.projection is :stereographic(_)
  }

  claim if is_stretched_east_to_west(extent)
      and is_at_middle_latitudes(extent.bounds)
      and in_place_of(projection.conic(extent), region) is not none {
    result is some(found) and found.pick.projection is :lambert_conic(_)
  }

  claim if is_stretched_east_to_west(extent)
      and is_along_equator(extent.bounds)
      and in_place_of(projection.cylindrical(extent, :normal), region) is not none {
    result is some(found) and found.pick.projection is :mercator(_)
  }

  // The families that a pole rules out never stand in for its azimuthal map.
  claim if is_at_pole(extent.bounds) and result is some(found) {
    found.pick.projection is :stereographic(_)
  }

  azimuthal = in_place_of(projection.azimuthal(extent), region)
  conic = in_place_of(projection.conic(extent), region)
  normal = in_place_of(projection.cylindrical(extent, :normal), region)
  transverse = in_place_of(projection.cylindrical(extent, :transverse), region)
  ruled_out = RuledOut {
    azimuthal: azimuthal is none,
    conic: conic is none,
    normal: normal is none,
    transverse: transverse is none,
  }

  cylindrical = match scoring.best_aspect(extent, ruled_out) {
    :normal => normal
    :transverse => transverse
  }

  projection.choose(try scoring.score(extent, ruled_out), Offers { azimuthal, conic, cylindrical })
}

// Returns none if the conformal map is ruled out.
fn in_place_of(equal_area: Offer, region: Region) -> Offer? {
  claim if result is some(offer) {
    shows_all(offer, region)
      and identical(offer.center, equal_area.center)
      and offer.projection.family() == equal_area.projection.family()
      and offer.projection.parallels() == equal_area.projection.parallels()
  }

  range = try distortion.range(region, to_conformal(equal_area, 1))

  // This shares out the error. Very near a pole, a Mercator's is printed as 0, which shows nothing.
  scale = rounded(1.0 / (range.least * range.greatest).sqrt())
  if scale == 0 { none } else { to_conformal(equal_area, scale) }
}

// Returns the same family's conformal map, with the same center and this scale. A conic has its
// parallels in place of a scale.
fn to_conformal(offer: Offer, scale: Rounded) -> Offer {
  conformal: Projection = match offer.projection {
    :lambert_azimuthal | :stereographic(_) => :stereographic(scale)
    :albers(parallels) | :lambert_conic(parallels) => :lambert_conic(parallels)
    :cylinder(_) | :mercator(_) => :mercator(scale)
    :transverse | :transverse_mercator(_) => :transverse_mercator(scale)
  }

  Offer { ..offer, projection: conformal }
}

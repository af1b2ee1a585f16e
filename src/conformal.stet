// The recommendation that keeps shapes. Each family offers a conformal map in place of its
// equal-area one, unless that can't show the whole region.
import ./distortion
import ./extent { Extent }
import ./projection { Offer, Offers, Projection, Recommendation, Rounded, rounded }
import ./region { Region }
import ./scoring { RuledOut }

// Returns none if no conformal map is left.
pub fn recommend(region: Region, extent: Extent) -> Recommendation? {
  azimuthal = in_place_of(projection.azimuthal(extent), region)
  conic = in_place_of(projection.conic(extent), region)
  normal = in_place_of(projection.cylindrical(extent, :normal), region)
  transverse = in_place_of(projection.cylindrical(extent, :transverse), region)
  ruled_out = RuledOut {
    azimuthal: azimuthal is none,
    conic: conic is none,
    normal: normal is none,
    transverse: transverse is none,
  }

  cylindrical = match scoring.best_aspect(extent, ruled_out) {
    :normal => normal
    :transverse => transverse
  }

  projection.choose(try scoring.score(extent, ruled_out), Offers { azimuthal, conic, cylindrical })
}

// Returns none if the conformal map is ruled out.
fn in_place_of(equal_area: Offer, region: Region) -> Offer? {
  range = try distortion.range(region, with_scale(equal_area, 1))

  // This shares out the error. Very near a pole, a Mercator's is printed as 0, which shows nothing.
  scale = rounded(1.0 / (range.least * range.greatest).sqrt())
  if scale == 0 { none } else { with_scale(equal_area, scale) }
}

// Returns the conformal map with the same center. A conic has its parallels in place of a scale.
fn with_scale(offer: Offer, scale: Rounded) -> Offer {
  conformal: Projection = match offer.projection {
    :lambert_azimuthal | :stereographic(_) => :stereographic(scale)
    :albers(parallels) | :lambert_conic(parallels) => :lambert_conic(parallels)
    :cylinder(_) | :mercator(_) => :mercator(scale)
    :transverse | :transverse_mercator(_) => :transverse_mercator(scale)
  }

  Offer { ..offer, projection: conformal }
}

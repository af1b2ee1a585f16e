// The recommended projection, and its parameters for PROJ.
import ./bounds { Bounds }
import ./extent { Extent, measure }
import ./kinds {
  is_along_equator, is_at_middle_latitudes, is_at_pole, is_polar_region, is_round,
  is_stretched_east_to_west, touches_pole,
}
import ./ranking { Family, Ranking, Scores, winner }
import ./region { Region }
import ./scoring
import ./sphere { Point, Pole }

// A number as it's printed. Four places of a degree are about 11 meters.
pub type Rounded = Decimal(4)

pub fn rounded(number: F64) -> Rounded {
  Rounded.from_float(number, :half_even) else panic("angles and scales are small numbers")
}

pub type Parallels { pub readonly south: Rounded, pub readonly north: Rounded }
  claim @south <= @north

// The usual rule puts each parallel a sixth of the way in from its edge of the region.
fn Parallels.between(edge: Rounded, other_edge: Rounded) -> Parallels {
  // Neither parallel is outside the region's latitudes.
  claim min(edge, other_edge) <= result.south and result.north <= max(edge, other_edge)

  (south, north) = (min(edge, other_edge), max(edge, other_edge))
  inset = (north - south).div(6, :half_even)
  Parallels { south: south + inset, north: north - inset }
}

// The first four are equal-area, and the rest are the conformal maps that stand in for them.
pub type Projection =
  | lambert_azimuthal
  | albers(Parallels)
  | cylinder(scale: Rounded)
  | transverse
  | stereographic(scale: Rounded)
  | lambert_conic(Parallels)
  | mercator(scale: Rounded)
  | transverse_mercator(scale: Rounded)

pub fn Projection.is_conformal(self) -> Bool {
  self is :stereographic(_) | :lambert_conic(_) | :mercator(_) | :transverse_mercator(_)
}

pub fn Projection.family(self) -> Family {
  match self {
    :lambert_azimuthal | :stereographic(_) => :azimuthal
    :albers(_) | :lambert_conic(_) => :conic
    :cylinder(_) | :transverse | :mercator(_) | :transverse_mercator(_) => :cylindrical
  }
}

pub fn Projection.title(self) -> Str {
  match self {
    :lambert_azimuthal => "Lambert azimuthal equal-area"
    :albers(_) => "Albers equal-area conic"
    :cylinder(_) => "cylindrical equal-area"
    :transverse => "transverse cylindrical equal-area"
    :stereographic(_) => "stereographic"
    :lambert_conic(_) => "Lambert conformal conic"
    :mercator(_) => "Mercator"
    :transverse_mercator(_) => "transverse Mercator"
  }
}

pub fn Projection.parallels(self) -> Parallels? {
  claim (result is not none) == (@family() == :conic)

  if self is :albers(parallels) | :lambert_conic(parallels) { parallels } else { none }
}

// The map that a family offers for a region.
pub data Offer { projection: Projection, center: Point }

// Only a family that scores 0 may offer none.
pub data Offers { azimuthal: Offer?, conic: Offer?, cylindrical: Offer? }

pub fn Offers.of(self, family: Family) -> Offer? {
  match family {
    :azimuthal => @azimuthal
    :conic => @conic
    :cylindrical => @cylindrical
  }
}

pub type Recommendation {
  pub readonly ranking: Ranking,
  pub readonly offers: Offers,
  pub readonly pick: Offer,
}
  claim @pick.projection.family() == @ranking.candidates[0].family
  claim identical(@offers.of(@ranking.candidates[0].family), some(@pick))
  claim every candidate in @ranking.candidates {
    candidate.score == 0 or @offers.of(candidate.family) is not none
  }

// Returns the recommendation that keeps areas.
pub fn recommend(extent: Extent) -> Recommendation {
  claim if is_at_pole(extent.bounds) or is_round(extent) {
    result.pick.projection is :lambert_azimuthal
  }

  claim if is_stretched_east_to_west(extent) and is_at_middle_latitudes(extent.bounds) {
    result.pick.projection is :albers(_)
  }

  claim if is_stretched_east_to_west(extent) and is_along_equator(extent.bounds) {
    result.pick.projection is :cylinder(_)
  }

  claim if touches_pole(extent) { result.pick.projection is not :albers(_) }
  claim if result.pick.projection is :transverse { scoring.best_aspect(extent) == :transverse }

  scores = scoring.score(extent) else panic("an equal-area azimuthal map always has some fit")
  aspect = scoring.best_aspect(extent)
  choose(scores, Offers {
    azimuthal: azimuthal(extent),
    conic: if scores.conic > 0 { conic(extent) } else { none },
    cylindrical: if scores.cylindrical > 0 { cylindrical(extent, aspect) } else { none },
  })
}

// A region that has a pole in it, and stays on that side of the equator, is always azimuthal.
pub proof fn polar_region_is_azimuthal(region: Region, pole: Pole) {
  require is_polar_region(region, pole)

  claim if measure(region) returns extent {
    recommend(extent).pick.projection is :lambert_azimuthal
  }
}

pub fn choose(scores: Scores, offers: Offers) -> Recommendation {
  proved require every family: Family {
    if offers.of(family) is some(offer) {
      offer.projection.family() == family
    } else {
      scores.of(family) == 0
    }
  }

  // No family that's passed over has a better score.
  claim every family: Family {
    scores.of(family) <= scores.of(result.pick.projection.family())
  }

  claim result.pick.projection.family() == winner(scores)

  ranking = Ranking(scores)
  pick = offers.of(ranking.best()) else panic("the best fit isn't one that's ruled out")
  Recommendation { ranking, offers, pick }
}

// This and the next two return each family's equal-area map.
pub fn azimuthal(extent: Extent) -> Offer { centered(extent, :lambert_azimuthal) }

pub fn conic(extent: Extent) -> Offer {
  parallels = Parallels.between(rounded(extent.bounds.south), rounded(extent.bounds.north))
  centered(extent, :albers(parallels))
}

pub fn cylindrical(extent: Extent, aspect: scoring.Aspect) -> Offer {
  match aspect {
    :normal => centered(extent, :cylinder(rounded(cylinder_scale(extent.bounds))))
    :transverse => centered(extent, :transverse)
  }
}

// Returns the scale along the equator that keeps shapes true on average: the mean cosine of the
// latitude, over the area between the bounds. The differences of sines are written as products,
// which keep their digits in a tiny region near a pole.
fn cylinder_scale(bounds: Bounds) -> F64 {
  (height, middle) =
    ((bounds.north - bounds.south).to_radians(), bounds.middle().latitude.to_radians())
  (height + (2.0 * middle).cos() * height.sin()) / (4.0 * middle.cos() * (height / 2.0).sin())
}

// A cone or a cylinder is cut open along the meridian opposite its center. If that would run
// through a long, lopsided region, the center moves so that the cut is in the widest gap.
fn centered(extent: Extent, projection: Projection) -> Offer {
  is_cut = match projection {
    :albers(_) | :cylinder(_) | :lambert_conic(_) | :mercator(_) =>
      extent.bounds.longitudes.has(extent.center.longitude + 180.0)
    :lambert_azimuthal | :transverse | :stereographic(_) | :transverse_mercator(_) => false
  }

  Offer { projection, center: if is_cut { extent.bounds.middle() } else { extent.center } }
}

pub fn Offer.parameters(self) -> Text {
  // Rounding errors would otherwise choose the antimeridian's sign.
  meridian = rounded(@center.longitude)
  longitude = "+lon_0={plain(if meridian == -180 { meridian.abs() } else { meridian })}"
  origin = "+lat_0={plain(rounded(@center.latitude))} {longitude}"
  specific = match @projection {
    :lambert_azimuthal => "+proj=laea {origin}"
    :albers(parallels) => "+proj=aea {origin} {parallels.parameters()}"
    :cylinder(scale) => "+proj=cea {longitude} +k_0={plain(scale)}"
    :transverse => "+proj=tcea {origin}"
    :stereographic(scale) => "+proj=stere {origin} +k_0={plain(scale)}"
    :lambert_conic(parallels) => "+proj=lcc {origin} {parallels.parameters()}"
    :mercator(scale) => "+proj=merc {longitude} +k_0={plain(scale)}"
    :transverse_mercator(scale) => "+proj=tmerc {origin} +k_0={plain(scale)}"
  }

  "{specific} +datum=WGS84 +units=m"
}

fn Parallels.parameters(self) -> Text { "+lat_1={plain(@south)} +lat_2={plain(@north)}" }

pub fn plain(number: Rounded) -> Text { number.text().without_trailing_zeros() }

import ./extent { measure }
import ./proj { Proj }
import ./shapes { Patch, at, box, parallel, region_of }
import ./sphere { Point }

fn recommend_for(rings: [List<Point>]) -> Recommendation? {
  region = region_of(rings)
  recommend(region, measure(region))
}

fn parameters_for(rings: [List<Point>]) -> Text {
  found = recommend_for(rings) else return "none"
  found.pick.parameters().trim_suffix(" +datum=WGS84 +units=m")
}

test "each conformal map has its parameters, and a scale that shares out the error" {
  // The scales are cos 12°, and the square roots of cos 10° and cos 5°.
  expect parameters_for([parallel(-66.0)]) == "+proj=stere +lat_0=-90 +lon_0=0 +k_0=0.9781"
  expect parameters_for([box(170.0, -10.0, 230.0, 10.0)]) == "+proj=merc +lon_0=-160 +k_0=0.9924"
  expect parameters_for([box(25.0, -20.0, 35.0, 20.0)])
    == "+proj=tmerc +lat_0=0 +lon_0=30 +k_0=0.9981"
  expect parameters_for([box(-125.0, 25.0, -65.0, 49.0)])
    .ends_with("+lon_0=-95 +lat_1=29 +lat_2=45")
}

test "the scale leaves out the gaps between polygons" {
  // It's the square root of cos 10° times cos 20°, and of cos 20° alone with the equator in it.
  apart: List<List<Point>> = [box(0.0, -20.0, 170.0, -10.0), box(0.0, 10.0, 170.0, 20.0)]
  expect parameters_for(apart) == "+proj=merc +lon_0=85 +k_0=0.962"
  expect parameters_for([box(0.0, -20.0, 170.0, 20.0)]) == "+proj=merc +lon_0=85 +k_0=0.9694"
}

test "a Mercator is ruled out past twentyfold, which is at 87.134°" {
  expect parameters_for([box(-180.0, -87.13, 180.0, 87.13)]) == "+proj=merc +lon_0=0 +k_0=0.2238"
  expect parameters_for([box(-180.0, -87.14, 180.0, 87.14)]) == "none"
}

test "either aspect of the cylinder takes the place of the other" {
  // The first has a pole, and the second comes within 2° of a transverse map's.
  (ring, usual, other) = each(
    (box(-85.0, -70.0, 85.0, 90.0), "cylindrical equal-area", "transverse Mercator"),
    (box(-88.0, 0.0, 88.0, 80.0), "transverse cylindrical equal-area", "Mercator"),
  )

  equal_area = projection.recommend(measure(region_of([ring]))).offers.cylindrical
  expect equal_area is some(before) and before.projection.title() == usual
  expect recommend_for([ring])?.offers.cylindrical is some(after)
    and after.projection.title() == other
}

test "a polar region is refused if its azimuthal map is ruled out, though a Mercator could show it" {
  // The thin belt passes within 20° of the centroid's antipode.
  rings: List<List<Point>> = [box(-180.0, 0.0, 180.0, 0.1), box(-20.0, 0.1, 20.0, 31.0)]
  expect parameters_for(rings) == "none"
}

test "a Mercator whose scale would be printed as 0 is ruled out" {
  found = recommend_for([box(0.0, 89.999, 170.0, 89.9991)]) else panic("expected a map")
  expect found.offers.cylindrical?.projection is not some(:mercator(_))
}

test "a conic whose parallels are the same, or are rounded to the pole, is measured" {
  (south, parallels) = each((45.0, "+lat_1=45 +lat_2=45"), (89.99996, "+lat_1=90 +lat_2=90"))
  expect parameters_for([box(0.0, south, 60.0, south + 1e-6)]).ends_with(parallels)
}

test "whatever the region, a conformal map shows all of it" (first: Patch, others: List<Patch>) {
  patches = [first] + others.first_items(3)
  found = recommend_for(patches.map(patch => patch.ring())) else return

  // A pole can't be drawn by stepping to each side of it, so this stops just short.
  points = patches.flat_map(
    patch => List.filled_by(
      121,
      index => at(
        F64(patch.west) + F64(patch.width * (index % 11)) / 10.0,
        (F64(patch.south) + F64((patch.north() - patch.south) * (index / 11)) / 10.0).clamp(
          -89.99,
          89.99,
        ),
      ),
    )
  )

  has_pole = patches.any(patch => patch.south == -90 or patch.north() == 90)
  for candidate in found.ranking.candidates.filter(candidate => candidate.score > 0) {
    offer = found.offers.of(candidate.family) else panic("expected a map")
    expect not (has_pole and offer.projection is :lambert_conic(_) | :mercator(_))

    map = Proj(offer.parameters())
    scales = points.map(point => map.scales_at(point))
    least = scales.map(scale => scale.0).min() else panic("expected a point")
    expect scales.all(((low, high)) => high.is_near(low, 1e-3) and high <= 20.001 * least)
  }
}

import ./shapes { AnyLongitude, Patch, at, box, circle, parallel, region_of }

fn recommend_for(rings: [List<Point>]) -> Recommendation { recommend(measure(region_of(rings))) }

fn parameters_for(ring: [Point]) -> Text {
  recommend_for([ring]).pick.parameters().trim_suffix(" +datum=WGS84 +units=m")
}

test "each projection has its parameters" {
  expect parameters_for(parallel(-66.0)) == "+proj=laea +lat_0=-90 +lon_0=0"
  expect parameters_for(box(170.0, -10.0, 200.0, 10.0)) == "+proj=cea +lon_0=-175 +k_0=0.995"
  expect parameters_for(box(29.0, -20.0, 31.0, 20.0)) == "+proj=tcea +lat_0=0 +lon_0=30"
  expect parameters_for(box(-180.0, -90.0, 180.0, 90.0)) == "+proj=cea +lon_0=0 +k_0=0.7854"
}

test "an azimuthal or a transverse projection is centered on the region" {
  expect parameters_for(circle(at(-100.5, 40.25), 5.0)) == "+proj=laea +lat_0=40.25 +lon_0=-100.5"
  expect parameters_for(box(-72.0, -55.0, -70.0, -15.0)) == "+proj=tcea +lat_0=-33.346 +lon_0=-71"
}

test "the standard parallels are a sixth of the way in, south first in either hemisphere" {
  expect parameters_for(box(-125.0, 25.0, -65.0, 49.0)).ends_with("+lon_0=-95 +lat_1=29 +lat_2=45")
  expect parameters_for(box(65.0, -49.0, 125.0, -25.0)).ends_with("+lon_0=95 +lat_1=-45 +lat_2=-29")
}

test "the map isn't cut through a long, lopsided region" (longitude: AnyLongitude) {
  (west, south) = (F64(longitude), each(-5.0, 40.0))
  found = recommend_for([
    box(west, south, west + 30.0, south + 10.0),
    box(west + 30.0, south, west + 150.0, south + 0.1),
    box(west + 150.0, south, west + 250.0, south + 0.1),
  ])

  expect found.pick.projection.family() == if south < 0.0 { :cylindrical } else { :conic }
  expect (found.pick.center.longitude - west).floor_mod(360.0).is_near(125.0, 1e-9)
}

test "each family offers a map with its own center" {
  offers = recommend_for([
    box(100.0, 40.0, 130.0, 50.0),
    box(130.0, 40.0, 250.0, 40.1),
    box(250.0, 40.0, 350.0, 40.1),
  ]).offers

  expect offers.conic?.center == at(-135.0, 45.0) and offers.cylindrical?.center == at(-135.0, 45.0)
  expect offers.azimuthal is some(offer) and 100.0 < offer.center.longitude < 130.0
}

test "a cylinder's scale keeps its digits in a tiny region near a pole" {
  (south, scale) = each((89.9, "0.0017"), (89.99, "0.0002"), (89.9999995, "0"))
  extent = measure(region_of([box(0.0, south, 170.0, south + 1e-7)]))
  expect cylindrical(extent, :normal).parameters().starts_with("+proj=cea +lon_0=85 +k_0={scale} ")
}

test "whatever the region, its projection is usable" (first: Patch, others: List<Patch>) {
  patches = [first] + others.first_items(3)
  found = recommend_for(patches.map(patch => patch.ring()))

  expect found.pick.center.longitude.abs() <= 180.0 and found.pick.center.latitude.abs() <= 90.0
  expect found.ranking.candidates[0].score == 100

  // PROJ refuses a cone whose parallels are opposite, and a scale of 0.
  if found.pick.projection is :albers(parallels) {
    expect (parallels.south + parallels.north).abs() > 1
  }

  if found.pick.projection is :cylinder(scale) { expect 0 < scale <= 1 }

  is_north_polar = patches.all(patch => patch.south >= 0) and patches.any(p => p.north() == 90)
  is_south_polar = patches.all(patch => patch.north() <= 0) and patches.any(p => p.south == -90)
  if is_north_polar or is_south_polar { expect found.pick.projection is :lambert_azimuthal }

  // The cut misses the region, unless the region leaves no meridian free.
  is_covered = List.filled_by(360, degree => {
    patches.any(patch => (degree - patch.west).floor_mod(360) < patch.width)
  })

  if found.pick.projection is :albers(_) | :cylinder(_) and is_covered.has(false) {
    cut = found.pick.center.longitude + 180.0
    expect patches.all(patch => (cut - F64(patch.west)).floor_mod(360.0) > F64(patch.width))
  }
}

import ./shapes {
  AnyLatitude, AnyLongitude, as_written, at, box, circle, distance, parallel, zone_area,
}

fn Ring.centroid(self) -> Point { Point.from_vector(@mass.moment) }

fn cap_area(radius: F64) -> F64 { tau * (1.0 - radius.to_radians().cos()) }

test "an eighth of the globe has its known area and centroid, in either direction" {
  corners = box(0.0, 0.0, 90.0, 90.0)
  ring = Ring(if each(false, true) { corners.reversed() } else { corners })
  expect ring.mass.area.is_near(tau / 4.0, 1e-9)
  expect distance(ring.centroid(), at(45.0, 35.264389683)) < 1e-7
}

type Radius = Int where 1 <= it <= 80

test "a circle's centroid is its center, wherever it is" (
  longitude: AnyLongitude,
  latitude: AnyLatitude,
  radius: Radius,
) {
  center = at(F64(longitude), F64(latitude))
  ring = Ring(circle(center, F64(radius)))
  expect distance(ring.centroid(), center) < 0.02
  expect (ring.mass.area / cap_area(F64(radius))).is_near(1.0, 0.001)
}

test "a box across the antimeridian is one small box" {
  ring = Ring(box(170.0, 60.0, 194.0, 70.0))
  expect ring.path.map(point => point.longitude) == [170.0, 194.0, 194.0, 170.0, 170.0]
  expect ring.pole is none
  expect ring.centroid().longitude.is_near(-178.0, 1e-9)
}

test "an edge of exactly 180 degrees goes the way that it's written, whatever its decimals" {
  tenths = each(1776, 1781, 1100, 0, -1, -1799, -3596)
  (west, east) = (F64(tenths) / 10.0, F64(tenths + 1800) / 10.0)
  ring = Ring([at(west, -10.0), at(east, -10.0), at(east, 10.0), at(west, 10.0)])
  expect distance(ring.centroid(), at(west + 90.0, 0.0)) < 1e-7
}

test "a polar cap is the same however it's written" {
  rim: List<Point> = [at(-180.0, -70.0), at(-60.0, -70.0), at(60.0, -70.0), at(180.0, -70.0)]
  ring = Ring(
    each(
      parallel(-70.0),
      parallel(-70.0).reversed(),
      rim,
      rim + [at(180.0, -90.0), at(-180.0, -90.0)],
      box(-180.0, -90.0, 180.0, -70.0),
    )
  )

  expect ring.mass.area.is_near(cap_area(20.0), 1e-9)
  expect ring.centroid().latitude.is_near(-90.0, 1e-7)
}

test "a ring that stops at both 180 and -180 as it crosses doesn't go around the globe" {
  western: List<Point> = [at(180.0, 5.0), at(170.0, 5.0), at(170.0, -5.0), at(180.0, -5.0)]
  ring = Ring(western + box(-180.0, -5.0, -170.0, 5.0)[..4])
  expect ring.mass.area.is_near(Ring(box(0.0, -5.0, 20.0, 5.0)).mass.area, 1e-12)
}

test "a plot that's a meter wide keeps its centroid" {
  ring = Ring([at(151.2, -33.8), at(151.20003, -33.8), at(151.2, -33.80003)])
  expect distance(ring.centroid(), at(151.20001, -33.80001)) < 1e-9
}

test "a box is the same in whichever turn of the globe its sides are written" {
  (west, east) = (each(-10.0, 350.0), each(10.0, -350.0))
  ring = Ring([at(west, -5.0), at(east, -5.0), at(east, 5.0), at(west, 5.0)])
  expect ring.longitudes().map(span => span.width()) == [20.0]
    and distance(ring.centroid(), at(0.0, 0.0)) < 1e-9
}

test "a box around the world may repeat any of its corners" {
  var corners = box(-180.0, -10.0, 180.0, 10.0)
  repeated = each(0..5)
  corners.insert(repeated, corners[repeated])
  expect Ring(corners).mass.area.is_near(2.0 * (tau - cap_area(80.0)), 1e-9)
}

test "a coast that follows the antimeridian on one side only still goes around its pole" {
  coast: List<Point> =
    [at(-180.0, -70.0), at(-60.0, -75.0), at(60.0, -75.0)] + [at(180.0, -75.0), at(180.0, -70.0)]
  expect Ring(each(coast, coast.reversed())).pole == :south
}

test "a ring along the equator encloses the north, even where rounding makes that a hair larger" {
  expect Ring([at(0.6, 0.0), at(120.6, 0.0), at(-119.4, 0.0)]).pole == :north
}

test "a ring that halves the globe encloses the north at any longitude" (longitude: AnyLongitude) {
  for tenth in 0..10 {
    start = F64(longitude) + F64(tenth) / 10.0
    equator = List.filled_by(3, third => at(as_written(start + 120.0 * F64(third)), 0.0))
    tilted = circle(at(as_written(start), F64(9 * tenth - 40)), 90.0)
    for corners in [equator.reversed(), equator, tilted] { expect Ring(corners).pole == :north }
  }
}

test "a ring just south of the equator encloses the south" {
  expect Ring(parallel(-0.0001)).pole == :south
}

fn ring_of(corners: [(F64, F64)]) -> Ring {
  Ring(corners.map(((longitude, latitude)) => at(longitude, latitude)))
}

test "a box around the world may be thin, and have corners along its sides" {
  north = each(60.001, 60.009, 60.011, 70.0, 90.0)
  south_side: List<(F64, F64)> =
    each([(-180.0, 60.0), (180.0, 60.0)], [(-180.0, 60.0), (0.0, 60.0), (180.0, 60.0)])
  east_side: List<(F64, F64)> = each([], [(180.0, north - 0.0005)])
  ring = ring_of(south_side + east_side + [(180.0, north), (-180.0, north)])
  expect ring.pole is none and ring.mass.area.is_near(zone_area(60.0, north), 1e-9)
}

test "a box around the world may overshoot at a corner" {
  var corners = box(-180.0, -20.0, 180.0, 20.0)
  (index, longitude, latitude) =
    each((2, 180.0, -20.001), (2, 180.0, 20.001), (4, -180.0, 20.001), (4, -180.0, -20.001))
  corners.insert(index, at(longitude, latitude))
  expect Ring(corners).mass.area.is_near(zone_area(-20.0, 20.0), 1e-9)
}

test "two runs along the antimeridian are spurs up to 0.01°, and then a belt's sides" {
  run = each(0.009, 0.011, 5.0)
  (south, north) = (60.0 - run, 70.0 + run)
  southern = [
    (170.0, 60.0),
    (180.0, 60.0),
    (180.0, south),
    (-180.0, south),
    (-180.0, 60.0),
    (-160.0, 60.0),
  ]
  northern = [
    (-160.0, 70.0),
    (-180.0, 70.0),
    (-180.0, north),
    (180.0, north),
    (180.0, 70.0),
    (170.0, 70.0),
  ]
  notch = zone_area(60.0, 70.0) / 12.0
  expected = if run < 0.01 { notch } else { zone_area(south, north) - notch }
  expect ring_of(southern[..] + northern).mass.area.is_near(expected, 1e-9)
}

test "a box around a pole may have a notch that reaches the pole" {
  notch = [(180.0, 70.0), (170.0, 70.0), (170.0, 90.0)]
  ring = ring_of([(-180.0, 90.0), (-180.0, 60.0), (180.0, 60.0)] + notch)
  expect ring.mass.area.is_near(cap_area(30.0) - cap_area(20.0) / 36.0, 1e-9)
}

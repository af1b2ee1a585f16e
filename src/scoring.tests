import ./extent { measure }
import ./ranking { Family, Ranking }
import ./region { Region }
import ./shapes { AnyLatitude, AnyLongitude, at, box, circle, parallel, region_of, with_hole }
import ./sphere { Point }

fn scores_of(region: Region) -> Scores { score(measure(region)) else panic("expected a fit") }

fn pick(region: Region) -> Family { Ranking(scores_of(region)).best() }

// Returns a box whose width on the ground is `stretch` times its height.
fn strip(longitude: Int, latitude: Int, height: F64, stretch: F64) -> Region {
  (x, y) = (F64(longitude), F64(latitude))
  half_width = height * stretch / y.to_radians().cos() / 2.0
  region_of([box(x - half_width, y - height / 2.0, x + half_width, y + height / 2.0)])
}

type MiddleLatitude = Int where 16 <= it <= 65
type LowLatitude = Int where -14 <= it <= 14
type Stretch = Int where 2 <= it <= 7

test "a round region is azimuthal anywhere" (longitude: AnyLongitude, latitude: AnyLatitude) {
  radius = each(0.001, 3.5, 40.5)
  expect pick(region_of([circle(at(F64(longitude), F64(latitude)), radius)])) == :azimuthal
}

test "a square is compact" {
  expect pick(strip(180, each(-60, 0, 45), each(0.01, 10.0), 1.0)) == :azimuthal
}

test "a region that's stretched east to west at middle latitudes is conic" (
  longitude: AnyLongitude,
  latitude: MiddleLatitude,
  stretch: Stretch,
) {
  expect pick(strip(longitude, latitude * each(1, -1), each(0.01, 10.0), F64(stretch))) == :conic
}

test "a region along the equator is cylindrical" (
  longitude: AnyLongitude,
  latitude: LowLatitude,
  stretch: Stretch,
) {
  region = strip(longitude, latitude, each(0.01, 20.0), F64(stretch))
  expect pick(region) == :cylindrical and best_aspect(measure(region)) == :normal
}

test "a region that's stretched north to south gets a transverse cylinder" (
  longitude: AnyLongitude,
  stretch: Stretch,
) {
  region = strip(longitude, each(-40, 0, 55), 30.0, 1.0 / F64(stretch))
  expect pick(region) == :cylindrical and best_aspect(measure(region)) == :transverse
}

test "middle latitudes begin at 15 degrees" {
  expect pick(region_of([box(0.0, 10.0, 60.0, 20.0)])) == :conic
  expect pick(region_of([box(0.0, 9.999, 60.0, 20.0)])) == :cylindrical
}

test "a region at a pole or all around one is azimuthal, however it's stretched" {
  across: List<Point> = [
    at(-5.0, 50.0),
    at(5.0, 50.0),
    at(90.0, 88.0),
    at(180.0, 50.0),
    at(-90.0, 88.0),
  ]
  region = each(
    region_of([across]),
    region_of([box(10.0, -90.0, 12.0, -5.0)]),
    with_hole(parallel(-60.0), parallel(-65.0)),
  )

  expect scores_of(region) == Scores { azimuthal: 100, conic: 0, cylindrical: 0 }
}

test "the tropics and the whole world are cylindrical" {
  (south, north) = each((-23.0, 23.0), (0.0, 10.0), (-90.0, 90.0), (-90.0, 84.0))
  region = region_of([box(-180.0, south, 180.0, north)])
  expect pick(region) == :cylindrical and best_aspect(measure(region)) == :normal
}

test "the scores of a small box can be worked out by hand" {
  // It strays 0.1 from its parallel and 0.2 from its meridian, and reaches 0.2236.
  expect scores_of(strip(0, 20, 0.2, 2.0)) == Scores { azimuthal: 71, conic: 100, cylindrical: 75 }
}

test "a score that's a whole percentage isn't rounded down to the one below" {
  // Its middle latitude is 62.5°, and 15 is 24% of that.
  expect scores_of(region_of([box(0.0, 61.0, 40.0, 64.0)])).cylindrical == 24
}

test "a polar region is azimuthal even if its file stops just short of the pole and of 180" {
  halves = [box(-179.99, -89.99, 0.0, -70.0), box(0.0, -89.99, 179.99, -70.0)]
  expect pick(region_of(halves)) == :azimuthal
}

test "a transverse cylinder is scored by the larger of the reaches east and west" {
  // The centroid is a third of the way from the long side to the tip. So this strays 0.2 from its
  // meridian and 0.5 from its parallel, and reaches 0.51.
  tip = at(each(0.3, -0.3), 0.0)
  expect scores_of(region_of([[at(0.0, -0.5), at(0.0, 0.5), tip]]))
    == Scores { azimuthal: 62, conic: 0, cylindrical: 100 }
}

test "a transverse cylinder is only considered within 90 degrees of longitude of the centroid" {
  // So near the pole, the island is close to the strip's meridian whatever its longitude.
  side = each(1.0, -1.0)
  (edge, family) = each((89.5, Family.cylindrical), (90.5, Family.azimuthal))
  island = box(side * edge, 88.0, side * (edge - 0.1), 88.1)
  expect pick(region_of([box(-1.0, 20.0, 1.0, 85.0), island])) == family
}

// Returns a band that starts on the antimeridian.
fn band(south: F64, north: F64, width: F64) -> Region {
  thirds = [(-180.0, -60.0), (-60.0, 60.0), (60.0, width - 180.0)]
  region_of(thirds.map(((west, east)) => box(west, south, east, north)))
}

test "a band is polar from 359 degrees of longitude, and from 15 of latitude" {
  expect pick(band(10.0, 20.0, 359.0)) == :azimuthal
  expect pick(band(10.0, 20.0, 358.99)) == :conic
  expect pick(band(9.99, 20.0, 359.0)) == :cylindrical
}

test "a narrow region is only polar if it touches the pole" {
  side = each(1.0, -1.0)
  expect pick(region_of([box(10.0, side * 5.0, 12.0, side * 90.0)])) == :azimuthal
  expect pick(region_of([box(10.0, side * 5.0, 12.0, side * 89.99)])) == :cylindrical
}

test "a near miss doesn't tie" {
  expect scores_of(region_of([box(0.0, 9.999999, 60.0, 20.0)])).conic == 99
}

type PastEquator = Int where 1 <= it <= 60

test "a cap that passes the equator gets the better of a plane and a cylinder" (past: PastEquator) {
  // It reaches its whole height from the pole, and strays half of that from its middle.
  (height, middle) = (90 + past, 45.0 - F64(past) / 2.0)
  (azimuthal, cylindrical) = (1.6 / F64(height), 2.0 / F64(height) * 15.0 / middle)
  for side in [1.0, -1.0] {
    scores = scores_of(region_of([box(-180.0, side * F64(-past), 180.0, side * 90.0)]))
    best = max(azimuthal, cylindrical)
    expect scores.conic == 0
    expect F64(scores.azimuthal) == (100.0 * azimuthal / best + 1e-9).floor()
    expect F64(scores.cylindrical) == (100.0 * cylindrical / best + 1e-9).floor()
  }
}

test "a map that's ruled out has no fit, and the scores are percentages of what's left" {
  // Its fits are 7.15 for a plane, 10 for a cone, 7.5 for a cylinder and 5 for a transverse one.
  extent = measure(strip(0, 20, 0.2, 2.0))
  expect score(extent, RuledOut { conic: true })
    == Scores { azimuthal: 95, conic: 0, cylindrical: 100 }
  expect score(extent, RuledOut { azimuthal: true, transverse: true })
    == Scores { azimuthal: 0, conic: 100, cylindrical: 75 }
  expect score(extent, RuledOut { azimuthal: true, conic: true, normal: true, transverse: true })
    is none
}

test "a cylinder's other aspect takes the place of one that's ruled out" {
  (wide, tall) = (measure(strip(0, 20, 0.2, 2.0)), measure(strip(0, 20, 0.2, 0.5)))
  expect best_aspect(wide, RuledOut { normal: true }) == :transverse
  expect score(wide, RuledOut { normal: true })?.cylindrical == 49
  expect best_aspect(tall) == :transverse
  expect best_aspect(tall, RuledOut { transverse: true }) == :normal
}

test "what a pole rules out doesn't come back when nothing else is left" {
  expect score(measure(band(10.0, 20.0, 359.0)), RuledOut { azimuthal: true }) is none
  expect score(measure(band(-2.0, 34.0, 359.0)), RuledOut { azimuthal: true, normal: true }) is none
}

import math { pi }
import ./region { Region }
import ./shapes {
  AnyLongitude, South, as_written, at, box, parallel, region_of, with_hole, with_holes, zone_area,
}

test "a box whose corners are out of order is refused" (longitude: AnyLongitude) {
  [a, b, c, d, _] = box(F64(longitude), 40.0, F64(longitude) + 10.0, 50.0) else panic("five points")
  twisted: List<Point> = each([a, b, d, c], [a, c, b, d])
  expect region_of([twisted]) fails Refusal { name: "a shape", problem: :tangled }
}

test "a ring that goes around twice is refused" {
  once = each(box(0.0, 0.0, 9.0, 9.0), parallel(70.0))
  expect region_of([once + once]) fails Refusal { problem: :tangled, .. }
}

test "an island that's written as a hole is refused" {
  island = each(box(20.0, 0.0, 22.0, 2.0), box(2.0, 20.0, 4.0, 22.0), box(2.0, 8.0, 6.0, 12.0))
  expect with_hole(box(0.0, 0.0, 10.0, 10.0), island) fails Refusal { problem: :tangled, .. }
}

test "a speck that's written as a hole is refused on any side, and after a sound hole" {
  (x, y) = each((1.1, 50.0), (1.1, -50.0), (60.0, 5.0), (-20.0, 5.0))
  holes: List<List<Point>> = [box(2.0, 2.0, 4.0, 4.0), box(x, y, x + 0.01, y + 0.01)]
  expect with_holes(box(0.0, 0.0, 40.0, 10.0), holes) fails Refusal { problem: :tangled, .. }
}

test "a large stray hole is refused, even if it's narrow and within its ring's bounds" {
  // The polygon is a thin L.
  foot: List<Point> = [at(0.0, 0.0), at(40.0, 0.0), at(40.0, 0.2), at(0.2, 0.2)]
  outer = foot + [at(0.2, 30.0), at(0.0, 30.0)]
  stray = box(10.7, 20.0, 11.8, each(23.0, 20.5))  // 22% or 4% of the area
  holes: List<List<Point>> = [box(1.0, 0.05, 1.1, 0.1), stray]
  expect with_holes(outer, holes[each(0, 1)..]) fails Refusal { problem: :tangled, .. }
}

test "a hole may lie between its ring and the pole, or touch its ring" {
  side = each(1.0, -1.0)
  expect with_hole(parallel(side * 60.0), box(0.0, side * 70.0, 9.0, side * 80.0)) succeeds
  expect with_hole(box(0.0, 0.0, 9.0, side * 9.0), [
    at(0.0, 0.0),
    at(5.0, side),
    at(1.0, side),
  ]) succeeds
}

test "a hole may be on the other side of the antimeridian" {
  region = with_hole(box(170.0, 0.0, 190.0, 10.0), box(-178.0, 2.0, -172.0, 8.0))
  expect region.polygons[0].sections(-175.0).map(section => section.depth) == [1.0, 0.0, 1.0]
}

test "a tiny loop in a coastline is let through" {
  coast: List<Point> = [at(0.0, 0.0), at(5.2, 0.0), at(5.2, -0.1), at(5.1, -0.1), at(5.1, 0.1)]
  expect region_of([coast + [at(10.0, 0.1), at(10.0, 10.0), at(0.0, 10.0)]]).polygons.size == 1
}

test "up to 1% of a polygon may be tangled, wherever that is" {
  // The hole sticks out of the box by 0.99% or 5.01% of the rest.
  west = F64(each(0..28))
  (outer, hole_to) = (box(0.0, 0.0, 32.0, 10.0), each(10.71, 13.62))
  hole = box(west + 0.45, 1.0, west + 4.45, hole_to)
  if hole_to < 13.0 {
    expect with_hole(outer, hole) succeeds
  } else {
    expect with_hole(outer, hole) fails Refusal { problem: :tangled, .. }
  }
}

test "a cap contains its own side and its pole, in whichever direction it's written" {
  side = each(1.0, -1.0)
  cap = region_of([each(parallel(side * 60.0), parallel(side * 60.0).reversed())]).polygons[0]
  expect cap.covers_point(at(10.0, side * 70.0)) and cap.covers_point(at(10.0, side * 90.0))
  expect not cap.covers_point(at(10.0, side * 50.0))
    and not cap.covers_point(at(10.0, side * -90.0))
}

test "a belt is accepted when its hole begins opposite its ring" {
  outer: List<Point> = [at(-104.7, 40.0), at(135.3, 40.0), at(15.3, 40.0)]
  expect with_hole(outer, [at(75.3, 60.0), at(-44.7, 60.0), at(-164.7, 60.0)]) succeeds
}

type Tenths = Int where -1800 <= it <= 1800

// Returns a ring around the globe, from a longitude that's given in tenths of a degree.
fn parallel_from(tenths: Int, latitude: F64, heading: Int) -> List<Point> {
  List.filled_by(3, third => at(as_written(F64(tenths + heading * 1200 * third) / 10.0), latitude))
}

test "wherever a belt's rings begin, each meridian crosses it once" (start: Tenths) {
  for offset in [0, 1, 900, 1800] {
    hole_start = (start + offset + 1800).floor_mod(3600) - 1800
    for (heading, hole_heading) in [(1, 1), (1, -1), (-1, 1), (-1, -1)] {
      outer = parallel_from(start, -10.0, heading)
      hole = parallel_from(hole_start, 20.0, hole_heading)
      belt = with_hole(outer, hole).polygons[0]

      // Rounding matters most at a corner, and just to either side of one.
      for corner in outer + hole {
        for shift in [0.0, 3e-14, -3e-14, 360.0, -360.0] {
          sections = belt.sections(corner.longitude + shift)
          expect sections.filter(section => section.depth != 0.0)
            == [Section { south: -10.0, north: 20.0, depth: 1.0 }]
        }
      }
    }
  }
}

test "a belt with no width is refused at the north pole" {
  hole: List<Point> = [at(3.0, 90.0), at(123.0, 90.0), at(-117.0, 90.0)]
  outer: List<Point> = [at(0.0, 90.0), at(90.0, 90.0), at(-180.0, 90.0), at(-90.0, 90.0)]
  expect with_hole(outer, hole) fails Refusal { problem: :no_area, .. }
}

test "a hole that's the same parallel as its ring leaves no area" (start: Tenths) {
  for latitude in [90.0, 89.9999, 89.0, 40.0, 0.0] {
    for side in [latitude, -latitude] {
      rings = [parallel(side), parallel_from(start, side, 1)]
      expect with_hole(rings[0], rings[1]) fails Refusal { problem: :no_area, .. }
      expect with_hole(rings[1], rings[0]) fails Refusal { problem: :no_area, .. }
    }
  }
}

const earth_radius = 111.195 * 180.0 / pi

// It isn't smaller than its exact area on the unit sphere, but is smaller than that and a little
// more.
fn expect_area(region: Region, area: F64, spare_share: F64) {
  exact = area * earth_radius.powi(2)
  expect not region.polygons[0].is_smaller_than(exact)
  expect region.polygons[0].is_smaller_than(exact * (1.0 + spare_share))
}

test "a box is judged by its exact area, at any size and place" (west: AnyLongitude, low: South) {
  for side in [1.0, 0.37, 0.01, 0.0001] {
    // The smallest would have no area right at a pole, so each is in the middle of its degree.
    (left, south) = (F64(west) + 0.3, F64(low) + (1.0 - side) / 2.0)
    ring = box(left, south, left + side, south + side)

    // Near a pole it's a sliver, whose edges are long for its area.
    spare_share = 1e-8 / side / (south + side / 2.0).to_radians().cos()
    for outer in [ring, ring.reversed()] {
      expect_area(region_of([outer]), zone_area(south, south + side, side), spare_share)
    }
  }
}

test "a triangle is judged by its exact area, although its slanted edge is measured in pieces" {
  (south, side) = (F64(each(-89..89)), each(0.5, 1.0))
  (base, arc) = (south.to_radians(), side.to_radians())
  exact = base.cos() * (1.0 - arc.cos()) - base.sin() * (arc - arc.sin())
  triangle: List<Point> = [at(0.0, south), at(side, south), at(0.0, south + side)]
  expect_area(region_of([triangle]), exact, 1e-6)
}

test "a polygon is judged by what its holes leave" {
  holes: List<List<Point>> = [box(179.01, 5.01, 179.99, 5.99), box(180.01, 5.01, 180.99, 5.99)]
  frame = zone_area(5.0, 6.0, 2.0) - 2.0 * zone_area(5.01, 5.99, 0.98)
  expect_area(with_holes(box(179.0, 5.0, 181.0, 6.0), holes), frame, 1e-6)
}

test "a cap, a belt and the whole globe are judged by their exact areas" {
  cap = each(parallel(-89.0), box(-180.0, 89.0, 180.0, 90.0))
  expect_area(region_of([cap]), zone_area(89.0, 90.0, 360.0), 1e-8)
  expect_area(with_hole(parallel(-10.0), parallel(20.0)), zone_area(-10.0, 20.0, 360.0), 1e-8)
  expect_area(region_of([box(-180.0, -90.0, 180.0, 90.0)]), 4.0 * pi, 1e-8)
}

test "a hole around the other pole doesn't turn a sector inside out" {
  side = each(1.0, -1.0)
  corners = [(30.0, -60.0), (160.0, -60.0), (290.0, -60.0), (290.0, 90.0), (30.0, 90.0)]
  sector = corners.map(((longitude, latitude)) => at(longitude, side * latitude))
  expect with_hole(sector, parallel(side * -70.0)) fails Refusal { problem: :tangled, .. }
}

test "a hole in a sector may reach its pole, but can't lie in its gap" {
  rim: List<Point> = [at(30.0, 0.0), at(160.0, 0.0), at(290.0, 0.0)]
  sector = rim + [at(290.0, 90.0), at(30.0, 90.0)]
  hole: List<Point> = [
    at(160.0, 80.0),
    at(280.0, 80.0),
    at(280.0, 90.0),
    at(40.0, 90.0),
    at(40.0, 80.0),
  ]
  expect with_hole(sector, hole) succeeds
  expect with_hole(sector, box(-20.0, 50.0, -19.9, 50.1)) fails Refusal { problem: :tangled, .. }
}

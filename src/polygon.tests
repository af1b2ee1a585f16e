import ./shapes { AnyLongitude, at, box, parallel, region_of, with_hole }

test "a box whose corners are out of order is refused" (longitude: AnyLongitude) {
  [a, b, c, d, _] = box(F64(longitude), 40.0, F64(longitude) + 10.0, 50.0) else panic("five points")
  twisted: List<Point> = each([a, b, d, c], [a, c, b, d])
  expect region_of([twisted]) fails Refusal { name: "a shape", problem: :tangled }
}

test "a ring that goes around twice is refused" {
  once = each(box(0.0, 0.0, 9.0, 9.0), parallel(70.0))
  expect region_of([once + once]) fails Refusal { problem: :tangled, .. }
}

test "an island that's written as a hole is refused" {
  island = each(box(20.0, 0.0, 22.0, 2.0), box(2.0, 20.0, 4.0, 22.0), box(2.0, 8.0, 6.0, 12.0))
  expect with_hole(box(0.0, 0.0, 10.0, 10.0), island) fails Refusal { problem: :tangled, .. }
}

test "a hole may be on the other side of the antimeridian" {
  region = with_hole(box(170.0, 0.0, 190.0, 10.0), box(-178.0, 2.0, -172.0, 8.0))
  expect region.polygons[0].sections(-175.0).map(section => section.depth) == [1.0, 0.0, 1.0]
}

test "a tiny loop in a coastline is let through" {
  coast: List<Point> = [at(0.0, 0.0), at(5.2, 0.0), at(5.2, -0.1), at(5.1, -0.1), at(5.1, 0.1)]
  expect region_of([coast + [at(10.0, 0.1), at(10.0, 10.0), at(0.0, 10.0)]]).polygons.size == 1
}

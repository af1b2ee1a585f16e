import ./shapes { at, box, circle, distance, parallel, region_of, with_hole, with_holes }

fn centroid_of(region: Region) -> Point { region.centroid() else panic("expected a centroid") }

test "a polygon with fewer than three distinct points is refused by name, among sound ones" {
  (a, b, square) = (at(1.0, 1.0), at(2.0, 3.0), box(0.0, 0.0, 9.0, 9.0))
  few: List<Point> = each([], [a], [a, a, a, a], [a, b, a], [a, b, b, a, b, a])
  bad = each(
    Outline { name: "bad", outer: few },
    Outline { name: "bad", outer: square, holes: [few] },
  )
  var outlines = List.filled(2, Outline { name: "good", outer: square })
  outlines.insert(each(0..3), bad)
  expect Region(outlines) fails Refusal { name: "bad", problem: :too_few_points }
}

test "three distinct points are enough, even if they're repeated or the ring isn't closed" {
  (a, b, c) = (at(1.0, 1.0), at(2.0, 3.0), at(4.0, 0.0))
  ring: List<Point> = each([a, b, c], [a, a, b, b, c, a])
  expect region_of([ring]).polygons.size == 1
}

test "a polygon with no area is refused" {
  line: List<Point> = each(
    [at(0.0, 0.0), at(10.3, 10.3), at(70.0, 70.0)],
    [at(100.1, 50.1), at(100.1001, 50.1001), at(100.1002, 50.1002)],
    [at(0.0, 90.0), at(100.0, 90.0), at(-100.0, 90.0)],
    [at(180.0, 5.0), at(-180.0, 5.0), at(170.0, 9.0)],
  )

  expect region_of([line]) fails Refusal { name: "a shape", problem: :no_area }
}

test "a hole can't take all of its polygon" {
  square = box(0.0, 0.0, 9.0, 9.0)
  expect with_hole(square, square.reversed()) fails Refusal { problem: :no_area, .. }
}

test "a region needs a polygon" {
  expect Region([]) fails Refusal { problem: :no_polygons, .. }
}

test "the centroid is weighted by area, and not by how many points there are" {
  region = region_of([box(-1.0, -1.0, 1.0, 1.0), circle(at(30.0, 0.0), 0.01)])
  expect distance(centroid_of(region), at(0.0, 0.0)) < 0.01
}

test "a hole counts against its polygon" {
  holed = with_hole(box(0.0, 30.0, 30.0, 60.0), box(15.0, 40.0, 25.0, 50.0))
  pieces = region_of([
    box(0.0, 30.0, 15.0, 60.0),
    box(25.0, 30.0, 30.0, 60.0),
    box(15.0, 30.0, 25.0, 40.0),
    box(15.0, 50.0, 25.0, 60.0),
  ])

  expect distance(centroid_of(holed), centroid_of(pieces)) < 1e-8
}

test "every hole counts against its polygon's area and centroid" {
  holed = with_holes(box(0.0, 30.0, 30.0, 60.0), [
    box(2.0, 40.0, 4.0, 50.0),
    box(10.0, 40.0, 15.0, 50.0).reversed(),
    box(20.0, 40.0, 28.0, 50.0),
  ])

  pieces = region_of([
    box(0.0, 30.0, 30.0, 40.0),
    box(0.0, 40.0, 2.0, 50.0),
    box(4.0, 40.0, 10.0, 50.0),
    box(15.0, 40.0, 20.0, 50.0),
    box(28.0, 40.0, 30.0, 50.0),
    box(0.0, 50.0, 30.0, 60.0),
  ])

  expect holed.polygons[0].mass().area
    .is_near(pieces.polygons.sum(piece => piece.mass().area), 1e-9)
  expect distance(centroid_of(holed), centroid_of(pieces)) < 1e-8
}

test "a ring and a hole that both go around the globe make the belt between them" {
  (outer, hole) = each((-10.0, 20.0), (20.0, -10.0))
  belt = with_hole(parallel(outer), parallel(hole)).polygons[0]
  boxed = region_of([box(-180.0, -10.0, 180.0, 20.0)]).polygons[0]
  expect belt.mass().area.is_near(boxed.mass().area, 1e-9)
}

test "a cap's centroid is its pole, and the tropics have none" {
  expect region_of([parallel(-60.0)]).centroid() == at(0.0, -90.0)
  expect region_of([box(-180.0, -23.0, 180.0, 23.0)]).centroid() is none
}

test "a region that's only nearly balanced has a centroid" {
  expect region_of([box(-180.0, -23.0, 180.0, 23.001)]).centroid() == at(0.0, 90.0)
}

test "a polygon that's a centimeter wide has an area" {
  expect region_of([box(10.0, 50.0, 10.0000002, 50.0000001)]) succeeds
}

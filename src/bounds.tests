import ./shapes { AnyLongitude, Width, at, box, circle, parallel, region_of, with_hole, with_holes }

test "a region that was split at the antimeridian is bounded in one piece" {
  bounds = Bounds.of(region_of([box(-180.0, 62.0, -165.0, 70.0), box(175.0, 60.0, 180.0, 68.0)]))
  expect bounds
    == Bounds { longitudes: Span { west: 175.0, east: 195.0 }, south: 60.0, north: 70.0 }
  expect bounds.middle() == at(-175.0, 65.0)
}

test "a region that surrounds a pole is bounded by it" {
  bounds = Bounds.of(region_of([circle(at(80.0, -80.0), 20.0)]))
  expect bounds.south == -90.0 and bounds.north.is_near(-60.0, 0.01)
  expect bounds.reaches_pole() and bounds.circles_globe()
}

test "a belt lies between its ring and its hole" {
  expect Bounds.of(with_hole(parallel(40.0), parallel(60.0)))
    == Bounds { longitudes: longitudes.whole_globe, south: 40.0, north: 60.0 }
}

test "a lake doesn't take the pole out of a cap, or put it back in a belt" {
  (lake, rim) = (box(10.0, 45.0, 20.0, 50.0), circle(at(0.0, 90.0), 30.0))
  expect Bounds.of(with_hole(parallel(40.0), lake)).north == 90.0

  // The belt's ring is nearer the pole than its hole in the last two.
  (outer, holes) = each(
    (parallel(40.0), [lake, rim]),
    (parallel(40.0), [rim, lake]),
    (rim, [lake, parallel(40.0)]),
    (rim, [parallel(40.0), lake]),
  )

  bounds = Bounds.of(with_holes(outer, holes))
  expect bounds.south == 40.0 and bounds.north.is_near(60.0, 1e-9)
}

test "a region circles the globe if it leaves no gap, however narrow" {
  west = F64(each(1..20)) / 10.0 - 100.0
  thirds = List.filled_by(3, third => west + 120.0 * F64(third))
  for gap in [0.0, 0.0001] {
    bounds = Bounds.of(region_of(thirds.map(start => box(start, 0.0, start + 120.0 - gap, 1.0))))
    expect bounds.circles_globe() == (gap == 0.0)
  }
}

test "the longitudes are the narrowest that hold every polygon" (
  first: (AnyLongitude, Width),
  others: List<(AnyLongitude, Width)>,
) {
  strips = [first] + others
  boxes = strips.map(((west, width)) => box(F64(west), 0.0, F64(west + width), 1.0))
  found = Bounds.of(region_of(boxes)).longitudes

  // Walk twice around the globe, a degree at a time, to find the longest gap.
  var gap = 0, longest_gap = 0
  for degree in 0..720 {
    if strips.any(((west, width)) => (degree - west).floor_mod(360) < width) {
      expect found.has(F64(degree) + 0.5)
      gap = 0
    } else {
      gap += 1
      longest_gap = max(longest_gap, gap)
    }
  }

  expect found.width() == F64(360 - longest_gap)
}

test "a ring from pole to pole has the longitudes of its inside, and no others" {
  pole = each(90.0, -90.0)
  far_side: List<Point> = [at(100.0, -pole), at(0.0, -pole)]
  (near_side, east): (List<Point>, F64) = each(
    ([at(0.0, pole), at(100.0, pole)], 100.0),
    ([at(0.0, pole), at(-130.0, pole), at(100.0, pole)], 100.0),
    ([at(0.0, pole), at(170.0, pole), at(100.0, pole)], 100.0),
    ([at(0.0, pole), at(130.0, pole), at(130.0, 0.0), at(120.0, pole), at(100.0, pole)], 130.0),
  )

  expect Bounds.of(region_of([near_side + far_side])).longitudes == Span { west: 0.0, east }
}

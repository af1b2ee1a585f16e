import ./shapes { AnyLongitude, at, box, circle, parallel, region_of, with_hole }

test "a region that was split at the antimeridian is bounded in one piece" {
  bounds = Bounds.of(region_of([box(-180.0, 62.0, -165.0, 70.0), box(175.0, 60.0, 180.0, 68.0)]))
  expect bounds
    == Bounds { longitudes: Span { west: 175.0, east: 195.0 }, south: 60.0, north: 70.0 }
  expect bounds.middle() == at(-175.0, 65.0)
}

test "a region that surrounds a pole is bounded by it" {
  bounds = Bounds.of(region_of([circle(at(80.0, -80.0), 20.0)]))
  expect bounds.south == -90.0 and bounds.north.is_near(-60.0, 0.01)
  expect bounds.reaches_pole() and bounds.circles_globe()
}

test "a belt lies between its ring and its hole" {
  expect Bounds.of(with_hole(parallel(40.0), parallel(60.0)))
    == Bounds { longitudes: longitudes.whole_globe, south: 40.0, north: 60.0 }
}

type Width = Int where 1 <= it <= 179

test "the longitudes are the narrowest that hold every polygon" (
  first: (AnyLongitude, Width),
  others: List<(AnyLongitude, Width)>,
) {
  strips = [first] + others
  boxes = strips.map(((west, width)) => box(F64(west), 0.0, F64(west + width), 1.0))
  found = Bounds.of(region_of(boxes)).longitudes

  // Walk twice around the globe, a degree at a time, to find the longest gap.
  var gap = 0, longest_gap = 0
  for degree in 0..720 {
    if strips.any(((west, width)) => (degree - west).floor_mod(360) < width) {
      expect found.has(F64(degree) + 0.5)
      gap = 0
    } else {
      gap += 1
      longest_gap = max(longest_gap, gap)
    }
  }

  expect found.width() == F64(360 - longest_gap)
}

import ./ring { Ring }
import ./shapes { at, box, parallel }

fn seams_of(corners: [Point]) -> List<(Pole, F64)> {
  Ring(corners).seams.map(found => (found.pole, found.foot))
}

test "a seam runs from its pole to the nearer end of the coast" {
  side = each(1.0, -1.0)
  coast = [(-180.0, 70.0), (0.0, 80.0), (180.0, 75.0), (180.0, 90.0), (-180.0, 90.0)]
  ring = Ring(coast.map(((longitude, latitude)) => at(longitude, side * latitude)))
  expect ring.path.filter(corner => ring.is_on_seam(corner))
    == [at(180.0, side * 90.0), at(-180.0, side * 90.0)]
  expect ring.is_on_seam(at(each(-180.0, 180.0), side * 76.0))
  expect not ring.is_on_seam(at(179.0, side * 76.0))
}

test "a box around the world has a seam from each pole to the other" {
  expect seams_of(box(-180.0, -90.0, 180.0, 90.0)) == [(:north, -90.0), (:south, 90.0)]
}

test "a ring that only touches a pole has no seam" {
  square = box(0.0, 10.0, 20.0, 30.0)
  spur: List<Point> = [at(0.0, 10.0), at(0.0, 90.0)]
  corners: List<Point> = each(
    box(10.0, 60.0, 100.0, 90.0),
    spur + square,
    spur + [at(120.0, 90.0), at(-120.0, 90.0), at(0.0, 90.0)] + square,
    [at(-135.0, -70.0), at(-135.0, 90.0)] + parallel(-70.0),
    [at(-45.0, -90.0), at(170.0, -90.0), at(170.0, -70.0), at(60.0, -66.0), at(-45.0, -75.0)],
    [at(-180.0, 60.0), at(-180.0, 70.0), at(180.0, 90.0), at(180.0, 60.0), at(0.0, 60.0)],
    [at(-136.7, -11.0), at(180.0, -72.0), at(180.0, 90.0), at(-180.0, -86.0), at(-180.0, -90.0)],
  )

  expect seams_of(corners) == []
}

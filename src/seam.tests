import ./ring { Ring }
import ./shapes { at, box, parallel }

fn polar_seams_of(corners: [Point]) -> List<Seam> {
  Ring(corners).seams.filter(found => found.pole is not none)
}

test "a seam runs from its pole to the nearer end of the coast" {
  side = each(1.0, -1.0)
  coast = [(-180.0, 70.0), (0.0, 80.0), (180.0, 75.0), (180.0, 90.0), (-180.0, 90.0)]
  ring = Ring(coast.map(((longitude, latitude)) => at(longitude, side * latitude)))
  expect ring.path.filter(corner => ring.is_on_polar_seam(corner))
    == [at(180.0, side * 90.0), at(-180.0, side * 90.0)]
  expect ring.is_on_polar_seam(at(each(-180.0, 180.0), side * 76.0))
  expect not ring.is_on_polar_seam(at(179.0, side * 76.0))
}

test "a box around the world has a seam from each pole to the other" {
  seams = polar_seams_of(box(-180.0, -90.0, 180.0, 90.0))
  expect seams.map(found => found.pole) == [:south, :north]
  expect seams[0].north == 90.0 and seams[1].south == -90.0
}

test "a ring that only touches a pole has no seam to it" {
  square = box(0.0, 10.0, 20.0, 30.0)
  spur: List<Point> = [at(0.0, 10.0), at(0.0, 90.0)]
  corners: List<Point> = each(
    box(10.0, 60.0, 100.0, 90.0),
    spur + square,
    spur + [at(120.0, 90.0), at(-120.0, 90.0), at(0.0, 90.0)] + square,
    [at(-135.0, -70.0), at(-135.0, 90.0)] + parallel(-70.0),
    [at(-45.0, -90.0), at(170.0, -90.0), at(170.0, -70.0), at(60.0, -66.0), at(-45.0, -75.0)],
    [at(-180.0, 60.0), at(-180.0, 70.0), at(180.0, 90.0), at(180.0, 60.0), at(0.0, 60.0)],
    [at(-136.7, -11.0), at(180.0, -72.0), at(180.0, 90.0), at(-180.0, -86.0), at(-180.0, -90.0)],
  )

  expect polar_seams_of(corners) == []
}

// Returns the degrees of latitude that a ring's edges run along meridians.
fn meridian_edge_length(corners: [(F64, F64)]) -> F64 {
  var total = 0.0
  Ring(corners.map(((longitude, latitude)) => at(longitude, latitude)))
    .for_each_edge_piece((start, end) => {
      if start.longitude == end.longitude { total += (end.latitude - start.latitude).abs() }
    })

  total
}

test "a cap's sides are only edges along a notch in one of them" {
  // The polar seam ends at the notch, and the sides meet again beyond it.
  side = each(1.0, -1.0)
  notch: List<(F64, F64)> = [(180.0, 50.2), (170.0, 55.0), (180.0, 60.3)]
  cap = [(-180.0, 40.0), (180.0, 40.0)] + notch + [(180.0, 90.0), (-180.0, 90.0)]
  length = meridian_edge_length(cap.map(((longitude, latitude)) => (longitude, side * latitude)))
  expect length.is_near(10.1, 1e-9)
}

test "the seams to the two poles may be on different meridians" {
  // Each seam stops at the equator, so only the runs beyond that are edges.
  south = [(-180.0, 0.0), (-180.0, -90.0), (180.0, -90.0), (180.0, 0.0), (180.0, 5.0)]
  north = [(190.0, 0.0), (190.0, 90.0), (-170.0, 90.0), (-170.0, 0.0), (-170.0, -7.0)]
  expect meridian_edge_length(south[..] + north).is_near(12.0, 1e-9)
}

test "nothing is left of a polar seam where rounding takes it a hair past its pole" {
  side = each(1.0, -1.0)
  (start, pole) = (at(-135.0, side * -53.197195855027346), at(-135.0, side * 90.0))
  end = start.toward(pole, 1.0)
  expect end.latitude.abs() > 90.0

  seams = find([start, pole, at(225.0, pole.latitude), at(225.0, start.latitude), start], none)
  var parts = 0
  for_each_part(seams, start.toward(pole, 0.999), end, (_, _) => parts += 1)
  expect parts == 0
}

import random
import ./region { Region }
import ./shapes { at, box, distance, parallel, region_of, with_hole, with_holes, zoom }

// Expects the polygon to be between these distances from the pole.
fn expect_distances(pole: Point, region: Region, nearest: F64, farthest: F64) {
  (south, north) = latitudes_about(pole, region.polygons[0])
  expect (90.0 - north).is_near(nearest, 1e-5)
  expect (90.0 - south).is_near(farthest, 1e-5)
}

test "the limits may be in the middle of an edge, between the points that are measured" {
  expect_distances(at(0.0, 0.0), region_of([box(0.01, -60.2, 120.0, 60.1)]), 0.01, 120.0)
  expect_distances(at(0.13, 90.0), region_of([box(10.0, -5.0, 20.0, 30.0)]), 60.0, 95.0)
}

test "the pole or its antipode may be inside" {
  region = region_of([box(170.0, -10.0, 190.0, 10.0)])
  corner = distance(at(180.0, 0.0), at(170.0, 10.0))
  expect_distances(at(180.0, 0.0), region, 0.0, corner)
  expect_distances(at(0.0, 0.0), region, 180.0 - corner, 180.0)
  expect_distances(at(12.0, 34.0), region_of([box(-180.0, -90.0, 180.0, 90.0)]), 0.0, 180.0)
}

test "a hole takes out the pole or its antipode, wherever it comes in the list" {
  holes: List<List<Point>> = [box(-3.1, -2.0, 4.0, 5.0), box(170.0, -9.0, 187.0, 8.2)]
  world = with_holes(box(-180.0, -90.0, 180.0, 90.0), each(holes, holes.reversed()))
  expect_distances(at(0.0, 0.0), world, 2.0, 173.0)
}

test "a hole that strays outside its ring adds nothing" {
  sliver: List<Point> = [at(-0.001, 1.0), at(0.001, 1.0), at(0.0, 14.0)]
  holes: List<List<Point>> = [sliver, box(-0.5, -0.5, 0.5, 0.5)]
  region = with_holes(box(-5.0, -10.0, 5.0, 10.0), holes)
  corner = distance(at(0.0, 0.0), at(5.0, 10.0))
  expect_distances(at(0.0, 0.0), region, 0.5, corner)
  expect_distances(at(180.0, 0.0), region, 180.0 - corner, 179.5)
  expect_distances(at(0.0, 20.0), region, 10.0, distance(at(0.0, 20.0), at(5.0, -10.0)))
}

test "nor does a speck that's wholly outside its ring, and farther from the pole" {
  diamond: List<Point> = [at(-10.0, 0.0), at(0.0, -10.0), at(10.0, 0.0), at(0.0, 10.0)]
  region = with_holes(diamond, [box(9.0, 9.0, 9.1, 9.1), box(-0.5, -0.5, 0.5, 0.5)])
  expect_distances(at(0.0, 0.0), region, 0.5, 10.0)
  expect_distances(at(180.0, 0.0), region, 170.0, 179.5)
}

test "a seam isn't an edge, however a belt is written" {
  (north_cap, south_cap) = (box(-180.0, 60.0, 180.0, 90.0), box(-180.0, -90.0, 180.0, 40.0))
  belt = each(
    region_of([box(-180.0, 40.0, 180.0, 60.0)]),
    with_hole(parallel(40.0), parallel(60.0)),
    with_hole(parallel(60.0), parallel(40.0)),
    with_hole(box(-180.0, 40.0, 180.0, 90.0), north_cap),
    with_holes(box(-180.0, -90.0, 180.0, 90.0), [north_cap, south_cap]),
  )

  expect_distances(at(0.0, 90.0), belt, 30.0, 50.0)
  expect_distances(at(each(0.0, 180.0), 80.0), belt, 20.0, 60.0)
  expect_distances(at(each(0.0, 180.0), -10.0), belt, 50.0, 150.0)
}

test "a meridian is an edge from the foot of its seam on" {
  // The hole's coast meets the antimeridian at 75.2°N from one side, and at 70°N from the other.
  coast: List<Point> = [at(-180.0, 70.0), at(-90.0, 70.0), at(80.0, 70.0), at(180.0, 75.2)]
  belt = with_hole(parallel(40.0), coast + [at(180.0, 90.0), at(-180.0, 90.0)])
  expect_distances(at(180.0, 80.0), belt, 4.8, 60.0)
  beside = (72.0.to_radians().cos() * 1.0.to_radians().sin()).asin().to_degrees()
  expect_distances(at(-179.0, 72.0), belt, beside, 68.0)
}

// Returns the least distance to an edge, times a sign.
fn least_distance(pole: Point, start: Point, end: Point, sign: F64) -> F64 {
  best = zoom(0.0, 1.0, fraction => -sign * distance(pole, start.toward(end, fraction)), steps: 500)
  sign * distance(pole, start.toward(end, best))
}

test "a triangle's limits are the ones that a search of its edges finds" (seed: u64) {
  var rng = random.new(seed)
  (size, west) = ([0.3, 10.0, 170.0][rng.below(3)], 360.0 * rng.float() - 180.0)
  south = (180.0 - size) * rng.float() - 90.0
  corners = List.filled_by(3, _ => at(west + size * rng.float(), south + size * rng.float()))
  region = region_of([corners])
  for pole in [at(west + size / 2.0, south + size / 2.0), at(360.0 * rng.float(), 0.0)] {
    [nearest, farthest] = [(pole, 1.0), (pole.antipode(), -1.0)].map(((end, sign)) => {
      if is_in_triangle(end, corners) { return 90.0 - sign * 90.0 }
      edges =
        List.filled_by(3, at => least_distance(pole, corners[at], corners[(at + 1) % 3], sign))
      sign * (edges.min() else panic("expected three edges"))
    }) else panic("expected two limits")

    (low, high) = latitudes_about(pole, region.polygons[0])
    expect high.to_radians().sin().is_near(nearest.to_radians().cos(), 1e-7)
    expect low.to_radians().sin().is_near(farthest.to_radians().cos(), 1e-7)
  }
}

fn is_in_triangle(point: Point, corners: [Point]) -> Bool {
  [-360.0, 0.0, 360.0].any(turn => {
    sides = List.filled_by(3, index => {
      (a, b) = (corners[index], corners[(index + 1) % 3])
      (b.longitude - a.longitude) * (point.latitude - a.latitude)
        > (b.latitude - a.latitude) * (point.longitude + turn - a.longitude)
    })

    sides[0] == sides[1] and sides[1] == sides[2]
  })
}

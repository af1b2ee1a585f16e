import random
import ./band { latitudes_about }
import ./outline { Refusal }
import ./shapes {
  AnyLatitude, AnyLongitude, as_written, at, box, circle, distance, parallel, region_of, rewritten,
  search_offsets, travel, with_hole, with_holes,
}

fn Reach.is_near(self, other: Reach, tolerance: F64) -> Bool {
  @farthest.is_near(other.farthest, tolerance)
    and @north.is_near(other.north, tolerance)
    and @east.is_near(other.east, tolerance)
    and @south.is_near(other.south, tolerance)
    and @west.is_near(other.west, tolerance)
}

test "a circle reaches its radius in every direction, wherever it is" (
  longitude: AnyLongitude,
  latitude: AnyLatitude,
) {
  extent = measure(region_of([circle(at(F64(longitude), F64(latitude)), 12.0)]))
  expect extent.reach.is_near(Reach.uniform(12.0), 0.02)
}

test "each direction is measured by itself" {
  center = at(each(0.0, 100.0, 179.0), each(-50.0, 0.0, 30.0))
  kite = [(0.0, 1.0), (90.0, 2.0), (180.0, 3.0), (270.0, 4.0)]
  region = region_of([kite.map(((bearing, length)) => travel(center, bearing, length))])
  expected = Reach { farthest: 4.0, north: 1.0, east: 2.0, south: 3.0, west: 4.0 }
  expect reach_from(center, region).is_near(expected, 1e-9)
}

test "the farthest point may be in the middle of an edge" {
  reach = reach_from(at(0.0, 0.0), region_of([box(100.0, -60.0, 120.0, 60.0)]))
  expect reach.farthest.is_near(120.0, 1e-9)
}

test "a region is measured the same at any longitude" (shift: AnyLongitude) {
  east = F64(shift)
  home = measure(region_of([box(-20.0, 50.0, 5.0, 70.0), box(10.0, 45.0, 15.0, 55.0)]))
  moved = measure(region_of([
    box(east - 20.0, 50.0, east + 5.0, 70.0),
    box(east + 10.0, 45.0, east + 15.0, 55.0),
  ]))

  expect moved.reach.is_near(home.reach, 1e-9)
  expect distance(moved.center, at(home.center.longitude + east, home.center.latitude)) < 1e-9
}

test "a belt reaches to its far edge, whether that's its ring or its hole" {
  (outer, hole) = each((40.0, 60.0), (60.0, 40.0))
  extent = measure(with_hole(parallel(outer), parallel(hole)))
  expect extent.center == at(0.0, 90.0)
  expect extent.reach.is_near(Reach.uniform(50.0), 1e-9)
}

test "a region that holds its centroid's antipode reaches all the way around" {
  extent = measure(region_of([box(-1.0, -1.0, 1.0, 1.0), box(170.0, -10.0, 190.0, 10.0)]))
  expect extent.reach == Reach.uniform(180.0)
}

test "a region with no centroid is measured from the middle of its bounds" {
  extent = measure(region_of([box(-180.0, -23.0, 180.0, 23.0)]))
  expect not extent.has_centroid and extent.center == at(0.0, 0.0)
}

test "every polygon counts toward the reach, wherever it comes in the list" {
  islands = [(0.0, 10.0), (90.0, 20.0), (180.0, 30.0), (270.0, 40.0)].map(((bearing, length)) => {
    circle(travel(at(175.0, 20.0), bearing, length), 1.0)
  })

  first = each(0..4)
  reach = reach_from(at(175.0, 20.0), region_of(islands[first..] + islands[..first]))
  expected = Reach { farthest: 41.0, north: 11.0, east: 21.0, south: 31.0, west: 41.0 }
  expect reach.is_near(expected, 0.1)
}

test "the antipode may be in any polygon, but a hole takes it out" {
  (near, far) = (box(-1.0, -1.0, 1.0, 1.0), box(170.0, -10.0, 190.0, 10.0))
  rings: List<List<Point>> = each([near, far], [far, near])
  expect reach_from(at(0.0, 0.0), region_of(rings)) == Reach.uniform(180.0)

  holes: List<List<Point>> = [box(172.0, 6.0, 174.0, 8.0), circle(at(180.0, 0.0), 3.0)]
  reach = reach_from(at(0.0, 0.0), with_holes(far, each(holes, holes.reversed())))
  expect reach.is_near(Reach.uniform(177.0), 0.01)
}

test "the middle of a balanced region's bounds needn't be at 0° 0°" {
  // The boxes are opposite each other, and the speck is too small to tip the balance.
  speck = box(100.0, 59.9999, 100.0001, 60.0)
  region = region_of([box(10.0, 20.0, 30.0, 40.0), box(190.0, -40.0, 210.0, -20.0), speck])
  extent = measure(region)
  expect not extent.has_centroid and extent.center == at(110.0, 10.0)
}

type Bearing = Int where 0 <= it <= 359

test "a hole that's let through never makes a region larger" (
  longitude: AnyLongitude,
  course: Bearing,
) {
  for latitude in [-50.0, 0.0, 70.0] {
    center = at(F64(longitude), latitude)
    outer = circle(center, 5.0)
    sliver: List<Point> = [
      center,
      travel(center, F64(course) + 90.0, 0.001),
      travel(center, F64(course), 7.0),
    ]

    holed = with_hole(outer, sliver) catch Refusal { problem: :tangled, .. } { continue }
    expect Bounds.of(holed) == Bounds.of(region_of([outer]))
    expect reach_from(center, holed) == reach_from(center, region_of([outer]))
  }
}

// Returns a ring around the globe from -180, whose corners wander up to 4° from a latitude.
fn coast(latitude: F64, edit rng: random.Rng) -> List<Point> {
  List.filled_by(6, sixth => at(F64(60 * sixth - 180), latitude + F64(rng.below(9) - 4)))
}

// Returns ways to write the cap between a coast and a pole, by going along the antimeridian.
fn caps_through_pole(coast: [Point], pole: F64) -> List<List<Point>> {
  edge = coast + [at(180.0, coast[0].latitude)]
  [
    edge + [at(180.0, pole), at(-180.0, pole)],
    edge + [at(180.0, pole * 0.99), at(180.0, pole), at(0.0, pole), at(-180.0, pole)],
  ]
}

test "a belt is measured the same however its rings take the poles out" (seed: u64) {
  var rng = random.new(seed)
  side = [1.0, -1.0][rng.below(2)]
  far = coast(side * F64(rng.below(100) - 60), edit rng)
  near = coast(side * F64(50 + rng.below(30)), edit rng)
  expected = measure(with_hole(far, near))

  // The last two go around the pole, with and without a spur to it.
  spur: List<Point> = [near[0], at(-180.0, side * 90.0)]
  holes = caps_through_pole(near, side * 90.0) + [spur + near, near]
  world = box(-180.0, -90.0, 180.0, 90.0)
  far_hole = caps_through_pole(far, side * -90.0)[0]
  for hole in holes {
    cap = caps_through_pole(far, side * 90.0)[rng.below(2)]
    var polygons: List<List<List<Point>>> = [[cap, hole], [world, hole, far_hole]]
    if far.all(corner => side * corner.latitude > 0.0) { polygons.push([far, hole]) }
    for rings in polygons {
      written = rings.map(ring => rewritten(ring, edit rng))
      region = with_holes(written[0], written[1..])
      found = measure(region)
      expect found.bounds == expected.bounds
      expect distance(found.center, expected.center) < 1e-6
      expect reach_from(expected.center, region).is_near(expected.reach, 1e-6)
    }
  }
}

// Returns a ring of up to three sectors that meet at a pole, and the same ground as narrow boxes.
// Between the sectors, the ring wanders along the pole.
fn sectors(pole: F64, edit rng: random.Rng) -> (List<Point>, List<List<Point>>) {
  var meridians = List.filled_by(360, degree => F64(degree - 180))
  rng.shuffle(edit meridians)
  var sides = meridians[..2 + 2 * rng.below(3)].sorted()
  if rng.below(2) == 0 { sides = sides[1..] + [sides[0] + 360.0] }

  var ring = List<Point>(), boxes = List<List<Point>>()
  for pair in sides.chunks(2) {
    (west, third, foot) = (pair[0], (pair[1] - pair[0]) / 3.0, F64(rng.below(179) - 89))
    stops = [west, (west + third).round(), (west + 2.0 * third).round(), pair[1]]
    ring.push(at(west, pole))
    for index, stop in stops {
      ring.push(at(as_written(stop), foot))
      if index > 0 and stops[index - 1] < stop {
        boxes.push(box(stops[index - 1], foot, stop, pole))
      }
    }

    ring.push(at(as_written(pair[1]), pole))
    for _ in 0..rng.below(3) { ring.push(at(F64(rng.below(721) - 360), pole)) }
  }

  (ring, boxes)
}

test "sectors are the ground that they cover, whichever way their ring goes along the pole" (
  seed: u64,
) {
  var rng = random.new(seed)
  (ring, boxes) = sectors([90.0, -90.0][rng.below(2)], edit rng)
  (found, expected) = (measure(region_of([rewritten(ring, edit rng)])), measure(region_of(boxes)))
  expect found.bounds == expected.bounds
  expect distance(found.center, expected.center) < 1e-6
}

// Returns a coast that goes east around the globe, and ends a step farther north than it began.
fn coast_from(longitude: F64, latitude: F64, step: F64 = 0.0) -> List<Point> {
  List.filled_by(3, third => at(longitude + 120.0 * F64(third), latitude))
    + [at(longitude + 360.0, latitude + step)]
}

// Returns the same coast, beginning a third of the way back.
fn begun_earlier(coast: [Point]) -> List<Point> {
  coast[2..].map(corner => at(corner.longitude - 360.0, corner.latitude)) + coast[..3]
}

// Expects the same reach from a point, and the same least and greatest distances, which give a
// range.
fn expect_same_edges(center: Point, region: Region, expected: Region) {
  expect reach_from(center, region).is_near(reach_from(center, expected), 0.005)
  (south, north) = latitudes_about(center, region.polygons[0])
  (low, high) = latitudes_about(center, expected.polygons[0])
  expect south.is_near(low, 1e-4) and north.is_near(high, 1e-4)
}

fn any_cut(edit rng: random.Rng) -> F64 { [-180.0, 0.0, -F64(rng.below(340))][rng.below(3)] }

test "where a belt is cut open is no edge, although a hole lies across the cut" (seed: u64) {
  var rng = random.new(seed)
  (south, north, cut) = (-40.0 - 45.0 * rng.float(), 40.0 + 45.0 * rng.float(), any_cut(edit rng))
  slant = [0.0, 9.0][rng.below(2)]
  belt = coast_from(cut, south) + coast_from(cut - slant, north).reversed()
  lake = box(cut - 20.0, -1.0 - 30.0 * rng.float(), cut + 1.0 + 90.0 * rng.float(), 30.0)
  uncut = with_holes(parallel(south), [parallel(north), lake])
  inside = at(cut - 10.0 * rng.float(), 20.0 * rng.float())
  for center in [inside, inside.antipode(), at(360.0 * rng.float(), 80.0 * rng.float())] {
    expect_same_edges(center, with_hole(rewritten(belt, edit rng), lake), uncut)
  }
}

test "nor is the cut in a hole that's a belt, apart from any steps in its coasts" (seed: u64) {
  var rng = random.new(seed)
  (south, north, cut) = (-20.0 - 40.0 * rng.float(), 20.0 + 40.0 * rng.float(), any_cut(edit rng))
  lower = coast_from(cut, south, step: [0.0, 5.2, -0.1][rng.below(3)])
  upper = coast_from(cut, north, step: [0.0, -7.7, 0.3][rng.below(3)])
  world = box(-180.0, -90.0, 180.0, 90.0)
  caps = with_hole(world, rewritten(lower + upper.reversed(), edit rng))
  cut_far_away = with_hole(world, begun_earlier(lower) + begun_earlier(upper).reversed())
  inside = at(cut + 4.0 * rng.float() - 2.0, [south + 3.0, north - 4.0, 0.0][rng.below(3)])
  for center in [inside, inside.antipode()] { expect_same_edges(center, caps, cut_far_away) }
}

// Half a kilometer, in degrees. Rounding to whole kilometers can add as much again.
const half_kilometer = 0.5 / 111.195

// Returns a triangle with an edge that passes by a point, at up to 170° or a few centimeters away.
fn triangle_passing(point: Point, edit rng: random.Rng) -> List<Point> {
  gap = [170.0 * rng.float(), F64(10).pow(2.0 - 8.0 * rng.float())][rng.below(2)]
  middle = travel(point, 360.0 * rng.float(), gap)
  size = min([0.1, 3.0, 40.0][rng.below(3)], 90.0 - middle.latitude.abs())
  (east, north) = (size * (2.0 * rng.float() - 1.0), size * (2.0 * rng.float() - 1.0))
  back = rng.float()
  [
    at(middle.longitude - back * east, middle.latitude - back * north),
    at(middle.longitude + east, middle.latitude + north),
    at(middle.longitude - north, middle.latitude + east),
  ]
}

test "each reach is the one that a search finds, wherever an edge passes or has corners" (
  seed: u64,
) {
  var rng = random.new(seed)
  center = at(360.0 * rng.float() - 180.0, 179.0 * rng.float() - 89.5)
  corners = triangle_passing(center.antipode(), edit rng)
  edges = List.filled_by(3, at => search_offsets(center, corners[at], corners[(at + 1) % 3]))
  searched = List.filled_by(5, which => max(edges[0][which], max(edges[1][which], edges[2][which])))

  // An edge that comes within a millimeter of the antipode is taken to run through it.
  expected = if searched[0] > 180.0 - 1e-8 { List.filled(5, 180.0) } else { searched }
  added = corners[0].toward(corners[1], rng.float())
  for ring in [corners, [corners[0], added] + corners[1..]] {
    for which, reach in ring_reach(center, Ring(ring)).parts() {
      expect expected[which] - half_kilometer <= reach <= expected[which] + 1e-5
    }
  }
}

test "an edge through the antipode reaches all the way around, whichever side its inside is on" {
  (center, side) = (at(each(0.0, 33.3), each(0.0, 1e-13, -1e-13)), each(1.0, -1.0))
  islet = box(center.longitude + 179.3, 0.0, center.longitude + 180.9, side)
  expect reach_from(center, region_of([islet])) == Reach.uniform(180.0)
  expect reach_from(at(0.0, side * -90.0), region_of([box(10.0, side * 80.0, 20.0, side * 90.0)]))
    == Reach.uniform(180.0)
}

// All that's printed, with each option, against the plain model in src/model.tests.
import random
import /src/main { Keep, advise }
import /src/model { Island, Rectangle, expected_advice }
import /src/outline { Refusal }
import /src/shapes { box }
import ./inputs { from_coordinates, ring_json }

// Returns a box with up to three holes side by side, of different heights.
fn island(west: F64, south: Int, width: Int, height: Int, hole_count: Int) -> Island {
  step = F64(width / 7)
  holes = List.filled_by(if width < 7 or height < 5 { 0 } else { hole_count }, index => Rectangle {
    west: west + F64(2 * index + 1) * step,
    south: F64(south + 1),
    east: west + F64(2 * index + 2) * step,
    north: F64(south + 1 + (height - 2) * (index + 1) / 3),
  })

  outer = Rectangle { west, south: F64(south), east: west + F64(width), north: F64(south + height) }
  Island { outer, holes }
}

// Returns up to four islands, from a few degrees across to most of the globe. Each is moved east by
// its own fraction of a degree, so that no two gaps tie and no side runs through an antipode.
// The fractions are exact in binary, which keeps each width whole, and nothing halfway between two
// of them is a tie at four decimal places.
fn random_islands(edit rng: random.Rng) -> List<Island> {
  (across, up) = ([8, 40, 120, 360][rng.below(4)], [4, 16, 60, 179][rng.below(4)])
  (left, bottom) = (rng.below(360), rng.below(181 - up) - 90)
  var islands = List<Island>()
  for offset in [0.0, 101.0, 307.0, 719.0].first_items(1 + rng.below(4)) {
    west = F64((left + rng.below(across)) % 360 - 180) + offset / 1024.0
    (width, height) = (1 + rng.below(min(across, 179)), 1 + rng.below(up))
    islands.push(island(west, bottom + rng.below(up - height + 1), width, height, rng.below(4)))
  }

  islands
}

// Writes each ring in either direction, from any corner.
fn islands_json(islands: [Island], edit rng: random.Rng) -> Text {
  from_coordinates(islands.map(island => {
    rings = ([island.outer] + island.holes).map(side => {
      corners = box(side.west, side.south, side.east, side.north)
      first = rng.below(4)
      ring = corners[first..4] + corners[..first + rng.below(2)]
      ring_json(if rng.below(2) == 0 { ring.reversed() } else { ring })
    })

    "[{rings.join(",")}]"
  }))
}

fn expect_as_modeled(islands: [Island], edit rng: random.Rng, min_area: F64? = none) {
  input = islands_json(islands, edit rng)
  for (keep, compare) in [(Keep.area, false), (Keep.area, true), (Keep.shape, true)] {
    if expected_advice(islands, keep == :shape, compare, min_area) is some(expected) {
      expect advise(input, keep, compare, min_area).report == expected
    } else if min_area is some(limit) and islands.all(island => island.area() < limit) {
      expect advise(input, keep, compare, min_area) fails Refusal { problem: :all_left_out, .. }
    } else {
      expect advise(input, keep, compare, min_area) fails Refusal { problem: :no_conformal_map, .. }
    }
  }
}

test "all that's printed agrees with a plain model" (seed: u64) {
  var rng = random.new(seed)
  expect_as_modeled(random_islands(edit rng), edit rng)
}

test "it agrees when the least area is just that of an island, or a little more" (seed: u64) {
  var rng = random.new(seed)
  islands = random_islands(edit rng)
  min_area = islands[rng.below(islands.size)].area() * [1.0, 1.00001][rng.below(2)]
  expect_as_modeled(islands, edit rng, min_area)
}

test "it agrees where the antipode is just outside a polygon that has holes" {
  var rng = random.new(5930201707607268847)
  expect_as_modeled(random_islands(edit rng), edit rng)
}

test "it agrees at the poles, on the antimeridian and where middle latitudes begin" {
  var rng = random.new(1)
  (south, height) = each((-90, 180), (-90, 150), (-59, 149), (80, 10), (-20, 10), (9, 10), (-2, 10))
  west = each(-180.0, 170.0, 91.0)
  expect_as_modeled([island(west, south, each(20, 89, 178), height, 3)], edit rng)
}

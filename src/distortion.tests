import random
import ./extent { measure }
import ./proj { Proj }
import ./projection { recommend }
import ./ranking { Family }
import ./shapes { at, box, region_of }

fn printed_range(region: Region, family: Family) -> Text {
  offer = recommend(measure(region)).offers.of(family) else panic("expected a map")
  found = range(region, offer) else return "none"
  "{found.least.to_fixed(4)} to {found.greatest.to_fixed(4)}"
}

test "a cap's scale is worst at its rim, and a cylinder's has no limit at its pole" {
  cap = region_of([box(-180.0, -60.0, 180.0, 90.0)])
  expect printed_range(cap, :azimuthal) == "0.2588 to 3.8637"
  expect printed_range(cap, :cylindrical) == "none"
  expect range(cap, projection.conic(measure(cap))) is none
}

test "an equal-area map's range ends at twentyfold" {
  // The ratio is 20 at a distance of 154.158°.
  expect printed_range(region_of([box(-180.0, -64.15, 180.0, 90.0)]), :azimuthal)
    == "0.2237 to 4.4708"
  expect printed_range(region_of([box(-180.0, -64.16, 180.0, 90.0)]), :azimuthal) == "none"
}

test "a cylinder whose scale is printed as 0 has no range" {
  expect printed_range(region_of([box(0.0, 89.999, 170.0, 89.9991)]), :cylindrical) == "none"
}

// Returns the range at the points of a fine grid over each box, with finer ones about its extremes.
fn search_boxes(boxes: [(Point, Point)], map: Proj) -> (F64, F64) {
  least = boxes.map(((from, to)) => search(from, to, point => map.scales_at(point).0)).min()
  greatest = boxes.map(((from, to)) => search(from, to, point => -map.scales_at(point).1)).min()
  (least else panic("expected a box"), -(greatest else panic("expected a box")))
}

fn search(from: Point, to: Point, value: fn(Point) -> F64) -> F64 {
  var best = from, least = F64.infinity(), share = 1.0 / 12.0
  for _ in 0..4 {
    middle = copy best
    for column in -12..=12 {
      for row in -12..=12 {
        longitude = middle.longitude + F64(column) * share * (to.longitude - from.longitude)
        latitude = middle.latitude + F64(row) * share * (to.latitude - from.latitude)
        point = at(
          longitude.clamp(from.longitude, to.longitude),
          latitude.clamp(from.latitude, to.latitude),
        )

        found = value(point)
        if found < least {
          least = found
          best = point
        }
      }
    }

    share /= 10.0
  }

  least
}

fn expect_range_as_drawn(boxes: [(Point, Point)]) {
  region = region_of(boxes.map(((from, to)) => {
    box(from.longitude, from.latitude, to.longitude, to.latitude)
  }))

  recommendation = recommend(measure(region))
  for candidate in recommendation.ranking.candidates.filter(candidate => candidate.score > 0) {
    equal_area = recommendation.offers.of(candidate.family) else panic("expected a map")
    conformal: Projection = match equal_area.projection {
      :albers(parallels) => :lambert_conic(parallels)
      :cylinder(_) => :mercator(0.75)
      :transverse => :transverse_mercator(0.75)
      else => :stereographic(0.75)
    }

    for offer in [equal_area, Offer { ..equal_area, projection: conformal }] {
      (least, greatest) = search_boxes(boxes, Proj(offer.parameters()))
      if range(region, offer) is some(found) {
        expect found.least.is_near(least, 1e-6) and found.greatest.is_near(greatest, 1e-6)
      } else {
        expect greatest > 20.0 * least
      }
    }
  }
}

test "a range is that of the map as it's drawn from its parameter string" (seed: u64) {
  var rng = random.new(seed)
  (across, up) = ([2.0, 30.0, 85.0][rng.below(3)], [2.0, 30.0, 85.0][rng.below(3)])
  (left, bottom) = (360.0 * rng.float() - 180.0, (176.0 - 2.0 * up) * rng.float() - 88.0)
  expect_range_as_drawn(List.filled_by(1 + rng.below(3), _ => {
    from = at(left + across * rng.float(), bottom + up * rng.float())
    (
      from,
      at(from.longitude + across * (0.01 + rng.float()), from.latitude + up * (0.01 + rng.float())),
    )
  }))
}

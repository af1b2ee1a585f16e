import ./ground { expect_ground }
import ./outline { Refusal }
import ./shapes { AnyLongitude, as_written, at, box, region_of, with_hole, with_holes }
import ./sphere { Point }

// Rings that follow the lines of a grid, so that their areas can be added up a square at a time.
// A ring is a list of (column, row), and goes along the row from each to the column of the next.
data Grid { longitudes: List<F64>, latitudes: List<F64>, rings: List<List<(Int, Int)>> }

// Returns how many times a ring winds counterclockwise around a square.
fn winding(ring: [(Int, Int)], column: Int, row: Int) -> Int {
  var total = 0
  for index, (from, level) in ring {
    to = ring[(index + 1) % ring.size].0
    if level <= row and min(from, to) <= column < max(from, to) { total += (to - from).sign() }
  }

  total
}

// Visits each square, with its area on the unit sphere.
fn Grid.for_each_square(self, visit: fn(Int, Int, F64)) {
  for column in 0..@longitudes.size - 1 {
    for row in 0..@latitudes.size - 1 {
      height = @latitudes[row + 1].to_radians().sin() - @latitudes[row].to_radians().sin()
      visit(column, row, height * (@longitudes[column + 1] - @longitudes[column]).to_radians())
    }
  }
}

// Returns the area that's plainly inside the polygon, the area that's neither in nor out, and the
// part of that which is no ground, since it's just in several holes.
fn Grid.areas(self) -> (F64, F64, F64) {
  // A ring runs in the direction that most of its area does.
  directions = @rings.map(ring => {
    var area = 0.0
    @for_each_square((column, row, size) => area += size * F64(winding(ring, column, row)))
    if area < 0.0 { -1 } else { 1 }
  })

  var sound = 0.0, tangled = 0.0, in_holes = 0.0
  @for_each_square((column, row, size) => {
    depths = List.filled_by(@rings.size, at => directions[at] * winding(@rings[at], column, row))
    match (depths[0], depths[1..].sum()) {
      (1, 0) => sound += size
      (0, 0) | (1, 1) => {}
      else => tangled += size
    }

    if depths[0] == 1 and depths[1..].sum() > 1 { in_holes += size }
  })

  (sound, tangled, in_holes)
}

// Leaning moves each parallel east by its own amount, which changes no area.
fn Grid.corners(self, lean: F64) -> List<List<Point>> {
  @rings.map(ring => {
    var corners = List<Point>()
    for index, (from, row) in ring {
      for column in [from, ring[(index + 1) % ring.size].0] {
        corners.push(at(as_written(@longitudes[column] + lean * @latitudes[row]), @latitudes[row]))
      }
    }

    corners
  })
}

// Returns lines whose gaps may differ by a factor of a million.
fn uneven_lines(first: F64, span: F64, count: Int, edit rng: random.Rng) -> List<F64> {
  digits = [1.0, 3.0, 6.0][rng.below(3)]
  gaps = List.filled_by(count - 1, _ => F64(10).pow(-digits * rng.float()))
  List.filled_by(count, line => first + span * gaps[..line].sum() / gaps.sum())
}

// Each corner is in another column and row than the one before it.
fn random_ring(lines: Int, turns: Int, edit rng: random.Rng) -> List<(Int, Int)> {
  var column = rng.below(lines), row = rng.below(lines)
  List.filled_by(turns, _ => {
    column = (column + 1 + rng.below(lines - 1)) % lines
    row = (row + 1 + rng.below(lines - 1)) % lines
    (column, row)
  })
}

fn random_grid(lines: Int, rings: [List<(Int, Int)>], edit rng: random.Rng) -> Grid {
  (width, height) = (1.0 + 99.0 * rng.float(), 1.0 + 149.0 * rng.float())
  Grid {
    longitudes: uneven_lines(360.0 * rng.float() - 180.0, width, lines, edit rng),
    latitudes: uneven_lines((179.0 - height) * rng.float() - 89.5, height, lines, edit rng),
    rings,
  }
}

fn Grid.expect_verdict(self, lean: F64) {
  (sound, tangled, in_holes) = @areas()
  rings = @corners(lean)
  (outer, holes) = (rings[0], rings[1..])

  // A polygon that's under a tenth of a millimeter wide on average is refused for having no area.
  least_area = 1e-11 * Ring(outer).perimeter()
  if tangled > 0.05 * max(sound, least_area) {
    expect with_holes(outer, holes) fails Refusal { name: "a shape", problem: :tangled }
  } else if tangled > 0.05 * sound or sound + tangled < 0.9 * least_area {
    expect with_holes(outer, holes) fails Refusal { name: "a shape", .. }
  } else if tangled <= 0.01 * sound and sound > 1.1 * least_area {
    expect with_holes(outer, holes) succeeds
  }

  // If it's let through, --min-area judges it by all that may be ground.
  region = with_holes(outer, holes) catch _ { return }

  // As README.md says, a small enough tangle may go unnoticed, and keep it by counting twice.
  ground = sound + tangled - in_holes
  unnoticed = if tangled < 0.003 * sound { region.polygons[0].mass().area - ground } else { 0.0 }
  expect_ground(region, ground, spare: max(unnoticed, 0.0))
}

fn expect_verdicts_on_rings(seed: u64) {
  var rng = random.new(seed)
  for _ in 0..10 {
    grid = random_grid(8, [random_ring(8, 2 + rng.below(6), edit rng)], edit rng)
    grid.expect_verdict(lean: [0.0, 0.5, -1e-3][rng.below(3)])
  }
}

test "a polygon is refused if over 5% of it is tangled, and accepted up to 1%" (seed: u64) {
  expect_verdicts_on_rings(seed)
}

test "a ring that isn't tangled may still be too thin to have an area" {
  expect_verdicts_on_rings(4943219367211095069)
}

test "the same limits hold for holes that twist, overlap or stray" (seed: u64) {
  var rng = random.new(seed)
  for _ in 0..10 {
    // The outer ring is an L, so a hole can be outside it and still within its bounds.
    outer: List<(Int, Int)> = [(0, 0), (7, 1 + rng.below(7)), (1 + rng.below(6), 7)]
    holes = List.filled_by(1 + rng.below(2), _ => random_ring(8, 2 + rng.below(3), edit rng))
    random_grid(8, [outer] + holes, edit rng).expect_verdict(lean: 0.0)
  }
}

type LoopCount = Int where 100 <= it <= 1500

test "the same limits hold for loops that are too many to measure one by one" (
  west: AnyLongitude,
  count: LoopCount,
) {
  for share in [0.0099, 0.0501] {
    // The loops hang from the south side of a box, and take up half of its width.
    (pitch, dip) = (60.0 / F64(count), (2.0 * share * F64(40).to_radians().sin()).asin())
    loops = List
      .filled_by(count, index => {
        left = F64(west) + pitch * F64(index)
        box(left, -dip.to_degrees(), left + pitch / 2.0, 0.0)
      })
      .flat_map(corners => [corners[2], corners[1], corners[0], corners[3]])

    ring = loops + box(F64(west), 0.0, F64(west) + 60.0, 40.0)[1..]
    if share > 0.05 {
      expect region_of([ring]) fails Refusal { problem: :tangled, .. }
    } else {
      expect_ground(region_of([ring]), (1.0 + share) * 60.0.to_radians() * 40.0.to_radians().sin())
    }
  }
}

test "a twisted hole is refused, even if its reversed half is outside the ring" {
  hole: List<Point> = [at(2.0, 2.0), at(14.0, 6.5), at(14.0, 3.5), at(2.0, 8.0)]
  expect with_hole(box(0.0, 0.0, 10.0, 10.0), hole) fails Refusal { problem: :tangled, .. }
}

test "a loop in a ring around either pole is judged by its area on the globe" {
  // The loop is 5.7% of the cap at 84°, and 0.94% of the one at 58°.
  (side, (latitude, is_refused)) = (each(1.0, -1.0), each((84.0, true), (58.0, false)))
  corners = [
    (-120.0, 0.0),
    (0.0, 0.0),
    (30.0, 0.0),
    (30.0, -1.8),
    (0.0, -1.8),
    (0.0, 0.0),
    (120.0, 0.0),
  ]
  ring = corners.map(((longitude, dip)) => at(longitude, side * (latitude + dip)))
  written = each(ring, ring.reversed())
  if is_refused {
    expect region_of([written]) fails Refusal { problem: :tangled, .. }
  } else {
    expect region_of([written]) succeeds
  }
}

test "a cap that's centimeters across is accepted, wherever its ring begins" (start: AnyLongitude) {
  for tenth in 0..10 {
    for latitude in [89.999999, -89.999999] {
      ring = List.filled_by(3, third => {
        at(as_written(F64(start + 120 * third) + F64(tenth) / 10.0), latitude)
      })

      expect region_of([ring.reversed(), ring]) succeeds
    }
  }
}

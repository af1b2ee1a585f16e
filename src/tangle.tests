import random
import ./outline { Refusal }
import ./shapes { as_written, at, with_holes }
import ./sphere { Point }

// Rings that follow the lines of a grid, so that their areas can be added up a square at a time.
// A ring is a list of (column, row), and goes along the row from each to the column of the next.
data Grid { longitudes: List<F64>, latitudes: List<F64>, rings: List<List<(Int, Int)>> }

// Returns how many times a ring winds counterclockwise around a square.
fn winding(ring: [(Int, Int)], column: Int, row: Int) -> Int {
  var total = 0
  for index, (from, level) in ring {
    to = ring[(index + 1) % ring.size].0
    if level <= row and min(from, to) <= column < max(from, to) { total += (to - from).sign() }
  }

  total
}

// Visits each square, with its area on the unit sphere.
fn Grid.for_each_square(self, visit: fn(Int, Int, F64)) {
  for column in 0..@longitudes.size - 1 {
    for row in 0..@latitudes.size - 1 {
      height = @latitudes[row + 1].to_radians().sin() - @latitudes[row].to_radians().sin()
      visit(column, row, height * (@longitudes[column + 1] - @longitudes[column]).to_radians())
    }
  }
}

// Returns the area that's plainly inside the polygon, and the area that's neither in nor out.
fn Grid.sound_and_tangled(self) -> (F64, F64) {
  // A ring runs in the direction that most of its area does.
  directions = @rings.map(ring => {
    var area = 0.0
    @for_each_square((column, row, size) => area += size * F64(winding(ring, column, row)))
    if area < 0.0 { -1 } else { 1 }
  })

  var sound = 0.0, tangled = 0.0
  @for_each_square((column, row, size) => {
    depths = List.filled_by(@rings.size, at => directions[at] * winding(@rings[at], column, row))
    match (depths[0], depths[1..].sum()) {
      (1, 0) => sound += size
      (0, 0) | (1, 1) => {}
      else => tangled += size
    }
  })

  (sound, tangled)
}

// Leaning moves each parallel east by its own amount, which changes no area.
fn Grid.corners(self, lean: F64) -> List<List<Point>> {
  @rings.map(ring => {
    var corners = List<Point>()
    for index, (from, row) in ring {
      for column in [from, ring[(index + 1) % ring.size].0] {
        corners.push(at(as_written(@longitudes[column] + lean * @latitudes[row]), @latitudes[row]))
      }
    }

    corners
  })
}

// Returns lines whose gaps may differ by a factor of a million.
fn uneven_lines(first: F64, span: F64, count: Int, edit rng: random.Rng) -> List<F64> {
  digits = [1.0, 3.0, 6.0][rng.below(3)]
  gaps = List.filled_by(count - 1, _ => F64(10).pow(-digits * rng.float()))
  List.filled_by(count, line => first + span * gaps[..line].sum() / gaps.sum())
}

// Each corner is in another column and row than the one before it.
fn random_ring(lines: Int, turns: Int, edit rng: random.Rng) -> List<(Int, Int)> {
  var column = rng.below(lines), row = rng.below(lines)
  List.filled_by(turns, _ => {
    column = (column + 1 + rng.below(lines - 1)) % lines
    row = (row + 1 + rng.below(lines - 1)) % lines
    (column, row)
  })
}

fn random_grid(lines: Int, rings: [List<(Int, Int)>], edit rng: random.Rng) -> Grid {
  (width, height) = (1.0 + 99.0 * rng.float(), 1.0 + 149.0 * rng.float())
  Grid {
    longitudes: uneven_lines(360.0 * rng.float() - 180.0, width, lines, edit rng),
    latitudes: uneven_lines((179.0 - height) * rng.float() - 89.5, height, lines, edit rng),
    rings,
  }
}

test "a polygon is refused if over 5% of it is tangled, and accepted up to 1%" (seed: u64) {
  var rng = random.new(seed)
  for _ in 0..10 {
    grid = random_grid(8, [random_ring(8, 2 + rng.below(6), edit rng)], edit rng)
    (sound, tangled) = grid.sound_and_tangled()
    outer = grid.corners([0.0, 0.5, -1e-3][rng.below(3)])[0]
    if tangled > 0.05 * sound {
      expect with_holes(outer, []) fails Refusal { name: "a shape", problem: :tangled }
    } else if tangled <= 0.01 * sound and sound > 0.0 {
      expect with_holes(outer, []) succeeds
    }
  }
}

test "the same limits hold for holes that twist, overlap or stray" (seed: u64) {
  var rng = random.new(seed)
  for _ in 0..10 {
    // The outer ring is an L, so a hole can be outside it and still within its bounds.
    outer: List<(Int, Int)> = [(0, 0), (7, 1 + rng.below(7)), (1 + rng.below(6), 7)]
    holes = List.filled_by(1 + rng.below(2), _ => random_ring(8, 2 + rng.below(3), edit rng))
    grid = random_grid(8, [outer] + holes, edit rng)
    (sound, tangled) = grid.sound_and_tangled()
    rings = grid.corners(0.0)
    if tangled > 0.05 * sound {
      expect with_holes(rings[0], rings[1..]) fails Refusal { name: "a shape", problem: :tangled }
    } else if tangled <= 0.01 * sound and sound > 0.0 {
      expect with_holes(rings[0], rings[1..]) succeeds
    }
  }
}

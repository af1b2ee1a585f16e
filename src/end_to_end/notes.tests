// The note on an edge that's taken to be shorter than it was written.
import random
import server/scenarios { CommandResult, run_command }
import /src/main { advise, with_tool }
import /src/shapes { at, box }
import /src/sphere { Point }
import ./inputs { from_coordinates, ring_json, separate_polygons }

pub fn note(name: Str, from: Str, to: Str, degrees: Str) -> Text {
  "choose-projection: note: {name} has an edge from longitude {from} to {to}, which was taken to "
    + "span {degrees}°. If you meant the long way around, add a point in its middle.\n"
}

test "a box that's measured the other way around the globe gets a note" with scenarios {
  input = `{"type":"Feature","properties":{"name":"Eurasia"},"geometry":{"type":"Polygon",`
    + `"coordinates":[[[-10,10],[180,10],[180,75],[-10,75],[-10,10]]]}}`
  stdout = """
    Recommended: conic (Albers equal-area conic)
    Center: 47.9335°N 95°W
    Standard parallels: 20.8333°N and 64.1667°N
    Parameters: +proj=aea +lat_0=47.9335 +lon_0=-95 +lat_1=20.8333 +lat_2=64.1667 +datum=WGS84 +units=m

    Scores:
      conic       100
      azimuthal    65
      cylindrical  41

    Region:
      Centroid: 47.9335°N 95°W
      Latitudes: 10°N to 75°N
      Longitudes: 180° eastward to 10°W
      Reach: 8813 km
      By direction: 4418 km north, 8800 km east, 4218 km south, 8800 km west

    """

  stderr = note(`the polygon of "Eurasia" (feature 1)`, "-10", "180", "170")
  with_tool(() => {
    expect run_command("", input: input) == CommandResult { stdout, stderr }
  })
}

test "a belt that's measured as a sliver gets a note" with scenarios {
  with_tool(() => {
    result = run_command("", input: separate_polygons([box(-179.5, -20.0, 179.5, 20.0)]))
    expect result.exit_code == 0
    expect result.stdout.contains("Longitudes: 179.5°E eastward to 179.5°W\n")
    expect result.stderr == note("polygon 1 of the input", "-179.5", "179.5", "1")
  })
}

test "an edge gets a note however little it's shortened, or is left of it" with scenarios {
  (west, east, degrees) = each(
    (-90.0, 90.000001, "179.999999"),
    (-179.999999, 180.0, "0.000001"),
    (-360.0, 180.0, "180"),
    (-355.5, 359.0, "5.5"),
  )

  input = separate_polygons([[at(west, 0.0), at(east, 0.0), at(east, 9.0), at(west, 9.0)]])
  with_tool(() => {
    expect run_command("", input: input).stderr
      == note("polygon 1 of the input", "{west}", "{east}", degrees)
  })
}

test "ends that are 180° apart or on one meridian get no note, despite rounding" with scenarios {
  (west, east) =
    each((-90.0, 90.0), (177.6, 357.6), (-180.0, 180.0), (0.0, 360.0), (-180.0, 180.00000000000006))

  input = separate_polygons([[at(west, 0.0), at(east, 0.0), at(east, 9.0), at(west, 9.0)]])
  with_tool(() => {
    result = run_command("", input: input)
    expect result.exit_code == 0 and result.stderr == ""
  })
}

test "an edge along a pole only gets a note if the ring touches the other pole too" {
  pole = each(90.0, -90.0)
  rim: List<Point> = [at(-100.0, 0.0), at(0.0, 0.0), at(100.0, 0.0)]
  sector = advise(separate_polygons([rim + [at(100.0, pole), at(-100.0, pole)]]))
  expect sector.report.contains("Longitudes: 100°W eastward to 100°E\n") and sector.note is none

  lune = advise(separate_polygons([box(-100.0, -pole, 100.0, pole)]))
  expect lune.report.contains("Longitudes: 100°E eastward to 100°W\n") and lune.note is not none
}

test "a refused input gets no note" with scenarios {
  input = separate_polygons([box(170.0, 0.0, -170.0, 9.0), [at(170.0, 0.0), at(-170.0, 0.0)]])
  stderr = "choose-projection: polygon 2 of the input has a ring with fewer than three distinct "
    + "points\n"
  with_tool(() => {
    expect run_command("", input: input) == CommandResult { exit_code: 1, stderr }
  })
}

test "a belt that's left out because it's measured as a sliver still gets a note" with scenarios {
  input = separate_polygons([box(0.0, 0.0, 9.0, 9.0), box(-179.9, 0.0, 179.9, 1.0)])
  with_tool(() => {
    result = run_command("--min-area 5000", input: input)
    expect result.stdout.ends_with("  Left out: 1 of 2 polygons, 0.25% of the area\n")
    expect result.stderr == note("polygon 2 of the input", "-179.9", "179.9", "0.2")
  })
}

test "the one note is about the edge that spans the most, in any polygon" with scenarios {
  input = separate_polygons([box(177.0, -19.0, -178.0, -16.0), box(160.0, -30.0, -150.0, -20.0)])
  with_tool(() => {
    result = run_command("", input: input)
    expect result.exit_code == 0 and result.stdout.contains("Center: 25.3869°S 175.1824°W\n")
    expect result.stderr == note("polygon 2 of the input", "160", "-150", "50")
  })
}

// A corner whose longitude is in hundredths of a degree, so that the test's arithmetic is exact.
data Corner { hundredths: Int, latitude: Int }

// Returns a box in either direction, from any corner, and closed or not. Now and then, a corner is
// written in another turn of the globe.
fn written_box(west: Int, width: Int, height: Int, edit rng: random.Rng) -> List<Corner> {
  corners = [(west, -height), (west + width, -height), (west + width, height), (west, height)]
  var ring = corners.map(((east, latitude)) => {
    other_turn = east + if east > 0 { -36_000 } else { 36_000 }
    Corner { hundredths: if rng.below(8) == 0 { other_turn } else { east }, latitude }
  })

  if rng.below(2) == 0 { ring.reverse() }
  first = rng.below(4)
  ring[first..] + ring[..first + rng.below(2)]
}

fn expected_note(polygons: [List<List<Corner>>]) -> Text {
  var expected = "", widest = 0
  for number, rings in polygons {
    for ring in rings {
      for index, corner in ring {
        (from, to) = (corner.hundredths, ring[(index + 1) % ring.size].hundredths)
        taken = min((to - from).floor_mod(36_000), (from - to).floor_mod(36_000))
        if taken < (to - from).abs() and taken > widest {
          widest = taken
          numbers = [from, to, taken].map(hundredths => "{F64(hundredths) / 100.0}")
          expected = note("polygon {number + 1} of the input", numbers[0], numbers[1], numbers[2])
        }
      }
    }
  }

  expected
}

test "standard error names the widest edge that's taken shorter than it's written, if any" (
  seed: u64,
) with scenarios {
  var rng = random.new(seed)
  polygons = List.filled_by(1 + rng.below(3), _ => {
    // With so few widths, edges often tie.
    (west, width) = (rng.below(36_000) - 18_000, [1980, 3333, 17_999][rng.below(3)])
    holes = List.filled_by(rng.below(2), _ => written_box(west + 100, width - 200, 1, edit rng))
    [written_box(west, width, 2, edit rng)] + holes
  })

  input = from_coordinates(polygons.map(rings => {
    written = rings.map(ring => {
      ring_json(ring.map(corner => at(F64(corner.hundredths) / 100.0, F64(corner.latitude))))
    })

    "[{written.join(",")}]"
  }))

  with_tool(() => {
    result = run_command("", input: input)
    expect result.exit_code == 0 and result.stderr == expected_note(polygons)
  })
}

// Regions that cross the antimeridian or go all the way around, however they're written.
import random
import server/scenarios { CommandResult, run_command }
import /src/main { report_for, with_tool }
import /src/shapes { as_written, at, box, rewritten }
import /src/sphere { Point }
import ./inputs { from_coordinates, polygon_with_holes, ring_json, separate_polygons }

test "longitudes may run on past -180" with scenarios {
  input = `{"type":"Polygon","coordinates":`
    + "[[[-200,-45],[-160,-45],[-160,-35],[-200,-35],[-200,-45]]]}"
  stdout = """
    Recommended: conic (Albers equal-area conic)
    Center: 40.4537°S 180°
    Standard parallels: 43.3333°S and 36.6667°S
    Parameters: +proj=aea +lat_0=-40.4537 +lon_0=180 +lat_1=-43.3333 +lat_2=-36.6667 +datum=WGS84 +units=m

    Scores:
      conic       100
      azimuthal    47
      cylindrical  37

    Region:
      Centroid: 40.4537°S 180°
      Latitudes: 45°S to 35°S
      Longitudes: 160°E eastward to 160°W
      Reach: 1856 km
      By direction: 606 km north, 1810 km east, 689 km south, 1810 km west

    """

  with_tool(() => {
    expect run_command("", input: input) == CommandResult { stdout }
  })
}

test "a map that's centered on the antimeridian gets one string, however its region is written" {
  (west, east) = each((170.0, 190.0), (-190.0, -170.0), (170.0, -170.0), (-170.0, 170.0))
  ring: List<Point> = [at(west, 60.0), at(east, 60.0), at(east, 70.0), at(west, 70.0)]
  expect report_for(separate_polygons([ring])).contains("+proj=laea +lat_0=64.8001 +lon_0=180 ")
}

test "a spur at either crossing of the antimeridian leaves a box a box" with scenarios {
  northern = "[[[170,60],[180,60],[-180,60],[-160,60],[-160,70],[-180,70],[-180,70.001],"
    + "[180,70.001],[180,70],[170,70],[170,60]]]"
  stdout = """
    Recommended: conic (Albers equal-area conic)
    Center: 64.9404°N 175°W
    Standard parallels: 61.6668°N and 68.3342°N
    Parameters: +proj=aea +lat_0=64.9404 +lon_0=-175 +lat_1=61.6668 +lat_2=68.3342 +datum=WGS84 +units=m

    Scores:
      conic       100
      azimuthal    94
      cylindrical  67

    Region:
      Centroid: 64.9404°N 175°W
      Latitudes: 60°N to 70.001°N
      Longitudes: 170°E eastward to 160°W
      Reach: 943 km
      By direction: 631 km north, 827 km east, 549 km south, 827 km west

    """

  with_tool(() => {
    expect run_command("", input: from_coordinates([northern])) == CommandResult { stdout }
  })

  southern = "[[[170,60],[180,60],[180,59.999],[-180,59.999],[-180,60],[-160,60],[-160,70],"
    + "[-180,70],[180,70],[170,70]]]"
  unbroken = "[[[170,60],[180,60],[180,59.999],[180,60],[200,60],[200,70],[170,70]]]"
  expect report_for(from_coordinates([southern])) == report_for(from_coordinates([unbroken]))
}

// Returns a ring that runs on past 180 as it would be if it were cut there and stitched together,
// with an edge from 180 to -180 at any corner of each crossing. It can't begin at a crossing.
fn stitched(ring: [Point], edit rng: random.Rng) -> List<Point> {
  var written = List<Point>(), run = List<Point>(), is_east = ring[0].longitude > 180.0
  for corner in ring + [ring[0]] {
    if corner.longitude == 180.0 {
      run.push(corner)
      continue
    }

    before = if is_east { -180.0 } else { 180.0 }
    if not run.is_empty() {
      joint = rng.below(run.size)
      written.append(run[..joint + 1].map(stop => at(before, stop.latitude)))
      written.append(run[joint..].map(stop => at(-before, stop.latitude)))
      run.clear()
    }

    written.push(at(as_written(corner.longitude), corner.latitude))
    is_east = corner.longitude > 180.0
  }

  written
}

// Returns the corners where a coast crosses the antimeridian, going out and back by the overshoot.
fn crossing(latitude: F64, overshoot: F64) -> List<Point> {
  [at(180.0, latitude), at(180.0, latitude + overshoot), at(180.0, latitude)]
}

test "a region with spurs at the antimeridian gets the same report when it's stitched there" (
  seed: u64,
) {
  var rng = random.new(seed)
  side = [1.0, -1.0][rng.below(2)]
  (west, east) = (179.0 - 150.0 * rng.float(), 181.0 + 150.0 * rng.float())
  (near, far) = (side * (30.0 + 40.0 * rng.float()), side * (80.0 * rng.float() - 60.0))

  // One spur may have any length. Two long ones would be a belt with a notch, as README.md says.
  short = [0.0, 0.001, -0.001, 0.009]
  (first, second) = (short[rng.below(4)], short[rng.below(4)])
  long = 30.0 * rng.float() - 15.0
  shapes: List<List<Point>> = [
    // These are two boxes, a sector, and a cap that's written as its coast.
    [at(west, far)]
      + crossing(far, first)
      + [at(east, far), at(east, near)]
      + crossing(near, second)
      + [at(west, near)],
    [at(west, far)]
      + crossing(far, 0.0)
      + [at(east, far), at(east, near)]
      + crossing(near, long)
      + [at(west, near)],
    [at(west, far)]
      + crossing(far, first)
      + [at(east, far), at(east, side * 90.0), at(west, side * 90.0)],
    [at(0.0, near + 1.0), at(90.0, near - 2.0)] + crossing(near, first) + [at(270.0, near - 3.0)],
  ]

  for ring in shapes {
    expected = report_for(separate_polygons([ring]))
    for _ in 0..4 {
      written = rewritten(stitched(ring, edit rng), edit rng)
      expect report_for(separate_polygons([written])) == expected
    }
  }
}

test "a belt along the equator is cylindrical when its 180 has a rounding error" {
  east = 180.00000000000006
  south_side: List<Point> = [at(-180.0, -20.0), at(east, -20.0)]
  north_side = [east, 60.0, -60.0, -180.0].map(longitude => at(longitude, 20.0))
  advice = report_for(separate_polygons([south_side + north_side]))
  expect advice.starts_with("Recommended: cylindrical")
  expect advice.contains("Latitudes: 20°S to 20°N\n")
}

// Moves each coordinate by up to a hundredth of a millimeter.
fn with_rounding_errors(ring: [Point], edit rng: random.Rng) -> List<Point> {
  errors = [0.0, 6e-14, -6e-14, 1e-10, -1e-10]
  ring.map(
    corner => at(
      corner.longitude + errors[rng.below(errors.size)],
      corner.latitude + errors[rng.below(errors.size)],
    )
  )
}

test "rounding errors don't change what's printed for a region at the map's edges" (seed: u64) {
  var rng = random.new(seed)
  west = [-180.0, 0.0, -30.0][rng.below(3)]
  east = west + 360.0
  (south, north) = (F64(10 * rng.below(8) - 90), F64(90 - 10 * rng.below(8)))
  sides: List<Point> = [at(west, north), at(west, south), at(east, south), at(east, north)]
  coast: List<Point> = [at(west + 240.0, north), at(west + 120.0, north)]
  lakes = List.filled(rng.below(2), box(-10.0, -5.0, 10.0, 5.0))
  for outer in [copy sides, sides + coast, box(-12.0, south, 12.0, north)] {
    rings = [outer] + lakes
    inexact = rings.map(ring => with_rounding_errors(ring, edit rng))
    expect report_for(polygon_with_holes(inexact)) == report_for(polygon_with_holes(rings))
  }
}

test "a hole across the antimeridian is taken out of a belt" with scenarios {
  hole = "[[105,-70],[255,-70],[255,70],[105,70],[105,-70]]"
  compared = """
    Recommended: azimuthal (Lambert azimuthal equal-area)
    Center: 0° 0°
    Parameters: +proj=laea +lat_0=0 +lon_0=0 +datum=WGS84 +units=m

    Scores:
      azimuthal   100
      cylindrical  91
      conic         0

    Region:
      Centroid: 0° 0°
      Latitudes: 75°S to 75°N
      Longitudes: all
      Reach: 12231 km
      By direction: 12231 km north, 11675 km east, 12231 km south, 11675 km west

    Comparison:
      azimuthal: scale 0.5736 to 1.7434
        +proj=laea +lat_0=0 +lon_0=0 +datum=WGS84 +units=m
      cylindrical: scale 0.3207 to 3.1180
        +proj=cea +lon_0=0 +k_0=0.807 +datum=WGS84 +units=m
      conic: no map
      Least distortion: azimuthal

    """

  conformal = """
    Recommended: azimuthal (stereographic)
    Center: 0° 0°
    Parameters: +proj=stere +lat_0=0 +lon_0=0 +k_0=0.5736 +datum=WGS84 +units=m

    Scores:
      azimuthal   100
      conic         0
      cylindrical   0

    Region:
      Centroid: 0° 0°
      Latitudes: 88°S to 88°N
      Longitudes: all
      Reach: 12231 km
      By direction: 12231 km north, 11675 km east, 12231 km south, 11675 km west

    """

  (options, edge, stdout) = each(("--compare", 75.0, compared), ("--keep shape", 88.0, conformal))
  input = from_coordinates(["[{ring_json(box(-180.0, -edge, 180.0, edge))},{hole}]"])
  with_tool(() => {
    expect run_command(options, input: input) == CommandResult { stdout }
  })
}

test "the sides of a belt and of its hole count toward no reach or range" with scenarios {
  input = `{"type":"Polygon","coordinates":`
    + "[[[-180,-60],[180,-60],[180,60],[-180,60],[-180,-60]],"
    + "[[-180,-20],[180,-20],[180,20],[-180,20],[-180,-20]]]}"
  stdout = """
    Recommended: cylindrical (cylindrical equal-area)
    Center: 0° 0°
    Parameters: +proj=cea +lon_0=0 +k_0=0.8546 +datum=WGS84 +units=m

    Scores:
      cylindrical 100
      azimuthal    60
      conic         0

    Region:
      Centroid: none, so the reach is from 0° 0°
      Latitudes: 60°S to 60°N
      Longitudes: all
      Reach: 17791 km
      By direction: 17791 km north, 13190 km east, 17791 km south, 13190 km west

    Comparison:
      cylindrical: scale 0.5851 to 1.7092
        +proj=cea +lon_0=0 +k_0=0.8546 +datum=WGS84 +units=m
      azimuthal: scale varies more than twentyfold
        +proj=laea +lat_0=0 +lon_0=0 +datum=WGS84 +units=m
      conic: no map
      Least distortion: cylindrical

    """

  with_tool(() => {
    expect run_command("--compare", input: input) == CommandResult { stdout }
  })
}

// What the report says about the candidates, the center, the bounds and the reach.
import server/scenarios { CommandResult, run_command }
import /src/main { report_for, with_tool }
import /src/shapes { AnyLongitude, Width, at, box }
import /src/sphere { Point }
import ./inputs { from_coordinates, polygon_with_holes, separate_polygons }

// Together, these never pass the north pole.
type LowSouth = Int where -90 <= it <= 50
type LowHeight = Int where 1 <= it <= 40

// Reads a latitude as it's printed, such as 12.5°S.
fn printed_latitude(text: Str) -> F64 {
  (number, hemisphere) = text.cut_text("°")
  degrees = number.to_float() else panic("expected a number")
  if hemisphere == "S" { -degrees } else { degrees }
}

test "what's printed keeps the rules about candidates and parallels" (
  west: AnyLongitude,
  south: LowSouth,
  width: Width,
  height: LowHeight,
) {
  corners = box(F64(west), F64(south), F64(west + width), F64(south + height))
  ring = corners.map(corner => "[{corner.longitude},{corner.latitude}]").join(",")
  advice = report_for(`{"type":"Polygon","coordinates":[[` + ring + "]]}")
  [pick, scores, _] = advice.split_text("\n\n").list() else panic("expected three sections")

  rows = scores.lines()[1..].map(line => line.words().list())
  expect rows.map(row => row[0]).sorted() == ["azimuthal", "conic", "cylindrical"]
  expect rows.map(row => row[1].to_int() else panic("expected a score")).reversed().is_sorted()
  expect pick.starts_with("Recommended: {rows[0][0]} (")

  parallels = pick.lines().filter_map(line => line.strip_prefix("Standard parallels: "))
  expect parallels.size == if rows[0][0] == "conic" { 1 } else { 0 }
  expect pick.contains("+lat_1") == (rows[0][0] == "conic")
  for line in parallels {
    [first, _, second] = line.words().list() else panic("expected two parallels")
    expect F64(south) < printed_latitude(first) < printed_latitude(second) < F64(south + height)
  }
}

test "the center that's printed is the map's, where that isn't the centroid" {
  advice = report_for(separate_polygons([
    box(100.0, 40.0, 130.0, 50.0),
    box(130.0, 40.0, 250.0, 40.1),
    box(250.0, 40.0, 350.0, 40.1),
  ]))

  expect advice.contains("Center: 45°N 135°W\n") and advice.contains("+lat_0=45 +lon_0=-135 ")
  expect not advice.contains("Centroid: 45°N 135°W\n")
}

test "the center is rounded the same way on its own line and in the parameters" {
  // The centroid's longitude is halfway between two that can be printed.
  west = F64(each(1..40))
  advice = report_for(separate_polygons([box(west, 0.0, west + 0.0001, 0.0001)]))
  [_, center, parameters, ..] = advice.lines() else panic("expected the pick's lines")
  longitude = center.cut_last(' ').1 else panic("expected a longitude")
  expect parameters.contains("+lon_0={longitude.trim_suffix("°E")} ")
}

test "the whole world has no centroid" {
  advice =
    report_for(`{"type":"Polygon","coordinates":[[[-180,-90],[180,-90],[180,90],[-180,90]]]}`)
  expect advice.contains("Centroid: none, so the reach is from 0° 0°\n")
}

test "each reach is printed with its own direction" {
  // The centroid is at 0° 0°, and a degree is 111 km.
  advice = report_for(separate_polygons([[at(-0.4, -0.1), at(0.3, -0.5), at(0.1, 0.6)]]))
  expect advice.ends_with("By direction: 67 km north, 33 km east, 56 km south, 44 km west\n")
}

test "a GeometryCollection is one region, and a short reach is in meters" with scenarios {
  input = `{"type":"GeometryCollection","geometries":[`
    + `{"type":"Polygon","coordinates":[[[4,52],[4.02,52],[4.02,52.01],[4,52.01],[4,52]]]},`
    + `{"type":"MultiPolygon","coordinates":[[[[4.03,52.002],[4.06,52.002],[4.06,52.006],`
    + `[4.03,52.006],[4.03,52.002]]]]}]}`
  stdout = """
    Recommended: conic (Albers equal-area conic)
    Center: 52.0046°N 4.0231°E
    Standard parallels: 52.0017°N and 52.0083°N
    Parameters: +proj=aea +lat_0=52.0046 +lon_0=4.0231 +lat_1=52.0017 +lat_2=52.0083 +datum=WGS84 +units=m

    Scores:
      conic       100
      azimuthal    35
      cylindrical  28

    Region:
      Centroid: 52.0046°N 4.0231°E
      Latitudes: 52°N to 52.01°N
      Longitudes: 4°E eastward to 4.06°E
      Reach: 2541 m
      By direction: 598 m north, 2524 m east, 514 m south, 1583 m west

    """

  with_tool(() => {
    expect run_command("", input: input) == CommandResult { stdout }
  })
}

test "a band that nearly circles the globe reaches as far as its ends" with scenarios {
  input = from_coordinates([
    "[[[-179.8,-10.2],[0,-10.2],[179.8,-10.2],[179.8,10.2],[0,10.2],[-179.8,10.2],[-179.8,-10.2]]]",
  ])

  stdout = """
    Recommended: cylindrical (cylindrical equal-area)
    Center: 0° 0°
    Parameters: +proj=cea +lon_0=0 +k_0=0.9947 +datum=WGS84 +units=m

    Scores:
      cylindrical 100
      azimuthal     9
      conic         0

    Region:
      Centroid: 0° 0°
      Latitudes: 10.2°S to 10.2°N
      Longitudes: 179.8°W eastward to 179.8°E
      Reach: 19993 km
      By direction: 19694 km north, 19993 km east, 19694 km south, 19993 km west

    """

  with_tool(() => {
    expect run_command("", input: input) == CommandResult { stdout }
  })
}

test "a spur with no width counts toward the bounds and the reach" with scenarios {
  input = `{"type":"Polygon","coordinates":`
    + "[[[0,40],[40,40],[40,50],[20,50],[20,80],[20,50],[0,50],[0,40]]]}"
  stdout = """
    Recommended: cylindrical (transverse cylindrical equal-area)
    Center: 45.4385°N 20°E
    Parameters: +proj=tcea +lat_0=45.4385 +lon_0=20 +datum=WGS84 +units=m

    Scores:
      cylindrical 100
      conic        75
      azimuthal    70

    Region:
      Centroid: 45.4385°N 20°E
      Latitudes: 40°N to 80°N
      Longitudes: 0° eastward to 40°E
      Reach: 3843 km
      By direction: 3843 km north, 1690 km east, 605 km south, 1690 km west

    """

  with_tool(() => {
    expect run_command("", input: input) == CommandResult { stdout }
  })
}

test "a lake with a corner that strays outside its ring doesn't change the family" {
  lake: List<Point> = [at(12.0, 48.0), at(12.1, 48.0), at(12.05, 33.0)]
  advice = report_for(polygon_with_holes([box(0.0, 40.0, 26.0, 50.0), lake]))
  expect advice.starts_with("Recommended: conic")
  expect advice.contains("Latitudes: 40°N to 50°N\n")
}

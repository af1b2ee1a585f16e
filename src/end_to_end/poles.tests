// Regions that touch or contain a pole.
import server/scenarios { CommandResult, run_command }
import /src/main { report_for, with_tool }
import /src/shapes { box }
import ./inputs { from_coordinates, polygon_with_holes, separate_polygons }

test "Antarctica is azimuthal, and Indonesia is cylindrical" with scenarios {
  with_tool(() => {
    polar = run_command("antarctica").stdout
    expect polar.starts_with("Recommended: azimuthal") and polar.contains("Longitudes: all\n")
    expect run_command("indonesia").stdout.starts_with("Recommended: cylindrical")
  })
}

test "the world without Antarctica gets a cylinder" {
  expect report_for(separate_polygons([box(-180.0, -60.0, 180.0, 90.0)])) == """
    Recommended: cylindrical (cylindrical equal-area)
    Center: 15°N 0°
    Parameters: +proj=cea +lon_0=0 +k_0=0.8175 +datum=WGS84 +units=m

    Scores:
      cylindrical 100
      azimuthal    80
      conic         0

    Region:
      Centroid: 90°N 0°
      Latitudes: 60°S to 90°N
      Longitudes: all
      Reach: 16679 km
      By direction: 16679 km north, 16679 km east, 16679 km south, 16679 km west

    """
}

test "a polar region can only get a cylinder if it crosses the equator" {
  (ring, parameters, scores) = each(
    (
      box(-180.0, -2.0, 180.0, 34.0),
      "+proj=cea +lon_0=0 +k_0=0.9483 ",
      "  cylindrical 100\n  azimuthal    33\n  conic         0\n",
    ),
    (
      box(-180.0, 0.0, 180.0, 34.0),
      "+proj=laea +lat_0=90 +lon_0=0 ",
      "  azimuthal   100\n  conic         0\n  cylindrical   0\n",
    ),
    (
      box(0.0, -10.0, 40.0, 90.0),
      "+proj=tcea +lat_0=27.3172 +lon_0=20 ",
      "  cylindrical 100\n  azimuthal    53\n  conic         0\n",
    ),
  )

  advice = report_for(separate_polygons([ring]))
  expect advice.contains(parameters) and advice.contains(scores)
}

test "a wide sector that reaches a pole keeps its longitudes, and its map doesn't cut it"
    with scenarios {
  input = each(
    from_coordinates([
      "[[[30,-60],[180,-60],[180,60],[30,60],[30,-60]]]",
      "[[[-180,-60],[-70,-60],[-70,60],[-180,60],[-180,-60]]]",
      "[[[30,60],[180,60],[-180,60],[-70,60],[-70,90],[30,90],[30,60]]]",
    ]),
    from_coordinates(["[[[30,-60],[180,-60],[-180,-60],[-70,-60],[-70,90],[30,90],[30,-60]]]"]),
  )

  stdout = """
    Recommended: cylindrical (cylindrical equal-area)
    Center: 13.6417°N 160°E
    Parameters: +proj=cea +lon_0=160 +k_0=0.8175 +datum=WGS84 +units=m

    Scores:
      cylindrical 100
      azimuthal    90
      conic         0

    Region:
      Centroid: 13.6417°N 160°E
      Latitudes: 60°S to 90°N
      Longitudes: 30°E eastward to 70°W
      Reach: 14665 km
      By direction: 9906 km north, 14567 km east, 12044 km south, 14567 km west

    """

  with_tool(() => {
    expect run_command("", input: input) == CommandResult { stdout }
  })
}

test "a wide sector at the south pole is azimuthal, and its edge there gets no note"
    with scenarios {
  input = `{"type":"Polygon","coordinates":`
    + "[[[-100,-60],[0,-60],[100,-60],[100,-90],[-100,-90],[-100,-60]]]}"
  stdout = """
    Recommended: azimuthal (Lambert azimuthal equal-area)
    Center: 78.4449°S 0°
    Parameters: +proj=laea +lat_0=-78.4449 +lon_0=0 +datum=WGS84 +units=m

    Scores:
      azimuthal   100
      conic         0
      cylindrical   0

    Region:
      Centroid: 78.4449°S 0°
      Latitudes: 90°S to 60°S
      Longitudes: 100°W eastward to 100°E
      Reach: 3757 km
      By direction: 2051 km north, 3359 km east, 1747 km south, 3359 km west

    Comparison:
      azimuthal: scale 0.9568 to 1.0451
        +proj=laea +lat_0=-78.4449 +lon_0=0 +datum=WGS84 +units=m
      conic: no map
      cylindrical: no map
      Least distortion: azimuthal

    """

  with_tool(() => {
    expect run_command("--compare", input: input) == CommandResult { stdout }
  })
}

test "a hole that's written as a box takes the pole out of a cap" with scenarios {
  input = `{"type":"Polygon","coordinates":`
    + "[[[-180,55],[180,55],[180,90],[-180,90],[-180,55]],"
    + "[[-180,80],[180,80],[180,90],[-180,90],[-180,80]]]}"
  stdout = """
    Recommended: azimuthal (stereographic)
    Center: 90°N 0°
    Parameters: +proj=stere +lat_0=90 +lon_0=0 +k_0=0.9501 +datum=WGS84 +units=m

    Scores:
      azimuthal   100
      conic         0
      cylindrical   0

    Region:
      Centroid: 90°N 0°
      Latitudes: 55°N to 80°N
      Longitudes: all
      Reach: 3892 km
      By direction: 3892 km north, 3892 km east, 3892 km south, 3892 km west

    Comparison:
      azimuthal: scale 0.9574 to 1.0446
        +proj=stere +lat_0=90 +lon_0=0 +k_0=0.9501 +datum=WGS84 +units=m
      conic: no map
      cylindrical: no map
      Least distortion: azimuthal

    """

  with_tool(() => {
    expect run_command("--keep shape --compare", input: input) == CommandResult { stdout }
  })
}

test "a belt along the equator is cylindrical when it's written as one cap less another" {
  caps = [box(-180.0, -20.0, 180.0, 90.0), box(-180.0, 20.0, 180.0, 90.0)]
  advice = report_for(polygon_with_holes(caps))
  expect advice.starts_with("Recommended: cylindrical")
  expect advice.contains("Latitudes: 20°S to 20°N\n")
}

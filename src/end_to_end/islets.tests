// Leaving out islets, with --min-area.
import server/scenarios { CommandResult, run_command }
import /src/main { Keep, advise, with_tool }
import /src/shapes { at, box, parallel }
import /src/sphere { Point }
import ./inputs { from_coordinates, separate_polygons }

// Easter Island, the mainland and Robinson Crusoe Island.
fn chile_with_islets() -> Text {
  from_coordinates([
    "[[[-109.42,-27.18],[-109.27,-27.18],[-109.27,-27.08],[-109.42,-27.08],[-109.42,-27.18]]]",
    "[[[-70.4,-18.3],[-69.5,-17.5],[-67,-23],[-70.3,-31.5],[-71.8,-44],[-73,-50.5],[-68.4,-52.3],"
      + "[-66.5,-55.2],[-69,-55.7],[-74.7,-52.8],[-75.6,-47],[-73.6,-37.3],[-71.6,-33],"
      + "[-70.4,-18.3]]]",
    "[[[-78.9,-33.67],[-78.8,-33.67],[-78.8,-33.62],[-78.9,-33.62],[-78.9,-33.67]]]",
  ])
}

test "Chile gets a transverse cylinder once its islets are left out" with scenarios {
  stdout = """
    Recommended: cylindrical (transverse cylindrical equal-area)
    Center: 37.1452°S 71.1447°W
    Parameters: +proj=tcea +lat_0=-37.1452 +lon_0=-71.1447 +datum=WGS84 +units=m

    Scores:
      cylindrical 100
      azimuthal    31
      conic        20

    Region:
      Centroid: 37.1452°S 71.1447°W
      Latitudes: 55.7°S to 17.5°S
      Longitudes: 75.6°W eastward to 66.5°W
      Reach: 2190 km
      By direction: 2183 km north, 428 km east, 2065 km south, 339 km west
      Left out: 2 of 3 polygons, 0.02% of the area

    """

  with_tool(() => {
    expect run_command("--min-area 500", input: chile_with_islets()) == CommandResult { stdout }
  })
}

test "a least area of 0 leaves nothing out, and says so" with scenarios {
  stdout = """
    Recommended: conic (Albers equal-area conic)
    Center: 37.1445°S 71.1518°W
    Standard parallels: 49.3333°S and 23.8667°S
    Parameters: +proj=aea +lat_0=-37.1445 +lon_0=-71.1518 +lat_1=-49.3333 +lat_2=-23.8667 +datum=WGS84 +units=m

    Scores:
      conic       100
      azimuthal    90
      cylindrical  57

    Region:
      Centroid: 37.1445°S 71.1518°W
      Latitudes: 55.7°S to 17.5°S
      Longitudes: 109.42°W eastward to 66.5°W
      Reach: 3746 km
      By direction: 2183 km north, 429 km east, 2065 km south, 3724 km west
      Left out: none

    """

  with_tool(() => {
    expect run_command("--min-area 0", input: chile_with_islets()) == CommandResult { stdout }
  })
}

test "of two boxes that span the same degrees, the one nearer a pole is left out" with scenarios {
  input = `{"type":"FeatureCollection","features":[{"type":"Feature","properties":{"name":"South"},`
    + `"geometry":{"type":"Polygon","coordinates":[[[10,0],[11,0],[11,1],[10,1],[10,0]]]}},`
    + `{"type":"Feature","properties":{"name":"North"},`
    + `"geometry":{"type":"Polygon","coordinates":[[[10,70],[11,70],[11,71],[10,71],[10,70]]]}}]}`
  stdout = """
    Recommended: azimuthal (Lambert azimuthal equal-area)
    Center: 0.5°N 10.5°E
    Parameters: +proj=laea +lat_0=0.5 +lon_0=10.5 +datum=WGS84 +units=m

    Scores:
      azimuthal   100
      cylindrical  88
      conic         2

    Region:
      Centroid: 0.5°N 10.5°E
      Latitudes: 0° to 1°N
      Longitudes: 10°E eastward to 11°E
      Reach: 79 km
      By direction: 56 km north, 56 km east, 56 km south, 56 km west
      Left out: 1 of 2 polygons, 25.03% of the area

    """

  with_tool(() => {
    expect run_command("--min-area 5000", input: input) == CommandResult { stdout }
  })
}

test "an atoll and an islet on the antimeridian are left out" with scenarios {
  input = from_coordinates([
    "[[[170,-20],[178,-20],[178,-16],[170,-16],[170,-20]]]",
    "[[[179.9,-17],[180.1,-17],[180.1,-16.9],[179.9,-16.9],[179.9,-17]]]",
    "[[[160,5],[161,5],[161,6],[160,6],[160,5]],"
      + "[[160.01,5.01],[160.99,5.01],[160.99,5.99],[160.01,5.99],[160.01,5.01]]]",
    "[[[168,-19],[168.4,-19],[168.4,-18.6],[168,-18.6],[168,-19]]]",
  ])

  stdout = """
    Recommended: conic (Albers equal-area conic)
    Center: 18.0105°S 173.9714°E
    Standard parallels: 19.3333°S and 16.6667°S
    Parameters: +proj=aea +lat_0=-18.0105 +lon_0=173.9714 +lat_1=-19.3333 +lat_2=-16.6667 +datum=WGS84 +units=m

    Scores:
      conic       100
      cylindrical  83
      azimuthal    55

    Region:
      Centroid: 18.0105°S 173.9714°E
      Latitudes: 20°S to 16°S
      Longitudes: 168°E eastward to 178°E
      Reach: 639 km
      By direction: 224 km north, 431 km east, 226 km south, 629 km west
      Left out: 2 of 4 polygons, 0.19% of the area

    """

  with_tool(() => {
    expect run_command("--min-area 1000", input: input) == CommandResult { stdout }
  })
}

test "a least area may have decimals, and a comparison is of what's left" with scenarios {
  input = from_coordinates([
    "[[[4,52],[4.03,52],[4.03,52.01],[4,52.01],[4,52]]]",
    "[[[4.2,52.1],[4.204,52.1],[4.204,52.104],[4.2,52.104],[4.2,52.1]]]",
  ])

  stdout = """
    Recommended: conic (Albers equal-area conic)
    Center: 52.005°N 4.015°E
    Standard parallels: 52.0017°N and 52.0083°N
    Parameters: +proj=aea +lat_0=52.005 +lon_0=4.015 +lat_1=52.0017 +lat_2=52.0083 +datum=WGS84 +units=m

    Scores:
      conic       100
      azimuthal    76
      cylindrical  54

    Region:
      Centroid: 52.005°N 4.015°E
      Latitudes: 52°N to 52.01°N
      Longitudes: 4°E eastward to 4.03°E
      Reach: 1168 m
      By direction: 556 m north, 1027 m east, 556 m south, 1027 m west
      Left out: 1 of 2 polygons, 5.05% of the area

    Comparison:
      conic: scale 1.0000 to 1.0000
        +proj=aea +lat_0=52.005 +lon_0=4.015 +lat_1=52.0017 +lat_2=52.0083 +datum=WGS84 +units=m
      azimuthal: scale 1.0000 to 1.0000
        +proj=laea +lat_0=52.005 +lon_0=4.015 +datum=WGS84 +units=m
      cylindrical: scale 1.0000 to 1.0000
        +proj=tcea +lat_0=52.005 +lon_0=4.015 +datum=WGS84 +units=m
      Least distortion: conic

    """

  with_tool(() => {
    expect run_command("--min-area 0.5 --compare", input: input) == CommandResult { stdout }
  })
}

test "an islet at a pole rules out no conformal map once it's left out" with scenarios {
  input = from_coordinates([
    "[[[0,40],[40,40],[40,50],[0,50],[0,40]]]",
    "[[[100,89.9],[110,89.9],[110,90],[100,90],[100,89.9]]]",
  ])

  stdout = """
    Recommended: conic (Lambert conformal conic)
    Center: 45.4385°N 20°E
    Standard parallels: 41.6667°N and 48.3333°N
    Parameters: +proj=lcc +lat_0=45.4385 +lon_0=20 +lat_1=41.6667 +lat_2=48.3333 +datum=WGS84 +units=m

    Scores:
      conic       100
      azimuthal    51
      cylindrical  33

    Region:
      Centroid: 45.4385°N 20°E
      Latitudes: 40°N to 50°N
      Longitudes: 0° eastward to 40°E
      Reach: 1737 km
      By direction: 690 km north, 1690 km east, 605 km south, 1690 km west
      Left out: 1 of 2 polygons, 0.00% of the area

    Comparison:
      conic: scale 0.9983 to 1.0022
        +proj=lcc +lat_0=45.4385 +lon_0=20 +lat_1=41.6667 +lat_2=48.3333 +datum=WGS84 +units=m
      azimuthal: scale 0.9907 to 1.0093
        +proj=stere +lat_0=45.4385 +lon_0=20 +k_0=0.9907 +datum=WGS84 +units=m
      cylindrical: scale 0.9160 to 1.0917
        +proj=merc +lon_0=20 +k_0=0.7017 +datum=WGS84 +units=m
      Least distortion: conic

    """

  with_tool(() => {
    expect run_command("--min-area 100 --keep shape --compare", input: input)
      == CommandResult { stdout }
  })
}

test "islets change nothing but their own line, wherever they lie and are listed" {
  mainland: List<Point> = [at(0.0, 40.0), at(40.0, 42.0), at(38.0, 50.0), at(3.0, 49.0)]
  islet: List<Point> = each(
    parallel(89.9),
    box(-180.0, -90.0, 180.0, -89.9),
    box(179.9, 0.0, 180.1, 0.1),
    box(-160.5, -46.0, -159.5, -45.0),  // opposite the centroid
    box(10.0, 45.0, 10.5, 45.5),        // on the mainland
  )

  var rings = List.filled(2, islet)
  rings.insert(each(0..3), mainland)
  keep = each(Keep.all)
  printed = advise(separate_polygons(rings), keep, compare: true, min_area: 10_000.0).report
  expect printed.lines().filter(line => not line.starts_with("  Left out: 2 of 3 "))
    == advise(separate_polygons([mainland]), keep, compare: true).report.lines()
}

test "an island with a small loop is kept if it covers the least area" with scenarios {
  input = from_coordinates([
    "[[[0,40],[10,40],[10,50],[0,50],[0,40]]]",
    "[[[50,0],[51,0],[51,1],[50,1],[50,-0.09],[49.91,-0.09],[49.91,0],[50,0]]]",
  ])

  stdout = """
    Recommended: conic (Albers equal-area conic)
    Center: 44.497°N 5.8005°E
    Standard parallels: 8.2583°N and 41.6517°N
    Parameters: +proj=aea +lat_0=44.497 +lon_0=5.8005 +lat_1=8.2583 +lat_2=41.6517 +datum=WGS84 +units=m

    Scores:
      conic       100
      azimuthal    66
      cylindrical  60

    Region:
      Centroid: 44.497°N 5.8005°E
      Latitudes: 0.09°S to 50°N
      Longitudes: 0° eastward to 51°E
      Reach: 6652 km
      By direction: 627 km north, 5460 km east, 3867 km south, 494 km west
      Left out: none

    """

  with_tool(() => {
    expect run_command("--min-area 12300", input: input) == CommandResult { stdout }
  })
}

test "islands with a stray or a repeated hole are kept, but a smaller sound one isn't"
    with scenarios {
  lake = "[[20.1,0.1],[20.19,0.1],[20.19,0.19],[20.1,0.19],[20.1,0.1]]"
  input = from_coordinates([
    "[[[0,40],[10,40],[10,50],[0,50],[0,40]]]",
    "[[[0,0],[1,0],[1,1],[0,1],[0,0]],[[0.95,0.4],[1.04,0.4],[1.04,0.6],[0.95,0.6],[0.95,0.4]]]",
    "[[[20,0],[21,0],[21,1],[20,1],[20,0]],{lake},{lake}]",
    "[[[30,0],[31,0],[31,0.98],[30,0.98],[30,0]]]",
  ])

  stdout = """
    Recommended: cylindrical (transverse cylindrical equal-area)
    Center: 43.8163°N 5.2052°E
    Parameters: +proj=tcea +lat_0=43.8163 +lon_0=5.2052 +datum=WGS84 +units=m

    Scores:
      cylindrical 100
      conic        69
      azimuthal    60

    Region:
      Centroid: 43.8163°N 5.2052°E
      Latitudes: 0° to 50°N
      Longitudes: 0° eastward to 21°E
      Reach: 5118 km
      By direction: 700 km north, 1936 km east, 4863 km south, 639 km west
      Left out: 1 of 4 polygons, 1.33% of the area

    """

  with_tool(() => {
    expect run_command("--min-area 12200", input: input) == CommandResult { stdout }
  })
}

test "an input is refused if every polygon is left out" with scenarios {
  input = separate_polygons([box(10.0, 0.0, 11.0, 1.0), box(10.0, 70.0, 11.0, 71.0)])
  stderr = "choose-projection: every polygon is smaller than --min-area\n"
  with_tool(() => {
    options = each("--min-area 20000", "--min-area 1e308 --keep shape --compare")
    expect run_command(options, input: input) == CommandResult { exit_code: 1, stderr }
  })
}

test "an unfit islet is still refused by name" with scenarios {
  (islet, problem) = each(
    ("[[[20,0],[20.1,0],[20,0]]]", "has a ring with fewer than three distinct points"),
    ("[[[20,0],[20.1,0],[20.2,0]]]", "encloses no area"),
    (
      "[[[20,0],[20.1,0],[20,0.1],[20.1,0.1]]]",
      "crosses itself, or has a hole that isn't inside it",
    ),
  )

  input = from_coordinates(["[[[0,0],[4,0],[0,3]]]", islet])
  with_tool(() => {
    expect run_command(each("--min-area 1000", "--min-area 1e9"), input: input) == CommandResult {
      exit_code: 1,
      stderr: "choose-projection: polygon 2 of the input {problem}\n",
    }
  })
}

test "a bow tie is refused, although it's far smaller than the least area" with scenarios {
  input = from_coordinates([
    "[[[0,40],[10,40],[10,50],[0,50],[0,40]]]",
    "[[[20,40],[20.001,40],[20,40.001],[20.001,40.001],[20,40]]]",
  ])

  stderr = "choose-projection: polygon 2 of the input crosses itself, or has a hole that isn't "
    + "inside it\n"
  with_tool(() => {
    expect run_command("--min-area 100", input: input) == CommandResult { exit_code: 1, stderr }
  })
}

test "a least area has to be a finite number, 0 or more" with scenarios {
  value = each("=-5", " -5", " -0.001", " inf", " nan", " 1e999", " 5km", " 1,000", "=", "")
  with_tool(() => {
    wrong = run_command("russia --min-area{value}")
    expect wrong.exit_code == 2 and wrong.stdout == "" and wrong.stderr.contains("--min-area")
  })
}

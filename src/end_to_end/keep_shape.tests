// Conformal maps, with --keep shape.
import server/scenarios { CommandResult, run_command }
import /src/main { with_tool }
import /src/shapes { box }
import ./inputs { separate_polygons }

test "the lower 48 states get a Lambert conic, which has the least distortion" with scenarios {
  input = `{"type":"Feature","properties":{"name":"Lower 48"},`
    + `"geometry":{"type":"Polygon","coordinates":[[[-124.7,48.4],[-123,49],[-95,49],`
    + `[-84,46.5],[-82.5,42],[-75,45],[-69,47.4],[-67,44.8],[-70,41.7],[-74,40.5],[-75.5,35.3],`
    + `[-81.4,31],[-80,26],[-81,25.1],[-83,29],[-85,29.7],[-89.3,29],[-94,29.6],[-97.3,27.8],`
    + `[-97.2,25.9],[-101.4,29.8],[-103,29],[-106.5,31.8],[-111,31.3],[-117.1,32.5],`
    + `[-120.6,34.5],[-124.4,40.4],[-124.7,48.4]]]}}`
  stdout = """
    Recommended: conic (Lambert conformal conic)
    Center: 39.887°N 98.4672°W
    Standard parallels: 29.0833°N and 45.0167°N
    Parameters: +proj=lcc +lat_0=39.887 +lon_0=-98.4672 +lat_1=29.0833 +lat_2=45.0167 +datum=WGS84 +units=m

    Scores:
      conic       100
      azimuthal    80
      cylindrical  54

    Region:
      Centroid: 39.887°N 98.4672°W
      Latitudes: 25.1°N to 49°N
      Longitudes: 124.7°W eastward to 67°W
      Reach: 2626 km
      By direction: 1276 km north, 2428 km east, 1554 km south, 2164 km west

    Comparison:
      conic: scale 0.9903 to 1.0131
        +proj=lcc +lat_0=39.887 +lon_0=-98.4672 +lat_1=29.0833 +lat_2=45.0167 +datum=WGS84 +units=m
      azimuthal: scale 0.9788 to 1.0216
        +proj=stere +lat_0=39.887 +lon_0=-98.4672 +k_0=0.9788 +datum=WGS84 +units=m
      cylindrical: scale 0.9638 to 1.0376
        +proj=tmerc +lat_0=39.887 +lon_0=-98.4672 +k_0=0.9638 +datum=WGS84 +units=m
      Least distortion: conic

    """

  with_tool(() => {
    expect run_command("--keep shape --compare", input: input) == CommandResult { stdout }
  })
}

test "Chile gets a transverse Mercator" with scenarios {
  input = `{"type":"Feature","properties":{"name":"Chile"},`
    + `"geometry":{"type":"Polygon","coordinates":[[[-70.4,-18.3],[-69.5,-17.5],[-67,-23],`
    + `[-70.3,-31.5],[-71.8,-44],[-73,-50.5],[-68.4,-52.3],[-66.5,-55.2],[-69,-55.7],`
    + `[-74.7,-52.8],[-75.6,-47],[-73.6,-37.3],[-71.6,-33],[-70.4,-18.3]]]}}`
  stdout = """
    Recommended: cylindrical (transverse Mercator)
    Center: 37.1452°S 71.1447°W
    Parameters: +proj=tmerc +lat_0=-37.1452 +lon_0=-71.1447 +k_0=0.9989 +datum=WGS84 +units=m

    Scores:
      cylindrical 100
      azimuthal    31
      conic        20

    Region:
      Centroid: 37.1452°S 71.1447°W
      Latitudes: 55.7°S to 17.5°S
      Longitudes: 75.6°W eastward to 66.5°W
      Reach: 2190 km
      By direction: 2183 km north, 428 km east, 2065 km south, 339 km west

    """

  with_tool(() => {
    expect run_command("--keep shape", input: input) == CommandResult { stdout }
  })
}

test "the world without Antarctica is stereographic, since Mercator can't show its pole"
    with scenarios {
  input = `{"type":"Polygon","coordinates":[[[-180,-60],[180,-60],[180,90],[-180,90],[-180,-60]]]}`
  stdout = """
    Recommended: azimuthal (stereographic)
    Center: 90°N 0°
    Parameters: +proj=stere +lat_0=90 +lon_0=0 +k_0=0.2588 +datum=WGS84 +units=m

    Scores:
      azimuthal   100
      conic         0
      cylindrical   0

    Region:
      Centroid: 90°N 0°
      Latitudes: 60°S to 90°N
      Longitudes: all
      Reach: 16679 km
      By direction: 16679 km north, 16679 km east, 16679 km south, 16679 km west

    Comparison:
      azimuthal: scale 0.2588 to 3.8634
        +proj=stere +lat_0=90 +lon_0=0 +k_0=0.2588 +datum=WGS84 +units=m
      conic: no map
      cylindrical: no map
      Least distortion: azimuthal

    """

  with_tool(() => {
    expect run_command("--keep shape --compare", input: input) == CommandResult { stdout }
  })
}

test "a region that no conformal map can show is refused" with scenarios {
  input = separate_polygons([box(-180.0, -90.0, 180.0, 90.0)])
  stderr = "choose-projection: no conformal map can show the whole region. Try --keep area\n"
  with_tool(() => {
    expect run_command(each("--keep shape", "--keep shape --compare"), input: input)
      == CommandResult { exit_code: 1, stderr }
  })
}

test "keeping area is the default, and only shape can be kept instead" with scenarios {
  with_tool(() => {
    expect run_command("--keep area russia") == run_command("russia")
    expect run_command("--keep area --compare russia") == run_command("--compare russia")
    wrong = run_command(each("--keep angle russia", "--keep Shape russia", "russia --keep"))
    expect wrong.exit_code == 2 and wrong.stdout == ""
  })
}

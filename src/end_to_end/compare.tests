// Each family's map and its range, with --compare.
import server/scenarios { CommandResult, run_command }
import /src/main { advise, report_for, with_tool }
import /src/shapes { box }
import ./inputs { separate_polygons }
import ./notes { note }

test "a comparison shows that an azimuthal map stretches Russia less than the pick" with scenarios {
  stdout = """
    Recommended: conic (Albers equal-area conic)
    Center: 66.3386°N 92.7233°E
    Standard parallels: 47.9667°N and 75.0333°N
    Parameters: +proj=aea +lat_0=66.3386 +lon_0=92.7233 +lat_1=47.9667 +lat_2=75.0333 +datum=WGS84 +units=m

    Scores:
      conic       100
      azimuthal    89
      cylindrical  24

    Region:
      Centroid: 66.3386°N 92.7233°E
      Latitudes: 41.2°N to 81.8°N
      Longitudes: 19.7°E eastward to 169.7°W
      Reach: 4020 km
      By direction: 2825 km north, 3832 km east, 1909 km south, 3982 km west

    Comparison:
      conic: scale 0.8812 to 1.1348
        +proj=aea +lat_0=66.3386 +lon_0=92.7233 +lat_1=47.9667 +lat_2=75.0333 +datum=WGS84 +units=m
      azimuthal: scale 0.9507 to 1.0519
        +proj=laea +lat_0=66.3386 +lon_0=92.7233 +datum=WGS84 +units=m
      cylindrical: scale 0.2666 to 3.7503
        +proj=cea +lon_0=92.7233 +k_0=0.5349 +datum=WGS84 +units=m
      Least distortion: azimuthal

    """

  stderr = note(`polygon 1 of "Russia" (feature 1)`, "-169.7", "178", "12.3")
  with_tool(() => {
    expect run_command("--compare russia") == CommandResult { stdout, stderr }
    expect run_command("russia").stdout == stdout.cut_text("\nComparison:").0
  })
}

test "a comparison has words for a scale with no limit, and for a family that scores 0" {
  input = separate_polygons([box(-180.0, -60.0, 180.0, 90.0)])
  expect advise(input, compare: true).report == report_for(input) + """

    Comparison:
      cylindrical: scale varies more than twentyfold
        +proj=cea +lon_0=0 +k_0=0.8175 +datum=WGS84 +units=m
      azimuthal: scale 0.2588 to 3.8637
        +proj=laea +lat_0=90 +lon_0=0 +datum=WGS84 +units=m
      conic: no map
      Least distortion: azimuthal

    """
}

test "Kiribati's ranges leave out the sea between its islands" with scenarios {
  input = `{"type":"Feature","properties":{"name":"Kiribati"},`
    + `"geometry":{"type":"MultiPolygon","coordinates":[[[[169,-2],[177,-2],[177,4],[169,4],`
    + `[169,-2]]],[[[-175,-5],[-170,-5],[-170,-2],[-175,-2],[-175,-5]]],[[[-161,1],[-157,1],`
    + `[-157,5],[-161,5],[-161,1]]]]}}`
  stdout = """
    Recommended: cylindrical (Mercator)
    Center: 0.5621°N 178.6455°W
    Parameters: +proj=merc +lon_0=-178.6455 +k_0=0.9981 +datum=WGS84 +units=m

    Scores:
      cylindrical 100
      azimuthal    36
      conic         0

    Region:
      Centroid: 0.5621°N 178.6455°W
      Latitudes: 5°S to 5°N
      Longitudes: 169°E eastward to 157°W
      Reach: 2454 km
      By direction: 510 km north, 2407 km east, 620 km south, 1374 km west

    Comparison:
      cylindrical: scale 0.9981 to 1.0019
        +proj=merc +lon_0=-178.6455 +k_0=0.9981 +datum=WGS84 +units=m
      azimuthal: scale 0.9822 to 1.0181
        +proj=stere +lat_0=0.5621 +lon_0=-178.6455 +k_0=0.9808 +datum=WGS84 +units=m
      conic: no map
      Least distortion: cylindrical

    """

  with_tool(() => {
    expect run_command("--compare --keep shape", input: input) == CommandResult { stdout }
  })
}

test "the Southern Ocean's range leaves out its hole" with scenarios {
  input = `{"type":"Feature","properties":{"name":"Southern Ocean"},`
    + `"geometry":{"type":"Polygon","coordinates":[[[-135,-50],[-45,-50],[45,-50],[135,-50],`
    + `[-135,-50]],[[-135,-70],[-45,-70],[45,-70],[135,-70],[-135,-70]]]}}`
  stdout = """
    Recommended: azimuthal (stereographic)
    Center: 90°S 0°
    Parameters: +proj=stere +lat_0=-90 +lon_0=0 +k_0=0.9254 +datum=WGS84 +units=m

    Scores:
      azimuthal   100
      conic         0
      cylindrical   0

    Region:
      Centroid: 90°S 0°
      Latitudes: 70°S to 50°S
      Longitudes: all
      Reach: 4448 km
      By direction: 4448 km north, 4448 km east, 4448 km south, 4448 km west

    Comparison:
      azimuthal: scale 0.9542 to 1.0480
        +proj=stere +lat_0=-90 +lon_0=0 +k_0=0.9254 +datum=WGS84 +units=m
      conic: no map
      cylindrical: no map
      Least distortion: azimuthal

    """

  stderr = note(`the polygon of "Southern Ocean" (feature 1)`, "135", "-135", "90")
  with_tool(() => {
    expect run_command("--keep shape --compare", input: input) == CommandResult { stdout, stderr }
  })
}

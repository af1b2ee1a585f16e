// How the command takes its input, and the helpers that run the real main on a simulated machine.
// The rest of its tests are in end_to_end/, with a file for each subject.
import server/scenarios { CommandResult, run_command }
import ./end_to_end/notes { note }

const bering: [u8] = embed "../samples/bering.geojson"
const antarctica: [u8] = embed "../samples/antarctica.geojson"
const indonesia: [u8] = embed "../samples/indonesia.geojson"
const russia: [u8] = embed "../samples/russia.geojson"

pub fn with_tool(scene: fn()) {
  files = [
    ("bering", bering),
    ("antarctica", antarctica),
    ("indonesia", indonesia),
    ("russia", russia),
  ]
  scenarios.run(main, autostart: false, files: files, scene)
}

pub fn report_for(source: [u8]) -> Text { advise(source).report }

test "the Bering Strait gets a conic, in one piece" with scenarios {
  expected = """
    Recommended: conic (Albers equal-area conic)
    Center: 66.0823°N 172.5°W
    Standard parallels: 62°N and 70°N
    Parameters: +proj=aea +lat_0=66.0823 +lon_0=-172.5 +lat_1=62 +lat_2=70 +datum=WGS84 +units=m

    Scores:
      conic       100
      azimuthal    81
      cylindrical  54

    Region:
      Centroid: 66.0823°N 172.5°W
      Latitudes: 60°N to 72°N
      Longitudes: 165°E eastward to 150°W
      Reach: 1310 km
      By direction: 798 km north, 1228 km east, 676 km south, 1228 km west

    """

  stderr = note(`the polygon of "Bering Strait" (feature 1)`, "165", "-150", "45")
  with_tool(() => {
    expect run_command("bering") == CommandResult { stdout: expected, stderr }
    expect run_command(each("", "-"), input: bering.utf8_lossy())
      == CommandResult { stdout: expected, stderr }
  })
}

test "a missing file or a wrong option exits with 2" with scenarios {
  with_tool(() => {
    expect run_command("x") == CommandResult {
      exit_code: 2,
      stderr: "choose-projection: \"x\": no such file or folder\n",
    }

    expect run_command("--wrong").exit_code == 2
  })
}

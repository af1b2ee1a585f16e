// Inputs that are refused whatever the options are. An option's own refusals are tested with it.
import server/scenarios { CommandResult, run_command }
import /src/main { with_tool }
import ./inputs { from_coordinates }

test "a degenerate polygon is refused by name, and nothing is recommended" with scenarios {
  input = `{"type":"Feature","properties":{"name":"Fiji"},"geometry":{"type":"MultiPolygon",`
    + `"coordinates":[[[[177,-18],[-179,-18],[179,-16]]],[[[178,-19],[179,-19],[178,-19]]]]}}`
  stderr = `choose-projection: polygon 2 of "Fiji" (feature 1) has a ring with fewer than three `
    + "distinct points\n"
  with_tool(() => {
    expect run_command("", input: input) == CommandResult { exit_code: 1, stderr }
  })
}

test "a closed ring that goes back and forth between two points is refused by name" with scenarios {
  input = `{"type":"Feature","properties":{"name":"Fiji"},"geometry":{"type":"MultiPolygon",`
    + `"coordinates":[[[[177,-18],[179,-18],[179,-16],[177,-16],[177,-18]]],`
    + `[[[178,-19],[179,-19],[178,-19],[178,-19]]]]}}`
  stderr = `choose-projection: polygon 2 of "Fiji" (feature 1) has a ring with fewer than three `
    + "distinct points\n"
  with_tool(() => {
    expect run_command("", input: input) == CommandResult { exit_code: 1, stderr }
  })
}

test "each other refusal says what it's about, and why" with scenarios {
  (input, message) = each(
    (`{"type":"FeatureCollection","features":[]}`, "the input has no polygons"),
    (
      from_coordinates(["[[[0,0],[4,0],[0,3]]]", "[[[0,0],[1,1],[2,2]]]"]),
      "polygon 2 of the input encloses no area",
    ),
    (
      from_coordinates(["[[[0,0],[4,0],[0,4],[4,4]]]"]),
      "polygon 1 of the input crosses itself, or has a hole that isn't inside it",
    ),
  )

  with_tool(() => {
    expect run_command("", input: input)
      == CommandResult { exit_code: 1, stderr: "choose-projection: {message}\n" }
  })
}

test "a polygon with a large, narrow loop is refused" with scenarios {
  input = `{"type":"Polygon","coordinates":[[[0,0],[20.7,0],[20.7,19],[21.8,19],[21.8,0.1],`
    + "[40,0.1],[40,0.6],[0,0.6],[0,0]]]}"
  stderr = "choose-projection: the polygon of the input crosses itself, or has a hole that isn't "
    + "inside it\n"
  with_tool(() => {
    expect run_command("", input: input) == CommandResult { exit_code: 1, stderr }
  })
}

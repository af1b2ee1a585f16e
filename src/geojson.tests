const triangle = "[[0,0],[4,0],[0,3],[0,0]]"

fn polygon(rings: Str) -> Text { `{"type":"Polygon","coordinates":[` + rings + "]}" }

fn multipolygon(polygons: Str) -> Text {
  `{"type":"MultiPolygon","coordinates":[` + polygons + "]}"
}

fn feature(members: Str, geometry: Str) -> Text {
  `{"type":"Feature",` + members + `"geometry":` + geometry + "}"
}

fn collection(features: [Text]) -> Text {
  `{"type":"FeatureCollection","features":[` + features.join(",") + "]}"
}

fn refusal(source: Str) -> Text {
  _ = read(source) catch e { return e.message() }
  "accepted"
}

test "a polygon's first ring is its outside, and the rest are holes" {
  [found] = read(polygon("[[10,20,999],[-190.5,-90]],[[1,2]],[]")) else panic("expected one")
  expect found.outer
    == [Point { longitude: 10.0, latitude: 20.0 }, Point { longitude: -190.5, latitude: -90.0 }]
  expect found.holes == [[Point { longitude: 1.0, latitude: 2.0 }], []]
}

test "each polygon is named after its feature" {
  source = collection([
    feature(`"properties":{"name":"Fiji"},"id":3,`, multipolygon("[{triangle}],[]")),
    feature(`"properties":{"NAME":"Chad"},`, polygon(triangle)),
    feature(`"properties":null,"id":17,`, polygon(triangle)),
    feature("", `{"type":"GeometryCollection","geometries":[` + polygon(triangle) + "]}"),
  ])

  expect read(source).map(found => found.name) == [
    `polygon 1 of "Fiji" (feature 1)`,
    `polygon 2 of "Fiji" (feature 1)`,
    `the polygon of "Chad" (feature 2)`,
    "the polygon of 17 (feature 3)",
    "the polygon of geometry 1 of feature 4",
  ]
}

type Count = Int where 1 <= it <= 4

test "every polygon is read, even an empty one" (counts: List<Count>) {
  features = counts.map(count => feature("", multipolygon(List.filled(count, "[]").join(","))))
  expect read(collection(features)).size == counts.sum()
}

test "what isn't a polygon is refused by name" {
  expect refusal(feature(`"id":"Oslo",`, `{"type":"Point","coordinates":[10,60]}`))
    == `"Oslo" (feature 1) is a Point, not a polygon`
  expect refusal(feature("", each("null", multipolygon("")))) == "feature 1 has no geometry"
}

test "a point that's off the globe is refused" {
  expect refusal(polygon("[[45,120]]"))
    == "the polygon of the input has the point [45, 120], which isn't a longitude from -360 to 360 "
      + "followed by a latitude from -90 to 90"
  expect read(polygon("[[360.5,0]]")) fails Refusal { problem: :out_of_range(_, _), .. }
}

test "a malformed document is refused" {
  source = each("", "[]", "\{}", polygon("[[1]]"), polygon("[1,2]"), polygon("[[1e999,0]]"))
  expect read(source) fails Refusal { problem: :malformed(_), .. }
}

test "a malformed point is located" {
  expect refusal(polygon(`[[1,"2"]]`))
    == "the polygon of the input isn't valid GeoJSON: coordinates[0][0][1] must be a number"
}

import random

const triangle = "[[0,0],[4,0],[0,3],[0,0]]"

fn polygon(rings: Str) -> Text { `{"type":"Polygon","coordinates":[` + rings + "]}" }

fn multipolygon(polygons: Str) -> Text {
  `{"type":"MultiPolygon","coordinates":[` + polygons + "]}"
}

fn feature(members: Str, geometry: Str) -> Text {
  `{"type":"Feature",` + members + `"geometry":` + geometry + "}"
}

fn collection(features: [Text]) -> Text {
  `{"type":"FeatureCollection","features":[` + features.join(",") + "]}"
}

fn geometries(members: [Text]) -> Text {
  `{"type":"GeometryCollection","geometries":[` + members.join(",") + "]}"
}

fn refusal(source: Str) -> Text {
  _ = read(source) catch e { return e.message() }
  "accepted"
}

test "a polygon's first ring is its outside, and the rest are holes" {
  [found] = read(polygon("[[10,20,999],[-190.5,-90]],[[1,2]],[]")) else panic("expected one")
  expect found.outer
    == [Point { longitude: 10.0, latitude: 20.0 }, Point { longitude: -190.5, latitude: -90.0 }]
  expect found.holes == [[Point { longitude: 1.0, latitude: 2.0 }], []]
}

test "each polygon is named after its feature" {
  source = collection([
    feature(`"properties":{"NAME":"FIJI","name":"Fiji"},"id":3,`, multipolygon("[{triangle}],[]")),
    feature(`"properties":{"NAME":"Chad"},`, polygon(triangle)),
    feature(`"properties":null,"id":17,`, polygon(triangle)),
    feature("", `{"type":"GeometryCollection","geometries":[` + polygon(triangle) + "]}"),
  ])

  expect read(source).map(found => found.name) == [
    `polygon 1 of "Fiji" (feature 1)`,
    `polygon 2 of "Fiji" (feature 1)`,
    `the polygon of "Chad" (feature 2)`,
    "the polygon of 17 (feature 3)",
    "the polygon of geometry 1 of feature 4",
  ]
}

type Count = Int where 1 <= it <= 4

test "every polygon is read, even an empty one" (counts: List<Count>) {
  features = counts.map(count => feature("", multipolygon(List.filled(count, "[]").join(","))))
  expect read(collection(features)).size == counts.sum()
}

// Returns a polygon's rings as JSON, and adds them to those that have been written.
fn random_rings(edit rng: random.Rng, edit written: List<List<List<Point>>>) -> Text {
  rings = List.filled_by(1 + rng.below(4), _ => List.filled_by(rng.below(5), _ => {
    Point { longitude: F64(rng.below(721) - 360), latitude: F64(rng.below(181) - 90) }
  }))

  written.push(rings)
  rings.map(ring => "[{ring.map(at => "[{at.longitude},{at.latitude}]").join(",")}]").join(",")
}

fn random_geometry(
  edit rng: random.Rng,
  edit written: List<List<List<Point>>>,
  depth: Int,
) -> Text {
  kind = rng.below(if depth < 3 { 3 } else { 2 })
  if kind == 0 { return polygon(random_rings(edit rng, edit written)) }

  count = 1 + rng.below(3)
  if kind == 1 {
    multipolygon(List.filled_by(count, _ => "[{random_rings(edit rng, edit written)}]").join(","))
  } else {
    geometries(List.filled_by(count, _ => random_geometry(edit rng, edit written, depth + 1)))
  }
}

test "however they're nested, all the rings are read, and no two polygons share a name" (
  seed: u64,
) {
  var rng = random.new(seed), written = List<List<List<Point>>>()
  features = List.filled_by(1 + rng.below(3), _ => {
    feature(`"id":"twin",`, random_geometry(edit rng, edit written, 0))
  })

  found = read(collection(features))
  expect found.map(outline => [outline.outer] + outline.holes) == written
  expect Set.of(found.map(outline => outline.name)).size == found.size
}

test "a part that can't be read isn't skipped for the sound ones around it" {
  sound = polygon(triangle)
  unsound = each(
    "null",
    `{"type":"LineString","coordinates":` + triangle + "}",
    `{"type":"Polygon"}`,
    polygon("{triangle},null"),
    multipolygon("[{triangle}],7"),
    multipolygon(""),
    geometries([]),
  )

  expect refusal(collection([feature("", sound), feature("", unsound), feature("", sound)]))
    .contains("feature 2 ")
  expect refusal(geometries([sound, unsound, sound])).contains("geometry 2 of the input ")
}

test "a polygon can't be hidden by a repeated key or a second document" {
  repeated = `{"type":"Polygon","coordinates":[[]],"coordinates":[` + triangle + "]}"
  source = each(repeated, polygon(triangle) + "\n" + polygon(triangle))
  expect read(source) fails Refusal { problem: :malformed(_), .. }
}

test "the range of coordinates has the same limits on both sides" {
  sign = each("", "-")
  expect read(polygon("[[{sign}360,{sign}90]]")) succeeds
  expect read(polygon(each("[[{sign}360.001,0]]", "[[0,{sign}90.001]]"))) fails Refusal {
    problem: :out_of_range(_, _),
    ..,
  }
}

test "only a rounding error is taken off a coordinate" {
  [found] = read(polygon("[[180.00000000000006,90.00000000000001],[179.99999999,-0.00000001]]"))
    else panic("expected one")
  expect found.outer.map(point => (point.longitude, point.latitude))
    == [(180.0, 90.0), (179.99999999, -0.00000001)]
}

test "what isn't a polygon is refused by name" {
  expect refusal(feature(`"id":"Oslo",`, `{"type":"Point","coordinates":[10,60]}`))
    == `"Oslo" (feature 1) is a Point, not a polygon`
  expect refusal(feature("", each("null", multipolygon("")))) == "feature 1 has no geometry"
}

test "a point that's off the globe is refused" {
  expect refusal(polygon("[[45,120]]"))
    == "the polygon of the input has the point [45, 120], which isn't a longitude from -360 to 360 "
      + "followed by a latitude from -90 to 90"
  expect read(polygon("[[360.5,0]]")) fails Refusal { problem: :out_of_range(_, _), .. }
}

test "a malformed document is refused" {
  source = each("", "[]", "\{}", polygon("[[1]]"), polygon("[1,2]"), polygon("[[1e999,0]]"))
  expect read(source) fails Refusal { problem: :malformed(_), .. }
}

test "a malformed point is located" {
  expect refusal(polygon(`[[1,"2"]]`))
    == "the polygon of the input isn't valid GeoJSON: coordinates[0][0][1] must be a number"
}

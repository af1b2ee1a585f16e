// Ways to write the command's input. Each is a MultiPolygon, so a message names "polygon 1 of the
// input" even if there's just one.
import /src/sphere { Point }

// Each ring is a polygon of its own.
pub fn separate_polygons(rings: [List<Point>]) -> Text {
  from_coordinates(rings.map(ring => "[{ring_json(ring)}]"))
}

// The first ring is the outside, and the rest are holes.
pub fn polygon_with_holes(rings: [List<Point>]) -> Text {
  from_coordinates(["[{rings.map(ring => ring_json(ring)).join(",")}]"])
}

// Each polygon is given as the JSON for its list of rings, such as "[[[0,0],[4,0],[0,3]]]".
pub fn from_coordinates(polygons: [Text]) -> Text {
  `{"type":"MultiPolygon","coordinates":[` + polygons.join(",") + "]}"
}

// Returns the JSON for one ring, which isn't a whole input.
pub fn ring_json(ring: [Point]) -> Text {
  "[{ring.map(point => "[{point.longitude},{point.latitude}]").join(",")}]"
}

// Reads the polygons of a GeoJSON document, and names each one. Anything that isn't a polygon is
// refused, so that no part of the region goes missing unnoticed.
import json
import ./outline { Outline, Refusal, whole_input }
import ./sphere { Point, rounding_error }

// Fails with a Refusal.
pub fn read(source: [u8]) -> List<Outline> {
  document = json.parse_with(source, json.Options {}) catch e { fail malformed(whole_input, e) }
  root = document.root()
  match root.at("type").as_text() else "" {
    "FeatureCollection" => read_features(root)
    "Feature" => read_feature(root, 1)
    else => read_geometry(root, whole_input)
  }
}

fn malformed(name: Str, cause: json.Error) -> Refusal {
  reason = if cause.path.is_empty() { "{cause}" } else { "{cause.path} {cause.reason}" }
  Refusal { name, problem: :malformed(reason) }
}

// Returns the items of a list, which belongs to the thing that's called `name`.
fn items(list: json.Node, name: Str) -> List<json.Node> {
  list.items().list() catch e { fail malformed(name, e) }
}

fn read_features(collection: json.Node) -> List<Outline> {
  var outlines = List<Outline>()
  for index, feature in items(collection.at("features"), whole_input) {
    outlines.append(read_feature(feature, index + 1))
  }

  outlines
}

fn read_feature(feature: json.Node, number: Int) -> List<Outline> {
  name = if label(feature) is some(found) {
    "{found} (feature {number})"
  } else {
    "feature {number}"
  }

  geometry = feature.at("geometry")
  if not geometry.has_value() { fail Refusal { name, problem: :no_geometry } }
  read_geometry(geometry, name)
}

// Returns the feature's name, or else its id, as it's written in JSON.
fn label(feature: json.Node) -> Text? {
  properties = feature.at("properties")
  for node in [properties.at("name"), properties.at("NAME"), feature.at("id")] {
    if node.value() is :text(_) | :number(_) { return node.json() }
  }

  none
}

// The parser's limit on nesting bounds this recursion.
fn read_geometry(geometry: json.Node, name: Str) -> List<Outline> {
  kind = geometry.at("type").text() catch e { fail malformed(name, e) }
  var outlines = List<Outline>()
  match kind {
    "Polygon" => outlines.push(read_polygon(geometry.at("coordinates"), "the polygon of {name}"))
    "MultiPolygon" => for index, rings in items(geometry.at("coordinates"), name) {
      outlines.push(read_polygon(rings, "polygon {index + 1} of {name}"))
    }
    "GeometryCollection" => for index, member in items(geometry.at("geometries"), name) {
      outlines.append(read_geometry(member, "geometry {index + 1} of {name}"))
    }
    else => fail Refusal { name, problem: :not_a_polygon(kind) }
  }

  if outlines.is_empty() { fail Refusal { name, problem: :no_geometry } }
  outlines
}

fn read_polygon(coordinates: json.Node, name: Str) -> Outline {
  var rings =
    items(coordinates, name).map(ring => items(ring, name).map(at => read_point(at, name)))
  if rings.is_empty() { return Outline { name, outer: [] } }
  outer = rings.remove(0)
  Outline { name, outer, holes: rings }
}

// A third number is an altitude, which doesn't matter here. Longitudes may reach 360, since data is
// often written from 0 to 360.
fn read_point(position: json.Node, name: Str) -> Point {
  longitude = read_degrees(position.item(0), name)
  latitude = read_degrees(position.item(1), name)
  if longitude.abs() > 360.0 or latitude.abs() > 90.0 {
    fail Refusal { name, problem: :out_of_range(longitude, latitude) }
  }

  Point { longitude, latitude }
}

// Files often have 180.00000000000006 for 180, or -89.99999999999994 for -90. What a ring encloses
// can depend on its reaching the antimeridian or a pole exactly, so those are put right.
fn read_degrees(number: json.Node, name: Str) -> F64 {
  degrees = number.float() catch e { fail malformed(name, e) }
  if (degrees - degrees.round()).abs() < rounding_error { degrees.round() } else { degrees }
}

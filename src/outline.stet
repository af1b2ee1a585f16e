// Polygons as the analyst wrote them, and the reasons to refuse one.
import ./sphere { Point }

// The name is for messages, as in `polygon 2 of "Fiji" (feature 5)`.
pub data Outline { name: Text, outer: List<Point>, holes: List<List<Point>> = [] }

pub type Problem =
  | not_a_polygon(kind: Text)
  | no_geometry
  | malformed(reason: Text)
  | out_of_range(longitude: F64, latitude: F64)

pub data Refusal { name: Text, problem: Problem }

pub fn Refusal.message(self) -> Text {
  match @problem {
    :not_a_polygon(kind) => "{@name} is a {kind}, not a polygon"
    :no_geometry => "{@name} has no geometry"
    :malformed(reason) => "{@name} isn't valid GeoJSON: {reason}"
    :out_of_range(longitude, latitude) => "{@name} has the point [{longitude}, {latitude}], which "
      + "isn't a longitude from -360 to 360 followed by a latitude from -90 to 90"
  }
}

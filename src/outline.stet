// Polygons as the analyst wrote them, and the reasons to refuse one.
import ./sphere { Point }

// The name is for messages, as in `polygon 2 of "Fiji" (feature 5)`.
pub data Outline { name: Text, outer: List<Point>, holes: List<List<Point>> = [] }

// The name in a refusal that isn't about one feature.
pub const whole_input = "the input"

pub type Problem =
  | not_a_polygon(kind: Text)
  | no_geometry
  | malformed(reason: Text)
  | out_of_range(longitude: F64, latitude: F64)
  | no_polygons
  | too_few_points
  | no_area
  | tangled
  | all_left_out
  | no_conformal_map

pub data Refusal { name: Text, problem: Problem }

pub fn Refusal.message(self) -> Text {
  match @problem {
    :not_a_polygon(kind) => "{@name} is a {kind}, not a polygon"
    :no_geometry => "{@name} has no geometry"
    :malformed(reason) => "{@name} isn't valid GeoJSON: {reason}"
    :out_of_range(longitude, latitude) => "{@name} has the point [{longitude}, {latitude}], which "
      + "isn't a longitude from -360 to 360 followed by a latitude from -90 to 90"
    :no_polygons => "{@name} has no polygons"
    :too_few_points => "{@name} has a ring with fewer than three distinct points"
    :no_area => "{@name} encloses no area"
    :tangled => "{@name} crosses itself, or has a hole that isn't inside it"
    :all_left_out => "every polygon is smaller than --min-area"
    :no_conformal_map => "no conformal map can show the whole region. Try --keep area"
  }
}

pub spec fn has_triangle(ring: [Point]) -> Bool {
  any a in ring {
    any b in ring {
      any c in ring { a != b and a != c and b != c }
    }
  }
}

pub spec fn is_degenerate(outline: Outline) -> Bool {
  not has_triangle(outline.outer) or any hole in outline.holes { not has_triangle(hole) }
}

fn has_three_distinct_points(ring: [Point]) -> Bool {
  claim result == has_triangle(ring)

  first = ring.first() else return false
  second = ring.first_where(point => point != first) else return false
  ring.any(point => point != first and point != second)
}

pub fn Outline.has_too_few_points(self) -> Bool {
  claim result == is_degenerate(self)

  not has_three_distinct_points(@outer) or @holes.any(hole => not has_three_distinct_points(hole))
}

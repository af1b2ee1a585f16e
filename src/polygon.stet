// A polygon that's fit to measure: a ring, less its holes.
import ./outline { Outline, Refusal, is_degenerate }
import ./ring { Mass, Ring }
import ./sphere { Pole }

// A polygon that's thinner than this on average, in radians, is a line with rounding errors. It's
// about a tenth of a millimeter.
const least_width = 1e-11

pub type Polygon {
  pub readonly name: Text,
  pub readonly outer: Ring,
  pub readonly holes: List<Ring>,
}

pub fn Polygon.new(outline: Outline) -> Polygon {
  claim (fails Refusal { problem: :too_few_points, .. }) == is_degenerate(outline)
  claim if fails Refusal { name, .. } { name == outline.name }
  claim if succeeds { result.name == outline.name }

  if outline.has_too_few_points() {
    fail Refusal { name: outline.name, problem: :too_few_points }
  }

  var polygon = Polygon {
    name: outline.name,
    outer: Ring(outline.outer),
    holes: outline.holes.map(hole => Ring(hole)),
  }

  orient_belt(edit polygon.outer, edit polygon.holes)
  if polygon.mass().area <= least_width * polygon.outer.perimeter() {
    fail Refusal { name: outline.name, problem: :no_area }
  }

  polygon
}

// If a ring and its hole both go around the globe, the polygon is the belt between them. So both
// have to enclose the pole that's on the hole's side, even if that's their larger side.
fn orient_belt(edit outer: Ring, edit holes: List<Ring>) {
  if outer.pole is none { return }
  edit hole = holes.first_where(ring => ring.pole is not none) else return
  is_hole_north = hole.around(:north).mass.area < outer.around(:north).mass.area
  pole: Pole = if is_hole_north { :north } else { :south }
  outer = outer.around(pole)
  hole = hole.around(pole)
}

pub fn Polygon.mass(self) -> Mass {
  var total = @outer.mass
  for hole in @holes { total = total.plus(hole.mass.times(-1.0)) }
  total
}

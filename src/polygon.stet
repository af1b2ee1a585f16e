// A polygon that's fit to measure: a ring, less its holes.
import ./ground
import ./mass { Mass, is_clearly_larger }
import ./outline { Outline, Refusal, is_degenerate }
import ./path { passes_latitudes }
import ./ring { Crossing, Ring }
import ./sphere { Point, Pole, square_kilometers, unit_sphere_area }
import ./tangle { Tangles }

// A polygon that's thinner than this on average, in radians, is a line with rounding errors. It's
// about a tenth of a millimeter.
const least_width = 1e-11

pub type Polygon {
  pub readonly name: Text,
  pub readonly outer: Ring,
  pub readonly holes: List<Ring>,
  tangles: Tangles,
}

// The polygon has the outline's name, its outer ring and each of its holes.
pub spec fn is_made_from(polygon: Polygon, outline: Outline) -> Bool {
  polygon.name == outline.name
    and passes_latitudes(polygon.outer.path, outline.outer)
    and polygon.holes.size == outline.holes.size
    and every at in 0..outline.holes.size {
      passes_latitudes(polygon.holes[at].path, outline.holes[at])
    }
}

pub fn Polygon.new(outline: Outline) -> Polygon {
  claim (fails Refusal { problem: :too_few_points, .. }) == is_degenerate(outline)
  claim if fails Refusal { name, .. } { name == outline.name }
  claim if succeeds { is_made_from(result, outline) }

  if outline.has_too_few_points() {
    fail Refusal { name: outline.name, problem: :too_few_points }
  }

  var outer = Ring(outline.outer), holes = outline.holes.map(hole => Ring(hole))
  orient_belt(edit outer, edit holes)
  least_area = least_width * outer.perimeter()
  tangles = tangle.find(outer, holes, least_area) catch _ {
    fail Refusal { name: outline.name, problem: :tangled }
  }

  polygon = Polygon { name: outline.name, outer, holes, tangles }
  if polygon.has_distant_hole() { fail Refusal { name: outline.name, problem: :tangled } }
  if polygon.mass().area <= least_area { fail Refusal { name: outline.name, problem: :no_area } }

  polygon
}

// If a ring and its hole both go around the globe, the polygon is the belt between them. So both
// have to enclose the pole that's on the hole's side, even if that's their larger side.
fn orient_belt(edit outer: Ring, edit holes: List<Ring>) {
  if outer.pole is none { return }
  edit hole = holes.first_where(ring => ring.pole is not none) else return

  // If both were turned outward, the difference of their areas could be all rounding error.
  if hole.pole == outer.pole and not is_clearly_larger(hole.mass.area, outer.mass.area) { return }
  is_hole_north = hole.around(:north).mass.area < outer.around(:north).mass.area
  pole: Pole = if is_hole_north { :north } else { :south }
  if not outer.can_enclose(pole) or not hole.can_enclose(pole) { return }
  outer = outer.around(pole)
  hole = hole.around(pole)
}

pub spec fn less_holes(mass: Mass, holes: [Ring]) -> Mass {
  last = holes.last() else return mass
  less_holes(mass, holes[..holes.size - 1]).plus(last.mass.times(-1.0))
}

pub fn Polygon.mass(self) -> Mass {
  // Every hole counts against it, once.
  claim identical(result, less_holes(@outer.mass, @holes))

  var total = @outer.mass
  for hole in @holes { total = total.plus(hole.mass.times(-1.0)) }

  total
}

// Compares the ground that it may cover with a limit in square kilometers. Its mass won't do, since
// that counts a tangle as negative or double. A polygon that has just that area may be measured a
// hair short of it, so it has to fall short by more than a line along its rings.
pub fn Polygon.is_smaller_than(self, limit: F64) -> Bool {
  // One that seems sound, and is measured at the limit or over it, is never smaller.
  claim if @tangles == :none_found
      and square_kilometers(less_holes(@outer.mass, @holes).area) >= limit {
    not result
  }

  if @tangles == :none_found and square_kilometers(@mass().area) >= limit { return false }
  length = @outer.perimeter() + @holes.sum(hole => hole.perimeter())
  not ground.may_cover(@outer, @holes, unit_sphere_area(limit) - least_width * length)
}

// Returns true if the pole is inside its ring, and no hole takes it out. Touching the pole, as a
// sector does, isn't enough.
pub fn Polygon.surrounds_pole(self, pole: Pole) -> Bool {
  @outer.surrounds_pole(pole) and not @holes.any(hole => hole.surrounds_pole(pole))
}

// A stretch of a meridian between two crossings. In a sound polygon, the depth is 1 inside and 0
// outside.
data Section { south: F64, north: F64, depth: F64 }

fn Polygon.sections(self, longitude: F64) -> List<Section> {
  var crossings = @outer.crossings(longitude)
  for hole in @holes {
    for crossing in hole.crossings(longitude) {
      crossings.push(Crossing { ..crossing, step: -crossing.step })
    }
  }

  sections_between(crossings)
}

fn sections_between(take crossings: List<Crossing>) -> List<Section> {
  crossings.sort_by(crossing => crossing.latitude)
  var sections = List<Section>(), depth = 0.0
  for index in 1..crossings.size {
    (south, north) = (crossings[index - 1], crossings[index])
    depth += south.step
    if south.latitude < north.latitude {
      sections.push(Section { south: south.latitude, north: north.latitude, depth })
    }
  }

  sections
}

fn has_latitude(sections: [Section], latitude: F64) -> Bool {
  sections.any(section => section.depth > 0.0 and section.south <= latitude <= section.north)
}

// Returns true if the point is inside its ring, and no hole takes it out.
pub fn Polygon.covers_point(self, point: Point) -> Bool {
  has_latitude(@sections(point.longitude), point.latitude)
}

// Returns true if the point is in the polygon, or in one of its holes.
pub fn Polygon.outer_ring_encloses(self, point: Point) -> Bool {
  has_latitude(sections_between(@outer.crossings(point.longitude)), point.latitude)
}

// However small it is, a hole that's beyond its ring's bounds may be an island that would be lost.
fn Polygon.has_distant_hole(self) -> Bool {
  (spans, (south, north)) = (@outer.longitudes(), @outer.latitudes())
  @holes.any(hole => {
    (low, high) = hole.latitudes()
    not south <= (low + high) / 2.0 <= north
      or hole.longitudes().any(part => not spans.any(span => span.has(part.at(0.5))))
  })
}

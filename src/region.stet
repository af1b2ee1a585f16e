// The analyst's polygons, taken together.
import ./mass { Mass }
import ./outline { Outline, Refusal, is_degenerate, whole_input }
import ./polygon { Polygon, is_made_from, less_holes }
import ./sphere { Point }

// A part of the moment that's less than this share of the area is a rounding error.
const least_imbalance = 1e-9

pub type Region { pub readonly polygons: List<Polygon> }

// Fails with the Refusal of the first polygon that's unfit.
pub fn Region.new(outlines: [Outline]) -> Region {
  // A polygon with too few points is never let through, and a sound one is never blamed for it.
  claim if any outline in outlines { is_degenerate(outline) } { fails }
  claim if fails Refusal { name, problem: :too_few_points } {
    any outline in outlines { outline.name == name and is_degenerate(outline) }
  }

  // No polygon is dropped.
  claim if succeeds {
    result.polygons.size == outlines.size
      and every at in 0..outlines.size { is_made_from(result.polygons[at], outlines[at]) }
  }

  if outlines.is_empty() { fail Refusal { name: whole_input, problem: :no_polygons } }
  var polygons = List<Polygon>()
  for outline in outlines { polygons.push(Polygon(outline)) }
  Region { polygons }
}

pub spec fn without_islets(polygons: [Polygon], min_area: F64) -> [Polygon] {
  polygons.filter(polygon => not polygon.is_smaller_than(min_area))
}

// It counts polygons, and gives their share of the area that all of them had, from 0 to 1.
pub data LeftOut { count: Int, out_of: Int, share: F64 }

// The limit is in square kilometers. Fails with a Refusal if no polygon is left.
pub fn Region.leave_out_islets(edit self, min_area: F64) -> LeftOut {
  // Just the islets go, and they're all counted. The rest stay as they were, in the same order.
  claim identical(@polygons, without_islets(old @polygons, min_area))
  claim fails == every polygon in old @polygons { polygon.is_smaller_than(min_area) }
  claim if succeeds {
    result.out_of == (old @polygons).size and result.count == result.out_of - @polygons.size
  }

  (out_of, whole_area) = (@polygons.size, @area())
  @polygons.retain(polygon => not polygon.is_smaller_than(min_area))
  if @polygons.is_empty() { fail Refusal { name: whole_input, problem: :all_left_out } }
  LeftOut { count: out_of - @polygons.size, out_of, share: 1.0 - @area() / whole_area }
}

fn Region.area(self) -> F64 { @polygons.sum(polygon => polygon.mass().area) }

pub spec fn total_mass(polygons: [Polygon]) -> Mass {
  last = polygons.last() else return Mass {}
  total_mass(polygons[..polygons.size - 1]).plus(less_holes(last.outer.mass, last.holes))
}

// Returns none if the region is balanced about the globe's center, as the tropics are.
pub fn Region.centroid(self) -> Point? {
  // Every polygon and every hole counts, once.
  claim identical(result, centroid_of_mass(total_mass(@polygons)))

  var mass = Mass {}
  for at, polygon in @polygons {
    invariant identical(mass, total_mass(@polygons[..at]))

    mass = mass.plus(polygon.mass())
  }

  centroid_of_mass(mass)
}

pub fn centroid_of_mass(mass: Mass) -> Point? {
  noise = least_imbalance * mass.area
  if mass.moment.length() <= noise { return none }
  if mass.moment.xy().length() <= noise {
    // It's at a pole, where rounding errors would otherwise choose the longitude.
    return Point { longitude: 0.0, latitude: F64(90).copysign(mass.moment.z) }
  }

  Point.from_vector(mass.moment)
}

// Whether a polygon is tangled. A twisted ring or a stray hole has parts whose area counts as
// negative or double, which can put the centroid anywhere.
//
// Those parts are found by cutting the map into cells. But a million edges can cross far too often
// to follow them all. So a cell that's tiny beside the area found so far isn't cut again, and is
// judged by one random point.
import random
import ./cell { Cell, Place, whole_map }
import ./ring { Ring }

// Real coastlines often have tiny loops, which do no harm. Tangles of up to 1% of the rest of a
// polygon have to be accepted, and over 5% refused. This leaves room for error on both sides.
const most_tangled_share = 0.025

// It takes at least this many random points to make up that share, so it would take dozens of
// unlucky ones to misjudge a polygon.
const least_samples = 125.0

// What a polygon may have and still be accepted.
pub type Tangles = none_found | slight

pub data TooTangled {}

// In a polygon with less than the least area, what seems tangled may be all rounding error.
pub fn find(outer: Ring, holes: [Ring], least_area: F64) -> Tangles fails TooTangled {
  // The sound part is within the ring's bounds, so a scribble needn't be measured to its end.
  enough = most_tangled_share * max(outer.most_area(), least_area)
  areas = measure(whole_map(outer, holes), enough)
  if areas.tangled > most_tangled_share * max(areas.sound, least_area) { fail TooTangled {} }
  if areas.tangled > least_area { :slight } else { :none_found }
}

// These are on the unit sphere.
data Areas { sound: F64 = 0.0, tangled: F64 = 0.0 }

fn Areas.add(edit self, place: Place, area: F64) {
  if place.is_tangled { @tangled += area } else if place == :inside { @sound += area }
}

// Stops once more than enough is tangled.
fn measure(take world: Cell, enough: F64) -> Areas {
  // The seed is fixed, so that a polygon always gets the same answer.
  var cells: List<Cell> = [world], areas = Areas {}, rng = random.new(1)
  while areas.tangled <= enough and cells.pop() is some(cell) {
    area = cell.area()
    if cell.edges.is_empty() {
      areas.add(cell.depth.place(), area)
    } else if area * least_samples <= max(most_tangled_share * areas.sound, areas.tangled) {
      (point, weight) = cell.point_at(rng.float(), rng.float())
      areas.add(cell.depth_at(point).place(), weight)
    } else {
      (first, second) = cell.cut(edit rng)
      cells.push(first)
      cells.push(second)
    }
  }

  areas
}

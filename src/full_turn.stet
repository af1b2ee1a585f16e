// An edge from -180 to 180 usually goes nowhere. But if the ring comes up the antimeridian to it
// and goes back down afterward, or the reverse, it's either the long side of a box around the whole
// globe, or the tip of a spur where two halves were stitched together.
import ./longitudes { surplus_turns }
import ./sphere { Point }

// In a ring that's taller than this, a shorter run to such an edge and back is a spur. It's about a
// kilometer.
const longest_overshoot = 0.01

// Returns the corners that begin the long sides of a box. No corner may be repeated.
pub fn find(corners: [Point], follows_pole: Bool) -> Set<Int> {
  var sides = Set<Int>(), turns = 0.0, turns_of_sides = 0.0, south = 90.0, north = -90.0
  for corner in corners {
    south = min(south, corner.latitude)
    north = max(north, corner.latitude)
  }

  shortest_run = if north - south > longest_overshoot { longest_overshoot } else { 0.0 }
  for index, start in corners {
    next = (index + 1) % corners.size
    step = corners[next].longitude - start.longitude
    turns -= surplus_turns(step)
    if step.abs() != 360.0 { continue }

    (before, after) = (rise_to(corners, index, -1), rise_to(corners, next, 1))
    if before * after > 0.0 and max(before.abs(), after.abs()) >= shortest_run {
      sides.add(index)
      turns_of_sides += step / 360.0
    }
  }

  // A box closes without circling a pole. An edge along a pole can close a ring either way.
  adds_circles = (turns + turns_of_sides).abs() > turns.abs()
  if adds_circles and not follows_pole { Set() } else { sides }
}

// Returns how far a corner is north of where the ring leaves its meridian, going forward or back.
// Some corner has to be off that meridian.
fn rise_to(corners: [Point], corner: Int, direction: Int) -> F64 {
  var foot = corner
  loop {
    next = (foot + direction).floor_mod(corners.size)
    if corners[next].longitude != corners[corner].longitude { break }
    foot = next
  }

  corners[corner].latitude - corners[foot].latitude
}

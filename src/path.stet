// A ring's path: its corners in order, with longitudes that run on across the antimeridian. A path
// ends at the place where it began, which is a whole turn away if it goes around a pole.
import ./full_turn
import ./longitudes { surplus_turns }
import ./sphere { Point }

// A long edge is measured in pieces of at most this many degrees.
const longest_piece = 0.5

// The path has a corner at the latitude of each of the points.
pub spec fn passes_latitudes(path: [Point], points: [Point]) -> Bool {
  every point in points {
    point != point or any corner in path { corner.latitude == point.latitude }
  }
}

// Returns a ring's points without those that repeat the one before, or that only close the ring.
pub fn corners_of(points: [Point]) -> List<Point> {
  claim passes_latitudes(result, points)

  var corners = copy points
  corners.dedup()
  if corners.size > 1 and corners[0] == corners[corners.size - 1] { _ = corners.pop() }

  corners
}

// Closes the ring, and moves each corner by whole turns so that each edge goes the short way
// around, apart from the long sides of a box around the world.
pub fn unroll(corners: [Point], follows_pole: Bool) -> List<Point> {
  claim passes_latitudes(result, corners)

  full_turns = full_turn.find(corners, follows_pole)
  var path: List<Point> = [corners[0]], shift = 0.0
  for index in 0..corners.size {
    invariant path.size == index + 1
    invariant every at in 0..min(index + 1, corners.size) {
      identical(path[at].latitude, corners[at].latitude)
    }

    (start, end) = (corners[index], corners[(index + 1) % corners.size])
    if not full_turns.has(index) {
      shift -= 360.0 * surplus_turns(end.longitude - start.longitude)
    }

    path.push(Point { ..end, longitude: end.longitude + shift })
  }

  path
}

// Returns how many times the path goes around the globe to the east.
pub fn turns(path: [Point]) -> F64 {
  ((path[path.size - 1].longitude - path[0].longitude) / 360.0).round()
}

// Visits the two ends of each short piece of the path.
pub fn for_each_piece(path: [Point], visit: fn(Point, Point)) {
  for index in 1..path.size {
    (start, end) = (path[index - 1], path[index])
    degrees = max((end.longitude - start.longitude).abs(), (end.latitude - start.latitude).abs())
    count = (degrees / longest_piece).ceil().to_int() else panic("coordinates are finite")
    for piece in 0..count {
      visit(
        start.toward(end, F64(piece) / F64(count)),
        start.toward(end, F64(piece + 1) / F64(count)),
      )
    }
  }
}

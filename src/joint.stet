// On a flat map, a belt around the globe has two sides, a whole turn apart. On the globe they meet,
// and where they do, the ring's inside is on both sides of them, so they're no edge.
import ./sphere { Point, follows_meridian, is_on_meridian, rounding_error }

// A stretch of a meridian that both sides run along.
pub data Joint { longitude: F64, south: F64, north: F64 }

// Going north, the number of edges along the western and the eastern side changes by these steps.
data Change { latitude: F64, western: Int, eastern: Int }

// The path has to end at the longitude where it began. The joints are in order from south to north.
pub fn find(path: [Point]) -> List<Joint> {
  var west = path[0].longitude, east = west
  for corner in path {
    west = min(west, corner.longitude)
    east = max(east, corner.longitude)
  }

  if (east - west - 360.0).abs() >= rounding_error { return [] }
  var changes = List<Change>()
  for index in 1..path.size {
    (start, end) = (path[index - 1], path[index])
    if not follows_meridian(start, end) or not is_on_meridian(start, west) { continue }
    (western, eastern) = if start.longitude < west + 180.0 { (1, 0) } else { (0, 1) }
    (south, north) = (min(start.latitude, end.latitude), max(start.latitude, end.latitude))
    changes.push(Change { latitude: south, western, eastern })
    changes.push(Change { latitude: north, western: -western, eastern: -eastern })
  }

  changes.sort_by(change => change.latitude)
  var joints = List<Joint>(), on_west = 0, on_east = 0
  for index in 1..changes.size {
    (change, north) = (changes[index - 1], changes[index].latitude)
    on_west += change.western
    on_east += change.eastern
    if on_west <= 0 or on_east <= 0 or north == change.latitude { continue }
    if edit joints.last() is some(last) and last.north == change.latitude {
      last.north = north
    } else {
      joints.push(Joint { longitude: west, south: change.latitude, north })
    }
  }

  joints
}

// Visits what's left of a piece of the ring without the joints, in the piece's own direction.
pub fn for_each_part(joints: [Joint], start: Point, end: Point, visit: fn(Point, Point)) {
  if joints.is_empty()
      or not follows_meridian(start, end)
      or not is_on_meridian(start, joints[0].longitude) {
    return visit(start, end)
  }

  (south, north) = (min(start.latitude, end.latitude), max(start.latitude, end.latitude))
  var stops: List<F64> = [south]
  for joint in joints[joints.partition_point(joint => joint.north <= south)..] {
    if joint.south >= north { break }
    stops.append([joint.south, joint.north])
  }

  stops.push(north)
  for part in stops.chunks(2) {
    if part[0] >= part[1] { continue }
    (low, high) = (Point { ..start, latitude: part[0] }, Point { ..start, latitude: part[1] })
    if start.latitude < end.latitude { visit(low, high) } else { visit(high, low) }
  }
}

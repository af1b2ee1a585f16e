// A plain version of the whole command, for regions that are made of boxes. It follows README.md
// and NOTES.md, with a closed formula or a search for each step, and shares no code with the
// program. Keep it that way, or one slip would change both.
import ./shapes { at, bearing, distance }
import ./sphere { Point }

// Its width and height are whole degrees, so that the program measures the same points of its sides
// as the model does. `east` may pass 180.
pub data Rectangle { west: F64, south: F64, east: F64, north: F64 }
pub data Island { outer: Rectangle, holes: List<Rectangle> }

fn degrees_east(from: F64, to: F64) -> F64 { (to - from).floor_mod(360.0) }

fn Rectangle.has(self, point: Point) -> Bool {
  degrees_east(@west, point.longitude) <= @east - @west and @south <= point.latitude <= @north
}

// Returns the integrals of x, y and z over the rectangle.
fn Rectangle.moment(self) -> (F64, F64, F64) {
  (west, east) = (@west.to_radians(), @east.to_radians())
  (south, north) = (@south.to_radians(), @north.to_radians())
  outward = (north - south + north.sin() * north.cos() - south.sin() * south.cos()) / 2.0
  upward = (north.sin().powi(2) - south.sin().powi(2)) / 2.0
  (outward * (east.sin() - west.sin()), outward * (west.cos() - east.cos()), upward * (east - west))
}

// Returns a point at every half degree along the sides.
fn Rectangle.outline(self) -> List<Point> {
  var points = List<Point>()
  for step in 0..=360 {
    along = F64(step) / 2.0
    if @west + along < @east + 0.25 {
      points.append([at(@west + along, @south), at(@west + along, @north)])
    }

    if @south + along <= @north {
      points.append([at(@west, @south + along), at(@east, @south + along)])
    }
  }

  points
}

fn centroid_of(islands: [Island]) -> Point {
  var x = 0.0, y = 0.0, z = 0.0
  for island in islands {
    for index, rectangle in [island.outer] + island.holes {
      sign = if index == 0 { 1.0 } else { -1.0 }
      moment = rectangle.moment()
      x += sign * moment.0
      y += sign * moment.1
      z += sign * moment.2
    }
  }

  at(y.atan2(x).to_degrees(), z.atan2(x.hypot(y)).to_degrees())
}

// Tries each island's west side as the region's, and keeps the narrowest.
fn bounds_of(islands: [Island]) -> Rectangle {
  boxes = islands.map(island => island.outer)
  south = boxes.map(box => box.south).min() else panic("expected an island")
  north = boxes.map(box => box.north).max() else panic("expected an island")
  var best = Rectangle { west: -180.0, south, east: 180.0, north }
  for first in boxes {
    ends = boxes.map(box => degrees_east(first.west, box.west) + box.east - box.west)
    width = ends.max() else panic("expected an island")
    if width < best.east - best.west {
      best = Rectangle { west: first.west, south, east: first.west + width, north }
    }
  }

  best
}

// Returns the farthest reach, and the reaches north, east, south and west.
fn reaches_of(islands: [Island], center: Point) -> List<F64> {
  antipode = at(center.longitude + 180.0, -center.latitude)
  var reaches = List.filled(5, 0.0)
  for island in islands {
    if island.outer.has(antipode) and not island.holes.any(hole => hole.has(antipode)) {
      return List.filled(5, 180.0)
    }

    holes = if island.outer.has(antipode) { island.holes[..] } else { [] }
    for point in ([island.outer] + holes).flat_map(rectangle => rectangle.outline()) {
      (length, heading) = (distance(center, point), bearing(center, point).to_radians())
      for index, share in [1.0, heading.cos(), heading.sin(), -heading.cos(), -heading.sin()] {
        reaches[index] = max(reaches[index], length * share)
      }
    }
  }

  reaches
}

fn number(value: F64) -> Text {
  text = value.to_fixed(4).without_trailing_zeros()
  if text == "-0" { "0" } else { text }
}

fn latitude(degrees: F64) -> Text { lettered(degrees, "N", "S") }

fn longitude(degrees: F64) -> Text { lettered(degrees_east(-180.0, degrees) - 180.0, "E", "W") }

fn lettered(degrees: F64, positive: Str, negative: Str) -> Text {
  size = number(degrees.abs())
  if size == "0" or size == "180" { return "{size}°" }
  "{size}°{if degrees > 0.0 { positive } else { negative }}"
}

fn length(degrees: F64) -> Text {
  meters = degrees * 111_195.0
  if meters < 10_000.0 { "{meters.to_fixed(0)} m" } else { "{(meters / 1000.0).to_fixed(0)} km" }
}

// Returns each family's name and score, best first, and whether a cylinder would be transverse.
fn rank(islands: [Island], centroid: Point, reaches: [F64]) -> (List<(Text, Int)>, Bool) {
  bounds = bounds_of(islands)
  middle = ((bounds.south + bounds.north) / 2.0).abs()
  half_height = (bounds.north - bounds.south) / 2.0
  is_near_meridian = islands.all(island => {
    west = degrees_east(centroid.longitude - 90.0, island.outer.west)
    west + island.outer.east - island.outer.west < 180.0
  })

  normal = min(15.0 / middle, 1.0) / half_height
  transverse = if is_near_meridian { 1.0 / max(reaches[2], reaches[4]) } else { 0.0 }
  var fits = [1.6 / reaches[0], min(middle / 15.0, 1.0) / half_height, max(normal, transverse)]
  touches_pole = bounds.south == -90.0 or bounds.north == 90.0
  if middle >= 15.0 and (touches_pole or bounds.east - bounds.west >= 359.0) {
    fits = if bounds.south < 0.0 < bounds.north { [fits[0], 0.0, fits[2]] } else { [1.0, 0.0, 0.0] }
  }

  best = fits.max() else panic("expected three fits")
  var rows = List<(Text, Int)>()
  for index, name in ["azimuthal", "conic", "cylindrical"] {
    // A whole percentage, such as 3° over 15°, mustn't be rounded down to the one below.
    rows.push((name, (100.0 * fits[index] / best + 1e-9).floor().to_int() else panic("finite")))
  }

  (rows.sorted_by(row => -row.1), transverse > normal)
}

// Returns all that the command should print.
pub fn expected_advice(islands: [Island]) -> Text {
  (centroid, bounds) = (centroid_of(islands), bounds_of(islands))
  reaches = reaches_of(islands, centroid)
  (rows, is_transverse) = rank(islands, centroid, reaches)
  family = rows[0].0
  has_cut = family == "conic" or (family == "cylindrical" and not is_transverse)
  center = if has_cut and bounds.has(at(centroid.longitude + 180.0, bounds.south)) {
    middle = degrees_east(-180.0, (bounds.west + bounds.east) / 2.0) - 180.0
    at(middle, (bounds.south + bounds.north) / 2.0)
  } else {
    centroid
  }

  // Either sign will do for the antimeridian, so the test leaves it out.
  meridian = "+lon_0={number(center.longitude)}".replace("=-180", "=180")
  origin = "+lat_0={number(center.latitude)} {meridian}"
  low = (5.0 * bounds.south + bounds.north) / 6.0
  high = (bounds.south + 5.0 * bounds.north) / 6.0
  band = Rectangle { ..bounds, west: 0.0, east: 90.0 }
  scale = band.moment().0 / (band.north.to_radians().sin() - band.south.to_radians().sin())
  (title, parameters) = match family {
    "azimuthal" => ("Lambert azimuthal equal-area", "laea {origin}")
    "conic" =>
      ("Albers equal-area conic", "aea {origin} +lat_1={number(low)} +lat_2={number(high)}")
    _ if is_transverse => ("transverse cylindrical equal-area", "tcea {origin}")
    else => ("cylindrical equal-area", "cea {meridian} +k_0={number(scale)}")
  }

  var text = "Recommended: {family} ({title})\n"
  text.add("Center: {latitude(center.latitude)} {longitude(center.longitude)}\n")
  if family == "conic" {
    text.add("Standard parallels: {latitude(low)} and {latitude(high)}\n")
  }

  text.add("Parameters: +proj={parameters} +datum=WGS84 +units=m\n\nScores:\n")
  for (name, score) in rows {
    text.add("  {name.pad_end(12)}{score.text().pad_start(3)}\n")
  }

  text.add("\nRegion:\n")
  text.add("  Centroid: {latitude(centroid.latitude)} {longitude(centroid.longitude)}\n")
  text.add("  Latitudes: {latitude(bounds.south)} to {latitude(bounds.north)}\n")
  if bounds.east - bounds.west == 360.0 {
    text.add("  Longitudes: all\n")
  } else {
    text.add("  Longitudes: {longitude(bounds.west)} eastward to {longitude(bounds.east)}\n")
  }

  text.add("  Reach: {length(reaches[0])}\n")
  text.add("  By direction: {length(reaches[1])} north, {length(reaches[2])} east, ")
  text.add("{length(reaches[3])} south, {length(reaches[4])} west\n")
  text
}

// A plain version of the whole command, for regions that are made of boxes. It follows README.md
// and NOTES.md, with a closed formula or a search for each step, and shares no code with the
// program. Keep it that way, or one slip would change both.
import math { pi }
import ./shapes { at, distance, offsets, search_offsets }
import ./sphere { Point }

// Its width and height are whole degrees, so that the program measures the same points of its sides
// as the model does. `east` may pass 180.
pub data Rectangle { west: F64, south: F64, east: F64, north: F64 }
pub data Island { outer: Rectangle, holes: List<Rectangle> }

fn degrees_east(from: F64, to: F64) -> F64 { (to - from).floor_mod(360.0) }

fn Rectangle.has(self, point: Point) -> Bool {
  degrees_east(@west, point.longitude) <= @east - @west and @south <= point.latitude <= @north
}

// Returns the integrals of x, y and z over the rectangle.
fn Rectangle.moment(self) -> (F64, F64, F64) {
  (west, east) = (@west.to_radians(), @east.to_radians())
  (south, north) = (@south.to_radians(), @north.to_radians())
  outward = (north - south + north.sin() * north.cos() - south.sin() * south.cos()) / 2.0
  upward = (north.sin().powi(2) - south.sin().powi(2)) / 2.0
  (outward * (east.sin() - west.sin()), outward * (west.cos() - east.cos()), upward * (east - west))
}

// Returns square kilometers.
fn Rectangle.area(self) -> F64 {
  height = (@north.to_radians().sin() - @south.to_radians().sin()) * 180.0 / pi
  (@east - @west) * height * 111.195 * 111.195
}

pub fn Island.area(self) -> F64 { @outer.area() - @holes.sum(hole => hole.area()) }

// Returns each side as a point at every half degree.
fn Rectangle.sides(self) -> List<List<Point>> {
  steps = List.filled_by(361, step => F64(step) / 2.0)
  (across, up) = (
    steps.filter(step => @west + step < @east + 0.25),
    steps.filter(step => @south + step <= @north),
  )
  [@south, @north].map(side => across.map(step => at(@west + step, side)))
    + [@west, @east].map(side => up.map(step => at(side, @south + step)))
}

fn centroid_of(islands: [Island]) -> Point {
  var x = 0.0, y = 0.0, z = 0.0
  for island in islands {
    for index, rectangle in [island.outer] + island.holes {
      sign = if index == 0 { 1.0 } else { -1.0 }
      moment = rectangle.moment()
      x += sign * moment.0
      y += sign * moment.1
      z += sign * moment.2
    }
  }

  at(y.atan2(x).to_degrees(), z.atan2(x.hypot(y)).to_degrees())
}

// Tries each island's west side as the region's, and keeps the narrowest.
fn bounds_of(islands: [Island]) -> Rectangle {
  boxes = islands.map(island => island.outer)
  south = boxes.map(box => box.south).min() else panic("expected an island")
  north = boxes.map(box => box.north).max() else panic("expected an island")
  var best = Rectangle { west: -180.0, south, east: 180.0, north }
  for first in boxes {
    ends = boxes.map(box => degrees_east(first.west, box.west) + box.east - box.west)
    width = ends.max() else panic("expected an island")
    if width < best.east - best.west {
      best = Rectangle { west: first.west, south, east: first.west + width, north }
    }
  }

  best
}

// Returns the farthest reach, and the reaches north, east, south and west.
fn reaches_of(islands: [Island], center: Point) -> List<F64> {
  antipode = at(center.longitude + 180.0, -center.latitude)
  var reaches = List.filled(5, 0.0)
  for island in islands {
    if island.outer.has(antipode) and not island.holes.any(hole => hole.has(antipode)) {
      return List.filled(5, 180.0)
    }

    holes = if island.outer.has(antipode) { island.holes[..] } else { [] }
    for side in ([island.outer] + holes).flat_map(rectangle => rectangle.sides()) {
      // Where a side is more than 120° away, all of it is measured.
      var found = side.map(point => offsets(center, point))
      for stretch in side.split_where(point => distance(center, point) <= 120.0) {
        if stretch.size > 1 {
          found.push(search_offsets(center, stretch[0], stretch[stretch.size - 1]))
        }
      }

      for lengths in found {
        for index in 0..5 { reaches[index] = max(reaches[index], lengths[index]) }
      }
    }
  }

  reaches
}

fn number(value: F64) -> Text {
  text = value.to_fixed(4).without_trailing_zeros()
  if text == "-0" { "0" } else { text }
}

fn latitude(degrees: F64) -> Text { lettered(degrees, "N", "S") }

fn longitude(degrees: F64) -> Text { lettered(degrees_east(-180.0, degrees) - 180.0, "E", "W") }

fn lettered(degrees: F64, positive: Str, negative: Str) -> Text {
  size = number(degrees.abs())
  if size == "0" or size == "180" { return "{size}°" }
  "{size}°{if degrees > 0.0 { positive } else { negative }}"
}

fn length(degrees: F64) -> Text {
  meters = degrees * 111_195.0
  if meters < 10_000.0 { "{meters.to_fixed(0)} m" } else { "{(meters / 1000.0).to_fixed(0)} km" }
}

// A map's numbers are as they're printed.
data Chart { name: Text, center: Point, low: F64, high: F64, k_0: F64 = 1.0 }

fn as_printed(value: F64) -> F64 { number(value).to_float() else panic("expected a number") }

fn Chart.is_conformal(self) -> Bool { @name is "stere" | "lcc" | "merc" | "tmerc" }

// Returns Snyder's k, which is the scale in one of the two principal directions.
fn Chart.scale_at(self, point: Point) -> F64 {
  (north, low, high) = (point.latitude.to_radians(), @low.to_radians(), @high.to_radians())
  cos_arc = distance(@center, point).to_radians().cos()
  aside = north.cos() * (point.longitude - @center.longitude).to_radians().sin()
  match @name {
    "laea" => (2.0 / (1.0 + cos_arc)).sqrt()
    "stere" => @k_0 * 2.0 / (1.0 + cos_arc)
    "tcea" | "tmerc" => @k_0 / (1.0 - aside * aside).sqrt()
    _ if point.latitude.abs() == 90.0 => F64.infinity()
    "cea" | "merc" => @k_0 / north.cos()
    "aea" => (low.cos().powi(2) + (low.sin() + high.sin()) * (low.sin() - north.sin())).sqrt()
      / north.cos()
    else => {
      tangents = [low, high, north].map(angle => (pi / 4.0 + angle / 2.0).tan())
      n = (low.cos() / high.cos()).ln() / (tangents[1] / tangents[0]).ln()
      low.cos() / north.cos() * (tangents[0] / tangents[2]).pow(n)
    }
  }
}

// Along a parallel, a scale only turns at the central meridian and at quarter turns from it. So its
// extremes are on those meridians, or on a side. This returns their stretches outside the holes.
fn Island.meridians(self, central: F64) -> List<Rectangle> {
  quarters =
    [0.0, 90.0, 180.0, 270.0].map(turn => @outer.west + degrees_east(@outer.west, central + turn))
  sides = ([@outer] + @holes).flat_map(rectangle => [rectangle.west, rectangle.east])
  var stretches = List<Rectangle>()
  for meridian in sides + quarters.filter(quarter => quarter < @outer.east) {
    whole = Rectangle { ..@outer, west: meridian, east: meridian }
    if @holes.first_where(hole => hole.west < meridian < hole.east) is some(hole) {
      stretches.append([
        Rectangle { ..whole, north: hole.south },
        Rectangle { ..whole, south: hole.north },
      ])
    } else {
      stretches.push(whole)
    }
  }

  stretches
}

// Returns the scale where it turns along a meridian, if it does, by a ternary search.
fn Chart.search(self, stretch: Rectangle, sign: F64) -> F64 {
  var south = stretch.south, north = stretch.north
  while north - south > 1e-5 {
    tries = [(2.0 * south + north) / 3.0, (south + 2.0 * north) / 3.0]
    scales = tries.map(middle => sign * @scale_at(at(stretch.west, middle)))
    if scales[0] < scales[1] { south = tries[0] } else { north = tries[1] }
  }

  @scale_at(at(stretch.west, south))
}

// Returns the least and greatest scales, or none if that's more than twentyfold.
fn Chart.range(self, islands: [Island]) -> (F64, F64)? {
  var scales = List<F64>()
  for stretch in islands.flat_map(island => island.meridians(@center.longitude)) {
    scales.append([stretch.south, stretch.north].map(end => @scale_at(at(stretch.west, end))))
    scales.append([@search(stretch, 1.0), @search(stretch, -1.0)])
  }

  if not @is_conformal() { scales = scales.flat_map(scale => [scale, 1.0 / scale]) }
  (least, greatest) = (try scales.min(), try scales.max())
  if greatest > 20.0 * least { none } else { (least, greatest) }
}

fn Chart.title(self) -> Str {
  match @name {
    "laea" => "Lambert azimuthal equal-area"
    "aea" => "Albers equal-area conic"
    "cea" => "cylindrical equal-area"
    "tcea" => "transverse cylindrical equal-area"
    "stere" => "stereographic"
    "lcc" => "Lambert conformal conic"
    "merc" => "Mercator"
    else => "transverse Mercator"
  }
}

fn Chart.parameters(self) -> Text {
  var text = "+proj={@name}"
  if @name is not "cea" | "merc" { text.add(" +lat_0={number(@center.latitude)}") }

  // The antimeridian is always written as 180.
  text.add(" +lon_0={number(@center.longitude)}".replace("=-180", "=180"))
  if @name is "aea" | "lcc" { text.add(" +lat_1={number(@low)} +lat_2={number(@high)}") }
  if @name is "cea" | "stere" | "merc" | "tmerc" { text.add(" +k_0={number(@k_0)}") }
  text + " +datum=WGS84 +units=m"
}

// Returns the azimuthal map, the conic, the cylinder and the transverse one, unless it's ruled out.
fn charts_for(islands: [Island], centroid: Point, keeps_shape: Bool) -> List<Chart?> {
  bounds = bounds_of(islands)
  low = as_printed((5.0 * bounds.south + bounds.north) / 6.0)
  high = as_printed((bounds.south + 5.0 * bounds.north) / 6.0)
  band = Rectangle { ..bounds, west: 0.0, east: 90.0 }
  scale = band.moment().0 / (band.north.to_radians().sin() - band.south.to_radians().sin())
  names = if keeps_shape {
    ["stere", "lcc", "merc", "tmerc"]
  } else {
    ["laea", "aea", "cea", "tcea"]
  }

  names.map(name => {
    has_cut = name is "aea" | "cea" | "lcc" | "merc"
    exact = if has_cut and bounds.has(at(centroid.longitude + 180.0, bounds.south)) {
      middle = degrees_east(-180.0, (bounds.west + bounds.east) / 2.0) - 180.0
      at(middle, (bounds.south + bounds.north) / 2.0)
    } else {
      centroid
    }

    center = at(as_printed(exact.longitude), as_printed(exact.latitude))
    chart = Chart {
      name,
      center,
      low,
      high,
      k_0: if name == "cea" { as_printed(scale) } else { 1.0 },
    }

    if not keeps_shape { return some(chart) }
    (least, greatest) = try chart.range(islands)
    Chart { ..chart, k_0: as_printed(1.0 / (least * greatest).sqrt()) }
  })
}

// Returns the fits of the same four maps.
fn fits_of(islands: [Island], centroid: Point, reaches: [F64]) -> List<F64> {
  bounds = bounds_of(islands)
  middle = ((bounds.south + bounds.north) / 2.0).abs()
  half_height = (bounds.north - bounds.south) / 2.0
  is_near_meridian = islands.all(island => {
    west = degrees_east(centroid.longitude - 90.0, island.outer.west)
    west + island.outer.east - island.outer.west < 180.0
  })

  normal = min(15.0 / middle, 1.0) / half_height
  transverse = if is_near_meridian { 1.0 / max(reaches[2], reaches[4]) } else { 0.0 }
  touches_pole = bounds.south == -90.0 or bounds.north == 90.0
  is_polar = middle >= 15.0 and (touches_pole or bounds.east - bounds.west >= 359.0)
  if is_polar and not (bounds.south < 0.0 < bounds.north) { return [1.0, 0.0, 0.0, 0.0] }
  conic = if is_polar { 0.0 } else { min(middle / 15.0, 1.0) / half_height }
  [1.6 / reaches[0], conic, normal, transverse]
}

data Entry { family: Text, score: Int, chart: Chart? }

// Returns the families, best first, or none if no fit is left.
fn rank(usual_fits: [F64], charts: [Chart?]) -> List<Entry>? {
  fits = List.filled_by(4, index => if charts[index] is none { 0.0 } else { usual_fits[index] })
  best = fits.max() else panic("expected four fits")
  if best == 0.0 { return none }
  families = [
    ("azimuthal", 0),
    ("conic", 1),
    ("cylindrical", if fits[3] > fits[2] { 3 } else { 2 }),
  ]
  entries = families.map(((family, index)) => {
    // A whole percentage, such as 3° over 15°, mustn't be rounded down to the one below.
    score = (100.0 * fits[index] / best + 1e-9).floor().to_int() else panic("finite")
    Entry { family, score, chart: if score == 0 { none } else { charts[index] } }
  })

  entries.sorted_by(entry => -entry.score)
}

fn comparison(entries: [Entry], islands: [Island]) -> Text {
  var text = "\nComparison:\n", winner = entries[0].family, best_ratio = F64.infinity()
  for entry in entries {
    chart = entry.chart else {
      text.add("  {entry.family}: no map\n")
      continue
    }

    if chart.range(islands) is some((least, greatest)) {
      text.add("  {entry.family}: scale {least.to_fixed(4)} to {greatest.to_fixed(4)}\n")
      ratio = (greatest * 1e4).round() / (least * 1e4).round()
      if ratio < best_ratio {
        best_ratio = ratio
        winner = entry.family
      }
    } else {
      text.add("  {entry.family}: scale varies more than twentyfold\n")
    }

    text.add("    {chart.parameters()}\n")
  }

  text + "  Least distortion: {winner}\n"
}

fn left_out_line(given: [Island], min_area: F64) -> Text {
  islets = given.filter(island => island.area() < min_area)
  if islets.is_empty() { return "  Left out: none\n" }
  percent = 100.0 * islets.sum(islet => islet.area()) / given.sum(island => island.area())
  "  Left out: {islets.size} of {given.size} polygons, {percent.to_fixed(2)}% of the area\n"
}

// Returns all that the command should print, or none if it should refuse the region.
pub fn expected_advice(
  given: [Island],
  keeps_shape: Bool,
  compares: Bool,
  min_area: F64?,
) -> Text? {
  islands = given.filter(island => island.area() >= (min_area else 0.0))
  if islands.is_empty() { return none }
  (centroid, bounds) = (centroid_of(islands), bounds_of(islands))
  reaches = reaches_of(islands, centroid)
  entries =
    try rank(fits_of(islands, centroid, reaches), charts_for(islands, centroid, keeps_shape))
  (family, pick) = (entries[0].family, entries[0].chart else panic("expected a map"))
  var text = "Recommended: {family} ({pick.title()})\n"
  text.add("Center: {latitude(pick.center.latitude)} {longitude(pick.center.longitude)}\n")
  if family == "conic" {
    text.add("Standard parallels: {latitude(pick.low)} and {latitude(pick.high)}\n")
  }

  text.add("Parameters: {pick.parameters()}\n\nScores:\n")
  for entry in entries {
    text.add("  {entry.family.pad_end(12)}{entry.score.text().pad_start(3)}\n")
  }

  text.add("\nRegion:\n")
  text.add("  Centroid: {latitude(centroid.latitude)} {longitude(centroid.longitude)}\n")
  text.add("  Latitudes: {latitude(bounds.south)} to {latitude(bounds.north)}\n")
  if bounds.east - bounds.west == 360.0 {
    text.add("  Longitudes: all\n")
  } else {
    text.add("  Longitudes: {longitude(bounds.west)} eastward to {longitude(bounds.east)}\n")
  }

  text.add("  Reach: {length(reaches[0])}\n")
  text.add("  By direction: {length(reaches[1])} north, {length(reaches[2])} east, ")
  text.add("{length(reaches[3])} south, {length(reaches[4])} west\n")
  if min_area is some(limit) { text.add(left_out_line(given, limit)) }
  if compares { text.add(comparison(entries, islands)) }
  text
}

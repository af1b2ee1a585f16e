// The text that the command prints.
import ./bounds { Bounds }
import ./comparison { Row }
import ./extent { Extent }
import ./projection { Offer, Recommendation, Rounded, plain, rounded }
import ./ranking { Ranking }
import ./region { LeftOut }
import ./sphere { Point, kilometers_per_degree, wrap_longitude }

pub fn write(
  extent: Extent,
  left_out: LeftOut?,
  recommendation: Recommendation,
  compared: List<Row>?,
) -> Text {
  var sections: List<List<Text>> = [
    pick_lines(recommendation.pick),
    candidate_lines(recommendation.ranking),
    region_lines(extent, left_out),
  ]

  if compared is some(rows) { sections.push(comparison_lines(rows)) }
  sections.map(lines => lines.join("\n") + "\n").join("\n")
}

fn pick_lines(offer: Offer) -> List<Text> {
  pick = offer.projection
  var lines: List<Text> = [
    "Recommended: {pick.family().name} ({pick.title()})",
    "Center: {place(offer.center)}",
  ]

  if pick.parallels() is some(parallels) {
    lines.push("Standard parallels: {latitude(parallels.south)} and {latitude(parallels.north)}")
  }

  lines.push("Parameters: {offer.parameters()}")
  lines
}

fn candidate_lines(ranking: Ranking) -> List<Text> {
  var lines: List<Text> = ["Scores:"]
  for candidate in ranking.candidates {
    lines.push("  {candidate.family.name.pad_end(12)}{candidate.score.text().pad_start(3)}")
  }

  lines
}

fn region_lines(extent: Extent, left_out: LeftOut?) -> List<Text> {
  (bounds, reach) = (extent.bounds, extent.reach)
  centroid = if extent.has_centroid {
    place(extent.center)
  } else {
    "none, so the reach is from {place(extent.center)}"
  }

  var lines: List<Text> = [
    "Region:",
    "  Centroid: {centroid}",
    "  Latitudes: {latitude(rounded(bounds.south))} to {latitude(rounded(bounds.north))}",
    "  Longitudes: {longitude_range(bounds)}",
    "  Reach: {distance(reach.farthest)}",
    "  By direction: {distance(reach.north)} north, {distance(reach.east)} east, "
      + "{distance(reach.south)} south, {distance(reach.west)} west",
  ]

  if left_out is some(islets) { lines.push("  Left out: {tally(islets)}") }
  lines
}

fn tally(left_out: LeftOut) -> Text {
  if left_out.count == 0 { return "none" }
  percent = (100.0 * left_out.share).to_fixed(2)
  "{left_out.count} of {left_out.out_of} polygons, {percent}% of the area"
}

fn comparison_lines(rows: [Row]) -> List<Text> {
  var lines: List<Text> = ["Comparison:"]
  for row in rows {
    if row.offer is some(offer) {
      scale = row.scales.map(scales => "{scales.least} to {scales.greatest}")
        else "varies more than twentyfold"
      lines.push("  {row.family.name}: scale {scale}")
      lines.push("    {offer.parameters()}")
    } else {
      lines.push("  {row.family.name}: no map")
    }
  }

  lines.push("  Least distortion: {rows[comparison.least_distorted(rows)].family.name}")
  lines
}

fn longitude_range(bounds: Bounds) -> Text {
  if bounds.circles_globe() { return "all" }
  "{longitude(bounds.longitudes.west)} eastward to {longitude(bounds.longitudes.east)}"
}

fn place(point: Point) -> Text {
  "{latitude(rounded(point.latitude))} {longitude(point.longitude)}"
}

fn latitude(degrees: Rounded) -> Text { with_hemisphere(degrees, "N", "S") }

fn longitude(degrees: F64) -> Text { with_hemisphere(rounded(wrap_longitude(degrees)), "E", "W") }

fn with_hemisphere(degrees: Rounded, positive: Str, negative: Str) -> Text {
  letter = if degrees == 0 or degrees.abs() == 180 {
    ""
  } else if degrees > 0 {
    positive
  } else {
    negative
  }

  "{plain(degrees.abs())}°{letter}"
}

fn distance(degrees: F64) -> Text {
  kilometers = degrees * kilometers_per_degree
  if kilometers < 10.0 {
    "{(kilometers * 1000.0).to_fixed(0)} m"
  } else {
    "{kilometers.to_fixed(0)} km"
  }
}

expect place(Point { longitude: 190.25, latitude: -0.00004 }) == "0° 169.75°W"
expect place(Point { longitude: -180.0, latitude: -12.34567 }) == "12.3457°S 180°"
expect distance(0.0899) == "9996 m" and distance(0.09) == "10 km"
expect distance(0.01) == "1112 m" and distance(90.0) == "10008 km"

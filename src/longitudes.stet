// Stretches of longitude, which may cross the antimeridian.
import ./sphere { rounding_error, wrap_longitude }

// An edge that spans no more longitude than this goes the way that it's written. The margin is for
// rounding, since 357.6 - 177.6 comes out as a hair more than 180.
const half_turn = 180.0 + rounding_error

// Returns the whole turns to take off an edge's eastward step, so that it goes the short way
// around.
pub fn surplus_turns(step: F64) -> F64 {
  if step.abs() > half_turn { (step / 360.0).round() } else { 0.0 }
}

// `east` is never less than `west`, so it may pass 180.
pub data Span { west: F64, east: F64 }

pub const whole_globe = Span { west: -180.0, east: 180.0 }

pub fn Span.width(self) -> F64 { @east - @west }

// Returns the longitude that's this fraction of the way east.
pub fn Span.at(self, fraction: F64) -> F64 { @west + @width() * fraction }

pub fn Span.has(self, longitude: F64) -> Bool { (longitude - @west).floor_mod(360.0) <= @width() }

pub fn Span.widened_to(self, longitude: F64) -> Span {
  Span { west: min(@west, longitude), east: max(@east, longitude) }
}

// Returns the stretches that none of these spans has, apart from those that rounding could leave.
pub fn gaps(spans: [Span]) -> List<Span> {
  var eastward = spans.map(span => {
    west = wrap_longitude(span.west)
    Span { west, east: west + span.width() }
  })

  eastward.sort_by(span => span.west)
  farthest = eastward.max_by(span => span.east) else return [whole_globe]
  var covered_to = farthest.east - 360.0, found = List<Span>()
  for span in eastward {
    if span.west - covered_to > rounding_error {
      found.push(Span { west: covered_to, east: span.west })
    }

    covered_to = max(covered_to, span.east)
  }

  found
}

// Returns the narrowest span that has all of these in it, by leaving out their widest gap, or the
// first of those that tie.
pub fn cover(spans: [Span]) -> Span {
  require not spans.is_empty()

  found = gaps(spans)
  widest = found.max_by(gap => gap.width()) else return whole_globe
  Span { west: widest.east, east: widest.west + 360.0 }
}

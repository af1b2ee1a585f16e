// Along a short enough piece of an edge, any smooth measurement is nearly a parabola.

// Takes the values at the start, the middle and the end. Returns the fraction of the way along
// where their parabola turns, or none if it doesn't turn within the piece.
pub fn turning_point(first: F64, middle: F64, last: F64) -> F64? {
  bulge = middle - (first + last) / 2.0
  if (last - first).abs() < 4.0 * bulge.abs() { 0.5 + (last - first) / (8.0 * bulge) } else { none }
}

expect turning_point(1.0, 1.0, 9.0) == 0.25 and turning_point(0.0, 1.0, 4.0) is none

// An edge always goes the short way around the globe. If it's written the long way, the input can't
// settle which way the analyst meant, so she's told.
import ./longitudes { surplus_turns }
import ./outline { Outline }
import ./polar_edge { is_along_pole, touches_both_poles }
import ./sphere { Point, rounding_error }

// An edge that's taken to span fewer degrees of longitude than lie between its ends as written.
pub data Shortcut { name: Text, from: F64, to: F64, degrees: F64 }

pub fn Shortcut.message(self) -> Text {
  "{@name} has an edge from longitude {@from} to {@to}, which was taken to span "
    + "{@degrees.to_fixed(9).without_trailing_zeros()}°. If you meant the long way around, add a "
    + "point in its middle."
}

// The edge is the one that starts at this corner, so the last one closes the ring. An edge along a
// pole has no short or long way, unless the ring touches the other pole too.
spec fn is_shortened(ring: [Point], corner: Int) -> Bool {
  0 <= corner < ring.size
    and shortened_span(ring[(corner + 1) % ring.size].longitude - ring[corner].longitude)
      is not none
    and (touches_both_poles(ring)
      or not is_along_pole(ring[corner], ring[(corner + 1) % ring.size]))
}

spec fn has_shortened_edge(ring: [Point]) -> Bool {
  any corner in 0..ring.size { is_shortened(ring, corner) }
}

spec fn needs_note(outline: Outline) -> Bool {
  has_shortened_edge(outline.outer) or any hole in outline.holes { has_shortened_edge(hole) }
}

// Returns the one that spans the most as it's taken, or the first of those that tie.
pub fn widest(outlines: [Outline]) -> Shortcut? {
  // One is found if and only if there's one in any ring of any polygon.
  claim (result is not none) == any outline in outlines { needs_note(outline) }

  var found: Shortcut? = none
  for outline in outlines {
    keep_widest(edit found, outline.name, outline.outer)
    spec was_found = found is not none
    for index, hole in outline.holes {
      invariant (found is not none)
        == (was_found or any done in outline.holes[..index] { has_shortened_edge(done) })

      keep_widest(edit found, outline.name, hole)
    }
  }

  found
}

fn keep_widest(edit found: Shortcut?, name: Str, ring: [Point]) {
  claim (found is not none) == (old found is not none or has_shortened_edge(ring))

  is_pole_to_pole = touches_both_poles(ring)
  for corner in 0..ring.size {
    invariant (found is not none)
      == (old found is not none or any done in 0..corner { is_shortened(ring, done) })

    (start, end) = (ring[corner], ring[(corner + 1) % ring.size])
    if is_along_pole(start, end) and not is_pole_to_pole { continue }
    (from, to) = (start.longitude, end.longitude)
    degrees = shortened_span(to - from) else continue
    if found is some(earlier) and degrees <= earlier.degrees + rounding_error { continue }
    found = Shortcut { name, from, to, degrees }
  }
}

// Returns the degrees that an edge is taken to span, if that's fewer than its ends are apart.
fn shortened_span(step: F64) -> F64? {
  // Only ends that are up to 180° apart, or on one meridian, are passed over. Longitudes run from
  // -360 to 360, so they're at most two turns apart.
  claim if step.abs() <= 180.0 + 1e-9 or step.abs() == 360.0 or step.abs() == 720.0 {
    result is none
  }

  claim if 180.0 + 1e-9 < step.abs() < 360.0 - 2e-9 or 360.0 + 2e-9 < step.abs() < 720.0 - 2e-9 {
    result is not none
  }

  turns = surplus_turns(step)
  degrees = (step - 360.0 * turns).abs()
  if turns != 0.0 and degrees >= rounding_error { degrees } else { none }
}

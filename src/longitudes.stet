// Stretches of longitude, which may cross the antimeridian.

// `east` is never less than `west`, so it may pass 180.
pub data Span { west: F64, east: F64 }

pub fn Span.width(self) -> F64 { @east - @west }

// Returns the longitude that's this fraction of the way east.
pub fn Span.at(self, fraction: F64) -> F64 { @west + @width() * fraction }

pub fn Span.has(self, longitude: F64) -> Bool { (longitude - @west).floor_mod(360.0) <= @width() }

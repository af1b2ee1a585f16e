// Places on the globe. Every angle in this program is in degrees, unless its name says otherwise.

// A longitude may pass 180, so that a line can carry on across the antimeridian.
pub data Point { longitude: F64, latitude: F64 }

// Places on the globe. Every angle in this program is in degrees, unless its name says otherwise.
import vectors { Vec3, vec3 }
import extra/space

// Angles that are closer than this differ only by rounding. It's about a tenth of a millimeter.
pub const rounding_error = 1e-9

pub const kilometers_per_degree = 111.195  // on a sphere with the Earth's mean radius
const earth_radius = kilometers_per_degree * F64(1).to_degrees()

// A longitude may pass 180, so that a line can carry on across the antimeridian.
pub data Point { longitude: F64, latitude: F64 }

pub table Pole | latitude: F64 {
  north        | 90.0
  south        | -90.0
}

// Returns the same meridian, from -180 to 180.
pub fn wrap_longitude(longitude: F64) -> F64 {
  // One that's in range is left exactly as it is, so that it's always rounded to the same digits.
  claim if -180.0 < longitude <= 180.0 { result == longitude }

  if -180.0 < longitude <= 180.0 { return longitude }
  180.0 - (180.0 - longitude).floor_mod(360.0)
}

// Converts an area on the unit sphere.
pub fn square_kilometers(area: F64) -> F64 { area * earth_radius * earth_radius }

// Converts an area in square kilometers.
pub fn unit_sphere_area(area: F64) -> F64 { area / (earth_radius * earth_radius) }

// Rounding can put a sine a hair past 1.
pub fn latitude_from_sine(sine: F64) -> F64 { sine.clamp(-1.0, 1.0).asin().to_degrees() }

// Returns the unit vector whose z is toward the north pole, and whose x is toward longitude 0.
pub fn Point.to_vector(self) -> Vec3<F64> {
  around = space.direction_from_degrees(@longitude)
  up = space.direction_from_degrees(@latitude)
  vec3(up.x * around.x, up.x * around.y, up.y)
}

// The vector may have any length.
pub fn Point.from_vector(vector: Vec3<F64>) -> Point {
  Point {
    longitude: space.angle_of(vector.xy()).to_degrees(),
    latitude: vector.z.atan2(vector.xy().length()).to_degrees(),
  }
}

// Returns the point that's this fraction of the way along an edge. As in GeoJSON, an edge is
// straight in longitude and latitude, so the top of a box follows its parallel.
pub fn Point.toward(self, end: Point, fraction: F64) -> Point {
  Point {
    longitude: @longitude + (end.longitude - @longitude) * fraction,
    latitude: @latitude + (end.latitude - @latitude) * fraction,
  }
}

// Returns the rotation that takes a point to the north pole. What lay north of the point then lies
// toward -x, and what lay east of it lies toward y.
pub fn rotation_to_pole(point: Point) -> space.Quat<F64> {
  tilt = (90.0 - point.latitude).to_radians()
  space.Quat.from_euler(:zyx, point.longitude.to_radians(), tilt, 0.0).inverse()
}

pub fn Point.antipode(self) -> Point {
  Point { longitude: wrap_longitude(@longitude + 180.0), latitude: -@latitude }
}

pub fn is_on_meridian(point: Point, longitude: F64) -> Bool {
  wrap_longitude(point.longitude - longitude).abs() < rounding_error
}

pub fn follows_meridian(start: Point, end: Point) -> Bool {
  (end.longitude - start.longitude).abs() < rounding_error
}

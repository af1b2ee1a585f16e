// A stand-in for PROJ on the sphere, which reads a parameter string as it's printed. It finds a
// scale by drawing nearby points, so it shares no formula with the program. Keep it that way.
import math { pi }
import ./sphere { Point }

// The angles are in radians.
pub type Proj { name: Text, lat_0: F64, lon_0: F64, lat_1: F64, lat_2: F64, k_0: F64 }

pub fn Proj.new(parameters: Str) -> Proj {
  Proj {
    name: value_of(parameters, "proj") else panic("expected a projection"),
    lat_0: number_of(parameters, "lat_0", 0.0).to_radians(),
    lon_0: number_of(parameters, "lon_0", 0.0).to_radians(),
    lat_1: number_of(parameters, "lat_1", 0.0).to_radians(),
    lat_2: number_of(parameters, "lat_2", 0.0).to_radians(),
    k_0: number_of(parameters, "k_0", 1.0),
  }
}

fn value_of(parameters: Str, key: Str) -> Text? {
  copy try parameters.words().filter_map(word => word.strip_prefix("+{key}=")).first()
}

fn number_of(parameters: Str, key: Str, usual: F64) -> F64 {
  text = value_of(parameters, key) else return usual
  text.to_float() else panic("expected a number")
}

// Returns where a point is drawn, apart from a shift of the whole map. `east` is its longitude from
// the central meridian, in radians.
fn Proj.draw(self, east: F64, north: F64) -> (F64, F64) {
  (x, y, z) = (north.cos() * east.cos(), north.cos() * east.sin(), north.sin())
  (forward, up) = (@lat_0.cos() * x + @lat_0.sin() * z, @lat_0.cos() * z - @lat_0.sin() * x)
  match @name {
    "laea" => {
      stretch = (2.0 / (1.0 + forward)).sqrt()
      (stretch * y, stretch * up)
    }
    "aea" => {
      n = (@lat_1.sin() + @lat_2.sin()) / 2.0
      radius = (@lat_1.cos().powi(2) + 2.0 * n * (@lat_1.sin() - z)).sqrt() / n
      (radius * (n * east).sin(), -radius * (n * east).cos())
    }
    "cea" => (@k_0 * east, z / @k_0)
    "tcea" => (y, z.atan2(x))
    "stere" => (2.0 * @k_0 * y / (1.0 + forward), 2.0 * @k_0 * up / (1.0 + forward))
    "lcc" => {
      (first, second) = (cone_tangent(@lat_1), cone_tangent(@lat_2))
      n = (@lat_1.cos() / @lat_2.cos()).ln() / (second / first).ln()
      radius = @lat_1.cos() / n * (first / cone_tangent(north)).pow(n)
      (radius * (n * east).sin(), -radius * (n * east).cos())
    }
    "merc" => (@k_0 * east, @k_0 * z.atanh())
    "tmerc" => (@k_0 * y.atanh(), @k_0 * z.atan2(x))
    else => panic("expected a known projection")
  }
}

fn cone_tangent(latitude: F64) -> F64 { (pi / 4.0 + latitude / 2.0).tan() }

// Returns the least and the greatest scale at a point: the axes of Tissot's indicatrix.
pub fn Proj.scales_at(self, point: Point) -> (F64, F64) {
  step = 1e-5
  (east, north) = (point.longitude.to_radians() - @lon_0, point.latitude.to_radians())
  (left, right) = (@draw(east - step, north), @draw(east + step, north))
  (below, above) = (@draw(east, north - step), @draw(east, north + step))
  (across, along) = (2.0 * step * north.cos(), 2.0 * step)
  (a, b) = ((right.0 - left.0) / across, (above.0 - below.0) / along)
  (c, d) = ((right.1 - left.1) / across, (above.1 - below.1) / along)
  (sum, difference) = ((a + d).hypot(c - b), (a - d).hypot(c + b))
  ((sum - difference).abs() / 2.0, (sum + difference) / 2.0)
}

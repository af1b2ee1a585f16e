// One closed line on the globe, and what it encloses.
import math { tau }
import ./longitudes { Span }
import ./mass { Mass, is_clearly_larger, mass_from_parallel }
import ./path { corners_of, for_each_piece, passes_latitudes, turns, unroll }
import ./polar_edge { edge_longitudes, followed_pole }
import ./seam { Seam }
import ./sphere { Point, Pole, rounding_error }

pub type Ring {
  pub readonly path: List<Point>,  // as path.stet describes it
  pub readonly pole: Pole?,        // the pole that it goes around
  pub readonly seams: List<Seam>,
  pub readonly mass: Mass,
  followed: Pole?,  // the pole that it has an edge along, unless it touches the other too
  direction: F64,   // 1 if it runs clockwise on a map, and otherwise -1
}
  // Only a ring that has a corner at a pole can have a seam that takes it in.
  claim every found in @seams {
    if found.pole is some(pole) {
      any corner in @path { corner.latitude == pole.latitude }
    }
  }

// A place where a meridian meets a ring. Going north, the step is 1 into the ring and -1 out of it.
pub data Crossing { latitude: F64, step: F64 }

// The points may run in either direction, and needn't repeat the first at the end. A ring that goes
// around the globe encloses the smaller of its two sides, or the northern one if they tie. But if
// it follows a pole, it encloses that side.
pub fn Ring.new(points: [Point]) -> Ring {
  require not points.is_empty()

  claim passes_latitudes(result.path, points)

  corners = corners_of(points)
  followed = followed_pole(corners)
  path = unroll(corners, follows_pole: followed is not none)
  if turns(path) == 0.0 { return enclose(path, followed, around: none) }
  if followed is not none { return enclose(path, followed, around: followed) }

  northern = enclose(path, followed, around: :north)
  if not is_clearly_larger(northern.mass.area, tau) { return northern }
  enclose(path, followed, around: :south)
}

pub fn Ring.can_enclose(self, pole: Pole) -> Bool { @followed is none or @followed == pole }

// Returns the side of the same line that has this pole in it.
pub fn Ring.around(self, pole: Pole) -> Ring {
  require @pole is not none

  enclose(@path, @followed, around: pole)
}

// Returns true if the pole is inside it, whether it goes around the pole or has a seam there.
pub fn Ring.surrounds_pole(self, pole: Pole) -> Bool {
  @pole == pole or seam.taking_in(@seams, pole) is not none
}

// Returns its path in the direction that has its inside on the left.
pub fn Ring.counterclockwise_path(self) -> List<Point> {
  if @direction > 0.0 { @path.reversed() } else { @path }
}

pub fn Ring.is_on_polar_seam(self, point: Point) -> Bool { seam.is_on_polar_seam(@seams, point) }

// Visits the two ends of each short piece of its edges, which leave out the seams. Each piece ends
// at a place where another starts.
pub fn Ring.for_each_edge_piece(self, visit: fn(Point, Point)) {
  for_each_piece(@path, (start, end) => seam.for_each_part(@seams, start, end, visit))
}

// Returns the length on the unit sphere.
pub fn Ring.perimeter(self) -> F64 {
  var total = 0.0
  for_each_piece(@path, (start, end) => total += (end.to_vector() - start.to_vector()).length())
  total
}

// Returns the longitudes of what it encloses, as spans that may overlap.
pub fn Ring.longitudes(self) -> List<Span> {
  spans = edge_longitudes(@path)
  if @latitudes() != (-90.0, 90.0) { return spans }

  // A meridian that meets no edge may still be inside, from one pole to the other.
  spans + longitudes.gaps(spans).filter(gap => @encloses_equator_at(gap.at(0.5)))
}

fn Ring.encloses_equator_at(self, longitude: F64) -> Bool {
  @crossings(longitude).sum(found => if found.latitude < 0.0 { found.step } else { 0.0 }) != 0.0
}

// Returns the southern and northern limits of what it encloses.
pub fn Ring.latitudes(self) -> (F64, F64) {
  start = @pole?.latitude else @path[0].latitude
  var south = start, north = start
  for point in @path {
    south = min(south, point.latitude)
    north = max(north, point.latitude)
  }

  (south, north)
}

// Returns the area of its bounds on a flat map, which is never less than their area on the unit
// sphere.
pub fn Ring.most_area(self) -> F64 {
  (south, north) = @latitudes()
  @longitudes().sum(span => span.width()).to_radians() * (north - south).to_radians()
}

// Returns the crossings of a meridian, in no particular order.
pub fn Ring.crossings(self, longitude: F64) -> List<Crossing> {
  // The two ends of a path around the globe are only a whole turn apart to within rounding, so a
  // meridian right there could cross it twice or not at all. This one passes just to the west.
  meridian = longitude - 3.0 * rounding_error
  var found = List<Crossing>()
  for index in 1..@path.size {
    (start, end) = (@path[index - 1], @path[index])
    start_lap = ((start.longitude - meridian) / 360.0).floor()
    end_lap = ((end.longitude - meridian) / 360.0).floor()
    if start_lap == end_lap { continue }

    crossed = meridian + 360.0 * max(start_lap, end_lap)
    fraction = (crossed - start.longitude) / (end.longitude - start.longitude)
    latitude = start.toward(end, fraction).latitude
    found.push(Crossing { latitude, step: @direction * (start_lap - end_lap) })
  }

  if @pole is some(pole) {
    found.push(Crossing { latitude: pole.latitude, step: @direction * turns(@path) })
  }

  found
}

fn enclose(path: [Point], followed: Pole?, around: Pole?) -> Ring {
  // Any parallel will do for a ring without a pole, and a close one loses the fewest digits.
  mass = mass_from_parallel(path, around?.latitude else path[0].latitude)
  direction = F64(1).copysign(mass.area)
  seams = seam.find(path, around)
  Ring { path, pole: around, seams, followed, mass: mass.times(direction), direction }
}

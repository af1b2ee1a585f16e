// Cuts the map into cells, along a polygon's edges and the meridians of its corners. Once no edge
// runs through a cell, it's all at one depth, and its area can be added up. So no part of a polygon
// can be too narrow to be found.
import random
import ./ring { Ring }
import ./sphere { Point, wrap_longitude }

// How many times the outer ring winds around a place, and how many times the holes do.
pub data Depth { outer: Int = 0, holes: Int = 0 }

// Going north, it crosses the edge.
fn Depth.cross(edit self, edge: Edge) {
  step = if edge.start.longitude < edge.end.longitude { 1 } else { -1 }
  if edge.is_hole { @holes += step } else { @outer += step }
}

// What a place is to a polygon. Any flaw may be ground, unless the place is plainly in a hole.
pub table Place         | is_tangled: Bool | may_be_ground: Bool {
  inside                | false            | true
  outside               | false            | false
  in_several_holes      | true             | false
  in_loop_or_stray_hole | true             | true
}

pub fn Depth.place(self) -> Place {
  match (@outer, @holes) {
    (1, 0) => :inside
    (0, 0) | (1, 1) => :outside
    (1, holes) if holes > 1 => :in_several_holes
    else => :in_loop_or_stray_hole
  }
}

// The inside of its ring is on its left.
pub data Edge { start: Point, end: Point, is_hole: Bool = false }

fn parallel(latitude: F64) -> Edge {
  Edge { start: Point { longitude: -180.0, latitude }, end: Point { longitude: 180.0, latitude } }
}

fn Edge.west(self) -> F64 { min(@start.longitude, @end.longitude) }

fn Edge.east(self) -> F64 { max(@start.longitude, @end.longitude) }

fn Edge.eastward(self) -> Edge {
  if @start.longitude < @end.longitude { self } else { Edge { ..self, start: @end, end: @start } }
}

// Rounding could otherwise put the point a hair past the edge's end, and so outside its cell.
fn Edge.point_at(self, fraction: F64) -> Point {
  point = @start.toward(@end, fraction)
  Point { ..point, longitude: point.longitude.clamp(@west(), @east()) }
}

// Returns the part between two meridians, or none if that has no width.
fn Edge.between(self, west: F64, east: F64) -> Edge? {
  if max(@west(), west) >= min(@east(), east) { return none }
  Edge { ..self, start: @moved_within(@start, west, east), end: @moved_within(@end, west, east) }
}

fn Edge.moved_within(self, corner: Point, west: F64, east: F64) -> Point {
  longitude = corner.longitude.clamp(west, east)
  if longitude == corner.longitude { return corner }
  fraction = (longitude - @start.longitude) / (@end.longitude - @start.longitude)
  Point { longitude, latitude: @start.toward(@end, fraction).latitude }
}

// Returns how far a point is north of the edge's line. It's exactly 0 for the edge's own ends.
fn Edge.height_of(self, point: Point) -> F64 {
  fraction = (point.longitude - @start.longitude) / (@end.longitude - @start.longitude)
  point.latitude - @start.latitude - (@end.latitude - @start.latitude) * fraction
}

// An edge that's south of a cell only matters there for the longitudes that it spans. So it's moved
// to this latitude, off the map, where a whole stretch of coast can be joined into one edge.
const shadow_latitude = -180.0

fn Edge.shadow(self) -> Edge {
  Edge {
    ..self,
    start: Point { ..@start, latitude: shadow_latitude },
    end: Point { ..@end, latitude: shadow_latitude },
  }
}

fn Edge.is_shadow(self) -> Bool { @start.latitude == shadow_latitude }

// The part of the map between two lines, which both run east from one meridian to another. The
// depth at a point is the cell's own, plus a step for each of its edges that's south of the point.
pub data Cell { floor: Edge, roof: Edge, depth: Depth = Depth {}, edges: List<Edge> = [] }

pub fn whole_map(outer: Ring, holes: [Ring]) -> Cell {
  var world = Cell { floor: parallel(-90.0), roof: parallel(90.0) }
  world.add_ring(outer, is_hole: false)
  for hole in holes { world.add_ring(hole, is_hole: true) }
  world
}

fn Cell.is_spanned_by(self, edge: Edge) -> Bool {
  edge.west() == @floor.west() and edge.east() == @floor.east()
}

fn Cell.add(edit self, take edge: Edge) {
  // A shadow joins the one before it, and an edge that goes straight back undoes the one before it.
  if @edges.last() is some(last)
      and last.end == edge.start
      and last.is_hole == edge.is_hole
      and (edge.is_shadow() or edge.end == last.start) {
    edge.start = last.start
    _ = @edges.pop()
  }

  if edge.is_shadow() and @is_spanned_by(edge) {
    @depth.cross(edge)
  } else if edge.west() < edge.east() {
    @edges.push(edge)
  }
}

// Adds the ring's edges to the whole map, cutting those that cross the antimeridian.
fn Cell.add_ring(edit self, ring: Ring, is_hole: Bool) {
  path = ring.counterclockwise_path()
  for index in 1..path.size {
    // The last edge has to end exactly where the first began, or the gap would be a thin tangle.
    (start, end) = (path[index - 1], path[index])
    from = wrap_longitude(start.longitude)
    to = wrap_longitude(path[index % (path.size - 1)].longitude)
    turns = ((end.longitude - start.longitude - (to - from)) / 360.0).round().to_int()
      else panic("coordinates are finite")
    for turn in min(turns, 0)..=max(turns, 0) {
      whole = Edge {
        start: Point { ..start, longitude: from - 360.0 * F64(turn) },
        end: Point { ..end, longitude: to + 360.0 * F64(turns - turn) },
        is_hole,
      }

      edge = whole.between(-180.0, 180.0) else continue
      @add(edge)
    }

    // A ring around the south pole is closed by going back along the bottom of the map.
    if ring.pole == :south {
      if is_hole { @depth.holes -= turns } else { @depth.outer -= turns }
    }
  }
}

// Cuts along an edge that spans the cell, or else along the meridian of a corner that's inside it.
// Choosing at random keeps the cuts about even, whatever the shape.
pub fn Cell.cut(self, edit rng: random.Rng) -> (Cell, Cell) {
  spanning = @edges.filter(edge => @is_spanned_by(edge))
  if rng.choice(spanning) is some(line) { return @cut_along(line.eastward()) }

  (west, east, edge) = (@floor.west(), @floor.east(), @edges[rng.below(@edges.size)])
  meridian = if edge.west() > west { edge.west() } else { edge.east() }
  (@between(west, meridian), @between(meridian, east))
}

fn Cell.between(self, west: F64, east: F64) -> Cell {
  floor = @floor.between(west, east) else panic("a cell has some width")
  roof = @roof.between(west, east) else panic("a cell has some width")
  var part = Cell { floor, roof, depth: @depth }
  for edge in @edges {
    if edge.between(west, east) is some(piece) { part.add(piece) }
  }

  part
}

fn Cell.cut_along(self, line: Edge) -> (Cell, Cell) {
  var south = Cell { floor: @floor, roof: line, depth: @depth }
  var north = Cell { floor: line, roof: @roof, depth: @depth }
  for edge in @edges {
    (before, after) = (line.height_of(edge.start), line.height_of(edge.end))
    if before <= 0.0 and after <= 0.0 {
      if before < 0.0 or after < 0.0 { south.add(edge) }
      north.add(edge.shadow())
    } else if before >= 0.0 and after >= 0.0 {
      north.add(edge)
    } else {
      crossing = edge.point_at(before / (before - after))
      (first, second) = (Edge { ..edge, end: crossing }, Edge { ..edge, start: crossing })
      south.add(if before < 0.0 { first } else { second })
      north.add(if before < 0.0 { first.shadow() } else { first })
      north.add(if before < 0.0 { second } else { second.shadow() })
    }
  }

  (south, north)
}

pub fn Cell.depth_at(self, point: Point) -> Depth {
  var depth = @depth
  for edge in @edges {
    if edge.west() <= point.longitude < edge.east() and edge.height_of(point) > 0.0 {
      depth.cross(edge)
    }
  }

  depth
}

// Returns the point that's these fractions of the way east and north, and the area that it stands
// for. Over all the fractions, that averages out to the cell's area.
pub fn Cell.point_at(self, across: F64, up: F64) -> (Point, F64) {
  (south, north) = (@floor.point_at(across), @roof.point_at(across))
  point = south.toward(north, up)
  (width, height) = (@floor.east() - @floor.west(), north.latitude - south.latitude)
  (point, width.to_radians() * height.to_radians() * point.latitude.to_radians().cos())
}

// The area is the width times the difference between the mean sines of the roof's and the floor's
// latitudes. It's arranged to keep its digits in a tiny cell, even at a pole.
pub fn Cell.area(self) -> F64 {
  (south, north) = (@floor.middle_radians(), @roof.middle_radians())
  (south_sag, north_sag) = (@floor.sag(), @roof.sag())
  between_middles = 2.0 * ((north + south) / 2.0).cos() * ((north - south) / 2.0).sin()
  height = between_middles * (1.0 - north_sag) + south.sin() * (south_sag - north_sag)
  (@floor.east() - @floor.west()).to_radians() * height
}

fn Edge.middle_radians(self) -> F64 { (@start.latitude + @end.latitude).to_radians() / 2.0 }

// Returns the share by which the mean sine of its latitude falls short of the sine at its middle.
fn Edge.sag(self) -> F64 {
  half = (@end.latitude - @start.latitude).to_radians() / 2.0
  if half.abs() > 0.01 { return 1.0 - half.sin() / half }
  square = half * half
  square / 6.0 * (1.0 - square / 20.0 * (1.0 - square / 42.0))
}

// The generated polygons of tangle.tests are also judged by their ground.
import ./region { Region }
import ./shapes { at, box, with_hole, with_holes }
import ./sphere { square_kilometers }

// It isn't smaller than this area on the unit sphere, but is once that's beyond the spare area and
// any rounding.
pub fn expect_ground(region: Region, area: F64, spare: F64 = 0.0) {
  polygon = region.polygons[0]
  length = polygon.outer.perimeter() + polygon.holes.sum(hole => hole.perimeter())
  expect not polygon.is_smaller_than(square_kilometers(area))
  expect polygon.is_smaller_than(square_kilometers(area + spare + 2e-11 * length))
}

test "a hole that's too small for any random point to find is only taken out once" {
  (side, copies) = (each(0.1, 0.001), each(2, 1000))
  holes = List.filled(copies, box(3.0, 0.0, 3.0 + side, side))
  region = with_holes(box(0.0, -10.0, 10.0, 10.0), holes)
  lake = side.to_radians() * side.to_radians().sin()
  expect_ground(region, 10.0.to_radians() * 2.0 * 10.0.to_radians().sin() - lake)
}

test "a hole's backward loop counts as ground once, unless it's too small to notice" {
  // The hole's loop is inside the ring, and its mass counts that place twice.
  side = each(0.001, 0.9)
  corners = [
    (2.0, 0.0),
    (6.0, 0.0),
    (6.0, 4.0),
    (2.0, 4.0),
    (2.0, -side),
    (2.0 - side, -side),
    (2.0 - side, 0.0),
  ]
  region = with_hole(box(0.0, -5.0, 10.0, 5.0), corners.map(((east, north)) => at(east, north)))
  ground = 20.0.to_radians() * 5.0.to_radians().sin() - 4.0.to_radians() * 4.0.to_radians().sin()
  expect_ground(region, ground, spare: if side < 0.01 { side.to_radians().powi(2) } else { 0.0 })
}

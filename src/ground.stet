// How much ground a polygon may cover, even if it has tangles. The map is cut into cells until
// those that are settled, and those that aren't, decide which side of a limit that's on.
import random
import ./cell { Cell, whole_map }
import ./ring { Ring }

// A sound polygon's edges are only cut into a few pieces each. Where they cross so often that there
// are more than this many times as many, and some to spare, its ground isn't measured any closer.
const most_pieces_per_edge = 10
const spare_pieces = 1_000_000

// Returns false only if all that may be ground has less than this area on the unit sphere. Nothing
// is left to chance here: a cell that hasn't been cut to its end may be all ground.
pub fn may_cover(outer: Ring, holes: [Ring], area: F64) -> Bool {
  if outer.most_area() + holes.sum(hole => hole.most_area()) < area { return false }

  world = whole_map(outer, holes)
  most_pieces = most_pieces_per_edge * world.edges.size + spare_pieces
  var open: List<(Cell, F64)> = [(world, world.area())], ground = 0.0, rng = random.new(1)
  loop {
    unknown = open.sum(((_, size)) => size)
    if ground + unknown < area { return false }
    if ground >= area or open.sum(((cell, _)) => cell.edges.size) > most_pieces { return true }

    // The larger cells are cut first, since they usually settle it.
    least_size = unknown / F64(open.size) / 2.0
    for (cell, size) in take replace(edit open, []) {
      if cell.edges.is_empty() {
        if cell.depth.place().may_be_ground { ground += size }
      } else if size < least_size {
        open.push((cell, size))
      } else {
        (first, second) = cell.cut(edit rng)
        sizes = (first.area(), second.area())
        open.push((first, sizes.0))
        open.push((second, sizes.1))
      }
    }
  }
}

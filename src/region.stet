// A connected part of what shows of a sheet. The view cuts it into convex pieces, but a reader
// can't see those cuts.
import ./geometry { Point, Polygon, total_area }

pub type Region { pieces: List<Polygon> }

// Returns all that can be reached from a spot without leaving `pieces`.
pub fn Region.around(spot: Point, pieces: [Polygon]) -> Region {
  var reached = pieces.filter(piece => piece.contains(spot))
  var rest = pieces.filter(piece => not piece.contains(spot))
  while rest.find_where(piece => reached.any(other => other.adjoins(piece))) is some(next) {
    reached.push(rest.remove(next))
  }

  Region { pieces: reached }
}

pub fn Region.touches(self, spot: Point) -> Bool { @pieces.any(piece => piece.touches(spot)) }

// Returns how much of `shapes` lies in the region.
pub fn Region.area_of(self, shapes: [Polygon]) -> F64 {
  @pieces.sum(piece => total_area(shapes.filter_map(shape => shape.inside(piece))))
}

// Regions don't overlap, so they're nearest at a corner of one or the other.
pub fn Region.gap_to(self, other: Region) -> F64 {
  min(@nearest_corner_of(other), other.nearest_corner_of(self))
}

fn Region.nearest_corner_of(self, other: Region) -> F64 {
  var nearest = F64.infinity()
  for corner in other.pieces.flat_map(piece => piece.corners) {
    for piece in @pieces { nearest = min(nearest, piece.distance_to(corner)) }
  }

  nearest
}

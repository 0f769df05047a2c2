// Segments and convex polygons. Lengths are millimeters on the printed page, and y points down.
import math { tau }
import vectors { Vec2 }

pub type Point = Vec2<F64>

// A length or an area below this is rounding error, and not a shape.
const negligible = 1e-9

pub fn point(x: F64, y: F64) -> Point { Vec2 { x, y } }

// Returns the unit vector at an angle in radians, clockwise from the x axis.
pub fn heading(angle: F64) -> Point { point(angle.cos(), angle.sin()) }

pub fn distance(a: Point, b: Point) -> F64 { (a - b).length() }

pub data Segment { from: Point, to: Point }

pub fn Segment.length(self) -> F64 { distance(@from, @to) }

pub fn Segment.direction(self) -> Point { (@to - @from) / @length() }

fn Segment.reversed(self) -> Segment { Segment { from: @to, to: @from } }

// Positive to the right of the segment's line, which is the inner side of a polygon's edge.
fn Segment.side(self, spot: Point) -> F64 { (@to - @from).cross(spot - @from) }

pub fn Segment.distance_to(self, spot: Point) -> F64 {
  along = (spot - @from).dot(@direction()).clamp(0.0, @length())
  distance(spot, @from + @direction() * along)
}

// Returns where this segment passes from one side of an endless line to the other.
fn Segment.meets_line(self, line: Segment) -> Point? {
  start = line.side(@from)
  end = line.side(@to)
  if (start < 0.0) == (end < 0.0) { return none }
  @from.mix(@to, start / (start - end))
}

pub fn Segment.crossing(self, other: Segment) -> Point? {
  if other.meets_line(self) is none { return none }
  @meets_line(other)
}

fn Segment.right_of(self, line: Segment) -> Segment? {
  starts_right = line.side(@from) >= 0.0
  cut = @meets_line(line) else return if starts_right { self } else { none }
  kept = if starts_right {
    Segment { from: @from, to: cut }
  } else {
    Segment { from: cut, to: @to }
  }

  if kept.length() > negligible { kept } else { none }
}

pub fn Segment.inside(self, window: Polygon) -> Segment? {
  var rest = self
  for edge in window.edges() { rest = try rest.right_of(edge) }
  rest
}

pub fn Segment.outside(self, cover: Polygon) -> List<Segment> {
  hidden = @inside(cover) else return [self]
  ends = [Segment { from: @from, to: hidden.from }, Segment { from: hidden.to, to: @to }]
  ends.filter(end => end.length() > negligible)
}

// A convex polygon, whose corners run clockwise.
pub data Polygon { corners: List<Point> }

pub fn rectangle(center: Point, width: F64, height: F64, angle: F64 = 0.0) -> Polygon {
  (x, y) = (width / 2.0, height / 2.0)
  upright = Polygon { corners: [point(-x, -y), point(x, -y), point(x, y), point(-x, y)] }
  upright.placed(center, angle)
}

pub const oval_sides = 20

pub fn oval(center: Point, width: F64, height: F64, angle: F64 = 0.0) -> Polygon {
  radii = point(width, height) / 2.0
  corners = List.filled_by(oval_sides, i => heading(tau * F64(i) / F64(oval_sides)) * radii)
  Polygon { corners }.placed(center, angle)
}

// Turns the polygon about the origin, and then moves the origin to `center`.
pub fn Polygon.placed(self, center: Point, angle: F64) -> Polygon {
  turn = heading(angle)
  Polygon { corners: @corners.map(corner => center + corner.rotate(turn)) }
}

fn Polygon.edge(self, index: Size) -> Segment {
  Segment { from: @corners[index], to: @corners[(index + 1) % @corners.size] }
}

pub fn Polygon.edges(self) -> List<Segment> { List.filled_by(@corners.size, i => @edge(i)) }

pub fn Polygon.area(self) -> F64 { @edges().sum(edge => edge.side(@corners[0])) / 2.0 }

pub fn total_area(pieces: [Polygon]) -> F64 { pieces.sum(piece => piece.area()) }

pub fn Polygon.contains(self, spot: Point) -> Bool {
  for i in 0..@corners.size {
    if @edge(i).side(spot) < 0.0 { return false }
  }

  true
}

// Returns the distance to the outline, which is negative for a spot inside it.
pub fn Polygon.distance_to(self, spot: Point) -> F64 {
  var nearest = F64.infinity()
  for i in 0..@corners.size { nearest = min(nearest, @edge(i).distance_to(spot)) }
  if @contains(spot) { -nearest } else { nearest }
}

// Unlike `contains`, this allows for rounding at the outline.
pub fn Polygon.touches(self, spot: Point) -> Bool { @distance_to(spot) < negligible }

// Whether polygons that don't overlap meet along a line, and not just at a point.
pub fn Polygon.adjoins(self, other: Polygon) -> Bool {
  contacts = @corners.filter(corner => other.touches(corner))
    + other.corners.filter(corner => @touches(corner))
  contacts.any(contact => distance(contact, contacts[0]) > negligible)
}

fn Polygon.is_left_of(self, line: Segment) -> Bool {
  @corners.all(corner => line.side(corner) <= 0.0)
}

fn Polygon.right_of(self, line: Segment) -> Polygon? {
  if @is_left_of(line) { return none }
  if @is_left_of(line.reversed()) { return self }

  var corners = List<Point>()
  for edge in @edges() {
    if line.side(edge.from) >= 0.0 { corners.push(edge.from) }
    if edge.meets_line(line) is some(cut) { corners.push(cut) }
  }

  // A cut through a corner repeats that corner, which would leave an edge with no direction.
  edges = Polygon { corners }.edges().filter(edge => edge.length() > negligible)
  kept = Polygon { corners: edges.map(edge => edge.from) }
  if kept.area() > negligible { kept } else { none }
}

fn Polygon.is_beyond_an_edge_of(self, other: Polygon) -> Bool {
  for i in 0..other.corners.size {
    if @is_left_of(other.edge(i)) { return true }
  }

  false
}

pub fn Polygon.overlaps(self, other: Polygon) -> Bool {
  not @is_beyond_an_edge_of(other) and not other.is_beyond_an_edge_of(self)
}

pub fn Polygon.inside(self, window: Polygon) -> Polygon? {
  if not @overlaps(window) { return none }
  var rest = self
  for edge in window.edges() { rest = try rest.right_of(edge) }
  rest
}

// Returns what `cover` leaves showing, as convex pieces that don't overlap.
pub fn Polygon.outside(self, cover: Polygon) -> List<Polygon> {
  if @inside(cover) is none { return [self] }
  var pieces = List<Polygon>(), rest = self
  for edge in cover.edges() {
    if rest.right_of(edge.reversed()) is some(piece) { pieces.push(piece) }
    rest = rest.right_of(edge) else break
  }

  pieces
}

// A true circle, for measuring. An oval's straight sides would leave out 1.6% of it.
pub data Disc { center: Point, radius: F64 }

// Returns how much of `pieces` lies in the disc.
pub fn Disc.area_of(self, pieces: [Polygon]) -> F64 {
  pieces.sum(piece => piece.edges().sum(edge => @area_swept_by(edge)))
}

// Returns the signed area that the disc shares with the triangle from its center to an edge. That's
// a triangle where the edge is inside the disc, and a sector for each end that sticks out.
fn Disc.area_swept_by(self, edge: Segment) -> F64 {
  (from, to, way) = (edge.from - @center, edge.to - @center, edge.direction())
  half_chord = max(@radius.powi(2) - from.cross(way).powi(2), 0.0).sqrt()

  // Each is measured from its own end, or rounding would give a sector to an end at the center.
  enters = from + way * (-from.dot(way) - half_chord).clamp(0.0, edge.length())
  leaves = to - way * (to.dot(way) - half_chord).clamp(0.0, edge.length())
  sectors = angle_between(from, enters) + angle_between(leaves, to)
  (enters.cross(leaves) + sectors * @radius.powi(2)) / 2.0
}

fn angle_between(a: Point, b: Point) -> F64 { a.cross(b).atan2(a.dot(b)) }

pub fn Disc.area_shared_with(self, other: Disc) -> F64 {
  require self != other

  @cap_inside(other) + other.cap_inside(self)
}

// Returns the area beyond the chord where two rims cross, or all or nothing if they don't.
fn Disc.cap_inside(self, other: Disc) -> F64 {
  gap = distance(@center, other.center)
  cosine = (gap.powi(2) + @radius.powi(2) - other.radius.powi(2)) / (2.0 * gap * @radius)
  angle = 2.0 * cosine.clamp(-1.0, 1.0).acos()
  (angle - angle.sin()) * @radius.powi(2) / 2.0
}

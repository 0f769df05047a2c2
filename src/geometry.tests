pub fn is_near(a: F64, b: F64) -> Bool { (a - b).abs() < 1e-6 }

fn square(x: F64, y: F64, side: F64) -> Polygon { rectangle(point(x, y), side, side) }

// Few positions and angles, so that edges and corners often coincide.
type Step = Int where 0 <= it <= 6
data Card { x: Step, y: Step, width: Step, height: Step, turn: Step }

fn Card.shape(self) -> Polygon {
  rectangle(point(F64(@x), F64(@y)), F64(@width + 1), F64(@height + 1), F64(@turn) * tau / 16.0)
}

test "a cover in the middle leaves a frame, and a larger one leaves nothing" {
  paper = square(0.0, 0.0, 10.0)
  expect is_near(total_area(paper.outside(square(0.0, 0.0, 4.0))), 84.0)
  expect paper.outside(square(0.0, 0.0, 12.0)).is_empty()
  expect paper.outside(paper).is_empty()
}

test "squares that only touch don't overlap" {
  paper = square(0.0, 0.0, 10.0)
  expect paper.inside(square(10.0, 0.0, 10.0)) is none
  expect paper.outside(square(10.0, 0.0, 10.0)) == [paper]
}

test "distance is measured to the nearest edge or corner" {
  paper = square(0.0, 0.0, 10.0)
  expect is_near(paper.distance_to(point(3.0, 0.0)), -2.0)
  expect is_near(paper.distance_to(point(8.0, 9.0)), 5.0)
}

test "segments cross only between their ends" {
  across = Segment { from: point(0.0, 0.0), to: point(4.0, 0.0) }
  expect across.crossing(Segment { from: point(1.0, -1.0), to: point(1.0, 1.0) }) == point(1.0, 0.0)
  expect across.crossing(Segment { from: point(5.0, -1.0), to: point(5.0, 1.0) }) is none
  expect across.crossing(Segment { from: point(1.0, 1.0), to: point(1.0, 2.0) }) is none
}

test "the hidden and the showing parts add up to the whole" (lower: Card, upper: Card) {
  (paper, cover) = (lower.shape(), upper.shape())
  hidden = paper.inside(cover)?.area() else 0.0
  expect is_near(hidden + total_area(paper.outside(cover)), paper.area())
  for edge in paper.edges() {
    hidden_length = edge.inside(cover)?.length() else 0.0
    expect is_near(hidden_length + edge.outside(cover).sum(end => end.length()), edge.length())
  }
}

test "an uncovered spot is in exactly one piece" (lower: Card, upper: Card, x: Step, y: Step) {
  (paper, cover) = (lower.shape(), upper.shape())
  spot = point(F64(x) + 0.137, F64(y) + 0.291)  // This is on no card's edge.
  expected = if paper.contains(spot) and not cover.contains(spot) { 1 } else { 0 }
  expect paper.outside(cover).count(piece => piece.contains(spot)) == expected
}

test "a disc is measured from a square's middle, edge and corner, and from outside it" {
  (x, y, share) = each((0.0, 0.0, 1.0), (5.0, 0.0, 0.5), (5.0, 5.0, 0.25), (7.0, 0.0, 0.0))
  angle = F64(each(0..7))
  disc = Disc { center: point(x, y).rotate(heading(angle)), radius: 2.0 }
  expect is_near(disc.area_of([rectangle(point(0.0, 0.0), 10.0, 10.0, angle)]), share * 2.0 * tau)
}

fn area_in_oval(shape: Polygon, center: Point, radius: F64) -> F64 {
  shape.inside(oval(center, 2.0 * radius, 2.0 * radius))?.area() else 0.0
}

// An oval that's this much larger than a disc goes all around it.
const around = 1.013

test "a disc holds more than the oval in it, and less than one around it" (
  card: Card,
  x: Step,
  size: Step,
) {
  (center, radius) = (point(F64(x), 3.0), F64(size + 1) / 2.0)
  area = Disc { center, radius }.area_of([card.shape()])
  expect area > area_in_oval(card.shape(), center, radius) - 1e-6
  expect area < area_in_oval(card.shape(), center, around * radius) + 1e-6
}

test "two discs share all of the smaller one, a lens or nothing" {
  // At a gap of 5 the rims cross squarely, so the lens is two sectors less a kite of 3 by 4.
  lens = 9.0 * F64(4).atan2(3.0) + 16.0 * F64(3).atan2(4.0) - 12.0
  (gap, area) = each((0.0, 4.5 * tau), (1.0, 4.5 * tau), (5.0, lens), (7.0, 0.0), (9.0, 0.0))
  small = Disc { center: point(gap, 0.0), radius: 3.0 }
  expect is_near(small.area_shared_with(Disc { center: point(0.0, 0.0), radius: 4.0 }), area)
}

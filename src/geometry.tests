fn is_near(a: F64, b: F64) -> Bool { (a - b).abs() < 1e-6 }

fn square(x: F64, y: F64, side: F64) -> Polygon { rectangle(point(x, y), side, side) }

// Few positions and angles, so that edges and corners often coincide.
type Step = Int where 0 <= it <= 6
data Card { x: Step, y: Step, width: Step, height: Step, turn: Step }

fn Card.shape(self) -> Polygon {
  rectangle(point(F64(@x), F64(@y)), F64(@width + 1), F64(@height + 1), F64(@turn) * tau / 16.0)
}

test "a cover in the middle leaves a frame, and a larger one leaves nothing" {
  paper = square(0.0, 0.0, 10.0)
  expect is_near(total_area(paper.outside(square(0.0, 0.0, 4.0))), 84.0)
  expect paper.outside(square(0.0, 0.0, 12.0)).is_empty()
  expect paper.outside(paper).is_empty()
}

test "squares that only touch don't overlap" {
  paper = square(0.0, 0.0, 10.0)
  expect paper.inside(square(10.0, 0.0, 10.0)) is none
  expect paper.outside(square(10.0, 0.0, 10.0)) == [paper]
}

test "distance is measured to the nearest edge or corner" {
  paper = square(0.0, 0.0, 10.0)
  expect is_near(paper.distance_to(point(3.0, 0.0)), -2.0)
  expect is_near(paper.distance_to(point(8.0, 9.0)), 5.0)
}

test "segments cross only between their ends" {
  across = Segment { from: point(0.0, 0.0), to: point(4.0, 0.0) }
  expect across.crossing(Segment { from: point(1.0, -1.0), to: point(1.0, 1.0) }) == point(1.0, 0.0)
  expect across.crossing(Segment { from: point(5.0, -1.0), to: point(5.0, 1.0) }) is none
  expect across.crossing(Segment { from: point(1.0, 1.0), to: point(1.0, 2.0) }) is none
}

test "the hidden and the showing parts add up to the whole" (lower: Card, upper: Card) {
  (paper, cover) = (lower.shape(), upper.shape())
  hidden = paper.inside(cover)?.area() else 0.0
  expect is_near(hidden + total_area(paper.outside(cover)), paper.area())
  for edge in paper.edges() {
    hidden_length = edge.inside(cover)?.length() else 0.0
    expect is_near(hidden_length + edge.outside(cover).sum(end => end.length()), edge.length())
  }
}

test "an uncovered spot is in exactly one piece" (lower: Card, upper: Card, x: Step, y: Step) {
  (paper, cover) = (lower.shape(), upper.shape())
  spot = point(F64(x) + 0.137, F64(y) + 0.291)  // This is on no card's edge.
  expected = if paper.contains(spot) and not cover.contains(spot) { 1 } else { 0 }
  expect paper.outside(cover).count(piece => piece.contains(spot)) == expected
}

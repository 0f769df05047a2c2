import random
import ./geometry { heading, is_near, point, rectangle }
import ./view { uncovered }

fn between(left: F64, top: F64, right: F64, bottom: F64) -> Polygon {
  rectangle(point(left + right, top + bottom) / 2.0, right - left, bottom - top)
}

const paper = between(0.0, 0.0, 10.0, 10.0)

test "a strip across a sheet divides it, and one that stops short doesn't" {
  (end, area) = each((11.0, 40.0), (10.0, 40.0), (9.0, 82.0))
  region = Region.around(point(1.0, 1.0), uncovered([paper], [between(4.0, -1.0, 6.0, end)]))
  expect is_near(region.area_of([paper]), area)
  expect region.touches(point(4.0, 5.0)) and not region.touches(point(4.001, 5.0))
  expect region.touches(point(6.0, 5.0)) == (end == 9.0)
}

test "a neck of any width connects, but a corner that touches an edge leaves none" {
  (neck, angle) = (each(0.0, 1e-6, 1e-3, 1.0), F64(each(0..7)))
  side = F64(200).sqrt()
  diamond = rectangle(point(5.0, -neck), side, side, F64(45).to_radians())
  origin = point(0.0, 0.0)
  pieces = uncovered([paper.placed(origin, angle)], [diamond.placed(origin, angle)])
  region = Region.around(point(1.0, 9.0).rotate(heading(angle)), pieces)
  expect region.touches(point(9.0, 9.0).rotate(heading(angle))) == (neck > 0.0)
}

test "a gap is measured from a corner of either region" {
  diamond = rectangle(point(15.0, 5.0), 2.0, 2.0, F64(45).to_radians())
  (a, b) = (Region { pieces: [paper] }, Region { pieces: [diamond] })
  expect is_near(a.gap_to(b), 5.0 - F64(2).sqrt()) and a.gap_to(b) == b.gap_to(a)
}

// Spreads from one square of the paper's grid to those beside it, and never across a corner.
fn flooded(start: Point, covers: [Polygon]) -> List<Point> {
  var squares = List<Point>(), waiting: List<Point> = [start]
  while waiting.pop() is some(spot) {
    if squares.has(spot) or not paper.contains(spot) { continue }
    if covers.any(cover => cover.contains(spot)) { continue }
    squares.push(spot)
    waiting += [(1.0, 0.0), (-1.0, 0.0), (0.0, 1.0), (0.0, -1.0)].map(
      ((x, y)) => spot + point(x, y)
    )
  }

  squares
}

// On a grid, corners and edges often coincide. Turning it all adds rounding error.
test "a region is what a flood reaches" (seed: u32) {
  var rng = random.new(seed)
  covers = List.filled_by(12, _ => {
    (x, y) = (F64(rng.below(10)), F64(rng.below(10)))
    between(x, y, x + F64(rng.between(1, 4)), y + F64(rng.between(1, 4)))
  })

  (origin, angle) = (point(90.0, 80.0), 7.0 * rng.float())
  pieces =
    uncovered([paper.placed(origin, angle)], covers.map(cover => cover.placed(origin, angle)))
  start = point(F64(rng.below(10)), F64(rng.below(10))) + 0.5
  region = Region.around(origin + start.rotate(heading(angle)), pieces)
  expect is_near(total_area(region.pieces), F64(flooded(start, covers).size))
}

import ./goal { SheetCount }
import ./pile { Pile, Print, Sheet }
import ./samples { fair, made, mid_walk, spanning, square }

fn place(puzzle: Puzzle, level: Level? = none) -> Point? {
  covered = try add_sticker(puzzle, level, 34)
  covered.view.sticker?.center
}

// Five prints run to the right from `start`, over one sheet.
fn walked_on(sheet: Sheet, start: Point, spill: Point = point(16.0, 16.0)) -> Puzzle {
  prints = List.filled_by(5, i => Print { center: start + point(13.0 * F64(i), 0.0), angle: 0.0 })
  fair(Pile { sheets: [sheet], cat_turn: 1, spill, prints: mid_walk(prints) })
}

test "the usual place is the bottom right, unless the bottle is there" {
  (spill, usual) = each(
    (point(16.0, 16.0), point(164.0, 148.0)),
    (point(170.0, 16.0), point(164.0, 148.0)),
    (point(16.0, 154.0), point(164.0, 148.0)),
    (point(170.0, 154.0), point(22.0, 148.0)),
  )
  expect place(walked_on(square('A', 90.0, 80.0), point(64.0, 70.0), spill)) == usual
}

test "the sticker may lie on a sheet, but moves off its label" {
  (x, expected) = each((130.0, point(164.0, 148.0)), (150.0, point(22.0, 148.0)))
  expect place(walked_on(square('A', x, 135.0, 56.0), point(90.0, 113.0))) == expected
}

test "the sticker moves if it would nick one of the last five whole prints" {
  // The last print's toes end 5.2 mm past its middle, and the sticker starts at x = 146.
  (x, expected) = each((88.0, point(164.0, 148.0)), (90.0, point(22.0, 148.0)))
  expect place(walked_on(square('A', 90.0, 135.0, 56.0), point(x, 148.0))) == expected
}

test "the other corners come next, and then the grid from the usual place outward" {
  tried = places(point(16.0, 154.0))
  expect tried[..3] == [point(164.0, 148.0), point(164.0, 22.0), point(22.0, 22.0)]
  expect tried[3..].map(spot => distance(spot, tried[0])).is_sorted()
  expect tried.all(spot => 20.0 <= spot.x <= 166.0 and 20.0 <= spot.y <= 150.0)
  expect tried[3..].size == 74 * 66
}

test "the sticker stays off the spill" {
  puzzle = walked_on(square('A', 120.0, 80.0), point(94.0, 70.0))
  expect fairly_under(puzzle, none, Sticker { page: 1, center: point(41.0, 36.0) }) is not none
  expect fairly_under(puzzle, none, Sticker { page: 1, center: point(40.9, 36.0) }) is none
}

test "the sticker can't cut a plain print off from its sheet's label" {
  strip = spanning('A', 10.0, 70.0, 180.0, 100.0)
  puzzle = walked_on(strip, point(115.0, 85.0))
  expect puzzle.labels[0].at.x < 40.0
  (across, beside) = (point(80.0, 85.0), point(80.0, 95.0))
  expect puzzle.under(Sticker { page: 1, center: across }) is not none
  expect fairly_under(puzzle, none, Sticker { page: 1, center: across }) is none
  expect fairly_under(puzzle, none, Sticker { page: 1, center: beside }) is not none
}

test "the sticker moves if the order would still show, but the key or a rating would change" {
  (seed, count, level): (u64, SheetCount, Level?) = each(
    (321, 4, none),  // It would hide a clue that the key rings.
    (87, 5, Level.easy),
    (486, 3, none),  // A step would get harder.
    (162, 5, Level.easy),
  )
  puzzle = made(seed, count, level)
  usual = places(puzzle.pile.spill)[0]
  expect puzzle.under(Sticker { page: 1, center: usual }) is not none
  expect place(puzzle, level) is some(center) and center != usual
}

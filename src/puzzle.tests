import ./geometry { point }
import ./samples { fair, sandwich, spanning, square, sticker_at, with_print, without_cat }

test "a print between two sheets makes a puzzle" {
  puzzle = fair(sandwich())
  expect puzzle.answer == [:sheet('A'), :cat, :sheet('B')]
}

test "a pile is refused if the cat missed the sheets" {
  expect Puzzle.finished(with_print(sandwich().sheets, 1, 150.0, 150.0)) is none
}

test "a pile is refused if two sheets could trade places" {
  sheets = [square('A', 70.0, 70.0), square('B', 100.0, 100.0), square('C', 40.0, 40.0)]
  expect Puzzle.finished(without_cat(sheets[..2])) is not none
  expect Puzzle.finished(without_cat(sheets)) is none
}

test "a pile is refused if its order is plain but a label doesn't fit" {
  pile = without_cat([square('A', 70.0, 70.0), square('B', 70.0, 70.0, 26.0)])
  expect is_only_order(pile.events(), gather(View(pile), [], :finished))
  expect Puzzle.finished(pile) is none
}

test "a sticker has to leave 2.5 mm around a label" {
  puzzle = fair(without_cat([square('A', 50.0, 50.0)]))
  expect puzzle.under(sticker_at(75.01, 50.0))?.labels == puzzle.labels
  expect puzzle.under(sticker_at(74.99, 50.0)) is none
}

test "a sticker has to stay 6.2 mm from a step's only clue" {
  // B has a corner on A, and then a print is on A, at the same spot.
  lower = spanning('A', 10.0, 10.0, 110.0, 110.0)
  puzzle = fair(
    each(
      without_cat([lower, spanning('B', 90.0, 90.0, 170.0, 160.0)]),
      with_print([lower], 1, 90.0, 90.0),
    )
  )
  expect puzzle.clues.map(clue => clue.at) == [point(90.0, 90.0)]
  expect puzzle.under(sticker_at(65.79, 90.0)) is not none
  expect puzzle.under(sticker_at(65.81, 90.0)) is none
}

test "paper under a sticker isn't clean" {
  // Of the 113 square millimeters of B near its corner, the sticker hides over 25, and then
  // under 20.
  sheets = [spanning('A', 10.0, 10.0, 110.0, 110.0), spanning('B', 90.0, 90.0, 180.0, 165.0)]
  puzzle = fair(without_cat(sheets))
  expect puzzle.under(sticker_at(109.0, 109.0)) is none
  expect puzzle.under(sticker_at(109.7, 109.7)) is not none
}

import ./samples { sandwich, square, with_print, without_cat }

test "a print between two sheets makes a puzzle" {
  puzzle = Puzzle.of(sandwich()) else panic("it was refused")
  expect puzzle.answer == [:sheet('A'), :cat, :sheet('B')]
}

test "a pile is refused if the cat missed the sheets" {
  expect Puzzle.of(with_print(sandwich().sheets, 1, 150.0, 150.0)) is none
}

test "a pile is refused if two sheets could trade places" {
  sheets = [square('A', 70.0, 70.0), square('B', 100.0, 100.0), square('C', 40.0, 40.0)]
  expect Puzzle.of(without_cat(sheets[..2])) is not none
  expect Puzzle.of(without_cat(sheets)) is none
}

test "a pile is refused if its order is plain but a label doesn't fit" {
  pile = without_cat([square('A', 70.0, 70.0), square('B', 70.0, 70.0, 26.0)])
  expect is_only_order(pile.events(), gather(View(pile), []))
  expect Puzzle.of(pile) is none
}

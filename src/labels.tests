import random
import ./probe { look }
import ./samples { any_pile, square, with_print, without_cat }

test "a lone sheet is labeled in its middle" {
  expect place_labels(View(without_cat([square('A', 50.0, 50.0)])))
    == [Label { letter: 'A', at: point(50.0, 50.0) }]
}

test "a label moves to the strip that shows" {
  view = View(without_cat([square('A', 50.0, 50.0), square('B', 70.0, 50.0)]))
  expect roomiest_spot(view, 0)?.x == 40.0
}

test "a strip as narrow as a label is refused, and so is a buried sheet" {
  x = each(59.0, 50.0)
  expect place_labels(View(without_cat([square('A', 50.0, 50.0), square('B', x, 50.0)]))) is none
}

test "ink on a small sheet leaves no room, but ink under it does" {
  small = [square('A', 50.0, 50.0, 24.0)]
  expect place_labels(View(with_print(small, 1, 50.0, 50.0))) is none
  expect place_labels(View(with_print(small, 0, 50.0, 50.0))) is not none
}

test "a strip has to be 14 mm wide" {
  // B leaves a strip of A showing, whose middle is a spot of A's grid.
  sheets = [square('A', 50.0, 50.0, 56.8), square('B', 75.8, 50.0, 80.0)]
  expect roomiest_spot(View(without_cat(sheets)), 0) is not none
  narrower = [square('A', 50.0, 50.0, 55.2), square('B', 76.2, 50.0, 80.0)]
  expect roomiest_spot(View(without_cat(narrower)), 0) is none
}

test "a replay finds only the sheet's own clean paper within 7 mm of its label" (seed: u32) {
  var rng = random.new(seed)
  pile = any_pile(edit rng)
  view = View(pile)
  for layer, sheet in pile.sheets {
    center = roomiest_spot(view, layer) else continue
    for step in 0..=70 {
      seen = look(pile, center + heading(F64(step)) * min(F64(step) / 4.0, 7.0))
      expect seen.letter == sheet.letter and not seen.is_inky
    }
  }
}

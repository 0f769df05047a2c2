import ./samples { square, with_print, without_cat }

test "a lone sheet is labeled in its middle" {
  expect place_labels(View(without_cat([square('A', 50.0, 50.0)])))
    == [Label { letter: 'A', at: point(50.0, 50.0) }]
}

test "a label moves to the strip that shows" {
  view = View(without_cat([square('A', 50.0, 50.0), square('B', 70.0, 50.0)]))
  expect roomiest_spot(view, 0)?.x == 40.0
}

test "a strip as narrow as a label is refused, and so is a buried sheet" {
  x = each(59.0, 50.0)
  expect place_labels(View(without_cat([square('A', 50.0, 50.0), square('B', x, 50.0)]))) is none
}

test "ink on a small sheet leaves no room, but ink under it does" {
  small = [square('A', 50.0, 50.0, 24.0)]
  expect place_labels(View(with_print(small, 1, 50.0, 50.0))) is none
  expect place_labels(View(with_print(small, 0, 50.0, 50.0))) is not none
}

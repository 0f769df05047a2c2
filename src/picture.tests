import ./samples { sandwich, square, with_print, without_cat }
import ./pile { Pattern, Sheet }

expect coordinates(point(100.0, 1.23456)) == "100 1.235"

test "the order of sheets that don't touch leaves no trace in the file" {
  (a, b) = (square('A', 50.0, 50.0), Sheet { ..square('B', 120.0, 50.0), pattern: :stars })
  expect draw_desk(without_cat([a, b]), []).text() == draw_desk(without_cat([b, a]), []).text()
}

test "a buried print isn't in the file" {
  sheets = [square('A', 50.0, 50.0)]
  expect draw_view(View(with_print(sheets, 0, 50.0, 50.0))).text()
    == draw_view(View(without_cat(sheets))).text()
}

test "the ink is spilled only once the cat has walked" {
  expect not draw_desk(sandwich().stage(1), []).text().contains("#spill")
  expect draw_desk(sandwich().stage(2), []).text().contains("#spill")
}

test "every pattern is defined" {
  expect definitions().text().contains("<pattern id=\"{each(Pattern.all).name}\"")
}

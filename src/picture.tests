import ./samples { sandwich, square, with_print, without_cat }
import ./pile { Pattern, Sheet }

expect coordinates(point(100.0, 1.23456)) == "100 1.235"

test "the order of sheets that don't touch leaves no trace in the file" {
  (a, b) = (square('A', 50.0, 50.0), Sheet { ..square('B', 120.0, 50.0), pattern: :stars })
  expect draw_desk(without_cat([a, b]), []).text() == draw_desk(without_cat([b, a]), []).text()
}

test "an outline stops where a later sheet covers it" {
  drawn = draw_view(View(without_cat([square('A', 50.0, 50.0), square('B', 80.0, 80.0)]))).text()
  lower = "M30 30L70 30M70 30L70 60M60 70L30 70M30 70L30 30"
  upper = "M60 60L100 60M100 60L100 100M100 100L60 100M60 100L60 60"
  expect drawn.count("stroke=") == 1 and drawn.contains("d=\"{lower}{upper}\"")
}

test "a buried print isn't in the file" {
  sheets = [square('A', 50.0, 50.0)]
  expect draw_view(View(with_print(sheets, 0, 50.0, 50.0))).text()
    == draw_view(View(without_cat(sheets))).text()
}

test "the ink is spilled only once the cat has walked" {
  expect not draw_desk(sandwich().stage(1), []).text().contains("#spill")
  expect draw_desk(sandwich().stage(2), []).text().contains("#spill")
}

test "every pattern is defined" {
  expect definitions().text().contains("<pattern id=\"{each(Pattern.all).name}\"")
}

test "each pattern has its own color" {
  backgrounds = patterns.text().lines().filter(line => line.contains("<rect x=\"-1\""))
  expect backgrounds.size == Pattern.all.size and Set.of(backgrounds).size == backgrounds.size
}

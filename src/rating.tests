import ./geometry { point }
import ./pile { Pile, Print }
import ./samples { cut_lower, cut_upper, fair, mid_walk, spanning, square, with_print, without_cat }

const large = spanning('A', 30.0, 30.0, 110.0, 110.0)

fn first_step(pile: Pile) -> Str { difficulties(fair(pile))[0].name }

fn heading_print(x: F64, y: F64, degrees: F64) -> Print {
  Print { center: point(x, y), angle: degrees.to_radians() }
}

test "a corner is plain, even beside crossings, but crossings alone are middling" {
  (upper, expected) = each(
    (square('B', 120.0, 120.0), "plain"),
    (square('B', 125.0, 70.0, degrees: 45.0), "plain"),
    (square('B', 115.0, 115.0, 60.0, degrees: 45.0), "middling"),
  )
  expect first_step(without_cat([large, upper])) == expected
}

test "a corner is plain beyond a neck, middling on a scrap, and tricky from a gap of 3 mm" {
  (gap, expected) = each((-0.001, "plain"), (0.0, "middling"), (2.99, "middling"), (3.01, "tricky"))
  expect first_step(cut_upper(gap)) == expected
}

test "a corner isn't plain if it lies on a scrap of the earlier sheet" {
  expect fair(cut_lower()).clues[0].sign == :corner
  expect first_step(cut_lower()) == "tricky"
}

test "a print is plain with all but 0.1 square millimeters on the sheet" {
  // The heel's tip hangs over by 0.09 square millimeters, and then by 0.11.
  (x, expected) = each((34.495, "plain"), (34.483, "middling"))
  expect first_step(with_print([large], 1, x, 50.0)) == expected
}

test "a print isn't plain on a scrap, or with its toes buried" {
  (x, expected) = each((90.0, "plain"), (96.0, "middling"), (145.0, "middling"))
  sheets = [spanning('A', 20.0, 40.0, 160.0, 80.0), spanning('B', 100.0, 30.0, 130.0, 120.0)]
  prints = mid_walk([heading_print(x, 60.0, 0.0), heading_print(130.0, 100.0, 0.0)])
  expect first_step(Pile { ..without_cat(sheets), cat_turn: 1, prints }) == expected
}

test "a print under a sheet is plain only with two whole toes" {
  // The cat walks down the edge, which just misses a third toe and then just nicks it. Then it
  // walks out from under the sheet, and in.
  (x, degrees, expected) = each(
    (109.7, 90.0, "plain"),
    (109.6, 90.0, "middling"),
    (110.0, 0.0, "plain"),
    (110.0, 180.0, "middling"),
  )
  prints = mid_walk([heading_print(x, 70.0, degrees)])
  expect first_step(Pile { ..without_cat([large]), cat_turn: 0, prints }) == expected
}

test "a print isn't plain under a scrap" {
  (x, expected) = each((50.0, "plain"), (150.0, "middling"))
  prints = mid_walk([heading_print(x, 40.0, -90.0)])
  expect first_step(Pile { ..cut_lower(), cat_turn: 0, prints }) == expected
}

test "a print isn't plain if a second sheet hides even a speck of it" {
  // The heel ends at x = 105.4.
  (right, expected) = each((105.35, "plain"), (105.45, "middling"))
  sheets = [large, spanning('B', 70.0, 50.0, right, 130.0)]
  expect first_step(with_print(sheets, 0, 110.0, 70.0)) == expected
}

test "a print that doesn't count can't make its step plain" {
  (whole, half) = (heading_print(50.0, 50.0, 0.0), heading_print(110.0, 50.0, 0.0))
  expect first_step(Pile { ..without_cat([large]), prints: [whole, half] }) == "middling"
  expect first_step(Pile { ..without_cat([large]), prints: mid_walk([half, whole]) }) == "plain"
}

test "middling steps make a puzzle medium, and so does one tricky step" {
  // At first the tip of C is far enough inside B to count as a corner.
  (gap, expected) = each((-10.0, "easy"), (1.0, "medium"), (4.0, "medium"))
  expect level_of(fair(cut_upper(gap))).name == expected
}

import ./rating { Level }
import ./samples { cut_lower, cut_upper, fair, ready_sandwich }

test "the key gives the order, a reason for each step and a stage for each event" {
  drawn = page(ready_sandwich())
  for words in ["A, Smudge, B", "Smudge left a print on A.", "B hides part of a print."] {
    expect drawn.count(">{words}<") == 1
  }

  expect drawn.count("class=\"stage\"") == 3
}

test "only a hard key names a scrap, and only for a tricky step" {
  (pile, tip) = each(
    (cut_lower(), "Look for a scrap of A."),
    (cut_upper(3.1), "Look for a scrap of B."),
    (cut_upper(2.9), ""),
  )
  puzzle = fair(pile)
  steps = reasons(puzzle, :hard)
  level = each(Level.all)
  rows = list_explanations(explanations(puzzle, steps, level)).map(row => row.text())
  is_named = level is :hard and tip != ""
  expect rows.map(row => row.contains("Look for")) == [false, is_named, false]
  expect not is_named or rows[1].contains(">{tip}<")
}

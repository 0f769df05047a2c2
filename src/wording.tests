import ./samples { fair, sandwich, square, without_cat }

test "the answer names each event, and each step has a sentence" {
  puzzle = fair(sandwich())
  expect answer_line(puzzle) == "A, Smudge, B"
  expect explanations(puzzle, reasons(puzzle), none).map(said => said.sentence)
    == ["A fell on the bare desk.", "Smudge left a print on A.", "B hides part of a print."]
}

test "an overlap's sentence names the upper sheet first" {
  (upper, sentence) = each(
    (square('A', 80.0, 80.0), "A has a corner on top of B."),
    (square('A', 95.0, 65.0, 60.0, degrees: 20.0), "A lies across the edge of B."),
  )
  puzzle = fair(without_cat([square('B', 50.0, 50.0), upper]))
  expect reasons(puzzle).map(explain) == [sentence]
}

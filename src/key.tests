import ./samples { sandwich }

fn sample() -> Puzzle { Puzzle.of(sandwich()) else panic("it was refused") }

test "the key gives the order, and a reason for each step" {
  expect answer_line(sample()) == "A, Smudge, B"
  expect reasons(sample()).map(explain) == ["Smudge left a print on A.", "B hides part of a print."]
  expect page(sample(), 1).count("class=\"stage\"") == 3
}

test "each stage shows only what has happened by then" {
  stages = List.filled_by(3, turn => draw_stage(sample(), turn).into_text())
  expect stages.map(stage => stage.count("class=\"paper\"")) == [1, 1, 2]
  expect stages.map(stage => stage.count("class=\"label\"")) == [1, 1, 2]
  expect stages.map(stage => stage.contains("#spill")) == [false, true, true]
}

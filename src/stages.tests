import ./samples { fair, sandwich }

test "each stage shows only what has happened by then" {
  stages = List.filled_by(3, turn => draw_stage(fair(sandwich()), turn, 0.4).into_text())
  expect stages.map(stage => stage.count("class=\"paper\"")) == [1, 1, 2]
  expect stages.map(stage => stage.count("class=\"label\"")) == [1, 1, 2]
  expect stages.map(stage => stage.contains("#spill")) == [false, true, true]
}

test "a trail runs from the spill, past its target and off the desk, in even steps" {
  var rng = random.new(each(0..20))
  (spill, target) = (choose_spill(edit rng), point(90.0, 80.0))
  trails = List.filled_by(10, _ => walk(edit rng, spill, target)).filter_map(trail => trail)
  expect not trails.is_empty()
  for prints in trails {
    expect distance(prints[0].center, spill) < 20.0
    expect prints.any(print => distance(print.center, target) < 20.0)
    expect desk().distance_to(prints[prints.size - 1].center) > -15.0
    for i in 1..prints.size {
      expect 12.0 < distance(prints[i - 1].center, prints[i].center) < 16.0
    }
  }
}

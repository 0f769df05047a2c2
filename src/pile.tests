import ./samples { sandwich }

test "each stage adds one event" {
  events: List<Event> = [:sheet('A'), :cat, :sheet('B')]
  count = each(0..=3)
  expect sandwich().stage(count).events() == events[..count]
}

test "a print's pads are apart, and within its radius" {
  for i, pad in paw {
    expect pad.corners.all(corner => corner.length() <= print_radius)
    expect paw[..i].all(other => pad.inside(other) is none)
  }
}

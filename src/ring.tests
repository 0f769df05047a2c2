import random
import ./geometry { point }

const origin = point(0.0, 0.0)

test "a ring is whole if the others share its middle, or are 14 mm away" {
  other = each(origin, point(14.0, 0.0), point(0.0, -30.0))
  expect arcs_outside(origin, [origin, other]) == [whole]
}

test "in any crowd, a ring is drawn just where its line is 6 mm from the others" (seed: u32) {
  var rng = random.new(seed)
  reach = each(0.01, 16.0)
  others = List.filled_by(rng.below(5), _ => heading(tau * rng.float()) * (reach * rng.float()))
  arcs = arcs_outside(origin, others + [origin])
  for degrees in 0..360 {
    angle = F64(degrees).to_radians()
    is_clear = others.all(other => distance(heading(angle) * 7.0, other) - 1.0 >= 6.0)
    expect arcs.count(arc => arc.from <= angle < arc.to) == if is_clear { 1 } else { 0 }
  }
}

// The cat's walk, from a puddle of ink in one corner until it leaves the desk.
import math { tau }
import random { Rng }
import ./geometry { Point, distance, heading, point }
import ./pile { Print, desk, desk_height, desk_width, print_radius }

// The puddle and its bottle are within this distance of the spill's center.
pub const spill_radius = 14.0

const stride = 11.0
const half_track = 4.2
const max_turn = 0.25  // radians in one stride

// A shorter walk doesn't cross the desk, and a longer one is going around in circles.
const min_prints = 14
const max_prints = 26

// With fewer whole prints left showing, the trail no longer looks like a walk.
pub const min_whole_prints = 5

pub fn choose_spill(edit rng: Rng) -> Point {
  inset = spill_radius + 2.0
  x = if rng.chance(0.5) { inset } else { desk_width - inset }
  y = if rng.chance(0.5) { inset } else { desk_height - inset }
  point(x, y)
}

// The cat makes for `target`, and then wanders on. Returns none if the trail is a poor one.
pub fn walk(edit rng: Rng, spill: Point, target: Point) -> List<Print>? {
  claim if result is some(prints) { not prints.is_empty() }

  var angle = bearing(target - spill) + 1.4 * (rng.float() - 0.5)
  var body = spill + heading(angle) * (spill_radius + 3.0)
  var sway = tau * rng.float(), has_arrived = false, prints = List<Print>()
  while desk().distance_to(body) < 2.0 {
    side = if prints.size % 2 == 0 { half_track } else { -half_track }
    center = body + heading(angle).perpendicular() * side
    smudges = prints.any(print => distance(print.center, center) < 2.0 * print_radius)
    if smudges or prints.size == max_prints { return none }
    prints.push(Print { center, angle })

    has_arrived = has_arrived or distance(body, target) < 2.0 * stride
    sway += 0.5
    toward_target = bearing((target - body).rotate(heading(-angle))).clamp(-max_turn, max_turn)
    angle += if has_arrived { max_turn * sway.sin() } else { toward_target }
    body += heading(angle) * stride
  }

  if prints.size >= min_prints { prints } else { none }
}

fn bearing(direction: Point) -> F64 { direction.y.atan2(direction.x) }

// The round badges that number the key's steps, and where each one goes beside its ring.
import markup
import ./geometry { Point, distance, heading, point }
import ./labels { Label, label_radius }
import ./layout { centered }
import ./pile { desk }
import ./ring { highlight, ring_radius }

const badge_radius = 4.2

// With its middle this far from the ring's, a badge just laps the ring's line.
const distance_from_clue = ring_radius + 3.5

// A badge's middle stays this far inside the desk.
const min_inset = 3.0

pub fn draw_badge(step: Int) -> Html {
  (baseline, size) = if step < 10 { (1.9, 5.4) } else { (1.6, 4.5) }
  """
    <circle r="{badge_radius}" fill="{highlight}" stroke="#fff" stroke-width=".5"/>
    <g fill="#fff" font-weight="bold">{centered(point(0.0, baseline), size, "{step}")}</g>
    """
}

// Returns a spot for each ring's badge. `rings` are their middles.
pub fn badge_spots(rings: [Point], labels: [Label]) -> List<Point> {
  var spots = List<Point>(), taken = labels.map(label => label.at) + rings
  for center in rings {
    best = badge_spot(center, rings, taken.filter(spot => spot != center))
    spots.push(best)
    taken.push(best)
  }

  spots
}

// A badge goes on the side of its ring that's furthest from anything else. In a crowd that side
// may be nearer to another ring, so any side that isn't, and that hides nothing, is better.
fn badge_spot(center: Point, rings: [Point], others: [Point]) -> Point {
  for step_degrees in [30, 5] {
    unmistakable = spots_around(center, step_degrees).filter(spot => {
      rings.all(ring => distance(spot, ring) >= distance(spot, center))
        and elbow_room(spot, others) >= badge_radius + label_radius
    })

    if unmistakable.max_by(spot => elbow_room(spot, others)) is some(best) { return best }
  }

  spots_around(center, 30).max_by(spot => elbow_room(spot, others))
    else panic("every clue is on the desk")
}

fn spots_around(center: Point, step_degrees: Size) -> List<Point> {
  around = List.filled_by(360 / step_degrees, step => {
    center + heading(F64(step * step_degrees).to_radians()) * distance_from_clue
  })

  around.filter(spot => desk().distance_to(spot) < -min_inset)
}

fn elbow_room(spot: Point, others: [Point]) -> F64 {
  others.map(other => distance(spot, other)).min() else F64.infinity()
}

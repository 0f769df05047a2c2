// The line that the key draws around a clue. It leaves a gap wherever it would hide another.
import markup
import math { tau }
import ./evidence { clear_radius }
import ./geometry { Point, distance, heading }
import ./picture { coordinates }

pub const highlight = "#c8102e"

// The white line is 2 mm wide, so its inner side just clears the clue.
pub const ring_radius = clear_radius + 1.0

// The angles are in radians, clockwise from the x axis.
data Arc { from: F64, to: F64 }

const whole = Arc { from: 0.0, to: tau }

// Draws the ring at `center` about the origin. `rings` are the middles of all the key's rings.
pub fn draw_ring(center: Point, rings: [Point]) -> Html {
  arcs = arcs_outside(center, rings)
  "{draw_line(arcs, "#fff", 2)}\n{draw_line(arcs, highlight, 1)}"
}

fn draw_line(arcs: [Arc], color: Str, width: Int) -> Html {
  if arcs == [whole] {
    return "<circle r=\"{ring_radius}\" fill=\"none\" stroke=\"{color}\" stroke-width=\"{width}\"/>"
  }

  line = arcs.map(arc_path).join("")
  "<path d=\"{line}\" fill=\"none\" stroke=\"{color}\" stroke-width=\"{width}\"/>"
}

// Returns the parts of a ring that are inside no other. They're as far from the others' middles as
// from their own.
fn arcs_outside(center: Point, rings: [Point]) -> List<Arc> {
  var arcs: List<Arc> = [whole]
  for other in rings.filter(other => 0.0 < distance(center, other) < 2.0 * ring_radius) {
    toward = (other.y - center.y).atan2(other.x - center.x)
    half_gap = (distance(center, other) / (2.0 * ring_radius)).acos()

    // A gap may span the x axis, where the angles start again.
    for middle in [toward, toward + tau] {
      arcs = arcs.flat_map(arc => arc.without(middle - half_gap, middle + half_gap))
    }
  }

  arcs
}

fn Arc.without(self, start: F64, end: F64) -> List<Arc> {
  [Arc { from: @from, to: min(@to, start) }, Arc { from: max(@from, end), to: @to }].filter(
    rest => rest.from < rest.to
  )
}

// SVG finds an arc's center from its ends, which rounding would upset in one of half a turn or
// more.
fn arc_path(arc: Arc) -> Text {
  ends = List.filled_by(5, quarter => {
    coordinates(heading(arc.from + (arc.to - arc.from) * F64(quarter) / 4.0) * ring_radius)
  })

  "M{ends.join("A{ring_radius} {ring_radius} 0 0 1 ")}"
}

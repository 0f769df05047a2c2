// The page that rebuilds the pile in stages, and rings the clue that gives each step away.
import markup
import ./evidence { Clue }
import ./geometry { Point, distance, heading, point }
import ./labels { Label, label_radius }
import ./layout { centered, document, draw_cat, foot, line, margin, page_width, placed }
import ./picture { draw_desk, draw_label, draw_labels, letter_size, polygons_path }
import ./pile { desk, desk_height, desk_width }
import ./puzzle { Puzzle }
import ./ready { ReadyToPrint }
import ./reasons { reasons }
import ./ring { draw_ring, highlight, ring_radius }
import ./wording { Explanation, answer_line, explanations, name }

const badge_radius = 4.2

const stages_top = 140.0
const stages_height = 146.0
const caption_height = 9.0
const gutter = 4.0

// This is 6 points, with a little over for rounding.
const min_letter_size = 2.125

pub fn page(ready: ReadyToPrint) -> Text {
  ReadyToPrint { puzzle, seed, level } = ready
  steps = reasons(puzzle, level)
  ringed: Html = "{draw_desk(puzzle.pile, [])}{draw_rings(puzzle, steps)}"
  body: Html = """
    <g id="answer" font-weight="bold">{line(point(margin, 30.0), 5.5, answer_line(puzzle))}</g>
    {placed(point(margin, 36.0), 0.57, ringed)}
    {draw_cat(point(181.0, 28.0), 0.7)}
    {list_explanations(explanations(puzzle, steps, level))}
    {draw_stages(puzzle)}
    """
  document("How the mess was made", body, foot(seed, puzzle.pile.sheets.size, level))
}

// The lines, the rings and the stages share their numbers.
fn list_explanations(said: [Explanation]) -> List<Html> {
  pitch = min(10.0, 97.0 / F64(said.size))
  List.filled_by(said.size, i => {
    at = point(127.0, 40.0 + pitch * F64(i))
    row: Html = "{placed(at, 0.7, badge(i + 1))}{line(at + point(5.5, 1.4), 4.0, said[i].sentence)}"
    tip = said[i].tip else return row
    "{row}{line(at + point(5.5, 5.4), 3.2, tip)}"
  })
}

fn badge(step: Int) -> Html {
  (baseline, size) = if step < 10 { (1.9, 5.4) } else { (1.6, 4.5) }
  """
    <circle r="{badge_radius}" fill="{highlight}" stroke="#fff" stroke-width=".5"/>
    <g fill="#fff" font-weight="bold">{centered(point(0.0, baseline), size, "{step}")}</g>
    """
}

// The labels go over the rings, which might hide part of a letter.
fn draw_rings(puzzle: Puzzle, steps: [Clue]) -> List<Html> {
  rings = steps.map(clue => clue.at)
  var drawings = rings.map(center => placed(center, 1.0, draw_ring(center, rings)))
  drawings += draw_labels(puzzle.labels)

  var taken = puzzle.labels.map(label => label.at) + rings
  for i, center in rings {
    best = number_spot(center, rings, taken.filter(spot => spot != center))
    drawings.push(placed(best, 1.0, badge(i + 2)))
    taken.push(best)
  }

  drawings
}

// A number goes on the side of its ring that's furthest from anything else. In a crowd that side
// may be nearer to another ring, so any side that isn't, and that hides nothing, is better.
fn number_spot(center: Point, rings: [Point], others: [Point]) -> Point {
  for step_degrees in [30, 5] {
    plain = spots_around(center, step_degrees).filter(spot => {
      rings.all(ring => distance(spot, ring) >= distance(spot, center))
        and elbow_room(spot, others) >= badge_radius + label_radius
    })

    if plain.max_by(spot => elbow_room(spot, others)) is some(best) { return best }
  }

  spots_around(center, 30).max_by(spot => elbow_room(spot, others))
    else panic("every clue is on the desk")
}

fn spots_around(center: Point, step_degrees: Size) -> List<Point> {
  around = List.filled_by(360 / step_degrees, step => {
    center + heading(F64(step * step_degrees).to_radians()) * (ring_radius + 3.5)
  })

  around.filter(spot => desk().distance_to(spot) < -3.0)
}

fn elbow_room(spot: Point, others: [Point]) -> F64 {
  others.map(other => distance(spot, other)).min() else F64.infinity()
}

fn draw_stages(puzzle: Puzzle) -> List<Html> {
  count = puzzle.answer.size
  columns = if count <= 4 { 2 } else if count <= 9 { 3 } else if count <= 12 { 4 } else { 5 }
  rows = count.ceil_div(columns)
  scale = min(
    ((desk_width + gutter) / F64(columns) - gutter) / desk_width,
    (stages_height / F64(rows) - caption_height) / desk_height,
  )
  size = point(desk_width, desk_height) * scale
  pitch = size + point(gutter, caption_height)
  first = point((page_width + gutter - pitch.x * F64(columns)) / 2.0, stages_top)

  var panels = List<Html>()
  for turn, event in puzzle.answer {
    corner = first + pitch * point(F64(turn % columns), F64(turn / columns))
    verb = if event is :cat { "walks" } else { "falls" }
    caption =
      centered(corner + point(size.x / 2.0, size.y + 4.8), 3.6, "{turn + 1}. {name(event)} {verb}")
    panels.push(
      "<g class=\"stage\">{placed(corner, scale, draw_stage(puzzle, turn, scale))}{caption}</g>\n"
    )
  }

  panels
}

// Draws the desk just after one event. A sheet that has just fallen gets a bold line and the
// largest label. The others' letters can still be read when the picture is drawn at `scale`.
fn draw_stage(puzzle: Puzzle, turn: Size, scale: F64) -> Html {
  stage = puzzle.pile.stage(turn + 1)
  fallen = stage.sheets.size
  size = max(letter_size, min_letter_size / scale)
  if puzzle.answer[turn] is :cat {
    return "{draw_desk(stage, [])}{draw_labels(puzzle.labels[..fallen], size)}"
  }

  newest = stage.sheets[fallen - 1]
  """
    {draw_desk(stage, [])}
    <path fill="none" stroke="{highlight}" stroke-width="2" d="{polygons_path([newest.outline()])}"/>
    {draw_labels(puzzle.labels[..fallen - 1], size)}
    {placed(newest.center, 2.8, draw_label(Label { letter: newest.letter, at: point(0.0, 0.0) }))}
    """
}

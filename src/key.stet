// The page that rebuilds the pile in stages, and rings the clue that gives each step away.
import markup
import ./evidence { Clue }
import ./geometry { Point, distance, heading, point }
import ./labels { Label, label_radius }
import ./layout { centered, document, draw_cat, foot, line, margin, page_width, placed }
import ./order { is_shown }
import ./picture { draw_desk, draw_label, draw_labels, letter_size, polygons_path }
import ./pile { Event, desk, desk_height, desk_width }
import ./puzzle { Puzzle }
import ./rating { Level, difficulties, plain_clues, scraps_at }
import ./ready { ReadyToPrint }
import ./ring { draw_ring, highlight, ring_radius }

const badge_radius = 4.2

// A print that's within this many square millimeters of the inkiest is as good.
const ink_tie = 0.1

const stages_top = 140.0
const stages_height = 146.0
const caption_height = 9.0
const gutter = 4.0

// This is 6 points, with a little over for rounding.
const min_letter_size = 2.125

pub fn page(ready: ReadyToPrint) -> Text {
  ReadyToPrint { puzzle, seed, level } = ready
  steps = reasons(puzzle, level)
  ringed: Html = "{draw_desk(puzzle.pile, [])}{draw_rings(puzzle, steps)}"
  body: Html = """
    <g id="answer" font-weight="bold">{line(point(margin, 30.0), 5.5, answer_line(puzzle))}</g>
    {placed(point(margin, 36.0), 0.57, ringed)}
    {draw_cat(point(181.0, 28.0), 0.7)}
    {list_reasons(puzzle, steps, level)}
    {draw_stages(puzzle)}
    """
  document("How the mess was made", body, foot(seed, puzzle.pile.sheets.size, level))
}

pub fn name(event: Event) -> Text {
  match event {
    :sheet(letter) => "{letter}"
    :cat => "Smudge"
  }
}

pub fn answer_line(puzzle: Puzzle) -> Text { puzzle.answer.map(name).join(", ") }

// Whether two views of one pile would have the same rings in their keys, and the same words.
pub fn explains_alike(a: Puzzle, b: Puzzle, level: Level?) -> Bool {
  (a_steps, b_steps) = (reasons(a, level), reasons(b, level))
  a_steps.map(clue => clue.at) == b_steps.map(clue => clue.at)
    and list_reasons(a, a_steps, level) == list_reasons(b, b_steps, level)
}

// Returns the clue that joins each event to the next.
fn reasons(puzzle: Puzzle, level: Level? = none) -> List<Clue> {
  claim result.size == max(puzzle.answer.size - 1, 0)
  claim every i, clue in result {
    clue.earlier == puzzle.answer[i] and clue.later == puzzle.answer[i + 1]
  }

  claim every clue in result {
    any gathered in puzzle.clues { identical(gathered, clue) }
  }

  claim every clue in result { is_best(puzzle, level, clue) }

  var steps = List<Clue>()
  for turn in 1..puzzle.answer.size {
    steps.push(reason(puzzle, level, puzzle.answer[turn - 1], puzzle.answer[turn]))
  }

  steps
}

fn reason(puzzle: Puzzle, level: Level?, earlier: Event, later: Event) -> Clue {
  claim result.earlier == earlier and result.later == later
  claim any gathered in puzzle.clues { identical(gathered, result) }
  claim is_best(puzzle, level, result)

  preferred = if level is none { List<Clue>() } else { plain_clues(puzzle) }
  has_preferred = preferred.any(clue => clue.earlier == earlier and clue.later == later)
  best_clue(if has_preferred { preferred } else { puzzle.clues }, earlier, later)
    else panic("a puzzle's answer is a chain")
}

// With a level, a step that has plain clues rings the best of those. Any other rings the best of
// all.
spec fn is_best(puzzle: Puzzle, level: Level?, ringed: Clue) -> Bool {
  if level is not none and is_shown(plain_clues(puzzle), ringed.earlier, ringed.later) {
    has_most_ink(plain_clues(puzzle), ringed)
      and any plain in plain_clues(puzzle) { identical(plain, ringed) }
  } else {
    has_most_ink(puzzle.clues, ringed)
  }
}

// No clue for the same step has over 0.1 square millimeters more ink on its sheet.
spec fn has_most_ink(clues: [Clue], ringed: Clue) -> Bool {
  every other in clues {
    if other.earlier == ringed.earlier and other.later == ringed.later {
      other.ink_area - ringed.ink_area <= 0.1
    }
  }
}

// A tie goes to the first clue that was gathered, which for prints is the earliest in the walk.
fn best_clue(clues: [Clue], earlier: Event, later: Event) -> Clue? {
  rivals = clues.filter(clue => clue.earlier == earlier and clue.later == later)
  rivals.first_where(clue => rivals.all(other => other.ink_area - clue.ink_area <= ink_tie))
}

fn explain(clue: Clue) -> Text {
  (earlier, later) = (name(clue.earlier), name(clue.later))
  match clue.sign {
    :corner => "{later} has a corner on top of {earlier}."
    :crossing => "{later} lies across the edge of {earlier}."
    :print_on => "{later} left a print on {earlier}."
    :print_under => "{later} hides part of a print."
  }
}

// Returns the second line for a tricky step.
fn scrap_tip(puzzle: Puzzle, ringed: Clue) -> Text {
  match scraps_at(puzzle, ringed).map(name).sorted() {
    [only] => "Look for a scrap of {only}."
    [first, second] => "Look for scraps of {first} and {second}."
    else => panic("main pieces that are apart can't both be at one spot")
  }
}

// The lines, the rings and the stages share their numbers.
fn list_reasons(puzzle: Puzzle, steps: [Clue], level: Level?) -> List<Html> {
  var sentences: List<Text> = ["{name(steps[0].earlier)} fell on the bare desk."]
  sentences += steps.map(explain)
  pitch = min(10.0, 97.0 / F64(sentences.size))
  List.filled_by(sentences.size, i => {
    at = point(127.0, 40.0 + pitch * F64(i))
    row: Html = "{placed(at, 0.7, badge(i + 1))}{line(at + point(5.5, 1.4), 4.0, sentences[i])}"
    if level == Level.hard and i > 0 and difficulties(puzzle)[i - 1] is :tricky {
      return "{row}{line(at + point(5.5, 5.4), 3.2, scrap_tip(puzzle, steps[i - 1]))}"
    }

    row
  })
}

fn badge(step: Int) -> Html {
  (baseline, size) = if step < 10 { (1.9, 5.4) } else { (1.6, 4.5) }
  """
    <circle r="{badge_radius}" fill="{highlight}" stroke="#fff" stroke-width=".5"/>
    <g fill="#fff" font-weight="bold">{centered(point(0.0, baseline), size, "{step}")}</g>
    """
}

// The labels go over the rings, which might hide part of a letter.
fn draw_rings(puzzle: Puzzle, steps: [Clue]) -> List<Html> {
  rings = steps.map(clue => clue.at)
  var drawings = rings.map(center => placed(center, 1.0, draw_ring(center, rings)))
  drawings += draw_labels(puzzle.labels)

  var taken = puzzle.labels.map(label => label.at) + rings
  for i, center in rings {
    best = number_spot(center, rings, taken.filter(spot => spot != center))
    drawings.push(placed(best, 1.0, badge(i + 2)))
    taken.push(best)
  }

  drawings
}

// A number goes on the side of its ring that's furthest from anything else. In a crowd that side
// may be nearer to another ring, so any side that isn't, and that hides nothing, is better.
fn number_spot(center: Point, rings: [Point], others: [Point]) -> Point {
  for step_degrees in [30, 5] {
    plain = spots_around(center, step_degrees).filter(spot => {
      rings.all(ring => distance(spot, ring) >= distance(spot, center))
        and elbow_room(spot, others) >= badge_radius + label_radius
    })

    if plain.max_by(spot => elbow_room(spot, others)) is some(best) { return best }
  }

  spots_around(center, 30).max_by(spot => elbow_room(spot, others))
    else panic("every clue is on the desk")
}

fn spots_around(center: Point, step_degrees: Size) -> List<Point> {
  around = List.filled_by(360 / step_degrees, step => {
    center + heading(F64(step * step_degrees).to_radians()) * (ring_radius + 3.5)
  })

  around.filter(spot => desk().distance_to(spot) < -3.0)
}

fn elbow_room(spot: Point, others: [Point]) -> F64 {
  others.map(other => distance(spot, other)).min() else F64.infinity()
}

fn draw_stages(puzzle: Puzzle) -> List<Html> {
  count = puzzle.answer.size
  columns = if count <= 4 { 2 } else if count <= 9 { 3 } else if count <= 12 { 4 } else { 5 }
  rows = count.ceil_div(columns)
  scale = min(
    ((desk_width + gutter) / F64(columns) - gutter) / desk_width,
    (stages_height / F64(rows) - caption_height) / desk_height,
  )
  size = point(desk_width, desk_height) * scale
  pitch = size + point(gutter, caption_height)
  first = point((page_width + gutter - pitch.x * F64(columns)) / 2.0, stages_top)

  var panels = List<Html>()
  for turn, event in puzzle.answer {
    corner = first + pitch * point(F64(turn % columns), F64(turn / columns))
    verb = if event is :cat { "walks" } else { "falls" }
    caption =
      centered(corner + point(size.x / 2.0, size.y + 4.8), 3.6, "{turn + 1}. {name(event)} {verb}")
    panels.push(
      "<g class=\"stage\">{placed(corner, scale, draw_stage(puzzle, turn, scale))}{caption}</g>\n"
    )
  }

  panels
}

// Draws the desk just after one event. A sheet that has just fallen gets a bold line and the
// largest label. The others' letters can still be read when the picture is drawn at `scale`.
fn draw_stage(puzzle: Puzzle, turn: Size, scale: F64) -> Html {
  stage = puzzle.pile.stage(turn + 1)
  fallen = stage.sheets.size
  size = max(letter_size, min_letter_size / scale)
  if puzzle.answer[turn] is :cat {
    return "{draw_desk(stage, [])}{draw_labels(puzzle.labels[..fallen], size)}"
  }

  newest = stage.sheets[fallen - 1]
  """
    {draw_desk(stage, [])}
    <path fill="none" stroke="{highlight}" stroke-width="2" d="{polygons_path([newest.outline()])}"/>
    {draw_labels(puzzle.labels[..fallen - 1], size)}
    {placed(newest.center, 2.8, draw_label(Label { letter: newest.letter, at: point(0.0, 0.0) }))}
    """
}

// The key's small pictures, which rebuild the pile one event at a time.
import markup
import ./geometry { point }
import ./labels { Label }
import ./layout { centered, page_width, placed }
import ./picture { draw_desk, draw_label, draw_labels, letter_size, polygons_path }
import ./pile { desk_height, desk_width }
import ./puzzle { Puzzle }
import ./ring { highlight }
import ./wording { name }

const stages_top = 140.0
const stages_height = 146.0
const caption_height = 9.0
const gutter = 4.0

// This is 6 points, with a little over for rounding.
const min_letter_size = 2.125

pub fn draw_stages(puzzle: Puzzle) -> List<Html> {
  count = puzzle.answer.size
  columns = if count <= 4 { 2 } else if count <= 9 { 3 } else if count <= 12 { 4 } else { 5 }
  rows = count.ceil_div(columns)
  scale = min(
    ((desk_width + gutter) / F64(columns) - gutter) / desk_width,
    (stages_height / F64(rows) - caption_height) / desk_height,
  )
  size = point(desk_width, desk_height) * scale
  pitch = size + point(gutter, caption_height)
  first = point((page_width + gutter - pitch.x * F64(columns)) / 2.0, stages_top)

  var panels = List<Html>()
  for turn, event in puzzle.answer {
    corner = first + pitch * point(F64(turn % columns), F64(turn / columns))
    verb = if event is :cat { "walks" } else { "falls" }
    caption =
      centered(corner + point(size.x / 2.0, size.y + 4.8), 3.6, "{turn + 1}. {name(event)} {verb}")
    panels.push(
      "<g class=\"stage\">{placed(corner, scale, draw_stage(puzzle, turn, scale))}{caption}</g>\n"
    )
  }

  panels
}

// Draws the desk just after one event. A sheet that has just fallen gets a bold line and the
// largest label. The others' letters can still be read when the picture is drawn at `scale`.
fn draw_stage(puzzle: Puzzle, turn: Size, scale: F64) -> Html {
  stage = puzzle.pile.stage(turn + 1)
  fallen = stage.sheets.size
  size = max(letter_size, min_letter_size / scale)
  if puzzle.answer[turn] is :cat {
    return "{draw_desk(stage, [])}{draw_labels(puzzle.labels[..fallen], size)}"
  }

  newest = stage.sheets[fallen - 1]
  """
    {draw_desk(stage, [])}
    <path fill="none" stroke="{highlight}" stroke-width="2" d="{polygons_path([newest.outline()])}"/>
    {draw_labels(puzzle.labels[..fallen - 1], size)}
    {placed(newest.center, 2.8, draw_label(Label { letter: newest.letter, at: point(0.0, 0.0) }))}
    """
}

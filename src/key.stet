// The page that rebuilds the pile in stages, and rings the clue that gives each step away.
import markup
import ./badge { badge_spots, draw_badge }
import ./evidence { Clue }
import ./geometry { point }
import ./layout { document, draw_cat, foot, line, margin, placed }
import ./picture { draw_desk, draw_labels }
import ./puzzle { Puzzle }
import ./ready { ReadyToPrint }
import ./reasons { reasons }
import ./ring { draw_ring }
import ./stages { draw_stages }
import ./wording { Explanation, answer_line, explanations }

pub fn page(ready: ReadyToPrint) -> Text {
  ReadyToPrint { puzzle, seed, level } = ready
  steps = reasons(puzzle, level)
  ringed: Html = "{draw_desk(puzzle.pile, [])}{draw_rings(puzzle, steps)}"
  body: Html = """
    <g id="answer" font-weight="bold">{line(point(margin, 30.0), 5.5, answer_line(puzzle))}</g>
    {placed(point(margin, 36.0), 0.57, ringed)}
    {draw_cat(point(181.0, 28.0), 0.7)}
    {list_explanations(explanations(puzzle, steps, level))}
    {draw_stages(puzzle)}
    """
  document("How the mess was made", body, foot(seed, puzzle.pile.sheets.size, level))
}

// The lines, the rings and the stages share their numbers.
fn list_explanations(said: [Explanation]) -> List<Html> {
  pitch = min(10.0, 97.0 / F64(said.size))
  List.filled_by(said.size, i => {
    at = point(127.0, 40.0 + pitch * F64(i))
    row: Html =
      "{placed(at, 0.7, draw_badge(i + 1))}{line(at + point(5.5, 1.4), 4.0, said[i].sentence)}"
    tip = said[i].tip else return row
    "{row}{line(at + point(5.5, 5.4), 3.2, tip)}"
  })
}

// The labels go over the rings, which might hide part of a letter.
fn draw_rings(puzzle: Puzzle, steps: [Clue]) -> List<Html> {
  rings = steps.map(clue => clue.at)
  var drawings = rings.map(center => placed(center, 1.0, draw_ring(center, rings)))
  drawings += draw_labels(puzzle.labels)
  for i, spot in badge_spots(rings, puzzle.labels) {
    drawings.push(placed(spot, 1.0, draw_badge(i + 2)))
  }

  drawings
}

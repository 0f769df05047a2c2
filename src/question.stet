// The page that asks for the order and the moment of the walk.
import markup
import ./geometry { Point, point }
import ./layout { centered, document, draw_cat, foot, line, margin, page_width, placed }
import ./picture { draw_desk, draw_view, ink_color, number }
import ./pile { Pile, Print, Sheet, desk_width }
import ./rating { Level }
import ./ready { ReadyToPrint }
import ./sticker { Sticker, sticker_radius }
import ./view { View }

// At this size, the story's longest line stops short of the cat.
const story_size = 3.5

pub fn page(ready: ReadyToPrint) -> Text {
  ReadyToPrint { puzzle, seed, level } = ready
  count = puzzle.pile.sheets.size
  desk_corner = point(margin, 41.0)
  body: Html = """
    {draw_level(level)}{draw_story(count, level)}
    <g id="pile">{placed(desk_corner, 1.0, draw_desk(puzzle.pile, puzzle.labels))}</g>
    {draw_cat(point(176.0, 39.0), 1.0)}{draw_sticker(puzzle.view.sticker, desk_corner)}
    {Hint.all.map(draw_hint)}
    <g font-weight="bold">
    {centered(point(page_width / 2.0, 249.0), 5.2, "In what order did the sheets fall? And when did Smudge walk?")}
    </g>
    {centered(point(page_width / 2.0, 255.5), 3.9, "Write the letters in order, and draw a paw in the box for Smudge’s turn.")}
    {answer_boxes(puzzle.answer.size)}
    """
  document("Papers on the Desk", body, foot(seed, count, level))
}

fn draw_level(level: Level?) -> Html {
  asked = level else return ""
  """
    <rect x="124" y="13" width="37" height="8.4" rx="4.2" fill="#ead3ab"/>
    <g font-weight="bold">{centered(point(142.5, 18.6), 4.0, "Level: {asked.name}")}</g>
    """
}

// It's dark and plain, where a sheet has a pattern and a label is white.
fn draw_sticker(wanted: Sticker?, desk_corner: Point) -> Html {
  sticker = wanted else return ""
  face: Html = """
    <circle r="{sticker_radius}" fill="#a3123a"/>
    <g fill="#fff" font-weight="bold">
    {centered(point(0.0, -1.6), 5.5, "Answer on")}
    {centered(point(0.0, 5.4), 5.5, "page {sticker.page}")}
    </g>
    """
  "<g id=\"sticker\">{placed(desk_corner + sticker.center, 1.0, face)}</g>\n"
}

// A hard puzzle's lines move closer together, to fit one more above the desk.
fn draw_story(count: Size, level: Level?) -> Html {
  is_hard = level == Level.hard
  (top, pitch) = if is_hard { (28.2, 4.9) } else { (29.0, 5.5) }
  opening =
    "What a mess! These {count} sheets fell on the desk, one after another. Partway through,"
  story: Html = """
    {line(point(margin, top), story_size, opening)}
    {line(point(margin, top + pitch), story_size, "Smudge the cat spilled the ink and walked over whatever was on top.")}
    """
  if not is_hard { return story }

  tip = "A sheet may peep out in more than one place. Match the patterns!"
  "{story}<g font-weight=\"bold\">{line(point(margin, top + 2.0 * pitch), story_size, tip)}</g>"
}

table Hint    | seen: Str               | meaning: Str {
  overlap     | "A sheet on top?"       | "It fell later."
  print_on    | "A print on a sheet?"   | "The sheet came first."
  print_under | "A sheet over a print?" | "Smudge came first."
}

// A tiny pile that shows the hint, in a frame of 28 by 26.
fn Hint.example(self) -> Pile {
  lower = Sheet {
    letter: 'A',
    pattern: :dots,
    center: point(11.5, 12.0),
    width: 15.0,
    height: 17.0,
    angle: -0.2,
  }

  upper = Sheet {
    letter: 'B',
    pattern: :waves,
    center: point(17.0, 14.5),
    width: 12.0,
    height: 15.0,
    angle: 0.4,
  }

  pile = Pile { sheets: [lower, upper], cat_turn: 1, spill: point(0.0, 0.0), prints: [] }
  prints: List<Print> = [Print { center: point(11.0, 12.0), angle: -1.3 }]
  match self {
    :overlap => pile
    :print_on => Pile { ..pile, sheets: [lower], prints }
    :print_under => Pile { ..pile, sheets: [upper], cat_turn: 0, prints }
  }
}

fn draw_hint(hint: Hint) -> Html {
  example: Html = """
    <rect width="28" height="26" rx="2" fill="#ead3ab"/>
    {draw_view(View(hint.example()))}
    """
  corner = point(margin + 63.0 * F64(Int(hint)), 216.5)
  """
    {placed(corner, 0.8, example)}
    <g font-weight="bold">{line(corner + point(24.5, 9.0), 3.4, hint.seen)}</g>
    {line(corner + point(24.5, 14.0), 3.4, hint.meaning)}
    """
}

fn answer_boxes(count: Size) -> List<Html> {
  pitch = min(19.0, desk_width / F64(count))
  side = number(pitch - 2.0)
  List.filled_by(count, turn => {
    caption = if turn == 0 { "first" } else if turn == count - 1 { "last" } else { "{turn + 1}" }
    box: Html = """
      <rect class="box" x="{number(1.0 - pitch / 2.0)}" width="{side}" height="{side}" rx="2"
        fill="#fff" stroke="{ink_color}" stroke-width=".5"/>
      {centered(point(0.0, pitch + 2.5), 3.4, caption)}
      """
    placed(point(page_width / 2.0 + pitch * (F64(turn) - F64(count - 1) / 2.0), 260.5), 1.0, box)
  })
}

// What the puzzle's page and the key's page have in common. Both are A4, in millimeters.
//
// The words have to fit in DejaVu Sans, which often stands in for Arial and is wider.
import markup
import ./geometry { Point, point }
import ./picture { coordinates, definitions, ink_color, number }
import ./rating { Level }

const cat: Html = embed "art/cat.html"

pub const page_width = 210.0
pub const margin = 12.0

pub fn document(title: Str, body: Html, footer: Str) -> Text {
  svg: Html = """
    <svg xmlns="http://www.w3.org/2000/svg" width="210mm" height="297mm" viewBox="0 0 210 297"
      font-family="Arial, Helvetica, sans-serif" fill="{ink_color}">
    <title>{title}</title>
    {definitions()}
    <rect width="210" height="297" fill="#fffdf7"/>
    <text x="{margin}" y="21" font-size="10" font-weight="bold">{title}</text>
    {body}
    {centered(point(page_width / 2.0, 290.0), 2.8, footer)}
    </svg>
    """
  svg.xml() + "\n"
}

// Has all that's needed to make the puzzle again.
pub fn foot(seed: u64, sheet_count: Size, level: Level?) -> Text {
  words = "Puzzle {seed}, with {sheet_count} sheets"
  if level is some(asked) { "{words}, {asked.name}" } else { words }
}

pub fn line(start: Point, size: F64, words: Str) -> Html {
  "<text x=\"{number(start.x)}\" y=\"{number(start.y)}\" font-size=\"{size}\">{words}</text>\n"
}

pub fn centered(middle: Point, size: F64, words: Str) -> Html {
  "<g text-anchor=\"middle\">{line(middle, size, words)}</g>"
}

pub fn placed(origin: Point, scale: F64, drawing: Html) -> Html {
  "<g transform=\"translate({coordinates(origin)}) scale({number(scale)})\">\n{drawing}</g>\n"
}

// The cat peers over a ledge at `chin`.
pub fn draw_cat(chin: Point, scale: F64) -> Html { placed(chin, scale, cat) }

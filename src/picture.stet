// Draws a pile as SVG, from its visible pieces alone. They don't overlap, so the sheets can go in
// alphabetical order, and the file doesn't list the answer.
import markup
import ./geometry { Point, Polygon, Segment, point }
import ./labels { Label, label_radius, room_needed }
import ./pile { Pile, desk_height, desk_width }
import ./view { SheetView, View, uncovered }

const patterns: Html = embed "art/patterns.html"
const desk_art: Html = embed "art/desk.html"

// Outlines have the ink's color too, so that a print across an edge looks whole.
pub const ink_color = "#22204a"

pub const letter_size = 6.2

// The shapes that the pictures refer to. A document needs them once.
pub fn definitions() -> Html { "<defs>\n{patterns}{desk_art}</defs>\n" }

pub fn number(value: F64) -> Text { value.to_fixed(3).without_trailing_zeros() }

pub fn coordinates(spot: Point) -> Text { "{number(spot.x)} {number(spot.y)}" }

pub fn draw_desk(pile: Pile, labels: [Label]) -> Html {
  """
    <use href="#desk"/>
    {draw_bottle(pile)}
    {draw_view(View(pile))}
    {draw_labels(labels)}
    <rect width="{desk_width}" height="{desk_height}" fill="none" stroke="#a87c4a" stroke-width="1.2" rx="1"/>
    """
}

// The bottle stands in its corner until the cat knocks it over.
fn draw_bottle(pile: Pile) -> Html {
  place = "translate({coordinates(pile.spill)})"
  first = pile.prints.first() else return "<use href=\"#bottle\" transform=\"{place}\"/>"
  "<use href=\"#spill\" transform=\"{place} rotate({number(first.angle.to_degrees())})\"/>"
}

pub fn draw_view(view: View) -> Html {
  sheets = view.sheets.sorted_by(shown => shown.sheet.letter)
  edges = segments_path(sheets.flat_map(shown => shown.edges))
  prints = polygons_path(view.prints.flat_map(shown => shown.pieces))
  """
    {sheets.map(draw_paper)}
    <path fill="{ink_color}" fill-opacity=".2" d="{polygons_path(shadows(view))}"/>
    <path fill="none" stroke="{ink_color}" stroke-width=".45" stroke-linecap="round" d="{edges}"/>
    <path class="prints" fill="{ink_color}" d="{prints}"/>
    """
}

// The pieces are drawn in the sheet's own frame, so that its pattern turns with it.
fn draw_paper(shown: SheetView) -> Html {
  sheet = shown.sheet
  upright = polygons_path(shown.pieces.map(piece => piece.placed(point(0.0, 0.0), -sheet.angle)))
  turn = "rotate({number(sheet.angle.to_degrees())})"
  "<path class=\"paper\" fill=\"url(#{sheet.pattern})\" transform=\"{turn}\" d=\"{upright}\"/>\n"
}

fn shadows(view: View) -> List<Polygon> {
  outlines = view.sheets.map(shown => shown.sheet.outline())
  var pieces = List<Polygon>()
  for layer, outline in outlines {
    pieces += uncovered([outline.placed(point(0.7, 0.9), 0.0)], outlines[layer..])
  }

  pieces.sorted_by(piece => piece.corners[0].x)
}

pub fn draw_labels(labels: [Label], size: F64 = letter_size) -> List<Html> {
  labels.sorted_by(label => label.letter).map(label => draw_label(label, size))
}

// `baseline` is how far the letter's foot is below the disc's middle.
data LabelStyle { radius: F64, rim_width: Str, baseline: F64, weight: Str }

// The disc grows with its letter, but only within the room that every label has. The letters in the
// stages of twelve sheets are too large for that. To fit, they're thinner, do without the rim, and
// sit higher for the sake of a J's tail.
fn label_style(size: F64) -> LabelStyle {
  enlarged = size / letter_size
  radius = label_radius * enlarged
  half_rim = 0.2
  if radius + half_rim <= room_needed {
    LabelStyle { radius, rim_width: ".4", baseline: 2.2 * enlarged, weight: "bold" }
  } else {
    LabelStyle { radius: room_needed, rim_width: "0", baseline: 2.0 * enlarged, weight: "normal" }
  }
}

pub fn draw_label(label: Label, size: F64 = letter_size) -> Html {
  LabelStyle { radius, rim_width, baseline, weight } = label_style(size)
  """
    <g class="label" transform="translate({coordinates(label.at)})">
      <circle r="{number(radius)}" fill="#fff" stroke="{ink_color}" stroke-width="{rim_width}"/>
      <text y="{number(baseline)}" font-size="{number(size)}" font-weight="{weight}" text-anchor="middle">{label.letter}</text>
    </g>
    """
}

pub fn polygons_path(polygons: [Polygon]) -> Text {
  polygons.map(polygon => "M{polygon.corners.map(coordinates).join("L")}Z").join("")
}

fn segments_path(segments: [Segment]) -> Text {
  segments.map(segment => "M{coordinates(segment.from)}L{coordinates(segment.to)}").join("")
}

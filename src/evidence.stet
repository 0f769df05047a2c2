// Gathers what a reader can tell about the order by looking.
//
// Two sheets that merely meet along a line aren't a clue, since that line could be the edge of
// either. The reader has to see a corner, or one edge running on where another one stops.
import ./geometry { Disc, Point, Segment, distance, total_area }
import ./labels { Label, label_radius }
import ./pile { Event, Sheet, desk, print_radius }
import ./trail { spill_radius }
import ./view { PrintView, SheetView, View }

// Sheets that share less than this, in square millimeters, only seem to touch.
const min_overlap_area = 80.0

// Nothing else may be this close to the spot where an overlap shows.
pub const clear_radius = 6.0

// Edges that cross at a smaller angle leave a sliver. At a larger one they look square, as if the
// sheets lay side by side.
const min_crossing_degrees = 30.0
const max_crossing_degrees = 80.0

// To know a sheet by its pattern, the reader needs this much clean paper near the clue.
const min_patch_area = 90.0
const patch_radius = 12.0

// Any part of a print that a clue depends on is at least this share of a whole print.
const min_ink_share = 1.0 / 3.0

// A sheet's edge has to cut through this length of ink, and not just slip between the pads.
const min_cut_length = 4.0

pub type Sign =
  | corner       // The later sheet's corner lies on the earlier sheet.
  | crossing     // The earlier sheet's edge disappears under the later sheet.
  | print_on     // A print is on the sheet.
  | print_under  // The sheet hides part of a print.

// A draft may have fewer clues than a reader finds. The search keeps to those, since any others
// would give seeds different piles.
pub type Status =
  | draft     // An overlap counts if it's clear of a circle around each print that shows.
  | finished  // It need only be clear of the ink that shows. This is the reader's rule.

pub data Clue {
  earlier: Event,
  later: Event,
  sign: Sign,
  at: Point,
  ink_area: F64 = 0.0,  // How much of a print shows on the sheet. Only `print_on` has any.
}

// If the event is a sheet, it shows 90 square millimeters of clean paper within 12 mm of the spot.
// The sizes are written out, so that a slip in a constant breaks the proof.
spec fn is_known_at(view: View, labels: [Label], event: Event, spot: Point) -> Bool {
  event == Event.cat or any paper in view.sheets {
    event == Event.sheet(paper.sheet.letter)
      and clean_area(view, labels, paper, Disc { center: spot, radius: 12.0 }) >= 90.0
  }
}

spec fn are_sheets_known(view: View, labels: [Label], clue: Clue) -> Bool {
  is_known_at(view, labels, clue.earlier, clue.at)
    and is_known_at(view, labels, clue.later, clue.at)
}

pub spec fn avoids_sticker(view: View, spot: Point) -> Bool {
  if view.sticker is some(sticker) { distance(sticker.center, spot) - 18.0 >= 6.2 } else { true }
}

pub fn gather(view: View, labels: [Label], status: Status) -> List<Clue> {
  claim every clue in result { avoids_sticker(view, clue.at) }
  claim every clue in result { are_sheets_known(view, labels, clue) }
  claim every clue in result {
    if clue.earlier == Event.cat or clue.later == Event.cat {
      any ink in view.prints { ink.step > 0 and identical(clue.at, ink.print.center) }
    } else {
      distance(view.spill, clue.at) >= 20.0
    }
  }

  var clues = List<Clue>()
  for upper, shown in view.sheets {
    invariant every clue in clues { are_sheets_known(view, labels, clue) }

    for lower in 0..upper {
      found = overlap_signs(view.sheets[lower].sheet, shown.sheet)
      clues += found.filter(clue => is_in_plain_sight(view, labels, status, lower, upper, clue.at))
    }

    inked = view.prints.filter_map(print => ink_clue(shown, print))
    clues += inked.filter(
      clue => is_uncovered(view, clue.at) and is_recognizable(view, labels, shown, clue.at)
    )
  }

  clues
}

// A sticker mustn't touch a clue's print, or come any nearer to an overlap.
fn is_uncovered(view: View, spot: Point) -> Bool {
  sticker = view.sticker else return true
  sticker.distance_to(spot) >= print_radius
}

// Returns the clues that two sheets would give if they were alone on the desk.
fn overlap_signs(lower: Sheet, upper: Sheet) -> List<Clue> {
  claim every clue in result {
    clue.earlier == Event.sheet(lower.letter) and clue.later == Event.sheet(upper.letter)
  }

  (earlier, later) = (Event.sheet(lower.letter), Event.sheet(upper.letter))
  (below, above) = (lower.outline(), upper.outline())
  overlap = below.inside(above) else return []
  if overlap.area() < min_overlap_area { return [] }

  deep_corners = above.corners.filter(corner => below.distance_to(corner) <= -clear_radius)
  var clues = deep_corners.map(at => Clue { earlier, later, sign: :corner, at })
  for top in above.edges() {
    for bottom in below.edges() {
      if bold_crossing(top, bottom) is some(at) {
        clues.push(Clue { earlier, later, sign: :crossing, at })
      }
    }
  }

  clues
}

// Returns where two edges cross, if they do so at a clear slant and both run well past that spot.
fn bold_crossing(a: Segment, b: Segment) -> Point? {
  spot = try a.crossing(b)
  degrees = a.direction().dot(b.direction()).abs().acos().to_degrees()
  is_slanted = min_crossing_degrees <= degrees <= max_crossing_degrees
  runs_past = [a.from, a.to, b.from, b.to].all(end => distance(end, spot) >= clear_radius)
  if is_slanted and runs_past { spot } else { none }
}

// Whether two layers can be made out around a spot, with no label, ink or third sheet in the way.
fn is_in_plain_sight(
  view: View,
  labels: [Label],
  status: Status,
  lower: Size,
  upper: Size,
  spot: Point,
) -> Bool {
  claim if result {
    distance(view.spill, spot) >= 20.0 and avoids_sticker(view, spot)
  }

  claim if result {
    is_recognizable(view, labels, view.sheets[lower], spot)
      and is_recognizable(view, labels, view.sheets[upper], spot)
  }

  for layer in lower + 1..view.sheets.size {
    if layer != upper and intrudes(view.sheets[layer], spot) { return false }
  }

  labels.all(label => distance(label.at, spot) >= clear_radius + label_radius)
    and view.prints.all(ink => is_clear_of(ink, status, spot))
    and distance(view.spill, spot) >= clear_radius + spill_radius
    and is_uncovered(view, spot)
    and is_recognizable(view, labels, view.sheets[lower], spot)
    and is_recognizable(view, labels, view.sheets[upper], spot)
}

fn is_clear_of(ink: PrintView, status: Status, spot: Point) -> Bool {
  distance(ink.print.center, spot) >= clear_radius + print_radius
    or (status is :finished and ink.pieces.all(piece => piece.distance_to(spot) >= clear_radius))
}

fn is_recognizable(view: View, labels: [Label], paper: SheetView, spot: Point) -> Bool {
  claim result == (clean_area(view, labels, paper, Disc { center: spot, radius: 12.0 }) >= 90.0)

  clean_area(view, labels, paper, Disc { center: spot, radius: patch_radius }) >= min_patch_area
}

// Returns how much of a sheet shows in a patch, with no ink or label on it. Nothing is subtracted
// twice, since a walk's prints don't touch, and a label is on its own sheet and clear of ink.
fn clean_area(view: View, labels: [Label], paper: SheetView, patch: Disc) -> F64 {
  var area = patch.area_of(paper.pieces)
  for ink in view.prints {
    if distance(ink.print.center, patch.center) < patch.radius + print_radius {
      area -= patch.area_of(paper.parts_shown_of(ink.pieces))
    }
  }

  if labels.first_where(label => label.letter == paper.sheet.letter) is some(own) {
    area -= patch.area_shared_with(Disc { center: own.at, radius: label_radius })
  }

  area
}

fn intrudes(other: SheetView, spot: Point) -> Bool {
  other.sheet.outline().contains(spot)
    or other.edges.any(edge => edge.distance_to(spot) < clear_radius)
}

fn ink_clue(paper: SheetView, ink: PrintView) -> Clue? {
  claim if result is some(clue) { ink.step > 0 and identical(clue.at, ink.print.center) }
  claim if result is some(clue) {
    every event in [clue.earlier, clue.later] {
      event == Event.cat or event == Event.sheet(paper.sheet.letter)
    }
  }

  // The first print almost touches the puddle, and can pass for a splash.
  if ink.step == 0 { return none }

  at = ink.print.center
  if paper.sheet.outline().distance_to(at) > print_radius { return none }
  if desk().distance_to(at) > -print_radius { return none }

  pads = ink.print.pads()
  noticeable = min_ink_share * total_area(pads)
  sheet = Event.sheet(paper.sheet.letter)
  ink_area = paper.area_shown_of(ink.pieces)
  if ink_area >= noticeable {
    return Clue { earlier: sheet, later: :cat, sign: :print_on, at, ink_area }
  }

  // The reader sees some of the print, and clean paper where the rest of it should be.
  missing = paper.area_shown_of(pads) - ink_area
  showing = total_area(ink.pieces)
  if missing < noticeable or showing < noticeable { return none }

  // If a second sheet hid some of it too, this one's edge might not touch any ink that shows.
  if missing + showing < 0.999 * total_area(pads) { return none }

  cuts = paper.edges.flat_map(edge => pads.filter_map(pad => edge.inside(pad)))
  if cuts.sum(cut => cut.length()) < min_cut_length { return none }
  Clue { earlier: :cat, later: sheet, sign: :print_under, at }
}

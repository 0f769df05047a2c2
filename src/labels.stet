// Finds a place for each sheet's letter on the part of it that shows.
import ./geometry { Point, distance, heading, point }
import ./pile { Sheet, print_radius }
import ./view { View }

pub const label_radius = 4.5

// A rim of the sheet's pattern has to show all around its label.
pub const room_needed = label_radius + 2.5

pub data Label { letter: Char, at: Point }

// The sheet shows at the spot, and its own edge, the later sheets over it and every print are more
// than 7 mm away. That's a label of 9 mm across, with 2.5 mm all around it.
pub spec fn has_room(view: View, layer: Size, spot: Point) -> Bool {
  outline = view.sheets[layer].sheet.outline()
  view.sheets[layer].shows_at(spot)
    and -outline.distance_to(spot) > 7.0
    and every later in view.sheets[layer + 1..] {
      if later.sheet.outline().overlaps(outline) { later.sheet.outline().distance_to(spot) > 7.0 }
    }
    and every shown in view.prints { distance(shown.print.center, spot) - print_radius > 7.0 }
}

// Returns a label for each sheet of the view, or none if some sheet shows too little to carry one.
pub fn place_labels(view: View) -> List<Label>? {
  claim if result is some(labels) { labels.size == view.sheets.size }
  claim if result is some(labels) {
    every layer, label in labels { label.letter == view.sheets[layer].sheet.letter }
  }

  claim if result is some(labels) {
    every layer, label in labels { has_room(view, layer, label.at) }
  }

  var labels = List<Label>()
  for layer, shown in view.sheets {
    labels.push(Label { letter: shown.sheet.letter, at: try roomiest_spot(view, layer) })
  }

  labels
}

fn roomiest_spot(view: View, layer: Size) -> Point? {
  claim if result is some(spot) { has_room(view, layer, spot) }

  sheet = view.sheets[layer].sheet
  outline = sheet.outline()
  covers = view.sheets[layer + 1..]
    .map(later => later.sheet.outline())
    .filter(cover => cover.overlaps(outline))
  var best: Point? = none, most_room = room_needed
  for spot in grid_on(sheet) {
    invariant most_room >= 7.0
    invariant if best is some(kept) { has_room(view, layer, kept) }

    if not view.sheets[layer].shows_at(spot) { continue }
    var room = -outline.distance_to(spot)
    for done, cover in covers {
      invariant if room > 7.0 {
        -outline.distance_to(spot) > 7.0
          and every other in covers[..done] { other.distance_to(spot) > 7.0 }
      }

      room = min(room, cover.distance_to(spot))
    }

    // Even a print's hidden part is avoided, or the label might seem to be what hides it.
    for done, shown in view.prints {
      invariant if room > 7.0 {
        -outline.distance_to(spot) > 7.0 and every other in covers { other.distance_to(spot) > 7.0 }
      }

      invariant if room > 7.0 {
        every other in view.prints[..done] {
          distance(other.print.center, spot) - print_radius > 7.0
        }
      }

      room = min(room, distance(shown.print.center, spot) - print_radius)
    }

    if room > most_room {
      best = spot
      most_room = room
    }
  }

  best
}

fn grid_on(sheet: Sheet) -> List<Point> {
  cells = 16
  turn = heading(sheet.angle)
  var spots = List<Point>()
  for row in 1..cells {
    for column in 1..cells {
      share = point(F64(column), F64(row)) / F64(cells) - 0.5
      spots.push(sheet.center + (share * point(sheet.width, sheet.height)).rotate(turn))
    }
  }

  spots
}

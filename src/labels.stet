// Finds a place for each sheet's letter on the part of it that shows.
import ./geometry { Point, Polygon, distance, heading, point }
import ./pile { Sheet, print_radius }
import ./view { View }

pub const label_radius = 4.5

// A rim of the sheet's pattern has to show all around its label.
pub const room_needed = label_radius + 2.5

pub data Label { letter: Char, at: Point }

// The sheet shows at the spot, and its own edge, the later sheets over it, every print and any
// sticker are more than 7 mm away. That's a label of 9 mm across, with 2.5 mm all around it.
pub spec fn has_room(view: View, layer: Size, spot: Point) -> Bool {
  outline = view.sheets[layer].sheet.outline()
  view.sheets[layer].shows_at(spot)
    and -outline.distance_to(spot) > 7.0
    and every later in view.sheets[layer + 1..] {
      if later.sheet.outline().overlaps(outline) { later.sheet.outline().distance_to(spot) > 7.0 }
    }
    and every shown in view.prints { distance(shown.print.center, spot) - print_radius > 7.0 }
    and if view.sticker is some(sticker) {
      distance(sticker.center, spot) - 18.0 > 7.0
    } else {
      true
    }
}

// Returns a label for each sheet of the view, or none if some sheet shows too little to carry one.
pub fn place_labels(view: View) -> List<Label>? {
  claim if result is some(labels) { labels.size == view.sheets.size }
  claim if result is some(labels) {
    every layer, label in labels { label.letter == view.sheets[layer].sheet.letter }
  }

  claim if result is some(labels) {
    every layer, label in labels { has_room(view, layer, label.at) }
  }

  var labels = List<Label>()
  for layer, shown in view.sheets {
    labels.push(Label { letter: shown.sheet.letter, at: try roomiest_spot(view, layer) })
  }

  labels
}

// Whether labels that were placed earlier all have room in this view.
pub fn still_fit(view: View, labels: [Label]) -> Bool {
  claim if result {
    every layer, label in labels { has_room(view, layer, label.at) }
  }

  for layer, label in labels {
    shown = view.sheets[layer]
    room = room_at(view, shown.sheet.outline(), covers_of(view, layer), label.at)
    if not (shown.shows_at(label.at) and room > room_needed) { return false }
  }

  true
}

fn roomiest_spot(view: View, layer: Size) -> Point? {
  claim if result is some(spot) { has_room(view, layer, spot) }

  sheet = view.sheets[layer].sheet
  outline = sheet.outline()
  covers = covers_of(view, layer)
  var best: Point? = none, most_room = room_needed
  for spot in grid_on(sheet) {
    invariant most_room >= 7.0
    invariant if best is some(kept) { has_room(view, layer, kept) }

    if not view.sheets[layer].shows_at(spot) { continue }
    room = room_at(view, outline, covers, spot)
    if room > most_room {
      best = spot
      most_room = room
    }
  }

  best
}

fn covers_of(view: View, layer: Size) -> List<Polygon> {
  outline = view.sheets[layer].sheet.outline()
  view.sheets[layer + 1..]
    .map(later => later.sheet.outline())
    .filter(cover => cover.overlaps(outline))
}

// Returns the distance from a spot on a sheet to the nearest thing that a label has to avoid.
fn room_at(view: View, outline: Polygon, covers: [Polygon], spot: Point) -> F64 {
  claim if result > 7.0 {
    -outline.distance_to(spot) > 7.0
      and (every cover in covers { cover.distance_to(spot) > 7.0 })
      and (every shown in view.prints { distance(shown.print.center, spot) - print_radius > 7.0 })
      and if view.sticker is some(sticker) { sticker.distance_to(spot) > 7.0 } else { true }
  }

  var room = -outline.distance_to(spot)
  for done, cover in covers {
    invariant if room > 7.0 {
      -outline.distance_to(spot) > 7.0
        and every other in covers[..done] { other.distance_to(spot) > 7.0 }
    }

    room = min(room, cover.distance_to(spot))
  }

  // Even a print's hidden part is avoided, or the label might seem to be what hides it.
  for done, shown in view.prints {
    invariant if room > 7.0 {
      every other in view.prints[..done] { distance(other.print.center, spot) - print_radius > 7.0 }
    }

    room = min(room, distance(shown.print.center, spot) - print_radius)
  }

  if view.sticker is some(sticker) { min(room, sticker.distance_to(spot)) } else { room }
}

fn grid_on(sheet: Sheet) -> List<Point> {
  cells = 16
  turn = heading(sheet.angle)
  var spots = List<Point>()
  for row in 1..cells {
    for column in 1..cells {
      share = point(F64(column), F64(row)) / F64(cells) - 0.5
      spots.push(sheet.center + (share * point(sheet.width, sheet.height)).rotate(turn))
    }
  }

  spots
}

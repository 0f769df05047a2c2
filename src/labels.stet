// Finds a place for each sheet's letter on the part of it that shows.
import ./geometry { Point, distance, heading, point }
import ./pile { Sheet, print_radius }
import ./view { View }

pub const label_radius = 4.5

// A rim of the sheet's pattern has to show all around its label.
const room_needed = label_radius + 2.5

pub data Label { letter: Char, at: Point }

// Returns a label for each sheet of the view, or none if some sheet shows too little to carry one.
pub fn place_labels(view: View) -> List<Label>? {
  claim if result is some(labels) { labels.size == view.sheets.size }
  claim if result is some(labels) {
    every layer, label in labels { label.letter == view.sheets[layer].sheet.letter }
  }

  var labels = List<Label>()
  for layer, shown in view.sheets {
    labels.push(Label { letter: shown.sheet.letter, at: try roomiest_spot(view, layer) })
  }

  labels
}

fn roomiest_spot(view: View, layer: Size) -> Point? {
  sheet = view.sheets[layer].sheet
  outline = sheet.outline()
  covers = view.sheets[layer + 1..]
    .map(later => later.sheet.outline())
    .filter(cover => cover.overlaps(outline))
  var best: Point? = none, most_room = room_needed
  for spot in grid_on(sheet) {
    if not view.sheets[layer].shows_at(spot) { continue }
    var room = -outline.distance_to(spot)
    for cover in covers { room = min(room, cover.distance_to(spot)) }

    // Even a print's hidden part is avoided, or the label might seem to be what hides it.
    for shown in view.prints {
      room = min(room, distance(shown.print.center, spot) - print_radius)
    }

    if room > most_room {
      best = spot
      most_room = room
    }
  }

  best
}

fn grid_on(sheet: Sheet) -> List<Point> {
  cells = 16
  turn = heading(sheet.angle)
  var spots = List<Point>()
  for row in 1..cells {
    for column in 1..cells {
      share = point(F64(column), F64(row)) / F64(cells) - 0.5
      spots.push(sheet.center + (share * point(sheet.width, sheet.height)).rotate(turn))
    }
  }

  spots
}

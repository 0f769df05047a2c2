// A slow model of the desk, which looks at one spot at a time and cuts no polygons.
import ./geometry { Point }
import ./pile { Pile, Sheet }

pub fn covers(sheet: Sheet, spot: Point) -> Bool {
  (x, y) = (spot.x - sheet.center.x, spot.y - sheet.center.y)
  (cos, sin) = (sheet.angle.cos(), sheet.angle.sin())
  (x * cos + y * sin).abs() < sheet.width / 2.0 and (y * cos - x * sin).abs() < sheet.height / 2.0
}

// The letter is none where the desk shows.
pub data Seen { letter: Char?, is_inky: Bool }

// Replays the events at one spot.
pub fn look(pile: Pile, spot: Point) -> Seen {
  var seen = Seen { letter: none, is_inky: false }
  for turn in 0..=pile.sheets.size {
    if turn == pile.cat_turn {
      nearby = pile.prints.filter(print => (print.center - spot).length() < 8.0)
      seen.is_inky = nearby.any(print => print.pads().any(pad => pad.contains(spot)))
    }

    if pile.sheets.get(turn) is some(sheet) and covers(sheet, spot) {
      seen = Seen { letter: sheet.letter, is_inky: false }
    }
  }

  seen
}

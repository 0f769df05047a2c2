// A slow model of the desk, which looks at one spot at a time and cuts no polygons.
import math { pi }
import ./geometry { Point, Polygon, heading, point }
import ./labels { Label }
import ./pile { Pile, Print, Sheet }

pub fn covers(sheet: Sheet, spot: Point) -> Bool {
  (x, y) = (spot.x - sheet.center.x, spot.y - sheet.center.y)
  (cos, sin) = (sheet.angle.cos(), sheet.angle.sin())
  (x * cos + y * sin).abs() < sheet.width / 2.0 and (y * cos - x * sin).abs() < sheet.height / 2.0
}

// Returns the distance to the sheet's outline, which is negative for a spot on the sheet.
pub fn clearance(sheet: Sheet, spot: Point) -> F64 {
  (x, y) = (spot.x - sheet.center.x, spot.y - sheet.center.y)
  (cos, sin) = (sheet.angle.cos(), sheet.angle.sin())
  past_side = (x * cos + y * sin).abs() - sheet.width / 2.0
  past_end = (y * cos - x * sin).abs() - sheet.height / 2.0
  if past_side > 0.0 and past_end > 0.0 {
    past_side.hypot(past_end)
  } else {
    max(past_side, past_end)
  }
}

// Returns spots all the way around a sheet's outline, starting each edge at its corner.
pub fn around(sheet: Sheet, spots_per_edge: Size) -> List<Point> {
  (cos, sin) = (sheet.angle.cos(), sheet.angle.sin())
  var spots = List<Point>()
  for step in 0..spots_per_edge {
    along = F64(step) / F64(spots_per_edge) - 0.5
    for (across, down) in [(along, -0.5), (0.5, along), (-along, 0.5), (-0.5, -along)] {
      (x, y) = (across * sheet.width, down * sheet.height)
      spots.push(sheet.center + point(x * cos - y * sin, x * sin + y * cos))
    }
  }

  spots
}

pub fn do_overlap(a: Sheet, b: Sheet) -> Bool {
  around(a, 100).any(spot => covers(b, spot)) or around(b, 100).any(spot => covers(a, spot))
}

pub fn is_on_desk(spot: Point) -> Bool { 0.0 <= spot.x <= 186.0 and 0.0 <= spot.y <= 170.0 }

// The letter is none where the desk shows.
pub data Seen { letter: Char?, is_inky: Bool }

// Replays the events at one spot.
pub fn look(pile: Pile, spot: Point) -> Seen {
  var seen = Seen { letter: none, is_inky: false }
  for turn in 0..=pile.sheets.size {
    if turn == pile.cat_turn {
      nearby = pile.prints.filter(print => (print.center - spot).length() < 8.0)
      seen.is_inky = nearby.any(print => print.pads().any(pad => pad.contains(spot)))
    }

    if pile.sheets.get(turn) is some(sheet) and covers(sheet, spot) {
      seen = Seen { letter: sheet.letter, is_inky: false }
    }
  }

  seen
}

pub fn is_ink(pads: [Polygon], spot: Point) -> Bool { pads.any(pad => pad.contains(spot)) }

// Returns spots spread evenly over a print's ink.
pub fn ink_spots(print: Print) -> List<Point> {
  pads = print.pads()
  sunflower(print.center, 6.5, 2000).filter(spot => is_ink(pads, spot))
}

// Returns spots spread evenly over a disk. Unlike a grid's, they don't line up with any edge.
pub fn sunflower(center: Point, radius: F64, count: Size) -> List<Point> {
  List.filled_by(count, i => {
    center + heading(2.399963 * F64(i)) * (radius * ((F64(i) + 0.5) / F64(count)).sqrt())
  })
}

pub fn share(spots: [Point], is_counted: fn(Point) -> Bool) -> F64 {
  F64(spots.count(is_counted)) / F64(spots.size)
}

// Returns how much of a sheet shows within 12 mm, with no ink or label on it. It counts spots, so
// it may be off by 2 square millimeters.
pub fn clean_paper(pile: Pile, labels: [Label], letter: Char, center: Point) -> F64 {
  clean = share(sunflower(center, 12.0, 3000), spot => {
    labels.all(label => (label.at - spot).length() > 4.5)
      and look(pile, spot) == Seen { letter, is_inky: false }
  })

  clean * pi * 12.0 * 12.0
}

// Hand-made and random piles for the tests, and the puzzles that they and seeds make.
import random
import ./geometry { Point, distance, point }
import ./goal { SheetCount }
import ./labels { Label }
import ./maker { make }
import ./pile { Pile, Print, Sheet }
import ./probe { clearance }
import ./puzzle { Puzzle }
import ./rating { Level }
import ./ready { ReadyToPrint }
import ./sticker { Sticker }

const spill = point(16.0, 16.0)

pub fn fair(pile: Pile) -> Puzzle { Puzzle.finished(pile) else panic("it was refused") }

pub fn made(seed: u64, count: SheetCount, level: Level? = none) -> Puzzle {
  make(seed, count, level)?.puzzle else panic("no puzzle")
}

pub fn square(letter: Char, x: F64, y: F64, side: F64 = 40.0, degrees: F64 = 0.0) -> Sheet {
  angle = degrees.to_radians()
  Sheet { letter, pattern: :dots, center: point(x, y), width: side, height: side, angle }
}

pub fn spanning(letter: Char, left: F64, top: F64, right: F64, bottom: F64) -> Sheet {
  middle = square(letter, (left + right) / 2.0, (top + bottom) / 2.0)
  Sheet { ..middle, width: right - left, height: bottom - top }
}

pub fn sticker_at(x: F64, y: F64) -> Sticker { Sticker { page: 34, center: point(x, y) } }

pub fn without_cat(sheets: [Sheet]) -> Pile {
  Pile { sheets, cat_turn: sheets.size, spill, prints: [] }
}

// Starts the walk off the desk, so that none of `prints` is its first.
pub fn mid_walk(prints: [Print]) -> List<Print> {
  [Print { center: point(-20.0, -20.0), angle: 0.0 }] + prints
}

pub fn with_print(sheets: [Sheet], cat_turn: Size, x: F64, y: F64) -> Pile {
  Pile { sheets, cat_turn, spill, prints: mid_walk([Print { center: point(x, y), angle: 0.0 }]) }
}

// A, then a print on it, and then B over the print's toes.
pub fn sandwich() -> Pile {
  with_print([square('A', 50.0, 50.0), square('B', 80.0, 60.0)], 1, 60.0, 55.0)
}

pub fn ready_sandwich() -> ReadyToPrint { ReadyToPrint(fair(sandwich()), 1, none) }

// B has a corner on A, which the tip of C cuts off. That leaves `gap` between the main pieces of A
// and B, or a neck if it's negative.
pub fn cut_upper(gap: F64) -> Pile {
  tip = square('C', 90.0 + (60.0 - gap) / F64(2).sqrt(), 110.0, 60.0, degrees: 45.0)
  without_cat([
    spanning('A', 30.0, 30.0, 130.0, 110.0),
    spanning('B', 90.0, 90.0, 120.0, 168.0),
    tip,
  ])
}

// B has a corner on the end of A, which C cuts off.
pub fn cut_lower() -> Pile {
  across = square('C', 105.0, 70.0, 50.0, degrees: 45.0)
  without_cat([
    spanning('A', 20.0, 40.0, 175.0, 80.0),
    spanning('B', 95.0, 65.0, 160.0, 140.0),
    across,
  ])
}

pub fn any_spot(edit rng: random.Rng) -> Point {
  point(40.0 + 70.0 * rng.float(), 40.0 + 70.0 * rng.float())
}

pub fn any_pile(edit rng: random.Rng) -> Pile {
  var pile = Pile { sheets: [], cat_turn: rng.below(7), spill: point(0.0, 0.0), prints: [] }
  for letter in "ABCDEF".chars {
    center = any_spot(edit rng)
    pile.sheets.push(square(letter, center.x, center.y, degrees: 360.0 * rng.float()))
    pile.prints.push(Print { center: any_spot(edit rng), angle: 7.0 * rng.float() })
  }

  pile
}

// Labels the sheets that have room, wherever the disc is on its own paper and clear of ink.
pub fn any_labels(edit rng: random.Rng, pile: Pile) -> List<Label> {
  var labels = List<Label>()
  for layer, sheet in pile.sheets {
    spots = List.filled_by(200, _ => any_spot(edit rng))
    at = spots.first_where(spot => {
      clearance(sheet, spot) < -4.5
        and pile.sheets[layer + 1..].all(later => clearance(later, spot) > 4.5)
        and pile.prints.all(print => distance(print.center, spot) > 4.5 + 6.2)
    }) else continue

    labels.push(Label { letter: sheet.letter, at })
  }

  labels
}

import random
import ./geometry { Point, point, rectangle, total_area }
import ./pile { Pile, Print }
import ./probe { clean_paper }
import ./samples { cut_lower, fair, made, mid_walk, square, without_cat }

// Returns where the key rings a print on a lone sheet, which runs from 30 to 110 each way.
fn ringed_of(centers: [Point]) -> Point {
  prints = mid_walk(centers.map(center => Print { center, angle: 0.0 }))
  pile = Pile { ..without_cat([square('A', 70.0, 70.0, 80.0)]), prints }
  reasons(fair(pile))[0].at
}

test "the key rings a whole print, and not the toes that reached the sheet first" {
  (toes, whole) = (point(29.0, 50.0), point(41.0, 58.0))
  expect ringed_of([toes]) == toes
  expect ringed_of([toes, whole]) == whole
}

test "the key rings the earliest print within 0.1 square millimeters of the inkiest" (seed: u32) {
  var rng = random.new(seed)

  // The cat walks down the left edge. Its heel sticks out by up to 0.3 mm, for near ties, or by
  // more.
  overhang = each(0.3, 4.0)
  centers = List.filled_by(5, step => point(34.6 - overhang * rng.float(), 40.0 + 14.0 * F64(step)))
  paper = rectangle(point(70.0, 70.0), 80.0, 80.0)
  inks = centers.map(center => {
    total_area(Print { center, angle: 0.0 }.pads().filter_map(pad => pad.inside(paper)))
  })

  most = inks.max() else panic("no prints")
  expect centers.find(ringed_of(centers)) == inks.find_where(ink => most - ink <= 0.1)
}

test "a tie is measured from the inkiest print, and not from a neighbor" {
  clues = [49.0, 49.09, 49.11, 49.2, 49.2].map(ink_area => {
    Clue { earlier: :sheet('A'), later: :cat, sign: :print_on, at: point(0.0, 0.0), ink_area }
  })

  expect best_clue(clues, :sheet('A'), :cat)?.ink_area == 49.11
}

test "of the prints that a sheet hides part of, the key rings the earliest" {
  (first, second) = each((29.0, 31.0), (31.0, 29.0))
  prints = [point(first, 50.0), point(second, 70.0)].map(center => Print { center, angle: 0.0 })
  pile = Pile {
    ..without_cat([square('A', 70.0, 70.0, 80.0)]),
    cat_turn: 0,
    prints: mid_walk(prints),
  }

  puzzle = fair(pile)
  expect puzzle.clues.size == 2 and reasons(puzzle)[0].at == prints[0].center
}

test "with a level, the key rings the earliest plain print, on a sheet or under it" {
  // The first print is at a scrap of A, and the other two are at its main piece.
  (cat_turn, y) = each((0, 40.0), (1, 47.0))
  var prints = [150.0, 55.0, 35.0].map(x => Print { center: point(x, y), angle: -1.57 })
  prints.push(Print { center: point(160.0, 120.0), angle: 0.0 })  // B hides its heel.
  puzzle = fair(Pile { ..cut_lower(), cat_turn, prints: mid_walk(prints) })
  expect reasons(puzzle)[0].at == prints[0].center
  expect reasons(puzzle, each(Level.all))[0].at == prints[1].center
}

test "no step rests on the splash beside the puddle" {
  set_time_limit(120s)
  (seed, count) = each((27, 7), (1000, 4))
  puzzle = made(u64(seed), count)
  expect reasons(puzzle).filter(clue => clue.at == puzzle.pile.prints[0].center) == []
}

test "no step needs a sheet whose pattern is lost under ink or a label" {
  set_time_limit(120s)
  (seed, count) = each((4572, 7), (1043, 9))
  puzzle = made(u64(seed), count)
  for clue in reasons(puzzle) {
    for event in [clue.earlier, clue.later] {
      :sheet(letter) = event else continue
      expect clean_paper(puzzle.pile, puzzle.labels, letter, clue.at) > 88.0
    }
  }
}

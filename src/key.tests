import random
import ./geometry { rectangle, total_area }
import ./pile { Pile, Print }
import ./probe { clean_paper }
import ./samples {
  cut_lower, cut_upper, fair, made, mid_walk, ready_sandwich, sandwich, square, without_cat,
}

fn sample() -> Puzzle { fair(sandwich()) }

test "the key gives the order, and a reason for each step" {
  expect answer_line(sample()) == "A, Smudge, B"
  expect reasons(sample()).map(explain) == ["Smudge left a print on A.", "B hides part of a print."]
  expect page(ready_sandwich()).count("class=\"stage\"") == 3
}

test "an overlap's sentence names the upper sheet first" {
  (upper, sentence) = each(
    (square('A', 80.0, 80.0), "A has a corner on top of B."),
    (square('A', 95.0, 65.0, 60.0, degrees: 20.0), "A lies across the edge of B."),
  )
  puzzle = fair(without_cat([square('B', 50.0, 50.0), upper]))
  expect reasons(puzzle).map(explain) == [sentence]
}

// Returns where the key rings a print on a lone sheet, which runs from 30 to 110 each way.
fn ringed_of(centers: [Point]) -> Point {
  prints = mid_walk(centers.map(center => Print { center, angle: 0.0 }))
  pile = Pile { ..without_cat([square('A', 70.0, 70.0, 80.0)]), prints }
  reasons(fair(pile))[0].at
}

test "the key rings a whole print, and not the toes that reached the sheet first" {
  (toes, whole) = (point(29.0, 50.0), point(41.0, 58.0))
  expect ringed_of([toes]) == toes
  expect ringed_of([toes, whole]) == whole
}

test "the key rings the earliest print within 0.1 square millimeters of the inkiest" (seed: u32) {
  var rng = random.new(seed)

  // The cat walks down the left edge. Its heel sticks out by up to 0.3 mm, for near ties, or by
  // more.
  overhang = each(0.3, 4.0)
  centers = List.filled_by(5, step => point(34.6 - overhang * rng.float(), 40.0 + 14.0 * F64(step)))
  paper = rectangle(point(70.0, 70.0), 80.0, 80.0)
  inks = centers.map(center => {
    total_area(Print { center, angle: 0.0 }.pads().filter_map(pad => pad.inside(paper)))
  })

  most = inks.max() else panic("no prints")
  expect centers.find(ringed_of(centers)) == inks.find_where(ink => most - ink <= 0.1)
}

test "a tie is measured from the inkiest print, and not from a neighbor" {
  clues = [49.0, 49.09, 49.11, 49.2, 49.2].map(ink_area => {
    Clue { earlier: :sheet('A'), later: :cat, sign: :print_on, at: point(0.0, 0.0), ink_area }
  })

  expect best_clue(clues, :sheet('A'), :cat)?.ink_area == 49.11
}

test "of the prints that a sheet hides part of, the key rings the earliest" {
  (first, second) = each((29.0, 31.0), (31.0, 29.0))
  prints = [point(first, 50.0), point(second, 70.0)].map(center => Print { center, angle: 0.0 })
  pile = Pile {
    ..without_cat([square('A', 70.0, 70.0, 80.0)]),
    cat_turn: 0,
    prints: mid_walk(prints),
  }

  puzzle = fair(pile)
  expect puzzle.clues.size == 2 and reasons(puzzle)[0].at == prints[0].center
}

test "with a level, the key rings the earliest plain print, on a sheet or under it" {
  // The first print is at a scrap of A, and the other two are at its main piece.
  (cat_turn, y) = each((0, 40.0), (1, 47.0))
  var prints = [150.0, 55.0, 35.0].map(x => Print { center: point(x, y), angle: -1.57 })
  prints.push(Print { center: point(160.0, 120.0), angle: 0.0 })  // B hides its heel.
  puzzle = fair(Pile { ..cut_lower(), cat_turn, prints: mid_walk(prints) })
  expect reasons(puzzle)[0].at == prints[0].center
  expect reasons(puzzle, each(Level.all))[0].at == prints[1].center
}

test "only a hard key names a scrap, and only for a tricky step" {
  (pile, tip) = each(
    (cut_lower(), "Look for a scrap of A."),
    (cut_upper(3.1), "Look for a scrap of B."),
    (cut_upper(2.9), ""),
  )
  puzzle = fair(pile)
  steps = reasons(puzzle, :hard)
  level = each(Level.all)
  rows = list_reasons(puzzle, steps, level).map(row => row.text())
  is_named = level is :hard and tip != ""
  expect rows.map(row => row.contains("Look for")) == [false, is_named, false]
  expect not is_named or rows[1].contains(">{tip}<")
}

test "each stage shows only what has happened by then" {
  stages = List.filled_by(3, turn => draw_stage(sample(), turn, 0.4).into_text())
  expect stages.map(stage => stage.count("class=\"paper\"")) == [1, 1, 2]
  expect stages.map(stage => stage.count("class=\"label\"")) == [1, 1, 2]
  expect stages.map(stage => stage.contains("#spill")) == [false, true, true]
}

test "no step rests on the splash beside the puddle" {
  set_time_limit(120s)
  (seed, count) = each((27, 7), (1000, 4))
  puzzle = made(u64(seed), count)
  expect reasons(puzzle).filter(clue => clue.at == puzzle.pile.prints[0].center).map(explain) == []
}

test "no step needs a sheet whose pattern is lost under ink or a label" {
  set_time_limit(120s)
  (seed, count) = each((4572, 7), (1043, 9))
  puzzle = made(u64(seed), count)
  for clue in reasons(puzzle) {
    for event in [clue.earlier, clue.later] {
      :sheet(letter) = event else continue
      expect clean_paper(puzzle.pile, puzzle.labels, letter, clue.at) > 88.0
    }
  }
}

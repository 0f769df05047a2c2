import random
import ./probe { Seen, covers, look }
import ./sticker { Sticker }
import ./samples { any_pile, any_spot, sandwich, square, with_print }

test "a later sheet hides paper and ink" {
  view = View(sandwich())
  expect view.sheets.map(shown => total_area(shown.pieces).round()) == [1300.0, 1600.0]
  expect view.sheets[0].edges.sum(edge => edge.length()).round() == 120.0
  expect view.prints[0].pieces.all(piece => piece.corners.all(corner => corner.x < 60.001))
}

test "a print across an edge is whole, and a buried one is gone" {
  [shown] = View(with_print([square('A', 50.0, 50.0)], 1, 70.0, 50.0)).prints else panic("no print")
  expect shown.pieces == shown.print.pads()
  expect View(with_print([square('A', 50.0, 50.0)], 0, 50.0, 50.0)).prints.is_empty()
}

test "ink stops at the edge of the desk" {
  (x, y) = each((0.0, 50.0), (186.0, 50.0), (50.0, 0.0), (50.0, 170.0))
  [shown] = View(with_print([], 0, x, y)).prints else panic("no print")
  corners = shown.pieces.flat_map(piece => piece.corners)
  expect corners.all(corner => -1e-9 < corner.x < 186.000001 and -1e-9 < corner.y < 170.000001)
}

test "the pieces show what a replay finds at each spot" (seed: u32) {
  var rng = random.new(seed)
  pile = any_pile(edit rng)
  view = View(pile)
  for _ in 0..100 {
    spot = any_spot(edit rng)
    seen = look(pile, spot)
    for shown in view.sheets {
      expect shown.shows_at(spot) == (seen.letter == shown.sheet.letter)
    }

    expect seen.is_inky == view.prints.any(shown => shown.pieces.any(piece => piece.contains(spot)))
  }
}

test "a sticker hides the paper and ink under it, and at most 0.25 mm more" (seed: u32) {
  var rng = random.new(seed)
  pile = any_pile(edit rng)
  center = any_spot(edit rng)
  view = View(pile, Sticker { page: 1, center })
  for _ in 0..100 {
    spot = any_spot(edit rng)
    reach = (spot - center).length()
    if 18.0 < reach < 18.25 { continue }
    seen = if reach <= 18.0 { Seen { letter: none, is_inky: false } } else { look(pile, spot) }
    for shown in view.sheets {
      expect shown.shows_at(spot) == (seen.letter == shown.sheet.letter)
    }

    expect seen.is_inky == view.prints.any(shown => shown.pieces.any(piece => piece.contains(spot)))
  }
}

test "an edge shows just where no later sheet covers it" (seed: u32) {
  var rng = random.new(seed)
  pile = any_pile(edit rng)
  for layer, shown in View(pile).sheets {
    for edge in shown.sheet.outline().edges() {
      spot = edge.from.mix(edge.to, rng.float())
      is_buried = pile.sheets[layer + 1..].any(later => covers(later, spot))
      expect shown.edges.any(part => part.distance_to(spot) < 1e-9) == not is_buried
    }
  }
}

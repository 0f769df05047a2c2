// Finds a place for the sticker where it spoils nothing. The pile is finished, and can't make room.
import ./geometry { Point, distance, point }
import ./pile { desk_height, desk_width }
import ./puzzle { Puzzle, is_under }
import ./rating { Level, difficulties, level_of }
import ./sticker { PageNumber, Sticker, sticker_radius }
import ./trail { min_whole_prints, spill_radius }
import ./wording { explains_alike }

const corner_inset = 22.0

// Away from the corners, the sticker's middle is on a grid, which leaves one step of desk around
// it.
const grid_step = 2.0

spec fn is_as_hard(covered: Puzzle, bare: Puzzle) -> Bool {
  difficulties(covered) == difficulties(bare) and level_of(covered) == level_of(bare)
}

// Returns the puzzle under its sticker, or none if no place is fair.
pub fn add_sticker(puzzle: Puzzle, level: Level?, page: PageNumber) -> Puzzle? {
  claim if result is some(covered) {
    covered.view.sticker is some(sticker)
      and sticker.page == page
      and is_under(covered, puzzle, sticker)
  }

  claim if result is some(covered) { is_as_hard(covered, puzzle) }

  for center in places(puzzle.pile.spill) {
    if fairly_under(puzzle, level, Sticker { page, center }) is some(covered) { return covered }
  }

  none
}

fn fairly_under(puzzle: Puzzle, level: Level?, sticker: Sticker) -> Puzzle? {
  claim if result is some(covered) {
    is_under(covered, puzzle, sticker) and is_as_hard(covered, puzzle)
  }

  if sticker.distance_to(puzzle.pile.spill) <= spill_radius { return none }

  covered = try puzzle.under(sticker)
  whole_prints = covered.view.prints.count(ink => ink.pieces == ink.print.pads())
  is_fair = whole_prints >= min_whole_prints
    and difficulties(covered) == difficulties(puzzle)
    and explains_alike(covered, puzzle, level)
  if is_fair { covered } else { none }
}

// Returns the places to try, best first. The usual one is the first corner without the bottle.
fn places(spill: Point) -> List<Point> {
  (left, right) = (corner_inset, desk_width - corner_inset)
  (top, bottom) = (corner_inset, desk_height - corner_inset)
  corners = [point(right, bottom), point(left, bottom), point(right, top), point(left, top)].filter(
    corner => distance(corner, spill) > corner_inset
  )
  corners + grid().sorted_by(spot => distance(spot, corners[0]))
}

fn grid() -> List<Point> {
  inset = sticker_radius + grid_step
  var spots = List<Point>(), y = inset
  while y <= desk_height - inset {
    var x = inset
    while x <= desk_width - inset {
      spots.push(point(x, y))
      x += grid_step
    }

    y += grid_step
  }

  spots
}

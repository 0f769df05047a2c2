import ./pile { Print }
import ./probe { around, clearance, covers, do_overlap, is_on_desk }
import ./rating { difficulties, level_of }
import ./samples { made, square, without_cat }

fn describe(sheet: Sheet) -> Text {
  measures = [sheet.center.x, sheet.center.y, sheet.width, sheet.height, sheet.angle.to_degrees()]
  "{sheet.letter} {sheet.pattern} {measures.map(measure => measure.to_fixed(2)).join(" ")}"
}

// README.md's rules for a pile, with their numbers written out and measured by the slow model.
fn expect_fair_pile(pile: Pile) {
  for layer, sheet in pile.sheets {
    expect around(sheet, 1).all(is_on_desk)
    expect clearance(sheet, pile.spill) > 13.0  // The drawing of the puddle reaches this far.
    for lower in pile.sheets[..layer].filter(other => do_overlap(other, sheet)) {
      // Edges 9° apart are also 81° from each other's neighbors.
      expect (2.0 * (sheet.angle - lower.angle)).sin().abs() >= F64(18).to_radians().sin()
    }
  }

  (before, after) = (pile.sheets[..pile.cat_turn], pile.sheets[pile.cat_turn..])
  expect min(before.size, after.size) >= pile.sheets.size / 3
  expect not do_overlap(before[before.size - 1], after[0])
  expect pile.prints.count(print => shows_whole(pile, print)) >= 5
}

fn shows_whole(pile: Pile, print: Print) -> Bool {
  rim = print.pads().flat_map(pad => pad.corners)
  later = pile.sheets[pile.cat_turn..]
  rim.all(spot => is_on_desk(spot) and not later.any(sheet => covers(sheet, spot)))
}

test "every size has its sheets, each with its own look, and a cat partway through" {
  set_time_limit(120s)
  count = each(3..=12)
  puzzle = made(1, count)
  sheets = puzzle.pile.sheets
  expect Set.of(sheets.map(sheet => sheet.letter)) == Set.of(alphabet[..count].char_list())
  expect Set.of(sheets.map(sheet => sheet.pattern)).size == count
  expect puzzle.answer.size == count + 1
  expect puzzle.answer.find(Event.cat) is some(turn) and 0 < turn < count
  expect_fair_pile(puzzle.pile)
}

test "every size of every level gives a fair pile with that rating" {
  set_time_limit(600s)
  level = each(Level.all)
  count = each(level.min_sheets..=level.max_sheets)
  puzzle = made(1, count, level)

  // Seed 1 with 5 sheets is one of the few medium puzzles that are really easy. Its draft overlooks
  // a plain corner beside a print.
  is_really_easy = level is :medium and count == 5
  expect level_of(puzzle) == if is_really_easy { Level.easy } else { level }
  expect puzzle.pile.sheets.size == count
  expect_fair_pile(puzzle.pile)
}

// Larger piles take seconds each.
type SmallCount = Int where 3 <= it <= 5

test "any seed gives a fair pile" (seed: u64, count: SmallCount) {
  set_time_limit(120s)
  expect_fair_pile(made(seed, count).pile)
}

test "any seed gives an easy pile, and a medium one" (seed: u64, count: SmallCount, is_easy: Bool) {
  set_time_limit(120s)
  puzzle = made(seed, count, if is_easy { :easy } else { :medium })

  // The search goes by fewer clues than the reader has, so a medium pile may be really easy.
  draft = Puzzle.draft(puzzle.pile) else panic("it was refused")
  expect difficulties(draft).all(step => step is :plain) == is_easy
  expect draft.clues.all(clue => puzzle.clues.has(clue)) and draft.labels == puzzle.labels
  expect not is_easy or difficulties(puzzle).all(step => step is :plain)
  expect_fair_pile(puzzle.pile)
}

test "a sheet can't land over any edge of the desk, or on the bottle" {
  bare = without_cat([])
  expect lands_well(bare, square('A', 90.0, 80.0))
  (x, y) = each((19.9, 80.0), (166.1, 80.0), (90.0, 19.9), (90.0, 150.1), (48.0, 24.0))
  expect not lands_well(bare, square('A', x, y))
}

test "a sheet lands on another only if it's turned 9° from each of that one's edges" {
  // B is the top of the pile and is well turned, so only A decides.
  sheets = [square('A', 80.0, 80.0, degrees: 20.0), square('B', 110.0, 90.0, degrees: 65.0)]
  pile = Pile { ..without_cat(sheets), cat_turn: 3 }
  (square_on, way) = (20.0 + each(-180.0, -90.0, 0.0, 90.0), each(-1.0, 1.0))
  expect lands_well(pile, square('C', 95.0, 95.0, degrees: square_on + 9.1 * way))
  expect not lands_well(pile, square('C', 95.0, 95.0, degrees: square_on + 8.9 * way))
}

test "the sheets can't be ordered without the trail" {
  puzzle = made(each(2, 3, 4), 5)
  turn = puzzle.pile.cat_turn
  (before, after) = (puzzle.answer[turn - 1], puzzle.answer[turn + 1])
  expect not puzzle.clues.any(clue => clue.earlier == before and clue.later == after)
}

test "a seed repeats its pile, and another seed doesn't" {
  expect made(5, 4).pile == made(5, 4).pile
  expect made(5, 4).pile != made(6, 4).pile
}

// If this fails, published seeds no longer give their puzzles. test/known_seeds.py has every size.
test "a seed gives the pile that it always has" {
  pile = made(1, 7).pile
  expect (pile.cat_turn, pile.spill, pile.prints.size) == (2, point(16.0, 154.0), 17)
  expect pile.sheets.map(describe) == [
    "C crosses 63.98 106.21 50.62 67.83 20.33",
    "G squares 46.07 65.86 47.13 66.17 54.00",
    "E waves 117.26 53.15 45.00 65.71 -12.23",
    "F stars 114.00 96.64 44.99 68.48 -33.93",
    "A stripes 138.95 117.42 49.56 73.06 -72.21",
    "D checks 117.00 123.44 49.71 59.64 -86.61",
    "B rings 57.83 122.93 51.82 67.62 -54.20",
  ]
}

test "the letters don't simply run from A to C" (seed: u32) {
  var rng = random.new(seed)
  expect shuffled_letters(edit rng, 3) != ['A', 'B', 'C']
}

test "the letters never run A, B, C or spell a rude word" {
  set_time_limit(120s)
  var rng = random.new(1)

  // Unchecked, the four-letter words would each come up about 15 times.
  for _ in 0..20_000 {
    spelled = shuffled_letters(edit rng, 12).map(letter => "{letter}").join("")
    expect not ["ABC", "DICK", "FAG", "FCK", "FECK"].any(run => spelled.contains(run))
  }
}

test "enough of the trail stays whole to look like a walk" {
  prints = made(each(1, 2, 3), 7).view.prints
  expect prints.count(shown => shown.pieces == shown.print.pads()) >= 5
}

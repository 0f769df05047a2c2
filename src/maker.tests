import ./pile { Event }

fn made(seed: u64, count: SheetCount) -> Puzzle { make(seed, count) else panic("no puzzle") }

fn describe(sheet: Sheet) -> Text {
  measures = [sheet.center.x, sheet.center.y, sheet.width, sheet.height, sheet.angle.to_degrees()]
  "{sheet.letter} {sheet.pattern} {measures.map(measure => measure.to_fixed(2)).join(" ")}"
}

test "every size has its sheets, each with its own look, and a cat partway through" {
  set_time_limit(120s)
  count = each(3..=12)
  puzzle = made(1, count)
  sheets = puzzle.pile.sheets
  expect Set.of(sheets.map(sheet => sheet.letter)) == Set.of(alphabet[..count].char_list())
  expect Set.of(sheets.map(sheet => sheet.pattern)).size == count
  expect puzzle.answer.size == count + 1
  expect puzzle.answer.find(Event.cat) is some(turn) and 0 < turn < count
}

test "the sheets can't be ordered without the trail" {
  puzzle = made(each(2, 3, 4), 5)
  turn = puzzle.pile.cat_turn
  (before, after) = (puzzle.answer[turn - 1], puzzle.answer[turn + 1])
  expect not puzzle.clues.any(clue => clue.earlier == before and clue.later == after)
}

test "a seed repeats its pile, and another seed doesn't" {
  expect made(5, 4).pile == made(5, 4).pile
  expect made(5, 4).pile != made(6, 4).pile
}

// If this fails, published seeds no longer give their puzzles. test/known_seeds.py has every size.
test "a seed gives the pile that it always has" {
  pile = made(1, 7).pile
  expect (pile.cat_turn, pile.spill, pile.prints.size) == (2, point(16.0, 154.0), 17)
  expect pile.sheets.map(describe) == [
    "C crosses 63.98 106.21 50.62 67.83 20.33",
    "G squares 46.07 65.86 47.13 66.17 54.00",
    "E waves 117.26 53.15 45.00 65.71 -12.23",
    "F stars 114.00 96.64 44.99 68.48 -33.93",
    "A stripes 138.95 117.42 49.56 73.06 -72.21",
    "D checks 117.00 123.44 49.71 59.64 -86.61",
    "B rings 57.83 122.93 51.82 67.62 -54.20",
  ]
}

test "the letters don't simply run from A to C" (seed: u32) {
  var rng = random.new(seed)
  expect shuffled_letters(edit rng, 3) != ['A', 'B', 'C']
}

test "enough of the trail stays whole to look like a walk" {
  prints = made(each(1, 2, 3), 7).view.prints
  expect prints.count(shown => shown.pieces == shown.print.pads()) >= 5
}

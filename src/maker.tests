import ./pile { Event }

fn made(seed: u64, count: SheetCount) -> Puzzle { make(seed, count) else panic("no puzzle") }

test "every size has its sheets, each with its own look, and a cat partway through" {
  set_time_limit(120s)
  count = each(3..=12)
  puzzle = made(1, count)
  sheets = puzzle.pile.sheets
  expect Set.of(sheets.map(sheet => sheet.letter)) == Set.of(alphabet[..count].char_list())
  expect Set.of(sheets.map(sheet => sheet.pattern)).size == count
  expect puzzle.answer.size == count + 1
  expect puzzle.answer.find(Event.cat) is some(turn) and 0 < turn < count
}

test "the sheets can't be ordered without the trail" {
  puzzle = made(each(2, 3, 4), 5)
  turn = puzzle.pile.cat_turn
  (before, after) = (puzzle.answer[turn - 1], puzzle.answer[turn + 1])
  expect not puzzle.clues.any(clue => clue.earlier == before and clue.later == after)
}

test "a seed repeats its pile, and another seed doesn't" {
  expect made(5, 4).pile == made(5, 4).pile
  expect made(5, 4).pile != made(6, 4).pile
}

test "the letters don't simply run from A to C" (seed: u32) {
  var rng = random.new(seed)
  expect shuffled_letters(edit rng, 3) != ['A', 'B', 'C']
}

test "enough of the trail stays whole to look like a walk" {
  prints = made(each(1, 2, 3), 7).view.prints
  expect prints.count(shown => shown.pieces == shown.print.pads()) >= 5
}

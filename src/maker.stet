// Builds a pile one event at a time, keeping only the drops after which it's still a fair puzzle.
import math { pi }
import random { Rng }
import ./geometry { Point, heading, point, total_area }
import ./goal { Goal, SheetCount }
import ./pile { Event, Pattern, Pile, Sheet, desk, desk_height, desk_width, print_radius }
import ./puzzle { Puzzle }
import ./rating { Level, has_level, level_of }
import ./ready { ReadyToPrint, can_be_offered_as }
import ./trail { choose_spill, min_whole_prints, spill_radius, walk }
import ./view { uncovered }

const alphabet = "ABCDEFGHIJKL"

// The answer goes in a children's magazine, and mustn't be a giveaway either.
const unwanted_runs: List<Text> = ["ABC", "DICK", "FAG", "FCK", "FECK"]

const max_piles = 2000
const tries_for_each_event = 1500

// The rule is only that a sheet lies on the desk. The search keeps it this much further in, which
// leaves room for its shadow and the desk's rim. Another size would give seeds different piles.
const desk_margin = 3.0

// Overlapping sheets are turned at least this far from each other, so their edges stay distinct.
const min_tilt_degrees = 9.0

// There are `count` sheets, lettered from A on, and no two share a letter or a pattern.
spec fn has_own_looks(sheets: [Sheet], count: Int) -> Bool {
  sheets.size == count
    and sheets.all(sheet => 0 <= Int(sheet.letter) - Int('A') < count)
    and sheets.all_distinct(sheet => sheet.letter)
    and sheets.all_distinct(sheet => sheet.pattern)
}

// The sheet is on the desk, clear of the bottle, and turned from each sheet that it lies on.
// The sizes are written out, so that a slip in a constant breaks the proof. `desk_margin` is no
// part of the rule, so a corner may be 0 mm from the desk's edge here.
spec fn lies_well(sheet: Sheet, below: [Sheet], spill: Point) -> Bool {
  not sheet.outline().corners.any(corner => desk().distance_to(corner) > 0.0)
    and not sheet.outline().distance_to(spill) < 14.0
    and not below.any(other => tilt_degrees(sheet, other) < 9.0 and overlaps(sheet, other))
}

spec fn all_lie_well(pile: Pile) -> Bool {
  every layer, sheet in pile.sheets { lies_well(sheet, pile.sheets[..layer], pile.spill) }
}

// The sheets just before and just after the walk don't overlap, once both have fallen.
spec fn needs_trail(pile: Pile) -> Bool {
  turn = pile.cat_turn
  if 0 < turn < pile.sheets.size {
    not overlaps(pile.sheets[turn], pile.sheets[turn - 1])
  } else {
    true
  }
}

// Returns none if every pile reaches a dead end.
pub fn make(seed: u64, count: SheetCount, level: Level? = none) -> ReadyToPrint? {
  claim if result is some(made) { made.seed == seed and made.level == level }
  claim if result is some(made) { has_own_looks(made.puzzle.pile.sheets, count) }
  claim if result is some(made) {
    all_lie_well(made.puzzle.pile) and needs_trail(made.puzzle.pile)
  }

  // At least a third of the sheets, rounded down, fall on each side of the walk.
  claim if result?.puzzle is some(puzzle) {
    puzzle.answer.size == count + 1
      and puzzle.answer[puzzle.pile.cat_turn] == Event.cat
      and count / 3 <= puzzle.pile.cat_turn <= count - count / 3
  }

  goal = Goal { count, level }
  var rng = random.stream(seed, goal.stream())

  // The turn is chosen once, or the turns that are easy to build would come up most.
  margin = max(1, count / 3)
  cat_turn = rng.between(margin, count - margin)
  for _ in 0..max_piles {
    if build(edit rng, goal, cat_turn) is some(draft) {
      return ReadyToPrint(finish(draft, level), seed, level)
    }
  }

  none
}

// Looks at the pile again as a reader does, which can only add clues.
fn finish(draft: Puzzle, level: Level?) -> Puzzle {
  claim result.status is :finished and identical(result.pile, draft.pile)
  claim can_be_offered_as(result, level)

  puzzle = Puzzle.finished(draft.pile) else panic("more clues can't put the order in doubt")
  asked = level else return puzzle
  really = level_of(puzzle)
  if really != asked and (asked, really) is not (:medium, :easy) {
    panic("more clues can only make a middling step plain")
  }

  puzzle
}

fn build(edit rng: Rng, goal: Goal, cat_turn: Size) -> Puzzle? {
  claim if result is some(puzzle) { has_own_looks(puzzle.pile.sheets, goal.count) }
  claim if result is some(puzzle) { has_level(puzzle, goal.level) }
  claim if result is some(puzzle) { all_lie_well(puzzle.pile) and needs_trail(puzzle.pile) }
  claim if result is some(puzzle) {
    puzzle.pile.cat_turn == cat_turn and puzzle.pile.prints.is_empty() == (cat_turn >= goal.count)
  }

  var puzzle =
    try Puzzle.draft(Pile { sheets: [], cat_turn, spill: choose_spill(edit rng), prints: [] })
  letters = shuffled_letters(edit rng, goal.count)
  patterns = rng.sample(Pattern.all, goal.count)
  for turn in 0..goal.count {
    invariant puzzle.pile.sheets.size == turn and puzzle.pile.cat_turn == cat_turn
    invariant puzzle.pile.prints.is_empty() == (cat_turn >= turn)
    invariant if turn == goal.count { has_level(puzzle, goal.level) }

    // Each drop is checked against those before it, and no later event moves a sheet.
    invariant all_lie_well(puzzle.pile) and needs_trail(puzzle.pile)
    invariant every i, sheet in puzzle.pile.sheets {
      sheet.letter == letters[i] and sheet.pattern == patterns[i]
    }

    if turn == cat_turn { puzzle = try let_cat_walk(edit rng, goal, puzzle.pile) }
    blank = cut_sheet(edit rng, letters[turn], patterns[turn], goal.count)
    puzzle = try drop_sheet(edit rng, goal, puzzle, blank)
  }

  puzzle
}

fn shuffled_letters(edit rng: Rng, count: SheetCount) -> List<Char> {
  claim result.size == count and result.all_distinct(letter => letter)
  claim every letter in result { 0 <= Int(letter) - Int('A') < count }

  var letters = alphabet[..count].char_list()
  loop {
    rng.shuffle(edit letters)
    spelled = letters.map(letter => "{letter}").join("")
    if not unwanted_runs.any(run => spelled.contains(run)) { return letters }
  }
}

// The more sheets there are, the smaller each one is.
fn cut_sheet(edit rng: Rng, letter: Char, pattern: Pattern, count: SheetCount) -> Sheet {
  area = 1.2 * desk_width * desk_height / F64(count + 4) * (0.85 + 0.3 * rng.float())
  width = (area / (1.1 + 0.5 * rng.float())).sqrt()
  Sheet { letter, pattern, center: point(0.0, 0.0), width, height: area / width, angle: 0.0 }
}

fn let_cat_walk(edit rng: Rng, goal: Goal, pile: Pile) -> Puzzle? {
  claim if result is some(puzzle) {
    identical(puzzle.pile, Pile { ..pile, prints: puzzle.pile.prints })
      and not puzzle.pile.prints.is_empty()
  }

  top = pile.sheets.last() else panic("the cat never walks first")
  for _ in 0..tries_for_each_event {
    target = top.center + heading(2.0 * pi * rng.float()) * (top.width / 2.0)
    prints = walk(edit rng, pile.spill, target) else continue
    puzzle = Puzzle.draft(Pile { ..copy pile, prints }) else continue
    if goal.accepts(puzzle) { return puzzle }
  }

  none
}

// `after` is `pile` with one more sheet, which has the looks of `blank`.
spec fn is_dropped_on(pile: Pile, blank: Sheet, after: Pile) -> Bool {
  top = after.sheets.last() else return false
  identical(after.sheets, pile.sheets + [top])
    and identical(after, Pile { ..pile, sheets: after.sheets })
    and top.letter == blank.letter
    and top.pattern == blank.pattern
    and lands_well(pile, top)
}

// Of a few fair drops, keeps the one that's nearest the goal, and then covers the most bare desk.
fn drop_sheet(edit rng: Rng, goal: Goal, before: Puzzle, blank: Sheet) -> Puzzle? {
  claim if result is some(puzzle) {
    is_dropped_on(before.pile, blank, puzzle.pile) and goal.accepts(puzzle)
  }

  pile = before.pile
  outlines = pile.sheets.map(earlier => earlier.outline())
  var best: Puzzle? = none, best_score = (0, -1.0), choices_left = goal.choices(before)
  for _ in 0..tries_for_each_event {
    invariant if best is some(kept) { is_dropped_on(pile, blank, kept.pile) and goal.accepts(kept) }

    center = point(desk_width * rng.float(), desk_height * rng.float())
    sheet = Sheet { ..blank, center, angle: pi * (rng.float() - 0.5) }
    if not lands_well(pile, sheet) or goal.skips(before, sheet) { continue }
    puzzle = Puzzle.draft(Pile { ..copy pile, sheets: copy pile.sheets + [sheet] }) else continue
    if not goal.accepts(puzzle) { continue }

    bare = total_area(uncovered([sheet.outline()], outlines))
    score = (goal.progress(puzzle), bare)
    if score > best_score {
      best = puzzle
      best_score = score
    }

    choices_left -= 1
    if choices_left == 0 { break }
  }

  best
}

fn lands_well(pile: Pile, sheet: Sheet) -> Bool {
  claim if result { lies_well(sheet, pile.sheets, pile.spill) }

  outline = sheet.outline()
  if outline.corners.any(corner => desk().distance_to(corner) > -desk_margin) { return false }
  if outline.distance_to(pile.spill) < spill_radius { return false }
  if pile.sheets.any(other => is_aligned(sheet, other) and overlaps(sheet, other)) { return false }

  previous = pile.sheets.last() else return true

  if pile.sheets.size >= pile.cat_turn and buries_trail(pile, sheet) { return false }

  // The sheets on either side of the walk stay apart, so that only the trail can order them.
  if pile.sheets.size == pile.cat_turn {
    not overlaps(sheet, previous)
  } else {
    overlaps(sheet, previous)
  }
}

fn buries_trail(pile: Pile, sheet: Sheet) -> Bool {
  covers = (pile.sheets[pile.cat_turn..] + [sheet]).map(later => later.outline())
  whole = pile.prints.count(print => {
    desk().distance_to(print.center) < -print_radius
      and covers.all(cover => cover.distance_to(print.center) > print_radius)
  })

  whole < min_whole_prints
}

fn overlaps(a: Sheet, b: Sheet) -> Bool { a.outline().overlaps(b.outline()) }

fn is_aligned(a: Sheet, b: Sheet) -> Bool { tilt_degrees(a, b) < min_tilt_degrees }

// Returns the smallest angle between an edge of one sheet and an edge of the other.
fn tilt_degrees(a: Sheet, b: Sheet) -> F64 {
  quarter_turns = (a.angle - b.angle).to_degrees() / 90.0
  (quarter_turns - quarter_turns.round()).abs() * 90.0
}

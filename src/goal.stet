// What the search is asked for, and how a level steers it. Any change here changes seeds' puzzles.
import ./evidence { clear_radius }
import ./order { is_only_order }
import ./pile { Sheet }
import ./puzzle { Puzzle }
import ./rating { Level, has_level, level_of, tricky_steps }

// There are 12 patterns.
pub type SheetCount = Int where 3 <= it <= 12

// More choices spread the sheets more evenly, and fewer leave a deeper heap.
const choices_for_each_sheet = 3

// Few drops cut an earlier sheet in two, and leave both parts large enough.
const choices_for_a_tricky_step = 30

pub data Goal { count: SheetCount, level: Level? }

// Each goal has its own random numbers, so a seed's answer at one level doesn't give away
// another's.
pub fn Goal.stream(self) -> Int {
  level = @level else return @count
  100 * (Int(level) + 1) + @count
}

// Whether a finished puzzle has the level, or a half-built one is worth going on with.
pub fn Goal.accepts(self, puzzle: Puzzle) -> Bool {
  claim if puzzle.pile.sheets.size == @count { result == has_level(puzzle, @level) }

  level = @level else return true
  sheets_left = @count - puzzle.pile.sheets.size
  if sheets_left == 0 { return level_of(puzzle) == level }
  match level {
    :easy => level_of(puzzle) is :easy
    :medium => level_of(puzzle) is not :hard
    :hard => sheets_left > 1 or tricky_steps(puzzle) > 0
  }
}

// Saves time by skipping a sheet that would crowd every clue of some step. It might still be fair,
// since labels move, and seeds with no level have to keep such drops.
pub fn Goal.skips(self, before: Puzzle, sheet: Sheet) -> Bool {
  if @level is none { return false }
  outline = sheet.outline()
  spared = before.clues.filter(clue => outline.distance_to(clue.at) > clear_radius)
  not is_only_order(before.answer, spared)
}

// Returns how many fair drops of the next sheet to choose from.
pub fn Goal.choices(self, before: Puzzle) -> Size {
  needs_tricky_step = @level == Level.hard and level_of(before) is not :hard
  if needs_tricky_step { choices_for_a_tricky_step } else { choices_for_each_sheet }
}

// Of those, the search prefers the ones that make the most progress.
pub fn Goal.progress(self, puzzle: Puzzle) -> Size {
  if @level == Level.hard { tricky_steps(puzzle) } else { 0 }
}

// Says how hard each step of a puzzle is to see, and so how hard the whole puzzle is.
import ./evidence { Clue }
import ./geometry { Point, total_area }
import ./order { fits, has_clue, is_arrangement, is_chain, is_shown, no_other_order_fits }
import ./pile { Event }
import ./puzzle { Puzzle }
import ./region { Region }
import ./view { PrintView }

pub type Difficulty = plain | middling | tricky

pub table Level | min_sheets: Int | max_sheets: Int | default_sheets: Int {
  easy          | 3               | 8               | 5
  medium        | 3               | 12              | 7
  hard          | 6               | 9               | 7
}

// A print is all on a main piece if no more than this, in square millimeters, is missing from it.
const max_stray_ink = 0.1

// Two measures of one area may differ by this much.
const rounding = 1e-7

// A print that's partly hidden needs this many whole toes to look like a paw.
const min_whole_toes = 2

// Main pieces that are this far apart don't seem to meet.
const min_tricky_gap = 3.0

const hard_tricky_steps = 2

// Any puzzle will do if no level was asked for.
pub spec fn has_level(puzzle: Puzzle, level: Level?) -> Bool {
  level is none or level == level_of(puzzle)
}

pub fn level_of(puzzle: Puzzle) -> Level {
  claim (result == Level.easy) == every step in difficulties(puzzle) { step == Difficulty.plain }
  claim (result == Level.hard) == (difficulties(puzzle).count_of(Difficulty.tricky) >= 2)

  if difficulties(puzzle).all(step => step is :plain) { return :easy }
  if tricky_steps(puzzle) >= hard_tricky_steps { :hard } else { :medium }
}

// A reader who sees only the plain clues of an easy puzzle is still left with just its answer.
pub proof fn plain_clues_solve_an_easy_puzzle(puzzle: Puzzle, guess: [Event]) {
  require level_of(puzzle) == Level.easy, is_arrangement(guess, puzzle.answer)
  claim fits(guess, plain_clues(puzzle)) == (guess == puzzle.answer)

  plain = plain_clues(puzzle)
  prove is_chain(puzzle.answer, plain)
  if fits(guess, plain) { no_other_order_fits(puzzle.answer, guess, plain) }
}

pub fn tricky_steps(puzzle: Puzzle) -> Size { difficulties(puzzle).count(step => step is :tricky) }

// Rates the step from each event to the next.
pub fn difficulties(puzzle: Puzzle) -> List<Difficulty> {
  claim result.size == max(puzzle.answer.size - 1, 0)
  claim every i, step in result {
    (step == Difficulty.plain)
      == is_shown(plain_clues(puzzle), puzzle.answer[i], puzzle.answer[i + 1])
  }

  claim every i, step in result {
    step == difficulty(puzzle, plain_clues(puzzle), puzzle.answer[i], puzzle.answer[i + 1])
  }

  plain = plain_clues(puzzle)
  var steps = List<Difficulty>()
  for turn in 1..puzzle.answer.size {
    steps.push(difficulty(puzzle, plain, puzzle.answer[turn - 1], puzzle.answer[turn]))
  }

  steps
}

fn difficulty(puzzle: Puzzle, plain: [Clue], earlier: Event, later: Event) -> Difficulty {
  claim (result == Difficulty.plain) == is_shown(plain, earlier, later)

  // The gap is written out, so that a slip in the constant breaks the proof.
  claim if result != Difficulty.plain {
    (result == Difficulty.tricky)
      == (earlier != Event.cat
        and later != Event.cat
        and main_piece(puzzle, earlier).gap_to(main_piece(puzzle, later)) >= 3.0)
  }

  if has_clue(plain, earlier, later) { return :plain }
  if earlier is :cat or later is :cat { return :middling }

  gap = main_piece(puzzle, earlier).gap_to(main_piece(puzzle, later))
  if gap >= min_tricky_gap { :tricky } else { :middling }
}

pub fn plain_clues(puzzle: Puzzle) -> List<Clue> {
  puzzle.clues.filter(clue => is_plain(puzzle, clue))
}

fn is_plain(puzzle: Puzzle, clue: Clue) -> Bool {
  match clue.sign {
    :corner => scraps_at(puzzle, clue).is_empty()
    :crossing => false
    :print_on => {
      ink_off(main_piece(puzzle, clue.earlier), print_at(puzzle, clue.at)) <= max_stray_ink
    }
    :print_under => {
      (cover, ink) = (main_piece(puzzle, clue.later), print_at(puzzle, clue.at))
      is_only_cover(cover, ink) and toes_clear_of(cover, ink) >= min_whole_toes
    }
  }
}

// Returns each of an overlap's two sheets that shows there as a scrap.
pub fn scraps_at(puzzle: Puzzle, overlap: Clue) -> List<Event> {
  [overlap.earlier, overlap.later].filter(
    sheet => not main_piece(puzzle, sheet).touches(overlap.at)
  )
}

// Returns the connected part of a sheet that shows and carries its label.
fn main_piece(puzzle: Puzzle, sheet: Event) -> Region {
  layer = puzzle.labels.find_where(label => sheet == Event.sheet(label.letter))
    else panic("every sheet has a label")
  Region.around(puzzle.labels[layer].at, puzzle.view.sheets[layer].pieces)
}

fn print_at(puzzle: Puzzle, spot: Point) -> read PrintView {
  puzzle.view.prints.first_where(ink => ink.print.center == spot)
    else panic("every clue about the cat is at a print that shows")
}

// Returns how much of a whole print lies outside a region, whether or not it shows there.
fn ink_off(region: Region, ink: PrintView) -> F64 {
  pads = ink.print.pads()
  total_area(pads) - region.area_of(pads)
}

fn is_only_cover(cover: Region, ink: PrintView) -> Bool {
  ink_off(cover, ink) - total_area(ink.pieces) < rounding
}

fn toes_clear_of(cover: Region, ink: PrintView) -> Size {
  ink.print.toes().count(toe => cover.area_of([toe]) == 0.0)
}

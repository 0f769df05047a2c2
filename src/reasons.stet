// Chooses the clue that gives each step away, which is the one that the key rings.
import ./evidence { Clue }
import ./order { has_clue, is_shown }
import ./pile { Event }
import ./puzzle { Puzzle }
import ./rating { Level, plain_clues }

// A print that's within this many square millimeters of the inkiest is as good.
const ink_tie = 0.1

// Returns the clue that joins each event to the next.
pub fn reasons(puzzle: Puzzle, level: Level? = none) -> List<Clue> {
  claim result.size == max(puzzle.answer.size - 1, 0)
  claim every i, clue in result {
    clue.earlier == puzzle.answer[i] and clue.later == puzzle.answer[i + 1]
  }

  claim every clue in result {
    any gathered in puzzle.clues { identical(gathered, clue) }
  }

  claim every clue in result { is_best(puzzle, level, clue) }

  var steps = List<Clue>()
  for turn in 1..puzzle.answer.size {
    steps.push(reason(puzzle, level, puzzle.answer[turn - 1], puzzle.answer[turn]))
  }

  steps
}

fn reason(puzzle: Puzzle, level: Level?, earlier: Event, later: Event) -> Clue {
  claim result.earlier == earlier and result.later == later
  claim any gathered in puzzle.clues { identical(gathered, result) }
  claim is_best(puzzle, level, result)

  preferred = if level is none { List<Clue>() } else { plain_clues(puzzle) }
  has_preferred = has_clue(preferred, earlier, later)
  best_clue(if has_preferred { preferred } else { puzzle.clues }, earlier, later)
    else panic("a puzzle's answer is a chain")
}

// With a level, a step that has plain clues rings the best of those. Any other rings the best of
// all.
spec fn is_best(puzzle: Puzzle, level: Level?, ringed: Clue) -> Bool {
  if level is not none and is_shown(plain_clues(puzzle), ringed.earlier, ringed.later) {
    has_most_ink(plain_clues(puzzle), ringed)
      and any plain in plain_clues(puzzle) { identical(plain, ringed) }
  } else {
    has_most_ink(puzzle.clues, ringed)
  }
}

// No clue for the same step has over 0.1 square millimeters more ink on its sheet.
spec fn has_most_ink(clues: [Clue], ringed: Clue) -> Bool {
  every other in clues {
    if other.earlier == ringed.earlier and other.later == ringed.later {
      other.ink_area - ringed.ink_area <= 0.1
    }
  }
}

// A tie goes to the first clue that was gathered, which for prints is the earliest in the walk.
fn best_clue(clues: [Clue], earlier: Event, later: Event) -> Clue? {
  rivals = clues.filter(clue => clue.earlier == earlier and clue.later == later)
  rivals.first_where(clue => rivals.all(other => other.ink_area - clue.ink_area <= ink_tie))
}

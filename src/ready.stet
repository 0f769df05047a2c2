// What it takes for a puzzle to be ready to print. The pages and the report accept nothing less.
import ./pile { Event }
import ./puzzle { Puzzle }
import ./rating { Level, has_level, level_of }

// The seed and the level are those that were asked for, which the pages and the report give.
pub type ReadyToPrint {
  pub readonly puzzle: Puzzle,
  pub readonly seed: u64,
  pub readonly level: Level?,
}
  claim is_ready_to_print(@puzzle, @level)

pub fn ReadyToPrint.new(puzzle: Puzzle, seed: u64, level: Level?) -> ReadyToPrint {
  proved require is_ready_to_print(puzzle, level)

  ReadyToPrint { puzzle, seed, level }
}

pub spec fn is_ready_to_print(puzzle: Puzzle, level: Level?) -> Bool {
  puzzle.status is :finished
    and cat_walks_partway(puzzle.answer)
    and can_be_offered_as(puzzle, level)
}

spec fn cat_walks_partway(answer: [Event]) -> Bool {
  answer.count_of(Event.cat) == 1
    and answer[0] != Event.cat
    and answer[answer.size - 1] != Event.cat
}

// A medium puzzle may be really easy, since a draft overlooks some clues. It's still offered,
// because its seed may be in a magazine already.
pub spec fn can_be_offered_as(puzzle: Puzzle, level: Level?) -> Bool {
  has_level(puzzle, level) or (level == Level.medium and level_of(puzzle) is :easy)
}

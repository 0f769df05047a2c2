// What --rate prints.
import ./key { answer_line, name }
import ./layout { foot }
import ./puzzle { Puzzle }
import ./rating { Level, can_be_marked, difficulties, level_of }

// The steps have the same numbers as in the key.
pub fn text(puzzle: Puzzle, seed: u64, level: Level?) -> Text {
  proved require can_be_marked(puzzle, level)

  var report = "{foot(seed, puzzle.pile.sheets.size, level)}\nAnswer: {answer_line(puzzle)}\n"
  for i, step in difficulties(puzzle) {
    report += "{i + 2}. {name(puzzle.answer[i + 1])}: {step.name}\n"
  }

  report + "Rating: {level_of(puzzle).name}\n"
}

// What --rate prints.
import ./layout { foot }
import ./rating { difficulties, level_of }
import ./ready { ReadyToPrint }
import ./wording { answer_line, name }

// The steps have the same numbers as in the key.
pub fn text(ready: ReadyToPrint) -> Text {
  ReadyToPrint { puzzle, seed, level } = ready
  var report = "{foot(seed, puzzle.pile.sheets.size, level)}\nAnswer: {answer_line(puzzle)}\n"
  for i, step in difficulties(puzzle) {
    report += "{i + 2}. {name(puzzle.answer[i + 1])}: {step.name}\n"
  }

  report + "Rating: {level_of(puzzle).name}\n"
}

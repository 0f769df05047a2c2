// Puts a puzzle's answer and its reasons into words.
import ./evidence { Clue }
import ./pile { Event }
import ./puzzle { Puzzle }
import ./rating { Level, difficulties, scraps_at }
import ./reasons { reasons }

// What the key says of one event. Only a tricky step of a hard puzzle has a tip.
pub data Explanation { sentence: Text, tip: Text? = none }

pub fn name(event: Event) -> Text {
  match event {
    :sheet(letter) => "{letter}"
    :cat => "Smudge"
  }
}

pub fn answer_line(puzzle: Puzzle) -> Text { puzzle.answer.map(name).join(", ") }

// Whether two views of one pile would have the same rings in their keys, and the same words.
pub fn explains_alike(a: Puzzle, b: Puzzle, level: Level?) -> Bool {
  (a_steps, b_steps) = (reasons(a, level), reasons(b, level))
  a_steps.map(clue => clue.at) == b_steps.map(clue => clue.at)
    and explanations(a, a_steps, level) == explanations(b, b_steps, level)
}

// Explains each event in turn. `steps` has the clue that's ringed for each one after the first.
pub fn explanations(puzzle: Puzzle, steps: [Clue], level: Level?) -> List<Explanation> {
  var said: List<Explanation> = [
    Explanation { sentence: "{name(steps[0].earlier)} fell on the bare desk." },
  ]
  for i, clue in steps {
    has_tip = level == Level.hard and difficulties(puzzle)[i] is :tricky
    tip: Text? = if has_tip { scrap_tip(puzzle, clue) } else { none }
    said.push(Explanation { sentence: explain(clue), tip })
  }

  said
}

fn explain(clue: Clue) -> Text {
  (earlier, later) = (name(clue.earlier), name(clue.later))
  match clue.sign {
    :corner => "{later} has a corner on top of {earlier}."
    :crossing => "{later} lies across the edge of {earlier}."
    :print_on => "{later} left a print on {earlier}."
    :print_under => "{later} hides part of a print."
  }
}

fn scrap_tip(puzzle: Puzzle, ringed: Clue) -> Text {
  match scraps_at(puzzle, ringed).map(name).sorted() {
    [only] => "Look for a scrap of {only}."
    [first, second] => "Look for scraps of {first} and {second}."
    else => panic("main pieces that are apart can't both be at one spot")
  }
}

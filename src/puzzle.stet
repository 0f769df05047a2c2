// A pile whose clues allow just one order. Only this module can make one.
import ./evidence { Clue, Status, avoids_sticker, gather }
import ./geometry { distance }
import ./labels { Label, has_room, place_labels, still_fit }
import ./order { fits, is_arrangement, is_chain, is_only_order, no_other_order_fits }
import ./pile { Event, Pile, is_history }
import ./sticker { Sticker }
import ./view { View }

pub type Puzzle {
  pub readonly pile: Pile,
  pub readonly view: View,
  pub readonly labels: List<Label>,
  pub readonly status: Status,
  pub readonly clues: List<Clue>,
  pub readonly answer: List<Event>,
}
  claim is_read_from(@pile, @view, @labels, @status, @clues)
  claim is_chain(@answer, @clues)
  claim is_history(@answer, @pile)
  claim @labels.size == @view.sheets.size
  claim @labels.size == @pile.sheets.size
  claim every layer, label in @labels { label.letter == @pile.sheets[layer].letter }
  claim every layer, label in @labels { has_room(@view, layer, label.at) }
  claim every clue in @clues { avoids_spill(@pile, clue) }
  claim every clue in @clues { avoids_sticker(@view, clue.at) }

// An overlap is 20 mm from the spill's middle, and any other clue is at a print after the first.
spec fn avoids_spill(pile: Pile, clue: Clue) -> Bool {
  if clue.earlier != Event.cat and clue.later != Event.cat {
    return distance(pile.spill, clue.at) >= 20.0
  }

  any step in 1..pile.prints.size { identical(pile.prints[step].center, clue.at) }
}

// The view and the clues belong to this very pile and these labels, and not to an earlier draft.
spec fn is_read_from(
  pile: Pile,
  view: View,
  labels: [Label],
  status: Status,
  clues: List<Clue>,
) -> Bool {
  opaque
  identical(view, View(pile, view.sticker)) and identical(clues, gather(view, labels, status))
}

// Returns the puzzle as the search sees it, which may be half built.
pub fn Puzzle.draft(pile: Pile) -> Puzzle? { Puzzle.of(pile, :draft) }

// Returns the puzzle as a reader sees it.
pub fn Puzzle.finished(pile: Pile) -> Puzzle? { Puzzle.of(pile, :finished) }

// Returns none if a sheet has no room for its label, or what shows leaves the order in doubt.
fn Puzzle.of(pile: Pile, status: Status) -> Puzzle? {
  claim if result is some(puzzle) {
    identical(puzzle.pile, pile) and puzzle.answer == pile.events() and puzzle.status == status
  }

  view = View(pile)
  labels = try place_labels(view)
  clues = gather(view, labels, status)
  answer = pile.events()
  if not is_only_order(answer, clues) { return none }
  Puzzle { pile, view, labels, status, clues, answer }
}

// `covered` has the sticker, and the same pile, labels and answer as `bare`.
pub spec fn is_under(covered: Puzzle, bare: Puzzle, sticker: Sticker) -> Bool {
  identical(covered.view.sticker, some(sticker))
    and identical(covered.pile, bare.pile)
    and identical(covered.labels, bare.labels)
    and covered.answer == bare.answer
    and covered.status == bare.status
}

// Returns the puzzle that's left showing around a sticker, with its labels where they were. Returns
// none if the sticker crowds a label, or leaves the order in doubt.
pub fn Puzzle.under(self, sticker: Sticker) -> Puzzle? {
  claim if result is some(covered) { is_under(covered, self, sticker) }

  view = View(@pile, sticker)
  if not still_fit(view, @labels) { return none }
  clues = gather(view, @labels, @status)
  if not is_only_order(@answer, clues) { return none }
  Puzzle { ..self, view, clues }
}

// A reader who follows the clues can't be marked wrong, and one who defies them can't be right.
pub proof fn only_the_answer_fits(puzzle: Puzzle, guess: [Event]) {
  require is_arrangement(guess, puzzle.answer)
  claim fits(guess, puzzle.clues) == (guess == puzzle.answer)

  if fits(guess, puzzle.clues) { no_other_order_fits(puzzle.answer, guess, puzzle.clues) }
}

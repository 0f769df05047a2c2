// Decides whether clues leave exactly one order of events.
import ./evidence { Clue }
import ./pile { Event }

pub spec fn is_shown(clues: [Clue], earlier: Event, later: Event) -> Bool {
  any clue in clues { clue.earlier == earlier and clue.later == later }
}

// No clue has a later event of `order` coming before an earlier one, or before itself.
pub spec fn fits(order: [Event], clues: [Clue]) -> Bool {
  every i in 0..order.size {
    every j in 0..=i { not is_shown(clues, order[i], order[j]) }
  }
}

// The order fits, and a clue joins each event to the next.
pub spec fn is_chain(order: [Event], clues: [Clue]) -> Bool {
  fits(order, clues) and every i in 1..order.size { is_shown(clues, order[i - 1], order[i]) }
}

// A reader's guess has a box for each event, and leaves no event out.
pub spec fn is_arrangement(guess: [Event], events: [Event]) -> Bool {
  guess.size == events.size and every event in events { guess.has(event) }
}

pub fn has_clue(clues: [Clue], earlier: Event, later: Event) -> Bool {
  claim result == is_shown(clues, earlier, later)

  clues.any(clue => clue.earlier == earlier and clue.later == later)
}

// Neighbors with no clue between them could trade places, so nothing less than a chain will do.
pub fn is_only_order(order: [Event], clues: [Clue]) -> Bool {
  claim result == is_chain(order, clues)

  for i, event in order {
    if i > 0 and not has_clue(clues, order[i - 1], event) { return false }
    for j in 0..i + 1 {
      if has_clue(clues, event, order[j]) { return false }
    }
  }

  true
}

// However a reader arranges the events, only the chain's own order fits the clues.
pub proof fn no_other_order_fits(order: [Event], guess: [Event], clues: [Clue]) {
  require is_chain(order, clues), is_arrangement(guess, order), fits(guess, clues)
  claim guess == order

  prove every turn in 0..order.size { guess[turn] == order[turn] } by {
    no_later(order, guess, clues, turn)
  }
}

// No event can go in a later box than its own, since the rest of the chain has to fit after it.
proof fn no_later(order: [Event], guess: [Event], clues: [Clue], turn: Int) {
  require is_chain(order, clues), is_arrangement(guess, order), fits(guess, clues)
  require 0 <= turn < order.size
  claim every box in turn + 1..guess.size { guess[box] != order[turn] }
  decreases order.size - turn

  if turn + 1 < order.size { no_later(order, guess, clues, turn + 1) }
}

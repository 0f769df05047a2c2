# Papers on the Desk

Makes layering puzzles, in which overlapping sheets and a cat's inky trail reveal the order in which
everything was put down.

The puzzle is an A4 page in SVG: a messy desk, three hints, and a box for each sheet and for the
cat's turn. The key is a second page, which rings the clue for each step and rebuilds the pile in
stages.

## Running it

    stet build
    tmp/main --seed 42 --out puzzle.svg --key key.svg
    tmp/main --sheets 4 > easy.svg

| Option | Meaning |
|-|-|
| `--seed N` | Which puzzle to make. It's random if left out, and is printed at the foot of both pages. |
| `-n`, `--sheets N` | From 3 to 12 sheets, and 7 by default. Twelve can take several seconds. |
| `-o`, `--out PATH` | Saves the puzzle instead of printing it. |
| `--key PATH` | Saves the key too. |

It exits with 2 for a wrong option, and with 1 if it can't write a page or its search finds no fair
pile. NOTES.md says what counts as a clue.

## How sure it is

**Proved**
- If the gathered clues pass the check for a single order, then that order fits them and no other
  does, including the cat's turn.
- No puzzle can be made without passing that check, or without as many labels as sheets.
- The key chooses one clue for each step, about that step's event and the one before it.

**Checked on every run.** The search throws away any pile that fails that check, or has a sheet with
no room for its label.

**Only tested**
- The geometry: which pieces show, which clues are large and clear enough, and where a label fits.
  The pieces are compared with a replay of the events at single spots.
- That the search finds a pile, that the cat walks partway through, and that a seed repeats.
- The drawing. test/solve_pages.py reads a puzzle of each size from its SVG alone, checks its labels,
  finds its own clues, and expects the key's answer to be the only order that fits.

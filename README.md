# Papers on the Desk

Makes layering puzzles, in which overlapping sheets and a cat's inky trail reveal the order in which
everything was put down.

The puzzle is an A4 page in SVG: a messy desk, three hints, and a box for each sheet and for the
cat's turn. The key is a second page, which rings the clue for each step and rebuilds the pile in
stages.

## Running it

    stet build
    tmp/main --seed 42 --out puzzle.svg --key key.svg
    tmp/main --sheets 4 > short.svg
    tmp/main --level easy > easy.svg
    tmp/main --seed 1013 --sheets 4 --rate
    tmp/main --seed 4 --answer-page 34 --out puzzle.svg --key key.svg

| Option | Meaning |
|-|-|
| `--seed N` | Which puzzle to make. It's random if left out, and is printed at the foot of both pages. |
| `-n`, `--sheets N` | From 3 to 12 sheets, and 7 by default, unless a level says otherwise. Twelve can take several seconds. |
| `--level LEVEL` | Makes an `easy`, `medium` or `hard` puzzle, and says so on both pages. See Levels below. |
| `-o`, `--out PATH` | Saves the puzzle instead of printing it. |
| `--key PATH` | Saves the key too. |
| `--rate` | Prints the answer, each step's rating and the puzzle's, instead of the puzzle. `--out` and `--key` still save the pages. |
| `--answer-page N` | Puts a sticker on the puzzle that says "Answer on page N", for N from 1 to 999. See The sticker below. |

It exits with 2 for a wrong option, and with 1 if it can't write a page, or finds no fair pile or no
fair place for the sticker. If standard output is a closed pipe, it ends with 141.

## Saving

A page replaces any file that has its name. If either page can't be saved, nothing is printed, not even
the report, and both files are left as they were. If a written page can't be taken back, as with a
pipe, the message says which.

If the key would go to the same file or stream as the puzzle, the puzzle is kept there and the command
fails. With `--rate`, if a page would go where the report does, the command fails and writes nothing.

A run that's killed between its two pages, or runs that save to the same names at once, can still leave
a mixed pair. You can tell by the lines at the feet of the two pages, which then differ.

## Ratings

A sheet's **main piece** is the connected part of it that shows and carries its label. Any other part
that shows is a **scrap**. Ink and labels divide nothing. A neck of any width connects, but a single
point doesn't.

A **step** joins an event to the one before. It's **plain** if any clue that counts for it is:
- a corner of the later sheet on the earlier, with both main pieces at that spot;
- a print with all its ink, to within 0.1 mm², on the sheet's main piece; or
- a print that only the sheet's main piece hides, with at least two toes wholly uncovered.

A step between two sheets is **tricky** if their main pieces are at least 3 mm apart. Every other
step is **middling**. A puzzle is **easy** if every step is plain, **hard** if at least two are
tricky, and otherwise **medium**. All of this is judged in the finished picture. NOTES.md says what
counts as a clue.

## Levels

`--level` makes a puzzle with that rating, or fails. To make a puzzle again, give the seed, the number
of sheets and any level from its foot.

There's one exception. A few medium seeds, such as `--seed 500046 -n 8`, are really easy. One may be in
print, so it's still made, with "medium" on its pages, and the command exits with 0. Its report ends
"Rating: easy", and a line on standard error says so and suggests another seed. That line comes first,
even if the pages then can't be saved. A seed that the program picks is never one of these.

| Level | Sheets allowed | Default |
|-|-|-|
| easy | 3 to 8 | 5 |
| medium | 3 to 12 | 7 |
| hard | 6 to 9 | 7 |

With a level, the key rings a plain clue for every plain step. A hard puzzle can take several seconds.
Its page warns that a sheet may show in more than one place, and its key names the scraps at each
tricky step.

## The sticker

`--answer-page N` puts a round, dark red sticker, 36 mm across, on top of the puzzle's desk. The pile,
the key, the feet and the report stay as they are, so the key can be made again without the option.

Its usual place is the bottom right corner, with its middle 22 mm from each edge, or the bottom left if
the ink bottle is at the bottom right. It may cover paper and prints, but it moves if it would spoil the puzzle there, even
onto the middle of the pile. NOTES.md says which places are fair. It moves in about one puzzle in seven
with 7 sheets, and in nearly half with 12. If no place is fair, the command exits with 1 and writes
nothing. No seed is known to do that.

## How sure it is

The proofs are about the pile, its labels and the clues that the program finds. They don't say that a
reader can see each of those clues, that the program finds every clue, or anything about the SVG.
Distances, angles, areas and overlaps are as the program measures them, and the measuring is only tested.

**Proved of the answer**
- Just one order fits the clues, including the cat's turn. It's the order in which the pile was made.
- The cat walks exactly once, with at least a third of the sheets, rounded down, on each side.
- For each step, the key chooses a clue about that event and the one before it.
- For a print on a sheet, it chooses the one with the most ink there, to within 0.1 mm², of those that
  count.

**Proved of the pile and its clues**
- There are as many sheets as the search was asked for. They're lettered from A on, no two share a
  letter or a pattern, and each has one label, with its own letter.
- A label's middle is on a part of its sheet that shows, more than 7 mm from that sheet's edge, from
  the sheets over it and from the prints that show.
- Every sheet is on the desk, at least 14 mm from the middle of the spill, and turned at least 9° from
  each sheet that it overlaps.
- The sheets just before and just after the walk don't overlap.
- Each sheet in a clue shows at least 90 mm² of clean paper within 12 mm of that clue. Paper under ink
  or under a label isn't clean.
- The first print is never a clue, nor is an overlap less than 20 mm from the middle of the spill.

**Proved of levels**
- The pages and the report go by a fresh look at the finished pile, and never by the search's shorter
  list of clues. That this look counts an overlap just when it's clear of the ink is only tested.
- A puzzle has the level that was asked for, as the program rates it, or else it's an easy one that was
  asked for as medium. Then its seed was given, and the warning comes before anything is written.
- An easy puzzle's plain clues alone allow just its answer. Which clues are plain is only tested.
- A hard puzzle has at least two steps between sheets whose main pieces are at least 3 mm apart.
- With a level, if a step has plain clues, the key chooses among those alone.

**Proved of a puzzle with a sticker**
- It has the page number that was asked for, and the same pile, labels and answer as without it.
- The sticker is more than 7 mm from the middle of every label.
- The sticker may cover clues, but those that are left allow just that answer. The middle of each is
  at least 6.2 mm from it.
- Each step has the same rating as without it, and so does the puzzle.

**Checked on every run.** The proofs about the order, the labels' room, where sheets lie and the level
hold because the search tests each drop, and throws away those that fail. If none is left, it gives up.
In the same way, each clue is tested against its rules as it's found, and each place for the sticker
before it's taken. The order and the level are tested again after the fresh look, which panics if they fail.

**Only tested**
- Which pieces show, and which clues are large and clear enough. Both are compared with a replay of
  random piles at single spots, and the sizes of a clue in NOTES.md are tried from both sides.
- That a clue records the right amount of ink, and that of tied prints the key rings the earliest in
  the walk.
- Finding a main piece, and which clues are plain. The first is compared with a flood of random grids,
  and each limit under Ratings is tried from both sides.
- That the search finds a pile, that at least five prints show whole, and that the letters spell none
  of a few rude words.
- What a sticker hides, and that it finds a place, in the usual corner when that's fair. That it stays on
  the desk and off the spill, and spares five whole prints and the clues that the key rings.
- Reading the options, and that a sticker leaves the key and the report as they were.
- That each hint's words fit its picture.
- That neither page takes the other's place or the report's, by any name or redirection
  (test/separate_pages.py).
- That a failed save leaves both files as they were, or names the page that it couldn't take back. Each
  call to a simulated disk is failed in turn, and test/failed_saves.py tries real files and pipes.
- The pages of the built program, for a puzzle of each size and a few awkward ones:

| Script in test/ | What it expects |
|-|-|
| solve_pages.py | From the puzzle's SVG alone, the labels are clear and only the key's answer fits, without the first print. |
| honest_pictures.py | Every picture of the desk shows just the paper, edges and ink that a replay does. |
| truthful_key.py | Each sentence is about its step, and is true at the ring nearest to its number. Each ring has its clean paper, and isn't the first print or an overlap by the spill. A print that's ringed on a sheet is the best there. |
| clear_rings.py | Each ring's line keeps 6 mm from the other rings' middles, has no other gap, and touches its number. |
| stage_letters.py | In every stage, each letter is at least 6 pt, and its label is on its own sheet and clear of ink and the others. The newest is the largest. |
| true_ratings.py | The report agrees with a separate rating of the saved pages, which are the same as without `--rate`. |
| level_pages.py | At each level's smallest and largest size, the pages have that rating and meet the first five rows. So do two medium seeds that are really easy. Plain steps ring plain clues, and a hard key names the right scraps. |
| sticker_pages.py | There's one sticker, with the right words, and the rest of both pages is unchanged. From what it leaves showing, only the key's answer fits, the key is true and each step has the same rating. |
| whole_words.py | Painted by Chromium, in DejaVu Sans and in a font with Arial's widths, every word shows whole and clear of its neighbors. It's skipped on a machine without those. |
| known_seeds.py | Desks, puzzles and keys of every size, at every level and none, match their records, byte for byte. |

The other scripts read the SVG's shapes, and nothing tests how a browser or a printer renders those.

# Papers on the Desk

This program makes observation puzzles for a children's magazine. Patterned sheets of paper fall on a
desk, one after another. Partway through, a cat named Smudge spills the ink, and leaves paw prints on
whatever is on top. From the overlaps and the prints, the reader works out the order in which the sheets
fell, and when Smudge walked.

Each sheet has a letter, so an answer looks like "C, Smudge, A, B, D". The puzzle is an A4 page in SVG,
with the messy desk, three hints, and a box for each sheet and for Smudge. The key is a second page,
which rings the clue for each step and rebuilds the pile in stages.

## Making a puzzle

From this folder, build the program, and then save a puzzle and its key:

    stet build
    tmp/main --seed 42 --out puzzle.svg --key key.svg

Open the two files in a browser, or print them at full size. The line at the foot of each page gives the
seed, the number of sheets and any level, which are all that you need to make that puzzle again.

To see how hard a puzzle is, ask for a report:

    tmp/main --seed 1013 --sheets 4 --rate

That prints the answer, and then rates each step by its number in the key:

    Puzzle 1013, with 4 sheets
    Answer: C, Smudge, A, B, D
    2. Smudge: plain
    3. A: plain
    4. B: middling
    5. D: plain
    Rating: medium

| Option | Meaning |
|-|-|
| `--seed N` | Chooses which puzzle to make. If it's left out, the program picks one at random. |
| `-n`, `--sheets N` | Drops from 3 to 12 sheets, and 7 by default, unless a level says otherwise. |
| `--level LEVEL` | Makes an `easy`, `medium` or `hard` puzzle, and says so on both pages. |
| `-o`, `--out PATH` | Saves the puzzle, which otherwise goes to standard output. |
| `--key PATH` | Saves the key too. |
| `--rate` | Prints the report instead of the puzzle. `--out` and `--key` still save the pages. |
| `--answer-page N` | Puts a sticker on the puzzle that says "Answer on page N", for N from 1 to 999. |

The command exits with 2 for a wrong option, and with 1 if it can't write a page, or finds no fair pile
or no fair place for the sticker. If standard output is a closed pipe, it ends with 141.

## Two limits

**A large or hard puzzle can take several seconds, and sometimes about 20.** One that takes that long is
`--seed 600099 -n 9 --level hard`.

**An editor should still read the answer,** because only a few rude words are kept out of it. The answer
to `--seed 500049 -n 9 --level medium` begins "D, I, E". The list of words can't grow, since seeds would
then get different answers.

## Ratings

A sheet's **main piece** is the connected part of it that shows and carries its label. Any other part
that shows is a **scrap**. Ink and labels divide nothing. A neck of any width connects, but a single
point doesn't.

An **event** is a sheet's fall or Smudge's walk, and a **step** joins an event to the one before. A
**clue** is an overlap or a print that shows which of two events came first, and NOTES.md says which
ones count. A step is **plain** if any clue that counts for it is:
- a corner of the later sheet on the earlier, with both main pieces at that spot;
- a print with all its ink, to within 0.1 mm², on the sheet's main piece; or
- a print that only the sheet's main piece hides, with at least two toes wholly uncovered.

A step between two sheets is **tricky** if their main pieces are at least 3 mm apart. Every other
step is **middling**. A puzzle is **easy** if every step is plain, **hard** if at least two are
tricky, and otherwise **medium**. All of this is judged in the finished picture.

## Levels

`--level` makes a puzzle with that rating, or fails. Its key rings a plain clue for every plain step. A
hard puzzle's page warns that a sheet may show in more than one place, and its key names the scraps at
each tricky step.

| Level | Sheets allowed | Default |
|-|-|-|
| easy | 3 to 8 | 5 |
| medium | 3 to 12 | 7 |
| hard | 6 to 9 | 7 |

There's one exception. A few medium seeds, such as `--seed 500046 -n 8`, are really easy. One may be in
print, so it's still made, with "medium" on its pages, and the command exits with 0. Its report ends
"Rating: easy", and a line on standard error says so and suggests another seed. That line comes first,
even if the pages then can't be saved. A seed that the program picks is never one of these.

## The sticker

`--answer-page N` puts a round, dark red sticker, 36 mm across, on top of the puzzle's desk. The pile,
the key, the report and the line at each page's foot stay as they are, so the key can be made again
without the option.

Its usual place is the bottom right corner, with its middle 22 mm from each edge, or the bottom left if
the ink bottle is at the bottom right. It may cover paper and prints, but it moves if it would spoil the
puzzle there, even onto the middle of the pile. NOTES.md says which places are fair. It moves in about
one puzzle in seven with 7 sheets, and in nearly half with 12. If no place is fair, the command exits
with 1 and writes nothing. No seed is known to do that.

## Saving

A page replaces any file that has its name. If either page can't be saved, nothing is printed and both
files are left as they were. If a written page can't be taken back, as with a pipe, the message says
which.

If the key would go to the same file or stream as the puzzle, the puzzle is kept there and the command
fails. With `--rate`, if a page would go where the report does, the command fails and writes nothing. A
failure never prints a report.

A run that's killed between its two pages, or runs that save to the same names at once, can still leave
a mixed pair. You can tell by the lines at the feet of the two pages, which then differ.

## What is proved

`stet prove` proves these rules for every puzzle. They're about the pile, its labels and the clues that
the program finds. They don't say that a reader can see each of those clues, that the program finds
every clue, or anything about the SVG. Sizes and overlaps are as the program measures them, and the
measuring is only tested.

- **The answer.** Just one order fits the clues, and it's the order in which the pile was made. Smudge
  walks exactly once, with at least a third of the sheets, rounded down, on each side.
- **The sheets.** There are as many as the search was asked for. They're lettered from A on, and no two
  share a letter or a pattern. Each is on the desk, at least 14 mm from the middle of the spilled ink,
  and turned at least 9° from any sheet that it overlaps. The two on either side of the walk don't overlap.
- **The labels.** Each sheet has one, with its own letter. Its middle is on a part of the sheet that
  shows, more than 7 mm from the sheet's edge, from the sheets over it and from the prints that show.
- **The clues.** Each sheet in a clue shows at least 90 mm² of clean paper, free of ink and labels, within
  12 mm of it. The walk's first print is never a clue, nor is an overlap less than 20 mm from the middle
  of the spill.
- **The key.** For each step, it chooses a clue about those two events. With a level, it chooses among
  the step's plain clues alone, if there are any. Of the prints on a sheet that it may choose, it takes
  the one with the most ink there, to within 0.1 mm².
- **The level.** The search overlooks some clues beside prints, so the program gathers them again from
  the finished pile, and the pages and the report always go by those. A puzzle has the level that was
  asked for, as the program rates it, unless it's a medium one that's really easy. Then the user chose
  its seed, and is warned before anything is written. An easy puzzle's plain clues alone allow just its
  answer, and a hard one has at least two tricky steps.
- **The sticker.** It has the page number that was asked for, and changes neither the pile, the labels,
  the answer nor any rating. It's more than 7 mm from the middle of every label. It may cover clues, but
  those that are left allow just that answer, and the middle of each is at least 6.2 mm from it.

Many of these hold because they're checked on every run. The search tests the order, the labels' room,
where sheets lie and the level as it drops each sheet. It throws away the drops that fail, and gives up
if none is left. Each clue and each place for the sticker is tested in the same way. The order and the
level are tested once more on the finished pile, and the program panics if they fail.

## What is only tested

`stet test --scripts` tests these:
- Which pieces show, and which clues are large enough and clear of ink and other things. Both are
  compared with a slow model that replays random piles one spot at a time.
- Which clues are plain, and finding a main piece, which is compared with a flood fill of random grids.
  Each limit under Ratings, and each size of a clue in NOTES.md, is tried from both sides.
- That a clue records the right amount of ink, and that of tied prints the key rings the earliest.
- That the search finds a pile, that at least five prints show whole, and that the letters spell none of
  the listed rude words.
- What a sticker hides, and that it finds a place, in the usual corner when that's fair. That it stays on
  the desk and off the spill, spares five whole prints and the ringed clues, and leaves the key and the
  report as they were.
- Reading the options, and that each hint's words fit its picture.
- That a failed save leaves both files as they were, or names the page that it couldn't take back. Each
  call to a simulated disk is failed in turn, and test/failed_saves.py tries real files and pipes.
- That neither page takes the other's place or the report's, by any name or redirection
  (test/separate_pages.py).

The other scripts check the pages of a puzzle of each size, and of a few awkward ones. They read the
shapes in the SVG, so nothing tests how a browser or a printer draws those. What they share is in
test/support/ and test/checks/.

| Script in test/ | What it expects |
|-|-|
| solve_pages.py | From the puzzle's SVG alone, the labels are clear and only the key's answer fits, without the first print. |
| honest_pictures.py | Every picture of the desk shows just the paper, edges and ink that a replay does. |
| truthful_key.py | Each sentence is about its step, and is true at the ring nearest to its number. Each ring has its clean paper, and isn't the first print or an overlap by the spill. A print that's ringed on a sheet is the best there. |
| clear_rings.py | Each ring's line keeps 6 mm from the other rings' middles, has no other gap, and touches its number. |
| stage_letters.py | In every stage, each letter is at least 6 pt, and its label is on its own sheet and clear of ink and other labels. The sheet that has just fallen has the largest. |
| true_ratings.py | The report agrees with a separate rating of the saved pages, which are the same as without `--rate`. |
| level_pages.py | Each level's smallest and largest puzzles have that rating, and two medium seeds are really easy. Each is checked for its solution, pictures, sentences, rings and stages' letters, as above. Plain steps ring plain clues, and a hard key names the right scraps. |
| sticker_pages.py | There's one sticker, with the right words, and the rest of both pages is unchanged. From what it leaves showing, only the key's answer fits, the key is true and each step has the same rating. |
| whole_words.py | Painted by Chromium, in DejaVu Sans and in a font with Arial's widths, every word shows whole and clear of its neighbors. The script is skipped on a machine without those. |
| known_seeds.py | Desks, puzzles and keys of every size, at every level and none, match their records, byte for byte. |

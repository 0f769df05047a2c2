# Reviews

## 2027-01-08, of f150e7c

### Bug: a plain corner is rated middling, so an easy puzzle is offered as medium

**Input:** `--seed 500046 -n 8 --level medium --rate --out puzzle.svg --key key.svg`

**The right answer:** step 9, H after A, is plain. H's corner lies on A, 83.5 mm from the desk's left
and 46.2 mm from its top, with both main pieces there. NOTES.md counts it unless a print is within
6 mm. The nearest ink that shows is 11.6 mm away, even buried ink is 7.2 mm away, and the corner meets
every other rule. All the other steps are plain, so this picture is easy. Rule 7 forbids offering it as
medium, and with a level the key should ring the corner.

**What it did:** it printed `9. H: middling` and `Rating: medium`, and the page says "Level: medium".
The key rings a crossing: "H lies across the edge of A."

Two more that are rated medium and should be easy:

| Input, with `--rate` | Step | The corner, in mm | Nearest ink that shows |
|-|-|-|-|
| `--seed 500030 -n 5` | 5, C on A | 77.0, 66.3 | 11.0 mm |
| `--seed 500006 -n 6 --level medium` | 6, B on F | 52.6, 19.9 | 14.1 mm (buried ink is at 4.2) |

Going by the ink that shows, 1,983 puzzles had 50 such steps, and 4 of the 660 made with
`--level medium` were easy. The order in the key is still right, and the owner's five reports in
examples.jsonl have no such step. test/ratings.py leaves out the same corners, so the scripts can't see
this. Rule 6 says that these seeds keep their piles.

### For the owner to decide

- **A failed save leaves a new puzzle beside an old key,** as README.md warns. After
  `--seed 1 -o p.svg --key k.svg`, running `--seed 2 -o p.svg --key k.svg/` exits with 1, and leaves
  puzzle 2 with key 1. The message doesn't say that the puzzle was replaced.
- **Words are hidden in a wider font.** The pages ask for Arial or Helvetica, and carry no font. With
  DejaVu Sans put in their place, the level's badge covers the title's last letter, and the cat covers
  the end of "Partway through," (`--seed 500002 -n 9 --level hard`). The sticker's words still fit.
- **The sticker can land in the middle of the pile,** as in `--seed 62 -n 12 --answer-page 999`, where
  it hides much of the edge between L and D. This is the open question in NOTES.md.
- **Only four rude words are kept out.** The answer to `--seed 500049 -n 9 --level medium` begins
  "D, I, E", and the answer to `--seed 500006 -n 11` ends "D, I, K".
- **"Several seconds" can be about 20,** as with `--seed 600099 -n 9 --level hard` (19 s) and
  `--seed 500036 -n 12` (17 s).

### Tried, with nothing else found

- About 19,800 puzzles with a sticker and a key, at every level and size, though most were small. None
  panicked, gave up or lacked a place for the sticker.
- The scripts' solver, rater and checks of the key and the sticker on 179 of those, and their replay of
  the pictures on 60. In 1,983 keys, no number covered a label or another number, or was nearer to
  another ring.
- Eight puzzles and four keys, looked at in Chromium.
- Odd, repeated and missing values for the options, and page numbers and seeds that are out of range.
- Saving through symbolic and hard links, to a named pipe, to a missing folder, to a full, closed or
  appended standard output, and both pages to one place.

## 2027-01-08, a second review, of 0384ae5

No new bug. The one above is still there.

### For the owner to decide

- **A blob with no toes can be the only clue to the cat's turn.** In `--seed 26`, step 6 of the key says
  "D hides part of a print." All that shows is part of the second print's heel, near the puddle, and no
  other clue puts Smudge before D. It's much like the splash that you had taken out of `--seed 27`, but
  that rule covers only the first print. Of 4,819 keys, 127 ring a print with under 0.5 mm² of toes
  showing, and in 38 of those it's the second print.
- **Two rings in the key can cover each other's clues.** In `--seed 236`, step 7 says "C has a corner on
  top of A.", and ring 8 is drawn right over that corner. Ring 7 covers step 8's crossing in turn. This
  happens in 73 of the 4,819 keys, including `--seed 26` at steps 3 and 4. The sentences are true, and
  the puzzle's page shows both clues.
- **NOTES.md leaves out that a corner must be 6 mm inside the lower sheet.** In
  `--seed 104 -n 6 --level medium`, A's corner is 5.4 mm inside B and meets every written rule, but
  step 5 is middling. Going by NOTES.md, that puzzle is easy, as are 119 of 2,676 medium ones. I take
  the program to be right, since your own report for `--seed 1035` calls such a step middling (step 8,
  at 3.6 mm). Nor does NOTES.md say that crossing edges must both run 6 mm past the spot.
- **Runs that save to the same names at once can leave a puzzle beside another's key,** and all exit
  with 0. That happened in 2 of 60 tries of three seeds at once. Each file was whole, and the feet differ.
- **The earlier sheets' letters are tiny in the key's stages:** about 4 pt with 7 sheets, and 3 pt
  with 12, as in `--seed 3 -n 12`. The sheet that has just fallen has a large one.

### Tried, with nothing else found

- 4,819 puzzles with a sticker, from low seeds, with 3 to 9 sheets, at every level and none. No two
  shared a pile, and no trail came back over the spill. The scripts' solver and rater agreed with the
  program on the 536 that they were given.
- Whether the sticker moves without need. It moved in 603 of those, and each corner that it passed over
  was unfair by NOTES.md, as measured from the saved pages. I didn't check which grid place is nearest.
- The release build, on one core and with no sticker, against the plain build with its sticker taken
  off. Both pages of 450 puzzles were the same, byte for byte.
- About 20 pages or parts of pages in a second renderer, librsvg, and all twelve patterns in gray in
  Chromium.
- Standard output as a socket, a terminal and a deleted file. Saving to `>(command)` and /dev/fd/3, and
  to names that are 255 bytes long, accented or not UTF-8.
- A save cut short by a size limit, and a search that's interrupted, which both keep the old file. A
  private key file stays private when it's replaced.

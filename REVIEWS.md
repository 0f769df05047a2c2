# Reviews

## 2027-01-08, of f150e7c

### Bug: a plain corner is rated middling, so an easy puzzle is offered as medium

**Input:** `--seed 500046 -n 8 --level medium --rate --out puzzle.svg --key key.svg`

**The right answer:** step 9, H after A, is plain. H's corner lies on A, 83.5 mm from the desk's left
and 46.2 mm from its top, with both main pieces there. NOTES.md counts it unless a print is within
6 mm. The nearest ink that shows is 11.6 mm away, even buried ink is 7.2 mm away, and the corner meets
every other rule. All the other steps are plain, so this picture is easy. Rule 7 forbids offering it as
medium, and with a level the key should ring the corner.

**What it did:** it printed `9. H: middling` and `Rating: medium`, and the page says "Level: medium".
The key rings a crossing: "H lies across the edge of A."

Two more that are rated medium and should be easy:

| Input, with `--rate` | Step | The corner, in mm | Nearest ink that shows |
|-|-|-|-|
| `--seed 500030 -n 5` | 5, C on A | 77.0, 66.3 | 11.0 mm |
| `--seed 500006 -n 6 --level medium` | 6, B on F | 52.6, 19.9 | 14.1 mm (buried ink is at 4.2) |

Going by the ink that shows, 1,983 puzzles had 50 such steps, and 4 of the 660 made with
`--level medium` were easy. The order in the key is still right, and the owner's five reports in
examples.jsonl have no such step. test/ratings.py leaves out the same corners, so the scripts can't see
this. Rule 6 says that these seeds keep their piles.

### For the owner to decide

- **A failed save leaves a new puzzle beside an old key,** as README.md warns. After
  `--seed 1 -o p.svg --key k.svg`, running `--seed 2 -o p.svg --key k.svg/` exits with 1, and leaves
  puzzle 2 with key 1. The message doesn't say that the puzzle was replaced.
- **Words are hidden in a wider font.** The pages ask for Arial or Helvetica, and carry no font. With
  DejaVu Sans put in their place, the level's badge covers the title's last letter, and the cat covers
  the end of "Partway through," (`--seed 500002 -n 9 --level hard`). The sticker's words still fit.
- **The sticker can land in the middle of the pile,** as in `--seed 62 -n 12 --answer-page 999`, where
  it hides much of the edge between L and D. This is the open question in NOTES.md.
- **Only four rude words are kept out.** The answer to `--seed 500049 -n 9 --level medium` begins
  "D, I, E", and the answer to `--seed 500006 -n 11` ends "D, I, K".
- **"Several seconds" can be about 20,** as with `--seed 600099 -n 9 --level hard` (19 s) and
  `--seed 500036 -n 12` (17 s).

### Tried, with nothing else found

- About 19,800 puzzles with a sticker and a key, at every level and size, though most were small. None
  panicked, gave up or lacked a place for the sticker.
- The scripts' solver, rater and checks of the key and the sticker on 179 of those, and their replay of
  the pictures on 60. In 1,983 keys, no number covered a label or another number, or was nearer to
  another ring.
- Eight puzzles and four keys, looked at in Chromium.
- Odd, repeated and missing values for the options, and page numbers and seeds that are out of range.
- Saving through symbolic and hard links, to a named pipe, to a missing folder, to a full, closed or
  appended standard output, and both pages to one place.

# Notes

## Open questions
None.

## Rules that must always hold
1. At every level, or none, what I can see allows exactly one order, including the cat's turn, and
   it's the one in the key.
2. I never need an overlap or a print that is buried, or too small to notice. Nor do I need the
   first print, or a sheet that shows too little clean pattern to know it by.
3. Every sheet shows its whole label, on its own paper and clear of ink.
4. The picture is honest: each spot shows what is uppermost there, and ink shows only on what was
   uppermost when the cat walked.
5. The cat walks partway through, with at least one sheet before it and one after.
6. A seed, a number of sheets and a level, or no level, keep their pile, labels and answer for good.
   A fix may change how the pages are drawn, but never the puzzle's desk.
7. A step's rating goes by what I can see. I get the level that I asked for, or I'm told. An easy
   puzzle can be solved from plain clues alone, and a hard one has at least two tricky steps.
8. A puzzle page made with `--answer-page` has one sticker, which gives my page number and can be read
   whole.
9. Asking for a sticker never gives me a different pile, answer or key.
10. A failed run never leaves me a mismatched puzzle and key without saying so.

## Other rules
Sizes are on a page printed at full A4.
- An overlap counts if it's at least 80 mm², and shows a corner of the upper sheet, or edges that
  cross at 30° to 80°. No label, ink that shows or higher third sheet is within 6 mm of that spot,
  and the middle of the spill is at least 20 mm from it.
- A corner counts only if it's 6 mm inside the lower sheet. Crossing edges must both run 6 mm past the
  spot.
- A print counts as on a sheet if a third of it shows there.
- A print counts as under a sheet if that sheet alone hides between a third and two thirds of it, and
  its edge cuts through 4 mm of ink. A heel with no toes counts, and is never plain.
- A print that runs off the desk, a gap in the trail and a shadow never count.
- The first print of the walk never counts, on a sheet or under one. Like any other, it's drawn, keeps
  overlaps and labels at a distance, and may be one of the five that show whole.
- Each sheet in a clue of any kind shows at least 90 mm² of clean paper within 12 mm of it, so that
  its pattern can be known. Paper under ink or under a label's 9 mm disc isn't clean.
- A label is 9 mm across, with 2.5 mm of its sheet showing all around it.
- Every sheet lies wholly on the desk, clear of the ink bottle, and has its own pattern and color.
- Sheets that overlap are turned at least 9° from each other.
- At least a third of the sheets, rounded down, fall on each side of the walk.
- The sheets just before and just after the walk don't overlap, so the trail is always needed.
- At least five prints show whole.
- The letters are shuffled, and never run A, B, C or spell one of a few rude words. That list
  doesn't grow, since answers would change.
- The puzzle's file lists the sheets alphabetically, and draws nothing that's buried. It may cut its
  pieces along buried edges, and it still draws what a sticker covers.
- For a print on a sheet, the key rings the one that shows the most ink there, of those that count.
  Prints within 0.1 mm² of the most are tied, and the earliest in the walk wins.
- In the key, a number touches its own ring. If there's room, it's no nearer to another ring and
  hides no label. A print that's the clue for two steps has both numbers on one ring.
- No ring's line is drawn within 6 mm of another ring's middle, at the puzzle's scale. Each has a gap
  where it would run inside another, and no ring moves for this.
- Every word on both pages shows whole and clear of its neighbors, in Arial or in DejaVu Sans. So in
  the key, a ring passes under a label.
- In the key's stages, every letter is at least 6 pt, on its own sheet and clear of ink and other
  labels. The sheet that has just fallen has the largest. The others' labels grow to fit, and with 12
  sheets they have no rim and aren't bold.
- Existing files are replaced. If the key would go to the same file or stream as the puzzle, the
  puzzle is kept there and the command fails.
- A page goes to a pipe or a device before any file is replaced, and to standard output after. If a
  file has to be put back, it gets its old contents and mode, but a new date.
- Runs that save to the same names at once may mix their pages.

Ratings and levels, which README.md defines:
- "All its ink" is the whole print's, so a print that's partly buried isn't a plain print on a sheet.
- A print under a sheet isn't plain if a scrap or another sheet hides any of it, however little.
- With a level, the key chooses among a plain step's plain clues alone. With none, it may ring a clue
  that isn't plain, though `--rate` calls the step plain.
- A hard key names each of the step's two sheets that shows as a scrap at the middle of the ring. It
  never names a third sheet.
- So that seeds keep their piles, the search leaves out any overlap within 12.2 mm of the middle of a
  print that shows. Ratings, the key and the sticker count those that are clear of its ink.
- The warning that a medium seed is really easy comes first, even if the pages then can't be saved.
- Each level gives a seed a pile of its own, unrelated to its pile at another level or with none.
- `--rate` writes nothing if a page would go to standard output's file or stream. If both pages
  would go to one other place, the puzzle is kept there, and the command fails with no report.

The sticker:
- It hides what's under it as a sheet would, so that isn't clean paper, and it can cut a scrap off a
  main piece. No clue counts within 6.2 mm of it, which is the reach of a print.
- A place is fair if the sticker is over 2.5 mm from every label and 14 mm from the middle of the
  spill, and five prints still show whole. What's left showing must also give the same key and the
  same rating for each step, so it never hides a clue that the key rings.
- It takes its usual place if that's fair. Otherwise it tries the same spot in the bottom left, top
  right and top left corners. Then it takes the fair place nearest to its usual one, on a 2 mm grid
  and at least 2 mm inside the desk. So it moves when it must, even onto the pile.
- If no place is fair, the command fails and writes nothing. `--rate` without `--out` makes no puzzle
  page, so it needs no place.

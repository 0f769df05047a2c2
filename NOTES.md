# Notes

## Rules that must always hold
1. At every level, or none, what I can see allows exactly one order, including the cat's turn, and
   it's the one in the key.
2. I never need an overlap or a print that is buried, or too small to notice, or a sheet that shows
   too little clean pattern to know it by. Nor do I need the first print of the walk, which is no
   clue, on a sheet or under one. Like any other, it's drawn, keeps overlaps and labels at a distance,
   and may be one of the five that show whole.
3. Every sheet shows its whole label, on its own paper and clear of ink.
4. The picture is honest: each spot shows what is uppermost there, and ink shows only on what was
   uppermost when the cat walked.
5. The cat walks partway through, with at least one sheet before it and one after.
6. A seed, a number of sheets and a level, or no level, keep their pile, labels and answer for good.
   A fix may change how the pages are drawn, but never the puzzle's desk.
7. A step's rating goes by what I can see. I get the level that I asked for, or I'm told. An easy
   puzzle can be solved from plain clues alone, and a hard one has at least two tricky steps.
8. A puzzle page made with `--answer-page` has one sticker, which gives my page number and can be read
   whole.
9. Asking for a sticker never gives me a different pile, answer or key.
10. A failed run never leaves me a mismatched puzzle and key without saying so.

## Other rules
Sizes are on a page printed at full A4.

### What counts as a clue
- An overlap counts if it's at least 80 mm², and shows a corner of the upper sheet, or edges that
  cross at 30° to 80°. No label, ink that shows or higher third sheet is within 6 mm of that spot.
- A corner counts only if it's 6 mm inside the lower sheet. Crossing edges must both run 6 mm past the
  spot.
- A print counts as on a sheet if a third of it shows there.
- A print counts as under a sheet if that sheet alone hides between a third and two thirds of it, and
  its edge cuts through 4 mm of ink. That may leave a heel with no toes.
- A print that runs off the desk, a gap in the trail and a shadow never count.
- So that seeds keep their piles, the search leaves out any overlap within 12.2 mm of the middle of a
  print that shows. Ratings, the key and the sticker count those that are clear of its ink.

### Ratings and levels
- "All its ink" is the whole print's, so a print that's partly buried isn't a plain print on a sheet.
- A print under a sheet isn't plain if a scrap or another sheet hides any of it, however little.
- Each level gives a seed a pile of its own, unrelated to its pile at another level or with none.

### The pages
- A label is a disc 9 mm across. Each sheet's pattern has a color of its own.
- The letters are shuffled, and never run A, B, C.
- The puzzle's file lists the sheets alphabetically, and draws nothing that's buried. It may cut its
  pieces along buried edges, and it still draws what a sticker covers.
- Every word on both pages shows whole and clear of its neighbors, in Arial or in DejaVu Sans. So in
  the key, a ring passes under a label.

### The key
- With no level, the key may ring a clue that isn't plain, though `--rate` calls the step plain.
- At a tricky step, a hard key names each of the step's two sheets that shows as a scrap at the middle
  of the ring. It never names a third sheet.
- A number touches its own ring. If there's room, it's no nearer to another ring and hides no label. A
  print that's the clue for two steps has both numbers on one ring.
- No ring's line is drawn within 6 mm of another ring's middle, at the puzzle's scale. Each has a gap
  where it would run inside another.
- In the stages, the earlier sheets' labels grow to fit letters of 6 pt. With 12 sheets they have no
  rim and aren't bold.

### The sticker
- It hides what's under it as a sheet would, so that isn't clean paper, and it can cut a scrap off a
  main piece. No clue counts within 6.2 mm of it, which is the reach of a print.
- It takes the first fair place among its usual one and the same spot in the bottom left, top right
  and top left corners. Failing those, it takes the fair place nearest to its usual one, on a 2 mm grid
  and at least 2 mm inside the desk. A place is fair if the sticker is over 2.5 mm from every label and
  14 mm from the middle of the spill, five prints still show whole, and what's left showing gives the
  same key and the same rating for each step.
- `--rate` without `--out` makes no puzzle page, so the sticker needs no place.

### Saving
- A page goes to a pipe or a device before any file is replaced, and to standard output after. If a
  file has to be put back, it gets its old contents and mode, but a new date.

# Notes

## Open questions
- The brief doesn't say how small is "too small to notice". The sizes below are a guess for a child
  with an A4 page, and haven't been tried on children. Will the page be printed smaller?
- The brief gives no number of sheets. There are 3 to 12: fewer is no puzzle, and 12 is how many
  patterns there are, and about as many as the page has room for.

## Rules that must always hold
1. What I can see allows exactly one order, including the cat's turn, and it's the one in the key.
2. I never need an overlap or a print that is buried, or too small to notice.
3. Every sheet shows its whole label, on its own paper and clear of ink.
4. The picture is honest: each spot shows what is uppermost there, and ink shows only on what was
   uppermost when the cat walked.
5. The cat walks partway through, with at least one sheet before it and one after.
6. The same seed and number of sheets always give the same puzzle and key.

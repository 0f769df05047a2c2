# Papers on the Desk

Makes layering puzzles, in which overlapping sheets and a cat's inky trail reveal the order in which
everything was put down.

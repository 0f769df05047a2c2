"""What the pages must be like. The scripts choose the puzzles, and several make the same checks."""

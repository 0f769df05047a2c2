"""The puzzles whose pictures and keys are checked in full."""

# Each is a seed and a number of sheets.
CASES = [
    *((2, sheets) for sheets in range(3, 13)),
    *((27, 7), (1000, 4)),  # A step once rested on the first print alone.
    *((4572, 7), (1043, 9)),  # A clue's sheet once showed too little clean paper.
    (1000, 3),  # Parts of two prints reach the sheet before the first whole one.
    (1055, 4),  # Three whole prints tie for the most ink on the sheet.
    (79, 7),  # One print is two clues.
    (882, 7),  # Three rings crowd together, and the roomiest spot for a number is by the wrong one.
    (766, 7),  # The only good spots for a number are in a narrow gap.
    (40, 3),  # A rounding crack runs out from a ringed corner.
    (325, 7),  # A buried edge passes under the very middle of a label.
]

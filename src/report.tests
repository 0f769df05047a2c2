import server/scenarios { CommandResult, run_command }
import ./main { with_tool }

test "--rate prints a report instead of the puzzle" with scenarios {
  with_tool(() => {
    stdout = """
      Puzzle 1013, with 4 sheets
      Answer: C, Smudge, A, B, D
      2. Smudge: plain
      3. A: plain
      4. B: middling
      5. D: plain
      Rating: medium

      """
    expect run_command("--seed 1013 -n 4 --rate") == CommandResult { stdout }
  })
}

test "plain steps alone are easy, two tricky ones are hard, and one or none is medium"
    with scenarios {
  set_time_limit(120s)
  (arguments, stdout) = each(
    (
      "--seed 1004 -n 5 --rate",
      """
        Puzzle 1004, with 5 sheets
        Answer: D, Smudge, E, A, C, B
        2. Smudge: plain
        3. E: plain
        4. A: plain
        5. C: plain
        6. B: plain
        Rating: easy

        """,
    ),
    (
      "--seed 1035 --rate --out puzzle.svg --key key.svg",
      """
        Puzzle 1035, with 7 sheets
        Answer: C, A, Smudge, E, F, D, B, G
        2. A: plain
        3. Smudge: plain
        4. E: middling
        5. F: tricky
        6. D: tricky
        7. B: plain
        8. G: middling
        Rating: hard

        """,
    ),
    (
      "--seed 1029 --rate",
      """
        Puzzle 1029, with 7 sheets
        Answer: C, A, E, F, D, Smudge, B, G
        2. A: middling
        3. E: plain
        4. F: middling
        5. D: plain
        6. Smudge: plain
        7. B: middling
        8. G: plain
        Rating: medium

        """,
    ),
    (
      "--seed 1025 -n 4 --rate --key key.svg",
      """
        Puzzle 1025, with 4 sheets
        Answer: C, B, Smudge, D, A
        2. B: tricky
        3. Smudge: middling
        4. D: middling
        5. A: plain
        Rating: medium

        """,
    ),
  )
  with_tool(() => { expect run_command(arguments) == CommandResult { stdout } })
}

test "reports on the largest seed, the smallest hard pile and the largest pile" with scenarios {
  set_time_limit(120s)
  (arguments, stdout) = each(
    (
      "--seed 18446744073709551615 -n 3 --rate",
      """
        Puzzle 18446744073709551615, with 3 sheets
        Answer: B, Smudge, C, A
        2. Smudge: plain
        3. C: plain
        4. A: plain
        Rating: easy

        """,
    ),
    (
      "--seed 2 --sheets 6 --level hard --rate",
      """
        Puzzle 2, with 6 sheets, hard
        Answer: C, D, A, Smudge, F, B, E
        2. D: tricky
        3. A: middling
        4. Smudge: plain
        5. F: plain
        6. B: tricky
        7. E: middling
        Rating: hard

        """,
    ),
    (
      "--seed 3 --sheets 12 --answer-page 7 --rate",
      """
        Puzzle 3, with 12 sheets
        Answer: K, E, A, D, H, F, Smudge, G, B, I, L, C, J
        2. E: middling
        3. A: plain
        4. D: middling
        5. H: plain
        6. F: plain
        7. Smudge: plain
        8. G: plain
        9. B: plain
        10. I: plain
        11. L: plain
        12. C: plain
        13. J: plain
        Rating: medium

        """,
    ),
  )
  with_tool(() => { expect run_command(arguments) == CommandResult { stdout } })
}

test "a corner is rated by the ink that shows near it" with scenarios {
  set_time_limit(120s)
  (arguments, stdout) = each(
    (
      "--seed 500030 -n 5 --rate",
      """
        Puzzle 500030, with 5 sheets
        Answer: B, D, Smudge, A, C, E
        2. D: plain
        3. Smudge: plain
        4. A: plain
        5. C: plain
        6. E: plain
        Rating: easy

        """,
    ),
    (
      "--seed 10 --rate",
      """
        Puzzle 10, with 7 sheets
        Answer: C, A, D, Smudge, E, G, F, B
        2. A: middling
        3. D: plain
        4. Smudge: middling
        5. E: middling
        6. G: plain
        7. F: plain
        8. B: plain
        Rating: medium

        """,
    ),
    (
      "--seed 104 -n 6 --level medium --rate",
      """
        Puzzle 104, with 6 sheets, medium
        Answer: D, C, Smudge, B, A, F, E
        2. C: plain
        3. Smudge: plain
        4. B: plain
        5. A: middling
        6. F: plain
        7. E: plain
        Rating: medium

        """,
    ),
  )
  with_tool(() => { expect run_command(arguments) == CommandResult { stdout } })
}

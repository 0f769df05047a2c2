// What the command does with --level.
import server/scenarios { CommandResult, read_file, run_command }
import ./main { with_tool }

test "a level has its own default size, and ends each foot and the report's" with scenarios {
  set_time_limit(120s)
  (seed, level, count) = each((42, "easy", 5), (42, "medium", 7), (1, "hard", 7))
  with_tool(() => {
    foot = "Puzzle {seed}, with {count} sheets, {level}"
    printed = run_command("--seed {seed} --level {level} --rate --out p.svg --key k.svg").stdout
    expect printed.starts_with("{foot}\n") and printed.ends_with("\nRating: {level}\n")
    expect read_file("p.svg")?.count(">{foot}<") == 1 and read_file("k.svg")?.count(">{foot}<") == 1
  })
}

test "a medium seed that's really easy is still made, with a warning" with scenarios {
  set_time_limit(120s)
  report = """
    Puzzle 500046, with 8 sheets, medium
    Answer: F, E, G, D, C, B, Smudge, A, H
    2. E: plain
    3. G: plain
    4. D: plain
    5. C: plain
    6. B: plain
    7. Smudge: plain
    8. A: plain
    9. H: plain
    Rating: easy

    """
  (seed, options, stdout) = each((500046, "-n 8 --rate", report), (1, "-n 5", ""))
  with_tool(() => {
    stderr = "papers: puzzle {seed} is really easy, so try another seed for a medium one\n"
    expect run_command("--seed {seed} {options} --level medium --out puzzle.svg --key key.svg")
      == CommandResult { stdout, stderr }
    expect read_file("puzzle.svg")?.count(">Level: medium<") == 1
    expect read_file("key.svg")?.count(" sheets, medium<") == 1
  })
}

test "the warning comes first, even if the pages then can't be saved" with scenarios {
  set_time_limit(120s)
  stderr = """
    papers: puzzle 1 is really easy, so try another seed for a medium one
    papers: "missing/key.svg": no such file or folder

    """
  with_tool(() => {
    expect run_command("--seed 1 -n 5 --level medium --key missing/key.svg")
      == CommandResult { exit_code: 1, stderr }
  })
}

test "a seed that the program picks is never really easy" with scenarios {
  set_time_limit(120s)
  with_tool(() => {
    Random.below.answer_next(1)
    Random.below.answer_next(2)
    picked = run_command("-n 5 --level medium --rate")
    expect picked == run_command("-n 5 --level medium --rate --seed 2")
    expect picked.stderr == "" and picked.stdout.ends_with("\nRating: medium\n")
  })
}

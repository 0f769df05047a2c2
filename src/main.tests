import server/scenarios { CommandResult, main_host, read_file, run_command, write_file }
import ./samples { ready_sandwich }

fn with_tool(scene: fn()) { scenarios.run(main, autostart: false, scene) }

test "prints or saves the same page, with a box for each sheet and the cat" with scenarios {
  with_tool(() => {
    printed = run_command("--seed 4 --sheets 3").stdout
    expect printed.starts_with("<svg ") and printed.count("class=\"box\"") == 4
    expect run_command("--seed 4 -n 3 -o puzzle.svg") == CommandResult {}
    expect read_file("puzzle.svg") == printed
  })
}

test "a random puzzle can be made again from the number at its foot" with scenarios {
  with_tool(() => {
    printed = run_command("-n 3").stdout
    foot = printed.cut_text(">Puzzle ").1 else panic("no number")
    expect run_command("-n 3 --seed {foot.cut(',').0}").stdout == printed
  })
}

test "refuses numbers that are out of range, and names the option" with scenarios {
  (arguments, option) = each(
    ("-n 2", "--sheets"),
    ("-n 13", "--sheets"),
    ("--seed -1", "--seed"),
    ("--seed 18446744073709551616", "--seed"),
  )
  with_tool(() => {
    refused = run_command(arguments)
    expect refused.exit_code == 2 and refused.stdout == "" and refused.stderr.contains(option)
  })
}

test "says when it can't save" with scenarios {
  with_tool(() => {
    expect run_command("--seed 1 -n 3 -o gone/p.svg")
      == CommandResult { exit_code: 1, stderr: "papers: \"gone/p.svg\": no such file or folder\n" }
  })
}

test "saves the key beside the puzzle, and never over it" with scenarios {
  with_tool(() => {
    expect run_command("--seed 1 -n 3 -o p.svg --key k.svg") == CommandResult {}
    expect read_file("k.svg")?.count("class=\"stage\"") == 4
    expect run_command("--seed 1 -n 3 -o same.svg --key ./same.svg") == CommandResult {
      exit_code: 1,
      stderr: "papers: the key wasn't saved, since it would go to the same file as the puzzle\n",
    }

    expect read_file("same.svg") == read_file("p.svg")
  })
}

test "a key that can't be saved leaves the old puzzle, and prints no new one" with scenarios {
  with_tool(() => {
    expect run_command("--seed 1 -n 3 -o p.svg --key k.svg") == CommandResult {}
    before = (read_file("p.svg"), read_file("k.svg"))
    stderr = "papers: \"k.svg/\": the path or the operation is invalid\n"
    expect run_command("--seed 2 -n 3 -o p.svg --key k.svg/")
      == CommandResult { exit_code: 1, stderr }
    expect (read_file("p.svg"), read_file("k.svg")) == before

    expect run_command("--seed 2 --key missing/key.svg") == CommandResult {
      exit_code: 1,
      stderr: "papers: \"missing/key.svg\": no such file or folder\n",
    }
  })
}

test "--rate prints a report instead of the puzzle" with scenarios {
  with_tool(() => {
    stdout = """
      Puzzle 1013, with 4 sheets
      Answer: C, Smudge, A, B, D
      2. Smudge: plain
      3. A: plain
      4. B: middling
      5. D: plain
      Rating: medium

      """
    expect run_command("--seed 1013 -n 4 --rate") == CommandResult { stdout }
  })
}

test "rates the owner's cases" with scenarios {
  set_time_limit(120s)
  (arguments, stdout) = each(
    (
      "--seed 1004 -n 5 --rate",
      """
        Puzzle 1004, with 5 sheets
        Answer: D, Smudge, E, A, C, B
        2. Smudge: plain
        3. E: plain
        4. A: plain
        5. C: plain
        6. B: plain
        Rating: easy

        """,
    ),
    (
      "--seed 1035 --rate --out puzzle.svg --key key.svg",
      """
        Puzzle 1035, with 7 sheets
        Answer: C, A, Smudge, E, F, D, B, G
        2. A: plain
        3. Smudge: plain
        4. E: middling
        5. F: tricky
        6. D: tricky
        7. B: plain
        8. G: middling
        Rating: hard

        """,
    ),
    (
      "--seed 1029 --rate",
      """
        Puzzle 1029, with 7 sheets
        Answer: C, A, E, F, D, Smudge, B, G
        2. A: middling
        3. E: plain
        4. F: middling
        5. D: plain
        6. Smudge: plain
        7. B: middling
        8. G: plain
        Rating: medium

        """,
    ),
    (
      "--seed 1025 -n 4 --rate --key key.svg",
      """
        Puzzle 1025, with 4 sheets
        Answer: C, B, Smudge, D, A
        2. B: tricky
        3. Smudge: middling
        4. D: middling
        5. A: plain
        Rating: medium

        """,
    ),
  )
  with_tool(() => { expect run_command(arguments) == CommandResult { stdout } })
}

test "reports on the largest seed, the smallest hard pile and the largest pile" with scenarios {
  set_time_limit(120s)
  (arguments, stdout) = each(
    (
      "--seed 18446744073709551615 -n 3 --rate",
      """
        Puzzle 18446744073709551615, with 3 sheets
        Answer: B, Smudge, C, A
        2. Smudge: plain
        3. C: plain
        4. A: plain
        Rating: easy

        """,
    ),
    (
      "--seed 2 --sheets 6 --level hard --rate",
      """
        Puzzle 2, with 6 sheets, hard
        Answer: C, D, A, Smudge, F, B, E
        2. D: tricky
        3. A: middling
        4. Smudge: plain
        5. F: plain
        6. B: tricky
        7. E: middling
        Rating: hard

        """,
    ),
    (
      "--seed 3 --sheets 12 --answer-page 7 --rate",
      """
        Puzzle 3, with 12 sheets
        Answer: K, E, A, D, H, F, Smudge, G, B, I, L, C, J
        2. E: middling
        3. A: plain
        4. D: middling
        5. H: plain
        6. F: plain
        7. Smudge: plain
        8. G: plain
        9. B: plain
        10. I: plain
        11. L: plain
        12. C: plain
        13. J: plain
        Rating: medium

        """,
    ),
  )
  with_tool(() => { expect run_command(arguments) == CommandResult { stdout } })
}

test "a corner is rated by the ink that shows near it" with scenarios {
  set_time_limit(120s)
  (arguments, stdout) = each(
    (
      "--seed 500030 -n 5 --rate",
      """
        Puzzle 500030, with 5 sheets
        Answer: B, D, Smudge, A, C, E
        2. D: plain
        3. Smudge: plain
        4. A: plain
        5. C: plain
        6. E: plain
        Rating: easy

        """,
    ),
    (
      "--seed 10 --rate",
      """
        Puzzle 10, with 7 sheets
        Answer: C, A, D, Smudge, E, G, F, B
        2. A: middling
        3. D: plain
        4. Smudge: middling
        5. E: middling
        6. G: plain
        7. F: plain
        8. B: plain
        Rating: medium

        """,
    ),
    (
      "--seed 104 -n 6 --level medium --rate",
      """
        Puzzle 104, with 6 sheets, medium
        Answer: D, C, Smudge, B, A, F, E
        2. C: plain
        3. Smudge: plain
        4. B: plain
        5. A: middling
        6. F: plain
        7. E: plain
        Rating: medium

        """,
    ),
  )
  with_tool(() => { expect run_command(arguments) == CommandResult { stdout } })
}

test "a medium seed that's really easy is still made, with a warning" with scenarios {
  set_time_limit(120s)
  report = """
    Puzzle 500046, with 8 sheets, medium
    Answer: F, E, G, D, C, B, Smudge, A, H
    2. E: plain
    3. G: plain
    4. D: plain
    5. C: plain
    6. B: plain
    7. Smudge: plain
    8. A: plain
    9. H: plain
    Rating: easy

    """
  (seed, options, stdout) = each((500046, "-n 8 --rate", report), (1, "-n 5", ""))
  with_tool(() => {
    stderr = "papers: puzzle {seed} is really easy, so try another seed for a medium one\n"
    expect run_command("--seed {seed} {options} --level medium --out puzzle.svg --key key.svg")
      == CommandResult { stdout, stderr }
    expect read_file("puzzle.svg")?.count(">Level: medium<") == 1
    expect read_file("key.svg")?.count(" sheets, medium<") == 1
  })
}

test "the warning comes first, even if the pages then can't be saved" with scenarios {
  set_time_limit(120s)
  stderr = """
    papers: puzzle 1 is really easy, so try another seed for a medium one
    papers: "missing/key.svg": no such file or folder

    """
  with_tool(() => {
    expect run_command("--seed 1 -n 5 --level medium --key missing/key.svg")
      == CommandResult { exit_code: 1, stderr }
  })
}

test "a seed that the program picks is never really easy" with scenarios {
  set_time_limit(120s)
  with_tool(() => {
    Random.below.answer_next(1)
    Random.below.answer_next(2)
    picked = run_command("-n 5 --level medium --rate")
    expect picked == run_command("-n 5 --level medium --rate --seed 2")
    expect picked.stderr == "" and picked.stdout.ends_with("\nRating: medium\n")
  })
}

test "prints no report if a page can't be saved" with scenarios {
  option = each("--out", "--key")
  with_tool(() => {
    expect run_command("--seed 1 -n 3 --rate {option} gone/p.svg")
      == CommandResult { exit_code: 1, stderr: "papers: \"gone/p.svg\": no such file or folder\n" }
  })
}

test "a level has its own default size, and ends each foot and the report's" with scenarios {
  set_time_limit(120s)
  (seed, level, count) = each((42, "easy", 5), (42, "medium", 7), (1, "hard", 7))
  with_tool(() => {
    foot = "Puzzle {seed}, with {count} sheets, {level}"
    printed = run_command("--seed {seed} --level {level} --rate --out p.svg --key k.svg").stdout
    expect printed.starts_with("{foot}\n") and printed.ends_with("\nRating: {level}\n")
    expect read_file("p.svg")?.count(">{foot}<") == 1 and read_file("k.svg")?.count(">{foot}<") == 1
  })
}

test "a wrong level or size says what's allowed, and writes nothing" with scenarios {
  (arguments, message) = each(
    ("--level easy -n 2", "--sheets must be 3 to 8 for --level easy"),
    ("--level easy -n 9", "--sheets must be 3 to 8 for --level easy"),
    ("--level medium -n 2", "--sheets must be 3 to 12 for --level medium"),
    ("--level medium -n 13", "--sheets must be 3 to 12 for --level medium"),
    ("--level hard -n 5", "--sheets must be 6 to 9 for --level hard"),
    ("--level hard -n 10", "--sheets must be 6 to 9 for --level hard"),
    ("--level hard -n 13", "--sheets must be 6 to 9 for --level hard"),
    ("--level tricky", "--level has to be one of easy, medium, hard"),
    ("-n 13", "--sheets must be 3 to 12"),
  )
  with_tool(() => {
    expect run_command("--seed 1 {arguments} --key k.svg")
      == CommandResult { exit_code: 2, stderr: "papers: {message} (see --help)\n" }
    expect read_file("k.svg") is none
  })
}

test "the help describes the levels and the report" with scenarios {
  with_tool(() => {
    help = run_command("--help").stdout
    expect help.contains("--level") and help.contains("--rate")
    for level in Level.all {
      expect help.contains("{level.min_sheets} to {level.max_sheets}")
    }
  })
}

// Returns the page without its sticker, and the sticker.
fn peel(page: Str) -> (Text, Text) {
  (before, some(rest)) = page.cut_text("<g id=\"sticker\">") else panic("no sticker")
  (sticker, some(after)) = rest.cut_text("</g>\n</g>\n") else panic("the sticker has no end")
  (before + after, sticker)
}

test "the owner's cases have a sticker in its usual place, and nothing else changes"
    with scenarios {
  set_time_limit(120s)
  report = """
    Puzzle 3, with 5 sheets, easy
    Answer: A, D, C, Smudge, B, E
    2. D: plain
    3. C: plain
    4. Smudge: plain
    5. B: plain
    6. E: plain
    Rating: easy

    """

  // The desk's corner is at (12, 41) on the page.
  (left, right) = ("translate(34 189)", "translate(176 189)")
  (arguments, number, place, stdout) = each(
    ("--seed 4", 34, right, ""),
    ("--seed 10", 1, left, ""),
    ("--seed 7", 999, right, ""),
    ("--seed 3 --level easy --rate", 12, left, report),
    ("--seed 2 --level hard", 48, right, ""),
  )
  with_tool(() => {
    expect run_command("{arguments} --answer-page {number} --out puzzle.svg --key key.svg")
      == CommandResult { stdout }
    expect run_command("{arguments} --out p.svg --key k.svg") == CommandResult { stdout }
    (rest, sticker) = peel(read_file("puzzle.svg") else panic("no puzzle"))
    expect read_file("p.svg") == rest and read_file("k.svg") == read_file("key.svg")
    for part in [place, "<circle r=\"18\"", ">Answer on<", ">page {number}<"] {
      expect sticker.count(part) == 1
    }
  })
}

test "a printed puzzle has its sticker too, with no leading zeros" with scenarios {
  with_tool(() => {
    expect run_command("--seed 4 -n 3 --answer-page 007").stdout.count(">page 7<") == 1
  })
}

test "a wrong page number names the option, and writes nothing" with scenarios {
  number = each("0", "1000", "back", "-1", "3.5", "1e2", "0x10", "18446744073709551617", "")
  with_tool(() => {
    refused = run_command("--seed 4 --out puzzle.svg --key key.svg --answer-page {number}")
    expect refused.exit_code == 2 and refused.stdout == ""
    expect refused.stderr.contains("--answer-page")
    expect read_file("puzzle.svg") is none and read_file("key.svg") is none
  })
}

test "the help describes the sticker" with scenarios {
  with_tool(() => {
    help = run_command("--help").stdout
    expect help.contains("--answer-page N") and help.contains("1 to 999")
  })
}

// This pile needs no search. Unlike any known seed's, it leaves the sticker without a place, since
// it has just one print.
fn main_with_sandwich() -> u8 {
  options = cli.read<Options>("papers") catch e { return cli.report(e) }
  write_all(ready_sandwich(), options) catch e { return io.report(1, "papers: {e}") }

  0
}

test "with no fair place nothing is written, unless no puzzle page was asked for" with scenarios {
  scenarios.run(main_with_sandwich, autostart: false, () => {
    stderr =
      "papers: nothing was written, since the sticker has no fair place, so try another seed\n"
    for arguments in ["--key k.svg", "--rate --out p.svg --key k.svg"] {
      expect run_command("--answer-page 1 {arguments}") == CommandResult { exit_code: 1, stderr }
      expect read_file("p.svg") is none and read_file("k.svg") is none
    }

    expect run_command("--answer-page 1 --rate --key k.svg") == run_command("--rate")
    expect read_file("k.svg") is not none
  })
}

// Runs with a disk that fails one call after `calls` have passed, and perhaps all the rest too.
// Returns none if the run is over by then.
fn run_until_fault(arguments: Str, calls: Size, stays_broken: Bool) -> CommandResult? {
  faults = [calls] + List.filled(if stays_broken { 1000 } else { 0 }, 0)
  main_host().edit_disk(disk => { disk.failing_calls = faults })
  done = run_command(arguments)
  unmet = main_host().edit_disk(disk => replace(edit disk.failing_calls, []))
  if unmet.size < faults.size { done } else { none }
}

test "whichever disk call fails, both pages are new, or both are old, or the message says which"
    with scenarios {
  set_time_limit(120s)
  (is_printed, stays_broken, had_files) = (each(false, true), each(false, true), each(false, true))
  scenarios.run(main_with_sandwich, autostart: false, () => {
    puzzle = run_command("--key new.svg").stdout
    key = read_file("new.svg")
    before: Text? = if had_files { "old" } else { none }
    for calls in 0..1000 {
      (puzzle_file, key_file) = ("p{calls}.svg", "k{calls}.svg")
      if before is some(text) {
        for file in [puzzle_file, key_file] { write_file(file, text) }
      }

      out = if is_printed { "" } else { "--out {puzzle_file}" }
      done = run_until_fault("{out} --key {key_file}", calls, stays_broken) else {
        expect calls > 5
        return
      }

      if done.exit_code == 0 {
        expect (if is_printed { some(done.stdout) } else { read_file(puzzle_file) }) == puzzle
        expect read_file(key_file) == key
        continue
      }

      // Only a disk that stays broken keeps a file from being put back.
      expect done.exit_code == 1 and done.stdout == ""
      stuck = done.stderr.cut_text("what was written of ").1 else ""
      expect read_file(puzzle_file) == before or (stays_broken and stuck.contains("the puzzle"))
      expect read_file(key_file) == before or (stays_broken and stuck.contains("the key"))
    }

    panic("the run never ends")
  })
}

import server/scenarios { CommandResult, read_file, run_command }
import ./main { with_sandwich_tool, with_tool }

// Returns the page without its sticker, and the sticker.
fn peel(page: Str) -> (Text, Text) {
  (before, some(rest)) = page.cut_text("<g id=\"sticker\">") else panic("no sticker")
  (sticker, some(after)) = rest.cut_text("</g>\n</g>\n") else panic("the sticker has no end")
  (before + after, sticker)
}

test "a sticker goes in either bottom corner, with 1 to 3 digits, and nothing else changes"
    with scenarios {
  set_time_limit(120s)
  report = """
    Puzzle 3, with 5 sheets, easy
    Answer: A, D, C, Smudge, B, E
    2. D: plain
    3. C: plain
    4. Smudge: plain
    5. B: plain
    6. E: plain
    Rating: easy

    """

  // The desk's corner is at (12, 41) on the page. Seeds 10 and 3 have the bottle on the right.
  (left, right) = ("translate(34 189)", "translate(176 189)")
  (arguments, number, place, stdout) = each(
    ("--seed 4", 34, right, ""),
    ("--seed 10", 1, left, ""),
    ("--seed 7", 999, right, ""),
    ("--seed 3 --level easy --rate", 12, left, report),
    ("--seed 2 --level hard", 48, right, ""),
  )
  with_tool(() => {
    expect run_command("{arguments} --answer-page {number} --out puzzle.svg --key key.svg")
      == CommandResult { stdout }
    expect run_command("{arguments} --out p.svg --key k.svg") == CommandResult { stdout }
    (rest, sticker) = peel(read_file("puzzle.svg") else panic("no puzzle"))
    expect read_file("p.svg") == rest and read_file("k.svg") == read_file("key.svg")
    for part in [place, "<circle r=\"18\"", ">Answer on<", ">page {number}<"] {
      expect sticker.count(part) == 1
    }
  })
}

test "a printed puzzle has its sticker too, with no leading zeros" with scenarios {
  with_tool(() => {
    expect run_command("--seed 4 -n 3 --answer-page 007").stdout.count(">page 7<") == 1
  })
}

test "with no fair place nothing is written, unless no puzzle page was asked for" with scenarios {
  with_sandwich_tool(() => {
    stderr =
      "papers: nothing was written, since the sticker has no fair place, so try another seed\n"
    for arguments in ["--key k.svg", "--rate --out p.svg --key k.svg"] {
      expect run_command("--answer-page 1 {arguments}") == CommandResult { exit_code: 1, stderr }
      expect read_file("p.svg") is none and read_file("k.svg") is none
    }

    expect run_command("--answer-page 1 --rate --key k.svg") == run_command("--rate")
    expect read_file("k.svg") is not none
  })
}

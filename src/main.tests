// The options, and the helpers that let other modules' tests run the whole command.
import server/scenarios { CommandResult, read_file, run_command }
import ./samples { ready_sandwich }

pub fn with_tool(scene: fn()) { scenarios.run(main, autostart: false, scene) }

// Runs the command on a pile that needs no search. Unlike any known seed's, it leaves the sticker
// without a place, since it has just one print.
pub fn with_sandwich_tool(scene: fn()) {
  scenarios.run(main_with_sandwich, autostart: false, scene)
}

fn main_with_sandwich() -> u8 {
  options = cli.read<Options>("papers") catch e { return cli.report(e) }
  write_all(ready_sandwich(), options) catch e { return io.report(1, "papers: {e}") }

  0
}

test "prints or saves the same page, with a box for each sheet and the cat" with scenarios {
  with_tool(() => {
    printed = run_command("--seed 4 --sheets 3").stdout
    expect printed.starts_with("<svg ") and printed.count("class=\"box\"") == 4
    expect run_command("--seed 4 -n 3 -o puzzle.svg") == CommandResult {}
    expect read_file("puzzle.svg") == printed
  })
}

test "a random puzzle can be made again from the number at its foot" with scenarios {
  with_tool(() => {
    printed = run_command("-n 3").stdout
    foot = printed.cut_text(">Puzzle ").1 else panic("no number")
    expect run_command("-n 3 --seed {foot.cut(',').0}").stdout == printed
  })
}

test "refuses numbers that are out of range, and names the option" with scenarios {
  (arguments, option) = each(
    ("-n 2", "--sheets"),
    ("-n 13", "--sheets"),
    ("--seed -1", "--seed"),
    ("--seed 18446744073709551616", "--seed"),
  )
  with_tool(() => {
    refused = run_command(arguments)
    expect refused.exit_code == 2 and refused.stdout == "" and refused.stderr.contains(option)
  })
}

test "a wrong level or size says what's allowed, and writes nothing" with scenarios {
  (arguments, message) = each(
    ("--level easy -n 2", "--sheets must be 3 to 8 for --level easy"),
    ("--level easy -n 9", "--sheets must be 3 to 8 for --level easy"),
    ("--level medium -n 2", "--sheets must be 3 to 12 for --level medium"),
    ("--level medium -n 13", "--sheets must be 3 to 12 for --level medium"),
    ("--level hard -n 5", "--sheets must be 6 to 9 for --level hard"),
    ("--level hard -n 10", "--sheets must be 6 to 9 for --level hard"),
    ("--level hard -n 13", "--sheets must be 6 to 9 for --level hard"),
    ("--level tricky", "--level has to be one of easy, medium, hard"),
    ("-n 13", "--sheets must be 3 to 12"),
  )
  with_tool(() => {
    expect run_command("--seed 1 {arguments} --key k.svg")
      == CommandResult { exit_code: 2, stderr: "papers: {message} (see --help)\n" }
    expect read_file("k.svg") is none
  })
}

test "the help describes the levels and the report" with scenarios {
  with_tool(() => {
    help = run_command("--help").stdout
    expect help.contains("--level") and help.contains("--rate")
    for level in Level.all {
      expect help.contains("{level.min_sheets} to {level.max_sheets}")
    }
  })
}

test "a wrong page number names the option, and writes nothing" with scenarios {
  number = each("0", "1000", "back", "-1", "3.5", "1e2", "0x10", "18446744073709551617", "")
  with_tool(() => {
    refused = run_command("--seed 4 --out puzzle.svg --key key.svg --answer-page {number}")
    expect refused.exit_code == 2 and refused.stdout == ""
    expect refused.stderr.contains("--answer-page")
    expect read_file("puzzle.svg") is none and read_file("key.svg") is none
  })
}

test "the help describes the sticker" with scenarios {
  with_tool(() => {
    help = run_command("--help").stdout
    expect help.contains("--answer-page N") and help.contains("1 to 999")
  })
}

import server/scenarios { CommandResult, read_file, run_command }

fn with_tool(scene: fn()) { scenarios.run(main, autostart: false, scene) }

test "prints or saves the same page, with a box for each sheet and the cat" with scenarios {
  with_tool(() => {
    printed = run_command("--seed 4 --sheets 3").stdout
    expect printed.starts_with("<svg ") and printed.count("class=\"box\"") == 4
    expect run_command("--seed 4 -n 3 -o puzzle.svg") == CommandResult {}
    expect read_file("puzzle.svg") == printed
  })
}

test "a random puzzle can be made again from the number at its foot" with scenarios {
  with_tool(() => {
    printed = run_command("-n 3").stdout
    foot = printed.cut_text(">Puzzle ").1 else panic("no number")
    expect run_command("-n 3 --seed {foot.cut(',').0}").stdout == printed
  })
}

test "refuses numbers that are out of range" with scenarios {
  with_tool(() => {
    for arguments in ["-n 2", "-n 13", "--seed -1", "--seed 18446744073709551616"] {
      expect run_command(arguments) is CommandResult { exit_code: 2, stdout: "", .. }
    }
  })
}

test "says when it can't save" with scenarios {
  with_tool(() => {
    expect run_command("--seed 1 -n 3 -o gone/p.svg")
      == CommandResult { exit_code: 1, stderr: "papers: \"gone/p.svg\": no such file or folder\n" }
  })
}

test "saves the key beside the puzzle, and never over it" with scenarios {
  with_tool(() => {
    expect run_command("--seed 1 -n 3 -o p.svg --key k.svg") == CommandResult {}
    expect read_file("k.svg")?.count("class=\"stage\"") == 4
    expect run_command("--seed 1 -n 3 -o same.svg --key ./same.svg") == CommandResult {
      exit_code: 1,
      stderr: "papers: the key wasn't saved, since it would go to the same file as the puzzle\n",
    }

    expect read_file("same.svg") == read_file("p.svg")
  })
}

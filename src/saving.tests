import server/scenarios { CommandResult, main_host, read_file, run_command, write_file }
import ./main { with_sandwich_tool, with_tool }

test "says when it can't save" with scenarios {
  with_tool(() => {
    expect run_command("--seed 1 -n 3 -o gone/p.svg")
      == CommandResult { exit_code: 1, stderr: "papers: \"gone/p.svg\": no such file or folder\n" }
  })
}

test "saves the key beside the puzzle, and never over it" with scenarios {
  with_tool(() => {
    expect run_command("--seed 1 -n 3 -o p.svg --key k.svg") == CommandResult {}
    expect read_file("k.svg")?.count("class=\"stage\"") == 4
    expect run_command("--seed 1 -n 3 -o same.svg --key ./same.svg") == CommandResult {
      exit_code: 1,
      stderr: "papers: the key wasn't saved, since it would go to the same file as the puzzle\n",
    }

    expect read_file("same.svg") == read_file("p.svg")
  })
}

test "a key that can't be saved leaves the old puzzle, and prints no new one" with scenarios {
  with_tool(() => {
    expect run_command("--seed 1 -n 3 -o p.svg --key k.svg") == CommandResult {}
    before = (read_file("p.svg"), read_file("k.svg"))
    stderr = "papers: \"k.svg/\": the path or the operation is invalid\n"
    expect run_command("--seed 2 -n 3 -o p.svg --key k.svg/")
      == CommandResult { exit_code: 1, stderr }
    expect (read_file("p.svg"), read_file("k.svg")) == before

    expect run_command("--seed 2 --key missing/key.svg") == CommandResult {
      exit_code: 1,
      stderr: "papers: \"missing/key.svg\": no such file or folder\n",
    }
  })
}

test "prints no report if a page can't be saved" with scenarios {
  option = each("--out", "--key")
  with_tool(() => {
    expect run_command("--seed 1 -n 3 --rate {option} gone/p.svg")
      == CommandResult { exit_code: 1, stderr: "papers: \"gone/p.svg\": no such file or folder\n" }
  })
}

// Runs with a disk that fails one call after `calls` have passed, and perhaps all the rest too.
// Returns none if the run is over by then.
fn run_until_fault(arguments: Str, calls: Size, stays_broken: Bool) -> CommandResult? {
  faults = [calls] + List.filled(if stays_broken { 1000 } else { 0 }, 0)
  main_host().edit_disk(disk => { disk.failing_calls = faults })
  done = run_command(arguments)
  unmet = main_host().edit_disk(disk => replace(edit disk.failing_calls, []))
  if unmet.size < faults.size { done } else { none }
}

test "whichever disk call fails, both pages are new, or both are old, or the message says which"
    with scenarios {
  set_time_limit(120s)
  (is_printed, stays_broken, had_files) = (each(false, true), each(false, true), each(false, true))
  with_sandwich_tool(() => {
    puzzle = run_command("--key new.svg").stdout
    key = read_file("new.svg")
    before: Text? = if had_files { "old" } else { none }
    for calls in 0..1000 {
      (puzzle_file, key_file) = ("p{calls}.svg", "k{calls}.svg")
      if before is some(text) {
        for file in [puzzle_file, key_file] { write_file(file, text) }
      }

      out = if is_printed { "" } else { "--out {puzzle_file}" }
      done = run_until_fault("{out} --key {key_file}", calls, stays_broken) else {
        expect calls > 5
        return
      }

      if done.exit_code == 0 {
        expect (if is_printed { some(done.stdout) } else { read_file(puzzle_file) }) == puzzle
        expect read_file(key_file) == key
        continue
      }

      // Only a disk that stays broken keeps a file from being put back.
      expect done.exit_code == 1 and done.stdout == ""
      stuck = done.stderr.cut_text("what was written of ").1 else ""
      expect read_file(puzzle_file) == before or (stays_broken and stuck.contains("the puzzle"))
      expect read_file(key_file) == before or (stays_broken and stuck.contains("the key"))
    }

    panic("the run never ends")
  })
}

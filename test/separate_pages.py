#!/usr/bin/env python3
"""Sends the two pages by every pair of routes, and expects that neither is ever lost in silence.

Pages that go to different places both arrive, and the command succeeds. If they go to one place, the
puzzle alone arrives, and the command fails. Only a real run can have its output redirected.

With --rate the same pages are saved, and nothing arrives if one would go where the report does.
"""
import itertools
import subprocess
import tempfile
from pathlib import Path

from support.program import PROGRAM

COMMAND = [PROGRAM, "--seed", "1", "--sheets", "3"]
PIPE = "a pipe"

# Each name for a file, and the file that it leads to. Any other route leads to standard output.
FILES = {"a.svg": "a.svg", "./a.svg": "a.svg", "link.svg": "a.svg", "b.svg": "b.svg"}
NAMES = [*FILES, "/dev/stdout"]


def run(out, key, stdout, has_old_files, *flags):
    """Returns the exit code, whether there was a message, and what arrived in each place."""
    with tempfile.TemporaryDirectory(dir=".") as name:
        folder = Path(name)
        (folder / "link.svg").symlink_to("a.svg")
        if has_old_files:
            for file in FILES.values():
                (folder / file).touch()

        command = [*COMMAND, *flags, *(["--out", out] if out else []), *(["--key", key] if key else [])]
        if stdout != PIPE:
            command = ["sh", "-c", f'exec "$@" > {stdout}', "sh", *command]
        done = subprocess.run(command, cwd=folder, capture_output=True)

        places = {file.name: file.read_bytes() for file in folder.iterdir() if not file.is_symlink()}
        places[PIPE] = done.stdout
        return done.returncode, bool(done.stderr), {at: page for at, page in places.items() if page}


def check_streams(puzzle, answers):
    """A stream can't be saved as a file is, even if it leads to one."""
    for script in [
        '"$@" -o p --key /dev/stderr 2> k',
        'ln -s /dev/stderr link; "$@" -o link --key k 2> p',
        '"$@" -o /dev/fd/3 --key /dev/fd/4 3> p 4> k',
        '"$@" --key /dev/fd/3 3> k | cat > p',
        'mkfifo a b; "$@" -o a --key b & cat a > p; cat b > k; wait $!',
        '"$@" -o p --key k >&- 2>&-',
    ]:
        with tempfile.TemporaryDirectory(dir=".") as name:
            subprocess.run(["sh", "-c", script, "sh", *COMMAND], cwd=name, check=True, timeout=60)
            assert [Path(name, file).read_bytes() for file in "pk"] == [puzzle, answers], script


def check_page_over_report():
    done = subprocess.run([*COMMAND, "--rate", "--key", "/dev/stdout"], capture_output=True, text=True)
    message = "papers: nothing was written, since a page would go to the same file as the report\n"
    assert (done.returncode, done.stdout, done.stderr) == (1, "", message), done


if __name__ == "__main__":
    _, _, pages = run("a.svg", "b.svg", PIPE, False)
    puzzle, answers = pages["a.svg"], pages["b.svg"]
    assert b">Papers on the Desk<" in puzzle and b">How the mess was made<" in answers
    check_streams(puzzle, answers)
    check_page_over_report()

    wrong = []
    for case in itertools.product([None, *NAMES], NAMES, [PIPE, "a.svg", "c.svg"], [False, True]):
        out, key, stdout, _ = case
        puzzle_place, key_place = FILES.get(out, stdout), FILES.get(key, stdout)
        if puzzle_place == key_place:
            expected = 1, True, {puzzle_place: puzzle}
        else:
            expected = 0, False, {puzzle_place: puzzle, key_place: answers}
        if run(*case) != expected:
            wrong.append(case)

    report = run(None, None, PIPE, False, "--rate")[2][PIPE]
    assert report.startswith(b"Puzzle 1, with 3 sheets\n")
    routes = [None, *NAMES, "/dev/fd/1"]
    for case in itertools.product(routes, routes, [PIPE, "a.svg", "c.svg"], [False, True], ["--rate"]):
        out, key, stdout, *_ = case
        sent = [(FILES.get(name, stdout), page) for name, page in [(out, puzzle), (key, answers)] if name]
        if stdout in dict(sent):
            expected = 1, True, {}
        elif len(dict(sent)) < len(sent):
            expected = 1, True, dict(sent[:1])
        else:
            expected = 0, False, {**dict(sent), stdout: report}
        if run(*case) != expected:
            wrong.append(case)
    assert not wrong, (len(wrong), wrong)

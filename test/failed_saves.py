#!/usr/bin/env python3
"""Makes each page fail in each way, while the other goes by each route (rule 10 in NOTES.md).

No file may change, and nothing may be printed. A page that went down a pipe has to be named.
"""
import itertools
import os
import resource
import signal
import subprocess
import tempfile
from pathlib import Path

from support.program import PROGRAM

COMMAND = [PROGRAM, "--seed", "2", "--sheets", "3"]
OPTIONS = {"puzzle": "--out", "key": "--key"}

# FD stands for a pipe like the one that a shell makes of >(command).
GOOD = ["old.svg", "new.svg", "link.svg", "dangling.svg", "/dev/stdout", "FD"]
BAD = ["other.svg/", "missing/a.svg", "other.svg/a.svg", "folder", "loop.svg", "x" * 300, "/dev/full"]


def state(folder, may_be_put_back):
    """A file that was replaced and then put back has its old bytes and mode, but a new inode."""
    return {
        file.name: (
            os.path.isfile(file) and file.read_bytes(),
            file.lstat().st_mode,
            may_be_put_back or (file.lstat().st_ino, file.lstat().st_mtime_ns),
        )
        for file in folder.iterdir()
    }


def run(routes, *flags, stdout=subprocess.PIPE, max_size=None):
    """Returns the finished run and what came through FD, and expects that no file has changed."""

    def limit_size():
        signal.signal(signal.SIGXFSZ, signal.SIG_IGN)
        resource.setrlimit(resource.RLIMIT_FSIZE, (max_size, max_size))

    with tempfile.TemporaryDirectory(dir=".") as name, tempfile.TemporaryFile() as piped:
        folder = Path(name)
        (folder / "folder").mkdir()
        for file in ["old.svg", "other.svg"]:
            (folder / file).write_text("old")
        for link, target in [("link", "old"), ("dangling", "absent"), ("loop", "loop")]:
            (folder / f"{link}.svg").symlink_to(f"{target}.svg")

        # Printing comes last, so if that fails, the other page has been saved already.
        may_be_put_back = stdout != subprocess.PIPE
        before = state(folder, may_be_put_back)

        with subprocess.Popen(["cat"], stdin=subprocess.PIPE, stdout=piped) as reader:
            fd = reader.stdin.fileno()
            names = {page: route.replace("FD", f"/dev/fd/{fd}") for page, route in routes.items()}
            done = subprocess.run(
                [*COMMAND, *flags, *(word for page in names for word in (OPTIONS[page], names[page]))],
                cwd=folder,
                stdout=stdout,
                stderr=subprocess.PIPE,
                text=True,
                pass_fds=[fd],
                preexec_fn=max_size and limit_size,
            )
        assert state(folder, may_be_put_back) == before, ("a file changed", routes, done.stderr)
        piped.seek(0)
        return done, piped.read()


def stuck(done):
    """Returns the pages that the message says can't be taken back."""
    named = done.stderr.partition("what was written of ")[2].partition(" can't be taken back")[0]
    return {page for page in OPTIONS if f"the {page}" in named}


def check_bad_names():
    pairs = itertools.permutations(OPTIONS)
    for (sound, failing), good, bad, flags in itertools.product(pairs, GOOD, BAD, [[], ["--rate"]]):
        routes = {sound: good, failing: bad}
        done, piped = run(routes, *flags)
        assert (done.returncode, done.stdout) == (1, ""), routes
        assert (sound in stuck(done)) == bool(piped), (routes, done.stderr)
        assert bad == "/dev/full" or not (piped or stuck(done)), (routes, done.stderr)
    for bad in BAD:
        done, _ = run({"key": bad})
        assert (done.returncode, done.stdout) == (1, ""), bad


def check_size_limit():
    """The key is the larger page, so this lets all of the puzzle through."""
    max_size = len(subprocess.check_output(COMMAND))
    for good in GOOD:
        done, piped = run({"puzzle": good, "key": "other.svg"}, max_size=max_size)
        assert (done.returncode, done.stdout, piped) == (1, "", b""), good


def check_lost_output():
    unread, closed = os.pipe()
    os.close(unread)
    with open("/dev/full", "wb") as full:
        for (stdout, code), good in itertools.product([(full, 1), (closed, 141)], GOOD[:4]):
            for routes, lost in [({"key": good}, "puzzle"), ({"puzzle": good, "key": "/dev/stdout"}, "key")]:
                done, _ = run(routes, stdout=stdout)
                assert (done.returncode, stuck(done)) == (code, {lost}), (routes, done)

    # With one page, there's nothing to mismatch. A shell shows this signal as 141.
    done, _ = run({}, stdout=closed)
    assert (done.returncode, done.stderr) == (-signal.SIGPIPE, ""), done


if __name__ == "__main__":
    check_bad_names()
    check_size_limit()
    check_lost_output()

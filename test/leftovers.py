#!/usr/bin/env python3
"""Checks rule 7 in NOTES.md on the built program, $PROGRAM, with whatever killed runs leave behind.

It doesn't know how those files are named, so it also notices if a later library names them otherwise.
"""

import itertools
import subprocess
import sys
import time
from pathlib import Path

sys.dont_write_bytecode = True

from helpers import run, start

STEPS, BLOCKS = b"script Cat\n1 stop\n", b"script Cat\n  stop\n"
NAMES = ["game", "Game", "game.blocks", ".a-2.saving~", "\udcff", "a" * 222, "a" * 255, "a" + "é" * 120]
RECOVER, FLATTEN = ([], STEPS, BLOCKS), (["--flatten"], BLOCKS, STEPS)

# Each run takes the next direction, since trying both would double the time. The loops below make their
# runs in pairs, so a cycle of even length would always give the first of a pair the same direction.
directions = itertools.cycle([RECOVER, FLATTEN, RECOVER, FLATTEN, RECOVER])


def kill_two_runs(file):
    """Returns what they leave. Nobody reads their reports, so neither can finish first."""
    before = set(file.parent.iterdir())
    processes = [start("damaged", "--output", file) for _ in range(2)]
    deadline = time.monotonic() + 60
    while len(left := set(file.parent.iterdir()) - before) < 2 and time.monotonic() < deadline:
        time.sleep(0.01)
    for process in processes:
        process.kill()
        process.communicate()
    assert len(left) == 2, left
    return sorted(left, reverse=True)


def link_to(file, name):
    link = Path(name)
    link.unlink(missing_ok=True)
    link.symlink_to(file)
    return link


def try_run(leftover, way, file, is_refused):
    """The input has to survive, and FILE has to be written unless the run is refused."""
    options, given, converted = next(directions)
    leftover.write_bytes(given)
    with leftover.open("rb") as opened:
        operand = {
            "name": leftover,
            "link": link_to(leftover, "input"),
            "standard input": "-",
            "descriptor": f"/dev/fd/{opened.fileno()}",
        }[way]
        stdin = opened if operand == "-" else subprocess.DEVNULL
        done = run(*options, operand, "--output", file, stdin=stdin, pass_fds=[opened.fileno()])

    case = (options, leftover, way, file, done)
    assert leftover.exists() and leftover.read_bytes() == given, f"the input was lost: {case}"
    assert (done.code, done.stdout) == (2 if is_refused else 0, b""), case
    assert ("would remove the save" in done.stderr) == is_refused, case
    assert (file.read_bytes() if file.exists() else None) == (None if is_refused else converted), case
    file.resolve().unlink(missing_ok=True)
    return done.stderr


Path("damaged").write_text("script Cat\n1 fly\n" * 20_000)
games, elsewhere = Path("games"), Path("elsewhere")
games.mkdir()
elsewhere.mkdir()
leftovers = {name: kill_two_runs(games / name) for name in NAMES}
ways = ["name", "link", "standard input", "descriptor"]

for name in NAMES:
    for leftover, way in itertools.product(leftovers[name], ways):
        try_run(leftover, way, games / name, is_refused=True)
        try_run(leftover, way, link_to(games / name, "output"), is_refused=True)

# Any other FILE is written, even one with the same name in another folder.
for (name, other), way in zip(itertools.product(NAMES, NAMES), itertools.cycle([*ways, "name"])):
    for leftover in leftovers[name]:
        file = elsewhere / name if other == name else games / other
        reports = try_run(leftover, way, file, is_refused=False)

        # The runtime remarks on a name that's only told from FILE's own beyond where it's cut short.
        assert reports == "" or name[:200] == other[:200] == "a" * 200, (name, other, reports)

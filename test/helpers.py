"""What the Python scripts here share. Importing it also lets them import the old module, flat_saves."""

import os
import subprocess
import sys
from pathlib import Path
from typing import NamedTuple

sys.path.insert(0, str(Path(__file__).resolve().parent.parent / "legacy"))

from flat_saves import Do, Forever, If, Leave, Next, Repeat, Stop, Until
from stalls import without_stall_notices


class Run(NamedTuple):
    code: int
    stdout: bytes
    stderr: str


def start(*args, memory=None, **options):
    """Starts the built program, $PROGRAM. `memory` is a limit such as "64M", and `options` are Popen's."""
    env = {**os.environ, "STET_MEMORY": memory} if memory else None
    command = [os.environ["PROGRAM"], *args]
    return subprocess.Popen(command, stdout=subprocess.PIPE, stderr=subprocess.PIPE, env=env, **options)


def run(*args, given=None, stdin=subprocess.PIPE, **options):
    """Runs it to the end, with the bytes that are `given` as its standard input."""
    process = start(*args, stdin=stdin, **options)
    stdout, stderr = process.communicate(given)
    return Run(process.returncode, stdout, without_stall_notices(stderr.decode(errors="replace")))


def random_blocks(rng, depth, in_loop=False):
    def body(in_loop):
        return random_blocks(rng, depth - 1, in_loop)

    makers = [lambda: Do(f"say {rng.randrange(1000)}")] * 3 + [Stop]
    if in_loop:
        makers += [Leave, Next]
    if depth > 0:
        makers += [
            lambda: If("a", body(in_loop)),
            lambda: If("b", body(in_loop), body(in_loop)),
            lambda: Repeat(str(rng.randrange(4)), body(True)),
            lambda: Until("c", body(True)),
            lambda: Forever([Do("wait"), *body(True)]),  # Each turn logs, so that a game ends.
        ]
    return [rng.choice(makers)() for _ in range(rng.randrange(4))]

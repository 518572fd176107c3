#!/usr/bin/env python3
"""Runs the built program, $PROGRAM, on scripts that need more memory than it's allowed."""

import sys
from pathlib import Path

sys.dont_write_bytecode = True

from helpers import run
from flat_saves import Count, Do, Jump, Script, Stop, save

MEMORY = "64M"


def expect_kept_as(form, args, name, big, small, small_output):
    done = run(*args, given=(big + small).encode(), memory=MEMORY)

    # The runtime says where it stopped the work, in lines of its own.
    reports = [line for line in done.stderr.splitlines() if line.startswith("unflatten: ")]
    why = "there isn't enough memory to recover it"
    assert reports == [f'unflatten: line 1: "{name}" is kept as {form}: {why}'], f"{name}: {done.stderr[-500:]}"
    assert done.code == 1, f"{name}: exit code {done.code}"
    assert done.stdout == (big + small_output).encode(), f"{name}: wrong output"


DOG_STEPS, DOG_BLOCKS = save([Script("Dog", [Stop()])]), "script Dog\n  stop\n"


def expect_only_this_kept(name, steps):
    expect_kept_as("steps", [], name, save([Script(name, steps)]), DOG_STEPS, DOG_BLOCKS)


def expect_only_this_unflattened(name, lines, form="blocks"):
    expect_kept_as(form, ["--flatten"], name, f"script {name}\n{lines}", DOG_BLOCKS, DOG_STEPS)


def hops_in_choices(hops, depth):
    return [Jump(depth + hops + 1, "unless", "hit")] * depth + [Do("hop")] * hops


# This is 1 MB of steps, and 200 MB once it's indented.
expect_only_this_kept("Printing", hops_in_choices(100_000, 1000))

# Each other part of the work can run out too. The first two would go on to find another fault.
expect_only_this_kept("Loading", [Do("hop")] * 1_000_000 + [Jump(2_000_000)])
expect_only_this_kept("Nesting", [Stop()] * 500_000 + [Count("3")])
expect_only_this_kept("Checking", hops_in_choices(20_000, 1000))

# So can each part of flattening.
expect_only_this_unflattened("Reading", "do hop\n" * 1_500_000)
expect_only_this_unflattened("Indenting", "if hit\n" * 1000 + "do hop\n" * 100_000 + "end\n" * 1000)
expect_only_this_unflattened("Flattening", "if hit\n" * 1000 + "do hop\n" * 20_000 + "end\n" * 1000)

# These blocks are 2 deep, but would open again 902 deep.
elses = "if hit\nelse\nnext turn\nend\n" * 900
expect_only_this_unflattened("Reopening", "forever\n" + "do hop\n" * 50_000 + elses + "end\n")

# Steps that couldn't be checked may be damaged, as these are, so they mustn't pass in silence.
steps = "".join(f"{number} do hop\n" for number in range(1, 1_000_001))
expect_only_this_unflattened("Copying", steps + "fly\n", form="steps")

# Each script's blocks fit in memory, but all 100 MB of them don't, and --output doesn't need them to.
many = save([Script("Deep", hops_in_choices(1000, 1000))] * 25).encode()
printed = run(given=many, memory=MEMORY)
written = run("--output", "blocks", given=many, memory=MEMORY)
assert printed.code == written.code == 0, (printed.stderr, written.stderr)
assert len(printed.stdout) > 100_000_000 and Path("blocks").read_bytes() == printed.stdout

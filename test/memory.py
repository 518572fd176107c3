#!/usr/bin/env python3
"""Runs the built program, $PROGRAM, on scripts that need more memory than it's allowed."""

import os
import subprocess
import sys
from pathlib import Path

sys.dont_write_bytecode = True
sys.path.insert(0, str(Path(__file__).resolve().parent.parent / "legacy"))

from flat_saves import Count, Do, Jump, Script, Stop, save


def expect_only_this_kept(name, steps):
    big, small = save([Script(name, steps)]), save([Script("Dog", [Stop()])])
    env = {**os.environ, "STET_MEMORY": "64M"}
    run = subprocess.run([os.environ["PROGRAM"]], input=big + small, capture_output=True, text=True, env=env)

    # The runtime says where it stopped the work, in lines of its own.
    reports = [line for line in run.stderr.splitlines() if line.startswith("unflatten: ")]
    why = "there isn't enough memory to recover it"
    assert reports == [f'unflatten: line 1: "{name}" is kept as steps: {why}'], f"{name}: {run.stderr[-500:]}"
    assert run.returncode == 1, f"{name}: exit code {run.returncode}"
    assert run.stdout == big + "script Dog\n  stop\n", f"{name}: wrong output"


def hops_in_choices(hops, depth):
    return [Jump(depth + hops + 1, "unless", "hit")] * depth + [Do("hop")] * hops


# This is 1 MB of steps, and 200 MB once it's indented.
expect_only_this_kept("Printing", hops_in_choices(100_000, 1000))

# Each other part of the work can run out too. The first two would go on to find another fault.
expect_only_this_kept("Loading", [Do("hop")] * 1_000_000 + [Jump(2_000_000)])
expect_only_this_kept("Nesting", [Stop()] * 500_000 + [Count("3")])
expect_only_this_kept("Checking", hops_in_choices(20_000, 1000))

#!/usr/bin/env python3
"""Runs the built program, $PROGRAM, on saves that are far longer and deeper than a child's."""

import sys
from pathlib import Path

sys.dont_write_bytecode = True
sys.setrecursionlimit(2000)

from helpers import run
from flat_saves import Do, Forever, If, Jump, Leave, Next, Repeat, Script, flatten, save


def expect_run(args, text, code, output, message=""):
    """Checks what's printed, and then what --output writes."""
    name, given = [*args, text[: text.index("\n")]], text.encode()
    printed = run(*args, given=given)
    assert printed.code == code, f"{name}: exit code {printed.code}: {printed.stderr[:500]}"
    assert printed.stdout == output.encode(), f"{name}: wrong output"
    assert printed.stderr == message, f"{name}: {printed.stderr[:500]}"

    file = Path("result")
    file.write_text("as it was")
    if args == ["--flatten"] and code == 1:
        output, message = "as it was", message + 'unflatten: "result" wasn\'t written\n'
    assert run(*args, "--output", file, given=given) == (code, b"", message), name
    assert file.read_text() == output, f"{name}: wrong file"


def expect(scripts, code, output=None, message=""):
    """With no `output`, the save has to come out as it went in. Either way, --flatten gives it back."""
    text = save(scripts)
    expect_run([], text, code, output or text, message)
    expect_run(["--flatten"], output or text, 0, text)


def kept(name, why):
    return f'unflatten: line 1: "{name}" is kept as steps: {why}\n'


hop = [Repeat("3", [If("hit", [Leave()], [Do("hop")])])]
hop_text = "  repeat 3\n    if hit\n      leave loop\n    else\n      do hop\n    end\n  end\n"
expect([Script("Long", flatten(hop * 30_000))], 0, "script Long\n" + hop_text * 30_000)
expect([Script("Many", flatten(hop))] * 10_000, 0, ("script Many\n" + hop_text) * 10_000)

dodge = If("hit", [Do("hop")], [Next()])
dodge_text = "    if hit\n      do hop\n    else\n      next turn\n    end\n"
elses_text = "script Elses\n  forever\n" + dodge_text * 50_000 + "  end\n"
expect([Script("Elses", flatten([Forever([dodge] * 50_000)]))], 0, elses_text)

# Loops that all start at the same step are the slowest to tell apart.
blocks = [Do("hop")] * 10_000
for _ in range(1000):
    blocks = [Forever([*blocks, Leave()])]
indents = ["  " * depth for depth in range(1, 1001)]
deep_text = (
    "script Deep\n"
    + "".join(f"{indent}forever\n" for indent in indents)
    + f"{indents[-1]}  do hop\n" * 10_000
    + "".join(f"{indent}  leave loop\n{indent}end\n" for indent in reversed(indents))
)
expect([Script("Deep", flatten(blocks))], 0, deep_text)

size = 200_000
too_deep = [Jump(size + 1, "unless", "hit")] * size
why = "the blocks that were found for it are nested more than 1,000 deep"
expect([Script("Abyss", too_deep)], 1, message=kept("Abyss", why))

overlapping = [Do("hop")] * size + [Jump(to) for to in range(1, size + 1)]
expect([Script("Knot", overlapping)], 1, message=kept("Knot", f"its jumps can't be nested, at step {size + 2}"))

pit = "script Pit\n" + "forever\n" * size + "end\n" * size
why = "its blocks are nested more than 1,000 deep, on line 1002"
expect_run(["--flatten"], pit, 1, pit, f'unflatten: line 1: "Pit" is kept as blocks: {why}\n')

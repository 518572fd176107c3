#!/usr/bin/env python3
"""Checks rules 8 to 10 in NOTES.md on the built program, $PROGRAM, with the old module as the judge."""

import random
import re
import sys
from pathlib import Path

sys.dont_write_bytecode = True

from helpers import random_blocks, run
from flat_saves import Jump, Script, flatten, load, save

SLOTS = ["hop", " ", "\t", " a  b\t", "end", "else", "script x", "1 stop", "\0", "\v\f\x1c", "\x85\u2028", "\ufeffé"]
LINES = [b"end", b"else", b"\tforever ", b"if a", b"leave loop", b"next turn", b"do a", b"do ", b"1 stop", b" ", b""]
rng = random.Random(1)


def convert(given, *args):
    """Returns the exit code, the output, and the line numbers of the scripts that were kept."""
    done = run(*args, given=given)
    kept = re.findall(r'^unflatten: line (\d+): ".*" is kept as ', done.stderr, re.MULTILINE)
    return done.code, done.stdout, set(map(int, kept))


def scripts_in(text):
    return re.split(rb"^(?=script )", text, flags=re.MULTILINE)[1:]


def random_script():
    """The old loader can load it, though it has odd slots and may be tangled."""
    steps = flatten(random_blocks(rng, 4))
    for step in steps:
        for field in ("action", "times", "condition"):
            if getattr(step, field, None):
                setattr(step, field, rng.choice(SLOTS))
    if steps and rng.random() < 0.2:
        steps[rng.randrange(len(steps))] = Jump(rng.randint(1, len(steps) + 1))
    return Script(rng.choice(SLOTS), steps)


def edited(script):
    heading, *lines = script.split(b"\n")[:-1]
    for _ in range(rng.randrange(3)):
        at = rng.randint(0, len(lines))
        lines[at : at + rng.randrange(2)] = [rng.choice(LINES) + rng.choice([b""] * 9 + [b"\r", b"\r\r", b"\xff"])]
    return b"".join(line + b"\n" for line in [heading, *lines])


# A save comes back from a round with no edits.
original = save([random_script() for _ in range(5000)]).encode()
_, recovered, _ = convert(original)
assert convert(recovered, "--flatten") == (0, original, set())

_, untidy, _ = convert(original.replace(b"\n", b"\r\n\n"))
code, again, _ = convert(untidy, "--flatten")
assert (code, again.replace(b"\r\n\n", b"\n")) == (0, original)

# After edits, each script is kept as it was given, or copied, or flattened.
edits = [edited(script) for script in scripts_in(recovered)]
code, output, kept = convert(b"".join(edits), "--flatten")
assert code == 1

line_number, accepted, flattened = 1, [], []
for given, printed in zip(edits, scripts_in(output), strict=True):
    if line_number in kept or re.match(rb".*\n(\r?\n)*[0-9]", given):
        assert printed == given, given
    else:
        flattened.append(printed)
    if line_number not in kept:
        accepted.append(given)
    line_number += given.count(b"\n")
assert len(kept) > 1000 and len(accepted) > len(flattened) > 1000

# All that was flattened is recovered again, and the old loader takes all that exits with 0.
assert convert(b"".join(flattened))[0] == 0
code, output, _ = convert(b"".join(accepted), "--flatten")
assert code == 0 and len(load(output.decode())) == len(accepted)

# So it does all that --output writes, and one kept script among the others holds them all back.
file = Path("new.save")
assert convert(b"".join(accepted), "--flatten", "--output", file) == (0, b"", set())
assert file.read_bytes() == output
rejected = next(given for given in edits if given not in accepted)
code, printed, kept = convert(b"".join([*accepted[:1000], rejected, *accepted[1000:]]), "--flatten", "--output", file)
assert (code, printed, len(kept)) == (1, b"", 1) and file.read_bytes() == output

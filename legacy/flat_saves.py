"""The platform's early save format: blocks flattened into numbered steps and jumps.

`flatten` turns blocks into steps, `save` writes them as text, and `load` reads that text.
Loading gives only the steps. Nothing here can turn them back into blocks.
"""

import re
from dataclasses import dataclass


@dataclass
class Do:
    """One action, such as "move 10". It's both a block and a step."""

    action: str


@dataclass
class Stop:
    """Ends the script. It's both a block and a step."""


@dataclass
class If:
    """`otherwise` is None if the block has no else, which isn't the same as an empty one."""

    condition: str
    body: list
    otherwise: list | None = None


@dataclass
class Repeat:
    times: str
    body: list


@dataclass
class Until:
    condition: str
    body: list


@dataclass
class Forever:
    body: list


@dataclass
class Leave:
    """Leaves the innermost loop."""


@dataclass
class Next:
    """Starts the innermost loop's next turn."""


@dataclass
class Count:
    """Sets the counter that the following step counts down."""

    times: str


@dataclass
class Jump:
    """Goes to the step whose number is `to`. One past the last step is the end of the script.

    `test` is None for a jump that's always taken, "if" or "unless" for one with a condition,
    or "counted" for one that's taken once its counter has run out.
    """

    to: int | None
    test: str | None = None
    condition: str | None = None


@dataclass
class Script:
    name: str
    steps: list


def flatten(blocks):
    """Returns the steps for a list of blocks. Steps are numbered from 1."""
    steps = []
    loops = []  # For each open loop: its first step's number, and the jumps that leave it.

    def here():
        return len(steps) + 1

    def add(step):
        steps.append(step)
        return step

    def open_loop(*tests):
        loops.append((here(), list(tests)))
        steps.extend(tests)

    def close_loop():
        top, exits = loops.pop()
        add(Jump(top))
        for jump in exits:
            jump.to = here()

    def add_blocks(blocks):
        for block in blocks:
            match block:
                case Do() | Stop():
                    add(block)
                case If(condition, body, otherwise):
                    skip = add(Jump(None, "unless", condition))
                    add_blocks(body)
                    if otherwise is not None:
                        to_otherwise, skip = skip, add(Jump(None))
                        to_otherwise.to = here()
                        add_blocks(otherwise)
                    skip.to = here()
                case Repeat(times, body):
                    add(Count(times))
                    open_loop(Jump(None, "counted"))
                    add_blocks(body)
                    close_loop()
                case Until(condition, body):
                    open_loop(Jump(None, "if", condition))
                    add_blocks(body)
                    close_loop()
                case Forever(body):
                    open_loop()
                    add_blocks(body)
                    close_loop()
                case Leave() if loops:
                    _, exits = loops[-1]
                    exits.append(add(Jump(None)))
                case Next() if loops:
                    top, _ = loops[-1]
                    add(Jump(top))
                case _:
                    raise ValueError(f"{block!r} can't go here")

    add_blocks(blocks)
    return steps


def _step_text(step):
    match step:
        case Do(action):
            return f"do {action}"
        case Stop():
            return "stop"
        case Count(times):
            return f"count {times}"
        case Jump(to, None):
            return f"jump {to}"
        case Jump(to, "counted"):
            return f"jump {to} when counted"
        case Jump(to, test, condition):
            return f"jump {to} {test} {condition}"
    raise ValueError(f"{step!r} isn't a step")


def save(scripts):
    """Returns the text of a save."""
    lines = []
    for script in scripts:
        lines.append(f"script {script.name}\n")
        lines += (f"{number} {_step_text(step)}\n" for number, step in enumerate(script.steps, 1))
    return "".join(lines)


def lines_of(text):
    """Returns the lines that aren't empty. Only LF and CR LF end one, unlike in str.splitlines."""
    lines = (line.removesuffix("\r") for line in text.split("\n"))
    return [line for line in lines if line]


def _read_step(line, number):
    if found := re.fullmatch(r"([0-9]+) (.*)", line):
        if found[1] != str(number):
            raise ValueError(f"expected step {number}: {line!r}")
        text = found[2]
        if text == "stop":
            return Stop()
        if found := re.fullmatch(r"(do|count) ([^\r]+)", text):
            return Do(found[2]) if found[1] == "do" else Count(found[2])
        if found := re.fullmatch(r"jump ([1-9][0-9]*)(?: (if|unless) ([^\r]+)| when (counted))?", text):
            return Jump(int(found[1]), found[2] or found[4], found[3])
    raise ValueError(f"not a step: {line!r}")


def load(text):
    """Returns the scripts in a save, or raises ValueError if any of it is damaged."""
    scripts = []
    for line in lines_of(text):
        if found := re.fullmatch(r"script ([^\r]+)", line):
            scripts.append(Script(found[1], []))
        elif scripts:
            steps = scripts[-1].steps
            steps.append(_read_step(line, len(steps) + 1))
        else:
            raise ValueError(f"expected a script: {line!r}")

    for script in scripts:
        if any(isinstance(step, Jump) and step.to > len(script.steps) + 1 for step in script.steps):
            raise ValueError(f"{script.name!r} jumps past its end")
    return scripts

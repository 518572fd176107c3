"""The Python side of old_module.stet."""

import sys

import flat_saves
from flat_saves import Count, Do, Forever, If, Jump, Leave, Next, Repeat, Stop, Until
from stet import Script, Step

# Leaves room for the old module to recurse as deep as max_nesting in nesting.stet.
sys.setrecursionlimit(2000)


def _read_block(text):
    """Returns the block that a line begins, with nothing inside it yet."""
    match text.split(" ", 1):
        case ["do", action]:
            return Do(action)
        case ["stop"]:
            return Stop()
        case ["leave", "loop"]:
            return Leave()
        case ["next", "turn"]:
            return Next()
        case ["if", condition]:
            return If(condition, [])
        case ["repeat", times]:
            return Repeat(times, [])
        case ["until", condition]:
            return Until(condition, [])
        case ["forever"]:
            return Forever([])
    raise ValueError(f"not a block: {text!r}")


def _read_blocks(lines):
    """Turns the lines that blocks.stet prints into the old module's blocks."""
    blocks = []
    bodies = [blocks]  # The lists that are still being filled. Each is inside the last block of the one before.
    for line in lines:
        text = line.lstrip(" ")
        if text in ("else", "end"):
            bodies.pop()
        if not bodies or line != "  " * len(bodies) + text:
            raise ValueError(f"badly nested: {line!r}")

        if text == "else":
            block = bodies[-1][-1]
            if not isinstance(block, If) or block.otherwise is not None:
                raise ValueError("an else has no if")
            block.otherwise = []
            bodies.append(block.otherwise)
        elif text != "end":
            block = _read_block(text)
            bodies[-1].append(block)
            if isinstance(block, If | Repeat | Until | Forever):
                bodies.append(block.body)

    if len(bodies) > 1:
        raise ValueError("a block has no end")
    return blocks


def flatten(outline):
    heading, *lines = flat_saves.lines_of(outline)
    if not heading.startswith("script "):
        raise ValueError(f"not a heading: {heading!r}")
    steps = flat_saves.flatten(_read_blocks(lines))
    return flat_saves.save([flat_saves.Script(heading.removeprefix("script "), steps)])


def _stet_step(step):
    match step:
        case Do(action):
            return Step.action(action)
        case Stop():
            return Step.stop
        case Count(times):
            return Step.count(times)
        case Jump(to, None):
            return Step.jump(to - 1)
        case Jump(to, "if", condition):
            return Step.jump_if(condition, to - 1)
        case Jump(to, "unless", condition):
            return Step.jump_unless(condition, to - 1)
        case Jump(to, "counted"):
            return Step.jump_when_counted(to - 1)


def load(save):
    return [Script(script.name, [_stet_step(step) for step in script.steps]) for script in flat_saves.load(save)]

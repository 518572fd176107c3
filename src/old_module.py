"""The Python side of old_module.stet."""

import flat_saves
from flat_saves import Count, Do, Jump, Stop
from stet import Script, Step


def _stet_step(step):
    match step:
        case Do(action):
            return Step.action(action)
        case Stop():
            return Step.stop
        case Count(times):
            return Step.count(times)
        case Jump(to, None):
            return Step.jump(to - 1)
        case Jump(to, "if", condition):
            return Step.jump_if(condition, to - 1)
        case Jump(to, "unless", condition):
            return Step.jump_unless(condition, to - 1)
        case Jump(to, "counted"):
            return Step.jump_when_counted(to - 1)


def load(save):
    return [Script(script.name, [_stet_step(step) for step in script.steps]) for script in flat_saves.load(save)]

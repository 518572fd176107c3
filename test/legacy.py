#!/usr/bin/env python3
"""Tests the old Python module by itself, since the command takes its word for what blocks mean."""

import random
import sys
import unittest

sys.dont_write_bytecode = True

from helpers import random_blocks
from flat_saves import Count, Do, Forever, If, Jump, Leave, Next, Repeat, Script, Stop, Until
from flat_saves import flatten, load, save


class GameOver(Exception):
    pass


class Game:
    """Logs what a script does and asks, for a while, and makes up the answers."""

    def __init__(self, seed):
        self.rng, self.log = random.Random(seed), []

    def event(self, text):
        self.log.append(text)
        if len(self.log) == 60:
            raise GameOver
        return self.rng.random() < 0.5

    def play_blocks(self, blocks):
        """Returns the Leave or Next that cut the blocks short, if one did."""
        for block in blocks:
            match block:
                case Do(action):
                    self.event(action)
                case Stop():
                    raise GameOver
                case Leave() | Next():
                    return block
                case If(condition, body, otherwise):
                    if cut := self.play_blocks(body if self.event(condition) else otherwise or []):
                        return cut
                case Repeat(times, body):
                    for _ in range(int(times)):
                        if self.play_blocks(body) == Leave():
                            break
                case Until(condition, body):
                    while not self.event(condition) and self.play_blocks(body) != Leave():
                        pass
                case Forever(body):
                    while self.play_blocks(body) != Leave():
                        pass

    def play_steps(self, steps):
        number, counters = 1, {}
        while number <= len(steps):
            step, following = steps[number - 1], number + 1
            match step:
                case Do(action):
                    self.event(action)
                case Stop():
                    raise GameOver
                case Count(times):
                    counters[following] = int(times)
                case Jump(to, "counted"):
                    counters[number] -= 1
                    if counters[number] < 0:
                        following = to
                case Jump(to, test, condition):
                    if test is None or self.event(condition) == (test == "if"):
                        following = to
            number = following


def log_of(play, script, seed):
    game = Game(seed)
    try:
        play(game, script)
    except GameOver:
        pass
    return game.log


class OldModule(unittest.TestCase):
    def test_each_kind_of_block_is_saved(self):
        blocks = [
            Repeat("3", [If("hit", [Leave()], [Next()])]),
            Until("won", [If("lost", [Stop()])]),
            Forever([Do("dance")]),
        ]
        self.assertEqual(
            save([Script("Cat", flatten(blocks))]),
            "script Cat\n1 count 3\n2 jump 8 when counted\n3 jump 6 unless hit\n4 jump 8\n"
            "5 jump 7\n6 jump 2\n7 jump 2\n8 jump 12 if won\n9 jump 11 unless lost\n10 stop\n"
            "11 jump 8\n12 do dance\n13 jump 12\n",
        )

    def test_steps_play_as_their_blocks_do_and_load_as_they_were_saved(self):
        for seed in range(3000):
            blocks = random_blocks(random.Random(seed), 4)
            steps = flatten(blocks)
            self.assertEqual(log_of(Game.play_steps, steps, seed), log_of(Game.play_blocks, blocks, seed))
            self.assertEqual(load(save([Script("Cat", steps)])), [Script("Cat", steps)])

    def test_an_exit_needs_a_loop(self):
        for block in [Leave(), Next()]:
            self.assertRaises(ValueError, flatten, [If("hit", [block])])

    def test_a_damaged_save_is_refused(self):
        for text in ["1 stop", "script a\n2 stop", "script a\n1 fly", "script a\n1 jump 3"]:
            self.assertRaises(ValueError, load, text)


if __name__ == "__main__":
    unittest.main()

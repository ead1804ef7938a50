#!/usr/bin/env python3
"""Tests src/old_rule.py with old functions that alter their map, as the stand-in never does."""
import random
import sys
from collections import namedtuple
from pathlib import Path
from types import SimpleNamespace

PROJECT = Path(__file__).resolve().parent.parent
Square = namedtuple("Square", "x y")
OldPair = namedtuple("OldPair", "first_sees second_sees")

# The build supplies the module `stet`, and puts the other two side by side.
sys.modules["stet"] = SimpleNamespace(Square=Square, OldPair=OldPair)
sys.path[:0] = [str(PROJECT / "src"), str(PROJECT / "legacy")]
sys.dont_write_bytecode = True
import old_rule
import old_sight


def judge_every_pair(can_see, rows):
    """Asks about the map as `compare` does, with `can_see` in place of the stand-in's."""
    old_rule.can_see = can_see
    squares = [Square(x, y) for y, row in enumerate(rows) for x in range(len(row)) if row[x] == "."]
    return [answer for at, first in enumerate(squares)
            for answer in old_rule.judge(list(rows), first, squares[at + 1:])]


def from_the_bottom(rows, viewer, target):
    rows.reverse()
    return all(rows[-1 - y][x] != "#" for x, y in old_sight.rough_line(viewer, target))


courtyard = (PROJECT / "maps/courtyard.txt").read_text().split()
answers = judge_every_pair(from_the_bottom, courtyard)
one_ways = sum(answer.first_sees != answer.second_sees for answer in answers)
assert one_ways == 70, one_ways
assert answers == judge_every_pair(old_sight.can_see, courtyard)

# Whatever a function does to this map or to one that it kept, each question is about the real one.
ALTERATIONS = [
    lambda rows: None,
    list.reverse,
    lambda rows: rows.sort(key=str),
    list.clear,
    lambda rows: rows.append("#"),
    lambda rows: rows.__setitem__(slice(None), [list(row) for row in rows]),
    lambda rows: rows.__setitem__(slice(1), ["".join(row).replace(".", "#") for row in rows[:1]]),
]
rng = random.Random(1)
for _ in range(200):
    width, height = rng.randint(1, 6), rng.randint(1, 6)
    real = ["".join(rng.choices(".#", [4, 1], k=width)) for _ in range(height)]
    kept = []

    def meddling(rows, viewer, target):
        if kept:
            rng.choice(ALTERATIONS)(rng.choice(kept))
        assert type(rows) is list and rows == real, (rows, real)
        answer = old_sight.can_see(rows, viewer, target)
        rng.choice(ALTERATIONS)(rows)
        kept.append(rows)
        return answer

    assert judge_every_pair(meddling, real) == judge_every_pair(old_sight.can_see, real)

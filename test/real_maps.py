#!/usr/bin/env python3
"""Runs the built program, $PROGRAM, on real files that are larger than a rulebook's maps."""
import os
import random
import re
import subprocess
import time
from pathlib import Path
from xml.etree import ElementTree


def sight(*arguments):
    command = [os.environ["PROGRAM"], *arguments]
    return subprocess.run(command, check=True, stdout=subprocess.PIPE, text=True).stdout


def save(name, rows):
    Path(name).write_text("".join("".join(row) + "\n" for row in rows))


def scattered(width, height):
    rng = random.Random(1)
    return [["#" if rng.random() < 0.12 else "." for _ in range(width)] for _ in range(height)]


def total(report, label):
    return int(re.search(rf"^{label}: ([\d,]+)$", report, re.MULTILINE)[1].replace(",", ""))


# The totals agree with what's listed, and a quarter turn doesn't change the new rule's.
rows = scattered(30, 24)
save("large", rows)
save("turned", zip(*reversed(rows)))
report = sight("compare", "large")
squares = sum(row.count(".") for row in rows)
assert total(report, "Pairs of open squares") == squares * (squares - 1) // 2
assert total(report, "Need correcting") == report.count(": needs correcting\n") > 0
for label in ["One-way under the old rule", "One-way under the new rule"]:
    assert total(report, label) == report.count(f"  {label}: ") > 0
turned = sight("compare", "turned", "--summary")
assert total(turned, "One-way under the new rule") == total(report, "One-way under the new rule")

# The page has a well-formed figure for each correction, and a map's name can't add markup to it.
save("<svg>", scattered(12, 12))
report = sight("compare", "<svg>", "--draw", "page.html")
figures = re.findall(r"<svg.*?</svg>", Path("page.html").read_text(), re.DOTALL)
titles = [ElementTree.fromstring(figure).find("{*}text").text for figure in figures]
assert titles == re.findall(r"^.*: needs correcting$", report, re.MULTILINE) != []

# A very long line is still exact: the one to the top left corner only grazes the wall.
save("corridor", ["." * 18277 + "#", "." * 18278])
report = sight("pair", "corridor", "A1", "ZZZ2", "--draw", "corridor.svg")
assert "From A1, ZZZ2 is partly hidden.\n    top left: clear\n    top right: blocked by ZZZ1" in report
ElementTree.parse("corridor.svg")

# Its first view alone is drawn in the same words that are printed, followed by the key's two lines.
report = sight("pair", "corridor", "A1", "ZZZ2", "--first-only", "--draw", "corridor.svg")
texts = ElementTree.parse("corridor.svg").iterfind(".//{*}text")
words = [text.text for text in texts if " " in text.text]
assert words[:-2] == [line.strip() for line in report.splitlines()] != []

# A map that's saved under the drawing's name during the work is kept. The work takes some seconds.
save("field", scattered(30, 30))
before = os.listdir()
run = subprocess.Popen([os.environ["PROGRAM"], "compare", "field", "--draw", "late.txt"],
                       stdout=subprocess.PIPE, stderr=subprocess.PIPE, text=True)
time.sleep(0.5)
save("late.txt", ["..#"])
printed, error = run.communicate()
assert run.returncode == 2, run.returncode
assert (printed, error) == ("", "sight: the drawing would overwrite late.txt, which isn't a drawing\n")
assert Path("late.txt").read_text() == "..#\n"
assert sorted(os.listdir()) == sorted([*before, "late.txt"])

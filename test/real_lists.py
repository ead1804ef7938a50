#!/usr/bin/env python3
"""Has the built program, $PROGRAM, check a list far longer than a rulebook's, on a real disk."""
import os
import random
import re
import subprocess
from pathlib import Path
from xml.etree import ElementTree

RULINGS = ["visible", "partly hidden", "hidden", "sees",
           "both see", "only first sees", "only second sees", "neither sees"]


def sight(code, *arguments, stdout=subprocess.PIPE):
    done = subprocess.run([os.environ["PROGRAM"], *arguments], stdout=stdout,
                          stderr=subprocess.PIPE, encoding="utf-8", timeout=60)
    assert done.returncode == code, (arguments, done.returncode, done.stderr)
    return done


# The maps are reached from the list's folder, above it, by a link and by an absolute path.
rng = random.Random(1)
Path("the rules").mkdir()
Path("atlas").mkdir()
Path("the rules/linked").symlink_to("../atlas")
squares = {}
for name in ["hall", "../yard", "linked/cellar", str(Path("atlas/attic").resolve())]:
    rows = ["".join("#" if rng.random() < 0.12 else "." for _ in range(26)) for _ in range(26)]
    Path("the rules", name).write_text("\n".join(rows))
    squares[name] = [f"{chr(65 + x)}{y + 1}" for y in range(26) for x in range(26) if rows[y][x] == "."]

examples = [(f"Página <{number}> & 頁", name, *rng.sample(squares[name], 2), rng.choice(RULINGS))
            for number, name in enumerate(rng.choices(list(squares), k=5000))]
book = Path("the rules/book")
text = "".join(" | ".join(example) + "\n" for example in examples)
book.write_text(text, "utf-8")

# Each example is reported once, and the page has a well-formed figure for each wrong one.
report = sight(3, "check", book, "--draw", "page.html").stdout
wrong = re.findall(r'^.*, should be ".*"$', report, re.MULTILINE)
assert f"Examples: 5,000\nNeed correcting: {len(wrong):,}\n" in report
assert sorted(map(int, re.findall(r"^Página <(\d+)>", report, re.MULTILINE))) == list(range(5000))
figures = re.findall(r"<svg.*?</svg>", Path("page.html").read_text("utf-8"), re.DOTALL)
assert [ElementTree.fromstring(figure).find("{*}text").text for figure in figures] == wrong != []

for name, listed, first, second, _ in examples[:12]:
    details = sight(0, "pair", Path("the rules", listed), first, second).stdout.partition("\n")[2]
    assert re.search(rf"{name} .*\n(  The old rule .*\n)?{re.escape(details)}", report)

# The list is safe under another name too.
Path("hard").hardlink_to(book)
Path("soft").symlink_to(book)
for alias in ["hard", "soft"]:
    assert "overwrite the list" in sight(2, "check", book, "--draw", alias).stderr
with open(book, "a") as end_of_book:
    sight(2, "check", book, "--draw", "/dev/stdout", stdout=end_of_book)
assert book.read_text("utf-8") == text

corrected = sight(3, "check", book, "--corrected").stdout
changed = [new for old, new in zip(text.split("\n"), corrected.split("\n"), strict=True) if old != new]
assert len(changed) == len(wrong)
book.write_text(corrected, "utf-8")
sight(0, "check", book)

# No bad line is left out, however many there are, and the folder's maps can't be found from here.
Path("moved").write_text("".join(f"{number} | hall | A1 | B1 | sees\n" for number in range(5000)))
refused = sight(2, "check", "moved")
assert refused.stdout == ""
assert re.findall(r"line (\d+): ", refused.stderr) == [str(number + 1) for number in range(5000)]

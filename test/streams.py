#!/usr/bin/env python3
"""Has the built program, $PROGRAM, draw to real streams, which a simulated machine lacks."""
import os
import subprocess
from pathlib import Path


def sight(*arguments, **streams):
    command = [os.environ["PROGRAM"], *arguments]
    streams.setdefault("stdout", subprocess.PIPE)
    return subprocess.run(command, check=True, text=True, timeout=60, **streams).stdout


Path("map").write_text(".#...\n.....\n")
Path("list").write_text("Page 1 | map | A1 | C2 | sees\n")
pair = ["pair", "map", "A1", "C2"]
for command in [pair, [*pair, "--first-only"], ["compare", "map"], ["check", "list"]]:
    report = sight(*command, "--draw", "saved")
    drawing = Path("saved").read_text()

    # A log that standard output leads to keeps what it had.
    Path("log").write_text("earlier\n")
    with open("log", "a") as log:
        sight(*command, "--draw", "/dev/stdout", stdout=log)
    assert Path("log").read_text() == "earlier\n" + drawing + report

    assert sight(*command, "--draw", "/dev/stdout") == drawing + report

    # This is what a shell passes for >(gzip > page.gz). The pipe has room for the whole drawing.
    reader, writer = os.pipe()
    assert sight(*command, "--draw", f"/dev/fd/{writer}", pass_fds=[writer]) == report
    os.close(writer)
    with open(reader) as pipe:
        assert pipe.read() == drawing

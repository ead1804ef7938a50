#!/usr/bin/env python3
"""Has the built program, $PROGRAM, draw to real streams, which a simulated machine lacks."""
import os
import subprocess
from pathlib import Path


def sight(*arguments, code=0, **streams):
    command = [os.environ["PROGRAM"], *arguments]
    streams.setdefault("stdout", subprocess.PIPE)
    done = subprocess.run(command, text=True, timeout=60, **streams)
    assert done.returncode == code, (arguments, done.returncode)
    return done.stdout


Path("map").write_text(".#...\n.....\n")
Path("list").write_text("Page 1 | map | A1 | C2 | sees\n")
Path("stdout").symlink_to("/dev/stdout")
Path("stderr").symlink_to("/dev/stderr")
Path("linked").symlink_to("log")
os.mkfifo("fifo")
pair = ["pair", "map", "A1", "C2"]
for command in [pair, [*pair, "--first-only"], ["compare", "map"], ["check", "list"]]:
    report = sight(*command, "--draw", "saved")
    drawing = Path("saved").read_text()

    # A log that a standard stream leads to keeps what it had, whatever the stream is called.
    for earlier in ["earlier\n", "<p>earlier</p>\n"]:
        for stream, number, added in [("stdout", 1, drawing + report), ("stderr", 2, drawing)]:
            for name in [f"/dev/{stream}", f"/dev/fd/{number}", f"/proc/self/fd/{number}", stream]:
                Path("log").write_text(earlier)
                with open("log", "a") as log:
                    sight(*command, "--draw", name, **{stream: log})
                assert Path("log").read_text() == earlier + added

    # By any other name it's a file like the rest, though the stream leads to it.
    Path("log").write_text("<p>earlier</p>\n")
    with open("log", "a") as log:
        for name in ["log", "linked", f"/dev/fd/{log.fileno()}"]:
            sight(*command, "--draw", name, code=2, stdout=log, stderr=subprocess.DEVNULL,
                  pass_fds=[log.fileno()])
    assert Path("log").read_text() == "<p>earlier</p>\n"

    assert sight(*command, "--draw", "/dev/stdout") == drawing + report

    # This is what a shell passes for >(gzip > page.gz). The pipe has room for the whole drawing.
    reader, writer = os.pipe()
    assert sight(*command, "--draw", f"/dev/fd/{writer}", pass_fds=[writer]) == report
    os.close(writer)
    with open(reader) as pipe:
        assert pipe.read() == drawing

    # A named pipe is opened just once, since its reader stops when it's closed.
    with subprocess.Popen(["timeout", "60", "cat", "fifo"], stdout=subprocess.PIPE, text=True) as cat:
        assert sight(*command, "--draw", "fifo") == report
        assert cat.stdout.read() == drawing

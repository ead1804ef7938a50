#!/usr/bin/env python3
"""Runs the built program, $PROGRAM, with a standard output that can't be written to."""
import os
import signal
import subprocess
from pathlib import Path


def ending(arguments, stdout):
    done = subprocess.run([os.environ["PROGRAM"], *arguments], stdout=stdout,
                          stderr=subprocess.PIPE, text=True, timeout=60)
    return done.returncode, done.stderr


def lost(name, reason):
    return 1, f'sight: couldn\'t write "{name}": {reason}\n'


# The example is wrong, so `check` would end in 3 if its output weren't lost.
Path("map").write_text(".#...\n.....\n")
Path("list").write_text("Page 1 | map | A1 | C2 | hidden\n")
full_disk = os.open("/dev/full", os.O_WRONLY)
reader, closed_pipe = os.pipe()
os.close(reader)

killed = (-signal.SIGPIPE, "")
reported = lost("standard output", "it's closed")
for command, on_closed_pipe in [
    (["pair", "map", "A1", "C2"], killed),
    (["pair", "map", "A1", "C2", "--first-only"], killed),
    (["compare", "map"], killed),
    (["check", "list"], reported),
    (["check", "list", "--summary"], reported),
    (["check", "list", "--corrected"], reported),
]:
    for options in [[], ["--draw", "/dev/stdout"], ["--draw", "/dev/fd/1"]]:
        arguments = [*command, *options]
        assert ending(arguments, closed_pipe) == on_closed_pipe, arguments
        assert ending(arguments, full_disk) == lost("standard output", "the disk is full"), arguments

    # Under this name the stream is opened as any other pipe is, so no command is killed.
    arguments = [*command, "--draw", "/proc/self/fd/1"]
    assert ending(arguments, closed_pipe) == lost("/proc/self/fd/1", "it's closed"), arguments

    # `io.save_or_print` prints to this one itself, so every command is killed, even `check`.
    arguments = [*command, "--draw", "/dev/./stdout"]
    assert ending(arguments, closed_pipe) == killed, arguments

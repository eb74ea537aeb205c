#!/usr/bin/env python3
"""Runs each command of the built program, $PROGRAM, on the largest tag that ID3v2 allows."""
import os
import subprocess
from pathlib import Path

from id3 import chap, ctoc, frame, tag

MAX_SIZE = 2**28 - 1
CHAPTERS = 100_000
AUDIO = b"\xff\xfb" + bytes(range(256)) * 200_000
EPISODE = Path("episode.mp3")


def full_tag(frames):
    return tag(4, frames.ljust(MAX_SIZE, b"\0"))


def run(command, *arguments, exit_code=0, notes=None):
    command_line = [os.environ["PROGRAM"], command, EPISODE, *arguments]
    ran = subprocess.run(command_line, input=notes, capture_output=True, text=True)
    assert ran.returncode == exit_code, ran.stderr
    return ran.stdout + ran.stderr


# One chapter, t0, lies under a chain of nested tables. The tag has no room left.
chain = b"".join(ctoc(4, b"t%d" % (n + 1), [b"t%d" % n], flags=1) for n in range(CHAPTERS))
chapters = b"".join(chap(4, b"c%d" % n, n, n + 1) for n in range(CHAPTERS))
outline = ctoc(4, b"top", [b"t%d" % CHAPTERS]) + chain + chap(4, b"t0", 0, 1) + chapters
picture = frame(4, b"APIC", b"\xa5" * (MAX_SIZE - len(outline) - 10))
original = full_tag(picture + outline) + AUDIO
EPISODE.write_bytes(original)

assert run("list").startswith(f"ID3v2.4 tag with {CHAPTERS + 1:,} chapters")
assert "outgrow" in run("set", "c5", "--title", "x", exit_code=1)
exported = run("export")
assert exported.count("\n") == CHAPTERS + 1 and exported.endswith("\n1:39.999-1:40\n")
assert run("import", "-", notes=exported) == "0 added, 0 changed, 0 removed\n"
assert "255 entries" in run("import", "-", exit_code=1, notes="2:00-3:00 New\n" * 1_000_000)
assert EPISODE.read_bytes() == original

everything = f"{CHAPTERS + 1} changed, 0 removed\n"
assert run("shift", "--at", "0", "--insert", "1:00:00") == everything
assert run("shift", "--at", "0", "--cut", "1:00:00") == everything
assert EPISODE.read_bytes() == original

# Every table goes with t0, and only the last chapter is left.
assert run("shift", "--at", "0", "--cut", "1:39.999") == f"1 changed, {CHAPTERS} removed\n"
last = chap(4, b"c%d" % (CHAPTERS - 1), 0, 1)
assert EPISODE.read_bytes() == full_tag(picture + last) + AUDIO
EPISODE.write_bytes(original)

run("remove", "t0")
assert EPISODE.read_bytes() == full_tag(picture + chapters) + AUDIO

assert "255 entries" in run("add", "--start", "0", "--end", "1", exit_code=1)
run("set", "c5", "--title", "Found")
assert "00:00:00.005  00:00:00.006  Found" in run("list")

assert "255 entries" in run("import", "-", exit_code=1, notes="2:00-3:00 New\n" * CHAPTERS)
report = run("import", "-", notes="0:00 New\n1:00:00 Found\n2:00:00-3:00:00 Last\n")
assert report == f"1 added, 2 changed, {CHAPTERS - 2} removed\n"
assert run("export", "--plain") == "0:00 New\n1:00:00 Found\n2:00:00 Last\n"
after = EPISODE.read_bytes()
assert after.startswith(original[: 10 + len(picture)]) and after.endswith(AUDIO)
EPISODE.unlink()

#!/usr/bin/env python3
"""Runs each command of the built program, $PROGRAM, on the largest tag that ID3v2 allows."""
import os
import struct
import subprocess
from pathlib import Path

MAX_SIZE = 2**28 - 1
CHAPTERS = 100_000
AUDIO = b"\xff\xfb" + bytes(range(256)) * 200_000
EPISODE = Path("episode.mp3")


def synchsafe(size):
    return bytes(size >> shift & 127 for shift in (21, 14, 7, 0))


def frame(name, body):
    return name + synchsafe(len(body)) + b"\0\0" + body


def chapter(name, start):
    return frame(b"CHAP", name + b"\0" + struct.pack(">II", start, start + 1) + b"\xff" * 8)


def table(name, entry, flags):
    return frame(b"CTOC", name + bytes([0, flags, 1]) + entry + b"\0")


def run(command, *arguments, exit_code=0, notes=None):
    command_line = [os.environ["PROGRAM"], command, EPISODE, *arguments]
    ran = subprocess.run(command_line, input=notes, capture_output=True, text=True)
    assert ran.returncode == exit_code, ran.stderr
    return ran.stdout + ran.stderr


# One chapter, t0, lies under a chain of nested tables. The tag has no room left.
chain = b"".join(table(b"t%d" % (n + 1), b"t%d" % n, 1) for n in range(CHAPTERS))
chapters = b"".join(chapter(b"c%d" % n, n) for n in range(CHAPTERS))
outline = table(b"top", b"t%d" % CHAPTERS, 3) + chain + chapter(b"t0", 0) + chapters
header = b"ID3\4\0\0" + synchsafe(MAX_SIZE)
picture = frame(b"APIC", b"\xa5" * (MAX_SIZE - len(outline) - 10))
original = header + picture + outline + AUDIO
EPISODE.write_bytes(original)

assert run("list").startswith(f"ID3v2.4 tag with {CHAPTERS + 1:,} chapters")
assert "outgrow" in run("set", "c5", "--title", "x", exit_code=1)
exported = run("export")
assert exported.count("\n") == CHAPTERS + 1 and exported.endswith("\n1:39.999-1:40\n")
assert run("import", "-", notes=exported) == "0 added, 0 changed, 0 removed\n"
assert "255 entries" in run("import", "-", exit_code=1, notes="2:00-3:00 New\n" * 1_000_000)
assert EPISODE.read_bytes() == original

everything = f"{CHAPTERS + 1} changed, 0 removed\n"
assert run("shift", "--at", "0", "--insert", "1:00:00") == everything
assert run("shift", "--at", "0", "--cut", "1:00:00") == everything
assert EPISODE.read_bytes() == original

# Every table goes with t0, and only the last chapter is left.
assert run("shift", "--at", "0", "--cut", "1:39.999") == f"1 changed, {CHAPTERS} removed\n"
last = chapter(b"c%d" % (CHAPTERS - 1), 0)
assert EPISODE.read_bytes() == header + (picture + last).ljust(MAX_SIZE, b"\0") + AUDIO
EPISODE.write_bytes(original)

run("remove", "t0")
assert EPISODE.read_bytes() == header + (picture + chapters).ljust(MAX_SIZE, b"\0") + AUDIO

assert "255 entries" in run("add", "--start", "0", "--end", "1", exit_code=1)
run("set", "c5", "--title", "Found")
assert "00:00:00.005  00:00:00.006  Found" in run("list")

assert "255 entries" in run("import", "-", exit_code=1, notes="2:00-3:00 New\n" * CHAPTERS)
report = run("import", "-", notes="0:00 New\n1:00:00 Found\n2:00:00-3:00:00 Last\n")
assert report == f"1 added, 2 changed, {CHAPTERS - 2} removed\n"
assert run("export", "--plain") == "0:00 New\n1:00:00 Found\n2:00:00 Last\n"
assert EPISODE.read_bytes().startswith(header + picture) and EPISODE.read_bytes().endswith(AUDIO)
EPISODE.unlink()

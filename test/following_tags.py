#!/usr/bin/env python3
"""Runs the built program, $PROGRAM, on a very long row of tags, and on audio that never ends."""
import os
import subprocess
from pathlib import Path

EPISODE = Path("episode.mp3")


def tag(body):
    return b"ID3\3\0\0" + bytes(len(body) >> shift & 127 for shift in (21, 14, 7, 0)) + body


def run(command, *arguments):
    return subprocess.run(
        [os.environ["PROGRAM"], command, EPISODE, *arguments], capture_output=True, timeout=60
    )


# The tags' sizes differ, so that reads end at every place in a header.
harmless = (tag(b"") + tag(b"\0")) * 2_000_000
with_table = tag(b"CTOC\0\0\0\4\0\0t\0\3\0")
audio = b"\xff\xfb" + bytes(100)

original = tag(b"") + harmless + with_table + audio
EPISODE.write_bytes(original)
for command in [["list"], ["export"], ["add", "--start", "0", "--end", "1"]]:
    ran = run(*command)
    assert (ran.returncode, ran.stdout) == (1, b"") and b"another tag" in ran.stderr, ran
    assert EPISODE.read_bytes() == original

EPISODE.write_bytes(tag(b"") + harmless + audio)
assert run("add", "--start", "0", "--end", "1").returncode == 0
assert EPISODE.read_bytes().endswith(harmless + audio)
assert run("list").stdout.startswith(b"ID3v2.3 tag with 1 chapter\n")
EPISODE.unlink()

# The pipe stays open, so list and export would wait for ever if it read through the audio.
os.mkfifo(EPISODE)
pipe = os.open(EPISODE, os.O_RDWR)
os.write(pipe, tag(b"") * 3 + audio)
assert run("list").stdout == b"ID3v2.3 tag with 0 chapters\n"
os.write(pipe, tag(b"CHAP\0\0\0\x12\0\0a\0" + bytes(16)) + audio)
assert run("export").stdout == b"0:00-0:00\n"
EPISODE.unlink()

#!/usr/bin/env python3
"""Runs the built program, $PROGRAM, on a very long row of tags, and on audio that never ends."""
import os
import subprocess
from pathlib import Path

from id3 import AUDIO, chap, ctoc, tag

EPISODE = Path("episode.mp3")


def run(command, *arguments):
    return subprocess.run(
        [os.environ["PROGRAM"], command, EPISODE, *arguments], capture_output=True, timeout=60
    )


# The tags' sizes differ, so that reads end at every place in a header.
harmless = (tag(3, b"") + tag(3, b"\0")) * 2_000_000
with_table = tag(3, ctoc(3, b"t", []))

original = tag(3, b"") + harmless + with_table + AUDIO
EPISODE.write_bytes(original)
for command in [["list"], ["export"], ["add", "--start", "0", "--end", "1"]]:
    ran = run(*command)
    assert (ran.returncode, ran.stdout) == (1, b"") and b"another tag" in ran.stderr, ran
    assert EPISODE.read_bytes() == original

EPISODE.write_bytes(tag(3, b"") + harmless + AUDIO)
assert run("add", "--start", "0", "--end", "1").returncode == 0
assert EPISODE.read_bytes().endswith(harmless + AUDIO)
assert run("list").stdout.startswith(b"ID3v2.3 tag with 1 chapter\n")
EPISODE.unlink()

# The pipe stays open, so list and export would wait for ever if it read through the audio.
os.mkfifo(EPISODE)
pipe = os.open(EPISODE, os.O_RDWR)
os.write(pipe, tag(3, b"") * 3 + AUDIO)
assert run("list").stdout == b"ID3v2.3 tag with 0 chapters\n"
os.write(pipe, tag(3, chap(3, b"a", 0, 0, offset=0)) + AUDIO)
assert run("export").stdout == b"0:00-0:00\n"
EPISODE.unlink()

#!/usr/bin/env python3
"""Checks that the built program, $PROGRAM, doesn't pay for a long field once for each frame."""
import os
import resource
import subprocess
from pathlib import Path

from id3 import AUDIO, chap, ctoc, frame, tag

LONG = 2_000_000
MANY = 50_000
EPISODE = Path("episode.mp3")
COMMANDS = [
    ["list"],
    ["add", "--start", "0", "--end", "1"],
    ["set", "a", "--title", "New"],
    ["remove", "a"],
    ["export"],
    ["import", "kept.txt"],
    ["import", "cut.txt"],
    ["shift", "--at", "0", "--insert", "1"],
]


def episode(length, count):
    """Has each field that can be long with this length, and `count` of each thing that repeats."""
    others = frame(3, b"APIC", b"p" * length) + frame(3, b"PRIV", b"x") * count
    titles = frame(3, b"TIT2", b"\0" + b"x" * length) + frame(3, b"TIT2", b"\0x") * count
    nested = titles + others + bytes(length)
    long_id = b"c" * length
    body = b"".join([
        others,
        ctoc(3, b"t" * length, [b"a", long_id], nested),
        *(ctoc(3, b"t%d" % n, [b"a", b"ch%d" % n], flags=1) for n in range(count)),
        chap(3, b"a", 0, 0, nested),
        chap(3, long_id, 0, 0, nested),
        *(chap(3, b"ch%d" % n, 0, 0) for n in range(count)),
        bytes(length),
    ])
    return tag(3, body) + AUDIO


def cpu_seconds_so_far():
    usage = resource.getrusage(resource.RUSAGE_CHILDREN)
    return usage.ru_utime + usage.ru_stime


def cpu_seconds(length, count, command, *arguments):
    EPISODE.write_bytes(episode(length, count))

    # Every line fits many chapters. The first notes change them all, and the others remove most.
    titled = f"0:00-0:01 {'x' * length}\n" * 2
    Path("kept.txt").write_text(titled + "0:00-0:01 New\n" * count + "0:01-0:02 Added\n")
    Path("cut.txt").write_text(titled)

    before = cpu_seconds_so_far()
    subprocess.run(
        [os.environ["PROGRAM"], command, EPISODE, *arguments], stdout=subprocess.DEVNULL, check=True
    )
    return cpu_seconds_so_far() - before


# The two together should cost about the sum of what each costs alone, and not the product.
shapes = [(LONG, 1), (1, MANY), (LONG, MANY)]
for command in COMMANDS:
    long, many, both = (cpu_seconds(*shape, *command) for shape in shapes)
    apart = long + many
    assert both <= 4 * apart + 0.5, f"{command[0]} took {both:.1f} s, and {apart:.1f} s apart"

EPISODE.unlink()

#!/usr/bin/env python3
"""Checks that the built program, $PROGRAM, doesn't pay for a long field once for each frame."""
import os
import resource
import struct
import subprocess
from pathlib import Path

LONG = 2_000_000
MANY = 50_000
EPISODE = Path("episode.mp3")
COMMANDS = [
    ["list"],
    ["add", "--start", "0", "--end", "1"],
    ["set", "a", "--title", "New"],
    ["remove", "a"],
    ["export"],
    ["import", "kept.txt"],
    ["import", "cut.txt"],
    ["shift", "--at", "0", "--insert", "1"],
]


def frame(name, body):
    return name + struct.pack(">IH", len(body), 0) + body


def chapter(name, nested=b""):
    return frame(b"CHAP", name + b"\0" + bytes(8) + b"\xff" * 8 + nested)


def table(name, entries, nested=b"", flags=1):
    listed = b"".join(entry + b"\0" for entry in entries)
    return frame(b"CTOC", name + bytes([0, flags, len(entries)]) + listed + nested)


def episode(length, count):
    """Has each field that can be long with this length, and `count` of each thing that repeats."""
    others = frame(b"APIC", b"p" * length) + frame(b"PRIV", b"x") * count
    titles = frame(b"TIT2", b"\0" + b"x" * length) + frame(b"TIT2", b"\0x") * count
    nested = titles + others + bytes(length)
    long_id = b"c" * length
    body = b"".join([
        others,
        table(b"t" * length, [b"a", long_id], nested, flags=3),
        *(table(b"t%d" % n, [b"a", b"ch%d" % n]) for n in range(count)),
        chapter(b"a", nested),
        chapter(long_id, nested),
        *(chapter(b"ch%d" % n) for n in range(count)),
        bytes(length),
    ])
    size = bytes(len(body) >> shift & 127 for shift in (21, 14, 7, 0))
    return b"ID3\3\0\0" + size + body + b"\xff\xfb"


def cpu_seconds_so_far():
    usage = resource.getrusage(resource.RUSAGE_CHILDREN)
    return usage.ru_utime + usage.ru_stime


def cpu_seconds(length, count, command, *arguments):
    EPISODE.write_bytes(episode(length, count))

    # Every line fits many chapters. The first notes change them all, and the others remove most.
    titled = f"0:00-0:01 {'x' * length}\n" * 2
    Path("kept.txt").write_text(titled + "0:00-0:01 New\n" * count + "0:01-0:02 Added\n")
    Path("cut.txt").write_text(titled)

    before = cpu_seconds_so_far()
    subprocess.run(
        [os.environ["PROGRAM"], command, EPISODE, *arguments], stdout=subprocess.DEVNULL, check=True
    )
    return cpu_seconds_so_far() - before


# The two together should cost about the sum of what each costs alone, and not the product.
shapes = [(LONG, 1), (1, MANY), (LONG, MANY)]
for command in COMMANDS:
    long, many, both = (cpu_seconds(*shape, *command) for shape in shapes)
    apart = long + many
    assert both <= 4 * apart + 0.5, f"{command[0]} took {both:.1f} s, and {apart:.1f} s apart"

EPISODE.unlink()

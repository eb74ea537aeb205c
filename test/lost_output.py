#!/usr/bin/env python3
"""Runs each command of the built program, $PROGRAM, with each way of losing what it prints."""
import itertools
import os
import resource
import signal
import socket
import subprocess
from pathlib import Path

from id3 import AUDIO

EPISODE = Path("episode.mp3")
FILE_SIZE_LIMIT = 1_000_000

# A report that names it is more than a pipe holds, so it can be lost halfway through.
LONG_ID = "x" * 100_000


# Each of these runs in the new process, and sets up its standard output.
def full_disk():
    os.dup2(os.open("/dev/full", os.O_WRONLY), 1)


def file_at_its_size_limit():
    os.dup2(os.open("log", os.O_WRONLY | os.O_CREAT | os.O_APPEND), 1)
    os.ftruncate(1, FILE_SIZE_LIMIT)
    resource.setrlimit(resource.RLIMIT_FSIZE, (FILE_SIZE_LIMIT, FILE_SIZE_LIMIT))


def read_only():
    os.dup2(os.open("/dev/null", os.O_RDONLY), 1)


def not_open():
    os.close(1)


def without_reader(reader, writer):
    os.dup2(writer, 1)
    os.close(reader)


def closed_pipe():
    without_reader(*os.pipe())


def closed_socket():
    without_reader(*(end.detach() for end in socket.socketpair()))


def closed_terminal():
    without_reader(*os.openpty())


def reader_that_leaves():
    reader, writer = os.pipe()
    subprocess.Popen(["head", "-c", "1"], stdin=reader, stdout=subprocess.DEVNULL)
    without_reader(reader, writer)


# Each way to lose output, and how a list of chapters ends there.
LOSSES = {
    full_disk: 3,
    file_at_its_size_limit: 3,
    read_only: 3,
    not_open: 3,
    closed_terminal: 3,
    closed_pipe: -signal.SIGPIPE,
    closed_socket: -signal.SIGPIPE,
}


def run(file, command, loss=None, loses_errors=False):
    """Returns the exit code, and what the episode holds afterwards."""

    def set_up():
        if loss:
            loss()
        if loses_errors:
            os.close(2) if loss is not_open else os.dup2(1, 2)

    EPISODE.write_bytes(file)
    arguments = [os.environ["PROGRAM"], command[0], EPISODE, *command[1:]]
    ran = subprocess.run(arguments, preexec_fn=set_up, capture_output=True, timeout=60)
    return ran.returncode, EPISODE.read_bytes()


Path("notes.txt").write_text("0:00 Intro\n0:10-0:20 News\n")
for name, loses_errors in itertools.product(["a", LONG_ID], [False, True]):
    add = ["add", "--start", "0", "--end", "1", "--id", name]
    _, tagged = run(AUDIO, add)

    # An edit ends just as it does when its report is read.
    for file, command, exit_code in [
        (AUDIO, add, 0),
        (tagged, ["set", name, "--title", "Intro"], 0),
        (tagged, ["set", name, "--end", "1"], 0),  # This changes nothing.
        (tagged, ["remove", name], 0),
        (tagged, ["import", "notes.txt"], 0),
        (tagged, ["shift", "--at", "0", "--insert", "1"], 0),
        (tagged, add, 1),
    ]:
        _, edited = run(file, command)
        for loss in [*LOSSES, reader_that_leaves]:
            code, after = run(file, command, loss, loses_errors)
            assert code == exit_code and after == edited, (command[0], loss.__name__, code)

    # Printing is these commands' job, so they fail, even if all list says is that there's no tag.
    for loss, exit_code in LOSSES.items():
        assert run(tagged, ["list"], loss, loses_errors)[0] == exit_code, loss.__name__
        assert run(tagged, ["export"], loss, loses_errors)[0] == exit_code, loss.__name__
        without_tag = 101 if exit_code == 3 else exit_code
        assert run(AUDIO, ["list"], loss, loses_errors)[0] == without_tag, loss.__name__

"""Builds ID3v2 bytes for the scripts, straight from the standard. `major` is 3 or 4."""
import struct

# The start of an MP3 stream.
AUDIO = b"\xff\xfb" + bytes(100)


def synchsafe(size):
    return bytes(size >> shift & 127 for shift in (21, 14, 7, 0))


def tag(major, body):
    return b"ID3" + bytes([major, 0, 0]) + synchsafe(len(body)) + body


def frame(major, name, body):
    size = synchsafe(len(body)) if major == 4 else struct.pack(">I", len(body))
    return name + size + b"\0\0" + body


def chap(major, name, start, end, nested=b"", offset=0xFFFFFFFF):
    numbers = struct.pack(">IIII", start, end, offset, offset)
    return frame(major, b"CHAP", name + b"\0" + numbers + nested)


def ctoc(major, name, entries, nested=b"", flags=3):
    """In `flags`, 2 means top-level and 1 means ordered."""
    listed = b"".join(entry + b"\0" for entry in entries)
    return frame(major, b"CTOC", name + bytes([0, flags, len(entries)]) + listed + nested)

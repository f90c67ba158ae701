"""Writes the parts of a scene as FORMAT.md gives them, for the scripts here and in slow/."""
import contextlib
import struct


def header(tag, size):
    return tag + struct.pack("<Q", size)


def chunk(tag, body):
    return header(tag, len(body)) + body


@contextlib.contextmanager
def open_chunk(out, tag):
    """Makes a chunk of what's written to the file meanwhile, which needn't fit in memory."""
    out.write(header(tag, 0))
    start = out.tell()
    yield
    end = out.tell()
    out.seek(start - 8)
    out.write(struct.pack("<Q", end - start))
    out.seek(end)


def strings(*items):
    return chunk(b"STRS", b"".join(struct.pack("<I", len(item)) + item for item in items))


def quoted(path):
    return b'"' + path.replace(b"\\", b"\\\\") + b'"'

#!/usr/bin/env python3
"""Moves large scenes with the built program, $PROGRAM, and compares every byte.

Each scene is generated twice, with the old folder and with the new one, so the expected output owes
nothing to a parser. `large.py MEGABYTES` sets the size, and leaves its files in this folder.
"""
import filecmp
import os
import random
import subprocess
import sys
import time

from scenes import chunk, header, open_chunk, quoted, strings

OLD, NEW = b"P:\\show\\", b"/mnt/projects/show/"
ASSET_COUNT = 50_000


def asset(folder, number):
    return folder + b"assets/prop%05d/tex/color.####.exr".replace(b"/", folder[-1:]) % number


def node_text(folder, number):
    return (
        b'node "prop%d" "mesh"  # was %s\n' % (number, quoted(asset(OLD, number)))
        + b'  set "translate" 1.25 0.5 -3.75\n  set "note" "a 12\\" reel"\n' * 6
        + b'  set "file" %s\n' % quoted(asset(folder, number))
    )


def node_chunk(folder, number):
    fields = chunk(b"GRUP", strings(b"prop", b"color", b"linear", asset(folder, number)))
    return chunk(b"GRUP", fields + chunk(b"TEXT", b'set "visible" 1\n') + chunk(b"GEOM", bytes(200)))


def write_nodes(out, node, folder, size):
    block = b"".join(node(folder, number) for number in range(ASSET_COUNT))
    for _ in range(max(1, size // (len(node(OLD, 0)) * ASSET_COUNT))):
        out.write(block)


def mostly_geometry(out, folder, size):
    mesh = chunk(b"GEOM", random.Random(1).randbytes(2 << 20) + strings(asset(OLD, 0)))
    with open_chunk(out, b"GRUP"):
        for number in range(size // len(mesh)):
            out.write(chunk(b"GRUP", strings(b"mesh", asset(folder, number)) + mesh))


def all_text(out, folder, size):
    with open_chunk(out, b"TEXT"):
        write_nodes(out, node_text, folder, size)


def small_chunks(out, folder, size):
    write_nodes(out, node_chunk, folder, size)


def deep_nesting(out, folder, size):
    depth, innermost = size // 1000, strings(asset(folder, 0))
    for level in reversed(range(depth)):
        out.write(header(b"GRUP", 12 * level + len(innermost)))
    out.write(innermost)


def long_path(out, folder, size):
    path = folder + (b"a" + folder[-1:]) * (size // 100)
    out.write(chunk(b"TEXT", quoted(path)) + strings(path))


def check(fill, size, expected_missing):
    name = fill.__name__
    for file_name, folder in ((f"{name}.scene", OLD), ("expected.scene", NEW)):
        with open(file_name, "wb") as out, open_chunk(out, b"SCN1"):
            fill(out, folder, size)

    arguments = f"move {name}.scene --map map --listing listing --out moved.scene".split()
    start = time.monotonic()
    run = subprocess.run([os.environ["PROGRAM"], *arguments], capture_output=True)
    seconds = time.monotonic() - start
    megabytes = os.path.getsize(f"{name}.scene") >> 20
    print(f"{name}: {megabytes} MB in {seconds:.2f} s: {run.stderr.decode().strip()}")
    assert run.returncode == 1
    assert run.stdout == expected_missing + b"\n"
    assert filecmp.cmp("moved.scene", "expected.scene", shallow=False)


def main():
    size = int(sys.argv[1] if len(sys.argv) > 1 else 64) << 20
    with open("map", "wb") as out:
        out.write(b"P:\\ => /mnt/other\n%s => %s\n" % (OLD, NEW))
    with open("listing", "wb") as out:
        for number in range(1, ASSET_COUNT):
            for frame in range(1001, 1011):
                out.write(asset(NEW, number).replace(b"####", b"%d" % frame) + b"\n")

    for fill in (mostly_geometry, all_text, small_chunks, deep_nesting):
        check(fill, size, asset(NEW, 0))
    check(long_path, size, NEW + b"a/" * (size // 100))


main()

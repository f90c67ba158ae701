#!/usr/bin/env python3
"""Moves a film set's scene with the built program, $PROGRAM, times it and compares every byte.

`film_set.py NODES` sets the size. The default makes a scene of 3 GB, and leaves its files in this
folder. The scene is generated twice, for Windows and for Linux, so the expected output owes nothing
to a parser. A second set then needs every asset relinked, and a quarter of those have one name.
Both are also tried with their Windows names in capitals, and moved with --lower-case.
"""
import filecmp
import os
import random
import subprocess
import sys
import time
from typing import NamedTuple

sys.path.insert(0, os.path.join(os.path.dirname(__file__), "..", "test"))
from scenes import chunk, open_chunk, quoted, strings

WORDS = b"barrel cart door fence lamp market pier roof stall tower wagon well".split()
CHANNELS = b"albedo bump coat density height mask metal normal rough sheen".split()
TILES = [b"%d" % tile for tile in range(1001, 1100)]
FRAMES = [b"%04d" % frame for frame in range(991, 1100)]
PATTERNS = [(b"<UDIM>", TILES), (b"####", FRAMES), (b"%04d", FRAMES), (b"$F4", FRAMES)]
LIBRARY = b"/library"  # Where the files are, in a set that needs relinking.


class Asset(NamedTuple):
    windows_path: bytes
    linux_path: bytes
    files: list  # Those that the Linux path stands for.


def make_mappings():
    """Returns 300 pairs of folders. Each set's textures have a mapping inside the set's own."""
    mappings = []
    for number in range(150):
        name = b"set%03d" % number
        root = b"\\\\nas\\harbor\\" if number % 5 == 0 else b"P:\\Harbor\\"
        mappings.append((root + name, b"/mnt/projects/harbor/" + name))
        mappings.append((root + name + b"\\tex", b"/fast/tex/" + name))
    return mappings


def make_assets(rng, mappings, count, shares_names):
    """With `shares_names`, a quarter of the assets have one name, and the rest each their own."""
    assets = []
    for number in range(count):
        old, new = rng.choice(mappings)
        word = rng.choice(WORDS)
        name = b"/%s%06d/v%03d/%s_%s" % (word, number, rng.randrange(40), word, rng.choice(CHANNELS))
        if shares_names:
            name += b"_%d" % number
        if shares_names and number % 4 == 0:
            name = name.rpartition(b"/")[0] + b"/albedo.<UDIM>.exr"
            files = [new + name.replace(b"<UDIM>", it) for it in TILES[:10]]
        elif rng.random() < 0.85:
            pattern, numbers = rng.choice(PATTERNS)
            files = [b"%s%s.%s.exr" % (new, name, it) for it in numbers[: rng.randint(4, 20)]]
            name += b".%s.exr" % pattern
        else:
            name += b".abc"
            files = [new + name]
        assets.append(Asset(old + name.replace(b"/", b"\\"), new + name, files))
    return assets


def node(number, stored_path, quoted_path, geometry):
    stored = strings(b"prop%07d" % number, b"standard_surface", stored_path, b"ACEScg")
    text = (
        b'node "prop%07d" "mesh"\n'
        b'  set "translate" %d.25 0.5 -3.75\n'
        b'  set "rotate" 0 %d.5 0\n'
        b'  set "scale" 1 1 1\n'
        b'  set "visible" 1  # hidden in "wide" shots\n'
        b'  set "material" "surface%d"\n'
        b'  set "file" %s\n'
        b'  set "note" "a 12\\" reel"\n'
        b'  set "subdivisions" 2\n'
        b'  connect "out" "prop%07d.in"\n'
    ) % (number, number % 977, number % 360, number % 5000, quoted(quoted_path), number // 2)
    return chunk(b"GRUP", stored + chunk(b"TEXT", text) + chunk(b"GEOM", geometry))


def write_scene(name, paths, uses):
    """Writes sets of groups of nodes. Half of the groups are within one more."""
    rng = random.Random(2)
    noise = rng.randbytes(4 << 20)

    def geometry(least, most):
        start = rng.randrange(2 << 20)
        return noise[start : start + rng.randint(least, most)]

    number, count = 0, len(uses) // 2
    with open(name, "wb") as out, open_chunk(out, b"SCN1"):
        while number < count:
            with open_chunk(out, b"GRUP"):
                for _ in range(rng.randint(20, 200)):
                    parts = []
                    for number in range(number, min(count, number + rng.randint(1, 400))):
                        first, second = paths[uses[2 * number]], paths[uses[2 * number + 1]]
                        parts.append(node(number, first, second, geometry(48, 192)))
                        if rng.randrange(1150) == 0:
                            parts.append(chunk(b"GEOM", geometry(1000, 2 << 20)))
                    number += bool(parts)
                    group = chunk(b"GRUP", b"".join(parts))
                    out.write(chunk(b"GRUP", group) if rng.randrange(2) else group)


def write_lines(name, lines):
    with open(name, "wb") as out:
        out.writelines(line + b"\n" for line in lines)


def in_capitals(path):
    return path.upper().replace(b"%04D", b"%04d")


def write_files(nodes, relink, lower_case):
    """For relinking, every file is in the library. Otherwise they're in place, but for a few."""
    rng = random.Random(1)
    mappings = make_mappings()
    assets = make_assets(rng, mappings, nodes // 10, shares_names=relink)
    uses = list(range(len(assets))) * 20
    rng.shuffle(uses)
    lost = () if relink else range(0, len(assets), 50)
    files = [file for it, asset in enumerate(assets) if it not in lost for file in asset.files]
    rng.shuffle(files)

    prefix = LIBRARY if relink else b""
    moved = {it: assets[it].linux_path for it in uses}
    write_lines("map", (b"%s => %s" % mapping for mapping in mappings))
    write_lines("listing", (prefix + file for file in files))
    write_lines("expected.missing", (path for it, path in moved.items() if it in lost))
    relinked = moved.values() if relink else []
    write_lines("expected.report", (b"relinked %s => %s" % (it, LIBRARY + it) for it in relinked))
    originals = [asset.windows_path for asset in assets]
    write_scene("set.scene", [in_capitals(it) if lower_case else it for it in originals], uses)
    write_scene("expected.scene", [prefix + asset.linux_path for asset in assets], uses)


def check(nodes, relink, lower_case):
    write_files(nodes, relink, lower_case)
    for name in ("set.scene", "expected.scene"):  # Or the disk would still be busy with them.
        with open(name, "rb") as scene:
            os.fsync(scene.fileno())
    arguments = "move set.scene --map map --listing listing --out moved.scene".split()
    if relink:
        arguments += ["--relink", LIBRARY]
    if lower_case:
        arguments += ["--lower-case"]
    start = time.monotonic()
    run = subprocess.run([os.environ["PROGRAM"], *arguments], capture_output=True)
    seconds = time.monotonic() - start
    *report, summary = run.stderr.splitlines(keepends=True)
    print(f"{os.path.getsize('set.scene') >> 20} MB in {seconds:.2f} s: {summary.decode().strip()}")
    assert run.returncode == (0 if relink else 1)
    with open("expected.missing", "rb") as expected:
        assert run.stdout == expected.read()
    with open("expected.report", "rb") as expected:
        assert report == expected.readlines()
    assert filecmp.cmp("moved.scene", "expected.scene", shallow=False)


def main():
    nodes = int(sys.argv[1]) if len(sys.argv) > 1 else 2_000_000
    for lower_case in (False, True):
        check(nodes, relink=False, lower_case=lower_case)
        check(nodes, relink=True, lower_case=lower_case)


main()

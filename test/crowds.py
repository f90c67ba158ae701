#!/usr/bin/env python3
"""Checks that the built program, $PROGRAM, stays quick when many assets are nearly alike.

Each case should take a fraction of a second. One whose time goes by the number of assets times the
number of frames takes a minute.
"""
import itertools
import os
import subprocess

from scenes import chunk, strings

AGENTS, FRAMES = range(40_000), range(1001, 5001)
LISTED = AGENTS[::800]
MAX_SECONDS = 15


def check(assets, files, missing, options=()):
    print(assets[0], flush=True)
    with open("crowd.scene", "wb") as out:
        out.write(chunk(b"SCN1", strings(*(path.encode() for path in assets))))
    with open("crowd.listing", "w") as out:
        out.write("\n".join(files))

    arguments = "move crowd.scene --map /dev/null --listing crowd.listing --out crowd.moved".split()
    arguments += options
    run = subprocess.run(
        [os.environ["PROGRAM"], *arguments], capture_output=True, text=True, timeout=MAX_SECONDS
    )
    assert run.returncode == 1, run.stderr
    assert run.stdout.splitlines() == missing


def check_agents(shape, pattern="$F4"):
    """A few agents have all of their frames, and the others have none."""
    assets = [shape.format(agent) for agent in AGENTS]
    files = [assets[agent].replace(pattern, str(frame)) for frame in FRAMES for agent in LISTED]
    check(assets, files, [assets[agent] for agent in AGENTS if agent not in LISTED])


def check_widths(shape):
    """An id straight after `$F4` is more of its width, so only a file of that very name will do."""
    assets = [shape.format(agent) for agent in AGENTS]
    files = [assets[agent].replace("$F4", str(frame)) for frame in FRAMES for agent in LISTED]
    for options in ([], ["--relink", "/"]):
        check(assets, files + assets[:1], assets[1:], options)


def check_spellings():
    """Every agent reaches the same two sequences, by a path of its own."""
    names = ("walk.$F4.bgeo", "walk.$F4.vdb")
    assets = [f"/cache/agent{agent}/../{name}" for agent in AGENTS for name in names]
    files = [f"/cache/walk.{frame}.bgeo/part{part}" for frame in FRAMES for part in LISTED]
    check(assets, files, [assets[1]])


def check_relinking(shape):
    """Every agent is in the library. Where they share a name, all of them tie for each extra."""
    agents = [shape.format(f"agent{agent}") for agent in AGENTS]
    extras = [shape.format(f"extra{agent}") for agent in AGENTS]
    files = ["/lib" + path.replace("$F4", str(frame)) for frame in FRAMES[:5] for path in agents]
    check(agents + extras, files, extras, options=["--relink", "/lib"])


check_agents("/cache/$F4/agent{:05}.bgeo")

# What tells the assets apart comes before, between or after their patterns, in a folder or a name.
for separator, position in itertools.product(["/", ".", ""], range(3)):
    names = ["$F4", "$F4"]
    names.insert(position, "{:05}")
    shape = "/cache/" + separator.join(names) + ".bgeo"
    if "$F4{" in shape:
        check_widths(shape)
        check_agents(shape.replace("$F4", "%04d"), "%04d")
    else:
        check_agents(shape)

check_spellings()

for shape in ["/{}/geo/walk.abc", "/{}/geo/walk.$F4.bgeo", "/geo/$F4.{}.$F4", "/geo/{}.$F4.bgeo"]:
    check_relinking(shape)

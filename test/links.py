#!/usr/bin/env python3
"""Runs the built program, $PROGRAM, on archives with links in them.

The real runtime prints advice for a programmer if it's asked to follow a link out of a folder, and
the simulated one doesn't.
"""
import os
import random
import shutil
from pathlib import Path

from helpers import encode, expect, run

rng = random.Random(1)
top = Path.cwd()


def link(at, target):
    """Spells the target in one of several ways, some by way of a link to the archive's folder."""
    relative = os.path.relpath(target, at.parent)
    spellings = [relative, f".//{relative}", str(target), f"/./{target}"]
    if at.parent.name == "discs":
        spellings += [f"deep/../{relative}", f"deep/up/{relative}"]
    at.symlink_to(rng.choice(spellings))


def check(name, command):
    """Makes the file a chain of links, which may leave the archive, and may lead to nothing."""
    shutil.copytree("sound", "discs")
    for folder in ["discs/deep", "discs-2"]:
        os.mkdir(folder)
    os.symlink("..", "discs/deep/up")

    places = rng.choices(["discs", "discs/deep", "discs-2", "."], [3, 3, 1, 1], k=rng.randint(1, 3))
    chain = [top / "discs" / name] + [top / place / f"hop-{i}" for i, place in enumerate(places)]
    chain[0].rename(chain[-1])
    for at, target in zip(chain, chain[1:]):
        link(at, target)
    is_dangling = rng.random() < 0.2
    if is_dangling:
        chain[-1].unlink()

    folder = rng.choice(["discs", "./discs/", str(top / "discs")])
    if rng.random() < 0.2:
        folder = "alias"
    outcome = run(command[0], folder, *command[1:], "--out", "out")
    context = (name, command, folder, [os.readlink(at) for at in chain[:-1]], outcome)
    if "discs-2" in places or "." in places:
        advice = "is a link that leads out of the archive: copy the file into the folder instead"
        assert outcome == (2, "", f"wrongdisc: {name} {advice}\n"), context
    elif not is_dangling:
        assert outcome[0] == 0 and outcome[2] == "" and "missing" not in outcome[1], context
    elif command == ["repair"] and name.startswith(("data-", "parity-")):
        assert outcome[0] == 0 and f"{name}: 10 missing bytes, repaired" in outcome[1], context
    else:
        assert outcome[:2] == (2, "") and outcome[2].count("\n") == 1, context
    assert os.path.exists("out") == (outcome[0] == 0), context

    for folder in ["discs", "discs-2", "out"]:
        shutil.rmtree(folder, ignore_errors=True)
    for hop in top.glob("hop-*"):
        hop.unlink()


encode(rng.randbytes(20), 2, 2, "plain")
expect(0, "repair", "plain", "--out", "sound")
os.symlink("discs", "alias")
for _ in range(25):
    for name in ["data-000", "parity-001", "archive.json", "damage-map.tsv"]:
        check(name, ["repair"])
        check(name, ["age", "data-001"])

#!/usr/bin/env python3
"""Checks the suspect list of the built program, $PROGRAM, on long maps and on the widest codes."""
import random
import re
import shutil
from pathlib import Path

from helpers import encode, expect

rng = random.Random(1)


def files_in(folder):
    return {path.name: path.read_bytes() for path in Path(folder).iterdir()}


def suspect_lines(data, columns, content_bytes):
    is_suspect = bytearray(columns)
    for line in Path("plain/damage-map.tsv").read_text().splitlines():
        _, start, end, _, _, status = line.split("\t")
        if status in ["doubtful", "unrepaired"]:
            is_suspect[int(start) : int(end)] = b"\1" * (int(end) - int(start))

    runs = re.finditer(b"\1+", (is_suspect * data)[:content_bytes])
    return [f"suspect: {run.start()} up to {run.end()}" for run in runs]


def check_list(data, parity, columns, spacing, *options):
    """Scatters wrong bytes over the shards, with a few columns in which every shard is wrong."""
    content_bytes = data * columns - rng.randrange(data)
    encode(rng.randbytes(content_bytes), data, parity, "aged")

    shards = {path: bytearray(path.read_bytes()) for path in sorted(Path("aged").glob("*-*"))}
    contents = list(shards.values())
    for at in [0, columns - 1] + rng.sample(range(columns), columns // spacing):
        is_hopeless = at in [0, columns - 1] or rng.random() < 0.02
        for shard in contents if is_hopeless else [rng.choice(contents)]:
            shard[at] ^= rng.randrange(1, 256)
    for path, shard in shards.items():
        path.write_bytes(shard)

    plain = expect(1, "repair", "aged", "--out", "plain", *options)
    listed = expect(1, "repair", "aged", "--out", "listed", "--list-suspect", *options)
    expected = suspect_lines(data, columns, content_bytes)
    print(f"{data} + {parity}: {len(expected)} runs")
    assert expected and listed == plain[:-1] + expected + plain[-1:]
    assert files_in("listed") == files_in("plain")
    for folder in ["aged", "plain", "listed"]:
        shutil.rmtree(folder)


check_list(10, 6, 1 << 21, 20, "--window", 200)
check_list(10, 6, 1 << 21, 100, "--whole-windows")
check_list(223, 32, 70_000, 20)
check_list(254, 1, 70_000, 50, "--window", 3)
check_list(1, 254, 2000, 10, "--whole-windows")

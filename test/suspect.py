#!/usr/bin/env python3
"""Checks the suspect list of the built program, $PROGRAM, on long maps and on the widest codes."""
import os
import random
import re
import shutil
import subprocess
from pathlib import Path

rng = random.Random(1)


def run(expected_code, *arguments):
    done = subprocess.run([os.environ["PROGRAM"], *map(str, arguments)], capture_output=True)
    assert (done.returncode, done.stderr) == (expected_code, b""), (arguments, done.stderr)
    return done.stdout.decode().splitlines()


def files_in(folder):
    return {path.name: path.read_bytes() for path in Path(folder).iterdir()}


def suspect_lines(data, columns, content_bytes):
    is_suspect = bytearray(columns)
    for line in Path("plain/damage-map.tsv").read_text().splitlines():
        _, start, end, _, _, status = line.split("\t")
        if status in ["doubtful", "unrepaired"]:
            is_suspect[int(start) : int(end)] = b"\1" * (int(end) - int(start))

    runs = re.finditer(b"\1+", (is_suspect * data)[:content_bytes])
    return [f"suspect: {found.start()} up to {found.end()}" for found in runs]


def check_list(data, parity, columns, spacing, *options):
    """Scatters wrong bytes over the shards, with a few columns in which every shard is wrong."""
    content_bytes = data * columns - rng.randrange(data)
    Path("scans").write_bytes(rng.randbytes(content_bytes))
    run(0, "encode", "scans", "--out", "aged", "--data", data, "--parity", parity)

    shards = {path: bytearray(path.read_bytes()) for path in sorted(Path("aged").glob("*-*"))}
    contents = list(shards.values())
    for at in [0, columns - 1] + rng.sample(range(columns), columns // spacing):
        is_hopeless = at in [0, columns - 1] or rng.random() < 0.02
        for shard in contents if is_hopeless else [rng.choice(contents)]:
            shard[at] ^= rng.randrange(1, 256)
    for path, shard in shards.items():
        path.write_bytes(shard)

    plain = run(1, "repair", "aged", "--out", "plain", *options)
    listed = run(1, "repair", "aged", "--out", "listed", "--list-suspect", *options)
    expected = suspect_lines(data, columns, content_bytes)
    print(f"{data} + {parity}: {len(expected)} runs")
    assert expected and listed == plain[:-1] + expected + plain[-1:]
    assert files_in("listed") == files_in("plain")
    for folder in ["aged", "plain", "listed"]:
        shutil.rmtree(folder)


check_list(10, 6, 1 << 21, 20, "--window", 200)
check_list(10, 6, 1 << 21, 100, "--whole-windows")
check_list(223, 32, 70_000, 20)
check_list(254, 1, 70_000, 50, "--window", 3)
check_list(1, 254, 2000, 10, "--whole-windows")

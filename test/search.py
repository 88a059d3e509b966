#!/usr/bin/env python3
"""Runs and times the search of the built program, $PROGRAM, on long shards and wide codes."""
import os
import random
import resource
import shutil
from pathlib import Path

from helpers import encode, expect

MAX_SLOWDOWN = 5

rng = random.Random(1)


def cpu_seconds(expected_code, *arguments):
    """Other work on the machine would upset the time on the clock far more."""
    before = resource.getrusage(resource.RUSAGE_CHILDREN)
    expect(expected_code, *arguments)
    after = resource.getrusage(resource.RUSAGE_CHILDREN)
    return after.ru_utime + after.ru_stime - before.ru_utime - before.ru_stime


def make_archive(data, parity, columns, bad_count):
    """Spoils the whole of the first few shards, and returns all of the shards' names."""
    for folder in ["sound", "aged", "fixed", "whole"]:
        shutil.rmtree(folder, ignore_errors=True)
    names = encode(rng.randbytes(data * columns), data, parity, "sound")
    expect(0, "age", "sound", *names[:bad_count], "--out", "aged")
    return names


def repair_both_ways(label):
    """Returns how many times as long the repair takes with the search."""
    whole = cpu_seconds(1, "repair", "aged", "--out", "whole", "--whole-windows")
    searched = cpu_seconds(1, "repair", "aged", "--out", "fixed")
    print(f"{label}: {searched:.2f} s, and {whole:.2f} s with --whole-windows")
    return searched / whole


def check_stray_bits(data, parity, columns, stray_count):
    """Flips bits in sound shards, beside as many bad discs as pooling can find."""
    names = make_archive(data, parity, columns, parity - 1)

    # They're far enough apart for a stretch to fit between any two, and before the first.
    spacing = 2 * parity + 1
    strays = sorted(rng.sample(range(spacing, columns - spacing, spacing), stray_count))
    for at in strays:
        with open(Path("aged", rng.choice(names[parity - 1 :])), "r+b") as shard:
            byte = os.pread(shard.fileno(), 1, at)[0]
            os.pwrite(shard.fileno(), bytes([byte ^ 1 << rng.randrange(8)]), at)

    slowdown = repair_both_ways(f"{data} + {parity}, with stray bits")

    # With this seed, no column at or beside a stray looks light, and so keeps an answer of its own.
    for name in names:
        expected, found = (bytearray(Path(top, name).read_bytes()) for top in ["sound", "aged"])
        for at in strays:
            expected[at] = found[at]
        assert Path("fixed", name).read_bytes() == expected, name

    lines = Path("fixed/damage-map.tsv").read_text().splitlines()[1:]
    assert [line for line in lines if not line.endswith("\twrong\tless-certain")] == [
        f"unknown\t{at}\t{at + 1}\t1\tunresolved\tunrepaired" for at in strays
    ]
    return slowdown


def check_hopeless(data, parity, columns):
    """No stretch agrees, so the search has to change nothing."""
    names = make_archive(data, parity, columns, parity + 1)
    slowdown = repair_both_ways(f"{data} + {parity}, with {parity + 1} bad discs")
    for name in names + ["damage-map.tsv"]:
        assert Path("fixed", name).read_bytes() == Path("whole", name).read_bytes(), name
    return slowdown


assert check_stray_bits(10, 6, 1 << 21, 500) <= MAX_SLOWDOWN
assert check_hopeless(10, 6, 1 << 21) <= MAX_SLOWDOWN
check_stray_bits(223, 32, 10_000, 20)
check_stray_bits(1, 254, 2000, 1)

#!/usr/bin/env python3
"""Runs the built program, $PROGRAM, on long shards and on the widest codes."""
import random
import shutil
from pathlib import Path

from helpers import encode, expect

rng = random.Random(1)


def check_repair(data, parity, shard_bytes, bad_count, exit_code, status):
    """Overwrites a long run in several shards, and compares the repair with the truth."""
    names = encode(rng.randbytes(data * shard_bytes), data, parity, "sound")
    shutil.copytree("sound", "aged")

    start, end = 1000, shard_bytes - 1000
    expected_map = ["shard\tstart\tend\tcount\tfault\tstatus"]
    for name in sorted(rng.sample(names, bad_count)):
        shard = bytearray(Path("aged", name).read_bytes())
        noise = rng.randbytes(end - start).replace(b"\0", b"\1")
        spoiled = int.from_bytes(shard[start:end], "big") ^ int.from_bytes(noise, "big")
        shard[start:end] = spoiled.to_bytes(end - start, "big")
        Path("aged", name).write_bytes(shard)
        expected_map.append(f"{name}\t{start}\t{end}\t{end - start}\twrong\t{status}")

    truth = "sound"
    if status == "unrepaired":
        truth = "aged"
        expected_map[1:] = [f"unknown\t{start}\t{end}\t{end - start}\tunresolved\t{status}"]

    expect(exit_code, "repair", "aged", "--out", "fixed")
    assert Path("fixed/damage-map.tsv").read_text().splitlines() == expected_map
    for name in names:
        assert Path("fixed", name).read_bytes() == Path(truth, name).read_bytes(), name

    content = b"".join(Path("sound", name).read_bytes() for name in names[:data])
    assert content == Path("scans").read_bytes()
    for folder in ["sound", "aged", "fixed"]:
        shutil.rmtree(folder)


check_repair(10, 6, 5_000_000, bad_count=3, exit_code=0, status="repaired")
check_repair(10, 6, 5_000_000, bad_count=5, exit_code=3, status="less-certain")
check_repair(223, 32, 100_000, bad_count=31, exit_code=3, status="less-certain")
check_repair(223, 32, 100_000, bad_count=32, exit_code=1, status="unrepaired")
check_repair(1, 254, 20_000, bad_count=253, exit_code=3, status="less-certain")
check_repair(254, 1, 20_000, bad_count=1, exit_code=1, status="unrepaired")

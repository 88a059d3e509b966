#!/usr/bin/env python3
"""Checks that the built program, $PROGRAM, takes no more memory for a much larger archive."""
import os
import shutil
import subprocess
import sys
from pathlib import Path

# How much higher a large run may peak, by the number of cores. One core's peak hardly varies. With
# two, up to eight stripes can wait for the map, and a short run seldom has that many at once.
ALLOWANCE_KB = {1: 1024, 2: 8192}

if sys.platform != "linux":
    Path(os.environ["SKIP_FILE"]).write_text("it needs Linux, to choose the number of cores")
    sys.exit(0)

# A process's peak starts at its parent's, which would hide the program's under Python's. So a shell
# starts the program, and then becomes a Python that reports on that child.
LAUNCHER = '"$PROGRAM" "$@" > /dev/null; exec "$0" -c "$REPORT" $?'
REPORT = "import resource as r, sys; print(sys.argv[1], r.getrusage(r.RUSAGE_CHILDREN).ru_maxrss)"


def peak_kb(expected_code, *arguments):
    command = ["sh", "-c", LAUNCHER, sys.executable, *map(str, arguments)]
    report = subprocess.check_output(command, env={**os.environ, "REPORT": REPORT})
    exit_code, peak = map(int, report.split())
    assert exit_code == expected_code, (arguments, exit_code)
    return peak


def encode_zeros(shard_bytes):
    with open("scans", "wb") as scans:
        scans.truncate(10 * shard_bytes)
    return peak_kb(0, "encode", "scans", "--out", "sound")


def map_line_count(status=""):
    with open("fixed/damage-map.tsv") as lines:
        next(lines)
        return sum(line.endswith(f"{status}\n") for line in lines)


def long_burst(shard_bytes):
    """Five discs are wholly wrong, and then a sixth, which is beyond repair."""
    peaks = {"encode": encode_zeros(shard_bytes)}
    peaks["age"] = peak_kb(0, "age", "sound", *[f"data-00{i}" for i in range(5)], "--out", "aged")
    peaks["pooled repair"] = peak_kb(3, "repair", "aged", "--out", "fixed")
    assert map_line_count() == 5

    shutil.rmtree("fixed")
    peak_kb(0, "age", "aged", "parity-000", "--seed", 2, "--out", "hopeless")
    peaks["failed repair"] = peak_kb(1, "repair", "hopeless", "--out", "fixed")
    return peaks


def stray_bits(shard_bytes):
    """Five discs are wholly wrong, and stray bits in a sixth cut each window into many parts."""
    encode_zeros(shard_bytes)
    peak_kb(0, "age", "sound", *[f"data-00{i}" for i in range(5)], "--out", "aged")
    with open("aged/parity-000", "wb") as shard:
        for _ in range(shard_bytes // 256):
            shard.write(bytes(100) + b"\1" + bytes(155))

    peak = peak_kb(1, "repair", "aged", "--out", "fixed")
    assert map_line_count("less-certain") == 5 * (shard_bytes // 256 + 1)
    return {"repair with a search": peak}


def long_map(shard_bytes):
    """Each window blames another shard than the last, so none shares its lines with another."""
    encode_zeros(shard_bytes)
    for name, pattern in [("data-000", b"\1\0"), ("data-001", b"\0\1")]:
        with open(f"sound/{name}", "wb") as shard:
            for _ in range(shard_bytes // 1024):
                shard.write(pattern * 512)
    os.remove("sound/parity-000")

    peak = peak_kb(0, "repair", "sound", "--out", "fixed", "--window", 1)
    assert map_line_count() == 2 * shard_bytes
    peaks = {"repair with a long map": peak}
    peaks["check of its copy"] = peak_kb(0, "repair", "fixed", "--out", "checked", "--window", 1)

    with open("fixed/damage-map.tsv", "a") as lines:
        lines.write("unknown\t0\t1\t1\tunresolved\tunrepaired\n")
    peaks["refusal of its copy"] = peak_kb(2, "repair", "fixed", "--out", "refused")
    assert not os.path.exists("refused")
    return peaks


def long_list(shard_bytes):
    """Every other column is beyond repair, so no suspect byte shares its line with another."""
    encode_zeros(shard_bytes)
    with open("sound/data-000", "wb") as shard:
        for _ in range(shard_bytes // 1024):
            shard.write(b"\1\0" * 512)
    for index in range(5):
        os.remove(f"sound/parity-00{index}")

    peak = peak_kb(1, "repair", "sound", "--out", "fixed", "--window", 1, "--list-suspect")
    assert map_line_count("unresolved\tunrepaired") == shard_bytes // 2
    assert map_line_count("missing\tunrepaired") == 5 * (shard_bytes // 2)
    return {"repair with a long list": peak}


def measure(case, shard_bytes):
    peaks = case(shard_bytes)
    for folder in ["sound", "aged", "hopeless", "fixed", "checked"]:
        shutil.rmtree(folder, ignore_errors=True)
    return peaks


cases = [
    (long_burst, 1 << 19, 16),
    (stray_bits, 1 << 18, 16),
    (long_map, 1 << 14, 64),
    (long_list, 1 << 14, 16),
]
cores = sorted(os.sched_getaffinity(0))
for core_count, allowance_kb in ALLOWANCE_KB.items():
    os.sched_setaffinity(0, cores[:core_count])
    for case, shard_bytes, scale in cases:
        small, large = measure(case, shard_bytes), measure(case, scale * shard_bytes)
        for job in small:
            print(f"cores: {core_count}, {job}: {small[job]} KB, and {large[job]} KB if larger")
            assert large[job] <= small[job] + allowance_kb, job

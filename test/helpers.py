"""What the scripts in this folder share. They run the built program, which is $PROGRAM."""
import os
import subprocess
from pathlib import Path


def run(*arguments):
    """Returns the exit code, the standard output and the standard error."""
    command = [os.environ["PROGRAM"], *map(str, arguments)]
    done = subprocess.run(command, capture_output=True)
    return done.returncode, done.stdout.decode(), done.stderr.decode()


def expect(expected_code, *arguments):
    """Expects this exit code and no complaint, and returns the lines that were printed."""
    exit_code, output, errors = run(*arguments)
    assert (exit_code, errors) == (expected_code, ""), (arguments, exit_code, errors)
    return output.splitlines()


def encode(content, data, parity, folder):
    """Saves the content as "scans", makes an archive of it, and returns the shards' names."""
    Path("scans").write_bytes(content)
    expect(0, "encode", "scans", "--out", folder, "--data", data, "--parity", parity)
    return [f"data-{i:03}" for i in range(data)] + [f"parity-{i:03}" for i in range(parity)]

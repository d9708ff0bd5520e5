"""Writes a bank's two files and runs $PROGRAM on them, for the large scripts. Each script has its own model."""
import csv
import os
import subprocess
from collections import namedtuple

COLUMNS = ["island", "branch", "network", "range", "devices", "fixed", "zones"]
Result = namedtuple("Result", "returncode stdout stderr")


def write_bank(islands, networks, extra_columns=(), line_ending="\n"):
    """Each island and each network is a row of cells."""
    for path, header, rows in [
        ("islands.csv", ["island", "travel_cost"], islands),
        ("networks.csv", [*COLUMNS, *extra_columns], networks),
    ]:
        with open(path, "w", encoding="utf-8", newline="") as file:
            csv.writer(file, lineterminator=line_ending).writerows([header, *rows])


def run(*options, device_cost=10):
    command = [os.environ["PROGRAM"], "islands.csv", "networks.csv", f"--device-cost={device_cost}", *options]

    # Text mode would hide a stray carriage return.
    result = subprocess.run(command, capture_output=True, timeout=120)
    return Result(result.returncode, result.stdout.decode(), result.stderr.decode())

#!/usr/bin/env python3
"""Runs $PROGRAM on 20,000 networks with awkward names, and checks what --csv prints against the report."""
import csv
import io
import random
import re

from program import run, write_bank

NETWORKS = 20_000
HEADER = ["island", "branch", "network", "range", "devices", "new_range", "clashes_with"]


def write_awkward_bank():
    rng = random.Random(1)

    def name(start):
        return start + "".join(rng.choices(',";\n\t \u00e9a', k=rng.randrange(4))) + "z"

    islands = [name(f"I{at}") for at in range(30)]
    rows = []
    for at in range(NETWORKS):
        addresses = f"10.{rng.randrange(20)}.{rng.randrange(250)}.0/24"
        fixed = "yes" if rng.random() < 0.02 else "no"
        rows.append([rng.choice(islands), name(f"B{at}"), name("N"), addresses, rng.randrange(2000), fixed, ""])
    write_bank([(island, 1000) for island in islands], rows, line_ending="\r\n")


def rows_copied_from(report):
    change = (
        r"  Renumber (.*) / (.*) \((.*)\), (.*) devices?\n"
        r"    clashes with (.*), which .*(?:\n    (?:new range (.*)|(no room)))?"
    )
    return [
        [block.split(": one trip")[0], branch, network, addresses, devices.replace(",", ""), given or no_room, other]
        for block in report.split("\n\n")
        for branch, network, addresses, devices, other, given, no_room in re.findall(change, block)
    ]


def expected_warnings():
    """Every range is a /24, and a row starts on the line after the one where the last row ended."""
    with open("networks.csv", encoding="utf-8", newline="") as file:
        reader, line = csv.DictReader(file), 2
        for row in reader:
            if (devices := int(row["devices"])) > 254:
                yield f"renumber: warning: networks.csv:{line}: {row['range']} is too small for {devices:,} devices\n"
            line = reader.line_num + 1


def check(*options):
    report_code, report, warnings = run(*options)
    assert warnings == "".join(expected_warnings()) != ""

    code, crew_sheet, errors = run("--csv", *options)
    rows = [HEADER] + rows_copied_from(report)
    assert len(rows) > NETWORKS // 2 and code == report_code == 1
    assert list(csv.reader(io.StringIO(crew_sheet), strict=True)) == rows

    # Python quotes just the cells that we should.
    expected = io.StringIO()
    csv.writer(expected, lineterminator="\n").writerows(rows)
    assert crew_sheet == expected.getvalue()

    unresolved = next(block for block in report.split("\n\n") if block.startswith("UNRESOLVED"))
    assert errors == warnings + "".join(f"renumber: {line}\n" for line in unresolved.split("\n"))
    return {row[5] for row in rows[1:]}


write_awkward_bank()
assert check() == {""}
assert {"10.64.0.0/24", "no room"} < check("--pool", "10.64.0.0/11")

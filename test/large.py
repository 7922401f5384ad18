#!/usr/bin/env python3
"""Runs the built program on a layout far larger than a real one, and on the largest numbers."""
import json
import os
import pathlib
import subprocess

EXAMPLES = pathlib.Path(__file__).resolve().parent.parent / "examples"


def example(name):
    return json.loads((EXAMPLES / name).read_text())


def check(layout, tables):
    pathlib.Path("layout").write_text(json.dumps(layout).replace("], [", "],\n["))
    pathlib.Path("tables").write_text(json.dumps(tables))
    command = [os.environ["PROGRAM"], "layout", "--tables", "tables"]
    return subprocess.run(command, capture_output=True, text=True, timeout=60)


def failing_report(layout, tables):
    run = check(layout, tables)
    assert (run.returncode, run.stderr) == (1, ""), (run.returncode, run.stderr)
    return run.stdout


# 100 miles surveyed at every foot, with 1,000 side roads. Only the 4 that join after the first
# sign, at station 400, fail.
layout, tables = example("ridge-road-mended.json"), example("tables.json")
layout["profile"] = [[station, 500] for station in range(-264_000, 264_000)]
layout["side_roads"] = [
    {"name": f"Drive {n}", "junction": 750 - 100 * n, "mph": 25, "vph": 0,
     "profile": [[0, 1], [500, 1]]}
    for n in range(1000)
]
assert failing_report(layout, tables).endswith("FAIL: problems on 4 of 1002 approaches.\n")

# Each point has a line of its own, and the very last repeats a station.
layout["profile"].append([263_999, 500])
run = check(layout, tables)
refusal = 'layout:528001: "profile": station 263999 isn\'t above the one before it'
assert (run.returncode, run.stderr) == (2, f"flagger: {refusal}\n"), (run.returncode, run.stderr)

# The longest queue that the ranges allow is far longer than any profile.
layout = example("ridge-road.json")
layout["side_roads"] = []
layout["profile"] = [[0, -100_000], [2000, 100_000], [2001, -100_000], [20_000, 100_000]]
layout["up"]["vph"] = 99_944
layout["down"].update(vph=0, flagger=3001)
tables["main_road"][0]["sight_ft"] = 100_000
tables["queues"] = {
    "lane_vph": 100_000,
    "changeover_seconds": 0,
    "longest_cycle_seconds": 3600,
    "feet_per_vehicle": 100_000,
    "surge_percent": 1000,
}
report = failing_report(layout, tables)
assert "The queue reaches back 99166700000 ft" in report, report

# A planned cycle can make it longer still.
layout["cycle_seconds"] = 3600
report = failing_report(layout, tables)
assert "The queue reaches back 99944000000 ft" in report, report

#!/usr/bin/env python3
"""Times --suggest on three miles of survey with ten side roads, where nothing passes."""
import json
import math
import os
import pathlib
import subprocess
import time

EXAMPLES = pathlib.Path(__file__).resolve().parent.parent / "examples"
MILES_3 = 15_840


def three_miles():
    """Rolling ground that's surveyed at every foot, and traffic so light that no pair overloads."""
    layout = json.loads((EXAMPLES / "ridge-road.json").read_text())
    tables = json.loads((EXAMPLES / "tables.json").read_text())
    layout["profile"] = [[at, round(100 + math.sin(at / 400), 3)] for at in range(MILES_3 + 1)]
    layout["zone_mph"] = 45
    layout["up"].update(flagger=7900, vph=40)
    layout["down"].update(flagger=7950, vph=40)
    layout["side_roads"] = [
        {"name": f"Lane {n}", "junction": 700 + 1600 * n, "mph": 25, "vph": 2,
         "profile": [[at, 100] for at in range(1000)]}
        for n in range(10)
    ]
    tables["queues"]["longest_cycle_seconds"] = 3600
    return layout, tables


def expect_never_passing(names, layout, tables):
    pathlib.Path("layout").write_text(json.dumps(layout))
    pathlib.Path("tables").write_text(json.dumps(tables))
    command = [os.environ["PROGRAM"], "layout", "--tables", "tables", "--suggest", "50"]
    start = time.monotonic()
    run = subprocess.run(command, capture_output=True, text=True, timeout=10)
    print(f"{time.monotonic() - start:.1f} s")
    assert (run.returncode, run.stderr) == (1, ""), (run.returncode, run.stderr)
    lines = ["No suggestion: no pair of flagger stations passes."]
    lines += [f"{name}: fails at every pair." for name in names]
    assert run.stdout.split("\n\n")[-1].splitlines() == lines, run.stdout


# The last side road's survey is too short, and everything else gets new signs at every pair.
layout, tables = three_miles()
layout["side_roads"][9]["profile"] = [[0, 100], [100, 100]]
expect_never_passing(["Lane 9"], layout, tables)

# Every view is long and clear, but no series of signs gives enough warning.
layout, tables = three_miles()
for kind in ["main_road", "side_road_inside", "side_road_outside"]:
    tables[kind][0].update(warning_ft=20_000, sight_ft=900)
expect_never_passing(["Eastbound", "Westbound"] + [f"Lane {n}" for n in range(10)], layout, tables)

# The longest planned cycle gives the longest queues to trace, at every pair.
layout, tables = three_miles()
layout["cycle_seconds"] = 3600
layout["side_roads"][9]["profile"] = [[0, 100], [100, 100]]
expect_never_passing(["Lane 9"], layout, tables)

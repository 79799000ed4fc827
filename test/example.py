#!/usr/bin/env python3
"""Sweeps the example with the built program, and checks what README.md says of it.

1. Its reports agree with the crash worked out at every point of the fine grid, whatever --jobs is.
2. A sweep with smaller steps reuses all its runs, and has a fresh sweep's reports.
3. A sweep that stops at enough matches is the start of the whole one, and --reuse finishes it.
4. What a sweep rules out when its budget is spent can be reopened by finishing it.
5. Matches that hide between the coarse samples are found with a smaller step.
"""
import csv
import hashlib
import itertools
import json
import os
import subprocess
from decimal import Decimal
from pathlib import Path

EXAMPLE = Path(__file__).resolve().parent.parent / "example"
STUDY = json.loads((EXAMPLE / "study.json").read_text(), parse_float=Decimal)
AXES = ["speed", "grip", "reaction"]
CSV_FILES = ["runs.csv", "matches.csv", "resolved.csv", "unresolved.csv"]


def sweep(out, jobs, *options, study="study.json"):
    """Returns the contents of the results."""
    simulator = ["--simulator", EXAMPLE / "simulator"]
    command = [os.environ["PROGRAM"], EXAMPLE / study, *simulator, "--out", out, "-j", jobs, *options]
    subprocess.run(command, check=True, stdout=subprocess.DEVNULL)
    return contents(out)


def contents(folder):
    return {path.name: path.read_bytes() for path in Path(folder).iterdir()}


def rows(folder, name):
    with open(f"{folder}/{name}.csv", newline="") as file:
        return list(csv.DictReader(file))


def point_of(row):
    return tuple(Decimal(row[axis]) for axis in AXES)


def points_between(bounds):
    """Lists the fine grid's points, given the low and high value on each axis."""
    lines = []
    for axis, (low, high) in zip(AXES, bounds):
        low, high, step = Decimal(low), Decimal(high), STUDY[axis]["fine_step"]
        lines.append([low + step * i for i in range(int((high - low) / step) + 1)])
    return set(itertools.product(*lines))


def fits(point):
    kmh, grip, reaction = map(float, point)
    speed, braking = kmh / 3.6, 2 * grip * 9.81
    unbraked = min(speed * reaction, 40)
    free_skid = speed * speed / braking
    skid = min(free_skid, 40 - unbraked)
    simulated = {"skid_m": skid, "rest_m": unbraked + skid + (free_skid - skid) / 4}
    return all(
        abs(Decimal(f"{simulated[each['name']]:.3f}") - each["measured"]) <= each["tolerance"]
        for each in STUDY["evidence"]
    )


def check_against_the_crash(folder):
    whole, one_at_a_time = contents(folder), sweep("one", "1")
    for name in CSV_FILES + ["summary.txt"]:
        assert one_at_a_time[name] == whole[name], f"{name} differs"

    checksum = hashlib.sha256((EXAMPLE / "simulator").read_bytes()).hexdigest()
    assert json.loads(whole["simulator.json"]) == {"program": str(EXAMPLE / "simulator"), "sha256": checksum}

    runs = rows(folder, "runs")
    assert len({point_of(run) for run in runs}) == len(runs), "a point was run twice"
    assert all((run["result"] == "matches") == fits(point_of(run)) for run in runs)
    matches = {point_of(row) for row in rows(folder, "matches")}
    assert matches == {point_of(run) for run in runs if fits(point_of(run))}

    everywhere = points_between((STUDY[axis]["from"], STUDY[axis]["to"]) for axis in AXES)
    fitting = set(filter(fits, everywhere))
    assert fitting and len(runs) < len(everywhere) / 5

    covered = set()
    for region in rows(folder, "resolved") + rows(folder, "unresolved"):
        inside = points_between((region[f"{axis}_from"], region[f"{axis}_to"]) for axis in AXES)
        covered |= inside
        assert region["verdict"] != "ruled_out" or not inside & fitting, region
        assert region["verdict"] != "matches" or inside <= fitting, region
    assert covered == everywhere


def check_reuse_with_smaller_steps(folder):
    before = contents(folder)
    fresh = sweep("fresh", "4", study="finer.json")
    continued = sweep("continued", "16", "--reuse", folder, study="finer.json")
    for name in CSV_FILES:
        assert continued[name] == fresh[name], f"{name} differs with --reuse"
    assert continued["summary.txt"] == fresh["summary.txt"] + b"Reused from earlier sweeps: 1829 of 2003 runs\n"
    assert continued["journal.jsonl"].count(b'"event":"start"') == 2003 - 1829
    assert contents(folder) == before


def check_enough_matches(folder):
    whole = contents(folder)

    # The fifth match is run 238. Whatever --jobs is, nothing is launched after it.
    for jobs in ["1", "16"]:
        five = sweep(f"five{jobs}", jobs, study="five.json")
        assert five["summary.txt"].startswith(b"Stopped at enough matches, with regions still to refine.\n")
        assert five["runs.csv"].splitlines() == whole["runs.csv"].splitlines()[: 1 + 238]
        assert five["matches.csv"].splitlines() == whole["matches.csv"].splitlines()[: 1 + 5]
        assert five["journal.jsonl"].count(b'"event":"start"') == 238

    finished = sweep("finished", "16", "--reuse", "five16")
    for name in CSV_FILES:
        assert finished[name] == whole[name], f"{name} differs once it's finished"
    assert finished["summary.txt"] == whole["summary.txt"] + b"Reused from earlier sweeps: 238 of 1829 runs\n"


def check_reopened_region():
    short = sweep("short", "16", study="small_budget.json")
    ample = sweep("ample", "16", "--reuse", "short", study="large_budget.json")
    assert b"\n48,56,0.6,0.7,1.6,1.8,ruled_out" in short["resolved.csv"]
    assert ample["summary.txt"].startswith(b"Nothing is left to refine.\n")
    assert b",52,0.675,1.65," in ample["matches.csv"]


def check_hidden_matches():
    assert b"\nNot ruled out: none\n" in sweep("peak", "16", study="peak.json")["summary.txt"]
    assert b"\nSamples: 17 matching," in sweep("peak_finer", "16", study="peak_finer.json")["summary.txt"]


sweep("whole", "16")
check_against_the_crash("whole")
check_reuse_with_smaller_steps("whole")
check_enough_matches("whole")
check_reopened_region()
check_hidden_matches()

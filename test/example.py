#!/usr/bin/env python3
"""Sweeps the example, and checks it against the crash worked out at every point of the fine grid."""
import csv
import hashlib
import itertools
import json
import os
import subprocess
from decimal import Decimal
from pathlib import Path

EXAMPLE = Path(__file__).resolve().parent.parent / "example"
STUDY = json.loads((EXAMPLE / "study.json").read_text(), parse_float=Decimal)
AXES = ["speed", "grip", "reaction"]


def sweep(out, jobs, *options, study=EXAMPLE / "study.json"):
    simulator = ["--simulator", EXAMPLE / "simulator"]
    command = [os.environ["PROGRAM"], study, *simulator, "--out", out, "-j", jobs, *options]
    subprocess.run(command, check=True, stdout=subprocess.DEVNULL)


def rows(name):
    with open(f"many/{name}.csv", newline="") as file:
        return list(csv.DictReader(file))


def point_of(row):
    return tuple(Decimal(row[axis]) for axis in AXES)


def points_between(bounds):
    """Lists the fine grid's points, given the low and high value on each axis."""
    lines = []
    for axis, (low, high) in zip(AXES, bounds):
        low, high, step = Decimal(low), Decimal(high), STUDY[axis]["fine_step"]
        lines.append([low + step * i for i in range(int((high - low) / step) + 1)])
    return set(itertools.product(*lines))


def fits(point):
    kmh, grip, reaction = map(float, point)
    speed, braking = kmh / 3.6, 2 * grip * 9.81
    unbraked = min(speed * reaction, 40)
    free_skid = speed * speed / braking
    skid = min(free_skid, 40 - unbraked)
    simulated = {"skid_m": skid, "rest_m": unbraked + skid + (free_skid - skid) / 4}
    return all(
        abs(Decimal(f"{simulated[each['name']]:.3f}") - each["measured"]) <= each["tolerance"]
        for each in STUDY["evidence"]
    )


sweep("one", "1")
sweep("many", "16")
for name in ["runs.csv", "matches.csv", "resolved.csv", "unresolved.csv", "summary.txt"]:
    assert Path("one", name).read_bytes() == Path("many", name).read_bytes(), f"{name} differs"

checksum = hashlib.sha256((EXAMPLE / "simulator").read_bytes()).hexdigest()
record = json.loads(Path("many/simulator.json").read_text())
assert record == {"program": str(EXAMPLE / "simulator"), "sha256": checksum}

runs = rows("runs")
assert len({point_of(run) for run in runs}) == len(runs), "a point was run twice"
assert all((run["result"] == "matches") == fits(point_of(run)) for run in runs)
assert {point_of(row) for row in rows("matches")} == {point_of(run) for run in runs if fits(point_of(run))}

everywhere = points_between((STUDY[axis]["from"], STUDY[axis]["to"]) for axis in AXES)
fitting = set(filter(fits, everywhere))
assert fitting and len(runs) < len(everywhere) / 5

covered = set()
for region in rows("resolved") + rows("unresolved"):
    inside = points_between((region[f"{axis}_from"], region[f"{axis}_to"]) for axis in AXES)
    covered |= inside
    assert region["verdict"] != "ruled_out" or not inside & fitting, region
    assert region["verdict"] != "matches" or inside <= fitting, region
assert covered == everywhere


def contents(folder):
    return {path.name: path.read_bytes() for path in Path(folder).iterdir()}


# With half the coarse steps, every earlier run is reused, and the reports are a fresh sweep's.
halved = json.loads((EXAMPLE / "study.json").read_text())
for axis in AXES:
    halved[axis]["coarse_step"] /= 2
Path("halved.json").write_text(json.dumps(halved))
before = contents("many")
sweep("fresh", "4", study="halved.json")
sweep("continued", "16", "--reuse", "many", study="halved.json")
fresh, continued = contents("fresh"), contents("continued")
for name in ["runs.csv", "matches.csv", "resolved.csv", "unresolved.csv"]:
    assert continued[name] == fresh[name], f"{name} differs with --reuse"
assert continued["summary.txt"] == fresh["summary.txt"] + b"Reused from earlier sweeps: 1829 of 2003 runs\n"
assert continued["journal.jsonl"].count(b'"event":"start"') == 2003 - 1829
assert contents("many") == before

# The fifth match is run 238. Whatever --jobs is, nothing is launched after it.
until_five = json.loads((EXAMPLE / "study.json").read_text()) | {"enough_matches": 5}
Path("five.json").write_text(json.dumps(until_five))
for jobs in ["1", "16"]:
    sweep(f"five{jobs}", jobs, study="five.json")
    five = contents(f"five{jobs}")
    assert five["summary.txt"].startswith(b"Stopped at enough matches, with regions still to refine.\n")
    assert five["runs.csv"].splitlines() == before["runs.csv"].splitlines()[: 1 + 238]
    assert five["matches.csv"].splitlines() == before["matches.csv"].splitlines()[: 1 + 5]
    assert five["journal.jsonl"].count(b'"event":"start"') == 238

# Without the field, --reuse finishes it.
sweep("finished", "16", "--reuse", "five16")
finished = contents("finished")
for name in ["runs.csv", "matches.csv", "resolved.csv", "unresolved.csv"]:
    assert finished[name] == before[name], f"{name} differs once it's finished"
assert finished["summary.txt"] == before["summary.txt"] + b"Reused from earlier sweeps: 238 of 1829 runs\n"

# A spent budget rules out a region in which finishing the sweep finds matches, as README.md says.
other = json.loads((EXAMPLE / "study.json").read_text())
other["evidence"][0] |= {"measured": 17, "tolerance": 1.5}
other["evidence"][1] |= {"measured": 39, "tolerance": 1}
Path("short.json").write_text(json.dumps(other | {"budget": 300}))
Path("ample.json").write_text(json.dumps(other))
sweep("short", "16", study="short.json")
sweep("ample", "16", "--reuse", "short", study="ample.json")
short, ample = contents("short"), contents("ample")
assert b"\n48,56,0.6,0.7,1.6,1.8,ruled_out" in short["resolved.csv"]
assert ample["summary.txt"].startswith(b"Nothing is left to refine.\n")
assert b",52,0.675,1.65," in ample["matches.csv"]

#!/usr/bin/env python3
"""Follows thin bands, which take hundreds of small rounds. A run should cost about what it does in one big round."""
import hashlib
import json
import os
import subprocess
from pathlib import Path

if not Path("/proc/self/stat").exists():
    Path(os.environ["SKIP_FILE"]).write_text("It needs /proc, to time the sweep without its simulators.")
    raise SystemExit

LENGTH = 1024
WHOLE = {"from": 0, "to": LENGTH, "coarse_step": LENGTH, "fine_step": 1}
FIXED = {"from": 0, "to": 0, "coarse_step": 1, "fine_step": 1}
MATCH, MISS, FAILURE = '{"x": 1}', '{"x": 0}', None

# Every answer is reused, which is quick. The simulator is only launched where it's to fail.
SIMULATOR = b"#!/bin/sh\nexit 3\n"
Path("sim").write_bytes(SIMULATOR)
Path("sim").chmod(0o755)


def write_earlier(folder, outputs):
    Path(folder).mkdir()
    record = {"program": "./sim", "sha256": hashlib.sha256(SIMULATOR).hexdigest()}
    Path(folder, "simulator.json").write_text(json.dumps(record))
    with open(f"{folder}/journal.jsonl", "w") as journal:
        for (speed, grip), output in outputs.items():
            run = {"speed": str(speed), "grip": str(grip), "reaction": "0", "attempt": 1}
            ending = {"time": "2027-01-05T09:00:00Z", "event": "contradicts", "stdout": output, "stderr": ""}
            if output is not FAILURE:
                print(json.dumps(run | ending), file=journal)


def cost_of_run(name, outputs, **changes):
    """Returns the clock ticks that the sweep computed for, without its simulators, for each run."""
    write_earlier(f"{name}.earlier", outputs)
    evidence = [{"name": "x", "measured": 1, "tolerance": 0}]
    study = {"speed": WHOLE, "grip": WHOLE, "reaction": FIXED, "evidence": evidence}
    Path("study.json").write_text(json.dumps(study | {"budget": 8000, "timeout_seconds": 600} | changes))
    options = ["--simulator", "./sim", "--out", name, "--reuse", f"{name}.earlier", "-j", "8"]
    process = subprocess.Popen([os.environ["PROGRAM"], "study.json", *options], stdout=subprocess.DEVNULL)
    os.waitid(os.P_PID, process.pid, os.WEXITED | os.WNOWAIT)
    ticks = int(Path(f"/proc/{process.pid}/stat").read_text().rpartition(")")[2].split()[11])
    assert process.wait() == 0

    runs = len(Path(name, "runs.csv").read_text().splitlines()) - 1
    assert runs >= 8000, f"{name} has only {runs} runs, so its band wasn't followed"
    return ticks / runs


def band(output):
    """It begins at the first corner, and runs beside the diagonal, where halving a cell seldom lands."""
    near = {
        (speed, speed + offset * step): MISS
        for step in [2**power for power in range(11)]
        for speed in range(0, LENGTH + 1, step)
        for offset in range(-4, 5)
    }
    return near | {(0, 0): output} | {(grip + 1, grip): output for grip in range(LENGTH)}


flat = {"from": 0, "to": 199, "coarse_step": 1, "fine_step": 1}
everywhere = {(speed, grip): MISS for speed in range(200) for grip in range(200)}
usual = cost_of_run("one_round", everywhere, speed=flat, grip=flat, budget=len(everywhere))
scattered = {(speed, grip): FAILURE for speed, grip in band(MATCH) if speed % 13 == 5 and grip == speed + 1}
costs = {
    "failures": cost_of_run("failures", band(FAILURE)),
    "matches": cost_of_run("matches", band(MATCH)),
    "matches while failures wait": cost_of_run("waiting", band(MATCH) | scattered),
    "failures, one run at a time": cost_of_run("single", band(FAILURE), enough_matches=1),
}
ratios = {name: round(cost / usual) for name, cost in costs.items()}
print(ratios)
assert max(ratios.values()) <= 20, f"a run costs this many times the usual: {ratios}"

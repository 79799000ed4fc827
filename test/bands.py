#!/usr/bin/env python3
"""Follows thin bands, which take hundreds of small rounds. A run should cost about what it does in one big round."""
import json
import os
import subprocess
from pathlib import Path

LENGTH = 1024
WHOLE = {"from": 0, "to": LENGTH, "coarse_step": LENGTH, "fine_step": 1}
FIXED = {"from": 0, "to": 0, "coarse_step": 1, "fine_step": 1}


def sweep(name, out, *options):
    """Returns the number of runs, and the processor time that they took outside the kernel."""
    command = [os.environ["PROGRAM"], f"{name}.json", "--simulator", f"./{name}.sh", "--out", out, "-j", "8"]
    before = os.times().children_user
    subprocess.run([*command, *options], check=True, stdout=subprocess.DEVNULL)
    return len(Path(out, "runs.csv").read_text().splitlines()) - 1, os.times().children_user - before


def cost_of_run(name, script, **changes):
    """Times a repeat with --reuse, so that it's mostly the sweep's own work."""
    evidence = [{"name": "x", "measured": 1, "tolerance": 0}]
    study = {"speed": WHOLE, "grip": WHOLE, "reaction": FIXED, "evidence": evidence}
    Path(f"{name}.json").write_text(json.dumps(study | {"budget": 8000, "timeout_seconds": 600} | changes))
    Path(f"{name}.sh").write_text(f"#!/bin/sh\n{script}\necho '{{\"x\": 0}}'\n")
    Path(f"{name}.sh").chmod(0o755)
    sweep(name, name)
    runs, seconds = sweep(name, f"{name}.again", "--reuse", name)
    assert runs > 5000, f"{name} has only {runs} runs, so its band wasn't followed"
    assert Path(name, "runs.csv").read_bytes() == Path(f"{name}.again", "runs.csv").read_bytes()
    return seconds / runs


def band(low, high, action):
    """Begins at the first corner, and runs beside the diagonal, where halving a cell seldom lands."""
    return f"if [ $(($1 + $2)) = 0 ] || [ $(($1 - $2 >= {low} && $1 - $2 <= {high})) = 1 ]; then {action}; fi"


MATCH = "echo '{\"x\": 1}'; exit"
SCATTERED = "[ $((($1 * 7 + $2 * 13) % 97)) = 5 ] && exit 3"

flat = {"from": 0, "to": 79, "coarse_step": 1, "fine_step": 1}
usual = cost_of_run("one_round", "", speed=flat, grip=flat)
costs = {
    "failures": cost_of_run("failures", band(1, 1, "exit 3")),
    "matches": cost_of_run("matches", band(1, 1, MATCH)),
    "matches while failures wait": cost_of_run("waiting", f"{band(1, 1, MATCH)}\n{SCATTERED}"),
    "failures, one run at a time": cost_of_run("single", band(1, 1, "exit 3"), enough_matches=1),
}
ratios = {name: round(cost / usual) for name, cost in costs.items()}
print(ratios)
assert max(ratios.values()) <= 20, f"a run costs this many times the usual: {ratios}"

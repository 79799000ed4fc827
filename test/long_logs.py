#!/usr/bin/env python3
"""Launches one quick run among many reused answers, all with long logs. It mustn't count as hung."""
import json
import os
import shutil
import subprocess
from pathlib import Path

LAST_SPEED = 1000
LOG = "".join(f"{n}\n" for n in range(200_000))[:1_000_000]


def sweep(out, speeds, *options):
    fixed = {"from": 1, "to": 1, "coarse_step": 1, "fine_step": 1}
    study = {
        "speed": fixed | {"from": speeds[0], "to": speeds[1]},
        "grip": fixed,
        "reaction": fixed,
        "evidence": [{"name": "x", "measured": 1, "tolerance": 0}],
        "budget": 20000,
        "timeout_seconds": 1,
    }
    Path("study.json").write_text(json.dumps(study))
    command = [os.environ["PROGRAM"], "study.json", "--simulator", "./sim", "--out", out, *options]
    return subprocess.run(command, check=True, capture_output=True, text=True).stdout


Path("log").write_text(LOG)
Path("sim").write_text('#!/bin/sh\ncat log >&2\necho "{\\"x\\": $1}"\n')
Path("sim").chmod(0o755)

try:
    # Copying the closing line of one run is quicker than making the others.
    sweep("first", (2, 2))
    closing = Path("first/journal.jsonl").read_text().splitlines()[-1]
    with open("first/journal.jsonl", "a") as journal:
        for speed in range(3, LAST_SPEED + 1):
            print(closing.replace('"speed":"2"', f'"speed":"{speed}"', 1), file=journal)

    summary = sweep("again", (1, LAST_SPEED), "--jobs", "64", "--reuse", "first")
    first_run = Path("again/runs.csv").read_text().splitlines()[1]
    assert first_run == "1,1,1,1,1,matches,,1", first_run
    assert summary.endswith(f"Reused from earlier sweeps: {LAST_SPEED - 1} of {LAST_SPEED} runs\n"), summary
finally:
    # The journals are too large to leave behind.
    for folder in ["first", "again"]:
        shutil.rmtree(folder, ignore_errors=True)

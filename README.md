# Collision Scenario Sweep

Finds the speeds, grips and reaction times at which a simulated crash fits the evidence. It runs your
simulator on a coarse grid, several copies at once, and subdivides the cells whose corners disagree.
It saves the matching samples, the regions that it couldn't resolve, and a list of every run.

    stet release -o out/sweep
    out/sweep example/study.json --simulator example/simulator --out tmp/results --jobs 8

That prints:

    Nothing is left to refine.
    Runs: 1829 of a budget of 3000
    Samples: 204 matching, 1625 contradicting, 0 with no answer
    Resolved regions: 31 matches, 647 ruled_out
    Unresolved regions: 458 boundary, 0 failed_run, 0 unfinished
    Matching samples: within speed 64 to 96, grip 0.5 to 0.9, reaction 0.85 to 1.4
    Not ruled out: within speed 60 to 100, grip 0.5 to 0.9, reaction 0.8 to 1.55

It exits with 0 if it finished or spent its budget, even if some simulations failed, with 1 if it had
to stop early, and with 2 if it refused its input. After Ctrl-C it reports the runs made so far.

## The study
[example/study.json](example/study.json) is a complete one. Its numbers are in the simulator's units,
with up to six decimal places.

| Field | Meaning |
|-|-|
| `speed`, `grip`, `reaction` | Each has `from`, `to`, `coarse_step` and `fine_step`. The range and the coarse step are whole numbers of fine steps. To fix a value, make `from` equal `to`. |
| `evidence` | A list of `name`, `measured` and `tolerance`. A run matches if every value is within its tolerance, limits included. Give a resting position as one measurement for each coordinate. |
| `budget` | The most simulator runs to make, retries included. It has to cover the coarse grid. |
| `timeout_seconds` | A run that takes longer has hung, and is killed with all that it started. |
| `attempts` | How many times in all to try a point that hangs. The default is 3. |
| `max_output_bytes` | A run that prints more than this to either stream has failed. The default is 1 MiB. |

## The simulator
It's run as `PROGRAM SPEED GRIP REACTION`. It prints one JSON object with a number for each
measurement, such as `{"skid_m": 15.556, "rest_m": 44.571}`, and exits with 0. Anything else is a
failed run. Copies run at once in the same working folder, so they mustn't share scratch files.

## The results
`--out` has to be a new or empty folder.

| File | Contents |
|-|-|
| matches.csv | The samples that fit the evidence. |
| unresolved.csv | Regions that are a `boundary` (their samples disagree, down to the fine steps), have a `failed_run`, or are `unfinished` (they need more runs). |
| resolved.csv | Regions that are `matches` (every sample fits) or `ruled_out` (every sample misses the same measurement on the same side). |
| runs.csv | Every run, with its simulated values and why it contradicts or failed. |
| journal.jsonl | The start and end of each run as it happened, with all that it printed. It survives a kill. |
| study.json, summary.txt | A copy of the input, and what was printed. Without summary.txt, the sweep was cut off before it saved its reports. |

The other side can repeat the sweep with any `--jobs`. If the simulator gives the same answers, every
file but the journal is the same, byte for byte.

**A verdict speaks for a region's samples, and not for the points between them.** If a simulated value
rises and falls again inside one cell, a match there can be missed. Choose coarse steps over which
the simulator's values change steadily.

## What's proved
- A region is ruled out only if all its corners were run, and every sample in it or on its border
  has an answer with a value that was found to be out of tolerance. So a failed, hung or matching
  sample is never in a region that's ruled out. Likewise, every sample in a matching region fits.
- The regions cover every point of the fine grid.
- A run is an answer only if the simulator exited with 0 and all its output was read.
- The planner never hands out a point that has a result, or the same point twice in a batch. A point
  is retried only after a hang.
- A sweep that gets as far as its reports has launched no more simulators than its budget.
- No simulator is launched until its start has been written to the journal and synced.

## What's only tested
- The same points are chosen whatever order the runs finish in. The planner is compared with a model
  that makes one run at a time, and the program is run with random delays and different `--jobs`.
- Which cells are subdivided, and that the samples of a ruled-out region miss on the same side. The
  example is compared with a calculation at every point of its fine grid.
- Reading the study, comparing a value with its tolerance, and what the reports and the journal say.
- Killing simulators that hang, signals, and failures of the disk.

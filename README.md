# Collision Scenario Sweep

This program helps a court expert to show which starting conditions of a crash fit the measured skid marks
and resting positions. You give it two things:

- A **simulator** is a program of your own. It's given a speed, a grip and a reaction time, and prints the
  measurements that such a crash would leave.
- A **study** is a JSON file. It has the ranges to search, the evidence with its tolerances, and a budget
  of runs.

A **sweep** runs the simulator at each point of a coarse grid, several copies at once. The result at one point
is a **sample**, which matches the evidence, contradicts it or has no answer. The sweep subdivides the cells
whose samples disagree, down to the study's fine steps. With the budget that's left, it searches around the
runs that failed. The cells that it ends with are the **regions**. It saves the matching samples, a verdict on
each region, and a list of every run for the other side to inspect. A failed run never rules anything out.

## Running a sweep
Run these from the project's top folder. The first builds the program, and the second sweeps the example.

    stet release -o out/sweep
    out/sweep example/study.json --simulator example/simulator --out tmp/results --jobs 8

The sweep prints this summary:

    Nothing is left to refine.
    Runs: 1829 of a budget of 3000
    Samples: 204 matching, 1625 contradicting, 0 with no answer
    Resolved regions: 31 matches, 647 ruled_out
    Unresolved regions: 458 boundary, 0 failed_run, 0 unfinished
    Matching samples: within speed 64 to 96, grip 0.5 to 0.9, reaction 0.85 to 1.4
    Not ruled out: within speed 60 to 100, grip 0.5 to 0.9, reaction 0.8 to 1.55
    Caution: a match can hide between samples, in ruled-out regions as wide as speed 16, grip 0.2, reaction 0.4. Check with smaller steps.

`--out` names a new or empty folder for the results. `--jobs` is the most simulators to run at once, and
its default is 4.

The program exits with 0 if it finished, spent its budget or found enough matches, even if some simulations
failed. It exits with 1 if a simulator couldn't start, it couldn't write its results or it found that the
simulator's file had changed, and with 2 if it refused its input.

After Ctrl-C it stops the simulators, reports the runs made so far, and then ends by that signal. **A second
Ctrl-C can leave the journal and no reports,** since it ends the sweep at once, as a kill does. You can still
[continue that sweep](#continuing-a-sweep).

## The study
[example/study.json](example/study.json) is a complete one. Its numbers are in the simulator's units,
with up to six decimal places.

| Field | Meaning |
|-|-|
| `speed`, `grip`, `reaction` | Each has `from`, `to`, `coarse_step` and `fine_step`. The range and the coarse step are whole numbers of fine steps. To fix a value, make `from` equal `to`. |
| `evidence` | A list of `name`, `measured` and `tolerance`. A run matches if every value is within its tolerance, limits included. Give a resting position as one measurement for each coordinate. |
| `budget` | The most simulator runs to make, retries and reused answers included. It has to cover the coarse grid. |
| `enough_matches` | A whole number from 1 up. The sweep stops once that many samples match. If it's left out, the sweep goes on. The budget still has to cover the coarse grid. |
| `timeout_seconds` | A run that takes longer has hung, and is killed with all that it started. |
| `attempts` | How many times in all to try a point that hangs. The default is 3. |
| `max_output_bytes` | A run that prints more than this to either stream has failed. The default is 1 MiB. |

**A budget with little to spare leaves most of `--jobs` unused.** Each point's retries are set aside in
advance, so at most one point runs at once for every `attempts` runs that are left. A budget of 72 for the
example's 72 coarse points starts with 24 at once and ends with one at a time, whatever `--jobs` is. To avoid
that, raise the budget or set `attempts` to 1.

## The simulator
It's run as `PROGRAM SPEED GRIP REACTION`. It prints one JSON object with a number for each
measurement, such as `{"skid_m": 15.556, "rest_m": 44.571}`, and exits with 0. Anything else is a
failed run. Only a run that hangs is tried again. Copies run at once in the same working folder, so they
mustn't share scratch files.

## The results
The results folder has these files. The four CSV files and the summary are the **reports**.

| File | Contents |
|-|-|
| matches.csv | The samples that fit the evidence. |
| unresolved.csv | Regions that are a `boundary` (their samples disagree, down to the fine steps), have a `failed_run` (down to the fine steps, or with no answer at all), or are `unfinished` (they need more runs). |
| resolved.csv | Regions that are `matches` (every sample fits) or `ruled_out` (every sample misses the same measurement on the same side). |
| runs.csv | Every run, with its simulated values and why it contradicts or failed. |
| journal.jsonl | The start and end of each run as it happened, with what it printed. A reused answer has one line, `reused`, whose `ran` is when the original run ended, and whose `program` is the simulator's name in the sweep that made that run. An earlier answer that fits in a ruled-out region has the same line with the event `kept`, and isn't a run. The journal survives a kill. If it can't be written, the sweep stops with no reports. |
| simulator.json | The `program` as it was given, and its file's `sha256`. That's null if the name has no slash or the file can't be read. |
| study.json, summary.txt | A copy of the input, and what was printed. Without summary.txt, the sweep was cut off before it saved its reports. |

The other side can repeat the sweep with any `--jobs`. If the simulator gives the same answers, the
CSV files and the summary are the same, byte for byte, apart from the summary's lines about reuse. They
don't need the folders that were reused.

**The checksum covers that one file, at two moments:** before the first run, and when the sweep ends.
If the second differs or can't be taken, the summary ends with a warning. It doesn't cover an
interpreter, a library or data that the simulator uses, or a change that's undone in between.

## How far to trust a verdict
**A verdict speaks for a region's samples, and not for the points between them.** If a simulated value
rises and falls again inside one cell, a match there can be missed. Choose coarse steps over which
the simulator's values change steadily, and repeat the sweep with smaller ones before you rely on
what it rules out.

That can happen with the example's own simulator, whose skid is longest when the car just reaches the
van. These two studies have a skid of 29 ± 0.5 and a rest of 40 ± 2. The first prints `Not ruled out: none`,
and its caution. The second has half its coarse step for speed, and finds 17 matches.

    out/sweep example/peak.json --simulator example/simulator --out tmp/peak
    out/sweep example/peak_finer.json --simulator example/simulator --out tmp/peak_finer

**What an unfinished sweep rules out isn't final.** That's any sweep that ran out of budget, stopped at
enough matches or was cut short. Refining a neighbor puts new samples on a ruled-out region's border, and
those can reopen it. The next two studies have a skid of 17 ± 1.5 and a rest of 39 ± 1. The first has a
budget of 300, and rules out speed 48 to 56, grip 0.6 to 0.7, reaction 1.6 to 1.8. The second has 3,000,
and finds matches there.

    out/sweep example/small_budget.json --simulator example/simulator --out tmp/small_budget
    out/sweep example/large_budget.json --simulator example/simulator --out tmp/large_budget

To finish a sweep, raise its `budget`, take out any `enough_matches`, and continue it. It's finished when the
summary begins `Nothing is left to refine`.

## Continuing a sweep
After a power cut, or to try a larger budget, other tolerances or smaller steps, name the earlier
results with `--reuse`, and give a new `--out`. This continues the first example with half its coarse steps:

    out/sweep example/finer.json --simulator example/simulator --out tmp/more --reuse tmp/results

It launches only 174 simulators, and its summary ends with this line:

    Reused from earlier sweeps: 1829 of 2003 runs

The study may differ in any way, and `--reuse` may be repeated. The same points are chosen as without
it. An earlier answer at exactly that speed, grip and reaction time is judged afresh against the new
evidence, and counts as the point's first attempt and one run of the budget. A point is still run if
its earlier runs failed, hung or never ended, or if their answers differ. An answer is ignored if it
lacks a measurement, or printed more than the new `max_output_bytes`.

A simulator may have moved, so its answers are reused whatever it was called. But two simulators can
also share one script, which runs the model beside it. So the summary counts the reused runs that were
made under any name but today's `--simulator`, character for character. The exit code is unaffected.

    Warning: 3 of the reused runs came from a simulator with another name, given in the journal.

Earlier answers that aren't reused change no region. But if some fit the new evidence in a region
that's ruled out, or on its border, the summary gives the box around them. Sweep that with smaller steps.

    Warning: earlier answers fit in ruled-out regions, within speed 50 to 52.5, grip 0.7, reaction 1.

The journal keeps those answers, so a sweep that reuses only these results can still reuse them or warn of
them. **Other unused answers aren't passed on, so it's safest to name every older folder.**

The sweep is refused if an earlier journal.jsonl or simulator.json can't be read, if that checksum and
today's differ or either is null, or if that summary warns that the simulator's file changed. So give
`--simulator` a name with a slash, such as `./sim`. Earlier folders are only read, and `--out` can't be
inside one. What their answers printed is held in memory, so a journal of 1 GB needs about that much.

**Reuse trusts the earlier journal, and can't notice a change in the simulator's data or libraries.**
The same name doesn't prove the same simulator: `./run` may be in another folder, or beside a model that
has changed.

**A sweep that was killed, or whose journal couldn't be written, is reused with no second check of its
simulator.** It ended before it took the second checksum. So if the simulator's file changed during that
sweep and has since been put back, nothing notices. If in doubt, sweep without `--reuse`.

## Stopping at enough matches
To ask only whether something was possible at all, add `enough_matches` to the study. Points are taken in
the usual order, and once that many samples match, no more runs are made, even in the middle of the coarse
grid. This is the first example with `"enough_matches": 5`:

    out/sweep example/five.json --simulator example/simulator --out tmp/five

It ends after 238 runs, and saves all its reports. Since some regions are still `unfinished`, its summary
begins with this line:

    Stopped at enough matches, with regions still to refine.

**Such a sweep's matches don't show the whole range that fits.** They're just the first that were found.
The example's five have reaction times from 1 to 1.4, and the whole sweep's from 0.85 to 1.4.

To finish the sweep later, take the field out of the study, or raise it, and reuse the results. A reused
answer that matches counts like any other, and an earlier answer that isn't reused doesn't count.

    out/sweep example/study.json --simulator example/simulator --out tmp/whole --reuse tmp/five

Since any run may match, no more simulators run at once than there are matches still to find. So with
`"enough_matches": 1` they run one at a time, whatever `--jobs` is. **That can cost all the time that it
saves,** and more. The example's 238 runs, at most five at once, take longer than all 1,829 would on a
machine that can run 64 at once.

## What's proved
The compiler proves the rules below, and each says where a part of it is only tested. The proofs don't show
that a sweep ends, or that it never panics. They take the budget, the evidence and the other settings as
given. That those are your study's, for new runs and reused answers alike, is only tested.

### Answers
- A run is an answer just when the simulator exited with 0, all its output was read, and that has a
  number for every measurement.
- A value is called too low only if it's below `measured - tolerance`, too high only if it's above
  `measured + tolerance`, and within only if it's neither. That's proved of the value and the limits
  as floats. Turning their digits into floats is only tested.

### Regions
These hold for any set of samples.
- The grid reaches both ends of each range, and the regions cover every point of it. None is wider
  than the coarse steps.
- A region is ruled out only if all its corners were run, and every sample in it or on its border
  misses the same measurement on the same side. So a failed, hung or matching sample is never in a
  region that's ruled out. Likewise, every sample in a matching region fits.
- Suppose that inside a region, each simulated value only rises or only falls along each axis. Then its
  verdict holds for the grid points that weren't run too: none that fits is ruled out, and none that
  misses is in a matching region. Nothing checks that your simulator is that steady.
- A cell whose answers disagree, or that has both an answer and a point with no answer, is split down
  to the fine steps, or else listed as `unfinished`. No other is split below the coarse grid.
- A `boundary` has answers that disagree, and is at most one fine step wide. A `failed_run` has a
  sample with no answer, and is that narrow too or has no answer at all. An `unfinished` region needs a
  point that hasn't been run.
- The search around failed runs waits until no other cell needs a run. Then it takes all of its cells
  in one round.
- Each round is chosen from the regions that all the samples so far give, though only the cells with new
  samples are looked at again.

### Runs
These hold in a sweep that gets as far as its reports. A sweep is *cut short* if a signal stops it, or a
simulator can't start.
- Its count of runs is the simulators launched plus the answers reused, and is within its budget. A
  launch counts even if the simulator couldn't start, or was stopped before it did.
- No point is handed out twice, and a point is retried only after a hang. Each point's result is what
  its own last run gave, or the answer reused there, and is never replaced or dropped.
- Unless it's cut short, it ends only when its budget is spent, it has enough matches or no region is
  unfinished.
- It says that it was interrupted only if it was told to stop, and that a simulator couldn't start only
  if one couldn't. That a sweep which is cut short always says so is only tested.
- One point's hang or crash never cancels another's run. Only a signal, a simulator that couldn't start
  or a journal that can't be written does.
- Two sweeps of a study that get the same answer to each attempt at each point make the same runs, and
  list them in the same order, whatever `--jobs` is and whatever order the runs finish in. A reused
  answer counts as a first attempt, so reuse changes none of that. This leaves out a sweep that's
  cut short.

### Enough matches
These too hold in a sweep that gets as far as its reports.
- It never has more matching samples than `enough_matches`. Wherever it stops, a region that still needs
  a run is `unfinished`, and so isn't ruled out.
- Unless it's cut short, it makes the same runs as a sweep without the field that gets the same answers,
  and stops at the match that makes enough. If it never has that many, it makes all of those runs.
- Unless it's cut short, "Stopped at enough matches" is chosen as the summary's first line just when it has
  that many and a region is unfinished. The exit code is only tested.

### The journal
- No simulator is launched until its start has been written and synced.
- Each launch is followed by a closing line, which is synced too. If that can't be written, the sweep
  saves no reports. A kill can still come between the two lines.
- Both lines have the run's speed, grip, reaction time and attempt, and the closing one has what was
  read of its output. The word and the reason for how it ended are only tested.
- An answer is reused only with a synced `reused` line, which has its point, what it printed, when it
  ran and its simulator's name. If that can't be written, the sweep saves no reports.
- No report is saved until each earlier answer that fits in a ruled-out region has a synced `kept` line,
  with the same fields. That it has just one, and that no other answer is kept, are only tested.

### Reuse
- No answer is taken from a folder until its checksum has been found equal to today's and not null, and
  its summary to have no warning of a change. That those come from the right files is only tested.
- A journal line is an answer just when it reads as a `matches`, `contradicts`, `reused` or `kept` line,
  with a point, both streams and the time of the run. That every line is looked at is only tested.
- An answer's name for the simulator is the `program` of its `reused` or `kept` line, or else its own
  folder's. Counting the runs with another name, and that warning, are only tested.
- An answer is ignored just when it lacks a number for a measurement, or a stream is over the limit.
  The others are judged as a new run's output is.
- Of the answers at one speed, grip and reaction time, the first is reused, just when they all give the
  same numbers as written. Nothing is then launched for that point. That each point looks up its own
  speed, grip and reaction time, and that folders are read in the order given, are only tested.
- The warning is about just the earlier answers that fit, aren't ignored, and lie in a ruled-out region or
  on its border. A region's bounds in the study's units, and the line with its box, are only tested.
- Reading earlier folders changes no file, and the new folder isn't created until they've all been
  accepted. That it's outside them is only tested.

### The simulator's checksum
- No simulator is launched until simulator.json has been saved, and no report is saved until the check
  for a change has been made, after the last run. The checksums themselves, comparing them, the
  warning and the exit code are only tested.

## What's only tested
- What the CSV files and the summary say is tested by running the whole program with generated hangs and
  crashes. The journal, the runs, the matches and the summary are compared with what the simulator was asked
  and what it said. Whether the summary says that the budget ran out is compared with what a larger budget
  would do.
- Tests check that the study is read correctly, and that a grid point is written in its units and given to
  the simulator.
- Tests check where a cell is cut, that the largest cells come first, and that a larger budget only adds
  points. The example is compared with a calculation at every point of its fine grid.
- A sweep that never has enough matches is compared with one without the field, under generated hangs and
  crashes. The two have to save the same reports.
- Tests check that the search around failed runs only adds runs after those that would be made without it.
- The CSV files with `--reuse` are compared with a plain sweep's, under generated hangs, crashes and budgets,
  and after disk faults and power cuts. The summary's count of reused answers is checked too.
- Tests check that the warnings about reuse survive later reuse. Generated chains of sweeps are compared with
  which simulator really made each run, and each sweep is repeated from its own results alone.
- A script checks that following a thin band costs about as much for each run as any other sweep.
  slow/thin_band.sh has a larger case, to run by hand.
- Tests check that no reused answer is recorded while a simulator runs, where it could hold up a quick run
  until its timeout.
- Tests cover simulators that hang and have to be killed, signals, a results folder that's renamed during the
  sweep, and failures of the disk, after which the journal's lines still have to be readable.

To check all of this, run `stet prove --thorough` and then `stet test --thorough --scripts`.

# Reviews

## 2027-01-07, at 3627937
One bug, of speed. No wrong answer, lost data or panic was found, outside the gaps that are listed below.

### Bug: following a thin band of failed runs takes minutes, even with `--reuse`
**Input.** Make a copy of example/simulator that fails when the car stops within 3 mm of the van, by adding
this line before `if (rest > van) {`:

    if (rest > van - 0.003 && rest < van + 0.003) exit 3

Sweep this study with `--jobs 8`, and then again with `--reuse` of the first results:

    {"speed": {"from": 40, "to": 120, "coarse_step": 16, "fine_step": 0.005},
     "grip": {"from": 0.5, "to": 0.9, "coarse_step": 0.2, "fine_step": 0.00005},
     "reaction": {"from": 1, "to": 1, "coarse_step": 1, "fine_step": 1},
     "evidence": [{"name": "skid_m", "measured": 22, "tolerance": 0.5}],
     "budget": 200000, "timeout_seconds": 10}

**Right answer.** The second sweep launches only the 9,685 points that failed, so it should take about 15 s,
and the first about 95 s. That's going by the same study with the unchanged simulator, whose 98,466 runs take
63 s, or 5 s when they're all reused.

**What it did.** The first sweep took 484 s for its 148,476 runs, and the second **427 s**, though it reused
138,791 of them. For 398 s of that, its journal shows some 1,700 pauses of 0.15 to 0.45 s each. The two list
the same runs. With both fine steps doubled and a band of 5 mm, reuse takes 44 s for 63,262 runs, against 2 s
for 49,089 with no failures. So it takes very fine steps, and matters most with a quick simulator or `--reuse`.

### For the owner to decide
Each of these was seen. All but the second follow from a gap that README.md names.
1. **Every match can hide between samples.** The example with a skid of 29 ± 0.5 and a rest of 40 ± 2 prints
   `Not ruled out: none` and its caution, after 72 of 3,000 runs. Halving the speed's coarse step finds 17
   matches. Should the budget that's left go on looking inside ruled-out cells?
2. **The warning about earlier matches is lost at the next reuse.** Reuse those 17 matches in the coarser
   study, and it warns that they're in ruled-out regions. Reuse only that new folder, and it says
   `Not ruled out: none` with no such warning. README.md doesn't say to name the older folders again.
3. **Two simulators with the same launcher pass for one.** dry/run and wet/run are the same script, which runs
   the `model` beside it. A sweep with wet/run reused all of dry/run's answers, and said `Not ruled out: none`,
   where a plain sweep finds a match. simulator.json has the other name. Should a different name get a warning?
4. **A sweep with no summary is reused, though its simulator was never checked again.** Replace the simulator
   during a sweep, kill the sweep, and put the file back. Reuse then takes the other simulator's answer, and
   loses a match without a warning. The same happens if the sweep ended because its journal couldn't be
   written, which README.md doesn't mention. Should the summary say that such a folder was reused?
5. **An edited journal is believed.** Changing one number in it turned a match into a contradiction, though
   the folder's runs.csv still had the true one. That matters if the folder comes from the other side.

### Tried, with no bug
- 400 generated studies with crashes, hangs and unsteady answers, each swept five ways, and checked against a
  table of every grid point: the verdicts, the cover of the ranges, `enough_matches`, `--reuse`, other `--jobs`,
  a larger budget and the summary's first line.
- Studies with extreme, repeated and ill-typed values. Measurements with odd names. Answers on a tolerance's
  limits, with exponents, a byte-order mark, repeated keys, NaN or nothing at all.
- Simulators that stop themselves, ignore TERM, answer on TERM, leave their session, signal their group or
  their parent, answer late from a child, or have a bad first line.
- INT, HUP, QUIT and KILL in mid-sweep, each followed by `--reuse`, and a sweep suspended past its timeout.
- Links, spaces and `..` in paths, a study from a pipe, a folder reused twice, and one inside another.
- 1,000 jobs, 100 jobs that each print 1 MB, 200 measurements, and a coarse grid of a million points.

## 2027-01-07, at 9f7a394
A second look, where the first didn't go. One new bug. The program is unchanged, so all of the above stands.

### Bug: with `--reuse`, a quick run is recorded as hung, and its match can be lost
**Input.** A simulator that prints a long log, which is within the default `max_output_bytes`:

    seq 1000000 | head -c 1000000 > log
    printf '%s\n' '#!/bin/sh' 'cat log >&2' 'echo "{\"x\": $1}"' > sim; chmod +x sim

This is s.json, and first.json is the same with the speed's `from` set to 2:

    {"speed": {"from": 1, "to": 4000, "coarse_step": 1, "fine_step": 1},
     "grip": {"from": 1, "to": 1, "coarse_step": 1, "fine_step": 1},
     "reaction": {"from": 1, "to": 1, "coarse_step": 1, "fine_step": 1},
     "evidence": [{"name": "x", "measured": 1, "tolerance": 0}], "budget": 20000, "timeout_seconds": 1}

Each of these sweeps writes a journal of over 4 GB:

    sweep first.json --simulator ./sim --out first
    sweep s.json --simulator ./sim --out plain --jobs 64
    sweep s.json --simulator ./sim --out again --jobs 64 --reuse first

**Right answer.** Speed 1 matches at its first attempt, and `again` has the same CSV files as `plain`, where
nothing hangs. The simulator takes a few milliseconds, and it's the only one that the last sweep launches.
NOTES.md's rule 10 says that reuse saves only time, whatever `--jobs` is.

**What it did.** In three tries out of three, on 4 cores, `again` listed all three attempts at speed 1 as
`hung`, with "it didn't finish within timeout_seconds". It printed `Matching samples: none` and `some simulations
failed`, and exited with 0. The region is a `failed_run`, so nothing is wrongly ruled out. But the match is lost,
and the other side's list has hangs that they can't repeat.

It takes long logs, many jobs, and a few launches among many reused answers. It didn't happen with `--jobs 16`
or an empty log. With speeds up to 2,000, one attempt hung and the retry matched. So it did with speeds up to
3,000, a log of 4 MB, a higher `max_output_bytes`, `--jobs 32` and the example's timeout of 10 s.

### For the owner to decide
Each of these was seen. They're numbered on from the list above.

6. **A sweep that runs out of budget rules out regions that a larger one would reopen.** Take the example with
   a skid of 17 ± 1.5 and a rest of 39 ± 1. A budget of 300 lists speed 48 to 56, grip 0.6 to 0.7, reaction 1.6
   to 1.8 as `ruled_out`. With 3,000, the same steps find three matches in it, and four in another such region.
   README.md warns of reopening only under `enough_matches`, and the summary's caution suggests smaller steps.
   Should both say that what an unfinished sweep rules out isn't final?
7. **A budget that just covers the coarse grid leaves most of `--jobs` unused.** The example's 72 points, with a
   budget of 72, `--jobs 72` and a simulator that takes 1 s, take 12 s, against 1 s with `"attempts": 1`. Runs of
   ten minutes would make that two hours. NOTES.md has the rule, but README.md doesn't tell the user.
8. **A second Ctrl-C loses the reports.** If the simulators are slow to stop, pressing it again after 0.4 s ends
   the sweep like a kill, with just the journal of its runs. README.md says only that Ctrl-C saves the reports.

### Tried, with no bug
- `nohup`, ignored or blocked signals, an ignored SIGCHLD, closed or full standard streams, and a real terminal,
  with Ctrl-C, a hangup and simulators that use it. The environment and the descriptors that a simulator gets.
- Every exit code and every signal as a simulator's end. Runs that hang or crash and leave a daemon, beside
  good runs with daemons of their own. 8,000 runs that mostly hang, crash or flood, with only 128 descriptors.
- Three sweeps started at once into one folder, 100 times. 64 jobs writing journal lines of up to 900 KB.
- Deleting or replacing the journal, or deleting its folder, in mid-sweep, which stops it with exit code 1.
  Emptying the journal in place goes unnoticed, though runs.csv still has every run.
- 2,800 answers on and beside a limit, of either sign and in five spellings, checked against a model, and again
  through `--reuse`. Output of exactly `max_output_bytes`, and of one byte more.
- Options in other orders and forms, names that aren't UTF-8, and the sweep as its own simulator.
- 70 sets of evidence on the example's ranges, against all 17,425 grid points. No finished sweep ruled out a match.
- 100,000 runs with 3% failing at scattered points, which reuse repeats in 8 s. A coarse grid of 5.5 million
  points with `enough_matches`, which works but needs 4.6 GB.

# Reviews

## 2027-01-07, at 3627937
One bug, of speed. No wrong answer, lost data or panic was found, outside the gaps that are listed below.

### Bug: following a thin band of failed runs takes minutes, even with `--reuse`
**Input.** Make a copy of example/simulator that fails when the car stops within 3 mm of the van, by adding
this line before `if (rest > van) {`:

    if (rest > van - 0.003 && rest < van + 0.003) exit 3

Sweep this study with `--jobs 8`, and then again with `--reuse` of the first results:

    {"speed": {"from": 40, "to": 120, "coarse_step": 16, "fine_step": 0.005},
     "grip": {"from": 0.5, "to": 0.9, "coarse_step": 0.2, "fine_step": 0.00005},
     "reaction": {"from": 1, "to": 1, "coarse_step": 1, "fine_step": 1},
     "evidence": [{"name": "skid_m", "measured": 22, "tolerance": 0.5}],
     "budget": 200000, "timeout_seconds": 10}

**Right answer.** The second sweep launches only the 9,685 points that failed, so it should take about 15 s,
and the first about 95 s. That's going by the same study with the unchanged simulator, whose 98,466 runs take
63 s, or 5 s when they're all reused.

**What it did.** The first sweep took 484 s for its 148,476 runs, and the second **427 s**, though it reused
138,791 of them. For 398 s of that, its journal shows some 1,700 pauses of 0.15 to 0.45 s each. The two list
the same runs. With both fine steps doubled and a band of 5 mm, reuse takes 44 s for 63,262 runs, against 2 s
for 49,089 with no failures. So it takes very fine steps, and matters most with a quick simulator or `--reuse`.

### For the owner to decide
Each of these was seen. All but the second follow from a gap that README.md names.
1. **Every match can hide between samples.** The example with a skid of 29 ± 0.5 and a rest of 40 ± 2 prints
   `Not ruled out: none` and its caution, after 72 of 3,000 runs. Halving the speed's coarse step finds 17
   matches. Should the budget that's left go on looking inside ruled-out cells?
2. **The warning about earlier matches is lost at the next reuse.** Reuse those 17 matches in the coarser
   study, and it warns that they're in ruled-out regions. Reuse only that new folder, and it says
   `Not ruled out: none` with no such warning. README.md doesn't say to name the older folders again.
3. **Two simulators with the same launcher pass for one.** dry/run and wet/run are the same script, which runs
   the `model` beside it. A sweep with wet/run reused all of dry/run's answers, and said `Not ruled out: none`,
   where a plain sweep finds a match. simulator.json has the other name. Should a different name get a warning?
4. **A sweep with no summary is reused, though its simulator was never checked again.** Replace the simulator
   during a sweep, kill the sweep, and put the file back. Reuse then takes the other simulator's answer, and
   loses a match without a warning. The same happens if the sweep ended because its journal couldn't be
   written, which README.md doesn't mention. Should the summary say that such a folder was reused?
5. **An edited journal is believed.** Changing one number in it turned a match into a contradiction, though
   the folder's runs.csv still had the true one. That matters if the folder comes from the other side.

### Tried, with no bug
- 400 generated studies with crashes, hangs and unsteady answers, each swept five ways, and checked against a
  table of every grid point: the verdicts, the cover of the ranges, `enough_matches`, `--reuse`, other `--jobs`,
  a larger budget and the summary's first line.
- Studies with extreme, repeated and ill-typed values. Measurements with odd names. Answers on a tolerance's
  limits, with exponents, a byte-order mark, repeated keys, NaN or nothing at all.
- Simulators that stop themselves, ignore TERM, answer on TERM, leave their session, signal their group or
  their parent, answer late from a child, or have a bad first line.
- INT, HUP, QUIT and KILL in mid-sweep, each followed by `--reuse`, and a sweep suspended past its timeout.
- Links, spaces and `..` in paths, a study from a pipe, a folder reused twice, and one inside another.
- 1,000 jobs, 100 jobs that each print 1 MB, 200 measurements, and a coarse grid of a million points.

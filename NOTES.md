# Notes

## Open questions about the spec
- **Is it enough that a cell's corners agree, to call it ruled out?** Here it is, since the spec
  subdivides only cells whose corners disagree. But a value that peaks inside a cell can hide matches,
  and the summary gives no warning. README.md has a case in which the example's simulator gives
  `Not ruled out: none` though 17 grid points fit. The alternatives are a caveat in summary.txt, which
  the other side may read alone, or spending leftover budget inside cells that agree.
- **Should the record say which simulator was run?** Here it has neither its name nor a checksum, so
  the other side can't tell from the results which one to repeat them with, or whether it was replaced
  during the sweep.
- **Does a retry count against the run budget?** Here it does, so the budget is a hard cap on
  simulator processes. A hang is therefore one of the "answers": it uses up a run, and the sweep may
  stop a point sooner. A hang that a retry mends changes nothing else.
- **Do two corners disagree if one skids too short and the other too long?** Here they do, though
  both contradict the evidence. A match probably lies between them, and with tight tolerances a
  coarse grid would otherwise miss every match. Contradictions agree only if they all miss one same
  measurement on the same side.
- **Does a failed corner disagree with the others?** Here it doesn't, since it's no answer. Its cells
  are unresolved, and are subdivided only if their answers disagree. Otherwise a range in which the
  simulator hangs would draw the budget to itself. The cost is that one crash can hide every match: if
  speed 40 is too short, 60 crashes and 80 is too long, the sweep ends there with its budget unspent,
  and lists 40 to 80 as `failed_run`.

## Rules that must always hold
1. A failed simulation never rules a scenario out, and nor does one that was never run.
2. No region is ruled out while a sample in it or on its border fits the evidence.
3. Every part of the ranges is accounted for: it matches, it's ruled out, or it's listed as unresolved.
4. Neighboring cells share the result at a common grid point. A point is run again only if it hung.
5. The simulator is never launched more often than the budget allows.
6. Given the same answers and budget, the same points are chosen, whatever order the runs finish in.
7. Every run is on the record for the other side, including those that hung, failed or were stopped.

## Other rules
- A cell is judged by all the samples on its border as well as its corners. A neighbor's sample can
  reopen it, and a failed one leaves it unresolved.
- A cell is halved along every axis that's wider than its fine step. If the coarse step doesn't divide
  a range, the last coarse cell is narrower.
- Refining goes round by round, and within a round the largest cells come first, then roughly the
  lowest speeds. So a larger budget only adds points to those of a smaller one.
- Runs are made in batches, and a point that hangs holds up the next batch. Each point's retries are
  set aside in advance, so at most one point runs at once for every `attempts` runs that are left. If
  `attempts` is as large as the budget, the whole sweep runs one at a time, whatever `--jobs` is.
- The summary says that the budget ran out just when a larger one would make more runs. A hang that it
  left no room to retry counts, though that point's regions are listed as `failed_run`.
- A simulated value is compared to about 15 digits. One that's closer than that to a limit of its
  tolerance counts as within it, so rounding never rules a scenario out.
- A run that crashes, prints no usable answer or leaves a process running for over a second has
  failed, and isn't retried. But if such a process is still there at the timeout, the run has hung.
- The timeout goes on while the sweep is suspended, as by Ctrl-Z. A simulator that prints more than a
  pipe holds has to wait for the sweep, and may then count as hung.
- If the simulator can't be started, as when `--jobs` is more than the machine allows, the sweep stops
  and reports. Carrying on would make the results depend on the machine.
- If the journal can't be written, the sweep stops with no reports. A line that was cut short stays
  in the journal, and the next one begins on a line of its own.
- The journal keeps up to `max_output_bytes` of each stream, with U+FFFD for bytes that aren't UTF-8.
- A range can't be negative, and a study with an unknown field is refused.
- If the results folder is renamed during a sweep, the reports follow it.
- A sweep that was stopped can't be resumed. It's run again, into a new folder.

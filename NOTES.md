# Notes

## Open questions about the spec
None.

## Rules that must always hold
1. A failed simulation never rules a scenario out, in this sweep or in one that reuses it. Nor does one
   that was never run, so a region that still needs a run isn't ruled out, however the sweep stops.
2. No region is ruled out while a sample in it or on its border fits the evidence.
3. Every part of the ranges is accounted for: it matches, it's ruled out, or it's listed as unresolved.
4. Neighboring cells share the result at a common grid point. A point is run again only if it hung.
5. Launches of the simulator and reused answers together never exceed the budget.
6. Given the same answers and budget, the same points are chosen, whatever order the runs finish in.
7. Every run is on the record for the other side, including those that hung, failed or were stopped.
8. One point's hang or crash never stops another's run.
9. The search around failed runs takes only the budget that the coarse grid and the disagreements
   found so far have left. Any disagreement that it turns up has the next round.
10. Reuse saves only time, and never turns a run that would answer into a hang. The CSV reports are, byte
    for byte, those of a sweep without it that gets the same answers, the reused ones at the first attempt,
    whatever `--jobs` is.
11. A reused answer is what a simulator with the same checksum printed, in a clean run, at that very point.
12. Earlier results are never changed.
13. An earlier answer that fits the evidence, and isn't ignored, is never ruled out without a warning. That
    warning, and the one about another name, survive later reuse while they apply.
14. `enough_matches` only cuts a sweep short. The runs are those of a sweep without the field, in the same
    order, and none is made once that many samples match. If that many never do, the reports are the same.

## Other rules

### Choosing points
- Contradictions agree only if they all miss one same measurement on the same side, so too short and
  too long disagree.
- A cell is halved along every axis that's wider than its fine step. If the coarse step doesn't divide
  a range, the last coarse cell is narrower.
- Within a round, cells of the same size are taken roughly from the lowest speeds up.
- Runs are made in batches, and a point that hangs holds up the next batch. A hang that a retry mends
  costs a run, and changes nothing else.
- A batch has no more points than there are matches still to find, even if some have answers to reuse.
- A hang that the budget left no room to retry counts as no answer.

### The study and the simulator
- A range can't be negative, and a study with an unknown field is refused.
- `enough_matches` is written as `budget` is, so `5.0`, `"5"` and `null` are refused, as is a number too
  large for 64 bits. It may be more than the budget.
- A simulated value is compared to about 15 digits. One that's closer than that to a limit of its
  tolerance counts as within it, so rounding never rules a scenario out.
- A run that leaves a process running for over a second has failed. But if that process is still there at
  the timeout, the run has hung.
- The timeout goes on while the sweep is suspended, as by Ctrl-Z. A simulator that prints more than a
  pipe holds has to wait for the sweep, and may then count as hung.
- If the simulator can't be started, as when `--jobs` is more than the machine allows, the sweep stops
  and reports. Carrying on would make the results depend on the machine.

### The results
- The summary says that the budget ran out just when a larger one would make more runs. A hang that it
  left no room to retry counts, even if no region is `unfinished`.
- If a sweep both has enough matches and has spent its budget, the summary says that it stopped at enough
  matches. After a signal, even during the last run, it says `Incomplete`.
- If any region is ruled out, the summary's eighth line cautions that a match can hide between samples.
  It gives the greatest width of a ruled-out region along each axis that isn't fixed, and is left out
  if all three are.
- The summary's count of reused answers comes after the caution's place. Any warnings follow: about
  another name, then about earlier answers that fit, and last about the simulator's file.
- The journal keeps up to `max_output_bytes` of each stream, with U+FFFD for bytes that aren't UTF-8.
- A line that a failed write cut short stays in the journal, and the next one begins on a line of its own.
- If the results folder is renamed during a sweep, the reports follow it.

### Reuse
- Earlier folders are read once, before the first run. A link in place of one of their files is refused.
- Only a missing summary counts as a killed sweep. A folder whose summary can't be read is refused.
- An earlier journal's line is skipped if it isn't whole JSON. One that lacks only its line break is read.
- An earlier run that failed, hung, was stopped or never ended uses up no attempt in a later sweep.
- An earlier answer's streams are held to `max_output_bytes` as recorded, where U+FFFD takes three bytes.
- Earlier answers differ if a measurement's number is written differently, as 14 and 14.0 are. Nothing
  else that they printed counts. Of those that agree, only the one that's reused has its simulator's name
  compared with today's.
- A batch's reused answers go in the journal before any of its simulators is launched. So a sweep that's
  cut short may list reused answers that come after a point that it never ran.
- `kept` lines come after the last run, even after a signal. Each run that fits gets one, however many
  folders have it. An answer that disputes it, and doesn't fit, isn't kept.

# Notes

## Open questions about the spec
None.

## Rules that must always hold
1. A failed simulation never rules a scenario out, and nor does one that was never run.
2. No region is ruled out while a sample in it or on its border fits the evidence.
3. Every part of the ranges is accounted for: it matches, it's ruled out, or it's listed as unresolved.
4. Neighboring cells share the result at a common grid point. A point is run again only if it hung.
5. Launches of the simulator and reused answers together never exceed the budget.
6. Given the same answers and budget, the same points are chosen, whatever order the runs finish in.
7. Every run is on the record for the other side, including those that hung, failed or were stopped.
8. One point's hang or crash never stops another's run.
9. The search around failed runs takes only the budget that the coarse grid and the disagreements
   found so far have left. If every point has an answer, it makes no run.
10. Reuse saves only time. The CSV reports are, byte for byte, those of a sweep without it that gets
    the same answers, the reused ones at the first attempt, whatever `--jobs` is.
11. A reused answer is what a simulator with the same checksum printed, in a clean run, at that very
    point. An earlier failure never rules a scenario out.
12. Earlier results are never changed.
13. An earlier answer that fits the evidence, and isn't ignored, is never ruled out without a warning.
14. No run is made once `enough_matches` samples match. Until then, the runs are those of a sweep without
    the field, in the same order.
15. Stopping early never rules out a region that still needs a run.
16. A sweep that never has that many matches, or whose study lacks the field, gives the same reports as
    if there were no such field.
17. Reusing other points' answers never turns a run that would answer into a hang. A run that really
    outlasts the timeout is still hung.
18. A warning about reuse survives later reuse, while it applies.

## Other rules
- A cell is judged by all the samples on its border as well as its corners, so a neighbor's sample can
  reopen it.
- Contradictions agree only if they all miss one same measurement on the same side, so too short and
  too long disagree. A cell whose samples all have answers that agree isn't split.
- A cell is also halved, down to the fine steps, if it has both an answer and a point with no answer.
  It's `unfinished` while it needs runs for that. A cell with no answer at all isn't split.
- Cells that are split only for that reason wait. A round takes them only if no other cell needs a
  run, and then takes them all. Any disagreement that turns up has the next round.
- A cell is halved along every axis that's wider than its fine step. If the coarse step doesn't divide
  a range, the last coarse cell is narrower.
- Refining goes round by round, and within a round the largest cells come first, then roughly the
  lowest speeds. So a larger budget only adds points to those of a smaller one.
- A retry counts against the budget. A hang that a retry mends changes nothing else.
- Runs are made in batches, and a point that hangs holds up the next batch. Each point's retries are
  set aside in advance, so at most one point runs at once for every `attempts` runs that are left. If
  `attempts` is as large as the budget, the whole sweep runs one at a time, whatever `--jobs` is.
- A hang that the budget left no room to retry counts as no answer. So a cell beside it that also has
  an answer, and is wider than the fine steps, is `unfinished`.
- The summary says that the budget ran out just when a larger one would make more runs. A hang that it
  left no room to retry counts, even if no region is `unfinished`.
- If any region is ruled out, the summary's eighth line cautions that a match can hide between samples.
  It gives the greatest width of a ruled-out region along each axis that isn't fixed, and is left out
  if all three are.
- simulator.json is saved before the first run. Its checksum is null if the program's name has no
  slash or the file can't be read, and the sweep goes ahead.
- A checksum is taken again when the sweep ends, even if it's stopped early. If it differs or can't be
  taken, the reports are saved, the summary ends with a warning, and the exit code is 1. A signal
  still ends the program by that signal.
- A simulated value is compared to about 15 digits. One that's closer than that to a limit of its
  tolerance counts as within it, so rounding never rules a scenario out.
- A run that crashes, prints no usable answer or leaves a process running for over a second has
  failed, and isn't retried. But if such a process is still there at the timeout, the run has hung.
- The timeout goes on while the sweep is suspended, as by Ctrl-Z. A simulator that prints more than a
  pipe holds has to wait for the sweep, and may then count as hung.
- If the simulator can't be started, as when `--jobs` is more than the machine allows, the sweep stops
  and reports. Carrying on would make the results depend on the machine.
- If the journal can't be written, the sweep stops with no reports, and so with no second checksum. A
  line that was cut short stays in the journal, and the next one begins on a line of its own.
- The journal keeps up to `max_output_bytes` of each stream, with U+FFFD for bytes that aren't UTF-8.
- A range can't be negative, and a study with an unknown field is refused.
- `enough_matches` is written as `budget` is, so `5.0`, `"5"` and `null` are refused, as is a number too
  large for 64 bits. It may be more than the budget.
- A batch has no more points than there are matches still to find, even if some have answers to reuse.
- The summary says that the sweep stopped at enough matches only if a region is `unfinished`, and then
  even if the budget is spent too. After a signal, even during the last run, it says `Incomplete` as usual.
- If the results folder is renamed during a sweep, the reports follow it.
- A batch's reused answers go in the journal before any of its simulators is launched. So a sweep that's
  cut short may list reused answers that come after a point that it never ran.
- An earlier run that failed, hung, was stopped or never ended uses up no attempt in a later sweep.
- An earlier answer is ignored, even by the warning, if it lacks a number for a measurement, or either
  stream is over `max_output_bytes`. That's its size as recorded, where U+FFFD takes three bytes.
- Earlier answers differ if a measurement's number is written differently, as 14 and 14.0 are. Nothing
  else that they printed counts. Of those that agree, the first folder's first one is reused.
- An earlier journal's line is skipped if it isn't whole JSON with all of a closing line's fields, or
  is a `reused` or `kept` one with no `ran`. One that lacks only its line break is read.
- The summary's count of reused answers comes after the caution's place. Any warnings follow: about
  another name, then about earlier answers that fit, and last about the simulator's file.
- An older `reused` line with no `program` has the name in its own folder's simulator.json. Of answers that
  agree, only the one that's reused has its name compared with today's.
- `kept` lines come after the last run and before the reports, even after a signal. Each run that fits gets
  one, however many folders have it. An answer that disputes it, and doesn't fit, isn't kept.
- Only a missing summary counts as a killed sweep. A folder whose summary can't be read is refused.
- Earlier folders are read once, before the first run. A link in place of one of their files is refused.

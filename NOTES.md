# Notes

## Open questions about the spec
- **Does a retry count against the run budget?** Here it does, so the budget is a hard cap on
  simulator processes. A hang is therefore one of the "answers": it uses up a run, and the sweep may
  stop a point sooner. A hang that a retry mends changes nothing else.
- **Do two corners disagree if one skids too short and the other too long?** Here they do, though
  both contradict the evidence. A match probably lies between them, and with tight tolerances a
  coarse grid would otherwise miss every match. Contradictions agree only if they all miss one same
  measurement on the same side.
- **Does a failed corner disagree with the others?** Here it doesn't, since it's no answer. Its cells
  are unresolved, and are subdivided only if their answers disagree. Otherwise a range in which the
  simulator hangs would draw the budget to itself.

## Rules that must always hold
1. A failed simulation never rules a scenario out, and nor does one that was never run.
2. No region is ruled out while a sample in it or on its border fits the evidence.
3. Every part of the ranges is accounted for: it matches, it's ruled out, or it's listed as unresolved.
4. Neighboring cells share the result at a common grid point. A point is run again only if it hung.
5. The simulator is never launched more often than the budget allows.
6. Given the same answers and budget, the same points are chosen, whatever order the runs finish in.
7. Every run is on the record for the other side, including those that hung, failed or were stopped.

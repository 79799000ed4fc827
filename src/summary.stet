// A few lines that tell a reader how far the sweep got, and what it found.
import ./bounds { Bounds }
import ./earlier { Reuse }
import ./evidence { Amount }
import ./grid { Point, Span }
import ./plan { match_count }
import ./regions { Region, Verdict }
import ./samples { Sample }
import ./study { Range, Study, amount_text }
import ./sweep { Ending }

// A later sweep looks for these words, and won't reuse a folder that has them.
pub const simulator_warning = "Warning: the simulator's file changed during the sweep."

// All that the reports say of a sweep.
pub data Findings {
  ending: Ending,
  samples: List<Sample>,
  regions: List<Region>,
  reuse: Reuse?,  // This is none without --reuse.
  has_simulator_changed: Bool,
}

pub fn describe(study: Study, findings: Findings) -> Text {
  Findings { ending, samples, regions, .. } = findings
  runs = samples.sum(sample => sample.run_count())
  matching = samples.filter(sample => sample.matches()).map(sample => sample.point)
  contradicting = samples.count(sample => sample.contradicts())
  unanswered = samples.count(sample => not sample.is_answered())
  open = regions.filter(region => region.verdict is not :ruled_out)
  var text = """
    {headline(study, ending, samples, regions)}
    Runs: {runs} of a budget of {study.budget}
    Samples: {matching.size} matching, {contradicting} contradicting, {unanswered} with no answer
    Resolved regions: {tally(regions, is_resolved: true)}
    Unresolved regions: {tally(regions, is_resolved: false)}
    Matching samples: {describe_points(study, matching)}
    Not ruled out: {describe_points(study, open.flat_map(region => region.cell.corners()))}

    """
  if caution(study, regions) is some(line) { text.add("{line}\n") }
  if findings.reuse is some(reuse) { text.add(describe_reuse(reuse, runs)) }
  if findings.has_simulator_changed { text.add("{simulator_warning}\n") }

  text
}

fn describe_reuse(reuse: Reuse, runs: Int) -> Text {
  var text = "Reused from earlier sweeps: {reuse.reused_count} of {runs} runs\n"
  if reuse.renamed_count > 0 {
    text.add("Warning: {reuse.renamed_count} of the reused runs came from a simulator")
    text.add(" with another name, given in the journal.\n")
  }

  if Bounds.around(reuse.fits_ruled_out.map(answer => answer.place)) is some(box) {
    text.add("Warning: earlier answers fit in ruled-out regions, {describe_box(box)}.\n")
  }

  text
}

fn headline(study: Study, ending: Ending, samples: [Sample], regions: [Region]) -> Text {
  claim result.starts_with("Stopped at enough matches")
    == (ending is :finished
      and study.enough_matches == match_count(samples)
      and any region in regions { region.verdict is :unfinished })

  has_enough = study.enough_matches == samples.count(sample => sample.matches())
  is_unfinished = regions.any(region => region.verdict is :unfinished)
  match ending {
    :interrupted => "Incomplete: the sweep was interrupted."
    :cannot_start(why) => "Incomplete: the simulator couldn't be started: {why}."
    :finished if is_unfinished and has_enough =>
      "Stopped at enough matches, with regions still to refine."
    :finished if is_unfinished => "The budget ran out with regions still to refine."
    :finished if samples.any(sample => sample.is_due_a_retry(study.attempts)) =>
      "The budget ran out before a run that hung could be retried."
    :finished if regions.any(region => region.verdict is :failed_run) =>
      "Nothing is left to refine, but some simulations failed."
    :finished => "Nothing is left to refine."
  }
}

// A verdict speaks only for a region's samples, and the summary may be read without README.md.
fn caution(study: Study, regions: [Region]) -> Text? {
  cells = regions.filter(region => region.verdict is :ruled_out).map(region => region.cell)
  widths = [
    widest("speed", study.speed, cells.map(cell => cell.speed)),
    widest("grip", study.grip, cells.map(cell => cell.grip)),
    widest("reaction", study.reaction, cells.map(cell => cell.reaction)),
  ].filter_map(width => width)
  if widths.is_empty() { return none }
  "Caution: a match can hide between samples, in ruled-out regions as wide as {widths.join(", ")}."
    + " Check with smaller steps."
}

// Returns none if the axis's value is fixed, or there are no spans.
fn widest(axis: Str, range: Range, spans: [Span]) -> Text? {
  if range.from == range.to { return none }
  steps = try spans.map(span => span.width()).max()
  "{axis} {amount_text(range.fine_step * steps)}"
}

fn tally(regions: [Region], is_resolved: Bool) -> Text {
  verdicts = Verdict.all.filter(verdict => verdict.is_resolved == is_resolved)
  counts = verdicts.map(verdict => {
    "{regions.count(region => region.verdict == verdict)} {verdict.name}"
  })

  counts.join(", ")
}

// Describes the smallest box around the points.
fn describe_points(study: Study, points: [Point]) -> Text {
  describe_box(Bounds.around(points.map(point => study.place_at(point))) else return "none")
}

fn describe_box(box: Bounds) -> Text {
  speed = extremes(box.low.speed, box.high.speed)
  grip = extremes(box.low.grip, box.high.grip)
  reaction = extremes(box.low.reaction, box.high.reaction)
  "within speed {speed}, grip {grip}, reaction {reaction}"
}

fn extremes(low: Amount, high: Amount) -> Text {
  if low == high { amount_text(low) } else { "{amount_text(low)} to {amount_text(high)}" }
}

// A few lines that tell a reader how far the sweep got, and what it found.
import ./grid { Point }
import ./regions { Region, Verdict }
import ./samples { Sample }
import ./study { Range, Study }
import ./sweep { Ending }

pub fn describe(study: Study, ending: Ending, samples: [Sample], regions: [Region]) -> Text {
  matching = samples.filter(sample => sample.matches()).map(sample => sample.point)
  contradicting = samples.count(sample => sample.contradicts())
  unanswered = samples.count(sample => not sample.is_answered())
  open = regions.filter(region => region.verdict is not :ruled_out)
  """
    {headline(study, ending, samples, regions)}
    Runs: {samples.sum(sample => sample.run_count())} of a budget of {study.budget}
    Samples: {matching.size} matching, {contradicting} contradicting, {unanswered} with no answer
    Resolved regions: {tally(regions, is_resolved: true)}
    Unresolved regions: {tally(regions, is_resolved: false)}
    Matching samples: {bounds(study, matching)}
    Not ruled out: {bounds(study, open.flat_map(region => region.cell.corners()))}

    """
}

fn headline(study: Study, ending: Ending, samples: [Sample], regions: [Region]) -> Text {
  match ending {
    :interrupted => "Incomplete: the sweep was interrupted."
    :cannot_start(why) => "Incomplete: the simulator couldn't be started: {why}."
    :finished if regions.any(region => region.verdict is :unfinished) =>
      "The budget ran out with regions still to refine."
    :finished if samples.any(sample => sample.is_due_a_retry(study.attempts)) =>
      "The budget ran out before a run that hung could be retried."
    :finished if regions.any(region => region.verdict is :failed_run) =>
      "Nothing is left to refine, but some simulations failed."
    :finished => "Nothing is left to refine."
  }
}

fn tally(regions: [Region], is_resolved: Bool) -> Text {
  verdicts = Verdict.all.filter(verdict => verdict.is_resolved == is_resolved)
  counts = verdicts.map(verdict => {
    "{regions.count(region => region.verdict == verdict)} {verdict.name}"
  })

  counts.join(", ")
}

// Describes the smallest box around the points.
fn bounds(study: Study, points: [Point]) -> Text {
  if points.is_empty() { return "none" }
  speed = extremes(study.speed, points.map(point => point.speed))
  grip = extremes(study.grip, points.map(point => point.grip))
  reaction = extremes(study.reaction, points.map(point => point.reaction))
  "within speed {speed}, grip {grip}, reaction {reaction}"
}

fn extremes(range: Range, positions: [Size]) -> Text {
  (some(low), some(high)) = (positions.min(), positions.max()) else panic("there are points")
  if low == high { range.value_at(low) } else { "{range.value_at(low)} to {range.value_at(high)}" }
}

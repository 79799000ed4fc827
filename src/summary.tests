import ./helpers { answer, line_study, point }
import ./samples { Outcome }

// Describes a sweep that has these outcomes at the speeds 40, 60 and 80.
fn after(outcomes: [Outcome], ending: Ending = :finished) -> Text {
  given = study.read(line_study)
  made = List.filled_by(outcomes.size, at => Sample { point: point(4 * at), outcome: outcomes[at] })
  describe(given, ending, made, regions.survey(given.grid(), made))
}

const fits = answer([:within])
const long = answer([:too_high])

test "what isn't ruled out reaches past the matching samples" {
  expect after([fits, long, long]) == """
    The budget ran out with regions still to refine.
    Runs: 3 of a budget of 20
    Samples: 1 matching, 2 contradicting, 0 with no answer
    Resolved regions: 0 matches, 1 ruled_out
    Unresolved regions: 0 boundary, 0 failed_run, 1 unfinished
    Matching samples: within speed 40, grip 0.7, reaction 1
    Not ruled out: within speed 40 to 60, grip 0.7, reaction 1

    """
}

test "finding no match rules everything out only if every run answered" {
  expect after([long, long, long]).ends_with("Matching samples: none\nNot ruled out: none\n")
  failed = after([long, long, :hung])
  expect failed.starts_with("Nothing is left to refine, but some simulations failed.")
  expect failed.contains("Matching samples: none\nNot ruled out: within speed 60 to 80,")
}

test "a sweep that was stopped says so first" {
  stopped = after([], :interrupted)
  expect stopped.starts_with("Incomplete")
    and stopped.contains("Not ruled out: within speed 40 to 80")
}

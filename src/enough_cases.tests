// The owner's cases of enough_matches, each with all that it prints.
import server/scenarios { read_file }
import ./helpers { crash, narrow_study }
import ./machine { expect_refusal, expect_summary, on_machine, script_skids, script_speed }

with scenarios

// The speeds 55, 60 and 65 match narrow_study.
fn with_three_matches(scene: fn()) {
  on_machine([("sh", "a shell")], () => {
    script_skids("./sh", [8, 10, 12, 13.6, 14, 14.4, 16, 18, 20])
    scene()
  })
}

fn study_until(enough: Int, budget: Int = 20) -> Text {
  narrow_study.replace(`"budget": 20`, "\"budget\": {budget}, \"enough_matches\": {enough}")
}

// The owner's cases have 1 job or 4, and that's to make no difference.
fn with_any_jobs(folders: Str) -> Text { "--jobs {each(1, 4)} {folders}" }

test "a sweep stops in the coarse grid, is finished later, and then stops on reused answers" {
  with_three_matches(() => {
    first = """
      Stopped at enough matches, with regions still to refine.
      Runs: 2 of a budget of 20
      Samples: 1 matching, 1 contradicting, 0 with no answer
      Resolved regions: 0 matches, 0 ruled_out
      Unresolved regions: 0 boundary, 0 failed_run, 2 unfinished
      Matching samples: within speed 60, grip 0.7, reaction 1
      Not ruled out: within speed 40 to 80, grip 0.7, reaction 1

      """
    expect_summary(study_until(1), with_any_jobs("--out first"), first)
    expect Exec.calls.size == 2

    whole = """
      Nothing is left to refine.
      Runs: 7 of a budget of 20
      Samples: 3 matching, 4 contradicting, 0 with no answer
      Resolved regions: 2 matches, 2 ruled_out
      Unresolved regions: 2 boundary, 0 failed_run, 0 unfinished
      Matching samples: within speed 55 to 65, grip 0.7, reaction 1
      Not ruled out: within speed 50 to 70, grip 0.7, reaction 1
      Caution: a match can hide between samples, in ruled-out regions as wide as speed 10. Check with smaller steps.
      Reused from earlier sweeps: 2 of 7 runs

      """
    expect_summary(narrow_study, with_any_jobs("--out whole --reuse first"), whole)

    again = """
      Stopped at enough matches, with regions still to refine.
      Runs: 6 of a budget of 20
      Samples: 2 matching, 4 contradicting, 0 with no answer
      Resolved regions: 1 matches, 2 ruled_out
      Unresolved regions: 1 boundary, 0 failed_run, 1 unfinished
      Matching samples: within speed 55 to 60, grip 0.7, reaction 1
      Not ruled out: within speed 50 to 70, grip 0.7, reaction 1
      Caution: a match can hide between samples, in ruled-out regions as wide as speed 10. Check with smaller steps.
      Reused from earlier sweeps: 6 of 6 runs

      """
    expect_summary(study_until(2), with_any_jobs("--out again --reuse whole"), again)
    expect Exec.calls.size == 7
  })
}

test "a sweep whose last match leaves nothing to refine says so" {
  with_three_matches(() => {
    summary = """
      Nothing is left to refine.
      Runs: 7 of a budget of 20
      Samples: 3 matching, 4 contradicting, 0 with no answer
      Resolved regions: 2 matches, 2 ruled_out
      Unresolved regions: 2 boundary, 0 failed_run, 0 unfinished
      Matching samples: within speed 55 to 65, grip 0.7, reaction 1
      Not ruled out: within speed 50 to 70, grip 0.7, reaction 1
      Caution: a match can hide between samples, in ruled-out regions as wide as speed 10. Check with smaller steps.

      """
    expect_summary(study_until(3), with_any_jobs("--out out"), summary)
  })
}

test "if the last run spends the budget, the summary says whether there were enough matches" {
  with_three_matches(() => {
    (enough, headline): (Int, Str) = each(
      (2, "Stopped at enough matches, with regions still to refine."),
      (3, "The budget ran out with regions still to refine."),
    )
    summary = """
      {headline}
      Runs: 6 of a budget of 6
      Samples: 2 matching, 4 contradicting, 0 with no answer
      Resolved regions: 1 matches, 2 ruled_out
      Unresolved regions: 1 boundary, 0 failed_run, 1 unfinished
      Matching samples: within speed 55 to 60, grip 0.7, reaction 1
      Not ruled out: within speed 50 to 70, grip 0.7, reaction 1
      Caution: a match can hide between samples, in ruled-out regions as wide as speed 10. Check with smaller steps.

      """
    expect_summary(study_until(enough, budget: 6), with_any_jobs("--out out"), summary)
  })
}

test "the search around a crash stops at enough matches too" {
  with_three_matches(() => {
    script_speed("./sh", 60, crash)
    summary = """
      Stopped at enough matches, with regions still to refine.
      Runs: 6 of a budget of 20
      Samples: 1 matching, 4 contradicting, 1 with no answer
      Resolved regions: 0 matches, 2 ruled_out
      Unresolved regions: 1 boundary, 1 failed_run, 1 unfinished
      Matching samples: within speed 55, grip 0.7, reaction 1
      Not ruled out: within speed 50 to 70, grip 0.7, reaction 1
      Caution: a match can hide between samples, in ruled-out regions as wide as speed 10. Check with smaller steps.

      """
    expect_summary(study_until(1), with_any_jobs("--out out"), summary)
  })
}

test "no matches can't be enough" {
  with_three_matches(() => {
    expect_refusal(study_until(0), with_any_jobs("--out out"), "enough_matches")
    expect Exec.calls.is_empty() and read_file("out/study.json") is none
  })
}

// The owner's cases, each with all that it prints.
import exec { Script }
import server/scenarios
import ./helpers { crash, hang, narrow_study, narrow_summary, skid_of, usual_skids }
import ./machine {
  expect_refusal, expect_summary, has_folder, on_machine, rows_of, script_skids, script_speed,
}

with scenarios

fn with_usual_skids(scene: fn()) {
  on_machine([], () => {
    script_skids("sh", usual_skids)
    scene()
  })
}

test "a crash between too short and too long doesn't hide the match" {
  with_usual_skids(() => {
    script_speed("sh", 60, crash)
    summary = """
      Nothing is left to refine, but some simulations failed.
      Runs: 8 of a budget of 20
      Samples: 1 matching, 6 contradicting, 1 with no answer
      Resolved regions: 0 matches, 3 ruled_out
      Unresolved regions: 2 boundary, 2 failed_run, 0 unfinished
      Matching samples: within speed 70, grip 0.7, reaction 1
      Not ruled out: within speed 55 to 75, grip 0.7, reaction 1
      Caution: a match can hide between samples, in ruled-out regions as wide as speed 10. Check with smaller steps.

      """
    expect_summary(narrow_study, "--out out", summary, program: "sh")
  })
}

test "cells around a crash are unfinished if the budget runs out" {
  with_usual_skids(() => {
    script_speed("sh", 60, crash)
    summary = """
      The budget ran out with regions still to refine.
      Runs: 6 of a budget of 6
      Samples: 1 matching, 4 contradicting, 1 with no answer
      Resolved regions: 0 matches, 2 ruled_out
      Unresolved regions: 1 boundary, 0 failed_run, 2 unfinished
      Matching samples: within speed 70, grip 0.7, reaction 1
      Not ruled out: within speed 50 to 75, grip 0.7, reaction 1
      Caution: a match can hide between samples, in ruled-out regions as wide as speed 10. Check with smaller steps.

      """
    expect_summary(
      narrow_study.replace(`"budget": 20`, `"budget": 6`),
      "--out out",
      summary,
      program: "sh",
    )
  })
}

test "a cell with no answer at all isn't split" {
  with_usual_skids(() => {
    for speed in 60..=80 by 5 { script_speed("sh", speed, crash) }
    summary = """
      Nothing is left to refine, but some simulations failed.
      Runs: 5 of a budget of 20
      Samples: 0 matching, 3 contradicting, 2 with no answer
      Resolved regions: 0 matches, 2 ruled_out
      Unresolved regions: 0 boundary, 2 failed_run, 0 unfinished
      Matching samples: none
      Not ruled out: within speed 55 to 80, grip 0.7, reaction 1
      Caution: a match can hide between samples, in ruled-out regions as wide as speed 10. Check with smaller steps.

      """
    expect_summary(narrow_study, "--out out", summary, program: "sh")
  })
}

test "a skid that peaks between samples is missed, with a caution" {
  with_usual_skids(() => {
    script_speed("sh", 75, skid_of(13))
    script_speed("sh", 80, skid_of(12))
    summary = """
      Nothing is left to refine.
      Runs: 3 of a budget of 20
      Samples: 0 matching, 3 contradicting, 0 with no answer
      Resolved regions: 0 matches, 2 ruled_out
      Unresolved regions: 0 boundary, 0 failed_run, 0 unfinished
      Matching samples: none
      Not ruled out: none
      Caution: a match can hide between samples, in ruled-out regions as wide as speed 20. Check with smaller steps.

      """
    expect_summary(narrow_study, "--out out", summary, program: "sh")
  })
}

test "the caution gives the widths of the regions, which may be less than the coarse steps" {
  with_usual_skids(() => {
    source = """
      \{
        "speed": \{"from": 40, "to": 70, "coarse_step": 20, "fine_step": 5},
        "grip": \{"from": 0.5, "to": 0.8, "coarse_step": 0.2, "fine_step": 0.05},
        "reaction": \{"from": 1, "to": 1.2, "coarse_step": 0.4, "fine_step": 0.1},
        "evidence": [\{"name": "skid", "measured": 9, "tolerance": 0.5}],
        "budget": 500,
        "timeout_seconds": 5
      }
      """
    summary = """
      Nothing is left to refine.
      Runs: 84 of a budget of 500
      Samples: 21 matching, 63 contradicting, 0 with no answer
      Resolved regions: 0 matches, 10 ruled_out
      Unresolved regions: 24 boundary, 0 failed_run, 0 unfinished
      Matching samples: within speed 45, grip 0.5 to 0.8, reaction 1 to 1.2
      Not ruled out: within speed 40 to 50, grip 0.5 to 0.8, reaction 1 to 1.2
      Caution: a match can hide between samples, in ruled-out regions as wide as speed 10, grip 0.2, reaction 0.2. Check with smaller steps.

      """
    expect_summary(source, "--out out", summary, program: "sh")
  })
}

test "a study of a single point needs no caution" {
  with_usual_skids(() => {
    summary = """
      Nothing is left to refine.
      Runs: 1 of a budget of 20
      Samples: 0 matching, 1 contradicting, 0 with no answer
      Resolved regions: 0 matches, 1 ruled_out
      Unresolved regions: 0 boundary, 0 failed_run, 0 unfinished
      Matching samples: none
      Not ruled out: none

      """
    expect_summary(
      narrow_study.replace(`"from": 40, "to": 80`, `"from": 60, "to": 60`),
      "--out out",
      summary,
      program: "sh",
    )
  })
}

test "a point that hangs for good doesn't cost the match that's running beside it" {
  with_usual_skids(() => {
    script_speed("sh", 40, Script { steps: [:sleep(30s)] })
    script_speed("sh", 60, skid_of(12, 2s))
    script_speed("sh", 80, skid_of(14, 2s))
    source = narrow_study
      .replace(`"fine_step": 5`, `"fine_step": 20`)
      .replace(`"timeout_seconds": 30`, `"timeout_seconds": 3, "attempts": 1`)
    summary = """
      Nothing is left to refine, but some simulations failed.
      Runs: 3 of a budget of 20
      Samples: 1 matching, 1 contradicting, 1 with no answer
      Resolved regions: 0 matches, 0 ruled_out
      Unresolved regions: 1 boundary, 1 failed_run, 0 unfinished
      Matching samples: within speed 80, grip 0.7, reaction 1
      Not ruled out: within speed 40 to 80, grip 0.7, reaction 1

      """
    expect_summary(source, "--out out --jobs 2", summary, program: "sh")
  })
}

test "a thin band of failed runs is followed until the budget runs out" {
  on_machine([], () => {
    for speed in 40..=72 {
      for grip in 1..=33 {
        script = if speed - grip == 39 { crash } else { skid_of(F64(speed - grip)) }
        Exec.register("sh", script, ["{speed}", "{grip}"])
      }
    }

    source = """
      \{
        "speed": \{"from": 40, "to": 72, "coarse_step": 16, "fine_step": 1},
        "grip": \{"from": 1, "to": 33, "coarse_step": 16, "fine_step": 1},
        "reaction": \{"from": 1, "to": 1, "coarse_step": 0.1, "fine_step": 0.1},
        "evidence": [\{"name": "skid", "measured": 60, "tolerance": 1}],
        "budget": 250,
        "timeout_seconds": 5
      }
      """
    summary = """
      The budget ran out with regions still to refine.
      Runs: 250 of a budget of 250
      Samples: 36 matching, 199 contradicting, 15 with no answer
      Resolved regions: 11 matches, 101 ruled_out
      Unresolved regions: 44 boundary, 0 failed_run, 40 unfinished
      Matching samples: within speed 60 to 72, grip 1 to 13, reaction 1
      Not ruled out: within speed 40 to 72, grip 1 to 33, reaction 1
      Caution: a match can hide between samples, in ruled-out regions as wide as speed 8, grip 8. Check with smaller steps.

      """
    expect_summary(source, "--out out --jobs 8", summary, program: "sh")
  })
}

test "a match has to fit every measurement, and a value on a limit fits" {
  on_machine([], () => {
    offsets: [F64] = [0.2, 0.3, 0.5, 0.6, 0.75, 0.78, 0.8, 0.9, 1.2]
    skids: [F64] = [8, 9, 10, 11, 12, 13, 13.5, 14, 14.4]
    for at, skid in skids {
      output = "\{\"offset\": {offsets[at]}, \"skid\": {skid}}\n"
      script_speed("sh", 40 + 5 * at, Script { steps: [:stdout(output)] })
    }

    source = narrow_study.replace(`}]`, `}, {"name": "offset", "measured": 0.7, "tolerance": 0.1}]`)
    expect_summary(source, "--out out", narrow_summary, program: "sh")
  })
}

test "a hang that a retry mends costs a run, and both attempts are listed" {
  with_usual_skids(() => {
    Exec.register_once("sh", hang, ["70"])
    summary = narrow_summary.replace("Runs: 6", "Runs: 7")
    expect_summary(narrow_study, "--out out", summary, program: "sh")
    at_70 = rows_of("out/runs.csv").filter(row => row[1] == "70")
    expect at_70.map(row => row[5]) == ["hung", "matches"]
    expect has_folder("out")
  })
}

test "a hang that the budget leaves no room to retry isn't ruled out" {
  with_usual_skids(() => {
    script_speed("sh", 80, hang)
    source = narrow_study
      .replace(`"fine_step": 5`, `"fine_step": 20`)
      .replace(`"budget": 20`, `"budget": 3`)
    summary = """
      The budget ran out before a run that hung could be retried.
      Runs: 3 of a budget of 3
      Samples: 0 matching, 2 contradicting, 1 with no answer
      Resolved regions: 0 matches, 1 ruled_out
      Unresolved regions: 0 boundary, 1 failed_run, 0 unfinished
      Matching samples: none
      Not ruled out: within speed 60 to 80, grip 0.7, reaction 1
      Caution: a match can hide between samples, in ruled-out regions as wide as speed 20. Check with smaller steps.

      """
    expect_summary(source, "--out out", summary, program: "sh")
  })
}

test "a measurement that the simulator never gives rules nothing out" {
  with_usual_skids(() => {
    summary = """
      Nothing is left to refine, but some simulations failed.
      Runs: 3 of a budget of 20
      Samples: 0 matching, 0 contradicting, 3 with no answer
      Resolved regions: 0 matches, 0 ruled_out
      Unresolved regions: 0 boundary, 2 failed_run, 0 unfinished
      Matching samples: none
      Not ruled out: within speed 40 to 80, grip 0.7, reaction 1

      """
    expect_summary(narrow_study.replace(`"skid"`, `"skid_m"`), "--out out", summary, program: "sh")
  })
}

test "a budget that doesn't cover the coarse grid is refused, and no folder is created" {
  with_usual_skids(() => {
    source = narrow_study.replace(`"budget": 20`, `"budget": 2`)
    expect_refusal(source, "--out out", "budget", program: "sh")
    expect not has_folder("out")
  })
}

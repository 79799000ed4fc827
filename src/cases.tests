// The owner's cases, each with all that it prints.
import exec { Script }
import server/scenarios { CommandResult, run_command, write_file }
import ./helpers { line_study }
import ./main

with scenarios

// The skids from 13.5 to 14.5 match.
const narrow_study = line_study.replace(`12, "tolerance": 2.5`, `14, "tolerance": 0.5`)

const crash = Script { code: 3 }

fn skid_of(metres: Int, delay: Duration = 0s) -> Script {
  Script { steps: [:sleep(delay), :stdout("\{\"skid\": {metres}}\n")] }
}

fn at_speed(speed: Int, script: Script) { Exec.register("sh", script, ["{speed}"]) }

// Unless the scene says otherwise, the skid is a fifth of the speed.
fn with_simulator(scene: fn()) {
  scenarios.run(main.main, autostart: false, () => {
    for speed in 40..=80 by 5 { at_speed(speed, skid_of(speed / 5)) }
    scene()
  })
}

fn expect_summary(source: Str, stdout: Str, jobs: Int = 4) {
  write_file("study.json", source)
  expect run_command("study.json --simulator sh --out out --jobs {jobs}")
    == CommandResult { stdout }
}

test "a crash between too short and too long doesn't hide the match" {
  with_simulator(() => {
    at_speed(60, crash)
    summary = """
      Nothing is left to refine, but some simulations failed.
      Runs: 8 of a budget of 20
      Samples: 1 matching, 6 contradicting, 1 with no answer
      Resolved regions: 0 matches, 3 ruled_out
      Unresolved regions: 2 boundary, 2 failed_run, 0 unfinished
      Matching samples: within speed 70, grip 0.7, reaction 1
      Not ruled out: within speed 55 to 75, grip 0.7, reaction 1
      Caution: a match can hide between samples, in ruled-out regions as wide as speed 10. Check with smaller steps.

      """
    expect_summary(narrow_study, summary)
  })
}

test "cells around a crash are unfinished if the budget runs out" {
  with_simulator(() => {
    at_speed(60, crash)
    summary = """
      The budget ran out with regions still to refine.
      Runs: 6 of a budget of 6
      Samples: 1 matching, 4 contradicting, 1 with no answer
      Resolved regions: 0 matches, 2 ruled_out
      Unresolved regions: 1 boundary, 0 failed_run, 2 unfinished
      Matching samples: within speed 70, grip 0.7, reaction 1
      Not ruled out: within speed 50 to 75, grip 0.7, reaction 1
      Caution: a match can hide between samples, in ruled-out regions as wide as speed 10. Check with smaller steps.

      """
    expect_summary(narrow_study.replace(`"budget": 20`, `"budget": 6`), summary)
  })
}

test "a cell with no answer at all isn't split" {
  with_simulator(() => {
    for speed in 60..=80 by 5 { at_speed(speed, crash) }
    summary = """
      Nothing is left to refine, but some simulations failed.
      Runs: 5 of a budget of 20
      Samples: 0 matching, 3 contradicting, 2 with no answer
      Resolved regions: 0 matches, 2 ruled_out
      Unresolved regions: 0 boundary, 2 failed_run, 0 unfinished
      Matching samples: none
      Not ruled out: within speed 55 to 80, grip 0.7, reaction 1
      Caution: a match can hide between samples, in ruled-out regions as wide as speed 10. Check with smaller steps.

      """
    expect_summary(narrow_study, summary)
  })
}

test "a skid that peaks between samples is missed, with a caution" {
  with_simulator(() => {
    at_speed(75, skid_of(13))
    at_speed(80, skid_of(12))
    summary = """
      Nothing is left to refine.
      Runs: 3 of a budget of 20
      Samples: 0 matching, 3 contradicting, 0 with no answer
      Resolved regions: 0 matches, 2 ruled_out
      Unresolved regions: 0 boundary, 0 failed_run, 0 unfinished
      Matching samples: none
      Not ruled out: none
      Caution: a match can hide between samples, in ruled-out regions as wide as speed 20. Check with smaller steps.

      """
    expect_summary(narrow_study, summary)
  })
}

test "the caution gives the widths of the regions, which may be less than the coarse steps" {
  with_simulator(() => {
    source = """
      \{
        "speed": \{"from": 40, "to": 70, "coarse_step": 20, "fine_step": 5},
        "grip": \{"from": 0.5, "to": 0.8, "coarse_step": 0.2, "fine_step": 0.05},
        "reaction": \{"from": 1, "to": 1.2, "coarse_step": 0.4, "fine_step": 0.1},
        "evidence": [\{"name": "skid", "measured": 9, "tolerance": 0.5}],
        "budget": 500,
        "timeout_seconds": 5
      }
      """
    summary = """
      Nothing is left to refine.
      Runs: 84 of a budget of 500
      Samples: 21 matching, 63 contradicting, 0 with no answer
      Resolved regions: 0 matches, 10 ruled_out
      Unresolved regions: 24 boundary, 0 failed_run, 0 unfinished
      Matching samples: within speed 45, grip 0.5 to 0.8, reaction 1 to 1.2
      Not ruled out: within speed 40 to 50, grip 0.5 to 0.8, reaction 1 to 1.2
      Caution: a match can hide between samples, in ruled-out regions as wide as speed 10, grip 0.2, reaction 0.2. Check with smaller steps.

      """
    expect_summary(source, summary)
  })
}

test "a study of a single point needs no caution" {
  with_simulator(() => {
    summary = """
      Nothing is left to refine.
      Runs: 1 of a budget of 20
      Samples: 0 matching, 1 contradicting, 0 with no answer
      Resolved regions: 0 matches, 1 ruled_out
      Unresolved regions: 0 boundary, 0 failed_run, 0 unfinished
      Matching samples: none
      Not ruled out: none

      """
    expect_summary(narrow_study.replace(`"from": 40, "to": 80`, `"from": 60, "to": 60`), summary)
  })
}

test "a point that hangs for good doesn't cost the match that's running beside it" {
  with_simulator(() => {
    at_speed(40, Script { steps: [:sleep(30s)] })
    at_speed(60, skid_of(12, 2s))
    at_speed(80, skid_of(14, 2s))
    source = narrow_study
      .replace(`"fine_step": 5`, `"fine_step": 20`)
      .replace(`"timeout_seconds": 30`, `"timeout_seconds": 3, "attempts": 1`)
    summary = """
      Nothing is left to refine, but some simulations failed.
      Runs: 3 of a budget of 20
      Samples: 1 matching, 1 contradicting, 1 with no answer
      Resolved regions: 0 matches, 0 ruled_out
      Unresolved regions: 1 boundary, 1 failed_run, 0 unfinished
      Matching samples: within speed 80, grip 0.7, reaction 1
      Not ruled out: within speed 40 to 80, grip 0.7, reaction 1

      """
    expect_summary(source, summary, jobs: 2)
  })
}

test "a thin band of failed runs is followed until the budget runs out" {
  scenarios.run(main.main, autostart: false, () => {
    for speed in 40..=72 {
      for grip in 1..=33 {
        script = if speed - grip == 39 { crash } else { skid_of(speed - grip) }
        Exec.register("sh", script, ["{speed}", "{grip}"])
      }
    }

    source = """
      \{
        "speed": \{"from": 40, "to": 72, "coarse_step": 16, "fine_step": 1},
        "grip": \{"from": 1, "to": 33, "coarse_step": 16, "fine_step": 1},
        "reaction": \{"from": 1, "to": 1, "coarse_step": 0.1, "fine_step": 0.1},
        "evidence": [\{"name": "skid", "measured": 60, "tolerance": 1}],
        "budget": 250,
        "timeout_seconds": 5
      }
      """
    summary = """
      The budget ran out with regions still to refine.
      Runs: 250 of a budget of 250
      Samples: 36 matching, 199 contradicting, 15 with no answer
      Resolved regions: 11 matches, 101 ruled_out
      Unresolved regions: 44 boundary, 0 failed_run, 40 unfinished
      Matching samples: within speed 60 to 72, grip 1 to 13, reaction 1
      Not ruled out: within speed 40 to 72, grip 1 to 33, reaction 1
      Caution: a match can hide between samples, in ruled-out regions as wide as speed 8, grip 8. Check with smaller steps.

      """
    expect_summary(source, summary, jobs: 8)
  })
}

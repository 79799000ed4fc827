// The owner's cases of the warnings about reuse, each with all that it prints.
import exec { Script }
import server/scenarios { run_command, write_file }
import ./helpers { narrow_study, skid_of }
import ./machine { expect_summary, on_machine, script_skids, script_speed, sweep_with, text_of }

with scenarios

// Just speed 50 matches, and the coarse study misses that.
const coarse = narrow_study
const fine = narrow_study.replace(`"coarse_step": 20`, `"coarse_step": 10`)

const fine_summary = """
  Nothing is left to refine.
  Runs: 7 of a budget of 20
  Samples: 1 matching, 6 contradicting, 0 with no answer
  Resolved regions: 0 matches, 4 ruled_out
  Unresolved regions: 2 boundary, 0 failed_run, 0 unfinished
  Matching samples: within speed 50, grip 0.7, reaction 1
  Not ruled out: within speed 45 to 55, grip 0.7, reaction 1
  Caution: a match can hide between samples, in ruled-out regions as wide as speed 10. Check with smaller steps.

  """

const coarse_summary = """
  Nothing is left to refine.
  Runs: 3 of a budget of 20
  Samples: 0 matching, 3 contradicting, 0 with no answer
  Resolved regions: 0 matches, 2 ruled_out
  Unresolved regions: 0 boundary, 0 failed_run, 0 unfinished
  Matching samples: none
  Not ruled out: none
  Caution: a match can hide between samples, in ruled-out regions as wide as speed 20. Check with smaller steps.
  Reused from earlier sweeps: 3 of 3 runs

  """

const fit_warning =
  "Warning: earlier answers fit in ruled-out regions, within speed 50, grip 0.7, reaction 1.\n"

fn name_warning(count: Int) -> Text {
  "Warning: {count} of the reused runs came from a simulator with another name,"
    + " given in the journal.\n"
}

// The folder first has a fine sweep with ./sh. The names ./sh and ././sh are of the same file.
fn after_fine_sweep(scene: fn()) {
  on_machine([("sh", "a shell")], () => {
    for program in ["./sh", "././sh"] {
      script_skids(program, [10, 12, 14, 13, 12, 11, 10, 9, 8, 7])
      script_speed(program, 90, Script { steps: [:sleep(30s)] })
    }

    expect_summary(fine, "--out first", fine_summary)
    scene()
  })
}

test "answers from a simulator with another name are reused, with a warning" {
  after_fine_sweep(() => {
    summary = coarse_summary + name_warning(3) + fit_warning
    expect_summary(coarse, "--out fifth --reuse first", summary, program: "././sh")
  })
}

test "the same script beside another model doesn't rule out a match without a warning" {
  on_machine([("dry/run", "./model"), ("wet/run", "./model")], () => {
    Exec.register("dry/run", skid_of(9))
    Exec.register("wet/run", skid_of(14))
    expect sweep_with(coarse, "--out first", program: "dry/run").exit_code == 0
    summary = coarse_summary + name_warning(3)
    expect_summary(coarse, "--out second --reuse first", summary, program: "wet/run")
  })
}

test "an older line with no name has its folder's name for the simulator" {
  after_fine_sweep(() => {
    all_reused = fine_summary + "Reused from earlier sweeps: 7 of 7 runs\n"
    expect_summary(
      fine,
      "--out older --reuse first",
      all_reused + name_warning(7),
      program: "././sh",
    )
    journal = text_of("older/journal.jsonl")
    write_file("older/journal.jsonl", journal.replace(`,"program":"./sh"`, ""))
    expect_summary(fine, "--out same --reuse older", all_reused, program: "././sh")
    expect_summary(fine, "--out other --reuse older", all_reused + name_warning(7))
  })
}

test "the warning about an earlier fit survives reuse, and a finer sweep reuses that answer" {
  after_fine_sweep(() => {
    expect_summary(coarse, "--out second --reuse first", coarse_summary + fit_warning)
    expect_summary(coarse, "--out third --reuse second", coarse_summary + fit_warning)
    summary = fine_summary + "Reused from earlier sweeps: 4 of 7 runs\n"
    expect_summary(fine, "--out fourth --reuse third", summary)
  })
}

test "an answer that was kept still has its simulator's name" {
  after_fine_sweep(() => {
    warnings = name_warning(3) + fit_warning
    expect_summary(
      coarse,
      "--out fifth --reuse first",
      coarse_summary + warnings,
      program: "././sh",
    )
    ending = "Reused from earlier sweeps: 4 of 7 runs\n" + name_warning(4)
    expect_summary(fine, "--out sixth --reuse fifth", fine_summary + ending, program: "././sh")

    // Speed 90 really outlasts the timeout, among answers that are reused.
    wide = fine
      .replace(`"to": 80`, `"to": 90`)
      .replace(`"timeout_seconds": 30`, `"timeout_seconds": 1, "attempts": 2`)
    summary = """
      Nothing is left to refine, but some simulations failed.
      Runs: 10 of a budget of 20
      Samples: 1 matching, 7 contradicting, 1 with no answer
      Resolved regions: 0 matches, 5 ruled_out
      Unresolved regions: 2 boundary, 1 failed_run, 0 unfinished
      Matching samples: within speed 50, grip 0.7, reaction 1
      Not ruled out: within speed 45 to 90, grip 0.7, reaction 1
      Caution: a match can hide between samples, in ruled-out regions as wide as speed 10. Check with smaller steps.
      Reused from earlier sweeps: 7 of 10 runs

      """
    expect_summary(wide, "--out seventh --jobs 4 --reuse sixth", summary + name_warning(3))
  })
}

test "whatever fails, a warning that's printed can be had again from the same results" {
  set_time_limit(120s)
  after_fine_sweep(() => {
    write_file("study.json", coarse)
    shaky = simulate(() => run_command("study.json --simulator ./sh --out shaky --reuse first"))
    if not shaky.stdout.ends_with(fit_warning) { return }
    expect_summary(coarse, "--out again --reuse shaky", coarse_summary + fit_warning)
  })
}

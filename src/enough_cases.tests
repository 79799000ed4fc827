// The owner's cases of enough_matches, each with all that it prints.
import exec { Script }
import server/scenarios { CommandResult, read_file, run_command, write_file }
import ./helpers { line_study }
import ./main

with scenarios

// The speeds 55, 60 and 65 match.
const narrow_study = line_study.replace(`12, "tolerance": 2.5`, `14, "tolerance": 0.5`)

fn with_simulator(scene: fn()) {
  scenarios.run(main.main, autostart: false, files: [("sh", "a shell")], () => {
    skids: [Str] = ["8", "10", "12", "13.6", "14", "14.4", "16", "18", "20"]
    for at, skid in skids {
      Exec.register("./sh", Script { steps: [:stdout("\{\"skid\": {skid}}\n")] }, ["{40 + 5 * at}"])
    }

    scene()
  })
}

fn study_until(enough: Int, budget: Int = 20) -> Text {
  narrow_study.replace(`"budget": 20`, "\"budget\": {budget}, \"enough_matches\": {enough}")
}

// The owner's cases have 1 job or 4, and that's to make no difference.
fn sweep(source: Str, options: Str = "--out out") -> CommandResult {
  write_file("study.json", source)
  run_command("study.json --simulator ./sh --jobs {each(1, 4)} {options}")
}

test "a sweep stops in the coarse grid, is finished later, and then stops on reused answers" {
  with_simulator(() => {
    first = """
      Stopped at enough matches, with regions still to refine.
      Runs: 2 of a budget of 20
      Samples: 1 matching, 1 contradicting, 0 with no answer
      Resolved regions: 0 matches, 0 ruled_out
      Unresolved regions: 0 boundary, 0 failed_run, 2 unfinished
      Matching samples: within speed 60, grip 0.7, reaction 1
      Not ruled out: within speed 40 to 80, grip 0.7, reaction 1

      """
    expect sweep(study_until(1), "--out first") == CommandResult { stdout: first }
    expect Exec.calls.size == 2

    whole = """
      Nothing is left to refine.
      Runs: 7 of a budget of 20
      Samples: 3 matching, 4 contradicting, 0 with no answer
      Resolved regions: 2 matches, 2 ruled_out
      Unresolved regions: 2 boundary, 0 failed_run, 0 unfinished
      Matching samples: within speed 55 to 65, grip 0.7, reaction 1
      Not ruled out: within speed 50 to 70, grip 0.7, reaction 1
      Caution: a match can hide between samples, in ruled-out regions as wide as speed 10. Check with smaller steps.
      Reused from earlier sweeps: 2 of 7 runs

      """
    expect sweep(narrow_study, "--out whole --reuse first") == CommandResult { stdout: whole }

    again = """
      Stopped at enough matches, with regions still to refine.
      Runs: 6 of a budget of 20
      Samples: 2 matching, 4 contradicting, 0 with no answer
      Resolved regions: 1 matches, 2 ruled_out
      Unresolved regions: 1 boundary, 0 failed_run, 1 unfinished
      Matching samples: within speed 55 to 60, grip 0.7, reaction 1
      Not ruled out: within speed 50 to 70, grip 0.7, reaction 1
      Caution: a match can hide between samples, in ruled-out regions as wide as speed 10. Check with smaller steps.
      Reused from earlier sweeps: 6 of 6 runs

      """
    expect sweep(study_until(2), "--out again --reuse whole") == CommandResult { stdout: again }
    expect Exec.calls.size == 7
  })
}

test "a sweep whose last match leaves nothing to refine says so" {
  with_simulator(() => {
    summary = """
      Nothing is left to refine.
      Runs: 7 of a budget of 20
      Samples: 3 matching, 4 contradicting, 0 with no answer
      Resolved regions: 2 matches, 2 ruled_out
      Unresolved regions: 2 boundary, 0 failed_run, 0 unfinished
      Matching samples: within speed 55 to 65, grip 0.7, reaction 1
      Not ruled out: within speed 50 to 70, grip 0.7, reaction 1
      Caution: a match can hide between samples, in ruled-out regions as wide as speed 10. Check with smaller steps.

      """
    expect sweep(study_until(3)) == CommandResult { stdout: summary }
  })
}

test "if the last run spends the budget, the summary says whether there were enough matches" {
  with_simulator(() => {
    (enough, headline): (Int, Str) = each(
      (2, "Stopped at enough matches, with regions still to refine."),
      (3, "The budget ran out with regions still to refine."),
    )
    summary = """
      {headline}
      Runs: 6 of a budget of 6
      Samples: 2 matching, 4 contradicting, 0 with no answer
      Resolved regions: 1 matches, 2 ruled_out
      Unresolved regions: 1 boundary, 0 failed_run, 1 unfinished
      Matching samples: within speed 55 to 60, grip 0.7, reaction 1
      Not ruled out: within speed 50 to 70, grip 0.7, reaction 1
      Caution: a match can hide between samples, in ruled-out regions as wide as speed 10. Check with smaller steps.

      """
    expect sweep(study_until(enough, budget: 6)) == CommandResult { stdout: summary }
  })
}

test "the search around a crash stops at enough matches too" {
  with_simulator(() => {
    Exec.register("./sh", Script { code: 3 }, ["60"])
    summary = """
      Stopped at enough matches, with regions still to refine.
      Runs: 6 of a budget of 20
      Samples: 1 matching, 4 contradicting, 1 with no answer
      Resolved regions: 0 matches, 2 ruled_out
      Unresolved regions: 1 boundary, 1 failed_run, 1 unfinished
      Matching samples: within speed 55, grip 0.7, reaction 1
      Not ruled out: within speed 50 to 70, grip 0.7, reaction 1
      Caution: a match can hide between samples, in ruled-out regions as wide as speed 10. Check with smaller steps.

      """
    expect sweep(study_until(1)) == CommandResult { stdout: summary }
  })
}

test "no matches can't be enough" {
  with_simulator(() => {
    refusal = sweep(study_until(0))
    expect refusal.exit_code == 2
      and refusal.stdout == ""
      and refusal.stderr.contains("enough_matches")
    expect Exec.calls.is_empty() and read_file("out/study.json") is none
  })
}

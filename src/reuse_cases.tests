// The owner's cases of reuse, each with all that it prints.
import exec { Script }
import json
import server/scenarios { read_file, write_file }
import ./helpers { crash, line_study, narrow_study, narrow_summary, usual_skids }
import ./machine {
  expect_refusal, expect_summary, has_folder, on_machine, script_skids, script_speed,
}

with scenarios

fn output_of(skid: Str, rest: Str) -> Text { "\{\"skid\": {skid}, \"rest\": {rest}}\n" }

// From now on, the simulator answers at these speeds, and crashes at the others.
fn answer_only_at(speeds: [Int]) {
  for speed in 40..=80 by 5 {
    answer = Script { steps: [:stdout(output_of("{speed / 5}", "{speed - 20}"))] }
    script_speed("./sh", speed, if speeds.has(speed) { answer } else { crash })
  }
}

// The folder first has a sweep that ran out of budget, and second has one that continued it.
fn after_continued_sweep(scene: fn()) {
  on_machine([("sh", "a shell")], () => {
    answer_only_at([40, 60, 70, 80])
    summary = """
      The budget ran out with regions still to refine.
      Runs: 4 of a budget of 4
      Samples: 1 matching, 3 contradicting, 0 with no answer
      Resolved regions: 0 matches, 1 ruled_out
      Unresolved regions: 0 boundary, 0 failed_run, 2 unfinished
      Matching samples: within speed 70, grip 0.7, reaction 1
      Not ruled out: within speed 60 to 80, grip 0.7, reaction 1
      Caution: a match can hide between samples, in ruled-out regions as wide as speed 20. Check with smaller steps.

      """
    expect_summary(narrow_study.replace(`"budget": 20`, `"budget": 4`), "--out first", summary)

    answer_only_at([45, 50, 55, 65, 75])
    expect_summary(
      narrow_study,
      "--out second --reuse first",
      narrow_summary + "Reused from earlier sweeps: 4 of 6 runs\n",
    )
    scene()
  })
}

fn run_line(event: Str, speed: Str, ending: Str = "") -> Text {
  `{"time":"2027-01-05T09:00:01.000001Z","event":"`
    + event
    + `","speed":"`
    + speed
    + `","grip":"0.7","reaction":"1","attempt":1`
    + ending
    + "}\n"
}

// A run's two lines in a journal.
fn run_of(event: Str, speed: Str, output: Str, why: Text? = none) -> Text {
  reason = why.map(text => ",\"why\":{json.quote(text)}") else ""
  run_line("start", speed)
    + run_line(event, speed, "{reason},\"stdout\":{json.quote(output)},\"stderr\":\"\"")
}

test "answers that were reused are reused again, on another grid and against other evidence" {
  after_continued_sweep(() => {
    answer_only_at([45, 50, 55])
    source = line_study
      .replace(`"from": 40, "to": 80, "coarse_step": 20`, `"from": 50, "to": 80, "coarse_step": 10`)
      .replace(`"skid", "measured": 12, "tolerance": 2.5`, `"rest", "measured": 37, "tolerance": 3`)
    summary = """
      Nothing is left to refine.
      Runs: 6 of a budget of 20
      Samples: 2 matching, 4 contradicting, 0 with no answer
      Resolved regions: 1 matches, 2 ruled_out
      Unresolved regions: 2 boundary, 0 failed_run, 0 unfinished
      Matching samples: within speed 55 to 60, grip 0.7, reaction 1
      Not ruled out: within speed 50 to 65, grip 0.7, reaction 1
      Caution: a match can hide between samples, in ruled-out regions as wide as speed 10. Check with smaller steps.
      Reused from earlier sweeps: 4 of 6 runs

      """
    expect_summary(source, "--out third --reuse second", summary)

    write_file(
      "third/summary.txt",
      summary + "Warning: the simulator's file changed during the sweep.\n",
    )
    expect_refusal(narrow_study, "--out eighth --reuse third", "third")
  })
}

test "a hang, a crash and a line that's cut short are no answers" {
  after_continued_sweep(() => {
    answer_only_at([45, 50, 55, 60, 70, 75, 80])
    journal = [
      run_of("contradicts", "40", output_of("8", "20")),
      run_of("hung", "60", output_of("14", "40"), "it didn't finish within timeout_seconds"),
      run_of("failed", "70", output_of("9", "50"), "it exited with code 1"),
      run_of("contradicts", "80", output_of("16", "60")).cut_text(`\": 60`).0 + "\n",
      run_of("contradicts", "65", output_of("13", "45")),
      run_of("contradicts", "75", output_of("15", "55")).cut_text("tradicts").0,
    ]
    write_file("first/journal.jsonl", journal.join(""))
    expect_summary(
      narrow_study,
      "--out fourth --reuse first",
      narrow_summary + "Reused from earlier sweeps: 2 of 6 runs\n",
    )
  })
}

test "a point whose answers differ is run, but an answer with no skid is ignored" {
  after_continued_sweep(() => {
    answer_only_at([45, 50, 55, 60])
    journal = [
      run_of("contradicts", "40", output_of("8", "20")),
      run_of("contradicts", "60", output_of("15", "40")),
      run_of("contradicts", "80", "\{\"rest\": 60}\n"),
    ]
    write_file("first/journal.jsonl", journal.join(""))
    expect_summary(
      narrow_study,
      "--out fifth --reuse first --reuse second",
      narrow_summary + "Reused from earlier sweeps: 5 of 6 runs\n",
    )
  })
}

test "earlier answers that fit in ruled-out regions get a warning, even off the grid" {
  after_continued_sweep(() => {
    answer_only_at([45, 50, 55])
    journal = [
      run_of("matches", "50", output_of("14", "30")),
      run_of("matches", "52.5", output_of("13.5", "32.5")),
      run_of("matches", "72.5", output_of("14.5", "52.5")),
      run_of("matches", "45", output_of("9", "25")),
    ]
    write_file("first/journal.jsonl", journal.join(""))
    ending = """
      Reused from earlier sweeps: 6 of 6 runs
      Warning: earlier answers fit in ruled-out regions, within speed 50 to 52.5, grip 0.7, reaction 1.

      """
    expect_summary(
      narrow_study,
      "--out sixth --reuse second --reuse first",
      narrow_summary + ending,
    )
  })
}

test "a folder with another checksum is refused" {
  after_continued_sweep(() => {
    checksum = "0123456789abcdef".repeat(4)
    write_file("first/simulator.json", "\{\"program\":\"./sh\",\"sha256\":\"{checksum}\"}\n")
    expect_refusal(narrow_study, "--out seventh --reuse second --reuse first", "checksum")
    expect read_file("seventh/study.json") is none
  })
}

fn study_with_limit(max_output_bytes: Int) -> Text {
  narrow_study.replace(`"budget"`, "\"max_output_bytes\": {max_output_bytes}, \"budget\"")
}

test "an answer over a lower limit is run again, and no results go inside a reused folder" {
  on_machine([("sh", "a shell")], () => {
    script_skids("./sh", usual_skids)
    for (speed, log_size) in [(60, 40), (65, 41), (80, 40)] {
      log = exec.ScriptStep.stderr("x".repeat(log_size))
      script_speed("./sh", speed, Script { steps: [log, :stdout("\{\"skid\": {speed / 5}}\n")] })
    }

    expect_summary(study_with_limit(41), "--out first", narrow_summary)
    summary = """
      Nothing is left to refine, but some simulations failed.
      Runs: 6 of a budget of 20
      Samples: 1 matching, 4 contradicting, 1 with no answer
      Resolved regions: 0 matches, 2 ruled_out
      Unresolved regions: 1 boundary, 2 failed_run, 0 unfinished
      Matching samples: within speed 70, grip 0.7, reaction 1
      Not ruled out: within speed 60 to 75, grip 0.7, reaction 1
      Caution: a match can hide between samples, in ruled-out regions as wide as speed 20. Check with smaller steps.
      Reused from earlier sweeps: 5 of 6 runs

      """
    expect_summary(study_with_limit(40), "--out second --reuse first", summary)
    expect_refusal(study_with_limit(40), "--out first/more --reuse first", "inside")
    expect has_folder("first") and not has_folder("first/more")
  })
}

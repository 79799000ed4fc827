import exec { FakeExec, FakeStreams, Script, Scripts }
import ./helpers { line_study, point }

with Exec, Scripts = FakeExec.new(), Net = FakeStreams.new()

const too_long = `{"skid": 99}`

fn play(script: Script, source: Str = line_study) -> Run {
  Exec.register("sim", script)
  given = study.read(source)
  launch("sim", given, given.scenario_at(point(1)))
}

test "the simulator gets speed, grip and reaction time, and its answer is compared" {
  run = play(Script { steps: [:stderr("warming up"), :stdout(`{"skid": 14.5}`)] })
  expect Exec.calls == [["sim", "45", "0.7", "1"]]
  expect run.outcome.label() == "matches" and run.errors == "warming up"
  expect play(Script { steps: [:stdout(too_long)] }).outcome.label() == "contradicts"
}

test "what a simulator printed before it failed is kept, and isn't an answer" {
  expect play(Script { steps: [:stdout(too_long)], code: 3 })
    == Run { outcome: :failed("it exited with code 3"), output: too_long, errors: "" }
}

test "a simulator that hangs is killed, even if it has answered and ignores signals" {
  run = play(Script { steps: [:stdout(too_long), :sleep(24h)], ignores_signals: true })
  expect run.outcome == :hung and Exec.signals.has(:kill)
}

test "what a simulator printed before it hung is kept" {
  expect play(Script { steps: [:stdout("step 1"), :stderr("stuck"), :sleep(24h)] })
    == Run { outcome: :hung, output: "step 1", errors: "stuck" }
}

test "a run has hung only once it's past the study's timeout" {
  expect play(Script { steps: [:sleep(29s), :stdout(too_long)] }).outcome is :answered(_)
  expect play(Script { steps: [:sleep(31s), :stdout(too_long)] }).outcome == :hung
}

test "the study sets how much a run may print" {
  source = line_study.replace(`"budget"`, `"max_output_bytes": 12, "budget"`)
  expect play(Script { steps: [:stdout(too_long)] }, source).outcome is :answered(_)
  expect play(Script { steps: [:stdout(too_long + " ")] }, source).outcome
    == :failed("it printed more than max_output_bytes")
}

test "no output, or too much, is a failure" {
  expect play(Script {}).outcome is :failed(_)
  expect play(Script { steps: [:stdout(too_long + " ".repeat(1 << 20))] }).outcome
    == :failed("it printed more than max_output_bytes")
}

test "a program that can't start is told apart from a simulation that failed" {
  expect play(Script { runnable: false }).outcome == :not_started("it isn't a program")
}

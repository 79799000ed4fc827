// Launches the outside simulator once, and works out what came of it.
import exec { any_argument }
import system
import ./evidence
import ./samples { Outcome }
import ./study { Scenario, Study }

// `output` and `errors` are what the simulator printed, however it ended.
pub data Run { outcome: Outcome, output: Text, errors: Text }

// Fails if the program is missing or can't be run. It starts nothing.
pub fn check_exists(program: Setting) { exec.check_exists("{program}") }

pub fn launch(program: Setting, study: Study, scenario: Scenario) -> Run {
  claim exec.run.calls.size == 1

  // However the run ends, the result has what it printed, and is judged by this study's evidence.
  claim every exec.run(_, _, _, _, _, _) returned ran { is_record_of(result, ran, study) }
  claim every exec.run(_, _, _, _, _, _) failed error { is_record_of(result, error.result, study) }

  Scenario { speed, grip, reaction } = scenario
  result = exec.run(
    "{program} {any_argument(speed)} {any_argument(grip)} {any_argument(reaction)}",
    // A simulator may be a script, and killing one that hangs has to kill all that it started. Its
    // helpers get a second to exit after it, so that a clean run doesn't fail by losing a race.
    exec.Start { group: :tree(1s) },
    timeout: study.timeout_seconds,
    max_output_bytes: study.max_output_bytes,
  ) catch e {
    e.result
  }

  Run {
    outcome: outcome_of(result, study.evidence),
    output: result.unchecked_output.utf8_lossy(),
    errors: result.error.utf8_lossy(),
  }
}

spec fn is_record_of(run: Run, ran: exec.RunResult, study: Study) -> Bool {
  run.output == ran.unchecked_output.utf8_lossy()
    and run.errors == ran.error.utf8_lossy()
    and run.outcome == outcome_of(ran, study.evidence)
}

// Whatever a run printed, it's an answer only if the run ended cleanly.
fn outcome_of(ran: exec.RunResult, measurements: [evidence.Measurement]) -> Outcome {
  claim if result is :answered(_) { ran.status is :exited(0) and ran.complete }
  claim (result is :hung) == (ran.status is :timed_out)

  // This stops the other runs, so a simulator that ran is never taken for one that couldn't start.
  claim if result is :not_started(_) { ran.status is :not_runnable | :failed(_) }
  claim if result is :answered(readings) {
    evidence.compare(measurements, ran.unchecked_output) == readings
  }

  claim if ran.status is :exited(0)
      and ran.complete
      and evidence.compare(measurements, ran.unchecked_output) succeeds {
    result is :answered(_)
  }

  match ran.status {
    :exited(0) if ran.complete => {
      readings = evidence.compare(measurements, ran.unchecked_output) catch e {
        return :failed(e.why)
      }

      :answered(readings)
    }
    :exited(0) => :failed("it left a process running")
    :exited(code) => :failed("it exited with code {code}")
    :killed(signal) => :failed("it was killed by signal {signal}")
    :too_large => :failed("it printed more than max_output_bytes")
    :needs_terminal => :failed("it tried to use the terminal")
    :timed_out => :hung
    :canceled | :failed(:canceled) => :interrupted
    :not_runnable => :not_started("it isn't a program")
    :failed(cause) => :not_started("{cause}")
  }
}

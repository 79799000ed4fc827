// Carries out a plan, with several simulators running at once.
import system
import tasks
import ./grid { Point }
import ./journal { Journal }
import ./plan { Attempts, Batch, Plan }
import ./samples { Outcome, Sample }
import ./simulator
import ./study { Scenario, Study }

pub data Sweep { study: Study, program: Setting, journal: Journal, jobs: Int }

pub type Ending = finished | interrupted | cannot_start(why: Text)

// Runs until the plan has nothing more to ask, or the task is canceled. Either way, the plan that's
// returned has every run that was made. It fails only if the journal can't be written.
pub fn Sweep.run(self) -> (Plan, Ending) {
  claim if succeeds {
    simulator.launch.calls.size == result.0.spent <= @study.budget
  }

  var progress = Plan.new(@study.grid(), @study.budget, @study.attempts)
  while progress.next_batch() is some(batch) {
    made = @run_batch(batch)
    progress.record(made)
    for sample in made {
      if sample.outcome is :not_started(why) { return (progress, :cannot_start(why)) }
    }

    if tasks.is_canceled() { return (progress, :interrupted) }
  }

  (progress, :finished)
}

// The samples are in the batch's order, whatever order they finish in.
fn Sweep.run_batch(self, batch: Batch) -> List<Sample> {
  claim if succeeds {
    simulator.launch.calls.size == result.sum(sample => sample.retries + 1)
  }

  claim if succeeds {
    result.sum(sample => sample.retries + 1) <= batch.points.size * batch.attempts
  }

  made = tasks.map(batch.points, max_tasks: @jobs, point => {
    if tasks.is_canceled() { return none }
    sample = @run_point(point, batch.attempts)

    // A machine that's short of processes would otherwise make the results depend on --jobs.
    if sample.outcome is :not_started(_) { tasks.cancel_siblings() }
    some(sample)
  })

  made.filter_map(sample => sample)
}

// Only a hang is retried. A simulator that reports a failure would report it again.
fn Sweep.run_point(self, point: Point, attempts: Attempts) -> Sample {
  claim before Sweep.run_once(_, _, _) {
    Sweep.run_once never called or last Sweep.run_once returned :hung
  }

  claim simulator.launch.calls.size <= attempts
  claim if succeeds { result.point == point and result.retries < attempts }
  claim if succeeds { simulator.launch.calls.size == result.retries + 1 }

  scenario = @study.scenario_at(point)
  var attempt = 1
  loop {
    outcome = @run_once(scenario, attempt)
    if outcome is not :hung or attempt == attempts or tasks.is_canceled() {
      return Sample { point, retries: attempt - 1, outcome }
    }

    attempt += 1
  }
}

fn Sweep.run_once(self, scenario: Scenario, attempt: Int) -> Outcome {
  claim before simulator.launch(_, _, launched) {
    Journal.note_start(scenario: launched) returned _
  }

  @journal.note_start(scenario, attempt)
  run = simulator.launch(@program, @study, scenario)
  @journal.note_end(scenario, attempt, run)
  run.outcome
}

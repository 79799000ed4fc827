// Carries out a plan, with several simulators running at once.
part slots

import exec
import io
import system
import tasks
import ./earlier { Earlier, Judged }
import ./grid { Point, has_no_repeats }
import ./journal { Answer, Journal }
import ./plan { Attempts, Batch, Plan, Terms, is_settled, is_whole_sweep, match_count }
import ./samples { Outcome, Sample, has_answer, runs_of, total_runs }
import ./simulator
import ./study { Scenario, Study }

pub data Sweep {
  study: Study,
  program: Setting,
  journal: Journal,
  jobs: Int,
  earlier: Earlier? = none,  // This is none without --reuse.
}

pub type Ending = finished | interrupted | cannot_start(why: Text)

// `plan` has every sample, and `reused` has the earlier answers that some of them came from.
pub data Swept { plan: Plan, ending: Ending, reused: List<Frozen<Answer>> }

// Runs until the plan has nothing more to ask, or the task is canceled. Either way, the plan that's
// returned has every run that was made. It fails only if the journal can't be written.
pub fn Sweep.run(self) -> Swept {
  claim if succeeds {
    simulator.launch.calls.size + Journal.note_reuse.calls.size
      == result.plan.spent
      <= @study.budget
  }

  claim if succeeds { result.reused.size == Journal.note_reuse.calls.size }

  // A sweep that lost a line of its journal doesn't go on to its reports.
  claim if succeeds {
    Sweep.run_once never failed and Journal.note_reuse never failed
  }

  // The plan has just the samples that the runs and the reused answers gave.
  claim if succeeds {
    every sample in result.plan.sampled() { was_given(sample) }
  }

  claim if succeeds { has_all_given(result.plan.sampled()) }

  // Whatever `jobs` is, and however the runs overlap, the samples are those of one run at a time.
  spec terms = Terms {
    grid: @study.grid(),
    budget: @study.budget,
    attempts: @study.attempts,
    enough_matches: @study.enough_matches,
  }

  claim if succeeds and result.ending is :finished and is_stopped never returned true {
    is_whole_sweep(terms, result.plan.sampled())
  }

  // That leaves out a sweep that's stopped, so it mustn't stop without cause.
  claim if succeeds and result.ending is :interrupted { is_stopped returned true }
  claim if succeeds and result.ending is :cannot_start(why) {
    any sample in result.plan.sampled() { sample.outcome == :not_started(why) }
  }

  // However it ends, it never has more matches than were asked for.
  claim if succeeds and @study.enough_matches is some(enough) {
    match_count(result.plan.sampled()) <= enough
  }

  // One point's hang or crash never stops another's run. Nothing here races a task or gives it a
  // deadline, and only stop_other_runs cancels one. Sweep.run_side_by_side says when.
  claim never uses stop_other_runs except [Sweep.run_side_by_side]
  claim never uses tasks except [
    stop_other_runs,
    tasks.map,
    tasks.is_canceled,
    tasks.uncanceled,
    exec.run,
    io.File.sync,
  ]

  var progress = Plan.new(@study.grid(), @study.budget, @study.attempts, @study.enough_matches)
  var reused = List<Frozen<Answer>>()
  while progress.next_batch() is some(batch) {
    invariant if is_stopped never returned true { progress.is_on_course() }

    invariant every sample in progress.sampled() { was_given(sample) }

    made = @run_batch(batch, edit reused)
    progress.record(batch, made)
    for sample in made {
      if sample.outcome is :not_started(why) {
        return Swept { plan: progress, ending: :cannot_start(why), reused }
      }
    }

    if is_stopped() {
      return Swept { plan: progress, ending: :interrupted, reused }
    }
  }

  Swept { plan: progress, ending: :finished, reused }
}

spec fn was_given(sample: Sample) -> Bool {
  Sweep.reuse_answer returned sample or Sweep.run_with_retries returned sample
}

// Each sample that was given is here, and is of the point that it was asked for.
spec fn has_all_given(samples: [Sample]) -> Bool {
  every Sweep.reuse_answer(_, point, _) returned sample {
    samples.has(sample) and sample.point == point
  }
    and every Sweep.run_with_retries(_, point, _) returned sample {
      samples.has(sample) and sample.point == point
    }
}

// The samples are in the batch's order, whatever order they finish in. The answers that were reused
// are added to `reused`.
fn Sweep.run_batch(self, batch: Batch, edit reused: List<Frozen<Answer>>) -> List<Sample> {
  claim if succeeds {
    reused.size == old reused.size + Journal.note_reuse.calls.size
  }

  claim if succeeds {
    simulator.launch.calls.size + Journal.note_reuse.calls.size == total_runs(result)
  }

  claim if succeeds { total_runs(result) <= batch.points.size * batch.attempts }

  claim if succeeds {
    Sweep.run_once never failed and Journal.note_reuse never failed
  }

  // Each sample is of a point that was handed out, and no point has two.
  claim if succeeds { result.size <= batch.points.size }
  claim if succeeds {
    every sample in result { batch.points.has(sample.point) }
  }

  claim if succeeds and has_no_repeats(batch.points) {
    has_no_repeats(result.map(sample => sample.point))
  }

  // No point is skipped unless the sweep is stopped.
  claim if succeeds and is_stopped never returned true {
    result.map(sample => sample.point) == batch.points
      and every sample in result { is_settled(sample, batch.attempts) }
  }

  // The samples are just those that the runs and the reused answers gave.
  claim if succeeds {
    every sample in result {
      Sweep.reuse_answer returned sample
        or Sweep.run_with_retries(attempts: batch.attempts) returned sample
    }
  }

  claim if succeeds { has_all_given(result) }

  // Nothing is launched for a point that has an answer to reuse.
  claim before Sweep.run_with_retries(_, point, _) { @reusable_at(point) is none }

  // Tasks share one core, and writing out earlier answers can keep it busy for seconds. A simulator
  // would wait that long for its output to be read, while its timeout ran. So those answers go
  // first.
  slots = @fill_from_earlier(batch.points)
  reused.append(slots.filter_map(slot => slot.reused_answer()))
  launched = @run_side_by_side(waiting_points(slots), batch.attempts)
  made = fill_in(slots, launched)

  // This keeps the proof that no point is skipped from needing a long search.
  prove if is_stopped never returned true {
    every slot in made {
      slot is :filled(sample, _) and is_settled(sample, batch.attempts)
    }
  }

  proof keeps_points_apart(batch.points, made)
  made.filter_map(slot => slot.sample())
}

// Reuses the earlier answer at each point that has one, and leaves the other points waiting.
fn Sweep.fill_from_earlier(self, points: [Point]) -> List<Slot> {
  claim simulator.launch never called
  claim if succeeds { are_slots_of(result, points) }
  claim if succeeds { Journal.note_reuse never failed }
  claim if succeeds { Journal.note_reuse.calls.size == runs_in_slots(result) }
  claim if succeeds {
    result.filter_map(slot => slot.reused_answer()).size == runs_in_slots(result)
  }

  claim if succeeds {
    runs_in_slots(result) + waiting_points(result).size <= points.size
  }

  claim if succeeds {
    every slot in result {
      match slot {
        :waiting(point) => @reusable_at(point) is none
        :skipped(_) => is_stopped returned true
        :filled(sample, _) =>
          Sweep.reuse_answer returned sample and runs_of(sample) == 1 and has_answer(sample)
      }
    }
  }

  claim if succeeds {
    every Sweep.reuse_answer(_, point, judged) returned sample {
      result.has(:filled(sample, judged.answer)) and sample.point == point
    }
  }

  tasks.map(points, max_tasks: @jobs, point => {
    // A task that fails cancels the others, so only the journal may make it fail.
    claim if fails { Journal.note_reuse failed }

    judged = @reusable_at(point) else return Slot.waiting(point)
    if is_stopped() { return :skipped(point) }
    :filled(@reuse_answer(point, judged), judged.answer)
  })
}

fn Sweep.reusable_at(self, point: Point) -> read Judged? {
  (try @earlier).reusable_at(@study.place_at(point))
}

// An earlier answer takes the place of the first attempt, and is on the record like one.
fn Sweep.reuse_answer(self, point: Point, judged: Judged) -> Sample {
  proved require @reusable_at(point) == judged
  claim if succeeds {
    result == Sample { point, retries: 0, outcome: judged.outcome() }
  }

  claim if succeeds {
    Journal.note_reuse.calls.size == 1 and Journal.note_reuse returned _
  }

  claim before Journal.note_reuse(_, answer) {
    answer == judged.answer.value and answer.place == @study.place_at(point)
  }

  @journal.note_reuse(judged.answer.value)
  Sample { point, outcome: judged.outcome() }
}

// Runs the simulator at each point, with up to `jobs` of them at once.
fn Sweep.run_side_by_side(self, points: [Point], attempts: Attempts) -> List<Slot> {
  claim before Sweep.run_with_retries(_, point, _) { points.has(point) }
  claim Journal.note_reuse never called
  claim if succeeds { are_slots_of(result, points) }
  claim if succeeds { Sweep.run_once never failed }
  claim if succeeds { simulator.launch.calls.size == runs_in_slots(result) }
  claim if succeeds { runs_in_slots(result) <= points.size * attempts }

  claim if succeeds and is_stopped never returned true {
    every slot in result { slot is :filled(sample, _) and is_settled(sample, attempts) }
  }

  claim if succeeds {
    every slot in result {
      if slot is :filled(sample, _) { Sweep.run_with_retries(attempts: attempts) returned sample }
    }
  }

  claim if succeeds {
    every Sweep.run_with_retries(_, point, _) returned sample {
      result.has(:filled(sample, none)) and sample.point == point
    }
  }

  // The other runs are stopped only for a simulator that couldn't start.
  claim before stop_other_runs() {
    any Sweep.run_with_retries(_, _, _) returned sample { sample.outcome is :not_started(_) }
  }

  tasks.map(points, max_tasks: @jobs, point => {
    // A task that fails cancels the others too, so only the journal may make it fail.
    claim if fails { Journal.note_start failed or Journal.note_end failed }

    if is_stopped() { return Slot.skipped(point) }
    sample = @run_with_retries(point, attempts)

    // A machine that's short of processes would otherwise make the results depend on --jobs.
    if sample.outcome is :not_started(_) { stop_other_runs() }
    :filled(sample, none)
  })
}

// Only a hang is retried. A simulator that reports a failure would report it again.
fn Sweep.run_with_retries(self, point: Point, attempts: Attempts) -> Sample {
  claim before Sweep.run_once(_, _, _) {
    Sweep.run_once never called or last Sweep.run_once returned :hung
  }

  // The attempts are numbered from 1, and each is of this point.
  claim before Sweep.run_once(_, scenario, attempt) {
    scenario == @study.scenario_at(point) and attempt == Sweep.run_once.calls.size + 1
  }

  claim if succeeds {
    last Sweep.run_once returned outcome and result.outcome == outcome
  }

  claim if succeeds { Sweep.run_once never failed }
  claim if succeeds and is_stopped never returned true { is_settled(result, attempts) }
  claim simulator.launch.calls.size <= attempts
  claim if succeeds { result.point == point and runs_of(result) <= attempts }
  claim if succeeds { simulator.launch.calls.size == runs_of(result) }

  scenario = @study.scenario_at(point)
  var attempt = 1
  loop {
    invariant 1 <= attempt <= attempts
    invariant simulator.launch.calls.size == attempt - 1
      and Sweep.run_once.calls.size == attempt - 1

    outcome = @run_once(scenario, attempt)
    if outcome is not :hung or attempt == attempts or is_stopped() {
      return Sample { point, retries: attempt - 1, outcome }
    }

    attempt += 1
  }
}

fn Sweep.run_once(self, scenario: Scenario, attempt: Int) -> Outcome {
  claim before simulator.launch(_, _, launched) {
    Journal.note_start(scenario: launched, attempt: attempt) returned _
  }

  // Every launch is followed by its closing line, unless that can't be written.
  claim after simulator.launch(_, _, launched) returned run {
    Journal.note_end(scenario: launched, attempt: attempt, run: run) called
  }

  claim simulator.launch.calls.size <= 1
  claim if succeeds {
    simulator.launch.calls.size == 1 and Journal.note_end returned _
  }

  claim Journal.note_start.calls.size <= 1 and Journal.note_end.calls.size <= 1
  claim if succeeds {
    any simulator.launch(_, study, launched) returned run {
      study == @study and launched == scenario and result == run.outcome
    }
  }

  @journal.note_start(scenario, attempt)
  run = simulator.launch(@program, @study, scenario)
  @journal.note_end(scenario, attempt, run)
  run.outcome
}

// This and is_stopped are functions of their own so that claims can name them.
fn stop_other_runs() { tasks.cancel_siblings() }

// True after a signal, or once another point's simulator couldn't start.
fn is_stopped() -> Bool { tasks.is_canceled() }

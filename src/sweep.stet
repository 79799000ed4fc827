// Carries out a plan, with several simulators running at once.
import exec
import io
import system
import tasks
import ./earlier { Earlier, Judged }
import ./grid { Point, has_no_repeats }
import ./journal { Journal }
import ./plan { Attempts, Batch, Plan, Terms, is_settled, is_whole_sweep, match_count }
import ./samples { Outcome, Sample, runs_of, total_runs }
import ./simulator
import ./study { Scenario, Study }

pub data Sweep {
  study: Study,
  program: Setting,
  journal: Journal,
  jobs: Int,
  earlier: Earlier? = none,  // This is none without --reuse.
}

pub type Ending = finished | interrupted | cannot_start(why: Text)

// Runs until the plan has nothing more to ask, or the task is canceled. Either way, the plan that's
// returned has every run that was made. It fails only if the journal can't be written.
pub fn Sweep.run(self) -> (Plan, Ending) {
  claim if succeeds {
    simulator.launch.calls.size + Journal.note_reuse.calls.size == result.0.spent <= @study.budget
  }

  // A sweep that lost a line of its journal doesn't go on to its reports.
  claim if succeeds {
    Sweep.run_once never failed and Journal.note_reuse never failed
  }

  // The plan has just the samples that the runs gave.
  claim if succeeds {
    every _, sample in result.0.sampled { Sweep.run_point returned sample }
  }

  claim if succeeds {
    every Sweep.run_point(_, point, _) returned sample { result.0.sampled.get(point) == sample }
  }

  // Whatever `jobs` is, and however the runs overlap, the samples are those of one run at a time.
  spec terms = Terms {
    grid: @study.grid(),
    budget: @study.budget,
    attempts: @study.attempts,
    enough_matches: @study.enough_matches,
  }

  claim if succeeds and result.1 is :finished and is_stopped never returned true {
    is_whole_sweep(terms, result.0.sampled.values())
  }

  // That leaves out a sweep that's stopped, so it mustn't stop without cause.
  claim if succeeds and result.1 is :interrupted { is_stopped returned true }
  claim if succeeds and result.1 is :cannot_start(why) {
    any _, sample in result.0.sampled { sample.outcome == :not_started(why) }
  }

  // However it ends, it never has more matches than were asked for.
  claim if succeeds and @study.enough_matches is some(enough) {
    match_count(result.0.sampled.values()) <= enough
  }

  // One point's hang or crash never stops another's run. Nothing here races a task or gives it a
  // deadline, and only stop_other_runs cancels one. Sweep.run_points says when it may.
  claim never uses stop_other_runs except [Sweep.run_points]
  claim never uses tasks except [
    stop_other_runs,
    tasks.map,
    tasks.is_canceled,
    tasks.uncanceled,
    exec.run,
    io.File.sync,
  ]

  var progress = Plan.new(@study.grid(), @study.budget, @study.attempts, @study.enough_matches)
  while progress.next_batch() is some(batch) {
    invariant if is_stopped never returned true { progress.is_on_course() }

    // The plan has only what the runs gave, and all of it.
    invariant every _, sample in progress.sampled { Sweep.run_point returned sample }
    invariant every Sweep.run_point(_, point, _) returned sample {
      progress.sampled.get(point) == sample
    }

    made = @run_batch(batch)
    progress.record(batch, made)
    for sample in made {
      if sample.outcome is :not_started(why) { return (progress, :cannot_start(why)) }
    }

    if is_stopped() { return (progress, :interrupted) }
  }

  (progress, :finished)
}

// The samples are in the batch's order, whatever order they finish in.
fn Sweep.run_batch(self, batch: Batch) -> List<Sample> {
  claim if succeeds {
    simulator.launch.calls.size + Journal.note_reuse.calls.size == total_runs(result)
  }

  claim if succeeds { total_runs(result) <= batch.points.size * batch.attempts }

  claim if succeeds {
    Sweep.run_once never failed and Journal.note_reuse never failed
  }

  // Each sample is of a point that was handed out, and no point has two.
  claim if succeeds { result.size <= batch.points.size }
  claim if succeeds {
    every sample in result { batch.points.has(sample.point) }
  }

  claim if succeeds and has_no_repeats(batch.points) {
    has_no_repeats(result.map(sample => sample.point))
  }

  // No point is skipped unless the sweep is stopped.
  claim if succeeds and is_stopped never returned true {
    result.map(sample => sample.point) == batch.points
      and every sample in result { is_settled(sample, batch.attempts) }
  }

  // The samples are just those that the runs gave.
  claim if succeeds {
    every sample in result { Sweep.run_point(attempts: batch.attempts) returned sample }
  }

  claim if succeeds {
    every Sweep.run_point(_, point, _) returned sample {
      result.has(sample) and sample.point == point
    }
  }

  // Tasks share one core, and writing out earlier answers can keep it busy for seconds. A simulator
  // would wait that long for its output to be read, while its timeout ran. So those answers go
  // first.
  reused = @run_points(batch.points.filter(point => @can_reuse(point)), batch.attempts)
  launched = @run_points(batch.points.filter(point => not @can_reuse(point)), batch.attempts)
  made = @in_order(batch.points, reused, launched)

  // This keeps the proof that no point is skipped from needing a long search.
  prove if is_stopped never returned true {
    every slot in made { slot is some(sample) and is_settled(sample, batch.attempts) }
  }

  proof keeps_points_apart(batch.points, made)
  made.filter_map(sample => sample)
}

// Has a sample for each point, or none if the sweep was stopped before its turn.
fn Sweep.run_points(self, points: [Point], attempts: Attempts) -> List<Sample?> {
  claim if succeeds { are_slots_of(result, points) }
  claim if succeeds {
    simulator.launch.calls.size + Journal.note_reuse.calls.size
      == runs_in_slots(result)
      <= points.size * attempts
  }

  claim if succeeds {
    Sweep.run_once never failed and Journal.note_reuse never failed
  }

  claim if succeeds and is_stopped never returned true {
    every slot in result { slot is some(sample) and is_settled(sample, attempts) }
  }

  claim if succeeds {
    every slot in result {
      if slot is some(sample) { Sweep.run_point(attempts: attempts) returned sample }
    }
  }

  claim if succeeds {
    every Sweep.run_point(_, point, _) returned sample {
      result.has(sample) and sample.point == point
    }
  }

  // The other runs are stopped only for a simulator that couldn't start.
  claim before stop_other_runs() {
    any Sweep.run_point(_, _, _) returned sample { sample.outcome is :not_started(_) }
  }

  tasks.map(points, max_tasks: @jobs, point => {
    // A task that fails cancels the others too, so only the journal may make it fail.
    claim if fails {
      Journal.note_start failed or Journal.note_end failed or Journal.note_reuse failed
    }

    if is_stopped() { return none }
    sample = @run_point(point, attempts)

    // A machine that's short of processes would otherwise make the results depend on --jobs.
    if sample.outcome is :not_started(_) { stop_other_runs() }
    some(sample)
  })
}

spec fn are_slots_of(made: [Sample?], points: [Point]) -> Bool {
  made.size == points.size and every at, slot in made {
    if slot is some(sample) { sample.point == points[at] }
  }
}

spec fn runs_in_slots(made: [Sample?]) -> Int {
  made.sum(slot => if slot is some(sample) { runs_of(sample) } else { 0 })
}

// Puts the two kinds of sample back in the order of the points.
fn Sweep.in_order(self, points: [Point], reused: [Sample?], launched: [Sample?]) -> List<Sample?> {
  proved require are_slots_of(reused, points.filter(point => @can_reuse(point)))
  proved require are_slots_of(launched, points.filter(point => not @can_reuse(point)))
  claim are_slots_of(result, points)
  claim runs_in_slots(result) == runs_in_slots(reused) + runs_in_slots(launched)
  claim every slot: Sample? { result.has(slot) == (reused.has(slot) or launched.has(slot)) }

  var made = List<Sample?>(), reuses = 0
  for at, point in points {
    invariant reuses == points[..at].filter(each => @can_reuse(each)).size
    invariant at - reuses == points[..at].filter(each => not @can_reuse(each)).size
    invariant reuses <= reused.size and at - reuses <= launched.size
    invariant are_slots_of(made, points[..at])
    invariant runs_in_slots(made)
      == runs_in_slots(reused[..reuses]) + runs_in_slots(launched[..at - reuses])
    invariant every slot: Sample? {
      made.has(slot) == (reused[..reuses].has(slot) or launched[..at - reuses].has(slot))
    }

    prove points == points[..at] + [point] + points[at + 1..]
    if @can_reuse(point) {
      prove points.filter(each => @can_reuse(each))[reuses] == point
      made.push(reused[reuses])
      reuses += 1
    } else {
      prove points.filter(each => not @can_reuse(each))[at - reuses] == point
      made.push(launched[at - reuses])
    }
  }

  made
}

// Leaving out the points that were skipped adds no point, and repeats none.
proof fn keeps_points_apart(points: [Point], made: [Sample?]) {
  require are_slots_of(made, points)
  claim total_runs(made.filter_map(slot => slot)) == runs_in_slots(made)
  claim every sample in made.filter_map(slot => slot) { points.has(sample.point) }
  claim if has_no_repeats(points) {
    has_no_repeats(made.filter_map(slot => slot).map(sample => sample.point))
  }

  claim if every slot in made { slot is not none } {
    made.filter_map(slot => slot).map(sample => sample.point) == points
  }

  if made.size > 0 {
    keeps_points_apart(points[..made.size - 1], made[..made.size - 1])
  }
}

// Only a hang is retried. A simulator that reports a failure would report it again.
fn Sweep.run_point(self, point: Point, attempts: Attempts) -> Sample {
  claim before Sweep.run_once(_, _, _) {
    Sweep.run_once never called or last Sweep.run_once returned :hung
  }

  // The attempts are numbered from 1, and each is of this point.
  claim before Sweep.run_once(_, scenario, attempt) {
    scenario == @study.scenario_at(point) and attempt == Sweep.run_once.calls.size + 1
  }

  claim if succeeds and @reusable_at(point) is none {
    Journal.note_reuse never called
      and last Sweep.run_once returned outcome
      and result.outcome == outcome
  }

  // An earlier answer takes the place of the first attempt, and is on the record like one.
  claim if @reusable_at(point) is not none { simulator.launch never called }
  claim if succeeds and @reusable_at(point) is some(judged) {
    result == Sample { point, retries: 0, outcome: judged.outcome() }
      and Journal.note_reuse returned _
  }

  claim before Journal.note_reuse(_, answer) {
    answer.place == @study.place_at(point) and @reusable_at(point)?.answer.value == answer
  }

  claim if succeeds {
    Sweep.run_once never failed and Journal.note_reuse never failed
  }

  claim if succeeds and is_stopped never returned true { is_settled(result, attempts) }
  claim simulator.launch.calls.size <= attempts
  claim if succeeds { result.point == point and runs_of(result) <= attempts }
  claim if succeeds {
    simulator.launch.calls.size + Journal.note_reuse.calls.size == runs_of(result)
  }

  scenario = @study.scenario_at(point)
  if @reusable_at(point) is some(judged) {
    @journal.note_reuse(judged.answer.value)
    return Sample { point, outcome: judged.outcome() }
  }

  var attempt = 1
  loop {
    invariant 1 <= attempt <= attempts
    invariant simulator.launch.calls.size == attempt - 1
      and Sweep.run_once.calls.size == attempt - 1

    outcome = @run_once(scenario, attempt)
    if outcome is not :hung or attempt == attempts or is_stopped() {
      return Sample { point, retries: attempt - 1, outcome }
    }

    attempt += 1
  }
}

fn Sweep.can_reuse(self, point: Point) -> Bool { @reusable_at(point) is not none }

fn Sweep.reusable_at(self, point: Point) -> read Judged? {
  (try @earlier).reusable_at(@study.place_at(point))
}

fn Sweep.run_once(self, scenario: Scenario, attempt: Int) -> Outcome {
  claim before simulator.launch(_, _, launched) {
    Journal.note_start(scenario: launched, attempt: attempt) returned _
  }

  // Every launch is followed by its closing line, unless that can't be written.
  claim after simulator.launch(_, _, launched) returned run {
    Journal.note_end(scenario: launched, attempt: attempt, run: run) called
  }

  claim simulator.launch.calls.size <= 1
  claim if succeeds {
    simulator.launch.calls.size == 1 and Journal.note_end returned _
  }

  claim Journal.note_start.calls.size <= 1 and Journal.note_end.calls.size <= 1
  claim if succeeds {
    any simulator.launch(_, study, launched) returned run {
      study == @study and launched == scenario and result == run.outcome
    }
  }

  @journal.note_start(scenario, attempt)
  run = simulator.launch(@program, @study, scenario)
  @journal.note_end(scenario, attempt, run)
  run.outcome
}

// This and is_stopped are functions of their own so that claims can name them.
fn stop_other_runs() { tasks.cancel_siblings() }

// True after a signal, or once another point's simulator couldn't start.
fn is_stopped() -> Bool { tasks.is_canceled() }

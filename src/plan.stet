// Chooses the points to run, and keeps the sweep within its budget.
//
// Points are run in batches, and a batch is chosen only when the one before it is complete. Every
// point in a batch has its retries set aside, so the points never race for the last of the budget.
// Nor has a batch more points than there are matches still to find, so no run follows the last one.
// The sweep therefore makes exactly the runs that it would make one at a time (see order.stet).
part order

import ./grid { Grid, Point, has_no_repeats }
import ./regions { Region, Surveyor, due_among, regions_for }
import ./samples { Outcome, Sample, has_full_fit, has_sample_at, runs_of, total_runs }

pub type Attempts = Size where it >= 1
pub type EnoughMatches = Int where it >= 1

// Points that may run side by side, each of them up to `attempts` times.
pub data Batch { points: List<Point>, attempts: Attempts }

pub type Plan {
  pub readonly grid: Grid,
  pub readonly budget: Size,
  attempts: Attempts,
  enough_matches: EnoughMatches?,
  pub readonly spent: Size = 0,
  matched: Size = 0,
  // This holds the samples, in the order in which they were chosen.
  surveyor: Surveyor,
  // The points that the latest survey asked for. The first `done` have had their turn.
  round: List<Point> = [],
  done: Size = 0,
}
  claim @spent <= @budget
  claim has_no_repeats(@sampled().map(sample => sample.point))
  claim @surveyor.grid == @grid
  claim @done <= @round.size
  claim every at in @done..@round.size { not has_sample_at(@sampled(), @round[at]) }
  claim has_no_repeats(@round)
  claim @spent == total_runs(@sampled())
  claim @matched == match_count(@sampled())
  claim if @enough_matches is some(enough) { @matched <= enough }
  // A point's result is never replaced or dropped.
  claim every method { (old self).sampled().is_prefix_of(@sampled()) }

pub spec fn Plan.sampled(self) -> [Sample] { @surveyor.samples() }

pub fn Plan.new(
  grid: Grid,
  budget: Size,
  attempts: Attempts,
  enough_matches: EnoughMatches? = none,
) -> Plan {
  claim result.is_on_course()

  Plan { grid, budget, attempts, enough_matches, surveyor: Surveyor.new(grid) }
}

pub fn Plan.samples(self) -> List<Sample> { @surveyor.list_samples() }

pub fn Plan.regions(edit self) -> List<Region> {
  claim result == regions_for(@grid, @sampled())

  @surveyor.regions()
}

pub fn Plan.waiting(self) -> [Point] { @round[@done..] }

// Returns none when the budget is spent, enough samples match, or there's nothing left to refine.
pub fn Plan.next_batch(edit self) -> Batch? {
  // Even if every run in the batch hangs, the budget covers it.
  claim if result is some(batch) { @spent + batch.points.size * batch.attempts <= @budget }

  // Even if every run in the batch matches, none is made after there are enough.
  claim if result is some(batch) { @has_room_for(batch.points.size) }

  // No point is handed out twice, though several cells may want it.
  claim if result is some(batch) {
    every at, point in batch.points {
      not has_sample_at(@sampled(), point)
        and every earlier in 0..at { batch.points[earlier] != point }
    }
  }

  claim if (old self).is_on_course() { @is_on_course() }

  // The plan stops only where a sweep of one run at a time would.
  claim if (old self).is_on_course() and result is none { is_whole_sweep(@terms(), @sampled()) }

  claim if result is none and @spent < @budget and @enough_matches != @matched {
    every region in regions_for(@grid, @sampled()) { region.verdict is not :unfinished }
  }

  claim if result is some(batch) {
    batch.points.size > 0
      and batch.points.is_prefix_of(@waiting())
      and batch.attempts == min(@attempts, @budget - @spent)
  }

  runs_left = @budget - @spent
  if runs_left == 0 or @enough_matches == @matched { return none }
  if @waiting().is_empty() {
    @round = next_round(edit @surveyor)
    @done = 0
  }

  if @waiting().is_empty() { return none }

  attempts = min(@attempts, runs_left)
  var room = runs_left / attempts
  if @enough_matches is some(enough) { room = min(room, enough - @matched) }
  Batch { points: copy @waiting().first_items(room), attempts }
}

// Takes the samples of the latest batch, in the batch's order. If the sweep was stopped, some of
// its points may have none.
pub fn Plan.record(edit self, batch: Batch, samples: [Sample]) {
  proved require batch.points.is_prefix_of(@waiting())
  proved require @has_room_for(samples.size)
  proved require every sample in samples { batch.points.has(sample.point) }
  proved require @spent + total_runs(samples) <= @budget
  proved require every sample in samples { not has_sample_at(@sampled(), sample.point) }
  proved require has_no_repeats(samples.map(sample => sample.point))
  claim @sampled() == (old self).sampled() + samples
  claim @spent == old @spent + total_runs(samples)
  claim if (old self).is_on_course()
      and (old self).expects(samples)
      and samples.size == batch.points.size {
    @is_on_course()
  }

  spec start = self
  for at, sample in samples {
    invariant @sampled() == (old self).sampled() + samples[..at]
    invariant @surveyor.grid == @grid
    invariant @matched == old @matched + match_count(samples[..at])

    @surveyor.add(sample)
    @spent += sample.run_count()
    if sample.matches() { @matched += 1 }
  }

  @done += batch.points.size
  proof if start.is_on_course() and start.expects(samples) {
    batch_is_one_at_a_time(@terms(), start.sampled(), samples, samples.size)
  }
}

fn next_round(edit surveyor: Surveyor) -> List<Point> {
  spec samples = (old surveyor).samples()
  spec regions = regions_for(old surveyor.grid, samples)

  claim surveyor.grid == old surveyor.grid and surveyor.samples() == samples
  claim result == round_after(surveyor.grid, samples)
  claim has_no_repeats(result)
  claim every point in result {
    every sample in samples { sample.point != point }
  }

  // A round has all the points that the regions which are due want, and no others.
  claim every point: Point {
    result.has(point) == any region in due_among(regions) { region.wanted.has(point) }
  }

  // No region waits for good.
  claim if result.is_empty() {
    every region in regions { region.verdict is not :unfinished }
  }

  points_wanted_by(surveyor.due_regions())
}

// The largest cells come first, so a budget that runs out leaves the smallest ones unfinished.
fn points_wanted_by(due: [Region]) -> List<Point> {
  claim has_no_repeats(result)
  claim every point: Point {
    result.has(point) == any region in due { region.wanted.has(point) }
  }

  claim if any region in due { region.wanted.size > 0 } { result.size > 0 }

  Set.of(due.sorted_by(region => -region.cell.extent()).flat_map(region => region.wanted)).keys()
}

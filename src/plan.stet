// Chooses the points to run, and keeps the sweep within its budget.
//
// Points are run in batches, and a batch is chosen only when the one before it is complete. Every
// point in a batch has its retries set aside, so the points never race for the last of the budget.
// The sweep therefore makes exactly the runs that it would make one at a time.
import ./grid { Cell, Grid, Point, has_no_repeats }
import ./regions { Region, survey }
import ./samples { Sample }

pub type Attempts = Size where it >= 1

// Points that may run side by side, each of them up to `attempts` times.
pub data Batch { points: List<Point>, attempts: Attempts }

pub type Plan {
  grid: Grid,
  pub readonly budget: Size,
  attempts: Attempts,
  pub readonly spent: Size = 0,
  // In the order in which they were chosen.
  pub readonly sampled: Map<Point, Sample> = Map(),
  // The points that the latest survey asked for, and that haven't been run yet.
  waiting: Set<Point> = Set(),
}
  claim @spent <= @budget
  claim every point, sample in @sampled { sample.point == point }
  claim every point in @waiting { not @sampled.has(point) }
  claim @spent == @sampled.values().sum(sample => sample.retries + 1)
  // A point's result is never replaced or dropped.
  claim every method {
    every point, sample in old @sampled { @sampled.get(point) == sample }
  }

pub fn Plan.new(grid: Grid, budget: Size, attempts: Attempts) -> Plan {
  Plan { grid, budget, attempts }
}

pub fn Plan.samples(self) -> List<Sample> { @sampled.values() }

pub fn Plan.regions(self) -> List<Region> { survey(@grid, @samples()) }

// Returns none when the budget is spent, or there's nothing left to refine.
pub fn Plan.next_batch(edit self) -> Batch? {
  // Even if every run in the batch hangs, the budget covers it.
  claim if result is some(batch) { @spent + batch.points.size * batch.attempts <= @budget }

  // No point is handed out twice, though several cells may want it.
  claim if result is some(batch) {
    every at, point in batch.points {
      not @sampled.has(point) and every earlier in 0..at { batch.points[earlier] != point }
    }
  }

  runs_left = @budget - @spent
  if runs_left == 0 { return none }
  if @waiting.is_empty() { @waiting = wanted_points(@regions()) }
  if @waiting.is_empty() { return none }

  attempts = min(@attempts, runs_left)
  Batch { points: copy @waiting.keys().first_items(runs_left / attempts), attempts }
}

// Takes the samples of the latest batch, in the batch's order.
pub fn Plan.record(edit self, samples: [Sample]) {
  proved require @spent + samples.sum(sample => sample.retries + 1) <= @budget
  proved require every sample in samples { not @sampled.has(sample.point) }
  proved require has_no_repeats(samples.map(sample => sample.point))
  claim @sampled.values() == (old @sampled).values() + samples
  claim @spent == old @spent + samples.sum(sample => sample.retries + 1)
  claim every sample in samples { @sampled.get(sample.point) == sample }
  claim every point, sample in @sampled {
    (old @sampled).get(point) == sample or samples.has(sample)
  }

  claim every point, sample in old @sampled { @sampled.get(point) == sample }

  for at, sample in samples {
    invariant @sampled.values() == (old @sampled).values() + samples[..at]
    invariant every later in at..samples.size { not @sampled.has(samples[later].point) }

    @sampled[sample.point] = sample
    @spent += sample.run_count()
  }

  @waiting.retain(point => not @sampled.has(point))
}

// The largest cells come first, so a budget that runs out leaves the smallest ones unfinished.
fn wanted_points(regions: [Region]) -> Set<Point> {
  unfinished = regions.filter(region => region.verdict is :unfinished)
  Set.of(unfinished.sorted_by(region => -extent(region.cell)).flat_map(region => region.wanted))
}

fn extent(cell: Cell) -> Int {
  cell.speed.width() + cell.grip.width() + cell.reaction.width()
}

// Proves that the order in which runs finish can't change a sweep.
//
// It describes a sweep that makes one run at a time, with no batches, tasks or clock. Sweep.run
// claims that its samples are such a sweep, and `same_answers_same_sweep` that there's just one.
part of plan

pub spec data Terms { grid: Grid, budget: Int, attempts: Int, enough_matches: Int? }

pub spec fn Plan.terms(self) -> Terms {
  Terms { grid: @grid, budget: @budget, attempts: @attempts, enough_matches: @enough_matches }
}

spec fn unspent(terms: Terms, made: [Sample]) -> Int { terms.budget - total_runs(made) }

pub spec fn match_count(made: [Sample]) -> Int { made.count(sample => has_full_fit(sample)) }

spec fn has_enough(terms: Terms, made: [Sample]) -> Bool {
  terms.enough_matches is some(enough) and match_count(made) >= enough
}

// A round depends only on the samples so far, and not on how the surveyor came by them. No real
// list is too long for points_wanted_by.
spec fn round_after(grid: Grid, made: [Sample]) -> [Point] {
  due = due_among(regions_for(grid, made))
  if due.size <= Size.max_items() { points_wanted_by(due) } else { [] }
}

// The points that are to be run after `made`, in order. A new round begins when one is used up.
spec fn queue(grid: Grid, made: [Sample]) -> [Point] {
  if made.size > 0 {
    earlier = queue(grid, made[..made.size - 1])
    if earlier.size > 1 { return earlier[1..] }
  }

  round_after(grid, made)
}

// The point was tried until it stopped hanging or had no attempts left, and no more than that.
pub spec fn is_settled(sample: Sample, attempts: Int) -> Bool {
  runs_of(sample) <= attempts and (sample.outcome is not :hung or runs_of(sample) == attempts)
}

spec fn comes_next(terms: Terms, made: [Sample], sample: Sample) -> Bool {
  not has_enough(terms, made)
    and queue(terms.grid, made).first() == sample.point
    and is_settled(sample, min(terms.attempts, unspent(terms, made)))
}

spec fn is_start_of_sweep(terms: Terms, made: [Sample]) -> Bool {
  every at in 0..made.size { comes_next(terms, made[..at], made[at]) }
}

pub spec fn is_whole_sweep(terms: Terms, made: [Sample]) -> Bool {
  is_start_of_sweep(terms, made)
    and (unspent(terms, made) == 0 or has_enough(terms, made) or queue(terms.grid, made).size == 0)
}

spec fn outcome_of_run(sample: Sample, earlier_runs: Int) -> Outcome {
  if earlier_runs < sample.retries { :hung } else { sample.outcome }
}

// Wherever both sweeps made the same attempt at the same point, it ended in the same way.
spec fn have_same_answers(first: [Sample], second: [Sample]) -> Bool {
  every one in first {
    every other in second {
      if one.point == other.point {
        every run in 0..=min(one.retries, other.retries) {
          outcome_of_run(one, run) == outcome_of_run(other, run)
        }
      }
    }
  }
}

pub proof fn same_answers_same_sweep(terms: Terms, first: [Sample], second: [Sample]) {
  require is_whole_sweep(terms, first) and is_whole_sweep(terms, second)
  require have_same_answers(first, second)
  claim first == second

  count = min(first.size, second.size)
  start_alike(terms, terms, first, second, count)
  if count < first.size { prove comes_next(terms, first[..count], first[count]) }
  if count < second.size { prove comes_next(terms, second[..count], second[count]) }
}

// A sweep with enough_matches is the start of the sweep without it. If it's any shorter, it has
// enough matches.
pub proof fn enough_only_cuts_short(terms: Terms, short: [Sample], whole: [Sample]) {
  spec unlimited = Terms { ..terms, enough_matches: none }

  require is_whole_sweep(terms, short) and is_whole_sweep(unlimited, whole)
  require have_same_answers(short, whole)

  claim short.is_prefix_of(whole)
  claim short == whole or has_enough(terms, short)
  claim if not has_enough(terms, whole) { short == whole }

  count = min(short.size, whole.size)
  start_alike(terms, unlimited, short, whole, count)
  if count < short.size { prove comes_next(terms, short[..count], short[count]) }
}

proof fn start_alike(terms: Terms, other: Terms, first: [Sample], second: [Sample], count: Int) {
  require other == Terms { ..terms, enough_matches: other.enough_matches }
  require is_start_of_sweep(terms, first) and is_start_of_sweep(other, second)
  require have_same_answers(first, second) and 0 <= count <= min(first.size, second.size)
  claim first[..count] == second[..count]
  decreases count

  if count == 0 { return }
  start_alike(terms, other, first, second, count - 1)

  // After the same samples, both sweeps run the same point with the same attempts, so they get the
  // same answers and stop retrying together.
  prove first[count - 1] == second[count - 1]
}

// The plan has done just what a sweep of one run at a time would have. Between rounds, it may not
// have surveyed yet.
pub spec fn Plan.is_on_course(self) -> Bool {
  made = @sampled()
  is_start_of_sweep(@terms(), made)
    and queue(@grid, made)
      == if @waiting().is_empty() { round_after(@grid, made) } else { @waiting() }
}

// This many more matches wouldn't be more than enough.
pub spec fn Plan.has_room_for(self, count: Int) -> Bool {
  if @enough_matches is some(enough) { @matched + count <= enough } else { true }
}

// The samples are those of a batch that the plan could hand out now, and none was cut short.
pub spec fn Plan.expects(self, samples: [Sample]) -> Bool {
  attempts = min(@attempts, @budget - @spent)
  0 < samples.size <= @waiting().size
    and samples.size * attempts <= @budget - @spent
    and every at, sample in samples {
      sample.point == @waiting()[at] and is_settled(sample, attempts)
    }
}

// Running a batch is like running its first `count` points one at a time, as their retries were set
// aside and only the last of them can make enough matches.
proof fn batch_is_one_at_a_time(terms: Terms, made: [Sample], samples: [Sample], count: Int) {
  spec waiting = queue(terms.grid, made)
  spec attempts = min(terms.attempts, unspent(terms, made))
  spec so_far = made + samples[..count]

  require 0 <= count <= samples.size <= waiting.size and is_start_of_sweep(terms, made)
  require made.size + samples.size <= Size.max_items()
  require samples.size * attempts <= unspent(terms, made)
  require if terms.enough_matches is some(enough) { match_count(made) + samples.size <= enough }
  require every at, sample in samples {
    sample.point == waiting[at] and is_settled(sample, attempts)
  }

  claim is_start_of_sweep(terms, so_far)
  claim unspent(terms, made) - count * attempts <= unspent(terms, so_far) <= unspent(terms, made)
  claim match_count(so_far) <= match_count(made) + count
  claim if count < waiting.size { queue(terms.grid, so_far) == waiting[count..] }
  claim if count == waiting.size > 0 {
    queue(terms.grid, so_far) == round_after(terms.grid, so_far)
  }

  decreases count

  if count == 0 { return }
  batch_is_one_at_a_time(terms, made, samples, count - 1)
}

// What's known about the points that were run.
import ./evidence { Reading, Side }
import ./grid { Point }

// How one run ended. Only an answer says anything about the scenario.
pub type Outcome =
  | answered(List<Reading>)
  | hung
  | failed(why: Text)
  | not_started(why: Text)
  | interrupted

pub fn Outcome.matches(self) -> Bool {
  self is :answered(readings) and readings.all(reading => reading.side is :within)
}

// The word for this outcome in the journal and the reports.
pub fn Outcome.label(self) -> Str {
  match self {
    :answered(_) => if @matches() { "matches" } else { "contradicts" }
    :hung => "hung"
    :failed(_) => "failed"
    :not_started(_) => "not_started"
    :interrupted => "interrupted"
  }
}

// Why the run gave no answer, or none if it gave one.
pub fn Outcome.why(self) -> Text? {
  match self {
    :answered(_) => none
    :hung => "it didn't finish within timeout_seconds"
    :failed(why) | :not_started(why) => why
    :interrupted => "the sweep was stopped"
  }
}

// A point's runs: `retries` that hung, and then the last one, which ended with `outcome`.
pub data Sample { point: Point, retries: Size = 0, outcome: Outcome }

pub fn Sample.run_count(self) -> Int { @retries + 1 }

pub fn Sample.is_due_a_retry(self, attempts: Int) -> Bool {
  @outcome is :hung and @run_count() < attempts
}

pub fn Sample.is_answered(self) -> Bool { @outcome is :answered(_) }

pub fn Sample.matches(self) -> Bool { @outcome.matches() }

pub fn Sample.contradicts(self) -> Bool { @is_answered() and not @matches() }

// Claims count runs with these two, so that a slip in Sample.run_count can't change them too.
pub spec fn runs_of(sample: Sample) -> Int { sample.retries + 1 }

pub spec fn total_runs(samples: [Sample]) -> Int { samples.sum(sample => runs_of(sample)) }

pub spec fn has_sample_at(samples: [Sample], point: Point) -> Bool {
  any sample in samples { sample.point == point }
}

pub spec fn has_answer(sample: Sample) -> Bool { sample.outcome is :answered(_) }

pub spec fn has_miss(sample: Sample) -> Bool {
  sample.outcome is :answered(readings) and any reading in readings { reading.side is not :within }
}

pub spec fn has_full_fit(sample: Sample) -> Bool {
  sample.outcome is :answered(readings) and every reading in readings { reading.side is :within }
}

// One way to contradict the evidence: the measurement at a position in it, and a side.
pub data Miss { measurement: Size, side: Side }

pub spec fn shows(sample: Sample, miss: Miss) -> Bool {
  miss.side is not :within
    and sample.outcome is :answered(readings)
    and miss.measurement < readings.size
    and readings[miss.measurement].side == miss.side
}

// Every sample that has an answer misses in this same way.
pub spec fn all_show(samples: [Sample], miss: Miss) -> Bool {
  every sample in samples {
    if has_answer(sample) { shows(sample, miss) }
  }
}

// Whether some samples match and others contradict, or they contradict with no reason in common.
// One skid that's too short and another that's too long disagree, as a match may lie between them.
pub fn disagree(samples: [Sample]) -> Bool {
  claim if result {
    any sample in samples { has_miss(sample) }
  }

  claim if result {
    every miss: Miss { not all_show(samples, miss) }
  }

  claim if not result and any sample in samples { has_miss(sample) } {
    any miss: Miss { all_show(samples, miss) }
  }

  first = samples.first_where(sample => sample.contradicts()) else return false
  :answered(readings) = first.outcome else panic("a sample that contradicts has an answer")
  for at, reading in readings {
    if reading.side is :within { continue }
    is_common = samples.all(sample => {
      if sample.outcome is :answered(others) { others[at].side == reading.side } else { true }
    })

    prove is_common == all_show(samples, Miss { measurement: at, side: reading.side })
    if is_common { return false }
  }

  true
}

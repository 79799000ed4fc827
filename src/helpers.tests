import exec { Script }
import ./earlier { Earlier }
import ./evidence { Amount, Reading, Side }
import ./grid { Cell, Grid, Point, Span, Steps }
import ./journal { Answer }
import ./plan { Attempts, Plan }
import ./regions { Region, Surveyor }
import ./samples { Outcome, Sample }
import ./study { Place, Study }

pub fn point(speed: Size, grip: Size = 0, reaction: Size = 0) -> Point {
  Point { speed, grip, reaction }
}

// A grid that ends at `last`, with the same coarse step along every axis.
pub fn grid_to(last: Point, step: Size) -> Grid {
  whole = Cell {
    speed: Span { low: 0, high: last.speed },
    grip: Span { low: 0, high: last.grip },
    reaction: Span { low: 0, high: last.reaction },
  }

  Grid { whole, coarse: Steps { speed: step, grip: step, reaction: step } }
}

pub fn answer(sides: [Side]) -> Outcome {
  :answered(sides.map(side => Reading { written: "0", side }))
}

pub fn survey(grid: Grid, made: [Sample]) -> List<Region> {
  var surveyor = Surveyor.new(grid)
  for sample in made { surveyor.add(sample) }
  surveyor.regions()
}

pub const crashed = Outcome.failed("it crashed")

// The sample of a point that hangs this many times, and then ends with `outcome` if it has an
// attempt left.
pub fn sample_after_hangs(
  place: Point,
  hangs: Size,
  outcome: Outcome,
  attempts: Attempts,
) -> Sample {
  if hangs >= attempts {
    return Sample { point: place, retries: attempts - 1, outcome: :hung }
  }

  Sample { point: place, retries: hangs, outcome }
}

// Carries a plan to its end, with `sample_at` in place of a simulator.
pub fn carry_out(take progress: Plan, sample_at: fn(Point, Attempts) -> Sample) -> Plan {
  while progress.next_batch() is some(batch) {
    progress.record(batch, batch.points.map(place => sample_at(place, batch.attempts)))
  }

  progress
}

// Only the speed varies. The coarse grid has the speeds 40, 60 and 80.
pub const line_study = """
  \{
    "speed": \{"from": 40, "to": 80, "coarse_step": 20, "fine_step": 5},
    "grip": \{"from": 0.7, "to": 0.7, "coarse_step": 0.1, "fine_step": 0.1},
    "reaction": \{"from": 1, "to": 1, "coarse_step": 1, "fine_step": 1},
    "evidence": [\{"name": "skid", "measured": 12, "tolerance": 2.5}],
    "budget": 20,
    "timeout_seconds": 30
  }
  """

// Only the skids from 13.5 to 14.5 match.
pub const narrow_study = line_study.replace(`12, "tolerance": 2.5`, `14, "tolerance": 0.5`)

// What narrow_study gives with the usual skids.
pub const narrow_summary = """
  Nothing is left to refine.
  Runs: 6 of a budget of 20
  Samples: 1 matching, 5 contradicting, 0 with no answer
  Resolved regions: 0 matches, 3 ruled_out
  Unresolved regions: 2 boundary, 0 failed_run, 0 unfinished
  Matching samples: within speed 70, grip 0.7, reaction 1
  Not ruled out: within speed 65 to 75, grip 0.7, reaction 1
  Caution: a match can hide between samples, in ruled-out regions as wide as speed 20. Check with smaller steps.

  """

// No two axes have a value or a step in common, so a report that mixes them up is noticed.
pub const box_study = """
  \{
    "speed": \{"from": 40, "to": 80, "coarse_step": 20, "fine_step": 10},
    "grip": \{"from": 0.5, "to": 0.8, "coarse_step": 0.3, "fine_step": 0.1},
    "reaction": \{"from": 1, "to": 2, "coarse_step": 1, "fine_step": 0.5},
    "evidence": [
      \{"name": "skid", "measured": 12, "tolerance": 2},
      \{"name": "rest", "measured": 45, "tolerance": 5}
    ],
    "budget": 99,
    "timeout_seconds": 30
  }
  """

// The skid at each speed of line_study is a fifth of the speed. The speeds from 50 to 70 then match
// that study, and only 70 matches narrow_study.
pub const usual_skids: List<F64> = [8, 9, 10, 11, 12, 13, 14, 15, 16]

pub const crash = Script { code: 3 }
pub const hang = Script { steps: [:sleep(24h)] }

pub fn skid_of(metres: F64, delay: Duration = 0s) -> Script {
  Script { steps: [:sleep(delay), :stdout("\{\"skid\": {metres}}\n")] }
}

// An answer at a speed of line_study.
pub fn answer_at(speed: Amount, output: Str, errors: Str = "") -> Answer {
  place = Place { speed, grip: 0.7, reaction: 1 }
  Answer { place, ran: Moment.epoch(), program: "sim", output, errors }
}

pub fn earlier_with(given: Study, answers: [Answer]) -> Earlier {
  var found = Earlier.new("sim")
  for each_answer in answers { found.add(given, each_answer) }
  found
}

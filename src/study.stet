// The expert's input: the ranges to sweep, the evidence and the budget.
import json { Json }
import time
import ./evidence { Amount, Measurement }
import ./grid { Cell, Grid, Point, Span, Step, Steps }
import ./plan { Attempts, EnoughMatches }

pub data Range is Json { from: Amount, to: Amount, coarse_step: Amount, fine_step: Amount }
  where 0 <= from <= to, "needs 0 <= from <= to",
    0 < fine_step <= coarse_step, "needs 0 < fine_step <= coarse_step",
    coarse_step % fine_step == 0, "coarse_step has to be a multiple of fine_step",
    (to - from) % fine_step == 0, "from and to have to be a whole number of fine steps apart",
    (to - from).units / fine_step.units <= 1 << 56
      and coarse_step.units / fine_step.units <= 1 << 56, "there are too many fine steps to count"

type Evidence = List<Measurement> where not it.is_empty(), "needs at least one measurement"
type Timeout = time.Seconds where it > 0s, "has to be more than 0"

pub data Study {
  speed: Range,
  grip: Range,
  reaction: Range,
  evidence: Evidence,
  budget: Size,
  timeout_seconds: Timeout,
  attempts: Attempts = 3,
  max_output_bytes: Size = 1 << 20,
  enough_matches: EnoughMatches? = none,
}

Study is Json { null_is_none = false }

// The starting conditions at a point, as the simulator and the reports are given them.
pub data Scenario { speed: Text, grip: Text, reaction: Text }

// The same as numbers. Unlike a Point, it means the same in every study.
pub data Place { speed: Amount, grip: Amount, reaction: Amount }

pub data InvalidStudy { why: Text }

pub fn read(source: [u8]) -> Study {
  study = json.decode_strict<Study>(source) catch e { fail InvalidStudy { why: "{e}" } }
  var names = Set<Text>()
  for measurement in study.evidence {
    if not names.add(measurement.name) {
      fail InvalidStudy { why: "the evidence names {measurement.name} twice" }
    }
  }

  coarse_points = study.grid().coarse_point_count()
    else fail InvalidStudy { why: "the coarse grid has more points than any budget covers" }
  if coarse_points > study.budget {
    fail InvalidStudy {
      why: "the coarse grid needs {coarse_points} runs, but the budget is {study.budget}",
    }
  }

  study
}

fn Range.span(self) -> Span {
  Span { low: 0, high: (@to - @from).units / @fine_step.units }
}

fn Range.step(self) -> Step { @coarse_step.units / @fine_step.units }

fn Range.amount_at(self, position: Size) -> Amount { @from + @fine_step * position }

pub fn Range.value_at(self, position: Size) -> Text { amount_text(@amount_at(position)) }

pub fn amount_text(amount: Amount) -> Text { amount.text().without_trailing_zeros() }

// The axis runs from one end of the range to the other, with its coarse lines a coarse step apart.
spec fn is_axis_of(span: Span, step: Step, range: Range) -> Bool {
  span.low == 0
    and range.from.units + span.high * range.fine_step.units == range.to.units
    and step * range.fine_step.units == range.coarse_step.units
}

pub fn Study.grid(self) -> Grid {
  claim is_axis_of(result.whole.speed, result.coarse.speed, @speed)
  claim is_axis_of(result.whole.grip, result.coarse.grip, @grip)
  claim is_axis_of(result.whole.reaction, result.coarse.reaction, @reaction)

  Grid {
    whole: Cell { speed: @speed.span(), grip: @grip.span(), reaction: @reaction.span() },
    coarse: Steps { speed: @speed.step(), grip: @grip.step(), reaction: @reaction.step() },
  }
}

pub fn Study.place_at(self, point: Point) -> Place {
  Place {
    speed: @speed.amount_at(point.speed),
    grip: @grip.amount_at(point.grip),
    reaction: @reaction.amount_at(point.reaction),
  }
}

pub fn Study.scenario_at(self, point: Point) -> Scenario { @place_at(point).scenario() }

pub fn Place.scenario(self) -> Scenario {
  Place { speed, grip, reaction } = self
  Scenario { speed: amount_text(speed), grip: amount_text(grip), reaction: amount_text(reaction) }
}

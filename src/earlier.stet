// The answers of earlier sweeps, judged afresh against today's study.
import ./evidence { Reading }
import ./journal { Answer }
import ./samples { Outcome }
import ./study { Place, Study }

// An earlier answer, and how it compares with today's evidence.
pub data Judged { answer: Answer, readings: List<Reading> }

pub fn Judged.outcome(self) -> Outcome { :answered(@readings) }

// Only the first answer at a place keeps what it printed, since no other is ever reused.
data Known { first: Judged, is_disputed: Bool }

pub type Earlier {
  known: Map<Place, Known> = Map(),
  // Every answer that wasn't ignored, in the order in which they were read.
  pub readonly taken: ProofOnly<List<Judged>> = proof_only([]),
}
  claim every judged in @taken { @known.has(judged.answer.place) }
  claim every place, known in @known {
    @taken.first_where(judged => judged.answer.place == place) == known.first
  }

  claim every place, known in @known {
    known.is_disputed == not all_give(@taken, place, known.first.readings)
  }

spec fn all_give(taken: [Judged], place: Place, readings: [Reading]) -> Bool {
  every judged in taken {
    if judged.answer.place == place { judged.readings == readings }
  }
}

pub fn Earlier.new() -> Earlier { Earlier {} }

pub fn Earlier.add(edit self, study: Study, answer: Answer) {
  claim @taken
    == if judge(study, answer) is some(judged) { old @taken + [judged] } else { old @taken }

  judged = judge(study, answer) else return
  @taken = proof_only(@taken + [judged])
  if edit @known.get(answer.place) is some(known) {
    if judged.readings != known.first.readings { known.is_disputed = true }
  } else {
    @known[answer.place] = Known { first: judged, is_disputed: false }
  }
}

// Returns none if today's study would have called the run a failure, however long it took.
fn judge(study: Study, answer: Answer) -> Judged? {
  claim (result is not none)
    == (answer.output.size <= study.max_output_bytes
      and answer.errors.size <= study.max_output_bytes
      and evidence.compare(study.evidence, answer.output) succeeds)

  claim if result is some(judged) {
    judged.answer == answer and evidence.compare(study.evidence, answer.output) == judged.readings
  }

  if max(answer.output.size, answer.errors.size) > study.max_output_bytes { return none }
  readings = evidence.compare(study.evidence, answer.output) catch _ { return none }
  Judged { answer, readings }
}

// Returns the first answer at this very place, unless another one there differs from it.
pub fn Earlier.reusable_at(self, place: Place) -> Judged? {
  claim result
    == if @taken.first_where(judged => judged.answer.place == place) is some(first)
        and all_give(@taken, place, first.readings) {
          some(first)
        } else {
          none
        }

  known = try @known.get(place)
  if known.is_disputed { none } else { known.first }
}

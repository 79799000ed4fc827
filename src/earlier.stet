// The answers of earlier sweeps, judged afresh against today's study.
import ./bounds { Bounds, is_within, places_within }
import ./evidence { Reading }
import ./journal { Answer }
import ./regions { Region }
import ./samples { Outcome }
import ./study { Place, Study }

// An earlier answer, and how it compares with today's evidence.
pub data Judged { answer: Frozen<Answer>, readings: List<Reading> }

pub fn Judged.outcome(self) -> Outcome { :answered(@readings) }

// No answer at a place but the first is ever reused.
data Known { first: Judged, is_disputed: Bool }

pub type Earlier {
  // Today's name for the simulator.
  program: Text,
  known: Map<Place, Known> = Map(),
  // The answers that fit today's evidence, even if they're disputed. One run may be in many
  // folders.
  fitting: Set<Frozen<Answer>> = Set(),
  // Every answer that wasn't ignored, in the order in which they were read.
  pub readonly taken: ProofOnly<List<Judged>> = proof_only([]),
}
  claim every judged in @taken { @known.has(judged.answer.place) }
  claim every place, known in @known {
    @taken.first_where(judged => judged.answer.place == place) == known.first
  }

  claim every place, known in @known {
    known.is_disputed == not all_give(@taken, place, known.first.readings)
  }

  claim every answer: Frozen<Answer> { @fitting.has(answer) == is_fit(@taken, answer) }

spec fn is_fit(taken: [Judged], answer: Frozen<Answer>) -> Bool {
  any judged in taken {
    judged.answer == answer and every reading in judged.readings { reading.side is :within }
  }
}

spec fn all_give(taken: [Judged], place: Place, readings: [Reading]) -> Bool {
  every judged in taken {
    if judged.answer.place == place { judged.readings == readings }
  }
}

pub fn Earlier.new(program: Str) -> Earlier { Earlier { program } }

pub fn Earlier.add(edit self, study: Study, answer: Answer) {
  claim @taken
    == if screen(study, answer) is some(judged) { old @taken + [judged] } else { old @taken }

  judged = screen(study, answer) else return
  @taken = proof_only(@taken + [judged])
  if judged.outcome().matches() { _ = @fitting.add(judged.answer) }
  if edit @known.get(answer.place) is some(known) {
    if judged.readings != known.first.readings { known.is_disputed = true }
  } else {
    @known[answer.place] = Known { first: judged, is_disputed: false }
  }
}

// Judges the answer, or returns none if it's to be ignored: today's study would have called its run
// a failure, however long it took.
fn screen(study: Study, answer: Answer) -> Judged? {
  claim (result is not none)
    == (answer.output.size <= study.max_output_bytes
      and answer.errors.size <= study.max_output_bytes
      and evidence.compare(study.evidence, answer.output) succeeds)

  claim if result is some(judged) {
    judged.answer.value == answer
      and evidence.compare(study.evidence, answer.output) == judged.readings
  }

  if max(answer.output.size, answer.errors.size) > study.max_output_bytes { return none }
  readings = evidence.compare(study.evidence, answer.output) catch _ { return none }
  Judged { answer: Frozen.of(answer), readings }
}

// Returns the first answer at this very place, unless another one there differs from it.
pub fn Earlier.reusable_at(self, place: Place) -> read Judged? {
  claim result
    == if @taken.first_where(judged => judged.answer.place == place) is some(first)
        and all_give(@taken, place, first.readings) {
          some(first)
        } else {
          none
        }

  known = try @known.get(place)
  if known.is_disputed { none } else { known.first }
}

// What a sweep made of the earlier answers. Its `kept` lines and its summary both come from this.
pub data Reuse {
  reused_count: Size,
  renamed_count: Size,  // These reused answers came from a simulator with another name.
  fits_ruled_out: List<Frozen<Answer>>,
}

pub fn Earlier.sum_up(self, study: Study, reused: [Frozen<Answer>], regions: [Region]) -> Reuse {
  Reuse {
    reused_count: reused.size,
    renamed_count: reused.count(answer => answer.program != @program),
    fits_ruled_out: @fits_ruled_out(study, regions),
  }
}

// Returns each earlier answer that fits, in a ruled-out region or on its border. None of those was
// reused, since no region with a sample that fits is ruled out.
pub fn Earlier.fits_ruled_out(self, study: Study, regions: [Region]) -> List<Frozen<Answer>> {
  claim every answer: Frozen<Answer> {
    result.has(answer)
      == (is_fit(@taken, answer) and any region in regions {
        region.verdict is :ruled_out and is_within(answer.place, Bounds.of_cell(study, region.cell))
      })
  }

  ruled_out = regions.filter(region => region.verdict is :ruled_out)
  boxes = ruled_out.map(region => Bounds.of_cell(study, region.cell))
  fitting = @fitting.keys()
  places = places_within(boxes, fitting.map(answer => answer.place))
  prove every answer in fitting {
    places.has(answer.place) == any box in boxes { is_within(answer.place, box) }
  }

  prove every answer in fitting {
    places.has(answer.place) == any region in regions {
      region.verdict is :ruled_out and is_within(answer.place, Bounds.of_cell(study, region.cell))
    }
  }

  fitting.filter(answer => places.has(answer.place))
}

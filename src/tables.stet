// The sweep's results as CSV. They hold no times, so the same answers always give the same bytes.
import csv
import ./grid { Point }
import ./regions { Region }
import ./samples { Outcome, Sample }
import ./study { Study }

// Has a row for each launch of the simulator and each answer that was reused, in the order in which
// the points were chosen.
pub fn runs(study: Study, samples: [Sample]) -> Text {
  var out =
    table_with(["run"] + point_columns + ["attempt", "result", "why"] + value_columns(study))
  var number = 0
  for sample in samples {
    for attempt in 1..=sample.run_count() {
      number += 1
      outcome = if attempt == sample.run_count() { sample.outcome } else { Outcome.hung }
      result: List<Text> = ["{attempt}", outcome.label(), outcome.why() else misses(study, outcome)]
      out.write_row(
        ["{number}"] + point_cells(study, sample.point) + result + values(study, outcome)
      )
    }
  }

  out.take_text()
}

// `run` is the number of the row in the list of runs that gave the answer.
pub fn matches(study: Study, samples: [Sample]) -> Text {
  var out = table_with(["run"] + point_columns + value_columns(study))
  var number = 0
  for sample in samples {
    number += sample.run_count()
    if sample.matches() {
      out.write_row(["{number}"] + point_cells(study, sample.point) + values(study, sample.outcome))
    }
  }

  out.take_text()
}

pub fn regions(study: Study, listed: [Region]) -> Text {
  var out = table_with(point_columns.flat_map(axis => ["{axis}_from", "{axis}_to"]) + ["verdict"])
  for region in listed {
    cell = region.cell
    out.write_row([
      study.speed.value_at(cell.speed.low),
      study.speed.value_at(cell.speed.high),
      study.grip.value_at(cell.grip.low),
      study.grip.value_at(cell.grip.high),
      study.reaction.value_at(cell.reaction.low),
      study.reaction.value_at(cell.reaction.high),
      region.verdict.name,
    ])
  }

  out.take_text()
}

fn table_with(header: [Text]) -> csv.Writer {
  var out = csv.Writer.for_people(',', line_ending: :lf)
  out.write_row(header)
  out
}

const point_columns: List<Text> = ["speed", "grip", "reaction"]

fn point_cells(study: Study, point: Point) -> List<Text> {
  scenario = study.scenario_at(point)
  [scenario.speed, scenario.grip, scenario.reaction]
}

// The prefix keeps a measurement that's named speed, say, apart from the starting speed.
fn value_columns(study: Study) -> List<Text> {
  study.evidence.map(measurement => "simulated_{measurement.name}")
}

fn values(study: Study, outcome: Outcome) -> List<Text> {
  :answered(readings) = outcome else return List.filled(study.evidence.size, "")
  readings.map(reading => reading.written)
}

// Names the measurements that an answer contradicts.
fn misses(study: Study, outcome: Outcome) -> Text {
  :answered(readings) = outcome else return ""
  var missed = List<Text>()
  for at, reading in readings {
    match reading.side {
      :too_low => missed.push("{study.evidence[at].name} too low")
      :too_high => missed.push("{study.evidence[at].name} too high")
      :within => {}
    }
  }

  missed.join("; ")
}

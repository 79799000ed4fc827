import ./evidence { Reading }
import ./grid { Cell, Span }
import ./helpers { answer, box_study, line_study, point }

const made: List<Sample> = [
  Sample { point: point(0), outcome: :answered([Reading { written: "-8.0", side: :too_low }]) },
  Sample {
    point: point(4),
    retries: 2,
    outcome: :answered([Reading { written: "12", side: :within }]),
  },
  Sample { point: point(8), outcome: :failed("it said \"no\", twice") },
]

// The writer for spreadsheets puts a row in quotes if one of its cells has a sign.
test "every launch has a row, including those that hung or failed" {
  expect runs(study.read(line_study), made) == """
    run,speed,grip,reaction,attempt,result,why,simulated_skid
    "1","40","0.7","1","1","contradicts","skid too low","-8.0"
    2,60,0.7,1,1,hung,it didn't finish within timeout_seconds,
    3,60,0.7,1,2,hung,it didn't finish within timeout_seconds,
    4,60,0.7,1,3,matches,,12
    5,80,0.7,1,1,failed,"it said ""no"", twice",

    """
}

test "a match names the run that gave it" {
  expect matches(study.read(line_study), made)
    == "run,speed,grip,reaction,simulated_skid\n4,60,0.7,1,12\n"
}

test "a region is given in the study's own units" {
  given = study.read(line_study)
  expect regions(given, [Region { cell: given.grid().whole, verdict: :failed_run }]) == """
    speed_from,speed_to,grip_from,grip_to,reaction_from,reaction_to,verdict
    40,80,0.7,0.7,1,1,failed_run

    """
}

test "a run that contradicts names each measurement that it misses, and on which side" {
  given = study.read(box_study)
  expect misses(given, answer([:within, :within])) == ""
  expect misses(given, answer([:too_low, :within])) == "skid too low"
  expect misses(given, answer([:too_high, :within])) == "skid too high"
  expect misses(given, answer([:within, :too_low])) == "rest too low"
  expect misses(given, answer([:within, :too_high])) == "rest too high"
  expect misses(given, answer([:too_high, :too_low])) == "skid too high; rest too low"
}

test "each axis and each measurement is in its own column" {
  given = study.read(box_study)
  readings = [Reading { written: "13", side: :within }, Reading { written: "44", side: :within }]
  samples = [Sample { point: point(3, 1, 2), outcome: :answered(readings) }]
  expect runs(given, samples) == """
    run,speed,grip,reaction,attempt,result,why,simulated_skid,simulated_rest
    1,70,0.6,2,1,matches,,13,44

    """
  expect matches(given, samples)
    == "run,speed,grip,reaction,simulated_skid,simulated_rest\n1,70,0.6,2,13,44\n"

  cell = Cell {
    speed: Span { low: 2, high: 4 },
    grip: Span { low: 1, high: 3 },
    reaction: Span { low: 0, high: 1 },
  }

  expect regions(given, [Region { cell, verdict: :unfinished }]).lines()[1]
    == "60,80,0.6,0.8,1,1.5,unfinished"
}

import ./evidence { Reading }
import ./helpers { line_study, point }

const made: List<Sample> = [
  Sample { point: point(0), outcome: :answered([Reading { written: "-8.0", side: :too_low }]) },
  Sample {
    point: point(4),
    retries: 2,
    outcome: :answered([Reading { written: "12", side: :within }]),
  },
  Sample { point: point(8), outcome: :failed("it said \"no\", twice") },
]

// The writer for spreadsheets puts a row in quotes if one of its cells has a sign.
test "every launch has a row, including those that hung or failed" {
  expect runs(study.read(line_study), made) == """
    run,speed,grip,reaction,attempt,result,why,simulated_skid
    "1","40","0.7","1","1","contradicts","skid too low","-8.0"
    2,60,0.7,1,1,hung,it didn't finish within timeout_seconds,
    3,60,0.7,1,2,hung,it didn't finish within timeout_seconds,
    4,60,0.7,1,3,matches,,12
    5,80,0.7,1,1,failed,"it said ""no"", twice",

    """
}

test "a match names the run that gave it" {
  expect matches(study.read(line_study), made)
    == "run,speed,grip,reaction,simulated_skid\n4,60,0.7,1,12\n"
}

test "a region is given in the study's own units" {
  given = study.read(line_study)
  expect regions(given, [Region { cell: given.grid().whole, verdict: :failed_run }]) == """
    speed_from,speed_to,grip_from,grip_to,reaction_from,reaction_to,verdict
    40,80,0.7,0.7,1,1,failed_run

    """
}

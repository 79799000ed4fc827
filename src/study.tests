import ./helpers { box_study, line_study, point }

// Returns why the study is refused once `before` is replaced with `after`.
fn refusal(before: Str, after: Str) -> Text {
  _ = read(line_study.replace(before, after)) catch e { return e.why }
  "accepted"
}

test "a study gives its grid, and the values at each point" {
  study = read(line_study)
  expect study.grid().whole.speed == Span { low: 0, high: 8 } and study.grid().coarse.speed == 4
  expect study.scenario_at(point(3)) == Scenario { speed: "55", grip: "0.7", reaction: "1" }
  expect study.timeout_seconds == 30s and study.attempts == 3
}

test "each axis of the grid comes from its own range" {
  study = read(box_study)
  expect study.grid() == Grid {
    whole: Cell {
      speed: Span { low: 0, high: 4 },
      grip: Span { low: 0, high: 3 },
      reaction: Span { low: 0, high: 2 },
    },
    coarse: Steps { speed: 2, grip: 3, reaction: 2 },
  }

  expect study.scenario_at(point(3, 1, 2)) == Scenario { speed: "70", grip: "0.6", reaction: "2" }
}

test "values don't drift as floats would" {
  range = Range { from: 0, to: 100, coarse_step: 1, fine_step: 0.1 }
  expect [0, 3, 1000].map(position => range.value_at(position)) == ["0", "0.3", "100"]
}

test "a range has to be in order, and made of whole steps" {
  expect refusal(`"from": 40`, each(`"from": 85`, `"from": -5`)).contains("0 <= from <= to")
  expect refusal(`"fine_step": 5`, each(`"fine_step": 0`, `"fine_step": 40`)).contains("0 < fine")
  expect refusal(`"coarse_step": 20`, `"coarse_step": 12`).contains("a multiple of fine_step")
  expect refusal(`"to": 80`, `"to": 81`).contains("a whole number of fine steps")
}

test "the budget has to cover the coarse grid" {
  expect refusal(`"budget": 20`, `"budget": 3`) == "accepted"
  expect refusal(`"budget": 20`, `"budget": 2`)
    == "the coarse grid needs 3 runs, but the budget is 2"
}

test "the evidence can't be empty, or name a measurement twice" {
  skid = `{"name": "skid", "measured": 12, "tolerance": 2.5}`
  expect refusal(skid, "").contains("at least one measurement")
  expect refusal(skid, "{skid}, {skid}") == "the evidence names skid twice"
}

test "a misspelled or impossible setting is refused" {
  expect refusal(`"budget"`, `"atempts": 5, "budget"`).contains("atempts")
  expect refusal(`"budget"`, `"attempts": 0, "budget"`).contains("attempts")
  expect refusal(`"timeout_seconds": 30`, `"timeout_seconds": 0`).contains("more than 0")
}

test "enough_matches may be left out, or be any whole number from 1 up" {
  expect read(line_study).enough_matches is none
  enough = each(1, 21, Int.max_value())
  source = line_study.replace(`"budget"`, "\"enough_matches\": {enough}, \"budget\"")
  expect read(source).enough_matches == enough
}

test "any other enough_matches is refused by name" {
  value: Str = each(
    "0",
    "-1",
    "1.5",
    "5.0",
    "1e30",
    "9223372036854775808",
    `"5"`,
    "true",
    "null",
    "[5]",
    "\{}",
  )
  expect refusal(`"budget"`, "\"enough_matches\": {value}, \"budget\"").contains("enough_matches")
}

test "the budget has to cover the coarse grid, however few matches are enough" {
  expect refusal(`"budget": 20`, `"budget": 2, "enough_matches": 1`)
    == "the coarse grid needs 3 runs, but the budget is 2"
}

test "extreme numbers are refused or handled, and never overflow" {
  numbers: [Str] = ["0", "0.000001", "9000000000000", "-9000000000000"]
  range = """
    "from": {numbers[each(0..4)]}, "to": {numbers[each(0..4)]},
    "coarse_step": {numbers[each(0..4)]}, "fine_step": {numbers[each(0..4)]}
    """
  source = line_study.replace(`"from": 40, "to": 80, "coarse_step": 20, "fine_step": 5`, range)
  study = read(source) catch _ { return }
  expect study.speed.value_at(study.grid().whole.speed.high) == amount_text(study.speed.to)
}

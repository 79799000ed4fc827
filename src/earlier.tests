import ./helpers { answer_at, earlier_with, line_study }

const at_60 = Place { speed: 60, grip: 0.7, reaction: 1 }

// The skids from 9.5 to 14.5 match, and a run may print 30 bytes.
fn strict_study() -> Study { Study { ..study.read(line_study), max_output_bytes: 30 } }

fn reusable(answers: [Answer]) -> Judged? {
  earlier_with(strict_study(), answers).reusable_at(at_60)
}

test "an answer is judged by today's evidence" {
  expect reusable([answer_at(60, `{"rest": 1, "skid": 1.5e1}`)])?.readings
    == [Reading { written: "1.5e1", side: :too_high }]
}

test "an answer is reused only at its very place" {
  place = each(
    Place { ..at_60, speed: 60.000001 },
    Place { ..at_60, grip: 0.699999 },
    Place { ..at_60, reaction: 0.7 },
  )
  expect reusable([Answer { ..answer_at(60, `{"skid": 12}`), place }]) is none
}

test "an answer that lacks a number, or printed too much, doesn't even dispute another" {
  ignored = each(
    answer_at(60, `{"rest": 40}`),
    answer_at(60, `{"skid": "13"}`),
    answer_at(60, `{"skid": 13}`.pad_end(31)),
    answer_at(60, `{"skid": 13}`, errors: "é".repeat(15) + "!"),
  )
  at_the_limit = answer_at(60, `{"skid": 12}`.pad_end(30), errors: "é".repeat(15))
  expect reusable([ignored]) is none
  expect reusable([ignored, at_the_limit, ignored])?.answer.value == at_the_limit
}

test "of answers that agree on the evidence, the first is reused" {
  first = answer_at(60, `{"skid": 12, "rest": 1}`)
  expect reusable([first, answer_at(60, `{"rest":2,"skid":12}`, errors: "slow")])?.answer.value
    == first
}

test "none is reused if one differs as written, wherever it comes" {
  var answers = List.filled(3, answer_at(60, `{"skid": 12}`))
  answers[each(0..3)] = answer_at(60, each(`{"skid": 12.0}`, `{"skid": 13}`, `{"skid": 99}`))
  expect reusable(answers) is none
}

import ./evidence { Side }
import ./grid { Cell }
import ./helpers {
  answer, answer_at, box_study, carry_out, crashed, earlier_with, grid_to, line_study, point,
  sample_after_hangs, survey,
}
import ./journal { Answer }
import ./plan { Plan }
import ./samples { Outcome }
import ./study { Place }

// A sweep that finished, with no --reuse and no change to its simulator.
fn findings_with(made: [Sample], listed: [Region]) -> Findings {
  Findings {
    ending: :finished,
    samples: made,
    regions: listed,
    reuse: none,
    has_simulator_changed: false,
  }
}

// Describes a sweep that has these outcomes at the speeds 40, 60 and 80.
fn after(outcomes: [Outcome], ending: Ending = :finished) -> Text {
  given = study.read(line_study)
  made = List.filled_by(outcomes.size, at => {
    retries = if outcomes[at] is :hung { given.attempts - 1 } else { 0 }
    Sample { point: point(4 * at), retries, outcome: outcomes[at] }
  })

  describe(given, Findings { ..findings_with(made, survey(given.grid(), made)), ending })
}

const fits = answer([:within])
const long = answer([:too_high])

test "what isn't ruled out reaches past the matching samples" {
  expect after([fits, long, long]) == """
    The budget ran out with regions still to refine.
    Runs: 3 of a budget of 20
    Samples: 1 matching, 2 contradicting, 0 with no answer
    Resolved regions: 0 matches, 1 ruled_out
    Unresolved regions: 0 boundary, 0 failed_run, 1 unfinished
    Matching samples: within speed 40, grip 0.7, reaction 1
    Not ruled out: within speed 40 to 60, grip 0.7, reaction 1
    Caution: a match can hide between samples, in ruled-out regions as wide as speed 20. Check with smaller steps.

    """
}

test "finding no match rules everything out only if every run answered" {
  expect after([long, long, long]).lines()[5..7]
    == ["Matching samples: none", "Not ruled out: none"]
  failed = after([long, long, :hung])
  expect failed.starts_with("The budget ran out with regions still to refine.")
  expect failed.contains("Matching samples: none\nNot ruled out: within speed 60 to 80,")

  broken = after([:hung, :hung, :hung])
  expect broken.starts_with("Nothing is left to refine, but some simulations failed.")
  expect broken.contains("Matching samples: none\nNot ruled out: within speed 40 to 80,")
}

test "a sweep that was stopped says so first" {
  stopped = after([], :interrupted)
  expect stopped.starts_with("Incomplete")
    and stopped.contains("Not ruled out: within speed 40 to 80")
}

type HangCount = Size where it <= 3

// What the simulator does at one speed. It hangs at first, and then answers, or with none, crashes.
data Behavior { hangs: HangCount, side: Side? }

fn sweep_of(given: Study, behaviors: [Behavior; 9]) -> Plan {
  carry_out(Plan.new(given.grid(), given.budget, given.attempts), (place, attempts) => {
    Behavior { hangs, side } = behaviors[place.speed]
    sample_after_hangs(place, hangs, side.map(known => answer([known])) else crashed, attempts)
  })
}

test "the budget is said to have run out just when a larger one would make more runs" (
  behaviors: [Behavior; 9],
) {
  ample = Study { ..study.read(line_study), budget: 100 }
  needed = sweep_of(ample, behaviors).spent
  for budget in 3..=needed + 1 {
    given = Study { ..ample, budget }
    var progress = sweep_of(given, behaviors)
    text = describe(given, findings_with(progress.samples(), progress.regions()))
    expect text.starts_with(if budget < needed { "The budget ran out" } else { "Nothing is left" })
  }
}

// A region that's one fine step wide, starting at `corner`.
fn region_at(corner: Point, verdict: Verdict) -> Region {
  cell = Cell {
    speed: Span { low: corner.speed, high: corner.speed + 1 },
    grip: Span { low: corner.grip, high: corner.grip + 1 },
    reaction: Span { low: corner.reaction, high: corner.reaction + 1 },
  }

  Region { cell, verdict }
}

test "retries count as runs, and each axis has its own bounds" {
  made = [
    Sample { point: point(3, 3, 0), outcome: fits },
    Sample { point: point(2, 2, 1), retries: 1, outcome: fits },
    Sample { point: point(4, 2, 0), outcome: fits },
    Sample { point: point(0, 0, 2), retries: 2, outcome: :hung },
    Sample { point: point(1, 1, 2), outcome: long },
    Sample { point: point(1, 0, 2), outcome: long },
  ]
  listed = [
    region_at(point(0, 0, 1), :ruled_out),
    region_at(point(3, 2, 0), :boundary),
    region_at(point(1, 1, 0), :failed_run),
    region_at(point(2, 2, 0), :boundary),
  ]
  expect describe(study.read(box_study), findings_with(made, listed)) == """
    Nothing is left to refine, but some simulations failed.
    Runs: 9 of a budget of 99
    Samples: 3 matching, 2 contradicting, 1 with no answer
    Resolved regions: 0 matches, 1 ruled_out
    Unresolved regions: 2 boundary, 1 failed_run, 0 unfinished
    Matching samples: within speed 60 to 80, grip 0.7 to 0.8, reaction 1 to 1.5
    Not ruled out: within speed 50 to 80, grip 0.6 to 0.8, reaction 1 to 1.5
    Caution: a match can hide between samples, in ruled-out regions as wide as speed 10, grip 0.1, reaction 0.5. Check with smaller steps.

    """
}

test "only a region that's ruled out is left out of what isn't" {
  verdict = each(Verdict.all)
  text = describe(study.read(box_study), findings_with([], [region_at(point(0, 2, 1), verdict)]))
  bounds = "within speed 40 to 50, grip 0.7 to 0.8, reaction 1.5 to 2"
  expect text.lines()[6] == "Not ruled out: {if verdict is :ruled_out { "none" } else { bounds }}"
  expect text.lines().size == if verdict is :ruled_out { 8 } else { 7 }
}

fn region_to(last: Point, verdict: Verdict) -> Region {
  Region { cell: grid_to(last, 1).whole, verdict }
}

test "the caution takes each axis from whichever ruled-out region is widest along it" {
  listed = [
    region_to(point(2, 1, 1), :ruled_out),
    region_to(point(4, 3, 2), each(Verdict.all.filter(verdict => verdict is not :ruled_out))),
    region_to(point(1, 2, 1), :ruled_out),
  ]
  expect caution(study.read(box_study), listed) is some(line)
    and line.contains(" as wide as speed 20, grip 0.2, reaction 0.5. ")
}

test "the caution leaves out an axis whose value is fixed" {
  given = study.read(box_study)
  fixed = Study { ..given, grip: Range { ..given.grip, to: given.grip.from } }
  expect caution(fixed, [region_to(point(2, 0, 2), :ruled_out)]) is some(line)
    and line.contains(" as wide as speed 20, reaction 1. ")
}

fn fit_at(speed: Amount, grip: Amount, reaction: Amount) -> Answer {
  Answer { ..answer_at(0, `{"skid": 12, "rest": 45}`), place: Place { speed, grip, reaction } }
}

// Has the lines that follow the count of reused answers. The one region has the speeds from 50 to
// 60, the grips from 0.7 to 0.8 and the reaction times from 1 to 1.5.
fn warnings(answers: [Answer], verdict: Verdict = :ruled_out, has_changed: Bool = false) -> Text {
  given = study.read(box_study)
  listed = [region_at(point(1, 2, 0), verdict)]
  reuse = earlier_with(given, answers).sum_up(given, [], listed)
  findings = Findings { ..findings_with([], listed), reuse, has_simulator_changed: has_changed }
  text = describe(given, findings)
  text.cut_text("Reused from earlier sweeps: 0 of 0 runs\n").1 else panic("there's no count")
}

test "the warning's box takes in a region's border, and nothing beyond it" {
  outside = [
    fit_at(49.999999, 0.75, 1.2),
    fit_at(60.000001, 0.75, 1.2),
    fit_at(55, 0.699999, 1.2),
    fit_at(55, 0.800001, 1.2),
    fit_at(55, 0.75, 0.999999),
    fit_at(55, 0.75, 1.500001),
  ]
  expect warnings(outside) == ""
  expect warnings(outside + [fit_at(50, 0.8, 1.25), fit_at(57.5, 0.7, 1.5)])
    == "Warning: earlier answers fit in ruled-out regions, within speed 50 to 57.5, grip 0.7 to 0.8,"
      + " reaction 1.25 to 1.5.\n"
}

test "only a region that's ruled out gets the warning" {
  verdict = each(Verdict.all)
  expect warnings([fit_at(55, 0.75, 1.2)], verdict).is_empty() == (verdict is not :ruled_out)
}

test "an answer that's disputed gets the warning, and one that's ignored or misses doesn't" {
  fit = fit_at(55, 0.75, 1.2)
  miss = Answer { ..fit, output: `{"skid": 12, "rest": 99}` }
  expect warnings(each([miss, fit], [fit, miss])) == warnings([fit]) and warnings([fit]) != ""
  expect warnings([miss, Answer { ..fit, output: `{"skid": 12}` }]) == ""
  expect warnings([Answer { ..fit, errors: " ".repeat((1 << 20) + 1) }]) == ""
}

test "the warning about the simulator's file stays last" {
  fit = fit_at(55, 0.75, 1.2)
  expect warnings([fit], has_changed: true) == "{warnings([fit])}{simulator_warning}\n"
}

import ./helpers { answer, crashed, grid_to, point, survey }
import ./samples { Outcome }

const fits = answer([:within, :within])
const short = answer([:too_low, :within])
const long = answer([:too_high, :within])

fn at(place: Point, outcome: Outcome) -> Sample { Sample { point: place, outcome } }

// Surveys a single cell along the speed axis, given the outcomes at its two ends.
fn verdict_between(left: Outcome, right: Outcome, width: Size) -> Verdict {
  samples = [at(point(0), left), at(point(width), right)]
  [region] = survey(grid_to(point(width), width), samples) else panic("there's one cell")
  region.verdict
}

test "before any run, each coarse cell wants its corners" {
  expect survey(grid_to(point(6), 4), []).map(region => region.wanted)
    == [[point(0), point(4)], [point(4), point(6)]]
}

test "corners that agree settle a cell" {
  expect verdict_between(fits, fits, 4) == :matches
  expect verdict_between(short, short, 4) == :ruled_out
  expect verdict_between(answer([:too_low, :too_low]), answer([:too_high, :too_low]), 4)
    == :ruled_out
}

test "corners that disagree call for a split, down to the fine step" {
  other = each(fits, long, answer([:within, :too_low]))
  expect verdict_between(short, other, 4) == :unfinished
  expect verdict_between(short, other, 1) == :boundary
}

test "a corner with no answer calls for a split down to the fine step, if another has one" {
  no_answer = each(crashed, Outcome.hung, Outcome.interrupted)
  answered = each(short, fits)
  expect verdict_between(answered, no_answer, 4) == :unfinished
  expect verdict_between(answered, no_answer, 1) == :failed_run
  expect verdict_between(crashed, no_answer, 4) == :failed_run
}

test "a cell is split once the corners of all its parts have been run" {
  grid = grid_to(point(4), 4)
  ends = [at(point(0), short), at(point(4), fits)]
  expect survey(grid, ends)[0].wanted.has(point(2))
  expect survey(grid, ends + [at(point(2), short)]).map(region => region.verdict)
    == [:ruled_out, :unfinished]
}

test "a sample on a cell's face counts as much as a corner" {
  grid = grid_to(point(2, 2), 2)
  corners = grid.whole.corners().map(corner => at(corner, short))
  expect survey(grid, corners + [at(point(2, 1), short)])[0].verdict == :ruled_out
  expect survey(grid, corners + [at(point(2, 1), fits)])[0].wanted.has(point(1, 1))
  expect survey(grid, corners + [at(point(2, 1), crashed)])[0].wanted.has(point(1, 1))
}

test "a failed corner doesn't stop or delay a split that the others call for" {
  grid = grid_to(point(2, 2), 2)
  samples = [
    at(point(0, 0), crashed),
    at(point(0, 2), short),
    at(point(2, 0), short),
    at(point(2, 2), fits),
  ]
  region = survey(grid, samples)[0]
  expect region.wanted.has(point(1, 1)) and not region.can_wait
}

import ./evidence { Side }
import ./grid { Cell, Steps, fine }
import ./helpers { answer, carry_out, crashed, grid_to, point, sample_after_hangs }
import ./regions { Verdict }
import ./samples { Outcome, disagree }

type Small = Size where it <= 6
type Spacing = Size where 1 <= it <= 6
type Budget = Size where it <= 300
type FewAttempts = Size where 1 <= it <= 3
type FewMatches = Size where 1 <= it <= 12

// A made-up simulator. Its one reading grows along every axis, and fits from `fits_from` to
// `fits_from + leeway`. Some points crash, and some hang once for each time that they're listed.
// Every point whose reading is `crashes_at` crashes too, which can hide where the results change.
data World {
  fits_from: Small,
  leeway: Small,
  crashes: List<(Small, Small, Small)> = [],
  hangs: List<(Small, Small, Small)> = [],
  crashes_at: Small? = none,
}

fn World.side_at(self, place: Point) -> Side {
  reading = place.speed + place.grip + place.reaction
  if reading < @fits_from { return :too_low }
  if reading > @fits_from + @leeway { :too_high } else { :within }
}

fn World.sample(self, place: Point, attempts: Attempts) -> Sample {
  hang_count = @hangs.count(((speed, grip, reaction)) => point(speed, grip, reaction) == place)
  is_crash = @crashes.any(((speed, grip, reaction)) => point(speed, grip, reaction) == place)
    or @crashes_at == place.speed + place.grip + place.reaction
  outcome = if is_crash { crashed } else { answer([@side_at(place)]) }
  sample_after_hangs(place, hang_count, outcome, attempts)
}

fn sweep(
  world: World,
  grid: Grid,
  budget: Size,
  attempts: Attempts,
  enough_matches: EnoughMatches? = none,
) -> Plan {
  plan = Plan.new(grid, budget, attempts, enough_matches)
  carry_out(plan, (place, allowed) => world.sample(place, allowed))
}

// The model's own survey. It lists each cell that needs runs, with the points that it needs.
fn needs(
  cell: Cell,
  grid: Grid,
  made: [Sample],
  around_failures: Bool,
) -> List<(Cell, List<Point>)> {
  if cell.can_split(grid.coarse) {
    return cell.split(grid.coarse).flat_map(part => needs(part, grid, made, around_failures))
  }

  inside = made.filter(sample => cell.contains(sample.point))
  is_mixed = 0 < inside.count(sample => sample.outcome is :answered(_)) < inside.size
  parts = if disagree(inside) or (around_failures and is_mixed) { cell.split(fine) } else { [cell] }
  missing = parts
    .flat_map(part => part.corners())
    .filter(place => inside.all(sample => sample.point != place))
  if not missing.is_empty() { return [(cell, missing)] }
  if parts.size == 1 { return [] }
  parts.flat_map(part => needs(part, grid, inside, around_failures))
}

// A slow model with no batches. It runs one point at a time, until it has no runs left or has
// enough matches.
fn one_at_a_time(
  world: World,
  grid: Grid,
  budget: Size,
  attempts: Attempts,
  around_failures: Bool = true,
  enough_matches: Int? = none,
) -> List<Sample> {
  var made = List<Sample>(), runs_left: Int = budget
  loop {
    known = made.size
    var round = needs(grid.whole, grid, made, false)
    if round.is_empty() and around_failures { round = needs(grid.whole, grid, made, true) }
    largest_first = round.sorted_by(need => {
      Cell { speed, grip, reaction } = need.0
      speed.low - speed.high + grip.low - grip.high + reaction.low - reaction.high
    })

    for place in largest_first.flat_map(need => need.1) {
      if runs_left == 0 or made.any(sample => sample.point == place) { continue }
      sample = world.sample(place, min(attempts, runs_left))
      runs_left -= sample.retries + 1
      made.push(sample)
      if enough_matches == made.count(kept => kept.outcome == answer([:within])) { return made }
    }

    if made.size == known { return made }
  }
}

fn speeds(plan: Plan) -> List<Size> { plan.samples().map(sample => sample.point.speed) }

test "the coarse grid comes first, and then only where the results change" {
  plan = sweep(World { fits_from: 3, leeway: 0 }, grid_to(point(24), 8), 100, 3)
  expect speeds(plan) == [0, 8, 16, 24, 4, 2, 3]
}

// Sweeps a line whose coarse step is 8. Each character is the outcome at one speed: too low,
// within, too high, or x for a crash.
fn speeds_run(line: Str) -> List<Size> {
  plan = carry_out(Plan.new(grid_to(point(line.size - 1), 8), 100, 1), (place, _) => {
    outcome = match line[place.speed] {
      '<' => answer([:too_low])
      '=' => answer([:within])
      '>' => answer([:too_high])
      else => crashed
    }

    Sample { point: place, outcome }
  })

  speeds(plan)
}

test "the search around a crash waits until no disagreement needs a run" {
  expect speeds_run("x<<<<<<<<<<=>>>>>") == [0, 8, 16, 12, 10, 11, 4, 2, 1]
}

test "a disagreement that the search finds has the next round" {
  expect speeds_run("<<<<<<<<x<<<=>>>>") == [0, 8, 16, 4, 12, 14, 13, 6, 10, 11, 7, 9]
}

test "a simulator that never answers costs only the coarse grid" {
  expect speeds_run("x".repeat(17)) == [0, 8, 16]
}

test "the runs that a study's budget has to cover are just those of the first round" (
  last: (Small, Small, Small),
  steps: (Spacing, Spacing, Spacing),
) {
  grid = Grid {
    ..grid_to(point(last.0, last.1, last.2), 1),
    coarse: Steps { speed: steps.0, grip: steps.1, reaction: steps.2 },
  }

  var surveyor = Surveyor.new(grid)
  first_round = next_round(edit surveyor)
  expect grid.coarse_point_count() == first_round.size
  for place in first_round {
    expect place.speed % steps.0 == 0 or place.speed == last.0
    expect place.grip % steps.1 == 0 or place.grip == last.1
    expect place.reaction % steps.2 == 0 or place.reaction == last.2
  }
}

test "retries come out of the budget, ahead of new points" {
  world = World { fits_from: 3, leeway: 0, hangs: [(0, 0, 0), (0, 0, 0)] }
  var plan = sweep(world, grid_to(point(24), 8), 7, 3)
  expect speeds(plan) == [0, 8, 16, 24, 4] and plan.spent == 7
  expect plan.regions().map(region => region.verdict)
    == [:unfinished, :ruled_out, :ruled_out, :ruled_out]
}

test "batches make the same runs as a sweep that makes one at a time" (
  world: World,
  last: (Small, Small, Small),
  step: Spacing,
  budget: Budget,
  attempts: FewAttempts,
) {
  grid = grid_to(point(last.0, last.1, last.2), step)
  var plan = sweep(world, grid, budget, attempts)
  expect plan.samples() == one_at_a_time(world, grid, budget, attempts)
  expect plan.spent <= budget
  expect plan.spent == budget or plan.regions().all(region => region.verdict is not :unfinished)
}

test "searching around failures only adds runs after those of a sweep that doesn't" (
  world: World,
  last: (Small, Small, Small),
  step: Spacing,
  budget: Budget,
  attempts: FewAttempts,
) {
  grid = grid_to(point(last.0, last.1, last.2), step)
  made = sweep(world, grid, budget, attempts).samples()
  without = one_at_a_time(world, grid, budget, attempts, around_failures: false)
  expect made.first_items(without.size) == without
  if without.all(sample => sample.is_answered()) { expect made == without }
}

test "whatever fails, no scenario that fits is ruled out or left out" (
  world: World,
  last: (Small, Small, Small),
  step: Spacing,
  budget: Budget,
) {
  grid = grid_to(point(last.0, last.1, last.2), step)
  check_regions(world, last, sweep(world, grid, budget, 2).regions())
}

fn check_regions(world: World, last: (Small, Small, Small), regions: [Region]) {
  for speed in 0..=last.0 {
    for grip in 0..=last.1 {
      for reaction in 0..=last.2 {
        place = point(speed, grip, reaction)
        around = regions.filter(region => region.cell.contains(place))
        wrong: Verdict = if world.side_at(place) is :within { :ruled_out } else { :matches }
        expect not around.is_empty() and around.all(region => region.verdict != wrong)
      }
    }
  }
}

test "a larger budget only adds points" (world: World, step: Spacing, budget: Budget) {
  grid = grid_to(point(6, 6, 6), step)
  fewer = sweep(world, grid, budget, 2).samples().map(sample => sample.point)
  more = sweep(world, grid, budget + 20, 2).samples().map(sample => sample.point)
  expect more.first_items(fewer.size) == fewer
}

test "enough matches end the sweep, even in the middle of the coarse grid" {
  world = World { fits_from: 3, leeway: 6 }
  grid = grid_to(point(24), 8)
  expect speeds(sweep(world, grid, 100, 3)) == [0, 8, 16, 24, 4, 12, 2, 10, 3, 9]
  expect speeds(sweep(world, grid, 100, 3, 2)) == [0, 8, 16, 24, 4]

  var plan = sweep(world, grid, 100, 3, 1)
  expect speeds(plan) == [0, 8]
  expect plan.regions().map(region => region.verdict) == [:unfinished, :unfinished, :unfinished]
}

test "batches stop at the same match as a sweep that makes one run at a time" (
  world: World,
  last: (Small, Small, Small),
  step: Spacing,
  budget: Budget,
  attempts: FewAttempts,
  enough: FewMatches,
) {
  grid = grid_to(point(last.0, last.1, last.2), step)
  var plan = sweep(world, grid, budget, attempts, enough)
  expect plan.samples() == one_at_a_time(world, grid, budget, attempts, enough_matches: enough)
  check_regions(world, last, plan.regions())

  // Every cell that the model would go on with is unfinished, and no other is.
  unfinished = plan.regions().filter(region => region.verdict is :unfinished)
  expect unfinished.map(region => region.cell)
    == needs(grid.whole, grid, plan.samples(), true).map(need => need.0)
}

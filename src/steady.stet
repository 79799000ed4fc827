// The harm that a verdict must never do is to rule out a scenario that fits, or to pass one that
// doesn't, at a point that nobody ran. This file proves that it can't, if the simulator is steady.
// It holds of any region that's sound, and Surveyor.regions claims that all of its regions are.
part of regions

// The side that each measurement would be on at each point, whether or not the point was run.
type Truth = SpecMap<(Point, Size), Side>

spec fn agrees_with(truth: Truth, samples: [Sample]) -> Bool {
  every sample in samples {
    if sample.outcome is :answered(readings) {
      every at in 0..readings.size { truth.get((sample.point, at)) == readings[at].side }
    }
  }
}

// The point is on a line from `low` to `high` that runs along one axis.
spec fn is_between(point: Point, low: Point, high: Point) -> Bool {
  low.speed <= point.speed <= high.speed
    and low.grip <= point.grip <= high.grip
    and low.reaction <= point.reaction <= high.reaction
    and (high == Point { ..low, speed: high.speed }
      or high == Point { ..low, grip: high.grip }
      or high == Point { ..low, reaction: high.reaction })
}

// No line through the cell leaves a side and comes back to it. That's so if the simulated value
// only rises or only falls along each of them.
spec fn is_steady(truth: Truth, cell: Cell, measurement: Size) -> Bool {
  every low: Point {
    every high: Point {
      every point: Point {
        if is_inside(low, cell)
            and is_inside(high, cell)
            and is_between(point, low, high)
            and truth.get((low, measurement)) == truth.get((high, measurement)) {
          truth.get((point, measurement)) == truth.get((low, measurement))
        }
      }
    }
  }
}

pub proof fn no_match_is_ruled_out(
  coarse: Steps,
  samples: [Sample],
  truth: Truth,
  region: Region,
  point: Point,
) {
  require is_sound(region, coarse, samples) and is_inside(point, region.cell)
  require agrees_with(truth, samples)
  require every measurement: Size { is_steady(truth, region.cell, measurement) }
  claim if region.verdict is :ruled_out {
    any measurement: Size {
      truth.get((point, measurement)) is some(:too_low | :too_high)
    }
  }

  if region.verdict is :ruled_out {
    Cell { speed, grip, reaction } = region.cell
    prove is_corner(Point { speed: speed.low, grip: grip.low, reaction: reaction.low }, region.cell)
    prove every miss: Miss {
      if is_common_miss(miss, region.cell, samples) {
        miss.side is not :within and truth.get((point, miss.measurement)) == miss.side
      }
    } by {
      corners_decide(truth, region.cell, miss.measurement, miss.side, point)
    }
  }
}

pub proof fn no_miss_is_passed(
  coarse: Steps,
  samples: [Sample],
  truth: Truth,
  region: Region,
  point: Point,
  measurement: Size,
) {
  require is_sound(region, coarse, samples) and is_inside(point, region.cell)
  require agrees_with(truth, samples) and is_steady(truth, region.cell, measurement)
  require every sample in samples {
    if sample.outcome is :answered(readings) { measurement < readings.size }
  }

  claim if region.verdict is :matches { truth.get((point, measurement)) == Side.within }

  if region.verdict is :matches {
    corners_decide(truth, region.cell, measurement, :within, point)
  }
}

// A side that all the corners are on holds along the edges, so across the faces, and so throughout.
proof fn corners_decide(truth: Truth, cell: Cell, measurement: Size, side: Side, point: Point) {
  require is_steady(truth, cell, measurement) and is_inside(point, cell)
  require every corner: Point {
    if is_corner(corner, cell) { truth.get((corner, measurement)) == side }
  }

  claim truth.get((point, measurement)) == side
  decreases inner(point.speed, cell.speed)
    + inner(point.grip, cell.grip)
    + inner(point.reaction, cell.reaction)

  if is_corner(point, cell) { return }
  (low, high) = if cell.speed.low < point.speed < cell.speed.high {
    (Point { ..point, speed: cell.speed.low }, Point { ..point, speed: cell.speed.high })
  } else if cell.grip.low < point.grip < cell.grip.high {
    (Point { ..point, grip: cell.grip.low }, Point { ..point, grip: cell.grip.high })
  } else {
    (
      Point { ..point, reaction: cell.reaction.low },
      Point { ..point, reaction: cell.reaction.high },
    )
  }

  corners_decide(truth, cell, measurement, side, low)
  corners_decide(truth, cell, measurement, side, high)
}

// Counts 1 for a position that's at neither end of the span.
spec fn inner(position: Int, span: Span) -> Int {
  if span.low < position < span.high { 1 } else { 0 }
}

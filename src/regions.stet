// Divides the ranges into regions, and says what the samples show about each.
//
// The regions follow from the samples alone, so nothing can depend on the order in which they came.
// This file judges one cell, and surveyor.stet goes through them all. The other parts are proofs.
part region_rules, steady, surveyor

import ./evidence { Side }
import ./grid {
  Cell, Grid, Point, Span, Steps, fine, is_corner, is_inside, is_one_step, is_part_of,
}
import ./samples { Miss, Sample, all_show, disagree, has_answer, has_full_fit, has_miss, shows }

pub table Verdict | is_resolved: Bool {
  matches         | true
  ruled_out       | true
  boundary        | false  // Its samples disagree, and it's as small as the fine steps allow.
  failed_run      | false  // It has no answer at all, or lacks one and is at the fine steps.
  unfinished      | false  // It needs runs that haven't been made.
}

// `wanted` has the points that have to be run before more can be said about the region.
// `can_wait` says that they're wanted only to search around a point that has no answer.
pub data Region { cell: Cell, verdict: Verdict, wanted: List<Point> = [], can_wait: Bool = false }

// A cell is cut along the coarse grid's lines, until none crosses it.
fn parts_of(cell: Cell, coarse: Steps) -> List<Cell> {
  cell.split(if cell.can_split(coarse) { coarse } else { fine })
}

// Given the samples in a cell, returns its one region, or none if its parts are to be surveyed.
//
// A cell is judged by every sample that it contains, and not just by its corners. A neighbor that's
// subdivided puts samples on the face between them, and those may show what the corners missed.
fn as_region(cell: Cell, coarse: Steps, samples: [Sample]) -> Region? {
  spec are_inside = every sample in samples { is_inside(sample.point, cell) }

  claim if are_inside { (result is none) == is_split(cell, coarse, samples) }
  claim if result is some(region) { region.cell == cell }
  claim if are_inside and result is some(region) { is_sound(region, coarse, samples) }

  // Within the coarse grid, no run is spent inside a cell whose samples all have answers that
  // agree, or one that has no answer at all.
  claim if are_inside and is_one_step(cell, coarse) and not calls_for_split(cell, samples) {
    result is some(region) and every point in region.wanted { is_corner(point, cell) }
  }

  if cell.can_split(coarse) { return none }

  has_dispute = disagree(samples)
  must_split = cell.can_split(fine) and (has_dispute or only_some_answered(samples))
  needed = if must_split {
    cell.split(fine).flat_map(part => part.corners())
  } else {
    cell.corners()
  }

  wanted = needed.filter(point => not samples.any(sample => sample.point == point))
  if not wanted.is_empty() {
    can_wait = must_split and not has_dispute
    return Region { cell, verdict: :unfinished, wanted, can_wait }
  }

  if must_split { none } else { Region { cell, verdict: verdict_of(samples) } }
}

// With no answer at all, there's nothing to search from. So a simulator that's broken costs only
// the coarse grid.
fn only_some_answered(samples: [Sample]) -> Bool {
  samples.any(sample => sample.is_answered()) and samples.any(sample => not sample.is_answered())
}

// Gives the verdict on a cell whose corners have all been run, and which won't be split.
fn verdict_of(samples: [Sample]) -> Verdict {
  claim every sample in samples { supports(sample, result) }

  if not samples.all(sample => sample.is_answered()) { return :failed_run }
  if samples.all(sample => sample.matches()) { return :matches }
  if disagree(samples) { :boundary } else { :ruled_out }
}

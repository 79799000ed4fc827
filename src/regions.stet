// Divides the ranges into regions, and says what the samples show about each.
//
// The regions follow from the samples alone, so nothing can depend on the order in which they came.
part steady, surveyor

import ./evidence { Side }
import ./grid {
  Cell, Grid, Point, Span, Steps, fine, is_corner, is_inside, is_one_step, is_part_of,
}
import ./samples { Miss, Sample, all_show, disagree, has_answer, has_full_fit, has_miss, shows }

pub table Verdict | is_resolved: Bool {
  matches         | true
  ruled_out       | true
  boundary        | false  // Its samples disagree, and it's as small as the fine steps allow.
  failed_run      | false  // It has no answer at all, or lacks one and is at the fine steps.
  unfinished      | false  // It needs runs that haven't been made.
}

// `wanted` has the points that have to be run before more can be said about the region.
// `can_wait` says that they're wanted only to search around a point that has no answer.
pub data Region { cell: Cell, verdict: Verdict, wanted: List<Point> = [], can_wait: Bool = false }

// Whether a sample bears out the verdict of a region that contains it. One with no answer bears out
// neither a match nor a ruling out.
spec fn supports(sample: Sample, verdict: Verdict) -> Bool {
  match verdict {
    :ruled_out => has_miss(sample)
    :matches => has_full_fit(sample)
    :boundary | :failed_run | :unfinished => true
  }
}

// Every sample in the region or on its border supports its verdict.
spec fn is_supported(region: Region, samples: [Sample]) -> Bool {
  every sample in samples {
    if is_inside(sample.point, region.cell) { supports(sample, region.verdict) }
  }
}

// The region has a verdict only if all of its corners have been run.
spec fn is_sampled(region: Region, samples: [Sample]) -> Bool {
  region.verdict is :unfinished or every point: Point {
    if is_corner(point, region.cell) {
      any sample in samples { sample.point == point }
    }
  }
}

// Every answer in the cell or on its border misses in this same way.
spec fn is_common_miss(miss: Miss, cell: Cell, samples: [Sample]) -> Bool {
  every sample in samples {
    if is_inside(sample.point, cell) and has_answer(sample) { shows(sample, miss) }
  }
}

// An answer in the cell contradicts the evidence, but for no reason that all the others share.
spec fn is_disputed(cell: Cell, samples: [Sample]) -> Bool {
  any sample in samples { is_inside(sample.point, cell) and has_miss(sample) }
    and every miss: Miss { not is_common_miss(miss, cell, samples) }
}

// The cell and its border have both an answer and a point with no answer.
spec fn is_partly_answered(cell: Cell, samples: [Sample]) -> Bool {
  any sample in samples { is_inside(sample.point, cell) and has_answer(sample) }
    and any sample in samples { is_inside(sample.point, cell) and not has_answer(sample) }
}

spec fn calls_for_split(cell: Cell, samples: [Sample]) -> Bool {
  is_disputed(cell, samples) or is_partly_answered(cell, samples)
}

// A region waits just when a point with no answer is the only reason to split it.
spec fn waits_its_turn(region: Region, samples: [Sample]) -> Bool {
  region.can_wait
    == (not is_one_step(region.cell, fine)
      and is_partly_answered(region.cell, samples)
      and not is_disputed(region.cell, samples))
}

// A sweep that left everything unresolved would never be wrong, so those verdicts need grounds too.
spec fn has_grounds(region: Region, samples: [Sample]) -> Bool {
  match region.verdict {
    :ruled_out => any miss: Miss { is_common_miss(miss, region.cell, samples) }
    :matches => true
    :boundary => is_disputed(region.cell, samples)
    :failed_run => any sample in samples {
      is_inside(sample.point, region.cell) and not has_answer(sample)
    }
    :unfinished => region.wanted.size > 0
  }
}

// No region is wider than the coarse steps. One whose answers disagree, or that's only partly
// answered, is as small as the fine steps allow, or is waiting for the runs that will split it.
spec fn is_refined(region: Region, coarse: Steps, samples: [Sample]) -> Bool {
  is_one_step(region.cell, coarse)
    and (region.verdict is :unfinished
      or is_one_step(region.cell, fine)
      or not calls_for_split(region.cell, samples))
}

spec fn wants_only_new_points(region: Region, samples: [Sample]) -> Bool {
  every point in region.wanted {
    is_inside(point, region.cell) and every sample in samples { sample.point != point }
  }
}

// An unfinished region has a point to run, so the sweep gets on.
pub spec fn asks_for_new_points(region: Region, samples: [Sample]) -> Bool {
  wants_only_new_points(region, samples)
    and (region.verdict is not :unfinished or region.wanted.size > 0)
}

spec fn covers(regions: [Region], cell: Cell) -> Bool {
  every point: Point {
    if is_inside(point, cell) {
      any region in regions { is_inside(point, region.cell) }
    }
  }
}

// The regions that these samples give. `survey` works them out afresh, and a Surveyor keeps track.
pub spec fn regions_for(grid: Grid, samples: [Sample]) -> [Region] {
  regions_in(grid.whole, grid.coarse, samples)
}

spec fn regions_in(cell: Cell, coarse: Steps, nearby: [Sample]) -> [Region] {
  decreases (cell.extent(), 0)

  samples = inside(nearby, cell)
  if is_split(cell, coarse, samples) {
    return regions_across(parts_of(cell, coarse), coarse, samples)
  }

  if samples.size <= Size.max_items() and as_region(cell, coarse, samples) is some(region) {
    [region]
  } else {
    []
  }
}

spec fn regions_across(parts: [Cell], coarse: Steps, samples: [Sample]) -> [Region] {
  decreases (greatest_extent(parts), parts.size)

  last = parts.last() else return []
  regions_across(parts[..parts.size - 1], coarse, samples) + regions_in(last, coarse, samples)
}

spec fn greatest_extent(cells: [Cell]) -> Int {
  claim result >= 0
  claim cells.size == 0 or any cell in cells { cell.extent() == result }

  last = cells.last() else return 0
  max(greatest_extent(cells[..cells.size - 1]), last.extent())
}

spec fn inside(samples: [Sample], cell: Cell) -> [Sample] {
  samples.filter(sample => cell.contains(sample.point))
}

spec fn is_split(cell: Cell, coarse: Steps, samples: [Sample]) -> Bool {
  cell.can_split(coarse)
    or (cell.can_split(fine) and calls_for_split(cell, samples) and every part in cell.split(fine) {
      every point: Point {
        if is_corner(point, part) {
          any sample in samples { sample.point == point }
        }
      }
    })
}

// The regions that have the next round. One that can wait is taken only if no other kind needs a
// run.
pub spec fn due_among(regions: [Region]) -> [Region] {
  can_all_wait = every region in regions { region.verdict is not :unfinished or region.can_wait }
  regions.filter(region => region.verdict is :unfinished and (can_all_wait or not region.can_wait))
}

pub fn survey(grid: Grid, samples: [Sample]) -> List<Region> {
  claim every region in result {
    is_supported(region, samples) and is_sampled(region, samples)
  }

  claim every region in result { wants_only_new_points(region, samples) }
  claim every region in result { has_grounds(region, samples) }
  claim every region in result { is_refined(region, grid.coarse, samples) }
  claim every region in result { waits_its_turn(region, samples) }
  claim covers(result, grid.whole)
  claim result == regions_for(grid, samples)

  survey_cell(grid.whole, grid.coarse, samples)
}

// A cell is judged by every sample that it contains, and not just by its corners. A neighbor that's
// subdivided puts samples on the face between them, and those may show what the corners missed.
fn survey_cell(cell: Cell, coarse: Steps, nearby: [Sample]) -> List<Region> {
  claim every region in result { is_part_of(region.cell, cell) }
  claim every region in result { is_supported(region, nearby) and is_sampled(region, nearby) }
  claim every region in result { wants_only_new_points(region, nearby) }
  claim every region in result { has_grounds(region, nearby) }
  claim every region in result { is_refined(region, coarse, nearby) }
  claim every region in result { waits_its_turn(region, nearby) }
  claim covers(result, cell)
  claim result == regions_in(cell, coarse, nearby)

  // Within the coarse grid, no run is spent inside a cell whose samples all have answers that
  // agree, or one that has no answer at all.
  claim if is_one_step(cell, coarse) and not calls_for_split(cell, nearby) {
    result.size == 1
      and result[0].cell == cell
      and every point in result[0].wanted { is_corner(point, cell) }
  }

  samples = nearby.filter(sample => cell.contains(sample.point))
  if as_region(cell, coarse, samples) is some(region) { return [region] }
  survey_parts(parts_of(cell, coarse), coarse, samples)
}

// A cell is cut along the coarse grid's lines, until none crosses it.
fn parts_of(cell: Cell, coarse: Steps) -> List<Cell> {
  cell.split(if cell.can_split(coarse) { coarse } else { fine })
}

// Given the samples in a cell, returns its one region, or none if its parts are to be surveyed.
fn as_region(cell: Cell, coarse: Steps, samples: [Sample]) -> Region? {
  spec are_inside = every sample in samples { is_inside(sample.point, cell) }

  claim if are_inside { (result is none) == is_split(cell, coarse, samples) }
  claim if result is some(region) { region.cell == cell and asks_for_new_points(region, samples) }

  if cell.can_split(coarse) { return none }

  has_dispute = disagree(samples)
  must_split = cell.can_split(fine) and (has_dispute or only_some_answered(samples))
  needed = if must_split {
    cell.split(fine).flat_map(part => part.corners())
  } else {
    cell.corners()
  }

  wanted = needed.filter(point => not samples.any(sample => sample.point == point))
  if not wanted.is_empty() {
    can_wait = must_split and not has_dispute
    return Region { cell, verdict: :unfinished, wanted, can_wait }
  }

  if must_split { none } else { Region { cell, verdict: verdict_of(samples) } }
}

fn survey_parts(parts: [Cell], coarse: Steps, samples: [Sample]) -> List<Region> {
  claim every region in result {
    any part in parts { is_part_of(region.cell, part) }
  }

  claim every region in result {
    is_supported(region, samples) and is_sampled(region, samples)
  }

  claim every region in result { wants_only_new_points(region, samples) }
  claim every region in result { has_grounds(region, samples) }
  claim every region in result { is_refined(region, coarse, samples) }
  claim every region in result { waits_its_turn(region, samples) }
  claim every part in parts { covers(result, part) }
  claim result == regions_across(parts, coarse, samples)

  var regions = List<Region>()
  for part in parts { regions.append(survey_cell(part, coarse, samples)) }

  regions
}

// With no answer at all, there's nothing to search from. So a simulator that's broken costs only
// the coarse grid.
fn only_some_answered(samples: [Sample]) -> Bool {
  samples.any(sample => sample.is_answered()) and samples.any(sample => not sample.is_answered())
}

// Gives the verdict on a cell whose corners have all been run, and which won't be split.
fn verdict_of(samples: [Sample]) -> Verdict {
  claim every sample in samples { supports(sample, result) }

  if not samples.all(sample => sample.is_answered()) { return :failed_run }
  if samples.all(sample => sample.matches()) { return :matches }
  if disagree(samples) { :boundary } else { :ruled_out }
}

// Defines which regions a set of samples gives, and what has to be true of them. None of it runs.
part of regions

// Whether a sample bears out the verdict of a region that contains it. One with no answer bears out
// neither a match nor a ruling out.
spec fn supports(sample: Sample, verdict: Verdict) -> Bool {
  match verdict {
    :ruled_out => has_miss(sample)
    :matches => has_full_fit(sample)
    :boundary | :failed_run | :unfinished => true
  }
}

// Every sample in the region or on its border supports its verdict.
spec fn is_supported(region: Region, samples: [Sample]) -> Bool {
  every sample in samples {
    if is_inside(sample.point, region.cell) { supports(sample, region.verdict) }
  }
}

// The region has a verdict only if all of its corners have been run.
spec fn is_sampled(region: Region, samples: [Sample]) -> Bool {
  region.verdict is :unfinished or every point: Point {
    if is_corner(point, region.cell) {
      any sample in samples { sample.point == point }
    }
  }
}

// Every answer in the cell or on its border misses in this same way.
spec fn is_common_miss(miss: Miss, cell: Cell, samples: [Sample]) -> Bool {
  every sample in samples {
    if is_inside(sample.point, cell) and has_answer(sample) { shows(sample, miss) }
  }
}

// An answer in the cell contradicts the evidence, but for no reason that all the others share.
spec fn is_disputed(cell: Cell, samples: [Sample]) -> Bool {
  any sample in samples { is_inside(sample.point, cell) and has_miss(sample) }
    and every miss: Miss { not is_common_miss(miss, cell, samples) }
}

// The cell and its border have both an answer and a point with no answer.
spec fn is_partly_answered(cell: Cell, samples: [Sample]) -> Bool {
  any sample in samples { is_inside(sample.point, cell) and has_answer(sample) }
    and any sample in samples { is_inside(sample.point, cell) and not has_answer(sample) }
}

spec fn calls_for_split(cell: Cell, samples: [Sample]) -> Bool {
  is_disputed(cell, samples) or is_partly_answered(cell, samples)
}

// A region waits just when a point with no answer is the only reason to split it.
spec fn waits_its_turn(region: Region, samples: [Sample]) -> Bool {
  region.can_wait
    == (not is_one_step(region.cell, fine)
      and is_partly_answered(region.cell, samples)
      and not is_disputed(region.cell, samples))
}

// A sweep that left everything unresolved would never be wrong, so those verdicts need grounds too.
spec fn has_grounds(region: Region, samples: [Sample]) -> Bool {
  match region.verdict {
    :ruled_out => any miss: Miss { is_common_miss(miss, region.cell, samples) }
    :matches => true
    :boundary => is_disputed(region.cell, samples)
    :failed_run => any sample in samples {
      is_inside(sample.point, region.cell) and not has_answer(sample)
    }
    :unfinished => region.wanted.size > 0
  }
}

// No region is wider than the coarse steps. One whose answers disagree, or that's only partly
// answered, is as small as the fine steps allow, or is waiting for the runs that will split it.
spec fn is_refined(region: Region, coarse: Steps, samples: [Sample]) -> Bool {
  is_one_step(region.cell, coarse)
    and (region.verdict is :unfinished
      or is_one_step(region.cell, fine)
      or not calls_for_split(region.cell, samples))
}

spec fn wants_only_new_points(region: Region, samples: [Sample]) -> Bool {
  every point in region.wanted {
    is_inside(point, region.cell) and every sample in samples { sample.point != point }
  }
}

// All that's promised of each region that the samples give.
spec fn is_sound(region: Region, coarse: Steps, samples: [Sample]) -> Bool {
  is_supported(region, samples)
    and is_sampled(region, samples)
    and wants_only_new_points(region, samples)
    and has_grounds(region, samples)
    and is_refined(region, coarse, samples)
    and waits_its_turn(region, samples)
}

// An unfinished region has a point to run, so the sweep gets on.
pub spec fn asks_for_new_points(region: Region, samples: [Sample]) -> Bool {
  wants_only_new_points(region, samples)
    and (region.verdict is not :unfinished or region.wanted.size > 0)
}

spec fn covers(regions: [Region], cell: Cell) -> Bool {
  every point: Point {
    if is_inside(point, cell) {
      any region in regions { is_inside(point, region.cell) }
    }
  }
}

// The regions that these samples give. A Surveyor is proved to find just these.
pub spec fn regions_for(grid: Grid, samples: [Sample]) -> [Region] {
  regions_in(grid.whole, grid.coarse, samples)
}

spec fn regions_in(cell: Cell, coarse: Steps, nearby: [Sample]) -> [Region] {
  decreases (cell.extent(), 0)

  samples = inside(nearby, cell)
  if is_split(cell, coarse, samples) {
    return regions_across(parts_of(cell, coarse), coarse, samples)
  }

  // A list in a proof can be any size, but as_region is ordinary code, whose lists have a limit.
  // Real samples are always within it.
  if samples.size <= Size.max_items() and as_region(cell, coarse, samples) is some(region) {
    [region]
  } else {
    []
  }
}

spec fn regions_across(parts: [Cell], coarse: Steps, samples: [Sample]) -> [Region] {
  decreases (greatest_extent(parts), parts.size)

  last = parts.last() else return []
  regions_across(parts[..parts.size - 1], coarse, samples) + regions_in(last, coarse, samples)
}

spec fn greatest_extent(cells: [Cell]) -> Int {
  claim result >= 0
  claim cells.size == 0 or any cell in cells { cell.extent() == result }

  last = cells.last() else return 0
  max(greatest_extent(cells[..cells.size - 1]), last.extent())
}

spec fn inside(samples: [Sample], cell: Cell) -> [Sample] {
  samples.filter(sample => cell.contains(sample.point))
}

spec fn is_split(cell: Cell, coarse: Steps, samples: [Sample]) -> Bool {
  cell.can_split(coarse)
    or (cell.can_split(fine) and calls_for_split(cell, samples) and every part in cell.split(fine) {
      every point: Point {
        if is_corner(point, part) {
          any sample in samples { sample.point == point }
        }
      }
    })
}

// The regions that have the next round. One that can wait is taken only if no other kind needs a
// run.
pub spec fn due_among(regions: [Region]) -> [Region] {
  can_all_wait = every region in regions { region.verdict is not :unfinished or region.can_wait }
  regions.filter(region => region.verdict is :unfinished and (can_all_wait or not region.can_wait))
}

// Finds the regions, for both the rounds and the reports.
//
// Following a thin band takes thousands of rounds of a few runs each, so a round can't afford to go
// over all the samples. A surveyor keeps its cells, and looks again only at those with new samples.
part of regions

pub type Surveyor {
  pub readonly grid: Grid,
  // In the order in which they were added. The tree has taken in the first `surveyed` of them.
  added: List<Shared> = [],
  surveyed: Size = 0,
  root: Tree,
}
  claim @surveyed <= @added.size
  claim is_tree_of(@root, @grid.whole, @grid.coarse, values_of(@added[..@surveyed]))
  claim is_ranked(@root)

// Up to eight regions have a sample on their borders.
type Shared = Frozen<Sample>

// How soon a region needs runs.
table Urgency | rank: Int {
  settled     | 0
  can_wait    | 1
  pressing    | 2
}

// A cell that's been split stays split, so only a leaf has to keep its samples. A branch has the
// greatest urgency of any region in it.
type Tree = leaf(Region, List<Shared>) | branch(Cell, urgency: Urgency, parts: List<Tree>)

pub spec fn Surveyor.samples(self) -> [Sample] { values_of(@added) }

pub fn Surveyor.new(grid: Grid) -> Surveyor {
  claim result.grid == grid and result.samples().size == 0

  Surveyor { grid, root: Tree.of(grid.whole, grid.coarse, []) }
}

pub fn Surveyor.list_samples(self) -> List<Sample> {
  claim result == @samples()

  @added.map(shared => shared.value)
}

pub fn Surveyor.add(edit self, sample: Sample) {
  claim @grid == old @grid and @samples() == (old self).samples() + [sample]

  @added.push(Frozen.of(sample))
}

// Returns all the regions, in the survey's order.
pub fn Surveyor.regions(edit self) -> List<Region> {
  claim @grid == old @grid and @samples() == (old self).samples()
  claim result == regions_for(@grid, @samples())
  claim every region in result { is_sound(region, @grid.coarse, @samples()) }
  claim covers(result, @grid.whole)

  @catch_up()
  proof tree_has_the_regions(@root, @grid.whole, @grid.coarse, @samples())
  proof tree_is_sound(@root, @grid.whole, @grid.coarse, @samples())
  proof tree_covers_its_cell(@root, @grid.whole, @grid.coarse, @samples())
  @root.regions_from(:settled)
}

// Returns the regions that have the next round, in the survey's order.
pub fn Surveyor.due_regions(edit self) -> List<Region> {
  claim @grid == old @grid and @samples() == (old self).samples()
  claim result == due_among(regions_for(@grid, @samples()))
  claim every region in result { asks_for_new_points(region, @samples()) }

  @catch_up()
  proof urgency_is_greatest(@root)
  proof tree_has_the_regions(@root, @grid.whole, @grid.coarse, @samples())
  proof tree_is_sound(@root, @grid.whole, @grid.coarse, @samples())
  greatest = @root.urgency()
  if greatest is :settled { [] } else { @root.regions_from(greatest) }
}

fn Surveyor.catch_up(edit self) {
  claim @grid == old @grid and @added == old @added and @surveyed == @added.size

  @root.add(@grid.coarse, @added[@surveyed..], proof_only(values_of(@added[..@surveyed])))
  @surveyed = @added.size
}

fn Region.urgency(self) -> Urgency {
  if @verdict is not :unfinished { :settled } else if @can_wait { :can_wait } else { :pressing }
}

fn Tree.urgency(self) -> Urgency {
  match self {
    :leaf(region, _) => region.urgency()
    :branch(_, urgency, _) => urgency
  }
}

fn Tree.cell(self) -> Cell {
  match self {
    :leaf(region, _) => region.cell
    :branch(cell, _, _) => cell
  }
}

fn greatest_urgency(parts: [Tree]) -> Urgency {
  claim is_greatest_urgency(result, parts)

  parts.map(part => part.urgency()).max_by(urgency => urgency.rank) else :settled
}

fn Tree.of(cell: Cell, coarse: Steps, nearby: [Shared]) -> Tree {
  claim is_tree_of(result, cell, coarse, values_of(nearby)) and is_ranked(result)

  samples = nearby.filter(sample => cell.contains(sample.point))
  proof filters_alike(nearby, cell)
  if as_region(cell, coarse, samples.map(shared => shared.value)) is some(region) {
    return :leaf(region, samples)
  }

  parts = parts_of(cell, coarse).map(part => Tree.of(part, coarse, samples))
  :branch(cell, greatest_urgency(parts), parts)
}

// `earlier` has the samples that were nearby before these.
fn Tree.add(edit self, coarse: Steps, nearby: [Shared], earlier: ProofOnly<List<Sample>>) {
  proved require is_tree_of(self, @cell(), coarse, earlier) and is_ranked(self)
  claim is_tree_of(self, (old self).cell(), coarse, earlier + values_of(nearby)) and is_ranked(self)

  cell = @cell()
  fresh = nearby.filter(sample => cell.contains(sample.point))
  proof filters_alike(nearby, cell)
  spec before = inside(earlier, cell)
  spec after = inside(earlier + values_of(nearby), cell)
  prove after == before + values_of(fresh)
  if fresh.is_empty() { return }
  match edit self {
    :leaf(_, samples) => {
      prove values_of(samples + fresh) == after
      prove inside(after, cell) == after
      self = Tree.of(cell, coarse, samples + fresh)
    }
    :branch(_, urgency, parts) => {
      proof stays_split(cell, coarse, before, values_of(fresh))
      for edit part in parts { part.add(coarse, fresh, proof_only(before)) }
      urgency = greatest_urgency(parts)
    }
  }
}

// Lists the regions that are at least this urgent, without visiting the rest.
fn Tree.regions_from(self, least: Urgency) -> List<Region> {
  proved require is_ranked(self)
  claim result == at_least(regions_of(self), least)

  proof urgency_is_greatest(self)
  if @urgency().rank < least.rank { return [] }
  match self {
    :leaf(region, _) => [region]
    :branch(_, _, parts) => {
      var found = List<Region>()
      for at, part in parts {
        invariant found == at_least(parts[..at].flat_map(done => regions_of(done)), least)

        found.append(part.regions_from(least))
      }

      found
    }
  }
}

spec fn values_of(samples: [Shared]) -> [Sample] { samples.map(shared => shared.value) }

spec fn at_least(regions: [Region], least: Urgency) -> [Region] {
  regions.filter(region => region.urgency().rank >= least.rank)
}

spec fn regions_of(tree: Tree) -> [Region] {
  match tree {
    :leaf(region, _) => [region]
    :branch(_, _, parts) => parts.flat_map(part => regions_of(part))
  }
}

// The tree has the cells that a survey of these samples goes through.
spec fn is_tree_of(tree: Tree, cell: Cell, coarse: Steps, nearby: [Sample]) -> Bool {
  samples = inside(nearby, cell)
  tree.cell() == cell and match tree {
    :leaf(region, held) => values_of(held) == samples
      and as_region(cell, coarse, samples) == region
      and not is_split(cell, coarse, samples)
      and is_sound(region, coarse, samples)
    :branch(_, _, parts) => is_split(cell, coarse, samples)
      and parts_of(cell, coarse) returns _
      and parts.map(part => part.cell()) == parts_of(cell, coarse)
      and every part in parts { is_tree_of(part, part.cell(), coarse, samples) }
  }
}

spec fn is_greatest_urgency(urgency: Urgency, parts: [Tree]) -> Bool {
  every part in parts { part.urgency().rank <= urgency.rank }
    and (urgency is :settled or any part in parts { part.urgency() == urgency })
}

// Every branch has the right urgency.
spec fn is_ranked(tree: Tree) -> Bool {
  if tree is :branch(_, urgency, parts) {
    is_greatest_urgency(urgency, parts) and every part in parts { is_ranked(part) }
  }
}

proof fn urgency_is_greatest(tree: Tree) {
  require is_ranked(tree)
  claim every region in regions_of(tree) { region.urgency().rank <= tree.urgency().rank }
  claim tree.urgency() is :settled
    or any region in regions_of(tree) { region.urgency() == tree.urgency() }

  if tree is :branch(_, _, parts) {
    prove every part in parts {
      every region in regions_of(part) { region.urgency().rank <= part.urgency().rank }
        and (part.urgency() is :settled
          or any region in regions_of(part) { region.urgency() == part.urgency() })
    } by {
      urgency_is_greatest(part)
    }
  }
}

proof fn tree_has_the_regions(tree: Tree, cell: Cell, coarse: Steps, nearby: [Sample]) {
  require is_tree_of(tree, cell, coarse, nearby)
  claim regions_of(tree) == regions_in(cell, coarse, nearby)

  if tree is :branch(_, _, parts) {
    samples = inside(nearby, cell)
    prove every part in parts { regions_of(part) == regions_in(part.cell(), coarse, samples) } by {
      tree_has_the_regions(part, part.cell(), coarse, samples)
    }

    parts_have_the_regions(parts, coarse, samples)
  }
}

proof fn parts_have_the_regions(parts: [Tree], coarse: Steps, samples: [Sample]) {
  require every part in parts { regions_of(part) == regions_in(part.cell(), coarse, samples) }
  claim parts.flat_map(part => regions_of(part))
    == regions_across(parts.map(part => part.cell()), coarse, samples)

  if parts.size > 0 {
    parts_have_the_regions(parts[..parts.size - 1], coarse, samples)
  }
}

proof fn tree_is_sound(tree: Tree, cell: Cell, coarse: Steps, nearby: [Sample]) {
  require is_tree_of(tree, cell, coarse, nearby)
  claim every region in regions_of(tree) {
    is_part_of(region.cell, cell) and is_sound(region, coarse, nearby)
  }

  samples = inside(nearby, cell)
  if tree is :branch(_, _, parts) {
    prove every part in parts {
      every region in regions_of(part) {
        is_part_of(region.cell, part.cell()) and is_sound(region, coarse, samples)
      }
    } by {
      tree_is_sound(part, part.cell(), coarse, samples)
    }

    prove every part in parts { is_part_of(part.cell(), cell) }
  }

  prove every region in regions_of(tree) {
    is_part_of(region.cell, cell) and is_sound(region, coarse, samples)
  }

  prove every region in regions_of(tree) { is_sound(region, coarse, nearby) } by {
    outside_is_ignored(region, cell, coarse, nearby)
  }
}

// The samples outside a cell have no bearing on a region in it.
proof fn outside_is_ignored(region: Region, cell: Cell, coarse: Steps, nearby: [Sample]) {
  require is_part_of(region.cell, cell) and is_sound(region, coarse, inside(nearby, cell))
  claim is_sound(region, coarse, nearby)
}

proof fn tree_covers_its_cell(tree: Tree, cell: Cell, coarse: Steps, nearby: [Sample]) {
  require is_tree_of(tree, cell, coarse, nearby)
  claim covers(regions_of(tree), cell)

  if tree is :branch(_, _, parts) {
    prove every part in parts { covers(regions_of(part), part.cell()) } by {
      tree_covers_its_cell(part, part.cell(), coarse, inside(nearby, cell))
    }

    prove every point: Point {
      if is_inside(point, cell) {
        any part in parts { is_inside(point, part.cell()) }
      }
    }
  }
}

proof fn stays_split(cell: Cell, coarse: Steps, samples: [Sample], more: [Sample]) {
  require is_split(cell, coarse, samples)
  claim is_split(cell, coarse, samples + more)
}

proof fn filters_alike(samples: [Shared], cell: Cell) {
  claim values_of(samples.filter(sample => cell.contains(sample.point)))
    == inside(values_of(samples), cell)

  if samples.size > 0 { filters_alike(samples[..samples.size - 1], cell) }
}

// The geometry of a sweep. Positions count fine steps from the start of a range, so they're exact,
// and two cells that touch name their common points in the same way.

pub data Point { speed: Size, grip: Size, reaction: Size }

// The positions from `low` to `high`, both included. They're equal for a range of one value.
pub data Span { low: Size, high: Size } where low <= high

pub data Cell { speed: Span, grip: Span, reaction: Span }

pub type Step = Size where it >= 1

// The spacing of a grid's lines along each axis.
pub data Steps { speed: Step, grip: Step, reaction: Step }

pub const fine = Steps { speed: 1, grip: 1, reaction: 1 }

// The last coarse cell along an axis is narrower if the step doesn't divide the range.
pub data Grid { whole: Cell, coarse: Steps }

pub spec fn has_no_repeats(points: [Point]) -> Bool {
  every at, point in points {
    every earlier in 0..at { points[earlier] != point }
  }
}

pub spec fn is_inside(point: Point, cell: Cell) -> Bool {
  cell.speed.low <= point.speed <= cell.speed.high
    and cell.grip.low <= point.grip <= cell.grip.high
    and cell.reaction.low <= point.reaction <= cell.reaction.high
}

pub spec fn is_corner(point: Point, cell: Cell) -> Bool {
  (point.speed == cell.speed.low or point.speed == cell.speed.high)
    and (point.grip == cell.grip.low or point.grip == cell.grip.high)
    and (point.reaction == cell.reaction.low or point.reaction == cell.reaction.high)
}

pub spec fn is_part_of(part: Cell, cell: Cell) -> Bool {
  is_subspan(part.speed, cell.speed)
    and is_subspan(part.grip, cell.grip)
    and is_subspan(part.reaction, cell.reaction)
}

// The cell is at most one step wide along each axis.
pub spec fn is_one_step(cell: Cell, steps: Steps) -> Bool {
  cell.speed.high - cell.speed.low <= steps.speed
    and cell.grip.high - cell.grip.low <= steps.grip
    and cell.reaction.high - cell.reaction.low <= steps.reaction
}

spec fn is_subspan(part: Span, span: Span) -> Bool {
  span.low <= part.low and part.high <= span.high
}

pub fn Span.width(self) -> Size { @high - @low }

pub fn Span.contains(self, position: Int) -> Bool { @low <= position <= @high }

fn Span.ends(self) -> List<Size> {
  if @low == @high { [@low] } else { [@low, @high] }
}

// Cuts the span at the grid line that's nearest below its middle, unless no line crosses it.
fn Span.split(self, step: Step) -> List<Span> {
  claim every part in result { is_subspan(part, self) }
  claim every position in @low..=@high {
    any part in result { part.low <= position <= part.high }
  }

  if @width() <= step { return [self] }
  middle = @low + @width().ceil_div(step) / 2 * step
  [Span { low: @low, high: middle }, Span { low: middle, high: @high }]
}

// A cell includes its border, which it shares with its neighbors.
pub fn Cell.contains(self, point: Point) -> Bool {
  @speed.contains(point.speed) and @grip.contains(point.grip) and @reaction.contains(point.reaction)
}

pub fn Cell.corners(self) -> List<Point> {
  claim every point: Point { result.has(point) == is_corner(point, self) }

  var corners = List<Point>()
  for speed in @speed.ends() {
    for grip in @grip.ends() {
      for reaction in @reaction.ends() { corners.push(Point { speed, grip, reaction }) }
    }
  }

  corners
}

pub fn Cell.extent(self) -> Int { @speed.width() + @grip.width() + @reaction.width() }

pub fn Cell.can_split(self, steps: Steps) -> Bool {
  @speed.width() > steps.speed or @grip.width() > steps.grip or @reaction.width() > steps.reaction
}

// Halves the cell along every axis on which it's wider than one step.
pub fn Cell.split(self, steps: Steps) -> List<Cell> {
  claim 1 <= result.size <= 8
  claim every part in result { is_part_of(part, self) }
  claim if @can_split(steps) {
    every part in result { part.extent() < @extent() }
  }

  claim every point: Point {
    if is_inside(point, self) {
      any part in result { is_inside(point, part) }
    }
  }

  var parts = List<Cell>()
  for speed in @speed.split(steps.speed) {
    for grip in @grip.split(steps.grip) {
      for reaction in @reaction.split(steps.reaction) { parts.push(Cell { speed, grip, reaction }) }
    }
  }

  parts
}

// Returns none if there are too many to count.
pub fn Grid.coarse_point_count(self) -> Int? {
  speeds = @whole.speed.width().ceil_div(@coarse.speed) + 1
  grips = @whole.grip.width().ceil_div(@coarse.grip) + 1
  reactions = @whole.reaction.width().ceil_div(@coarse.reaction) + 1
  (try speeds.checked_mul(grips)).checked_mul(reactions)
}

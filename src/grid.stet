// The geometry of a sweep. Positions count fine steps from the start of a range, so they're exact,
// and two cells that touch name their common points in the same way.

pub data Point { speed: Size, grip: Size, reaction: Size }

// The positions from `low` to `high`, both included. They're equal for a range of one value.
pub data Span { low: Size, high: Size } where low <= high

pub data Cell { speed: Span, grip: Span, reaction: Span }

pub type Step = Size where it >= 1

// The spacing of a grid's lines along each axis.
pub data Steps { speed: Step, grip: Step, reaction: Step }

pub const fine = Steps { speed: 1, grip: 1, reaction: 1 }

// The last coarse cell along an axis is narrower if the step doesn't divide the range.
pub data Grid { whole: Cell, coarse: Steps }

pub fn Span.width(self) -> Size { @high - @low }

pub fn Span.contains(self, position: Int) -> Bool { @low <= position <= @high }

fn Span.ends(self) -> List<Size> {
  if @low == @high { [@low] } else { [@low, @high] }
}

// Cuts the span at the grid line that's nearest below its middle, unless no line crosses it.
fn Span.split(self, step: Step) -> List<Span> {
  if @width() <= step { return [self] }
  middle = @low + @width().ceil_div(step) / 2 * step
  [Span { low: @low, high: middle }, Span { low: middle, high: @high }]
}

// A cell includes its border, which it shares with its neighbors.
pub fn Cell.contains(self, point: Point) -> Bool {
  @speed.contains(point.speed) and @grip.contains(point.grip) and @reaction.contains(point.reaction)
}

pub fn Cell.corners(self) -> List<Point> {
  var corners = List<Point>()
  for speed in @speed.ends() {
    for grip in @grip.ends() {
      for reaction in @reaction.ends() { corners.push(Point { speed, grip, reaction }) }
    }
  }

  corners
}

pub fn Cell.can_split(self, steps: Steps) -> Bool {
  @speed.width() > steps.speed or @grip.width() > steps.grip or @reaction.width() > steps.reaction
}

// Halves the cell along every axis on which it's wider than one step.
pub fn Cell.split(self, steps: Steps) -> List<Cell> {
  var parts = List<Cell>()
  for speed in @speed.split(steps.speed) {
    for grip in @grip.split(steps.grip) {
      for reaction in @reaction.split(steps.reaction) { parts.push(Cell { speed, grip, reaction }) }
    }
  }

  parts
}

// Returns none if there are too many to count.
pub fn Grid.coarse_point_count(self) -> Int? {
  speeds = @whole.speed.width().ceil_div(@coarse.speed) + 1
  grips = @whole.grip.width().ceil_div(@coarse.grip) + 1
  reactions = @whole.reaction.width().ceil_div(@coarse.reaction) + 1
  (try speeds.checked_mul(grips)).checked_mul(reactions)
}

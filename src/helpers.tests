import ./evidence { Reading, Side }
import ./grid { Cell, Grid, Point, Span, Steps }
import ./samples { Outcome }

pub fn point(speed: Size, grip: Size = 0, reaction: Size = 0) -> Point {
  Point { speed, grip, reaction }
}

// A grid that ends at `last`, with the same coarse step along every axis.
pub fn grid_to(last: Point, step: Size) -> Grid {
  whole = Cell {
    speed: Span { low: 0, high: last.speed },
    grip: Span { low: 0, high: last.grip },
    reaction: Span { low: 0, high: last.reaction },
  }

  Grid { whole, coarse: Steps { speed: step, grip: step, reaction: step } }
}

pub fn answer(sides: [Side]) -> Outcome {
  :answered(sides.map(side => Reading { written: "0", side }))
}

fn span(low: Size, high: Size) -> Span { Span { low, high } }

fn cell_to(speed: Size, grip: Size, reaction: Size) -> Cell {
  Cell { speed: span(0, speed), grip: span(0, grip), reaction: span(0, reaction) }
}

test "a span is cut on a grid line" {
  expect span(0, 8).split(1) == [span(0, 4), span(4, 8)]
  expect span(4, 7).split(1) == [span(4, 5), span(5, 7)]
  expect span(0, 10).split(4) == [span(0, 4), span(4, 10)]
  expect span(4, 10).split(4) == [span(4, 8), span(8, 10)]
  expect span(8, 10).split(4) == [span(8, 10)]
}

test "a cell is halved only along the axes that have room" {
  expect cell_to(2, 2, 2).split(fine).size == 8
  expect cell_to(2, 1, 0).split(fine).map(part => part.speed) == [span(0, 1), span(1, 2)]
  expect not cell_to(1, 1, 0).can_split(fine)
}

test "a range of one value doesn't repeat corners" {
  expect cell_to(4, 4, 4).corners().size == 8
  expect cell_to(4, 0, 4).corners().size == 4
  expect cell_to(0, 0, 0).corners() == [Point { speed: 0, grip: 0, reaction: 0 }]
}

test "the coarse points include the end of each range" {
  coarse = Steps { speed: 4, grip: 4, reaction: 4 }
  expect Grid { whole: cell_to(10, 8, 0), coarse }.coarse_point_count() == 12
  expect Grid { whole: cell_to(1 << 40, 1 << 40, 0), coarse }.coarse_point_count() is none
}

test "splitting makes progress, and stays inside the cell" (cell: Cell, steps: Steps) {
  for part in cell.split(steps) {
    expect (part != cell) == cell.can_split(steps)
    expect part.corners().all(corner => cell.contains(corner))
  }
}
